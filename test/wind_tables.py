#!/usr/bin/env python3
"""Runs the built program on the example's site, with wind tables whose directions are close."""
import random

import program

ROSE = program.read_example_table("wind.csv")

# Turning each row by a tenth of a degree per m/s leaves the loss of 24 turbines near its 9.00%.
veering = program.write_wind([(direction + speed / 10, speed, percent) for direction, speed, percent in ROSE])
veered = program.run(program.EXAMPLE_SITE, veering, 24).report
assert 8.8 < program.total(veered).percent < 9.2 and "does not earn its cost" in veered, veered


def records(count, decimals):
    rng = random.Random(1)
    winds = [(rng.gauss(260, 80) % 360, rng.weibullvariate(8.5, 2)) for _ in range(count)]
    return [(round(direction, decimals), round(speed, 2), 100 / count) for direction, speed in winds]


def net_and_seconds(rows, *options):
    ended = program.run(program.EXAMPLE_SITE, program.write_wind(rows), 20, "--effort", 3, *options)
    return program.total(ended.report).net, ended.seconds


# A year of hourly or ten-minute records may take twice as long as whole degrees that aren't spread.
for count in [8760, 52560]:
    plain_net, plain_seconds = net_and_seconds(records(count, 0), "--sector-width", 1)
    for decimals in [0, 2]:
        net, seconds = net_and_seconds(records(count, decimals))
        print(f"{count} rows with {decimals} decimals took {seconds / plain_seconds:.2f} times as long")
        assert seconds <= 2 * plain_seconds and abs(net / plain_net - 1) < 0.002, (net, plain_net)
