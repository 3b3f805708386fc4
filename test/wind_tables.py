#!/usr/bin/env python3
"""Runs the built program on the example's site, with wind tables whose directions are close."""
import csv, os, random, re, subprocess

EXAMPLE = os.path.join(os.path.dirname(os.path.abspath(__file__)), "..", "example")


def run(rows, count, *options):
    with open("wind.csv", "w") as file:
        file.write("direction,speed,percent\n" + "".join("%s,%s,%s\n" % row for row in rows))
    command = [os.environ["PROGRAM"], f"{EXAMPLE}/site.json", "-n", str(count), *options]
    command += ["--wind", "wind.csv", "--curves", f"{EXAMPLE}/turbine.csv"]
    return subprocess.run(command, stdout=subprocess.PIPE, text=True, check=True).stdout


def totals(report):
    """The gross, the loss, its percentage and the net."""
    return [float(cell) for cell in re.search(r"^Total (.*)", report, re.M)[1].split()]


with open(f"{EXAMPLE}/wind.csv") as file:
    ROSE = [tuple(map(float, row)) for row in list(csv.reader(file))[1:]]

# Turning each row by a tenth of a degree per m/s leaves the loss of 24 turbines near its 9.00%.
veered = run([(direction + speed / 10, speed, percent) for direction, speed, percent in ROSE], 24)
assert 8.8 < totals(veered)[2] < 9.2 and "does not earn its cost" in veered, veered


def records(count, decimals):
    rng = random.Random(1)
    winds = [(rng.gauss(260, 80) % 360, rng.weibullvariate(8.5, 2)) for _ in range(count)]
    return [(round(direction, decimals), round(speed, 2), 100 / count) for direction, speed in winds]


def net_and_seconds(rows, *options):
    before = os.times().children_user
    report = run(rows, 20, "--effort", "3", *options)
    return totals(report)[3], os.times().children_user - before


# A year of hourly or ten-minute records may take twice as long as whole degrees that aren't spread.
for count in [8760, 52560]:
    plain_net, plain_seconds = net_and_seconds(records(count, 0), "--sector-width", "1")
    for decimals in [0, 2]:
        net, seconds = net_and_seconds(records(count, decimals))
        print(f"{count} rows with {decimals} decimals took {seconds / plain_seconds:.2f} times as long")
        assert seconds <= 2 * plain_seconds and abs(net / plain_net - 1) < 0.002, (net, plain_net)
