#!/usr/bin/env python3
"""Runs the built program to measure what rounding costs on the example, and to round full sites."""
import program

example = program.EXAMPLE_SITE, program.EXAMPLE_WIND
exact = program.run(*example, 20)
for meters in [1, 7, 10]:
    rounded = program.run(*example, 20, "--round-to", meters)
    cost = 100 * (1 - program.total(rounded.report).net / program.total(exact.report).net)
    print(f"{meters} m cost {cost:.3f}% and took {rounded.seconds / exact.seconds:.2f} times as long")
    assert cost <= 0.2 and rounded.seconds <= 2 * exact.seconds

assert program.run(*example, 20, "--round-to", 10).report == rounded.report


def bare_rectangle(east, north, setback, spacing):
    site = program.read_example_site() | {"houses": [], "wetlands": [], "existing": [], "spacing": spacing}
    site["outline"] = [[0, 0], [east, 0], [east, north], [0, north]]
    site["setbacks"]["outline"] = setback
    return site


# Packing among the multiples doesn't fit these, but the layout without the option can be rounded.
for *rectangle, count, meters in [(1000, 1050, 50, 390, 10, 1), (1900, 1350, 100, 450, 16, 10)]:
    files = program.write_site(bare_rectangle(*rectangle)), program.EXAMPLE_WIND
    full = program.run(*files, count, "--round-to", meters)
    assert len(program.rows(full.report, "N")) == count

    most = program.most_fitted(program.attempt(*files, 99, "--round-to", meters))
    program.run(*files, most, "--round-to", meters)
