#!/usr/bin/env python3
"""Runs the built program on large farms, whose borders have many surveyed corners."""
import math, random

import program

rng = random.Random(1)


def place():
    return [rng.uniform(-5000, 5000), rng.uniform(-5000, 5000)]


def blob(center, radius, corners):
    def corner(angle):
        arm = radius * (1 + 0.2 * math.sin(5 * angle)) + rng.uniform(-1, 1)
        return [center[0] + arm * math.cos(angle), center[1] + arm * math.sin(angle)]

    return [corner(math.tau * index / corners) for index in range(corners)]


def check(count, radii, outline_corners, field="wetlands", options=()):
    site = program.read_example_site() | {
        "outline": blob([0, 0], 5000, outline_corners),
        "houses": [place() for _ in range(25)],
        field: [blob(place(), radius, 250) for radius in radii],
    }
    ended = program.run(program.write_site(site), program.EXAMPLE_WIND, count, "--effort", 1, *options, timeout=120)
    assert len(program.rows(ended.report, "EN")) == count
    return ended


check(100, [300] * 30, 2500)

# Pothole country has hundreds of small wetlands. These have 80,000 corners in all.
check(10, [100] * 320, 200)
check(10, [100] * 320, 200, "left_out")
check(30, [300] * 30, 2500, options=["--round-to", 10])

# Whatever part of the program compared every corner with every other would take 64 times as long.
few, many = (check(3, [100] * ponds, 200).seconds for ponds in [20, 160])
assert many < 24 * few, f"8 times the wetlands took {many / few:.0f} times as long"
