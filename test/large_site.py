#!/usr/bin/env python3
"""Runs the built program on large farms, whose borders have many surveyed corners."""
import json, math, os, random, re, subprocess

EXAMPLE = os.path.join(os.path.dirname(os.path.abspath(__file__)), "..", "example")
rng = random.Random(1)


def place():
    return [rng.uniform(-5000, 5000), rng.uniform(-5000, 5000)]


def blob(center, radius, corners):
    def corner(angle):
        arm = radius * (1 + 0.2 * math.sin(5 * angle)) + rng.uniform(-1, 1)
        return [center[0] + arm * math.cos(angle), center[1] + arm * math.sin(angle)]

    return [corner(math.tau * index / corners) for index in range(corners)]


def run(count, radii, outline_corners, field="wetlands", options=()):
    with open(f"{EXAMPLE}/site.json") as file:
        site = json.load(file) | {
            "outline": blob([0, 0], 5000, outline_corners),
            "houses": [place() for _ in range(25)],
            field: [blob(place(), radius, 250) for radius in radii],
        }
    with open("site.json", "w") as file:
        json.dump(site, file)

    command = [os.environ["PROGRAM"], "site.json", "-n", str(count), "--effort", "1", *options]
    command += ["--wind", f"{EXAMPLE}/wind.csv", "--curves", f"{EXAMPLE}/turbine.csv"]
    report = subprocess.run(command, stdout=subprocess.PIPE, text=True, check=True, timeout=120).stdout
    assert len(re.findall(r"^[EN]\d+  ", report, re.M)) == count


run(100, [300] * 30, 2500)

# Pothole country has hundreds of small wetlands. These have 80,000 corners in all.
run(10, [100] * 320, 200)
run(10, [100] * 320, 200, "left_out")
run(30, [300] * 30, 2500, options=["--round-to", "10"])


def processor_seconds(ponds):
    before = os.times().children_user
    run(3, [100] * ponds, 200)
    return os.times().children_user - before


# Whatever part of the program compared every corner with every other would take 64 times as long.
few, many = processor_seconds(20), processor_seconds(160)
assert many < 24 * few, f"8 times the wetlands took {many / few:.0f} times as long"
