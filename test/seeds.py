#!/usr/bin/env python3
"""Runs the built program with several seeds at the default effort, and compares the energy."""
import json, os, re, subprocess

EXAMPLE = os.path.join(os.path.dirname(os.path.abspath(__file__)), "..", "example")


def run(site, wind, count, seed):
    command = [os.environ["PROGRAM"], site, "-n", str(count), "--seed", str(seed)]
    command += ["--wind", wind, "--curves", f"{EXAMPLE}/turbine.csv"]
    return subprocess.run(command, capture_output=True, text=True)


def energies(site, wind, count, seeds):
    reports = [run(site, wind, count, seed).stdout for seed in range(1, seeds + 1)]
    totals = [float(re.search(r"^Total .* (\S+)$", report, re.M)[1]) for report in reports]
    print(count, "turbines:", totals)
    return totals


def write_bare_site(outline, direction):
    with open(f"{EXAMPLE}/site.json") as file:
        site = json.load(file) | {"outline": outline, "houses": [], "wetlands": [], "existing": []}
    site |= {"setbacks": {"outline": 0, "houses": 0, "wetlands": 0}, "spacing": 400}
    with open("site.json", "w") as file:
        json.dump(site, file)
    with open("wind.csv", "w") as file:
        file.write(f"direction,speed,percent\n{direction},8,100\n")


write_bare_site([[0, 0], [2000, 0], [2000, 2000], [0, 2000]], 270)
assert min(energies("site.json", "wind.csv", 25, seeds=8)) >= 341_700
assert min(energies(f"{EXAMPLE}/site.json", f"{EXAMPLE}/wind.csv", 20, seeds=8)) >= 249_300
