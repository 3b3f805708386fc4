#!/usr/bin/env python3
"""Runs the built program with several seeds at the default effort, and compares the energy."""
import json, math, os, random, re, subprocess
from concurrent.futures import ThreadPoolExecutor

EXAMPLE = os.path.join(os.path.dirname(os.path.abspath(__file__)), "..", "example")


def run(site, wind, count, seed):
    command = [os.environ["PROGRAM"], site, "-n", str(count), "--seed", str(seed)]
    command += ["--wind", wind, "--curves", f"{EXAMPLE}/turbine.csv"]
    return subprocess.run(command, capture_output=True, text=True)


def energies(site, wind, count, seeds):
    with ThreadPoolExecutor(2) as pool:
        reports = list(pool.map(lambda seed: run(site, wind, count, seed).stdout, range(1, seeds + 1)))
    totals = [float(re.search(r"^Total .* (\S+)$", report, re.M)[1]) for report in reports]
    print(count, "turbines:", totals)
    return totals


def write_bare_site(outline, direction):
    with open(f"{EXAMPLE}/site.json") as file:
        site = json.load(file) | {"outline": outline, "houses": [], "wetlands": [], "existing": []}
    site |= {"setbacks": {"outline": 0, "houses": 0, "wetlands": 0}, "spacing": 400}
    with open("site.json", "w") as file:
        json.dump(site, file)
    with open("wind.csv", "w") as file:
        file.write(f"direction,speed,percent\n{direction},8,100\n")


write_bare_site([[0, 0], [2000, 0], [2000, 2000], [0, 2000]], 270)
assert min(energies("site.json", "wind.csv", 25, seeds=8)) >= 341_700
assert min(energies(f"{EXAMPLE}/site.json", f"{EXAMPLE}/wind.csv", 20, seeds=8)) >= 249_300

# Any shape of land, in any one wind, with 70% to 90% of the turbines that can be fitted.
spreads = []
for number in range(10):
    rng = random.Random(number)
    corners = rng.choice([4, 5, 7])
    arms = [(math.tau * index / corners, rng.uniform(800, 1200)) for index in range(corners)]
    outline = [[arm * math.cos(angle), arm * math.sin(angle)] for angle, arm in arms]
    write_bare_site(outline, rng.randrange(360))
    most = int(re.search(r"fitted was (\d+)", run("site.json", "wind.csv", 99, 1).stderr)[1])
    totals = energies("site.json", "wind.csv", int(most * rng.uniform(0.7, 0.9)), seeds=4)
    spreads.append(round(100 * (1 - min(totals) / max(totals)), 2))

assert max(spreads) < 1, f"the worst seed cost these percentages of the best one's energy: {spreads}"
