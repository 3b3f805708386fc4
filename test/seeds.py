#!/usr/bin/env python3
"""Runs the built program with several seeds at the default effort, and compares the energy."""
import math, random
from concurrent.futures import ThreadPoolExecutor

import program


def energies(files, count, seeds):
    with ThreadPoolExecutor(2) as pool:
        runs = list(pool.map(lambda seed: program.run(*files, count, "--seed", seed), range(1, seeds + 1)))
    totals = [program.total(run.report).net for run in runs]
    print(count, "turbines:", totals)
    return totals


def write_bare_site(outline, direction):
    site = program.read_example_site() | {"outline": outline, "houses": [], "wetlands": [], "existing": []}
    site |= {"setbacks": {"outline": 0, "houses": 0, "wetlands": 0}, "spacing": 400}
    return program.write_site(site), program.write_wind([(direction, 8, 100)])


square = write_bare_site([[0, 0], [2000, 0], [2000, 2000], [0, 2000]], 270)
assert min(energies(square, 25, seeds=8)) >= 341_700
assert min(energies((program.EXAMPLE_SITE, program.EXAMPLE_WIND), 20, seeds=8)) >= 249_300

# Any shape of land, in any one wind, with 70% to 90% of the turbines that can be fitted.
spreads = []
for number in range(10):
    rng = random.Random(number)
    corners = rng.choice([4, 5, 7])
    arms = [(math.tau * index / corners, rng.uniform(800, 1200)) for index in range(corners)]
    outline = [[arm * math.cos(angle), arm * math.sin(angle)] for angle, arm in arms]
    files = write_bare_site(outline, rng.randrange(360))
    most = program.most_fitted(program.attempt(*files, 99))
    totals = energies(files, int(most * rng.uniform(0.7, 0.9)), seeds=4)
    spreads.append(round(100 * (1 - min(totals) / max(totals)), 2))

assert max(spreads) < 1, f"the worst seed cost these percentages of the best one's energy: {spreads}"
