#!/usr/bin/env python3
"""Runs the built program among random farms, and checks what it prints from the input files alone.

The wake model is written out again, with every turbine's own curves, rotor and height.
"""
import cmath, math, random, re
from collections import namedtuple

import program

Turbine = namedtuple("Turbine", "place curves radius height")


def read_curves(name):
    rows = program.read_example_table(name)
    return [[rows[0][0] - 0.5, 0, 0]] + rows


SITE = program.read_example_site()
NEW, V80 = read_curves("turbine.csv"), read_curves("models/v80.csv")
WITH_V80 = ["--model", f"{program.EXAMPLE}/models/v80.csv"]

# At 23 m/s, a turbine's height and the wakes on it decide whether it's above its cut-out.
WIND = [(direction, speed, 100 / 36) for direction in range(7, 360, 30) for speed in (6, 10, 23)]


def random_site(rng):
    # The farms stand on a loose grid over the property and around it.
    cells = [(x, y) for x in range(-800, 4400, 400) for y in range(-800, 3600, 400)]
    points = [[x + rng.randrange(100), y + rng.randrange(100)] for x, y in rng.sample(cells, 25)]

    def farm(index):
        model = {"model": "v80", "rotor_diameter": rng.choice([30, 80, 250])}
        height = {"hub_height": rng.uniform(125, 300)}
        turbines = [points.pop() for _ in range(rng.randint(1, 4))]
        listed = {"name": f"F{index}", "mine": rng.random() < 0.4, "turbines": turbines}
        return listed | rng.choice([{}, model, height, model | height])

    heights = {"hub_height": rng.uniform(125, 200), "wind_shear": rng.uniform(0, 0.4)}
    return SITE | heights | {"existing": [points.pop()], "farms": [farm(index) for index in range(6)]}


def curve(rows, speed, column):
    for low, high in zip(rows, rows[1:]):
        if low[0] <= speed <= high[0]:
            return low[column] + (high[column] - low[column]) * (speed - low[0]) / (high[0] - low[0])
    return 0


def lens(r, s, gap):
    if gap >= r + s:
        return 0
    if gap <= abs(s - r):
        return math.pi * min(r, s) ** 2
    kite = math.sqrt((r + s - gap) * (gap + r - s) * (gap - r + s) * (gap + r + s)) / 2
    return sum(a * a * math.acos((gap * gap + a * a - b * b) / (2 * gap * a)) for a, b in [(r, s), (s, r)]) - kite


def yields(site, turbines):
    energy = [0] * len(turbines)
    for direction, table_speed, percent in WIND:
        turn, solved = cmath.rect(1, math.radians(direction - 90)), []
        for index, target in sorted(enumerate(turbines), key=lambda pair: -(pair[1].place * turn).real):
            squares = 0
            for source, thrust in solved:
                offset = (source.place - target.place) * turn
                wake = source.radius + 0.075 * offset.real
                gap = math.hypot(offset.imag, source.height - target.height)
                felt = lens(target.radius, wake, gap) / (math.pi * target.radius**2)
                squares += ((1 - math.sqrt(1 - thrust)) * (source.radius / wake) ** 2 * felt) ** 2
            free_speed = table_speed * (target.height / site["hub_height"]) ** site["wind_shear"]
            speed = free_speed * (1 - math.sqrt(squares))
            solved.append((target, curve(target.curves, speed, 2)))
            energy[index] += curve(target.curves, speed, 1) * 8.76 * percent / 100
    return energy


def turbines_of(site, farm):
    own = site | farm
    curves = V80 if "model" in farm else NEW
    return [Turbine(complex(*point), curves, own["rotor_diameter"] / 2, own["hub_height"]) for point in farm["turbines"]]


def assert_printed(cells, expected):
    assert all(abs(float(cell) - value) < 0.051 for cell, value in zip(cells, expected, strict=True)), (cells, expected)


def check(site, new_count, *options):
    my_farms = [{"turbines": site["existing"]}] + [farm for farm in site["farms"] if farm["mine"]]
    neighbors = [farm for farm in site["farms"] if not farm["mine"]]
    old, theirs = ([one for farm in farms for one in turbines_of(site, farm)] for farms in (my_farms, neighbors))
    files = program.write_site(site), program.write_wind(WIND)
    report = program.run(*files, len(old) + new_count, *WITH_V80, "--sector-width", 0, "--effort", 1, *options).report

    rows = program.rows(report, "EN")
    listed = turbines_of(site, {"turbines": [[float(row[1]), float(row[2])] for row in rows]})
    assert [one.place for one in listed[: len(old)]] == [one.place for one in old]
    new = listed[len(old) :]
    assert len(new) == new_count
    for index, one in enumerate(new):
        for other in old + theirs + new[:index]:
            gap = (one.place - other.place) * 1000
            assert round(gap.real) ** 2 + round(gap.imag) ** 2 >= (site["spacing"] * 1000) ** 2

    mine = old + new
    before, after = yields(site, theirs + old), yields(site, theirs + mine)
    grosses, nets = [yields(site, [one])[0] for one in mine], after[len(theirs) :]
    rows.append(program.total(report))
    for row, gross, net in zip(rows, grosses + [sum(grosses)], nets + [sum(nets)], strict=True):
        assert_printed(row[-4:], [gross, gross - net, (gross - net) / gross * 100, net])
    assert abs(sum(program.rival_and_credit(report)) - sum(nets)) < 0.11

    rows, first = program.rows(report, "F"), 0
    for row, farm in zip(rows, neighbors, strict=True):
        part = slice(first, first := first + len(farm["turbines"]))
        today, planned = sum(before[part]), sum(after[part])
        assert row[0] == farm["name"]
        assert_printed(row[1:], [len(farm["turbines"]), today, planned, today - planned])
    cost = [sum(yields(site, mine)) - sum(nets)] if neighbors else []
    assert_printed(re.findall(r"cost this farm (\S+) MWh", report), cost)


for seed in range(20):
    print("site", seed)
    check(random_site(random.Random(seed)), new_count=1 + seed % 10)
    check(random_site(random.Random(seed)), 1 + seed % 7, "--round-to", 1 + seed % 10)


# Near turbines cost the most, since they cast a wake in more directions. These ring the property,
# and no two are alike.
ring = [1750 + 1450j + cmath.rect(2100 + index % 2 * 300, math.tau * index / 60) for index in range(60)]
farms = [
    {"name": f"F{index}", "mine": False, "turbines": [[place.real, place.imag]], "hub_height": 80 + index}
    for index, place in enumerate(ring)
]
alone, ringed = (
    program.run(program.write_site(site), program.EXAMPLE_WIND, 20, *WITH_V80).seconds
    for site in [SITE, SITE | {"hub_height": 110, "wind_shear": 0.2, "farms": farms}]
)
print(f"sixty neighbors took {ringed / alone:.1f} times as long")
assert ringed < 5 * alone
