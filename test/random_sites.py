#!/usr/bin/env python3
"""Runs the built program on random sites, and checks what it prints from the input files alone.

The rules are checked in exact fractions, and the energy by a wake model that's written out again.
"""
import json, math, random
from fractions import Fraction

import program

# The curves fade in from 0.5 m/s below their first row.
WIND, CURVES = program.read_example_table("wind.csv"), [[2.5, 0, 0]] + program.read_example_table("turbine.csv")


def attempt(count, round_to):
    rounding = ["--round-to", round_to] if round_to else []
    return program.attempt("site.json", program.EXAMPLE_WIND, count, "--effort", 1, *rounding)


def random_site(rng):
    east, north = rng.choice([(0, 0), (32_512_000, 5_904_000)])

    def place(reach):
        return [round(middle + rng.uniform(-reach, reach), 3) for middle in (east, north)]

    def star(center, radius, corners):
        arms = [(math.tau * i / corners, radius * rng.uniform(0.4, 1)) for i in range(corners)]
        return [
            [round(center[0] + arm * math.cos(angle), 3), round(center[1] + arm * math.sin(angle), 3)]
            for angle, arm in arms
        ][:: rng.choice([1, -1])]

    return program.read_example_site() | {
        "outline": star([east, north], 1400, rng.choice([5, 9, 40])),
        "houses": [place(1200) for _ in range(rng.randrange(4))],
        "wetlands": [star(place(900), 400, 6) for _ in range(rng.randrange(3))],
        "existing": [place(1200) for _ in range(rng.randrange(2))],
        "setbacks": {"outline": rng.choice([0, 65.5]), "houses": 350, "wetlands": rng.choice([0, 80])},
        "left_out": [star(place(1100), 350, 5) for _ in range(rng.randrange(4))],
    }


def squared_gap(a, b):
    return (a[0] - b[0]) ** 2 + (a[1] - b[1]) ** 2


def edges(polygon):
    return zip(polygon, polygon[1:] + polygon[:1])


def squared_gap_to_border(point, polygon):
    def nearest(a, b):
        part = sum((point[i] - a[i]) * (b[i] - a[i]) for i in (0, 1)) / squared_gap(a, b)
        return [a[i] + min(max(part, 0), 1) * (b[i] - a[i]) for i in (0, 1)]

    return min(squared_gap(point, nearest(a, b)) for a, b in edges(polygon))


def is_inside(point, polygon):
    x, y = point
    crossings = sum(
        (a[1] > y) != (b[1] > y) and x < a[0] + (y - a[1]) * (b[0] - a[0]) / (b[1] - a[1])
        for a, b in edges(polygon)
    )
    return crossings % 2 == 1 or squared_gap_to_border(point, polygon) == 0


def check_rules(site, turbines):
    old, setbacks = len(site["existing"]), site["setbacks"]
    assert turbines[:old] == site["existing"]
    for index, point in list(enumerate(turbines))[old:]:
        assert all(squared_gap(point, other) >= site["spacing"] ** 2 for other in turbines[:index])
        assert all(squared_gap(point, house) >= setbacks["houses"] ** 2 for house in site["houses"])
        assert is_inside(point, site["outline"])
        assert squared_gap_to_border(point, site["outline"]) >= setbacks["outline"] ** 2
        for parcel in site["left_out"]:
            assert not is_inside(point, parcel)
            assert squared_gap_to_border(point, parcel) >= setbacks["outline"] ** 2
        for wetland in site["wetlands"]:
            assert not is_inside(point, wetland)
            assert squared_gap_to_border(point, wetland) >= setbacks["wetlands"] ** 2


def curve(speed, column):
    for low, high in zip(CURVES, CURVES[1:]):
        if low[0] <= speed <= high[0]:
            return low[column] + (high[column] - low[column]) * (speed - low[0]) / (high[0] - low[0])
    return 0


def lens(r, s, gap):
    if gap >= r + s:
        return 0
    if gap <= s - r:
        return math.pi * r * r
    kite = math.sqrt((r + s - gap) * (gap + r - s) * (gap - r + s) * (gap + r + s)) / 2
    return sum(a * a * math.acos((gap * gap + a * a - b * b) / (2 * gap * a)) for a, b in [(r, s), (s, r)]) - kite


def yields(turbines):
    energy, total_percent = [0] * len(turbines), sum(row[2] for row in WIND)
    for sector, free_speed, percent in WIND:
        for step in range(10):
            upwind = math.radians(90 - (sector - 13.5 + 3 * step))
            spots = [complex(x, y) * complex(math.cos(upwind), -math.sin(upwind)) for x, y in turbines]
            solved = []
            for index, spot in sorted(enumerate(spots), key=lambda pair: -pair[1].real):
                squares = 0
                for source, thrust in solved:
                    wake = 65 + 0.075 * (source - spot).real
                    covered = lens(65, wake, abs((source - spot).imag)) / (math.pi * wake * wake)
                    squares += ((1 - math.sqrt(1 - thrust)) * covered) ** 2
                speed = free_speed * (1 - math.sqrt(squares))
                solved.append((spot, curve(speed, 2)))
                energy[index] += curve(speed, 1) * 8.76 * percent / total_percent / 10
    return energy


def check_layout(site, count, round_to):
    result = attempt(count, round_to)
    assert result.exit_code == 0, result.error
    rows = program.rows(result.report, "EN")
    assert len(rows) == count
    turbines = [[Fraction(row[1]), Fraction(row[2])] for row in rows]
    check_rules(site, turbines)
    if round_to:
        assert all(x % round_to == y % round_to == 0 for x, y in turbines[len(site["existing"]) :])

    gross, nets = yields([(0, 0)])[0], yields(turbines)
    for row, net in zip(rows, nets):
        expected = [gross, gross - net, (gross - net) / gross * 100, net]
        assert all(abs(float(cell) - value) < 0.051 for cell, value in zip(row[3:], expected)), row

    before, added = program.rival_and_credit(result.report)
    assert abs(before + added - sum(nets)) < 0.11
    yearly_cost = 4_600_000 * 0.07 / (1 - 1.07**-25) + 130_000
    assert ("earns its cost" in result.report) == (added * 48 >= yearly_cost)


def rounds_by_hand(site, report, meters):
    def nearest(cell):
        steps = math.floor(abs(Fraction(cell)) / meters + Fraction(1, 2))
        return steps * meters * (-1 if cell.startswith("-") else 1)

    new = [[nearest(x), nearest(y)] for _, x, y, *_ in program.rows(report, "N")]
    try:
        check_rules(site, site["existing"] + new)
    except AssertionError:
        return False
    return True


# One more than it says it fitted is refused, unless that's a layout without the option, rounded.
def check_one_more(site, count, round_to):
    exact = attempt(count, None)
    if not round_to or exact.exit_code == 1:
        assert attempt(count, round_to).exit_code == 1
    elif attempt(count, round_to).exit_code == 1:
        assert not rounds_by_hand(site, exact.report, round_to)
    else:
        print(count, "fit only by rounding")
        check_layout(site, count, round_to)


for seed in range(12):
    print("site", seed)
    with open(program.write_site(random_site(random.Random(seed)))) as file:
        site = json.load(file, parse_float=Fraction, parse_int=Fraction)

    for round_to in [None, 10 - seed % 10]:
        most = program.most_fitted(attempt(500, round_to))
        check_one_more(site, most + 1, round_to)
        for count in [len(site["existing"]) + 1, most // 2, most]:
            check_layout(site, count, round_to)
