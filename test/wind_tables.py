#!/usr/bin/env python3
"""Runs the built program on the example's site, with wind tables whose directions are close."""
import csv, os, re, subprocess

EXAMPLE = os.path.join(os.path.dirname(os.path.abspath(__file__)), "..", "example")


def run(rows, count):
    with open("wind.csv", "w") as file:
        file.write("direction,speed,percent\n" + "".join("%s,%s,%s\n" % row for row in rows))
    command = [os.environ["PROGRAM"], f"{EXAMPLE}/site.json", "-n", str(count)]
    command += ["--wind", "wind.csv", "--curves", f"{EXAMPLE}/turbine.csv"]
    return subprocess.run(command, stdout=subprocess.PIPE, text=True, check=True).stdout


def totals(report):
    """The gross, the loss, its percentage and the net."""
    return [float(cell) for cell in re.search(r"^Total (.*)", report, re.M)[1].split()]


with open(f"{EXAMPLE}/wind.csv") as file:
    ROSE = [tuple(map(float, row)) for row in list(csv.reader(file))[1:]]

# Turning each row by a tenth of a degree per m/s leaves the loss of 24 turbines near its 9.00%.
veered = run([(direction + speed / 10, speed, percent) for direction, speed, percent in ROSE], 24)
assert 8.8 < totals(veered)[2] < 9.2 and "does not earn its cost" in veered, veered
