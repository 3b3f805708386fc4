#!/usr/bin/env python3
"""Runs the built program to measure what rounding costs on the example, and to round full sites."""
import json, os, re, subprocess

EXAMPLE = os.path.join(os.path.dirname(os.path.abspath(__file__)), "..", "example")


def run(*options):
    command = [os.environ["PROGRAM"], f"{EXAMPLE}/site.json", "-n", "20", *options]
    command += ["--wind", f"{EXAMPLE}/wind.csv", "--curves", f"{EXAMPLE}/turbine.csv"]
    before = os.times().children_user
    report = subprocess.run(command, stdout=subprocess.PIPE, text=True, check=True).stdout
    return report, os.times().children_user - before


def energy(report):
    return float(re.search(r"^Total .* (\S+)$", report, re.M)[1])


exact, exact_seconds = run()
for meters in ["1", "7", "10"]:
    rounded, seconds = run("--round-to", meters)
    cost = 100 * (1 - energy(rounded) / energy(exact))
    print(f"{meters} m cost {cost:.3f}% and took {seconds / exact_seconds:.2f} times as long")
    assert cost <= 0.2 and seconds <= 2 * exact_seconds

assert run("--round-to", "10")[0] == rounded


def run_rectangle(east, north, setback, spacing, count, meters):
    with open(f"{EXAMPLE}/site.json") as file:
        site = json.load(file) | {"houses": [], "wetlands": [], "existing": [], "spacing": spacing}
    site["outline"] = [[0, 0], [east, 0], [east, north], [0, north]]
    site["setbacks"]["outline"] = setback
    with open("site.json", "w") as file:
        json.dump(site, file)
    command = [os.environ["PROGRAM"], "site.json", "-n", str(count), "--round-to", str(meters)]
    command += ["--wind", f"{EXAMPLE}/wind.csv", "--curves", f"{EXAMPLE}/turbine.csv"]
    return subprocess.run(command, capture_output=True, text=True)


# Packing among the multiples doesn't fit these, but the layout without the option can be rounded.
for *rectangle, count, meters in [(1000, 1050, 50, 390, 10, 1), (1900, 1350, 100, 450, 16, 10)]:
    full = run_rectangle(*rectangle, count, meters)
    assert len(re.findall(r"^N\d+  ", full.stdout, re.M)) == count, full.stderr

    most = int(re.search(r"fitted was (\d+)", run_rectangle(*rectangle, 99, meters).stderr)[1])
    assert run_rectangle(*rectangle, most, meters).returncode == 0
