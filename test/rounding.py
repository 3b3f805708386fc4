#!/usr/bin/env python3
"""Runs the built program on the example with 20 turbines, and measures what rounding costs."""
import os, re, subprocess

EXAMPLE = os.path.join(os.path.dirname(os.path.abspath(__file__)), "..", "example")


def run(*options):
    command = [os.environ["PROGRAM"], f"{EXAMPLE}/site.json", "-n", "20", *options]
    command += ["--wind", f"{EXAMPLE}/wind.csv", "--curves", f"{EXAMPLE}/turbine.csv"]
    before = os.times().children_user
    report = subprocess.run(command, stdout=subprocess.PIPE, text=True, check=True).stdout
    return report, os.times().children_user - before


def energy(report):
    return float(re.search(r"^Total .* (\S+)$", report, re.M)[1])


exact, exact_seconds = run()
for meters in ["1", "7", "10"]:
    rounded, seconds = run("--round-to", meters)
    cost = 100 * (1 - energy(rounded) / energy(exact))
    print(f"{meters} m cost {cost:.3f}% and took {seconds / exact_seconds:.2f} times as long")
    assert cost <= 0.2 and seconds <= 2 * exact_seconds

assert run("--round-to", "10")[0] == rounded
