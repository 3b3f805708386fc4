"""How the scripts here run the built program, write its inputs and read its report.

It knows nothing of the rules or the wakes. Each script that checks those has its own version.
"""
import csv, json, os, re, subprocess
from collections import namedtuple

EXAMPLE = os.path.join(os.path.dirname(os.path.abspath(__file__)), "..", "example")
EXAMPLE_SITE, EXAMPLE_WIND = f"{EXAMPLE}/site.json", f"{EXAMPLE}/wind.csv"

# `seconds` is the processor's time. It's only right if no other run ends meanwhile.
Run = namedtuple("Run", "exit_code report error seconds")
Total = namedtuple("Total", "gross loss percent net")


def read_example_site():
    with open(EXAMPLE_SITE) as file:
        return json.load(file)


def read_example_table(name):
    with open(f"{EXAMPLE}/{name}") as file:
        return [[float(cell) for cell in row] for row in list(csv.reader(file))[1:]]


def write_site(site):
    """Returns the file's path. The next call replaces it."""
    with open("site.json", "w") as file:
        json.dump(site, file)
    return "site.json"


def write_wind(rows):
    """Returns the file's path. The next call replaces it."""
    with open("wind.csv", "w") as file:
        file.write("direction,speed,percent\n" + "".join("%s,%s,%s\n" % row for row in rows))
    return "wind.csv"


def attempt(site_path, wind_path, count, *options, timeout=None):
    """Runs the program with the example's curves, however that ends."""
    command = [os.environ["PROGRAM"], site_path, "--wind", wind_path, "--curves", f"{EXAMPLE}/turbine.csv"]
    command += map(str, ["-n", count, *options])
    before = os.times().children_user
    ended = subprocess.run(command, capture_output=True, text=True, timeout=timeout)
    return Run(ended.returncode, ended.stdout, ended.stderr, os.times().children_user - before)


def run(*arguments, timeout=None):
    """An attempt that has to give a layout."""
    ended = attempt(*arguments, timeout=timeout)
    assert ended.exit_code == 0, ended
    return ended


def rows(report, letters):
    """The cells of each row whose name is one of these letters and a number, as N1 is."""
    return [line.split() for line in re.findall(rf"^[{letters}]\d+  .*", report, re.M)]


def total(report):
    return Total(*map(float, re.search(r"^Total (.*)", report, re.M)[1].split()))


def rival_and_credit(report):
    """The MWh of the best layout with one fewer, and what the last turbine adds."""
    return [float(cell) for cell in re.findall(r"(\S+)  MWh$", report, re.M)]


def most_fitted(refused):
    assert refused.exit_code == 1 and refused.report == "", refused
    return int(re.search(r"fitted was (\d+)", refused.error)[1])
