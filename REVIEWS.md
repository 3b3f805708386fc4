# Reviews

## 2027-01-09, at 2ee06de
One bug was found. Unless it says otherwise, a run uses `--wind example/wind.csv --curves example/turbine.csv`.

### Bug: `--round-to` says that the turbines don't fit, where plain rounding fits them
Input, as site.json:

    {"outline": [[0, 0], [1000, 0], [1000, 1050], [0, 1050]],
     "setbacks": {"outline": 50, "houses": 300, "wetlands": 50}, "spacing": 390, "rotor_diameter": 130,
     "costs": {"price_per_mwh": 48, "turbine_cost": 4600000, "yearly_upkeep": 130000, "life_years": 25, "discount_percent": 7}}

    wakes site.json --wind example/wind.csv --curves example/turbine.csv -n 10 --round-to 1

**The right answer** is a layout of 10. Without `--round-to`, the same command prints one, and its nearest whole meters keep every rule:

    [[50, 1000], [50, 408], [206, 50], [559, 1000], [592, 441], [596, 50], [950, 1000], [950, 609], [950, 215], [304, 704]]

That was checked in exact fractions. Given those points as `existing`, the program finds no fault with them either, and reports 119201.1 MWh. NOTES.md says that the turbines couldn't be fitted only if rounding fails and then the search among the multiples does too. README.md says the same.

**The program** exits with 1: "couldn't fit 10 turbines within the spacing and setbacks; the most that it fitted was 9". So does `--effort 100`. The owner is told to drop a turbine from a layout that she could round by hand.

It happens on full sites: on 5 of about 450 irregular ones, and 8 of about 2300 rectangles, triangles and trapezoids. In the other twelve, the layout was rounded by the rule in NOTES.md, within five steps each way. One of them is a rectangle of 1900 by 1350 with an outline setback of 100, a spacing of 450 and `-n 16 --round-to 10`, which "fitted" 15.

### For the owner to decide
README.md allows or names each of these, but they could hurt.
1. **Should `--round-to` always keep the layout that you saw, if it can be rounded?** On example/site.json with `-n 33 --round-to 10`, nine turbines are 87 to 304 m from any in the unrounded layout, with no warning. That layout can be rounded with no turbine moving more than 33 m, for 0.03% less energy. The same happened on 12 of 637 random sites, some under half full. README.md promises it only "usually".
2. **Should the report warn when a full site's verdict can't be trusted?** On one full site, with most of the wind from the west, `--round-to 3` gave another layout with 2.8% less energy. The credit fell from 11990 to 7775 MWh, and the verdict turned from "earns" to "does not earn". On another, the credit was -12163 without the option and 7228 with `--round-to 1`. The seed alone can do nearly as much.
3. **Should the report name the cut-out that it took?** Curves that are cut short after a row, or that stop at the rated speed, are accepted. With example/turbine.csv cut after 11 m/s, the first example loses 24% of its energy, and its verdict turns.
4. **Should the report warn when a quarter has no wind listed?** With equal winds of 8 m/s from 0, 180 and 270, the example with 20 loses 8.9% to wakes. With a row of 0% from 90 as well, it loses 12.6%. The only sign is "45 degrees" in the last line.

### What else was tried
- 637 random sites from a third full to full, some with a neighbor, a wetland, or negative or UTM coordinates. Every rounded layout was on its multiples, and kept the setbacks and the spacing in exact fractions.
- The ticket's limits, on the example with 20, with six seeds and four sizes of rounding: at most 0.05% of the energy, and 1.3 times as long. 100 turbines take 37 seconds, rounded or not.
- Bad and odd values of `--round-to`, rounding with no new turbine, and a site's height at and just under half of a farm's rotor.
- The corners of the map, a spacing of 1 m, a strip with no multiples in it, and 1000 turbines where 243 fit.
- A byte order mark, CRLF, extra and repeated columns, a doubled file, files cut short, NaN, nothing but calms, 8760 hourly rows, control characters in a farm's name, and a full disk.

## 2027-01-09, at 05d28fb
This review looked where the one above didn't, and found one more bug. The code is the same, so that review's bug and questions are still open. Runs use example/site.json and `--curves example/turbine.csv`, unless it says otherwise.

### Bug: a year of wind records takes minutes if its directions have decimals
Input, from this script, as `python3 hourly.py 2 > hourly.csv`. Its argument is the number of decimals in each direction.

    import random, sys
    random.seed(1)
    print("direction,speed,percent")
    for _ in range(8760):
        print(f"{random.gauss(260, 80) % 360:.{sys.argv[1]}f},{random.weibullvariate(8.5, 2):.1f},0.011416")

    wakes example/site.json --wind hourly.csv --curves example/turbine.csv -n 20

**The right answer** is a report in seconds. A mast's log or a weather model gives such rows, and README.md allows them. It says that 20 turbines take about 3 seconds, and that the wind is sampled every 3 degrees or less. The same records in whole degrees take 6 seconds, and give the same total to within 0.03%.

**The program** takes minutes on four cores, and prints nothing meanwhile. Nothing tells the owner that rounding her directions would help. The ten-minute records are from the same script, with 52560 rows of 0.0019026.

| Records | Decimals | Seconds | Net MWh |
|-|-|-|-|
| Hourly | 0 | 6 | 262923.1 |
| Hourly | 1 | 33 | 262923.0 |
| Hourly | 2 | 106 | 262969.4 |
| Hourly | 4 | 138 | 262981.1 |
| Every ten minutes | 0 | 9 | 262339.3 |
| Every ten minutes | 2 | 520 | 262344.6 |

### For the owner to decide
Each of these follows README.md, but could hurt.
1. **Should directions that are very close share a sector?** If a table gives each speed its own mean direction, most of its sectors become slivers, and turbines hide between them again. This turns the example's directions by a tenth of a degree for each m/s, so by 2.1 degrees at most:

       awk -F, -v OFS=, 'NR > 1 { $1 += $2 / 10 } 1' example/wind.csv > veer.csv

   With `-n 24`, the loss falls from 9.00% to 5.30%, the total rises by 4%, and the verdict turns from "does not earn" to "earns". Assessed with `--sector-width 30`, that layout loses 10.14%, so it's worse than the 8.99% of a search with that width. The only sign is "0.2 to 28.6 degrees" in the last line. One stray row can do it too: with `-n 20`, the single wind `270,8,100` loses 8.01%, and adding `271,8,0` makes that 3.58%.
2. **Should "couldn't fit" suggest another seed, a higher effort, or one parcel at a time?** On 7 of 8 properties of six distant parcels at odd angles, it fitted one or two fewer than the parcels hold when each is run alone. With two upright parcels, that happened once in 150. The outline below, with no houses, wetlands or existing turbines, "fitted" 25. Its parcels hold 11 and 15, and `--seed 2` or `--effort 100` fits 26.

       [[0, 0], [1100, 0], [1100, 1300], [0, 1300], [0, 0], [3000, 0], [4700, 0], [4700, 1200], [3000, 1200], [3000, 0]]

### What else was tried
- The ticket's "today's answers, as fast". Six runs without `--round-to` print the same as a build of 8d7893f, in about the same time. README.md's three examples match what's printed, and one core gives the same report as four.
- 2500 random runs with extreme but allowed curves, winds, heights, scales and setbacks, of which 1836 gave a report. None panicked or hung, and asking for the most that it had fitted always succeeded. Each layout, given back as a standing farm, had the same total and broke no rule. One loss was printed as `-Infinity`, on a gross of almost nothing, which no real turbine's curves would give.
- Known answers. It fitted 18 exact grids with no slack, upright and turned, and up to eight copies of a square parcel. Among 40 sets of random farms, a grid of spots never beat its one new turbine by over 0.1% of that one's yield.
- 10,000 houses in a town nearby, 100 farms of different heights, and a table of 360 directions by 25 speeds. Each took under 15 seconds.
- Null, mistyped, unknown and repeated fields inside farms, costs and setbacks, an outline that's listed twice, and wide letters in a farm's name.
- Ragged, quoted and reordered CSV, directions of -0 and 360, the ends of `--seed` and `--sector-width`, a site reached through a link or a pipe, and a closed standard output.
