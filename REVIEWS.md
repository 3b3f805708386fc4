# Reviews

## 2027-01-09, at 2ee06de
One bug was found. Unless it says otherwise, a run uses `--wind example/wind.csv --curves example/turbine.csv`.

### Bug: `--round-to` says that the turbines don't fit, where plain rounding fits them
Input, as site.json:

    {"outline": [[0, 0], [1000, 0], [1000, 1050], [0, 1050]],
     "setbacks": {"outline": 50, "houses": 300, "wetlands": 50}, "spacing": 390, "rotor_diameter": 130,
     "costs": {"price_per_mwh": 48, "turbine_cost": 4600000, "yearly_upkeep": 130000, "life_years": 25, "discount_percent": 7}}

    wakes site.json --wind example/wind.csv --curves example/turbine.csv -n 10 --round-to 1

**The right answer** is a layout of 10. Without `--round-to`, the same command prints one, and its nearest whole meters keep every rule:

    [[50, 1000], [50, 408], [206, 50], [559, 1000], [592, 441], [596, 50], [950, 1000], [950, 609], [950, 215], [304, 704]]

That was checked in exact fractions. Given those points as `existing`, the program finds no fault with them either, and reports 119201.1 MWh. NOTES.md says that the turbines couldn't be fitted only if rounding fails and then the search among the multiples does too. README.md says the same.

**The program** exits with 1: "couldn't fit 10 turbines within the spacing and setbacks; the most that it fitted was 9". So does `--effort 100`. The owner is told to drop a turbine from a layout that she could round by hand.

It happens on full sites: on 5 of about 450 irregular ones, and 8 of about 2300 rectangles, triangles and trapezoids. In the other twelve, the layout was rounded by the rule in NOTES.md, within five steps each way. One of them is a rectangle of 1900 by 1350 with an outline setback of 100, a spacing of 450 and `-n 16 --round-to 10`, which "fitted" 15.

### For the owner to decide
README.md allows or names each of these, but they could hurt.
1. **Should `--round-to` always keep the layout that you saw, if it can be rounded?** On example/site.json with `-n 33 --round-to 10`, nine turbines are 87 to 304 m from any in the unrounded layout, with no warning. That layout can be rounded with no turbine moving more than 33 m, for 0.03% less energy. The same happened on 12 of 637 random sites, some under half full. README.md promises it only "usually".
2. **Should the report warn when a full site's verdict can't be trusted?** On one full site, with most of the wind from the west, `--round-to 3` gave another layout with 2.8% less energy. The credit fell from 11990 to 7775 MWh, and the verdict turned from "earns" to "does not earn". On another, the credit was -12163 without the option and 7228 with `--round-to 1`. The seed alone can do nearly as much.
3. **Should the report name the cut-out that it took?** Curves that are cut short after a row, or that stop at the rated speed, are accepted. With example/turbine.csv cut after 11 m/s, the first example loses 24% of its energy, and its verdict turns.
4. **Should the report warn when a quarter has no wind listed?** With equal winds of 8 m/s from 0, 180 and 270, the example with 20 loses 8.9% to wakes. With a row of 0% from 90 as well, it loses 12.6%. The only sign is "45 degrees" in the last line.

### What else was tried
- 637 random sites from a third full to full, some with a neighbor, a wetland, or negative or UTM coordinates. Every rounded layout was on its multiples, and kept the setbacks and the spacing in exact fractions.
- The ticket's limits, on the example with 20, with six seeds and four sizes of rounding: at most 0.05% of the energy, and 1.3 times as long. 100 turbines take 37 seconds, rounded or not.
- Bad and odd values of `--round-to`, rounding with no new turbine, and a site's height at and just under half of a farm's rotor.
- The corners of the map, a spacing of 1 m, a strip with no multiples in it, and 1000 turbines where 243 fit.
- A byte order mark, CRLF, extra and repeated columns, a doubled file, files cut short, NaN, nothing but calms, 8760 hourly rows, control characters in a farm's name, and a full disk.
