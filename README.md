# wakes

`wakes` places wind turbines on a property so that they capture the most energy in a year. A turbine slows the wind behind it, and that wake takes energy from the turbines downwind. You give the command your land, your wind, a turbine's curves and the number of turbines that you want. It prints where they should stand, what each one loses to wakes, and whether the last one earns its cost.

It never trades the spacing or a setback for energy, and it never moves a turbine that already stands. If it can't fit the number that you asked for, it says so and prints no layout.

## A first run
The command reads three kinds of file, and example/ has one of each, with made-up numbers. The site describes your land, what stands on it and your costs. The wind table says how often the wind blows from each direction at each speed. The curves give the new turbines' power and thrust at each speed.

From the top of the project, build the command and ask for six turbines:

    stet build -o tmp/wakes
    tmp/wakes example/site.json --wind example/wind.csv --curves example/turbine.csv --turbines 6

```
Turbine    East m   North m  Gross MWh  Wake loss MWh  Loss %  Net MWh
E1        450.000   550.000    13443.8          209.6    1.56  13234.2
E2        950.000   450.000    13443.8          466.0    3.47  12977.7
N1        850.010  2185.247    13443.8          132.0    0.98  13311.8
N2       3016.501   360.345    13443.8          135.7    1.01  13308.0
N3       3047.424  2611.014    13443.8          171.2    1.27  13272.5
N4       3093.545  1349.699    13443.8          216.0    1.61  13227.7
Total                          80662.5         1330.5    1.65  79332.0

The last turbine earns its cost.
  Best found with 5 turbines  66220.8  MWh
  Added by the last turbine   13111.2  MWh
  Its income                   629336  a year
  Its cost                     524728  a year
  Price at which it pays        40.02  per MWh

Energy is per year. Each wind direction was spread over 30 degrees.
```

The site has two turbines already, so the command placed four more. **`--turbines` counts the existing turbines as well as the new ones.** To have the existing ones assessed where they stand, ask for just that many.

## Reading the report
The report has these parts, in this order.

1. The table has a row for each of your turbines, where E is an existing one and N is a new one. Gross is what it makes in a year before wakes, and Net is what's left after them.
2. The verdict compares your total with that of the best layout that was found with one turbine fewer. The last turbine earns its cost if the difference, sold at your price, covers its upkeep and the level yearly payment that repays it over its life.
3. If the site has neighbors, a second table shows what your new turbines cost them, and what they cost you.
4. The last lines say how the inputs were taken. The widths of the wind's sectors come first. Then come any warning that the wind table doesn't cover the compass, any lines about curves that end early, and any notes on existing turbines that break a setback or the spacing.

| Exit code | Meaning |
|-|-|
| 0 | It printed a layout |
| 1 | It couldn't fit the turbines, and says how many it did fit |
| 2 | The input is bad |
| 3 | The output was lost |

## Options
The command takes the site's file, and these options.

| Option | Meaning |
|-|-|
| `--turbines`, `-n` | How many turbines you'll have, counting the existing ones. Required |
| `--wind` | The wind table. Required |
| `--curves` | The new turbines' curves. Required |
| `--model` | The curves of a standing farm's model of turbine. It may be repeated |
| `--sector-width` | One width for every sector of the wind, from 0 to 360 degrees. Without it, the widths come from the table |
| `--round-to` | Puts the new turbines on multiples of this many meters, which is a whole number from 1 to 10 |
| `--effort` | How long to search, from 1 to 1,000,000. The default is 10, and the time grows in step with it |
| `--seed` | A whole number that chooses the search's random moves. The default is 1 |

## The inputs

### The site
The site is a JSON file. Lengths are in meters, and a point is `[east, north]` on a flat grid such as UTM, not a longitude and latitude. Coordinates are taken to the nearest millimeter, and the setbacks and the spacing are rounded up to one.

| Field | Meaning |
|-|-|
| `outline` | The property's corners, in order |
| `left_out` | A list of outlines of land that isn't yours, such as a neighbor's parcel. Their borders are property lines, with the `outline`'s setback. They may touch or overlap anything, or lie off the property. Optional |
| `houses`, `existing` | Lists of points. The existing turbines are yours, and like the new ones. Optional |
| `wetlands` | A list of outlines. Optional |
| `farms` | A list of other standing turbines, yours or a neighbor's. See below. Optional |
| `setbacks` | The least distance from a tower's center to the `outline`, `houses` and `wetlands`. Allow for the blades yourself |
| `spacing` | The least distance between two towers. It must be at least every rotor's diameter |
| `rotor_diameter` | The diameter of the new turbines' rotors |
| `hub_height` | The height of the wind table, and of every turbine whose farm gives none. From half the rotor's diameter to 1000. Needed if any farm has one |
| `wind_shear` | From 0 to 1. A turbine's free wind is the table's times (its height / the site's) to this power. Needed if any farm has a `hub_height` |
| `wake_decay` | Meters that a wake's radius grows for each meter downwind. Optional, and 0.075 by default, as is usual on land |
| `costs` | `price_per_mwh`, one turbine's `turbine_cost` and `yearly_upkeep`, `life_years` and `discount_percent`. Money is in whole units of any one currency, not thousands |

Use `left_out` to leave out a parcel. The `outline` can also go in to one, round it the other way and back, but the line that leads in then gets a setback too, which can cost a turbine.

### The wind
The wind table is a CSV file with three columns. `direction` is where the wind blows from, in degrees clockwise from the grid's north. `speed` is in m/s at hub height. `percent` is the share of the year, and adds up to 100 with the calms. A calm is a row with a speed of 0, under any direction.

The rows may be a summary, or a year of hourly or ten-minute records. If a table has more than 360 different directions, each is first rounded to a whole degree, with halves up, whatever the `--sector-width`. Calms don't count toward those, and 360 is the same direction as 0.

Each direction's hours are then spread over a sector around it, so that turbines can't hide between the listed directions. `--sector-width` sets one width for all, and 0 takes the directions exactly. Without it, each width is worked out from the table:

1. A direction's neighbor on each side is the nearest listed direction that's at least 5 degrees from it.
2. The table covers the whole compass if no gap from one listed direction to the next is over 90 degrees, all the way round. Every neighbor then counts. In any other table, a neighbor that's over 45 degrees away doesn't count, and the report has a warning.
3. A sector is as wide as the gap to the farther neighbor that counts. If neither counts, it's 45 degrees wide.

Two things follow from this. **List a quarter that has no wind too,** with a speed above 0 and 0%, or the other sectors are narrowed and the losses will be too low. And **directions that are 5 degrees apart or more are separate sectors.** In a table of just 270 and 271, each row keeps its own direction and hours and gets 45 degrees, but in a table of just 270 and 275, each gets only 5. If such rows stand for one sector, set its width with `--sector-width`.

### The curves
The curves are a CSV file with the columns `speed`, `power_kw` and `thrust_coefficient`, and rows from the cut-in speed to the cut-out. The turbine is stopped above the highest speed. If that's under 20 m/s, the file may have been cut short, so the report adds a line like this one. The line for `--curves` comes first, and then those for each `--model` in your order.

    turbine.csv ends at 11 m/s, so that's taken as the cut-out.

## Neighbors and other models
List a neighbor's turbines, or yours of another model or height, in the site's `farms`.

| A farm's field | Meaning |
|-|-|
| `name` | One line, not blank or repeated |
| `mine` | `true` or `false` |
| `turbines` | One or more points |
| `model`, `rotor_diameter` | Both, or neither for the new model. `--model`, which may be repeated, gives a model's curves in the form of `--curves`, and `models/v80.csv` is named `v80` |
| `hub_height` | From half its rotor's diameter to 1000. Optional, unless the site has one that's under half that diameter |

Your farms' turbines are existing ones, numbered after those in `existing`, so `--turbines` counts them. A neighbor's aren't counted or listed. New turbines keep the spacing from all of them.

    tmp/wakes example/farms.json --wind example/wind.csv --curves example/turbine.csv \
      --model example/models/v80.csv --turbines 7

```
Turbine    East m   North m  Gross MWh  Wake loss MWh  Loss %  Net MWh
E1        450.000   550.000    13443.8          724.4    5.39  12719.4
E2        950.000   450.000    13443.8          636.6    4.74  12807.1
E3       2700.000   700.000     5109.5          199.9    3.91   4909.5
E4       2900.000  1050.000     5109.5          333.9    6.53   4775.6
N1       2966.898   352.088    13443.8          245.5    1.83  13198.2
N2       2770.275  1831.636    13443.8          366.8    2.73  13077.0
N3       1965.079  2861.827    13443.8          259.2    1.93  13184.5
Total                          77437.7         2766.3    3.57  74671.4

The last turbine earns its cost.
  Best found with 6 turbines  61694.6  MWh
  Added by the last turbine   12976.9  MWh
  Its income                   622889  a year
  Its cost                     524728  a year
  Price at which it pays        40.44  per MWh

Neighbor  Turbines  Before MWh  After MWh  Loss MWh
Ridge            5     66232.1    66144.0      88.1
Co-op            2      9915.9     9677.9     238.0
The neighbors' wakes cost this farm 1104.7 MWh.

Energy is per year. Each wind direction was spread over 30 degrees.
```

Before is a neighbor's output with all that stands today, and After adds your new turbines. The search raises only your total, so what a neighbor loses changes neither the layout nor the last turbine's credit. The line under that table is what this same layout would make with no neighbors, less what it makes.

## Rounding for staking
`--round-to` puts each new turbine's east and north on multiples of a number of meters, counted from the grid's 0. Turbines that already stand aren't rounded. Every figure is for the rounded layout, and the layout with one fewer is rounded too. With `--round-to 10`, the first run's table is:

```
Turbine    East m   North m  Gross MWh  Wake loss MWh  Loss %  Net MWh
E1        450.000   550.000    13443.8          209.8    1.56  13233.9
E2        950.000   450.000    13443.8          466.2    3.47  12977.6
N1        850.000  2180.000    13443.8          132.6    0.99  13311.2
N2       3010.000   360.000    13443.8          136.3    1.01  13307.5
N3       3040.000  2610.000    13443.8          172.2    1.28  13271.5
N4       3090.000  1350.000    13443.8          216.5    1.61  13227.3
Total                          80662.5         1333.6    1.65  79329.0
```

**The setbacks and the spacing still hold, so a turbine doesn't always get the nearest multiples.** N2 went from 3016.501 to 3010, since 3020 is too near the property line.

The command first packs the turbines among the multiples, to see whether they fit. What it does next depends on that.

- If they fit, it searches as it would without the option, and rounds what it finds. So you usually get the layout that you'd get without the option, with each turbine a step or two away at most. If that can't be rounded, it searches among the multiples instead.
- If they don't fit, it rounds the very layout that the same command prints without the option. It refuses only if there's no such layout, or if that one can't be rounded. So if that layout's nearest multiples keep every rule, you get a layout.

A nearly full site may hold a turbine or two fewer with the option, and a scrap of land with no multiples in it holds none. A refusal gives the most that were packed among the multiples. Asking for that many succeeds, and a few more sometimes fit too.

On the example with 20 turbines, rounding to 10 m costs 0.04% of the energy.

## How far to trust a layout
The same inputs give the same layout. But it comes from a search, so a better layout or a tighter fit may exist. Try another `--seed` or a higher `--effort`, above all when the verdict is close or the site is nearly full.

In trials with one prevailing wind and up to 90% of the turbines that fit, the seed changed the farm's energy by under 1%. But all of that falls on the last turbine's credit, so a close verdict can turn on it. On a fuller site the energy can differ by 4%, and the credit by more than its own size. A low `--effort` or `--sector-width 0` adds to the scatter. A run that asks for one turbine fewer may also find a better or a worse layout than the one that the verdict used.

The ground is taken to be flat, and wakes are the only loss that's counted. Lower the price to allow for others, such as downtime.

## How long it takes
On four cores, 20 turbines take about 3 seconds, or 10 with a year of wind records, and 100 turbines take 45 seconds. With `--effort 1`, 400 turbines take a minute and a half.

Sixty neighboring turbines make the example with 20 take about two and a half times as long, and 1000 make it take about 35 seconds.

With `--round-to`, the example takes about as long as without it. A refusal takes twice as long, and a site with tens of thousands of corners can take three times as long.

## How it works
Wakes follow the Jensen model. For each direction and speed, the turbines are solved from upwind to downwind, whoever owns them, each by its own curves, rotor and height and the wind that reaches it. A wake starts as wide as its source's rotor, and is felt by the share of a rotor that it covers, allowing for their heights. Overlapping wakes add as the root of the sum of their squares.

src/plan.stet takes these steps.

1. The turbines are packed in, with no thought for energy (src/fit.stet).
2. They're moved by simulated annealing (src/search.stet). At first they may come too close, so that they can pass each other on a crowded site (src/rearrange.stet), but only a layout that keeps every rule is taken from that.
3. With `--round-to`, the result is rounded (src/rounding.stet).
4. A rival layout with one turbine fewer gets a search of its own. Each of the two is then replaced if the other beats it by simply losing or gaining a turbine (src/contest.stet).

A quick estimate steers the annealing (src/estimate.stet). It uses each wake's real size and height, but it averages differences in thrust over the speeds, and pools the wind of many close directions by whole degree. The full solver picks the winner and gives every printed figure (src/wakes.stet).

`stet prove` proves the claims below, and `stet test --scripts` runs the tests. A module's tests are beside it, those of the whole command are in src/command/ by subject, and the scripts in test/ run the built program. NOTES.md has the rules that must always hold, and the finer ones that this page leaves out.

## What's proved
These hold for any layout that's reported, to the millimeter. It isn't proved that a layout is found whenever one exists, so "couldn't fit" doesn't show that there's no room. The proofs start from the numbers read from the site's JSON, and stop before the table's columns are laid out.

**The layout**
- It has exactly the requested number of turbines. The report is all that a run prints on standard output, and there's none without a layout.
- It's on the site in the file that you named. Every corner, left-out parcel, house, wetland and standing turbine is there, at the nearest millimeter, and the setbacks and the spacing are rounded up. A farm's turbines count as yours if its `mine` is `true`, and not otherwise.
- Each new turbine is at least the spacing from every other turbine, whether new, existing or a neighbor's.
- Each new turbine is at least its setback from every house, and from every part of the property line and of each wetland's border. It's at least the outline's setback from every part of each left-out parcel's border.
- Each new turbine is inside the outline or on it, and is neither inside a left-out parcel or a wetland nor on its border. A point is inside if the border goes round it. You can't walk to such a point from far away without meeting the border.
- An outline that's accepted, of the property, a left-out parcel or a wetland, goes round all of its ground the same way and equally often. So going round a parcel the wrong way can't make it part of the property.
- With `--round-to`, both coordinates of every new turbine are multiples of it, here and in the layout with one fewer. It's those rounded coordinates that keep the rules above.
- With `--round-to`, it only refuses if the same plan without the option fails too, or if that layout's nearest multiples don't pass its check of the rules. Working out those multiples is only tested, and so is that the check passes all that keep the rules.
- The existing turbines are in it, unmoved.
- The table has a row for each of your turbines and no other. Its coordinates are exactly those that kept the rules.

**The wakes**

What's proved is which turbines go into each figure. The physics is only tested: each turbine's place along and across the wind, its curves, rotor and height, and how much a wake slows it.
- A turbine is slowed only by those strictly upwind of it, and all of those are counted, whatever their owner, model or height. Each one's wake comes from the wind that reaches it, after any wakes on it (src/wakes_spec.stet).
- In a given layout, adding or removing a turbine that's never upwind of another doesn't change that one's yield at all.
- The energy that's printed is for the coordinates that are printed, rounded or not. That's proved for the Net MWh column, apart from writing it to one decimal. The other energy figures are only tested.
- The total net yield is the sum of your turbines' yields, in everyone's wakes. No neighbor's output is in it.

**The wind**
- Unless you set a width, no sector is given one of under 5 degrees. Which width it gets, and spreading its hours over that, are only tested.

**The last turbine**
- It's credited with the yield of all your turbines, existing ones included and no neighbor's, less that of a rival layout. The rival has one turbine fewer, on the same site and under the same rules.
- The rival makes at least as much as this layout would with any one new turbine taken out. It's also no worse than this run's own search for one fewer. A better rival may exist, and a run that asks for one fewer may find it.
- Putting a turbine in the best gap that's found in the rival wouldn't beat this layout by more than 0.1% of one turbine's yield. Finding that gap is only tested.
- The last turbine is said to earn its cost if its credit, at the file's price, covers its yearly cost, and not otherwise. Working out that cost is only tested.

## What's only tested
- Reading the CSV files, rounding a table's directions, spreading the wind over its sectors, and printing the money, the notes and every energy figure but the Net MWh column. That a table of the whole compass has wind all the way round is tested on random tables, and so is that turning each speed's directions by under 5 degrees leaves every speed blowing all round. A script times a year of wind records. A script also checks the printed coordinates against the input files on random sites, in exact fractions.
- That an outline is refused in just the cases that NOTES.md gives. It's compared with a sum of angles on every shape of five corners on a small grid, and on random longer ones. The refusal of a setback of 0 where the property is only a line has a few examples.
- That the ground inside a border counts as inside. That's proved for an upright rectangle. Other shapes are compared with those angles.
- The energy, against cases worked by hand and two separately written versions of the model. It hasn't been compared with a real farm or another tool. The wind is sampled every 3 degrees or less, so the losses come out a little low: by up to 4% of them in trials with a `wake_decay` of 0.04 or more, and 13% with 0.01.
- Which reason is given for an existing turbine that breaks a rule, and that a left-out parcel takes no more than its ground and its setback.
- Which curves, rotor and height a farm's turbines get, the refusal of a bad farm, and the neighbors' table. A script checks every energy figure among random farms against a separately written model. That a neighbor's power curve changes neither the layout nor the credit is tested on one site, with many seeds.
- That rounding takes the nearest multiples where they keep the rules, and what it costs in energy and time. The scripts that check the coordinates and every energy figure do so with `--round-to` too.
- The yearly cost, and the price at which the last turbine pays.
- That good input is accepted, and that room is found when there is some. It fits the best possible packings of six counts from 5 to 13 in a square, given 2% of slack, or 4% with `--round-to`. That a usable multiple is found if there's one is tested on random slivers of land.
- That the search finds good layouts. A script compares seeds on crowded sites. The search is only proved never to end with less energy than it started with, before any rounding.

## What's checked at run time
It isn't proved that the program never panics. An overflow, an index out of range or a broken `require` would stop it with the exit code 101.
