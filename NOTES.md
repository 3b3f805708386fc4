# Notes

## Rules that must always hold
1. I get exactly the number of turbines that I asked for, or I'm told that they couldn't be fitted and get no layout.
2. No new turbine is closer than the spacing to any other turbine, whoever owns it.
3. Every new turbine is on my land, off the left-out parcels and out of the wetlands. It's at least its setback from each house, each wetland and each property line, which includes a left-out parcel's border.
4. The spacing and the setbacks hold at the very coordinates that are printed, and the energy that's printed is for those coordinates.
5. My existing turbines stay where they are.
6. A turbine is only slowed by those upwind of it, whatever their owner, model or height.
7. My total is all of my turbines' output and none of a neighbor's. The last turbine is only credited with what it adds to that total, after what its wake takes from my others.
8. Unless I set a width, no sector is under 5 degrees wide, and a table that covers the whole compass has wind all the way round. A sector that I list with 0% gets just that, and no hours.
9. With `--round-to`, both coordinates of every new turbine are multiples of it, in the layout with one fewer too.
10. If the nearest multiples of the layout that I get without `--round-to` keep every rule, I get a layout with it too. The nearest multiple of a coordinate that's exactly halfway is the one farther from 0.

## Other rules

### The site
- A distance that equals its setback or the spacing is allowed. With a setback of 0, a turbine may stand on the outline, but not on the border of a left-out parcel or a wetland.
- Coordinates must be within 100,000 km of 0, and setbacks and the spacing at most 20 km, so that the geometry is exact.
- An outline may go either way round, and is refused if it crosses itself or has no area. That goes for a left-out parcel's and a wetland's too, which are named by their place, as `left_out[1]`. It crosses itself if two edges pass through each other, or if it goes round some ground the other way, or more often, than the rest.
- An outline may touch itself or run back along itself, so it can link two parcels. A part with no width may even pass through the border at a corner, since that doesn't change which ground is inside.
- If part of the property's outline has its ground on neither side, as a link between two parcels does, the outline's setback must be above 0.
- Houses, wetlands and anyone's standing turbines may be off the property.
- An unknown or repeated field in the site file is refused, and so is a missing setback. An optional field may be left out, but can't be null.
- The site's `hub_height` and `wind_shear` are checked even if no farm needs them.
- A rotor's diameter is from 1 to 1000 m, whether it's the site's or a farm's.

### Standing turbines and farms
- Two standing turbines, whoever owns them, are refused if they're closer on the ground than the mean of their diameters. Each diameter, and the mean, is rounded up to a millimeter.
- Farms' names that differ only by spaces at their ends are the same, but those that differ in case aren't. A bad farm is named by its place, as `farms[1]`.
- A model's name loses only its last extension, so `v80.2019.csv` is `v80.2019`. Giving one file twice as a `--model` is refused, as two models with one name are.
- Asking for fewer turbines than I already have is bad input.
- My farms' turbines are numbered in the file's order. My existing turbines are mine even off the property.
- An existing turbine that breaks a setback or the spacing is pointed out in the report. Of the site's rules, it's given just the first that it breaks: outside the property, which includes on a left-out parcel or its border; too near a property line; too near a house; and in or too near a wetland. Neighbors' turbines neither get such notes nor cause them.

### The wind
- The percentages must add up to between 99 and 101, and are scaled to 8760 hours. Rows with the same direction and speed add up.
- A direction that's listed with 0% can still be a neighbor, and counts toward the 360 that stay exact, unless its speed is 0 too. Leaving it out widens the sectors beside it, or narrows them if that leaves a gap too wide to count.
- If a table's directions are rounded, its neighbors and whether it covers the compass go by the rounded ones.

### The curves
- The curves run straight between rows, and fade to nothing over the 0.5 m/s below the first. A turbine that's stopped above the last has no wake.
- A thrust coefficient from 1 to 2 counts as 1, and a higher one is refused.
- A `--model` that no farm uses still gets a line if it ends early. A path that's given as both `--curves` and a `--model` gets one line.

### The answer
- If it says that it fitted at most some number, asking for that number with the same seed, effort and rounding succeeds.
- Where a turbine's nearest multiples would break a rule, it takes the nearest that have room, up to five steps each way.
- A turbine's gross is what it would make alone.
- A wake loss can be negative, if the power curve falls in high wind or a wake brings a turbine under its cut-out. So can what a neighbor loses, and what the neighbors cost me.
- A turbine that exactly breaks even earns its cost. The verdict is reached before the figures are rounded for printing.
