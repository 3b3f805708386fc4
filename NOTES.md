# Notes

## Open questions
1. With `--round-to`, should a refusal work out the most that could be rounded? Today it gives the most that it packed among the multiples, which is quick, and asking for that many succeeds. But on about 2% of bare rectangles, one to three more succeed too, by rounding. Knowing that takes a whole search for each number, so the refusal would take as long as several reports.

## Rules that must always hold
1. I get exactly the number of turbines that I asked for, or I'm told that they couldn't be fitted and get no layout.
2. No new turbine is closer than the spacing to any other turbine, whoever owns it.
3. Every new turbine is on my land, out of the wetlands, and at least its setback from the property line, each house and each wetland, at the very coordinates that are printed.
4. My existing turbines stay where they are.
5. A turbine is only slowed by those upwind of it, whatever their owner, model or height.
6. The last turbine is only credited with what it adds to all of my turbines, after what its wake takes from my others.
7. If my table covers the whole compass and I set no width, there's wind all the way round. A sector that I list with 0% gets just that, and no hours.
8. No new turbine is on a left-out parcel, or nearer to one than the outline's setback, at the coordinates that are printed.
9. A neighbor's output is never counted as mine: not in my total, nor in the last turbine's credit.
10. With `--round-to`, both coordinates of every new turbine are multiples of it, in the layout with one fewer too.
11. The energy that's printed is for the coordinates that are printed.
12. Unless I set a width, no sector is under 5 degrees wide.
13. If the nearest multiples of the layout that I get without `--round-to` keep every rule, I get a layout with it too.

## Other rules
- A distance that equals its setback or the spacing is allowed. With a setback of 0, a turbine may stand on the outline, but not on the border of a left-out parcel or a wetland.
- Coordinates are rounded to the nearest millimeter as they're read, and setbacks and the spacing are rounded up to one.
- Coordinates must be within 100,000 km of 0, and setbacks and the spacing at most 20 km, so that the geometry is exact.
- An outline may go either way round, and is refused if it crosses itself or has no area. That goes for a left-out parcel's and a wetland's too, which are named by their place, as `left_out[1]`. It crosses itself if two edges pass through each other, or if it goes round some ground the other way, or more often, than the rest.
- An outline may touch itself or run back along itself. So it can link two parcels, or leave one out by going in to it, round it the other way and back. A part with no width may even pass through the border at a corner, since that doesn't change which ground is inside.
- If part of the property's outline has its ground on neither side, as a link between two parcels does, the outline's setback must be above 0.
- Houses, wetlands and anyone's standing turbines may be off the property.
- An unknown or repeated field in the site file is refused, and so is a missing setback.
- A spacing under any rotor's diameter is refused. So are two standing turbines, whoever owns them, that are closer on the ground than the mean of their diameters. Each diameter, and the mean, is rounded up to a millimeter.
- A farm's name is one line, and isn't blank or repeated. Names that differ only by spaces at their ends are the same, but those that differ in case aren't.
- A farm's rotor is from 1 to 1000 m, as the site's is. A bad farm is named by its place, as `farms[1]`.
- A farm with no `hub_height` is refused if the site's is under half the farm's rotor's diameter. If the site has none either, it's accepted.
- The site's `hub_height` and `wind_shear` are checked even if no farm needs them. An optional field may be left out, but can't be null.
- A model's name loses only its last extension, so `v80.2019.csv` is `v80.2019`. Naming one file twice is refused, as two models with one name are.
- The requested number includes the existing turbines, and asking for fewer than exist is bad input.
- The existing turbines are those in `existing`, which are of the new model, and then those of my farms, in the file's order. They're mine even off the property. Their output counts toward the total, and so does what new wakes take from them.
- Neighbors' turbines aren't counted or listed, and neither get notes nor cause them. What they lose changes neither the layout nor the last turbine's credit.
- Each turbine is solved by its own curves, rotor and height, and its gross is what it would make alone.
- An existing turbine that breaks a setback or the spacing stays, and the report points it out. Of the site's rules, it's given just the first that it breaks: outside the property, which includes on a left-out parcel or its border; too near a property line; too near a house; and in or too near a wetland. New turbines keep every rule, including their spacing from it.
- The last turbine is judged against the best layout that's found with one fewer. A run that asks for one fewer may find a better or a worse one.
- If it says that it fitted at most some number, asking for that number with the same seed, effort and rounding succeeds.
- Rounding never bends a setback or the spacing. Where the nearest multiples would, a turbine takes the nearest that have room, up to five steps each way. Failing that, a layout is searched for among the multiples. The turbines couldn't be fitted only if none is found there, and the layout that's printed without the option can't be rounded.
- For rule 13, the nearest multiple of a coordinate that's exactly halfway is the one farther from 0.
- The wind's percentages must add up to between 99 and 101, and are scaled to 8760 hours. Rows with the same direction and speed add up.
- A direction that's listed with 0% can still be a neighbor, and counts toward the 360 that stay exact, unless its speed is 0 too. Leaving it out widens the sectors beside it, or narrows them if that leaves a gap too wide to count.
- If a table's directions are rounded, its neighbors and whether it covers the compass go by the rounded ones.
- The curves run straight between rows, and fade to nothing over the 0.5 m/s below the first. Above the last, the turbine is stopped and has no wake.
- A `--model` that no farm uses still gets a line if it ends early. A path that's given as both `--curves` and a `--model` gets one line.
- A thrust coefficient from 1 to 2 counts as 1, and a higher one is refused.
- A wake loss can be negative, if the power curve falls in high wind or a wake brings a turbine under its cut-out. So can what a neighbor loses, and what the neighbors cost me.
- A turbine that exactly breaks even earns its cost. The verdict is reached before the figures are rounded for printing.
