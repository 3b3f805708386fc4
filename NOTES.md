# Notes

## Open questions
None.

## Rules that must always hold
1. I get exactly the number of turbines that I asked for, or I'm told that they couldn't be fitted and get no layout.
2. No new turbine is closer than the spacing to any other turbine, new or existing.
3. Every new turbine is on my land, out of the wetlands, and at least its setback from the property line, each house and each wetland, at the very coordinates that are printed.
4. My existing turbines stay where they are.
5. A turbine is only slowed by those upwind of it.
6. The last turbine is only credited with what it adds to the whole farm, after what its wake takes from the others.
7. If my table covers the whole compass and I set no width, there's wind all the way round. A sector that I list with 0% gets just that, and no hours.
8. No new turbine is on a left-out parcel, or nearer to one than the outline's setback, at the coordinates that are printed.

## Other rules
- A distance that equals its setback or the spacing is allowed. With a setback of 0, a turbine may stand on the outline, but not on the border of a left-out parcel or a wetland.
- Coordinates are rounded to the nearest millimeter as they're read, and setbacks and the spacing are rounded up to one.
- Coordinates must be within 100,000 km of 0, and setbacks and the spacing at most 20 km, so that the geometry is exact.
- An outline may go either way round, and is refused if it crosses itself or has no area. That goes for a left-out parcel's and a wetland's too, which are named by their place, as `left_out[1]`. It crosses itself if two edges pass through each other, or if it goes round some ground the other way, or more often, than the rest.
- An outline may touch itself or run back along itself. So it can link two parcels, or leave one out by going in to it, round it the other way and back. A part with no width may even pass through the border at a corner, since that doesn't change which ground is inside.
- If part of the property's outline has its ground on neither side, as a link between two parcels does, the outline's setback must be above 0.
- Houses, wetlands and existing turbines may be off the property.
- An unknown or repeated field in the site file is refused, and so is a missing setback.
- A spacing under the rotor's diameter is refused, and so are existing turbines closer together than that.
- The requested number includes the existing turbines, and asking for fewer than exist is bad input.
- Existing turbines are mine and of the same model as the new ones, even off the property. Their output counts toward the total, and so does what new wakes take from them.
- An existing turbine that breaks a setback or the spacing stays, and the report points it out. Of the site's rules, it's given just the first that it breaks: outside the property, which includes on a left-out parcel or its border; too near a property line; too near a house; and in or too near a wetland. New turbines keep every rule, including their spacing from it.
- The last turbine is judged against the best layout that's found with one fewer. A run that asks for one fewer may find a better or a worse one.
- If it says that it fitted at most some number, asking for that number with the same seed and effort succeeds.
- The wind's percentages must add up to between 99 and 101, and are scaled to 8760 hours. Rows with the same direction and speed add up.
- A direction that's listed with 0% still counts as a neighbor, unless its speed is 0 too. Leaving it out widens the sectors beside it, or narrows them if that leaves a gap too wide to count.
- The curves run straight between rows, and fade to nothing over the 0.5 m/s below the first. Above the last, the turbine is stopped and has no wake.
- A thrust coefficient from 1 to 2 counts as 1, and a higher one is refused.
- A wake loss can be negative, if the power curve falls in high wind.
- A turbine that exactly breaks even earns its cost. The verdict is reached before the figures are rounded for printing.
