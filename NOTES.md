# Notes

## Open questions
- **Does the requested number include the existing turbines?** The spec says that the layout has exactly that number, and they're part of the layout, so it does.
- **Which turbine is "the last added"?** All the new ones move together, so no one of them is last. We compare the layout with the best that's found with one turbine fewer.
- **Are existing turbines the same model as the new ones, and are they hers?** The spec has one turbine's curves, so we take them to be. Their output counts toward the total, and so does what new wakes take from them.
- **What if an existing turbine breaks a setback or the spacing?** It can't move, so it stays and the report points it out. New turbines keep every rule, including their spacing from it.

## Rules that must always hold
1. I get exactly the number of turbines that I asked for, or I'm told that they couldn't be fitted and get no layout.
2. No new turbine is closer than the spacing to any other turbine, new or existing.
3. Every new turbine is on my land, out of the wetlands, and at least its setback from the property line, each house and each wetland, at the very coordinates that are printed.
4. My existing turbines stay where they are.
5. A turbine is only slowed by those upwind of it.
6. The last turbine is only credited with what it adds to the whole farm, after what its wake takes from the others.
