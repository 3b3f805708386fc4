// Finds a better arrangement of the new turbines, for the search to polish.
//
// On a crowded site, a turbine that keeps the spacing can't get past its neighbors, so they'd all
// stay much as they were packed. Here they may come too close for a while, at a price that rises.
// They're then pushed apart, and the result is only used if it keeps every rule.
import random { Rng }
import ./crowd { Crowd }
import ./estimate { Estimate }
import ./geometry { Point }
import ./layout { Layout, is_on_site }
import ./moves
import ./site { Site }
import ./survey { Survey }
import ./tuning { cooled }
import ./wakes { Solver }

const tries_per_turn = 16

// The loss that a move may well be allowed, as a share of one turbine's yield.
const first_temperature = 0.03
const last_temperature = 0.003

// The stiffness is the price of a crowd's pressure, in turbines' yields.
const last_stiffness = 100.0

// The shortest steps, as shares of the spacing.
const first_short_step = 0.1
const last_short_step = 0.03

// Pushing takes no account of the wind, so it costs little.
const pushes_per_round = 20

// It's none if the turbines couldn't be pushed apart again.
pub fn rearrange(
  start: Layout,
  land: Survey,
  solver: Solver,
  first_stiffness: F64,
  rounds: Int,
  edit rng: Rng,
) -> Layout? {
  claim if result is some(found) {
    is_on_site(found, start.site) and found.size() == start.size()
  }

  site = start.site
  var points = copy start.added
  var estimate = Estimate(solver, start.turbines(), site.neighbors_turbines())
  var crowd = Crowd(site.spacing, site.standing() + points)
  free_yield = solver.free_yield()
  for round in 0..rounds {
    temperature = free_yield * cooled(first_temperature, last_temperature, round, rounds)
    stiffness = free_yield * cooled(first_stiffness, last_stiffness, round, rounds)
    short_step = cooled(first_short_step, last_short_step, round, rounds)
    for index, edit point in points {
      slot = site.existing.size + index
      estimate.lift(slot)
      crowd.remove(point)
      var worth = estimate.worth(point) - stiffness * crowd.pressure(point)
      for _ in 0..tries_per_turn {
        target = moves.jump_or_step(land, point, site.spacing, short_step, edit rng) else continue
        needed = worth + temperature * rng.float().ln()
        price = stiffness * crowd.pressure(target)

        // The estimate is slow, so it's skipped where a turbine clear of all wakes wouldn't do.
        if free_yield - price <= needed or not site.allows(target) { continue }
        new_worth = estimate.worth(target) - price
        if new_worth > needed { (point, worth) = (target, new_worth) }
      }

      crowd.add(point)
      estimate.place(slot, point)
    }
  }

  push_apart(edit points, site, pushes_per_round * rounds, edit rng)
  start.with_added(points)
}

// Moves only the turbines that are pressed, and by about as much, so the arrangement is kept.
fn push_apart(edit points: [Point], site: Site, rounds: Int, edit rng: Rng) {
  var crowd = Crowd(site.spacing, site.standing() + points)
  for _ in 0..rounds {
    if not points.any(point => crowd.is_cramped(point)) { return }
    for edit point in points {
      crowd.remove(point)
      pressure = crowd.pressure(point)
      if pressure > 0.0
          and moves.near(
            point,
            F64(site.spacing) * pressure.sqrt() * rng.float(),
            site.grid,
            edit rng,
          ) is some(target)
          and crowd.pressure(target) < pressure
          and site.allows(target) {
        point = target
      }

      crowd.add(point)
    }
  }
}
