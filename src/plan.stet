// Works out the answer that the command prints.
import parallel
import ./fit
import ./geometry { every_point }
import ./layout { Layout, is_on, my_yield }
import ./rounding
import ./search
import ./site { Site }
import ./survey { Survey }
import ./tuning { Tuning }
import ./turbine { of_new_model }
import ./wakes { Model, farm_yield }

// A gain under this share of one turbine's yield isn't worth another round of comparing layouts.
const least_gain = 0.001

// `one_fewer` is what the last turbine is judged against. It's none if no turbine is new.
pub data Plan { layout: Layout, one_fewer: Layout? }

pub type NoLayout =
  | fewer_than_existing
  | no_room(most: Int)  // `most` is the most that were fitted, with the existing ones.

// What all my turbines make beyond the rival's, so after all that the extra wake takes from them.
pub spec fn credit(layout: Layout, rival: Layout, model: Model) -> F64 {
  my_yield(model, layout) - my_yield(model, rival)
}

// The last turbine isn't flattered by a poor rival: no new turbine could just be taken out of the
// layout and leave a farm that makes more.
pub spec fn is_fair_rival(rival: Layout, layout: Layout, model: Model) -> Bool {
  every index in 0..layout.added.size {
    not (yield_without(layout, index, model) > my_yield(model, rival))
  }
}

spec fn yield_without(layout: Layout, index: Int, model: Model) -> F64 {
  mine = layout.site.existing + of_new_model(layout.added.without(index))
  farm_yield(model, mine, layout.site.neighbors_turbines())
}

// The same plan was tried without the grid, and it either failed or can't be rounded by hand.
spec fn tried_rounding(site: Site, model: Model, count: Int, tuning: Tuning) -> Bool {
  wanted = (Site { ..site, grid: every_point }, model, count, tuning)
  (any plan(exact_site, solver, asked, tuned) failed {
    identical((exact_site, solver, asked, tuned), wanted)
  })
    or any plan(exact_site, solver, asked, tuned) returned exact {
      identical((exact_site, solver, asked, tuned), wanted)
        and rounding.by_hand(exact.layout.added, Layout(site)) is none
    }
}

// `count` includes the existing turbines.
pub fn plan(site: Site, model: Model, count: Int, tuning: Tuning) -> Plan {
  claim if succeeds { result.layout.size() == count and is_on(result.layout, site) }
  claim if succeeds { (result.one_fewer is none) == (count == site.existing.size) }
  claim if succeeds and result.one_fewer is some(fewer) {
    fewer.size() == count - 1 and is_on(fewer, site) and is_fair_rival(fewer, result.layout, model)
  }

  // The rival is also no worse than what a search of its own finds.
  claim if succeeds and result.one_fewer is some(fewer) {
    any best_layout(start, _, _, _) returned searched {
      start.size() == count - 1
        and is_on(start, site)
        and not (my_yield(model, searched) > my_yield(model, fewer))
    }
  }

  // Nor is the layout clearly worse than the rival with a turbine put in the best gap that's found.
  claim if succeeds and result.one_fewer is some(fewer) {
    any search.with_one_more(grown, _, _, _) returned fuller {
      identical(grown, fewer)
        and not (fuller is some(other)
          and credit(other, result.layout, model) > 0.001 * model.free_yield())
    }
  }

  // On a grid, there's a layout whenever the one without it can be rounded by hand.
  claim if fails and count >= site.existing.size and site.grid != every_point {
    tried_rounding(site, model, count, tuning)
  }

  if count < site.existing.size { fail NoLayout.fewer_than_existing }

  empty = Layout(site)
  if count == site.existing.size { return Plan { layout: empty, one_fewer: none } }

  land = Survey(site)
  packed = fit.fit(empty, land, count, tuning)
  var layout = if packed.size() == count {
    best_layout(packed, land, model, tuning)
  } else {
    rounded_plan(site, model, count, tuning) else fail NoLayout.no_room(packed.size())
  }

  // With one fewer, the rest can spread out, so it gets a search of its own. If only rounding
  // fitted them all, the packing may fall short of that many too.
  fewer = fit.fit(empty, land, count - 1, tuning)
  rival_start = if fewer.size() == count - 1 { fewer } else { without_weakest(layout, model) }
  var rival = best_layout(rival_start, land, model, tuning)

  // Either search may be unlucky. A poor rival would flatter the last turbine, and a poor layout
  // would condemn it. So each has to beat what the other becomes by losing or gaining a turbine.
  loop {
    rival = search.better(rival, without_weakest(layout, model), model)
    fuller = search.with_one_more(rival, land, model, tuning) else break
    if not clearly_beats(fuller, layout, model) { break }
    layout = fuller
  }

  Plan { layout, one_fewer: rival }
}

fn clearly_beats(a: Layout, b: Layout, model: Model) -> Bool {
  claim result == (credit(a, b, model) > least_gain * model.free_yield())

  a.total_yield(model) - b.total_yield(model) > least_gain * model.free_yield()
}

fn best_layout(start: Layout, land: Survey, model: Model, tuning: Tuning) -> Layout {
  claim result.size() == start.size() and is_on(result, start.site)

  // On a crowded site, rounding may leave a turbine no room. The search then stays on the grid.
  rounded_layout(start.site, model, start.size(), tuning)
    else search.improve(start, land, model, tuning)
}

// Searches as if there were no grid, so that a layout that was seen without one is recognized.
fn rounded_layout(site: Site, model: Model, count: Int, tuning: Tuning) -> Layout? {
  require site.existing.size <= count
  claim if result is some(found) { found.size() == count and is_on(found, site) }

  if site.grid == every_point { return none }
  exact_site = without_grid(site)
  land = Survey(exact_site)
  layout = fit.fit(Layout(exact_site), land, count, tuning)
  if layout.size() < count { return none }
  rounding.round(search.improve(layout, land, model, tuning).added, Layout(site))
}

// Rounds the very layout that's planned without the grid, which may beat any packing on it.
fn rounded_plan(site: Site, model: Model, count: Int, tuning: Tuning) -> Layout? {
  claim if result is some(found) { found.size() == count and is_on(found, site) }
  claim if result is none and site.grid != every_point {
    tried_rounding(site, model, count, tuning)
  }

  if site.grid == every_point { return none }
  exact = plan(without_grid(site), model, count, tuning) catch _ { return none }
  rounding.round(exact.layout.added, Layout(site))
}

fn without_grid(site: Site) -> Site { Site { ..site, grid: every_point } }

// Removes the new turbine that the farm would miss least.
fn without_weakest(layout: Layout, model: Model) -> Layout {
  require not layout.added.is_empty()
  claim result.size() == layout.size() - 1 and is_on(result, layout.site)
  claim every index in 0..layout.added.size {
    total = yield_without(layout, index, model)
    total.is_nan() or total <= my_yield(model, result)
  }

  totals = parallel.filled_by(layout.added.size, index => layout.without(index).total_yield(model))
  weakest = totals.find_min_by(total => -total) else panic("there's a new turbine")

  // Without these steps, the proof needs a long search.
  prove every index, total in totals { identical(total, yield_without(layout, index, model)) }
  prove every total in totals { total.is_nan() or total <= totals[weakest] }
  layout.without(weakest)
}
