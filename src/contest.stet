// Makes a layout and its rival, which has one turbine fewer, fair to each other.
//
// Either search may be unlucky. A poor rival would flatter the last turbine, and a poor layout
// would condemn it. So each has to beat what the other becomes by losing or gaining a turbine.
import parallel
import ./layout { Layout, is_on_site, my_yield }
import ./search
import ./survey { Survey }
import ./tuning { Tuning }
import ./turbine { of_new_model }
import ./wakes { Solver, farm_yield }

// A gain under this share of one turbine's yield isn't worth another round of comparing layouts.
const least_gain = 0.001

// What all my turbines make beyond the rival's, so after all that the extra wake takes from them.
pub spec fn credit(layout: Layout, rival: Layout, solver: Solver) -> F64 {
  my_yield(solver, layout) - my_yield(solver, rival)
}

// The last turbine isn't flattered by a poor rival: no new turbine could just be taken out of the
// layout and leave a farm that makes more.
pub spec fn is_fair_rival(rival: Layout, layout: Layout, solver: Solver) -> Bool {
  every index in 0..layout.added.size {
    not (yield_without(layout, index, solver) > my_yield(solver, rival))
  }
}

spec fn yield_without(layout: Layout, index: Int, solver: Solver) -> F64 {
  mine = layout.site.existing + of_new_model(layout.added.without(index))
  farm_yield(solver, mine, layout.site.neighbors_turbines())
}

// Nor is the layout clearly worse than the rival with a turbine put in the best gap that's found.
pub spec fn tried_best_gap(rival: Layout, layout: Layout, solver: Solver) -> Bool {
  any search.with_one_more(grown, _, _, _) returned fuller {
    identical(grown, rival)
      and not (fuller is some(other)
        and credit(other, layout, solver) > 0.001 * solver.free_yield())
  }
}

pub data Outcome { layout: Layout, rival: Layout }

pub fn settle(
  first_layout: Layout,
  first_rival: Layout,
  land: Survey,
  solver: Solver,
  tuning: Tuning,
) -> Outcome {
  proved require is_on_site(first_rival, first_layout.site)
  proved require first_rival.size() == first_layout.size() - 1
  claim result.layout.size() == first_layout.size() and is_on_site(result.layout, first_layout.site)
  claim result.rival.size() == first_rival.size() and is_on_site(result.rival, first_layout.site)
  claim not (my_yield(solver, first_rival) > my_yield(solver, result.rival))
  claim is_fair_rival(result.rival, result.layout, solver)
  claim tried_best_gap(result.rival, result.layout, solver)

  var layout = first_layout, rival = first_rival
  loop {
    rival = search.better(rival, without_weakest(layout, solver), solver)
    fuller = search.with_one_more(rival, land, solver, tuning) else break
    if not clearly_beats(fuller, layout, solver) { break }
    layout = fuller
  }

  Outcome { layout, rival }
}

fn clearly_beats(a: Layout, b: Layout, solver: Solver) -> Bool {
  claim result == (credit(a, b, solver) > least_gain * solver.free_yield())

  a.total_yield(solver) - b.total_yield(solver) > least_gain * solver.free_yield()
}

// Removes the new turbine that the farm would miss least.
pub fn without_weakest(layout: Layout, solver: Solver) -> Layout {
  require not layout.added.is_empty()
  claim result.size() == layout.size() - 1 and is_on_site(result, layout.site)
  claim every index in 0..layout.added.size {
    total = yield_without(layout, index, solver)
    total.is_nan() or total <= my_yield(solver, result)
  }

  totals = parallel.filled_by(layout.added.size, index => layout.without(index).total_yield(solver))
  weakest = totals.find_min_by(total => -total) else panic("there's a new turbine")

  // Without these steps, the proof needs a long search.
  prove every index, total in totals { identical(total, yield_without(layout, index, solver)) }
  prove every total in totals { total.is_nan() or total <= totals[weakest] }
  layout.without(weakest)
}
