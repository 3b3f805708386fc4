// Works out the answer that the command prints: a layout, and a rival with one turbine fewer to
// judge its last turbine against. `exact_plan` and `plan_on_grid` each list what's tried, in order.
import ./contest { is_fair_rival, tried_best_gap }
import ./fit
import ./geometry { every_point }
import ./layout { Layout, is_on_site, my_yield }
import ./rounding
import ./search
import ./site { Site }
import ./survey { Survey }
import ./tuning { Tuning }
import ./wakes { Solver }

// `one_fewer` is the rival. It's none if no turbine is new.
pub data Plan { layout: Layout, one_fewer: Layout? }

pub type NoLayout =
  | fewer_than_existing
  | no_room(most: Int)  // `most` is the most that were fitted, with the existing ones.

// The plan has `count` turbines on the site, and a rival that makes a fair test of the last one.
spec fn is_well_judged(found: Plan, site: Site, solver: Solver, count: Int) -> Bool {
  found.layout.size() == count
    and is_on_site(found.layout, site)
    and found.one_fewer is some(fewer)
    and fewer.size() == count - 1
    and is_on_site(fewer, site)
    and is_fair_rival(fewer, found.layout, solver)
    and tried_best_gap(fewer, found.layout, solver)
    and matches_own_search(fewer, solver)
}

// The rival is no worse than what a search of its own finds, for its size and its site.
spec fn matches_own_search(rival: Layout, solver: Solver) -> Bool {
  (any search.improve(_, _, _, _) returned searched { is_no_worse(rival, searched, solver) })
    or any search_and_round(_, _, _, _) returned some(searched) {
      is_no_worse(rival, searched, solver)
    }
}

spec fn is_no_worse(rival: Layout, searched: Layout, solver: Solver) -> Bool {
  searched.size() == rival.size()
    and is_on_site(searched, rival.site)
    and not (my_yield(solver, searched) > my_yield(solver, rival))
}

// The same plan was tried without the grid, and it either failed or can't be rounded by hand.
spec fn tried_rounding(site: Site, solver: Solver, count: Int, tuning: Tuning) -> Bool {
  wanted = (Site { ..site, grid: every_point }, solver, count, tuning)
  (any exact_plan(exact_site, solver_used, asked, tuned) failed {
    identical((exact_site, solver_used, asked, tuned), wanted)
  })
    or any exact_plan(exact_site, solver_used, asked, tuned) returned exact {
      identical((exact_site, solver_used, asked, tuned), wanted)
        and rounding.by_hand(exact.layout.added, Layout(site)) is none
    }
}

// `count` includes the existing turbines.
pub fn plan(site: Site, solver: Solver, count: Int, tuning: Tuning) -> Plan {
  claim if succeeds {
    result.layout.size() == count and is_on_site(result.layout, site)
  }

  claim if succeeds { (result.one_fewer is none) == (count == site.existing.size) }
  claim if succeeds and count > site.existing.size { is_well_judged(result, site, solver, count) }

  // On a grid, there's a layout whenever the one without it can be rounded by hand.
  claim if fails and count >= site.existing.size and site.grid != every_point {
    tried_rounding(site, solver, count, tuning)
  }

  // The plan without a grid is just `exact_plan`'s, which is what `tried_rounding` asks about.
  claim if succeeds and count > site.existing.size and site.grid == every_point {
    any exact_plan(exact_site, solver_used, asked, tuned) returned exact {
      identical(
        (exact_site, solver_used, asked, tuned, exact),
        (site, solver, count, tuning, result),
      )
    }
  }

  if count < site.existing.size { fail NoLayout.fewer_than_existing }
  if count == site.existing.size { return Plan { layout: Layout(site), one_fewer: none } }

  if site.grid == every_point {
    exact_plan(site, solver, count, tuning)
  } else {
    plan_on_grid(site, solver, count, tuning)
  }
}

// The plan where a turbine may stand on any millimeter.
fn exact_plan(site: Site, solver: Solver, count: Int, tuning: Tuning) -> Plan {
  require count > site.existing.size
  claim if succeeds { is_well_judged(result, site, solver, count) }

  land = Survey(site)
  packed = fit.fit(Layout(site), land, count, tuning)
  if packed.size() < count { fail NoLayout.no_room(packed.size()) }

  layout = search.improve(packed, land, solver, tuning)
  rival = search.improve(rival_start(layout, land, solver, tuning), land, solver, tuning)
  settled = contest.settle(layout, rival, land, solver, tuning)
  Plan { layout: settled.layout, one_fewer: settled.rival }
}

// Rounding comes first, so that a layout that was seen without the grid is recognized. But on a
// crowded site it may leave a turbine no room, and the search then stays on the grid.
fn plan_on_grid(site: Site, solver: Solver, count: Int, tuning: Tuning) -> Plan {
  require count > site.existing.size
  claim if succeeds { is_well_judged(result, site, solver, count) }
  claim if fails { tried_rounding(site, solver, count, tuning) }

  land = Survey(site)
  packed = fit.fit(Layout(site), land, count, tuning)
  layout = if packed.size() == count {
    search_and_round(site, solver, count, tuning) else search.improve(packed, land, solver, tuning)
  } else {
    // They can't be packed on the grid, but the very layout that's printed without it may round.
    refusal = NoLayout.no_room(packed.size())
    exact = exact_plan(without_grid(site), solver, count, tuning) catch _ { fail refusal }
    rounding.round(exact.layout.added, Layout(site)) else fail refusal
  }

  rival = search_and_round(site, solver, count - 1, tuning)
    else search.improve(rival_start(layout, land, solver, tuning), land, solver, tuning)
  settled = contest.settle(layout, rival, land, solver, tuning)
  Plan { layout: settled.layout, one_fewer: settled.rival }
}

// Packs and searches as if there were no grid, and rounds that. It's none if the turbines don't
// fit, or can't be rounded.
fn search_and_round(site: Site, solver: Solver, count: Int, tuning: Tuning) -> Layout? {
  require site.existing.size <= count
  claim if result is some(found) { found.size() == count and is_on_site(found, site) }

  exact_site = without_grid(site)
  land = Survey(exact_site)
  packed = fit.fit(Layout(exact_site), land, count, tuning)
  if packed.size() < count { return none }
  rounding.round(search.improve(packed, land, solver, tuning).added, Layout(site))
}

fn without_grid(site: Site) -> Site { Site { ..site, grid: every_point } }

// With one fewer, the rest can spread out, so the rival is packed afresh. If only rounding fitted
// the layout, the packing may fall short of that many too.
fn rival_start(layout: Layout, land: Survey, solver: Solver, tuning: Tuning) -> Layout {
  require not layout.added.is_empty()
  claim result.size() == layout.size() - 1 and is_on_site(result, layout.site)

  count = layout.size() - 1
  packed = fit.fit(Layout(layout.site), land, count, tuning)
  if packed.size() == count { packed } else { contest.without_weakest(layout, solver) }
}
