import ./costs { Costs }
import ./geometry { Point }
import ./report
import ./samples {
  at, mixed_site, mixed_winds, model, open_land, plain_costs, rectangle, shape, solver_for,
  turbine_at,
}
import ./site { Neighbor }
import ./turbine { Design, of_new_model }

const quick = Tuning { effort: 1 }

test "the rival has one turbine fewer, and beats every plain removal" {
  (winds, count) = (mixed_winds(), each(2, 7))
  found = plan(mixed_site(), winds, count, quick)
  fewer = found.one_fewer else panic("a turbine is new")
  expect found.layout.size() == count and fewer.size() == count - 1

  rival = fewer.total_yield(winds)
  expect rival >= plan(mixed_site(), winds, count - 1, quick).layout.total_yield(winds)
  for index in 0..found.layout.added.size {
    expect rival >= found.layout.without(index).total_yield(winds)
  }
}

test "too few and too many are told apart" {
  expect plan(mixed_site(), mixed_winds(), 0, quick) fails :fewer_than_existing
  expect plan(mixed_site(), mixed_winds(), Int.max_value(), quick) fails :no_room(21..=30)
}

// What one search finds, before it's compared with any other.
fn searched_alone(site: Site, winds: Solver, count: Int, tuning: Tuning) -> Layout {
  land = Survey(site)
  packed = fit.fit(Layout(site), land, count, tuning)
  expect packed.size() == count
  search.improve(packed, land, winds, tuning)
}

// With this seed, the search for 13 is unlucky, and the search for 12 isn't.
test "the last turbine earns its cost if it would by just being added to the rival" {
  (west, costs) = (solver_for("270,8,100", none), Costs { ..plain_costs, price_per_mwh: 40.0 })
  site = open_land(rectangle(0, 0, 1500, 1500), 400)
  unlucky = Tuning { ..quick, seed: 15 }
  searched = searched_alone(site, west, 12, unlucky)
  var by_hand = copy searched
  expect by_hand.add(Point { x: 330_587, y: 1_274_805 })
  gain = by_hand.total_yield(west) - searched.total_yield(west)
  expect costs.verdict(gain).earns_its_cost

  poor = searched_alone(site, west, 13, unlucky)
  poor_gain = poor.total_yield(west) - searched.total_yield(west)
  expect not costs.verdict(poor_gain).earns_its_cost

  expect report.report(plan(site, west, 13, unlucky), west, costs, []).contains("earns its cost")
}

type Count = Int where 8 <= it <= 16
type Compass = Int where 0 <= it < 360

// One prevailing wind on a crowded site is where searches differ most.
test "no gap in the rival would hold a turbine that adds much more than the last is credited with" (
  count: Count,
  degrees: Compass,
  seed: Int,
) {
  winds = solver_for("{degrees},8,100", 15.0)
  site = open_land(rectangle(0, 0, 1500, 1500), 400)
  found = plan(site, winds, count, Tuning { effort: 1, seed })
  fewer = found.one_fewer else panic("a turbine is new")
  limit = found.layout.total_yield(winds) + 0.01 * winds.free_yield()
  for cell in 0..31 * 31 {
    point = at(cell % 31 * 50, cell / 31 * 50)
    if fewer.has_room(point) {
      expect winds.total_yield(fewer.turbines() + of_new_model([point]), []) <= limit
    }
  }
}

// The sample site, with a neighbor on both sides whose turbines make this much at most.
fn site_beside(kilowatts: Int) -> Site {
  design = Design { model: model(80.0, "3,0,0.8\n12,{kilowatts},0.7\n25,{kilowatts},0.1") }
  turbines = List.filled_by(6, index => turbine_at(index % 2 * 2400 - 200, index * 350, design))
  Site { ..mixed_site(), neighbors: [Neighbor { name: "Ridge", turbines }] }
}

test "what a neighbor makes or loses changes neither the layout nor the credit" (seed: Int) {
  (winds, tuning) = (solver_for("270,8,60\n90,10,40\n", 15.0), Tuning { effort: 1, seed })
  (idle, rich) =
    (plan(site_beside(0), winds, 4, tuning), plan(site_beside(90_000), winds, 4, tuning))
  expect idle.layout.size() == 4 and idle.layout.added == rich.layout.added
  expect idle.layout.total_yield(winds) == rich.layout.total_yield(winds)
  expect idle.one_fewer?.total_yield(winds) == rich.one_fewer?.total_yield(winds)
}

type Meters = Int where 1 <= it <= 10

fn expect_within_a_step(rounded: Layout, exact: Layout) {
  expect rounded.size() == exact.size()
  for index, point in rounded.added {
    other = exact.added[index]
    expect max((point.x - other.x).abs(), (point.y - other.y).abs()) <= rounded.site.grid
  }
}

test "with room to spare, a layout on a grid is the one without it, rounded" {
  (site, winds) = (Site { ..mixed_site(), grid: each(1000, 7000) }, mixed_winds())
  expect fit.fit(Layout(site), Survey(site), 6, quick).size() == 6

  rounded = search_and_round(site, winds, 6, quick) else panic("there's room")
  expect_within_a_step(rounded, searched_alone(mixed_site(), winds, 6, quick))
  expect_within_a_step(
    plan(site, winds, 6, quick).layout,
    plan(mixed_site(), winds, 6, quick).layout,
  )
}

test "as many as were fitted on a grid can be planned, and both layouts are on it" (
  meters: Meters,
  seed: Int,
) {
  set_time_limit(120s)
  site = Site { ..open_land(rectangle(-503, -401, 498, 407), 397), grid: meters * 1000 }
  tuning = Tuning { effort: 1, seed }
  most = fit.fit(Layout(site), Survey(site), 99, tuning).size()
  expect plan(site, mixed_winds(), most + 1, tuning) fails NoLayout.no_room(_)

  found = plan(site, mixed_winds(), most, tuning)
  fewer = found.one_fewer else panic("a turbine is new")
  expect found.layout.size() == most and fewer.size() == most - 1
  for point in found.layout.added + fewer.added {
    expect point.x % (meters * 1000) == 0 and point.y % (meters * 1000) == 0
  }
}

// The best place is the wedge's tip, and the grid's last point in it is 1340 m short of that.
test "a layout that can't be rounded is searched for on the grid" {
  wedge = shape([at(0, -5), at(3000, 4), at(0, 5)])
  (site, west) = (Site { ..open_land(wedge, 400), grid: 10_000 }, solver_for("270,8,100"))
  expect search_and_round(site, west, 2, quick) is none
  expect plan(site, west, 2, quick).layout.added.sorted_by(point => point.x)
    == [at(0, 0), at(1660, 0)]
}

test "a layout that rounds is planned, even if packing on the grid falls short of its rival too" {
  (exact, west) = (open_land(rectangle(0, 0, 2000, 1350), 391), solver_for("270,8,100"))
  (site, count) = (Site { ..exact, grid: 1000 }, each(26, 28))
  expect fit.fit(Layout(site), Survey(site), 99, quick).size() == 25

  found = plan(site, west, count, quick)
  expect found.layout.size() == count and found.one_fewer?.size() == count - 1
}
