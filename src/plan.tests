import ./costs { Costs }
import ./geometry { Point }
import ./report
import ./samples { at, farm, mixed_winds, model, open_land, plain_costs, rectangle }

const quick = Tuning { effort: 1 }

test "the rival has one turbine fewer, and beats every plain removal" {
  (winds, count) = (mixed_winds(), each(2, 7))
  found = plan(farm(), winds, count, quick)
  fewer = found.one_fewer else panic("a turbine is new")
  expect found.layout.size() == count and fewer.size() == count - 1

  rival = winds.total_yield(fewer.turbines())
  expect rival >= winds.total_yield(plan(farm(), winds, count - 1, quick).layout.turbines())
  for index in 0..found.layout.added.size {
    expect rival >= winds.total_yield(found.layout.without(index).turbines())
  }
}

test "too few and too many are told apart" {
  expect plan(farm(), mixed_winds(), 0, quick) fails :fewer_than_existing
  expect plan(farm(), mixed_winds(), Int.max_value(), quick) fails :no_room(21..=30)
}

// With this seed, the search for 13 is unlucky, and the search for 12 isn't.
test "the last turbine earns its cost if it would by just being added to the rival" {
  (west, costs) = (model("270,8,100", none), Costs { ..plain_costs, price_per_mwh: 40.0 })
  site = open_land(rectangle(0, 0, 1500, 1500), 400)
  unlucky = Tuning { ..quick, seed: 15 }
  searched = best_layout(Layout(site), Survey(site), west, 12, unlucky)
  var by_hand = copy searched
  expect by_hand.add(Point { x: 330_587, y: 1_274_805 })
  gain = west.total_yield(by_hand.turbines()) - west.total_yield(searched.turbines())
  expect costs.verdict(gain).earns_its_cost

  poor = best_layout(Layout(site), Survey(site), west, 13, unlucky)
  poor_gain = west.total_yield(poor.turbines()) - west.total_yield(searched.turbines())
  expect not costs.verdict(poor_gain).earns_its_cost

  expect report.report(plan(site, west, 13, unlucky), west, costs).contains("earns its cost")
}

type Count = Int where 8 <= it <= 16
type Compass = Int where 0 <= it < 360

// One prevailing wind on a crowded site is where searches differ most.
test "no gap in the rival would hold a turbine that adds much more than the last is credited with" (
  count: Count,
  degrees: Compass,
  seed: Int,
) {
  winds = model("{degrees},8,100", 15.0)
  site = open_land(rectangle(0, 0, 1500, 1500), 400)
  found = plan(site, winds, count, Tuning { effort: 1, seed })
  fewer = found.one_fewer else panic("a turbine is new")
  limit = winds.total_yield(found.layout.turbines()) + 0.01 * winds.free_yield()
  for cell in 0..31 * 31 {
    point = at(cell % 31 * 50, cell / 31 * 50)
    if fewer.has_room(point) {
      expect winds.total_yield(fewer.turbines() + of_new_model([point])) <= limit
    }
  }
}
