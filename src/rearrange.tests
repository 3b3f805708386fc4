import ./samples { at, mixed_site, open_land, rectangle, solver_for, turbine_at }
import ./site { Neighbor }

// Only the ends of a diagonal are far enough apart, so neither can leave it while the other stays.
test "two turbines that block each other are taken out of line with the wind" (seed: Int) {
  (southwest, site) = (solver_for("225,8,100"), open_land(rectangle(0, 0, 300, 300), 400))
  start = Layout(site).with_added([at(0, 0), at(300, 300)]) else panic("it keeps the rules")
  var rng = random.new(seed)
  found = rearrange(start, Survey(site), southwest, 1.0, 100, edit rng) else panic("there's room")
  expect found.total_yield(southwest) == 2.0 * southwest.free_yield()
}

test "turbines are pushed off each other and an existing one, and the rest stay put" (seed: Int) {
  var points = [at(100, 1000), at(100, 1000), at(1500, 890), at(1900, 1900)]
  var rng = random.new(seed)
  push_apart(edit points, mixed_site(), 400, edit rng)
  expect Layout(mixed_site()).with_added(points) is not none
  expect points[3] == at(1900, 1900)
}

test "a turbine is pushed off a neighbor's too" (seed: Int) {
  site = Site {
    ..mixed_site(),
    neighbors: [Neighbor { name: "Ridge", turbines: [turbine_at(0, 1500)] }],
  }

  var points = [at(390, 1500)], rng = random.new(seed)
  push_apart(edit points, site, 400, edit rng)
  expect Layout(site).with_added(points) is not none
}

test "a turbine that's a meter too close is pushed a whole step of the grid" (seed: Int) {
  site = Site { ..mixed_site(), spacing: 401_000, grid: 10_000 }
  var points = [at(1500, 900)], rng = random.new(seed)
  push_apart(edit points, site, 400, edit rng)
  expect Layout(site).with_added(points) is not none
}
