import ./samples { at, mixed_winds, model, solver_for, turbine_at }

type Offset = Int where -1500 <= it <= 1500

test "no direction that matters is skipped" (x: Offset, y: Offset) {
  winds = Solver {
    ..solver_for("0,8,50\n100,8,50\n", each(0.0, 360.0)),
    wake_decay: each(0.02, 1.0),
  }

  var visited = List.filled(winds.rose.directions.size, 0.0)
  design = each(Design {}, Design { model: model(300.0, samples.plain_curves), rise_meters: 60.0 })
  estimate = Estimate(winds, [turbine_at(0, 0, design), turbine_at(x, y)], [])
  [some(source), some(target)] = estimate.turbines else panic("both are placed")
  estimate.shading.each_shade(source, target, (direction, shade) => visited[direction] += shade)
  for index, direction in winds.rose.directions {
    behind = F64(x) * direction.east + F64(y) * direction.north
    aside = F64(x) * direction.north - F64(y) * direction.east
    exposure = winds.exposure(winds.rotor(design), winds.rotor(Design {}), behind, aside)
    expect visited[index].is_near(exposure.powi(2), 1e-12)
  }
}

test "with two turbines, the thrust is the free wind's and the estimate is right" (
  x: Offset,
  y: Offset,
) {
  winds = mixed_winds()
  added = winds.total_yield([turbine_at(0, 0), turbine_at(x, y)], []) - winds.free_yield()
  expect Estimate(winds, [turbine_at(0, 0)], []).worth(at(x, y)).is_near(added, 1.0)
}

test "in a wind that's pooled for the search, it's within 0.2% of the solver" (
  x: Offset,
  y: Offset,
) {
  if x * x + y * y < 100 * 100 { return }  // A spacing under the rotor's diameter is refused.

  rows = List.filled_by(250, index => "{(200 + index) % 360},{5.0 + F64(index) * 0.037},0.4\n")
  (winds, point) = (solver_for(rows.join(""), none), at(x, y))
  expect winds.rose.steering.size < winds.rose.directions.size
  added = winds.total_yield([turbine_at(0, 0), Turbine { point }], []) - winds.free_yield()
  worth = Estimate(winds, [turbine_at(0, 0)], []).worth(point)
  expect worth.is_near(added, 0.002 * winds.free_yield())
}

test "in a crowd, it's within 2% of the solver" {
  winds = mixed_winds()
  crowd = List.filled_by(9, index => turbine_at(index % 3 * 500, index / 3 * 500))
  point = each(at(-500, 500), at(250, 250), at(1500, 500))
  added = winds.total_yield(crowd + [Turbine { point }], []) - winds.total_yield(crowd, [])
  expect Estimate(winds, crowd, []).worth(point).is_near(added, 0.02 * winds.free_yield())
}

test "moving a turbine leaves no trace of where it was" (x: Offset, y: Offset) {
  winds = mixed_winds()
  var moved = Estimate(winds, [turbine_at(0, 0), turbine_at(x, y), turbine_at(800, 100)], [])
  moved.lift(1)
  moved.place(1, at(400, 0))
  fresh = Estimate(winds, [turbine_at(0, 0), turbine_at(400, 0), turbine_at(800, 100)], [])
  expect moved.worth(at(-400, 50)).is_near(fresh.worth(at(-400, 50)), 1e-3)
}

type Diameter = Int where 20 <= it <= 200
type Rise = Int where -80 <= it <= 80
type Percent = Int where 0 <= it <= 100

data Other { diameter: Diameter, rise: Rise, thrust: Percent }

fn Other.design(self) -> Design {
  thrust = F64(@thrust) / 100.0
  Design {
    model: model(F64(@diameter), "3,0,{thrust}\n13,1500,{thrust}\n22,1500,0.1"),
    rise_meters: F64(@rise),
    wind_ratio: (1.0 + F64(@rise) / 120.0).pow(0.2),
  }
}

test "with one speed from each direction, it's right beside a turbine of any design" (
  x: Offset,
  y: Offset,
  other: Other,
) {
  (winds, standing) = (solver_for("270,8,60\n90,11,40\n", 180.0), turbine_at(0, 0, other.design()))
  added = winds.total_yield([standing, turbine_at(x, y)], []) - winds.total_yield([standing], [])
  expect Estimate(winds, [standing], []).worth(at(x, y)).is_near(added, 1.0)
}

test "a neighbor's wakes count, on new and existing turbines, but not what it loses" (
  x: Offset,
  y: Offset,
  other: Other,
) {
  (winds, theirs) = (solver_for("270,8,60\n90,11,40\n", 180.0), [turbine_at(0, 0, other.design())])
  alone = winds.total_yield([turbine_at(x, y)], theirs)
  expect Estimate(winds, [], theirs).worth(at(x, y)).is_near(alone, 1.0)

  // It's abreast of the neighbor's, with their blades clear, so neither changes the other's thrust.
  north = 151 + y.abs() / 10
  (west, mine) = (solver_for("270,8,100"), [turbine_at(600, 80)])
  added = west.total_yield(mine + [turbine_at(0, north)], theirs) - west.total_yield(mine, theirs)
  expect Estimate(west, mine, theirs).worth(at(0, north)).is_near(added, 1.0)
}

fn speeds_up_to(top: Int) -> List<(Int, Int)> { [(5, 20), (8, 30), (11, 20), (15, 20), (top, 10)] }

fn west_winds(top: Int) -> Solver {
  solver_for(speeds_up_to(top).map(((speed, percent)) => "270,{speed},{percent}\n").join(""), 90.0)
}

fn rows_of(designs: [Design]) -> List<Turbine> {
  List.filled_by(9, index => turbine_at(index % 3 * 700, index / 3 * 700, designs[index % 3]))
}

const beside_rows = [at(-500, 700), at(350, 350), at(1900, 700)]

// How far it is from estimating each speed alone, as a share of a new turbine's yield.
fn averaging_error(others: [Other; 3], top: Int, point: Point) -> F64 {
  (winds, crowd) = (west_winds(top), rows_of(others.map(other => other.design())))
  alone = speeds_up_to(top).sum(((speed, percent)) => {
    Estimate(solver_for("270,{speed},100", 90.0), crowd, []).worth(point) * F64(percent) / 100.0
  })

  (Estimate(winds, crowd, []).worth(point) - alone).abs() / winds.free_yield()
}

test "below the cut-outs, averaging the thrusts is off by under 2%" (others: [Other; 3]) {
  expect averaging_error(others, 19, each(beside_rows)) < 0.02
}

// There a faint wake starts a stopped turbine, so a small error in its strength counts for more.
test "with a tenth of the year just above a cut-out, it's a little rougher" {
  others = [
    Other { diameter: 97, rise: -52, thrust: 15 },
    Other { diameter: 20, rise: -18, thrust: 0 },
    Other { diameter: 20, rise: 0, thrust: 0 },
  ]

  expect averaging_error(others, 19, beside_rows[0]) < 0.001
  expect averaging_error(others, 23, beside_rows[0]) < 0.025
}

test "among old and tall turbines, it's within 2% of the solver" {
  v80 = model(80.0, "4,66,0.82\n8,696,0.81\n10,1341,0.79\n12,1866,0.71\n15,2000,0.25\n22,2000,0.07")
  big = model(162.0, "3,60,0.86\n6,1250,0.82\n8,2950,0.8\n11,5600,0.5\n24,5600,0.04")
  crowd = rows_of([
    Design { model: v80, rise_meters: -40.0, wind_ratio: 0.91 },
    Design {},
    Design { model: big, rise_meters: 56.0, wind_ratio: 1.09 },
  ])

  (winds, point) = (west_winds(23), each(beside_rows))
  added = winds.total_yield(crowd + [Turbine { point }], []) - winds.total_yield(crowd, [])
  expect Estimate(winds, crowd, []).worth(point).is_near(added, 0.02 * winds.free_yield())
}
