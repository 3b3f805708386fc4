import ./samples { at, mixed_winds, model, turbine_at }

type Offset = Int where -1500 <= it <= 1500

test "no direction that matters is skipped" (x: Offset, y: Offset) {
  winds = Model { ..model("0,8,50\n100,8,50\n", each(0.0, 360.0)), wake_decay: each(0.02, 1.0) }
  var visited = List.filled(winds.rose.directions.size, 0.0)
  each_shade(winds, at(0, 0), at(x, y), (direction, shade) => visited[direction] += shade)
  rotor = winds.rotor(Design {})
  for index, direction in winds.rose.directions {
    behind = F64(x) * direction.east + F64(y) * direction.north
    aside = F64(x) * direction.north - F64(y) * direction.east
    expect visited[index].is_near(winds.exposure(rotor, rotor, behind, aside).powi(2), 1e-12)
  }
}

test "with two turbines, the thrust is the free wind's and the estimate is right" (
  x: Offset,
  y: Offset,
) {
  winds = mixed_winds()
  added = winds.total_yield([turbine_at(0, 0), turbine_at(x, y)]) - winds.free_yield()
  expect Estimate(winds, [turbine_at(0, 0)]).worth(at(x, y)).is_near(added, 1.0)
}

test "in a crowd, it's within 2% of the solver" {
  winds = mixed_winds()
  crowd = List.filled_by(9, index => turbine_at(index % 3 * 500, index / 3 * 500))
  point = each(at(-500, 500), at(250, 250), at(1500, 500))
  added = winds.total_yield(crowd + [Turbine { point }]) - winds.total_yield(crowd)
  expect Estimate(winds, crowd).worth(point).is_near(added, 0.02 * winds.free_yield())
}

test "moving a turbine leaves no trace of where it was" (x: Offset, y: Offset) {
  winds = mixed_winds()
  var moved = Estimate(winds, [turbine_at(0, 0), turbine_at(x, y), turbine_at(800, 100)])
  moved.lift(1)
  moved.place(1, at(400, 0))
  fresh = Estimate(winds, [turbine_at(0, 0), turbine_at(400, 0), turbine_at(800, 100)])
  expect moved.worth(at(-400, 50)).is_near(fresh.worth(at(-400, 50)), 1e-3)
}
