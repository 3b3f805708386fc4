part of wakes

// Why the solver gives what wakes_spec.stet says.

spec fn is_upwind_first(order: [Int], spots: [Spot]) -> Bool {
  every index in order { 0 <= index < spots.size }
    and every index in 0..spots.size { order.has(index) }
    and every i in 0..order.size {
      every j in 0..i { not (spots[order[i]].along < spots[order[j]].along) }
    }
}

spec fn wakes_among(solver: Solver, spots: [Spot], target: Spot) -> [Wake] {
  spot = spots.last() else return []
  others = wakes_among(solver, spots[..spots.size - 1], target)
  exposure = solver.exposure_between(spot, target)
  if spot.along < target.along and exposure > 0.0 {
    others + [Wake { source: Size.of(spots.size - 1) else 0, exposure }]
  } else {
    others
  }
}

spec fn squares_of(wakes: [Wake], strengths: [F64]) -> F64 {
  wake = wakes.last() else return 0.0
  squares_of(wakes[..wakes.size - 1], strengths)
    + ((strengths.get(wake.source) else 0.0) * wake.exposure).powi(2)
}

spec fn response_among(solver: Solver, table_speed: F64, spots: [Spot], target: Spot) -> Response {
  response_behind(solver, table_speed, upwind_of(target, spots), target)
}

// Once all that's upwind of a turbine is solved, its list of wakes gives the right speed.
proof fn losses_agree(
  solver: Solver,
  table_speed: F64,
  spots: [Spot],
  count: Int,
  target: Spot,
  strengths: [F64],
) {
  require 0 <= count <= spots.size <= 1 << 48, strengths.size == spots.size
  require every source, spot in spots {
    if spot.along < target.along {
      identical(
        strengths[source],
        strength(response_among(solver, table_speed, spots, spot).thrust),
      )
    }
  }

  claim identical(
    squares_of(wakes_among(solver, spots[..count], target), strengths),
    squared_losses(
      solver,
      table_speed,
      upwind_of(target, spots),
      upwind_of(target, spots[..count]).size,
      target,
    ),
  )
  decreases count

  if count > 0 {
    losses_agree(solver, table_speed, spots, count - 1, target, strengths)
    source = spots[count - 1]
    if source.along < target.along { upwind_of_upwind(spots, source, target) }
  }
}

proof fn upwind_of_upwind(spots: [Spot], source: Spot, target: Spot) {
  require source.along < target.along
  claim identical(upwind_of(source, upwind_of(target, spots)), upwind_of(source, spots))
}

proof fn ignores_extra(
  solver: Solver,
  directions: [Direction],
  first: [Turbine],
  extra: Turbine,
  last: [Turbine],
  turbine: Turbine,
) {
  require every direction in directions {
    not (spot_of(extra, direction).along < spot_of(turbine, direction).along)
  }

  claim identical(
    yearly_yield(solver, directions, first + [extra] + last, turbine),
    yearly_yield(solver, directions, first + last, turbine),
  )

  if directions.last() is some(direction) {
    ignores_extra(solver, directions[..directions.size - 1], first, extra, last, turbine)
    target = spot_of(turbine, direction)
    prove identical(
      upwind_of(target, (first + [extra] + last).map(other => spot_of(other, direction))),
      upwind_of(target, (first + last).map(other => spot_of(other, direction))),
    )
  }
}
