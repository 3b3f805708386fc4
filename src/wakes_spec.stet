part of wakes

// What the solver has to work out, said without any list of wakes or order of solving.

spec fn upwind_of(target: Spot, spots: [Spot]) -> [Spot] {
  spots.filter(spot => spot.along < target.along)
}

// A turbine's power and thrust, worked out from nothing but the turbines that it's given.
spec fn response_behind(
  solver: Solver,
  table_speed: F64,
  upwind: [Spot],
  target: Spot,
) -> Response {
  decreases (upwind.size, upwind.size + 1)

  lost_share = squared_losses(solver, table_speed, upwind, upwind.size, target).sqrt()
  solver.response(target.design, table_speed, lost_share)
}

// Adds up the wakes of the first `count` of them. Each has the thrust of the wind that reaches it.
spec fn squared_losses(
  solver: Solver,
  table_speed: F64,
  upwind: [Spot],
  count: Int,
  target: Spot,
) -> F64 {
  decreases (upwind.size, count)

  source = upwind.get(count - 1) else return 0.0
  others = squared_losses(solver, table_speed, upwind, count - 1, target)
  exposure = solver.exposure_between(source, target)
  if not (exposure > 0.0) { return others }

  response = response_behind(solver, table_speed, upwind_of(source, upwind), source)
  others + (strength(response.thrust) * exposure).powi(2)
}

// A turbine's MWh in these spells of wind.
spec fn yield_behind(solver: Solver, spells: [Spell], upwind: [Spot], target: Spot) -> F64 {
  spell = spells.last() else return 0.0
  kilowatts = response_behind(solver, spell.speed, upwind, target).kilowatts
  yield_behind(solver, spells[..spells.size - 1], upwind, target) + kilowatts * spell.hours / 1000.0
}

// A turbine's MWh from one direction. Only those upwind of it are passed on.
spec fn yield_from(
  solver: Solver,
  direction: Direction,
  turbines: [Turbine],
  turbine: Turbine,
) -> F64 {
  target = spot_of(turbine, direction)
  upwind = upwind_of(target, turbines.map(other => spot_of(other, direction)))
  yield_behind(solver, direction.spells, upwind, target)
}

spec fn yearly_yield(
  solver: Solver,
  directions: [Direction],
  turbines: [Turbine],
  turbine: Turbine,
) -> F64 {
  direction = directions.last() else return 0.0
  yearly_yield(solver, directions[..directions.size - 1], turbines, turbine)
    + yield_from(solver, direction, turbines, turbine)
}

// The MWh a year of each of a farm's turbines, in the wakes of the rest and of other farms'
// turbines.
pub spec fn own_yields(solver: Solver, turbines: [Turbine], others: [Turbine]) -> [F64] {
  turbines.map(turbine => yearly_yield(solver, solver.rose.directions, turbines + others, turbine))
}

pub spec fn farm_yield(solver: Solver, turbines: [Turbine], others: [Turbine]) -> F64 {
  own_yields(solver, turbines, others).sum()
}

// Adding a turbine doesn't change another's yield at all, unless some wind blows from it toward
// that one. Nor does taking it away, or therefore moving it.
pub proof fn only_upwind_turbines_matter(
  solver: Solver,
  first: [Turbine],
  extra: Turbine,
  last: [Turbine],
  turbine: Turbine,
) {
  require every direction in solver.rose.directions {
    not (spot_of(extra, direction).along < spot_of(turbine, direction).along)
  }

  claim identical(
    yearly_yield(solver, solver.rose.directions, first + [extra] + last, turbine),
    yearly_yield(solver, solver.rose.directions, first + last, turbine),
  )

  ignores_extra(solver, solver.rose.directions, first, extra, last, turbine)
}

// However much a neighbor's turbine makes, it adds nothing to a farm that it's never upwind of.
pub proof fn only_a_neighbors_wake_matters(
  solver: Solver,
  mine: [Turbine],
  first: [Turbine],
  theirs: Turbine,
  last: [Turbine],
) {
  require every turbine in mine {
    every direction in solver.rose.directions {
      not (spot_of(theirs, direction).along < spot_of(turbine, direction).along)
    }
  }

  claim identical(
    farm_yield(solver, mine, first + [theirs] + last),
    farm_yield(solver, mine, first + last),
  )

  prove every turbine in mine {
    identical(
      yearly_yield(solver, solver.rose.directions, mine + (first + [theirs] + last), turbine),
      yearly_yield(solver, solver.rose.directions, mine + (first + last), turbine),
    )
  } by {
    only_upwind_turbines_matter(solver, mine + first, theirs, last, turbine)
  }
}
