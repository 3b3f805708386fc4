// Solves the wakes of a whole farm by Jensen's method, as Katic extended it to many turbines.
//
// A wake is a cone that starts as wide as its source's rotor. It slows a turbine by the share of
// that one's rotor that it covers, and several wakes add as the root of the sum of their squares.
part wakes_spec, wakes_proofs

import math { pi }
import ./curves { Response }
import ./geometry { Point }
import ./turbine { Design, Model, Turbine }
import ./wind { Direction, Rose }
import ./wind_table { Spell }

// A wake's radius grows by `wake_decay` meters for each meter that it travels.
pub data Solver { new_model: Model, rose: Rose, wake_decay: F64 }

// In meters. `rise` is how far its center is above the site's hub height.
pub data Rotor { radius: F64, rise: F64 }

pub fn Solver.rotor(self, design: Design) -> Rotor {
  Rotor {
    radius: (design.model?.rotor_meters else @new_model.rotor_meters) / 2.0,
    rise: design.rise_meters,
  }
}

// What a turbine does when the table's wind has this speed, and wakes take this share of its own.
pub fn Solver.response(self, design: Design, table_speed: F64, lost_share: F64) -> Response {
  speed = slowed(table_speed * design.wind_ratio, lost_share)
  if design.model is some(model) { model.curves.at(speed) } else { @new_model.curves.at(speed) }
}

// A turbine with its position in meters, along the wind and across it.
data Spot { along: F64, across: F64, design: Design }

fn spot_of(turbine: Turbine, direction: Direction) -> Spot {
  (x, y) = (F64(turbine.point.x) / 1000.0, F64(turbine.point.y) / 1000.0)
  Spot {
    along: x * direction.east + y * direction.north,
    across: x * direction.north - y * direction.east,
    design: turbine.design,
  }
}

// The share of the wind's speed that's lost just behind a rotor. The formula ends at a thrust of 1.
pub fn strength(thrust: F64) -> F64 { 1.0 - (1.0 - min(thrust, 1.0)).sqrt() }

// How much of a wake's strength is felt by a rotor that's this many meters behind its source, and
// this many to either side.
pub fn Solver.exposure(self, source: Rotor, target: Rotor, behind: F64, aside: F64) -> F64 {
  claim if behind <= 0.0 { result == 0.0 }

  wake = source.radius + @wake_decay * behind
  if behind <= 0.0 or aside.abs() >= wake + target.radius { return 0.0 }
  above = target.rise - source.rise
  gap = if above == 0.0 { aside.abs() } else { (aside * aside + above * above).sqrt() }
  covered_share(target.radius, wake, gap) * (source.radius * source.radius) / (wake * wake)
}

fn Solver.exposure_between(self, source: Spot, target: Spot) -> F64 {
  (behind, aside) = (target.along - source.along, target.across - source.across)
  @exposure(@rotor(source.design), @rotor(target.design), behind, aside)
}

// The share of a rotor's disk that lies in a wake's, whose center is `gap` away.
fn covered_share(rotor: F64, wake: F64, gap: F64) -> F64 {
  if gap >= wake + rotor { return 0.0 }
  if gap <= wake - rotor { return 1.0 }
  if gap <= rotor - wake { return (wake * wake) / (rotor * rotor) }

  // The overlap is a segment of each disk, on the two sides of the chord that they share.
  to_chord = (gap * gap + rotor * rotor - wake * wake) / (2.0 * gap)
  (segment_area(rotor, to_chord) + segment_area(wake, gap - to_chord)) / (pi * rotor * rotor)
}

fn segment_area(radius: F64, to_chord: F64) -> F64 {
  cosine = (to_chord / radius).clamp(-1.0, 1.0)  // Rounding can pass 1 where the disks just touch.
  radius * radius * (cosine.acos() - cosine * (1.0 - cosine * cosine).sqrt())
}

data Wake { source: Size, exposure: F64 }

// The wakes that reach a turbine. Nothing else slows it.
fn Solver.wakes_on(self, target: Spot, spots: [Spot]) -> List<Wake> {
  claim every wake in result {
    wake.source < spots.size and spots[wake.source].along < target.along
  }

  claim identical(result, wakes_among(self, spots, target))

  var wakes = List<Wake>()
  for source, spot in spots {
    if spot.along < target.along {
      exposure = @exposure_between(spot, target)
      if exposure > 0.0 { wakes.push(Wake { source, exposure }) }
    }
  }

  wakes
}

// Each turbine's MWh in the hours of the year when the wind is from this direction.
fn Solver.yields_from(self, direction: Direction, turbines: [Turbine]) -> List<F64> {
  claim result.size == turbines.size
  claim every index, turbine in turbines {
    identical(result[index], yield_from(self, direction, turbines, turbine))
  }

  spots = turbines.map(turbine => spot_of(turbine, direction))
  wakes = spots.map(spot => @wakes_on(spot, spots))
  order = upwind_first(spots)
  var yields = List.filled(spots.size, 0.0)
  for spell in direction.spells {
    invariant yields.size == spots.size

    powers = @kilowatts(spell.speed, spots, wakes, order)
    for index, kilowatts in powers { yields[index] += kilowatts * spell.hours / 1000.0 }
  }

  yields
}

fn upwind_first(spots: [Spot]) -> List<Int> {
  claim is_upwind_first(result, spots)

  List.filled_by(spots.size, index => index).sorted_by(index => spots[index].along)
}

// Each turbine's power in one wind. A slowed turbine has another thrust, so each has to be solved
// before those behind it.
fn Solver.kilowatts(
  self,
  table_speed: F64,
  spots: [Spot],
  wakes: [List<Wake>],
  order: [Int],
) -> List<F64> {
  proved require is_upwind_first(order, spots), wakes.size == spots.size
  proved require every index, spot in spots {
    identical(wakes[index], wakes_among(self, spots, spot))
  }

  claim result.size == spots.size
  claim every index, spot in spots {
    identical(result[index], response_among(self, table_speed, spots, spot).kilowatts)
  }

  var kilowatts = List.filled(spots.size, 0.0), strengths = List.filled(spots.size, 0.0)
  for done, index in order {
    invariant every at in 0..done {
      expected = response_among(self, table_speed, spots, spots[order[at]])
      identical(kilowatts[order[at]], expected.kilowatts)
        and identical(strengths[order[at]], strength(expected.thrust))
    }

    proof losses_agree(self, table_speed, spots, spots.size, spots[index], strengths)
    lost_share = sum_of_squares(wakes[index], strengths).sqrt()
    response = @response(spots[index].design, table_speed, lost_share)
    strengths[index] = strength(response.thrust)
    kilowatts[index] = response.kilowatts
  }

  kilowatts
}

fn sum_of_squares(wakes: [Wake], strengths: [F64]) -> F64 {
  claim identical(result, squares_of(wakes, strengths))

  wakes.sum(wake => (strengths[wake.source] * wake.exposure).powi(2))
}

// Many close wakes can add up to more than all of the wind, which then stops but doesn't reverse.
fn slowed(speed: F64, lost_share: F64) -> F64 { speed * max(1.0 - lost_share, 0.0) }

// Each turbine's MWh a year, after wakes.
pub fn Solver.yields(self, turbines: [Turbine]) -> List<F64> {
  claim result.size == turbines.size
  claim every index, turbine in turbines {
    identical(result[index], yearly_yield(self, @rose.directions, turbines, turbine))
  }

  var totals = List.filled(turbines.size, 0.0)
  for direction in @rose.directions {
    for index, energy in @yields_from(direction, turbines) { totals[index] += energy }
  }

  totals
}

// The yields of a farm's own turbines. The `others` only cast their wakes.
pub fn Solver.yields_beside(self, turbines: [Turbine], others: [Turbine]) -> List<F64> {
  claim identical(result, own_yields(self, turbines, others))

  var yields = @yields(turbines + others)
  yields.truncate(turbines.size)
  yields
}

pub fn Solver.total_yield(self, turbines: [Turbine], others: [Turbine]) -> F64 {
  claim identical(result, farm_yield(self, turbines, others))

  @yields_beside(turbines, others).sum()
}

// The MWh a year of a turbine that stands alone.
pub fn Solver.free_yield(self, design: Design = Design {}) -> F64 {
  @total_yield([Turbine { point: Point { x: 0, y: 0 }, design }], [])
}
