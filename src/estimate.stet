// A quick estimate of what one turbine is worth to the farm at any spot, for the search to steer
// by. Nothing that's reported comes from here.
//
// It takes every rotor's thrust to be that of its free wind. A turbine's yield from a direction
// then depends on one number, its shade, which is the sum of its squared exposures. So a move only
// touches the pairs that the moved turbine is in, and no wind speed has to be gone through.
//
// Designs differ in thrust too. So a shade is measured in wakes of the strongest design at each
// speed, and the exposure to a weaker wake is weighted down.
import ./geometry { Point }
import ./turbine { Design, Turbine }
import ./wakes { Solver, Rotor }
import ./wind { Direction }
import ./wind_table { Spell }

const table_steps = 256

// The MWh from one direction, where the root of the shade goes from 0 to 1 in equal steps.
type YieldTable = [F64; table_steps + 1]

// The turbines of one design are a kind, and kinds are numbered from the new turbines'. Only my own
// kinds are ever shaded, since what a neighbor makes or loses doesn't steer the search.
const new_kind = 0

data Placed { point: Point, kind: Size }

data Shading {
  solver: Solver,
  rotors: List<Rotor>,             // by kind
  weights: List<List<List<F64>>>,  // by the kind that's shaded, the source's kind and direction
}

pub type Estimate {
  shading: Shading,
  tables: List<List<YieldTable>>,  // by kind, and then by direction
  turbines: List<Placed?>,         // A turbine is none while it's lifted out.
  shades: List<List<F64>>,         // by turbine, and then by direction
  neighbors: List<Placed>,
}

pub fn Estimate.new(
  solver: Solver,
  turbines: [Turbine],
  neighbors_turbines: [Turbine],
) -> Estimate {
  var designs: List<Design> = [Design {}]
  placed = sort_into_kinds(turbines, edit designs)
  my_designs = copy designs
  neighbors = sort_into_kinds(neighbors_turbines, edit designs)

  winds = solver.rose.steering.map(direction => Thrusts(solver, designs, direction))
  var estimate = Estimate {
    shading: Shading {
      solver,
      rotors: designs.map(design => solver.rotor(design)),
      weights: my_designs.map(design => weights_on(solver, design, winds, designs.size)),
    },
    tables: my_designs.map(design => winds.map(thrusts => thrusts.yield_table(solver, design))),
    turbines: List.filled(turbines.size, none),
    shades: List.filled(turbines.size, List.filled(winds.size, 0.0)),
    neighbors,
  }

  for index, turbine in placed { estimate.place(index, turbine.point, turbine.kind) }
  estimate
}

// Adds any design that isn't in `designs` yet.
fn sort_into_kinds(turbines: [Turbine], edit designs: List<Design>) -> List<Placed> {
  turbines.map(turbine => {
    designs.push_unique(turbine.design)
    Placed { point: turbine.point, kind: designs.find(turbine.design) else panic("it was added") }
  })
}

// The strengths of the wakes in each of one direction's spells.
data Thrusts { spells: List<Spell>, by_kind: List<List<F64>>, strongest: List<F64> }

fn Thrusts.new(solver: Solver, designs: [Design], direction: Direction) -> Thrusts {
  spells = direction.spells
  by_kind = designs.map(design => {
    spells.map(spell => wakes.strength(solver.response(design, spell.speed, 0.0).thrust))
  })

  strongest = List.filled_by(spells.size, index => {
    by_kind.map(strengths => strengths[index]).max() else panic("there's the new kind")
  })

  Thrusts { spells, by_kind, strongest }
}

fn Thrusts.yield_table(self, solver: Solver, design: Design) -> YieldTable {
  var yields = [0.0; table_steps + 1]
  for index, spell in @spells {
    for step in 0..=table_steps {
      lost_share = @strongest[index] * F64(step) / F64(table_steps)
      yields[step] += solver.response(design, spell.speed, lost_share).kilowatts * spell.hours
        / 1000.0
    }
  }

  yields
}

// A far wake, a near one and the most that one can be.
const sample_exposures = [0.05, 0.2, 1.0]

// How much wakes matter to a turbine in each spell. They don't where it has wind to spare.
fn Thrusts.stakes(self, solver: Solver, design: Design) -> List<F64> {
  List.filled_by(@spells.size, index => {
    spell = @spells[index]
    free = solver.response(design, spell.speed, 0.0).kilowatts
    sample_exposures.sum(exposure => {
      shaded = solver.response(design, spell.speed, @strongest[index] * exposure).kilowatts
      (free - shaded).abs() / exposure * spell.hours
    })
  })
}

// The strength of a kind's wake as a share of the strongest, averaged over the spells that matter.
fn Thrusts.weight(self, kind: Size, stakes: [F64]) -> F64 {
  var weighted = 0.0, total = 0.0
  for index, stake in stakes {
    if stake > 0.0 {
      weighted += stake * (@by_kind[kind][index] / @strongest[index])
      total += stake
    }
  }

  if total > 0.0 { weighted / total } else { 1.0 }
}

// The weights of the wakes on a turbine of this design, by the source's kind and then by direction.
fn weights_on(solver: Solver, design: Design, winds: [Thrusts], kinds: Size) -> List<List<F64>> {
  stakes = winds.map(thrusts => thrusts.stakes(solver, design))
  List.filled_by(kinds, kind => {
    List.filled_by(winds.size, direction => winds[direction].weight(kind, stakes[direction]))
  })
}

// Taking a wake away can leave a shade just under 0, and one over 1 is as good as the table's end.
fn yield_in(table: YieldTable, shade: F64) -> F64 {
  position = shade.clamp(0.0, 1.0).sqrt() * F64(table_steps)
  step = position.to_int_clamped(0, table_steps - 1)
  (below, above) = (table[step], table[step + 1])
  below + (above - below) * (position - F64(step))
}

// Calls `visit` with each direction in which `source` shades `target`, and the shade that it adds.
fn Shading.each_shade(self, source: Placed, target: Placed, visit: fn(Size, F64)) {
  (from, to) = (source.point, target.point)
  (east, north) = (F64(to.x - from.x) / 1000.0, F64(to.y - from.y) / 1000.0)
  (casting, shaded) = (@rotors[source.kind], @rotors[target.kind])

  // Only winds within `reach` degrees of the line between the two can matter.
  distance = (east * east + north * north).sqrt()
  radii = casting.radius + shaded.radius
  reach = (@solver.wake_decay + min(radii / distance, 1.0).asin()).to_degrees()
  first_degrees = ((-east).atan2(-north).to_degrees() - reach).floor_mod(360.0)

  directions = @solver.rose.steering
  weights = @weights[target.kind][source.kind]
  var index = directions.partition_point(direction => direction.degrees < first_degrees)
  var last_degrees = first_degrees + 2.0 * reach
  loop {
    if index == directions.size { (index, last_degrees) = (0, last_degrees - 360.0) }
    direction = directions[index]
    if direction.degrees > last_degrees { break }

    behind = east * direction.east + north * direction.north
    aside = east * direction.north - north * direction.east
    exposure = @solver.exposure(casting, shaded, behind, aside)
    if exposure > 0.0 { visit(index, (exposure * weights[index]).powi(2)) }
    index += 1
  }
}

// Takes a turbine out, along with its wakes.
pub fn Estimate.lift(edit self, index: Size) {
  lifted = @turbines[index].take() else panic("a turbine is placed before it's lifted")
  @shades[index].fill(0.0)
  for other, placed in @turbines {
    there = placed else continue
    @shading.each_shade(lifted, there, (direction, shade) => @shades[other][direction] -= shade)
  }
}

pub fn Estimate.place(edit self, index: Size, point: Point, kind: Size = new_kind) {
  require index < @turbines.size and @turbines[index] is none

  here = Placed { point, kind }
  for other, placed in @turbines {
    there = placed else continue
    @shading.each_shade(here, there, (direction, shade) => @shades[other][direction] += shade)
    @shading.each_shade(there, here, (direction, shade) => @shades[index][direction] += shade)
  }

  for there in @neighbors {
    @shading.each_shade(there, here, (direction, shade) => @shades[index][direction] += shade)
  }

  @turbines[index] = here
}

// The MWh a year that a new turbine at this point would add, after what it takes from the rest.
pub fn Estimate.worth(self, point: Point) -> F64 {
  here = Placed { point, kind: new_kind }
  var total = 0.0, own_shades = List.filled(@tables[new_kind].size, 0.0)
  for other, placed in @turbines {
    there = placed else continue
    (tables, shades) = (@tables[there.kind], @shades[other])
    @shading.each_shade(there, here, (direction, shade) => own_shades[direction] += shade)
    @shading.each_shade(here, there, (direction, shade) => {
      before = shades[direction]
      total += yield_in(tables[direction], before + shade) - yield_in(tables[direction], before)
    })
  }

  for there in @neighbors {
    @shading.each_shade(there, here, (direction, shade) => own_shades[direction] += shade)
  }

  for direction, shade in own_shades { total += yield_in(@tables[new_kind][direction], shade) }
  total
}
