// A quick estimate of what one turbine is worth to the farm at any spot, for the search to steer
// by. Nothing that's reported comes from here.
//
// It takes every rotor's thrust to be that of the free wind. A turbine's yield from a direction
// then depends on one number, its shade, which is the sum of its squared exposures. So a move only
// touches the pairs that the moved turbine is in, and no wind speed has to be gone through.
import ./geometry { Point }
import ./turbine { Design, Turbine }
import ./wakes { Model }
import ./wind { Direction }

const table_steps = 256

// The MWh from one direction, where the root of the shade goes from 0 to 1 in equal steps.
type YieldTable = [F64; table_steps + 1]

pub type Estimate {
  model: Model,
  tables: List<YieldTable>,
  turbines: List<Point?>,   // A turbine is none while it's lifted out.
  shades: List<List<F64>>,  // by turbine, and then by direction
}

pub fn Estimate.new(model: Model, turbines: [Turbine]) -> Estimate {
  directions = model.rose.directions
  var estimate = Estimate {
    model,
    tables: directions.map(direction => yield_table(model, direction)),
    turbines: List.filled(turbines.size, none),
    shades: List.filled(turbines.size, List.filled(directions.size, 0.0)),
  }

  for index, turbine in turbines { estimate.place(index, turbine.point) }
  estimate
}

fn yield_table(model: Model, direction: Direction) -> YieldTable {
  var yields = [0.0; table_steps + 1]
  for spell in direction.spells {
    strength = wakes.strength(model.curves.at(spell.speed).thrust)
    for step in 0..=table_steps {
      speed = wakes.slowed(spell.speed, strength * F64(step) / F64(table_steps))
      yields[step] += model.curves.at(speed).kilowatts * spell.hours / 1000.0
    }
  }

  yields
}

// Taking a wake away can leave a shade just under 0, and one over 1 is as good as the table's end.
fn Estimate.yield_in(self, direction: Size, shade: F64) -> F64 {
  position = shade.clamp(0.0, 1.0).sqrt() * F64(table_steps)
  step = position.to_int_clamped(0, table_steps - 1)
  (below, above) = (@tables[direction][step], @tables[direction][step + 1])
  below + (above - below) * (position - F64(step))
}

// Calls `visit` with each direction in which `source` shades `target`, and the shade that it adds.
fn each_shade(model: Model, source: Point, target: Point, visit: fn(Size, F64)) {
  (east, north) = (F64(target.x - source.x) / 1000.0, F64(target.y - source.y) / 1000.0)

  // Only winds within `reach` degrees of the line between the two can matter.
  distance = (east * east + north * north).sqrt()
  reach = (model.wake_decay + min(model.rotor_meters / distance, 1.0).asin()).to_degrees()
  first_degrees = ((-east).atan2(-north).to_degrees() - reach).floor_mod(360.0)

  (directions, rotor) = (model.rose.directions, model.rotor(Design {}))
  var index = directions.partition_point(direction => direction.degrees < first_degrees)
  var last_degrees = first_degrees + 2.0 * reach
  loop {
    if index == directions.size { (index, last_degrees) = (0, last_degrees - 360.0) }
    direction = directions[index]
    if direction.degrees > last_degrees { break }

    behind = east * direction.east + north * direction.north
    exposure = model.exposure(rotor, rotor, behind, east * direction.north - north * direction.east)
    if exposure > 0.0 { visit(index, exposure * exposure) }
    index += 1
  }
}

// Takes a turbine out, along with its wakes.
pub fn Estimate.lift(edit self, index: Size) {
  point = @turbines[index].take() else panic("a turbine is placed before it's lifted")
  @shades[index].fill(0.0)
  for other, placed in @turbines {
    edit shades = @shades[other]
    each_shade(
      @model,
      point,
      placed else continue,
      (direction, shade) => shades[direction] -= shade,
    )
  }
}

pub fn Estimate.place(edit self, index: Size, point: Point) {
  require index < @turbines.size and @turbines[index] is none

  for other, placed in @turbines {
    there = placed else continue
    each_shade(@model, point, there, (direction, shade) => @shades[other][direction] += shade)
    each_shade(@model, there, point, (direction, shade) => @shades[index][direction] += shade)
  }

  @turbines[index] = point
}

// The MWh a year that one more turbine at this point would add, after what it takes from the rest.
pub fn Estimate.worth(self, point: Point) -> F64 {
  var total = 0.0, own_shades = List.filled(@tables.size, 0.0)
  for other, placed in @turbines {
    there = placed else continue
    each_shade(@model, there, point, (direction, shade) => own_shades[direction] += shade)
    each_shade(@model, point, there, (direction, shade) => {
      before = @shades[other][direction]
      total += @yield_in(direction, before + shade) - @yield_in(direction, before)
    })
  }

  for direction, shade in own_shades { total += @yield_in(direction, shade) }
  total
}
