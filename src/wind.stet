// How long the wind blows from each direction, at each speed, in a year.
import ./sector_widths { Basis, Widths }
import ./wind_table { Degrees, Sector, Spell }

// A wake is wider than this at any distance that matters, so none can hide between two directions.
const widest_step = 3.0

// The search's time grows with the number of directions, so it pools any more than this.
const most_unpooled_directions = 360

// One sample of a sector's wind. It comes from `degrees`, clockwise from north. `east` and `north`
// are the unit vector that it blows along.
pub data Direction { degrees: F64, east: F64, north: F64, spells: List<Spell> }

pub fn Direction.new(degrees: F64, take spells: List<Spell>) -> Direction {
  angle = degrees.to_radians()
  Direction { degrees: degrees.floor_mod(360.0), east: -angle.sin(), north: -angle.cos(), spells }
}

// Both lists of directions are in order of their degrees.
pub type Rose {
  pub readonly directions: List<Direction>,
  pub readonly steering: List<Direction>,  // the same wind for the search, which may be pooled
  pub readonly sector_widths: List<F64>,   // one for each direction in the table
  pub readonly width_basis: Basis,
}

pub fn read(text: Str, sector_degrees: Degrees? = none) -> Rose {
  claim if succeeds and sector_degrees is none {
    every width in result.sector_widths { width >= 5.0 }
  }

  sectors = wind_table.read(text)
  widths = Widths(sectors, sector_degrees)
  directions = spread(sectors, widths.degrees)
  steering = for_steering(directions, widths.basis)
  Rose { directions, steering, sector_widths: widths.degrees, width_basis: widths.basis }
}

// Spreads each sector's hours evenly over its width. Otherwise a search would hide turbines between
// the listed directions, and report almost no loss.
fn spread(sectors: [Sector], widths: [F64]) -> List<Direction> {
  var directions = List<Direction>()
  for index, sector in sectors {
    width = widths[index]
    steps = max((width / widest_step).ceil().to_int() else panic("a sector is finite"), 1)
    spells = sector.spells
      .filter(spell => spell.hours > 0.0)
      .map(spell => Spell { ..spell, hours: spell.hours / F64(steps) })
    if spells.is_empty() { continue }

    for step in 0..steps {
      offset = ((F64(step) + 0.5) / F64(steps) - 0.5) * width
      directions.push(Direction(sector.degrees + offset, spells))
    }
  }

  directions.sort_by(direction => direction.degrees)
  directions
}

// The sectors that are guessed for close directions overlap, and needn't each slow the search.
fn for_steering(directions: [Direction], basis: Basis) -> List<Direction> {
  is_crowded = basis is not :set_width and directions.size > most_unpooled_directions
  if is_crowded { pooled(directions) } else { directions }
}

// Adds up the hours by whole degree and tenth of a m/s.
fn pooled(directions: [Direction]) -> List<Direction> {
  var pools = List.filled(360, Map<Int, F64>())
  for direction in directions {
    edit pool = pools[nearest_int(direction.degrees) % 360]
    for spell in direction.spells {
      pool.get_or_insert(nearest_int(spell.speed * 10.0), 0.0) += spell.hours
    }
  }

  var winds = List<Direction>()
  for degrees, pool in pools {
    spells = pool.map((tenths, hours) => Spell { speed: F64(tenths) / 10.0, hours })
    if not spells.is_empty() { winds.push(Direction(F64(degrees), spells)) }
  }

  winds
}

fn nearest_int(number: F64) -> Int { number.round().to_int() else panic("the wind is finite") }
