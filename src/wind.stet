// How long the wind blows from each direction, at each speed, in a year.
import ./wind_table { Degrees, Sector, Spell }

// A table with no gap wider than this, all the way round, covers the whole compass.
const widest_covered_gap = 90.0

// Any other table lists the only winds, and each mustn't be spread over a half or all of it.
const widest_guessed_sector = 45.0

// Closer directions than this aren't neighbors, or they'd cut each other's sectors to slivers.
const narrowest_guessed_sector = 5.0

// A wake is wider than this at any distance that matters, so none can hide between two directions.
const widest_step = 3.0

// The search's time grows with the number of directions, so it pools any more than this.
const most_unpooled_directions = 360

// One sample of a sector's wind. It comes from `degrees`, clockwise from north. `east` and `north`
// are the unit vector that it blows along.
pub data Direction { degrees: F64, east: F64, north: F64, spells: List<Spell> }

pub fn Direction.new(degrees: F64, take spells: List<Spell>) -> Direction {
  angle = degrees.to_radians()
  Direction { degrees: degrees.floor_mod(360.0), east: -angle.sin(), north: -angle.cos(), spells }
}

// Both lists of directions are in order of their degrees.
pub type Rose {
  pub readonly directions: List<Direction>,
  pub readonly steering: List<Direction>,  // the same wind for the search, which may be pooled
  pub readonly sector_widths: List<F64>,  // one for each direction in the table
  pub readonly is_narrowed: Bool,  // the widths were guessed, but it doesn't cover the compass
}

// Each direction in the table stands for a sector around it, and its hours are spread over that.
// Otherwise a search would hide turbines between the listed directions, and report almost no loss.
pub fn read(text: Str, sector_degrees: Degrees? = none) -> Rose {
  claim if succeeds and sector_degrees is none {
    every width in result.sector_widths { width >= 5.0 }
  }

  sectors = wind_table.read(text)
  is_covered = covers_compass(sectors)
  widths = sectors.map(sector => sector_degrees else guessed_width(sector, sectors, is_covered))

  var directions = List<Direction>()
  for index, sector in sectors {
    width = widths[index]
    steps = max((width / widest_step).ceil().to_int() else panic("a sector is finite"), 1)
    spells = sector.spells
      .filter(spell => spell.hours > 0.0)
      .map(spell => Spell { ..spell, hours: spell.hours / F64(steps) })
    if spells.is_empty() { continue }

    for step in 0..steps {
      offset = ((F64(step) + 0.5) / F64(steps) - 0.5) * width
      directions.push(Direction(sector.degrees + offset, spells))
    }
  }

  directions.sort_by(direction => direction.degrees)

  // The sectors that are guessed for close directions overlap, and needn't each slow the search.
  is_crowded = sector_degrees is none and directions.size > most_unpooled_directions
  steering = if is_crowded { pooled(directions) } else { directions }
  is_narrowed = sector_degrees is none and not is_covered
  Rose { directions, steering, sector_widths: widths, is_narrowed }
}

// Adds up the hours by whole degree and tenth of a m/s.
fn pooled(directions: [Direction]) -> List<Direction> {
  var pools = List.filled(360, Map<Int, F64>())
  for direction in directions {
    edit pool = pools[nearest_int(direction.degrees) % 360]
    for spell in direction.spells {
      pool.get_or_insert(nearest_int(spell.speed * 10.0), 0.0) += spell.hours
    }
  }

  var winds = List<Direction>()
  for degrees, pool in pools {
    spells = pool.map((tenths, hours) => Spell { speed: F64(tenths) / 10.0, hours })
    if not spells.is_empty() { winds.push(Direction(F64(degrees), spells)) }
  }

  winds
}

fn nearest_int(number: F64) -> Int { number.round().to_int() else panic("the wind is finite") }

fn covers_compass(sectors: [Sector]) -> Bool {
  gaps = List.filled_by(sectors.size, index => {
    clockwise_gap(sectors[index], sectors[(index + 1) % sectors.size])
  })

  gaps.all(gap => gap <= widest_covered_gap)
}

// A sector meets both of its neighbors, so it's as wide as the gap to the farther one. But past a
// wide gap, a table that doesn't cover the compass has just left out directions that have no wind.
fn guessed_width(sector: Sector, sectors: [Sector], is_covered: Bool) -> F64 {
  claim result >= narrowest_guessed_sector

  before = gap_to_neighbor(sectors.map(other => clockwise_gap(other, sector)))
  after = gap_to_neighbor(sectors.map(other => clockwise_gap(sector, other)))
  counted = [before, after].filter(gap => is_covered or gap <= widest_guessed_sector)
  counted.max() else widest_guessed_sector
}

// `gaps` go one way round, from a direction to every one in the table.
fn gap_to_neighbor(gaps: [F64]) -> F64 {
  claim result >= narrowest_guessed_sector

  gaps.filter(gap => gap >= narrowest_guessed_sector).min()
    else panic("a direction is a full turn from itself")
}

// It's rounded so that a gap such as 67.4 - 22.4 isn't taken for a hair over 45.
fn clockwise_gap(from: Sector, to: Sector) -> F64 {
  end = if to.degrees > from.degrees { to.degrees } else { to.degrees + 360.0 }
  (end - from.degrees).round_to(6)
}
