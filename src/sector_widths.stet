// How wide each sector of the wind's table is.
import ./wind_table { Degrees, Sector }

// A table with no gap wider than this, all the way round, covers the whole compass.
const widest_covered_gap = 90.0

// Any other table lists the only winds, and each mustn't be spread over a half or all of it.
const widest_guessed_sector = 45.0

// Closer directions than this aren't neighbors, or they'd cut each other's sectors to slivers.
const narrowest_guessed_sector = 5.0

// What the widths go by.
pub type Basis =
  | set_width        // the user's one width for all
  | whole_compass    // the gaps in a table that covers the compass
  | part_of_compass  // the gaps in one that doesn't

// `degrees` has a width for each sector.
pub data Widths { basis: Basis, degrees: List<F64> }

pub fn Widths.new(sectors: [Sector], set_width: Degrees?) -> Widths {
  claim if set_width is none {
    every width in result.degrees { width >= 5.0 }
  }

  if set_width is some(width) {
    return Widths { basis: :set_width, degrees: List.filled(sectors.size, F64(width)) }
  }

  is_covered = covers_compass(sectors)
  Widths {
    basis: if is_covered { :whole_compass } else { :part_of_compass },
    degrees: sectors.map(sector => guessed_width(sector, sectors, is_covered)),
  }
}

fn covers_compass(sectors: [Sector]) -> Bool {
  gaps = List.filled_by(sectors.size, index => {
    clockwise_gap(sectors[index], sectors[(index + 1) % sectors.size])
  })

  gaps.all(gap => gap <= widest_covered_gap)
}

// A sector meets both of its neighbors, so it's as wide as the gap to the farther one. But past a
// wide gap, a table that doesn't cover the compass has just left out directions that have no wind.
fn guessed_width(sector: Sector, sectors: [Sector], is_covered: Bool) -> F64 {
  claim result >= narrowest_guessed_sector

  before = gap_to_neighbor(sectors.map(other => clockwise_gap(other, sector)))
  after = gap_to_neighbor(sectors.map(other => clockwise_gap(sector, other)))
  counted = [before, after].filter(gap => is_covered or gap <= widest_guessed_sector)
  counted.max() else widest_guessed_sector
}

// `gaps` go one way round, from a direction to every one in the table.
fn gap_to_neighbor(gaps: [F64]) -> F64 {
  claim result >= narrowest_guessed_sector

  gaps.filter(gap => gap >= narrowest_guessed_sector).min()
    else panic("a direction is a full turn from itself")
}

// It's rounded so that a gap such as 67.4 - 22.4 isn't taken for a hair over 45.
fn clockwise_gap(from: Sector, to: Sector) -> F64 {
  end = if to.degrees > from.degrees { to.degrees } else { to.degrees + 360.0 }
  (end - from.degrees).round_to(6)
}
