// How long the wind blows from each direction, at each speed, in a year.
import csv
import ./bad_input { bad_input }
import ./tables { Speed }

const hours_per_year = 8760.0

// A table with no gap wider than this, all the way round, covers the whole compass.
const widest_covered_gap = 90.0

// Any other table lists the only winds, and each mustn't be spread over a half or all of it.
const widest_guessed_sector = 45.0

// A wake is wider than this at any distance that matters, so none can hide between two directions.
const widest_step = 3.0

pub type Degrees = F64 where 0.0 <= it <= 360.0, "must be from 0 to 360 degrees"
type Percent = F64 where 0.0 <= it <= 100.0, "must be from 0 to 100"

data Row { direction: Degrees, speed: Speed, percent: Percent }

Row is csv.Csv

pub data Spell { speed: F64, hours: F64 }

// The wind comes from `degrees`, clockwise from north. `east` and `north` are the unit vector that
// it blows along.
pub data Direction { degrees: F64, east: F64, north: F64, spells: List<Spell> }

pub fn Direction.new(degrees: F64, take spells: List<Spell>) -> Direction {
  angle = degrees.to_radians()
  Direction { degrees: degrees.floor_mod(360.0), east: -angle.sin(), north: -angle.cos(), spells }
}

// The directions are in order of their degrees. `sector_widths` has one for each in the table.
pub type Rose { pub readonly directions: List<Direction>, pub readonly sector_widths: List<F64> }

// Each direction in the table stands for a sector around it, and its hours are spread over that.
// Otherwise a search would hide turbines between the listed directions, and report almost no loss.
pub fn read(text: Str, sector_degrees: Degrees? = none) -> Rose {
  claim if succeeds and sector_degrees is none {
    every width in result.sector_widths { width >= 5.0 }
  }

  sectors = sectors_of(tables.read_rows<Row>(text))
  widths = guessed_widths(sectors).map(guess => sector_degrees else guess)

  var directions = List<Direction>()
  for index, sector in sectors {
    width = widths[index]
    steps = max((width / widest_step).ceil().to_int() else panic("a sector is finite"), 1)
    spells = sector.spells
      .filter(spell => spell.hours > 0.0)
      .map(spell => Spell { ..spell, hours: spell.hours / F64(steps) })
    if spells.is_empty() { continue }

    for step in 0..steps {
      offset = ((F64(step) + 0.5) / F64(steps) - 0.5) * width
      directions.push(Direction(sector.degrees + offset, spells))
    }
  }

  directions.sort_by(direction => direction.degrees)
  Rose { directions, sector_widths: widths }
}

// Returns the table's own directions, in order, with their hours scaled to exactly a year.
fn sectors_of(rows: [Row]) -> List<Direction> {
  // Scaling up a table that leaves out its calms would overstate the output.
  total = rows.sum(row => F64(row.percent))
  if not (99.0 <= total.round_to(6) <= 101.0) {
    fail bad_input("the percentages add up to {total.round_to(6)}, but should make 100 with calms")
  }

  // A calm has no direction, whichever its row names, so it mustn't get a sector of its own.
  windy = rows.first_where(row => row.speed > 0.0)?.direction else 0.0
  placed = rows.map(row => if row.speed > 0.0 { row } else { Row { ..row, direction: windy } })

  var sectors = List<Direction>()
  for row in placed.sorted_by(row => row.direction.floor_mod(360.0)) {
    degrees = row.direction.floor_mod(360.0)
    if sectors.last()?.degrees != degrees { sectors.push(Direction(degrees, [])) }
    hours = row.percent / total * hours_per_year
    sectors[sectors.size - 1].spells.push(Spell { speed: row.speed, hours })
  }

  sectors
}

// A sector meets both of its neighbors, so it's as wide as the gap to the farther one. But past a
// wide gap, a table that doesn't cover the compass has just left out directions that have no wind.
fn guessed_widths(sectors: [Direction]) -> List<F64> {
  gaps = List.filled_by(sectors.size, index => gap_after(sectors, index))
  covers_compass = gaps.all(gap => gap <= widest_covered_gap)
  List.filled_by(gaps.size, index => {
    beside = [gaps[(index - 1).floor_mod(gaps.size)], gaps[index]]
    counted = beside.filter(gap => covers_compass or 0.0 < gap <= widest_guessed_sector)
    counted.max() else widest_guessed_sector
  })
}

// It's rounded so that a gap such as 67.4 - 22.4 isn't taken for a hair over 45.
fn gap_after(sectors: [Direction], index: Size) -> F64 {
  next = sectors.get(index + 1)?.degrees else (sectors[0].degrees + 360.0)
  (next - sectors[index].degrees).round_to(6)
}
