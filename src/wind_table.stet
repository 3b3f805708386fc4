// Reads the wind's table into its sectors.
import csv
import ./bad_input { bad_input }
import ./tables { Speed }

const hours_per_year = 8760.0

// The work grows with the number of directions, and a mast's log may have a new one in every row.
const most_exact_directions = 360

pub type Degrees = F64 where 0.0 <= it <= 360.0, "must be from 0 to 360 degrees"
type Percent = F64 where 0.0 <= it <= 100.0, "must be from 0 to 100"

data Row { direction: Degrees, speed: Speed, percent: Percent }

Row is csv.Csv

pub data Spell { speed: F64, hours: F64 }

// All that the table lists under one direction, which is `degrees` clockwise from north.
pub data Sector { degrees: F64, spells: List<Spell> }

// The sectors are in order of their degrees, and their hours make exactly a year.
pub fn read(text: Str) -> List<Sector> {
  rows = with_calms_placed(tables.read_rows<Row>(text))
  sectors_of(rounded_if_many(rows))
}

// A calm has no direction, whichever its row names. It's given that of the first row with wind, so
// that it adds no direction to the table.
fn with_calms_placed(rows: [Row]) -> List<Row> {
  windy = rows.first_where(row => row.speed > 0.0)?.direction else 0.0
  rows.map(row => if row.speed > 0.0 { row } else { Row { ..row, direction: windy } })
}

fn rounded_if_many(take rows: List<Row>) -> List<Row> {
  var listed = rows.map(row => row.direction.floor_mod(360.0)).sorted()
  listed.dedup()
  if listed.size <= most_exact_directions { return rows }
  rows.map(row => Row { ..row, direction: row.direction.round() })
}

fn sectors_of(rows: [Row]) -> List<Sector> {
  // Scaling up a table that leaves out its calms would overstate the output.
  total = rows.sum(row => F64(row.percent))
  if not (99.0 <= total.round_to(6) <= 101.0) {
    fail bad_input("the percentages add up to {total.round_to(6)}, but should make 100 with calms")
  }

  var sectors = List<Sector>()
  for row in rows.sorted_by(row => row.direction.floor_mod(360.0)) {
    degrees = row.direction.floor_mod(360.0)
    if sectors.last()?.degrees != degrees { sectors.push(Sector { degrees, spells: [] }) }
    hours = row.percent / total * hours_per_year
    sectors[sectors.size - 1].spells.push(Spell { speed: row.speed, hours })
  }

  sectors
}
