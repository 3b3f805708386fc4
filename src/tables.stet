// What the wind's table and the turbine's have in common.
import csv
import ./bad_input { bad_input }

// The limit is far above any hourly wind, and keeps every product finite.
pub type Speed = F64 where 0.0 <= it <= 200.0, "must be from 0 to 200 m/s"

pub fn read_rows<Row: csv.Csv + Owned>(text: Str) -> List<Row> {
  csv.decode<Row>(text, ',', csv.RecordOptions { trim_cells: true }) catch e {
    fail bad_input("{e}")
  }
}
