// A turbine's power and thrust at each wind speed.
import csv
import ./bad_input { bad_input }
import ./tables { Speed }

type Kilowatts = F64 where 0.0 <= it <= 100_000.0, "must be from 0 to 100000 kW"

// Makers' tables go a little over 1 in light wind. Much more is a percentage or a force.
type Thrust = F64 where 0.0 <= it <= 2.0, "must be a coefficient from 0 to 2"

data Row { speed: Speed, power_kw: Kilowatts, thrust_coefficient: Thrust }

Row is csv.Csv

// The rows are in order of speed.
pub type Curves { rows: List<Row> } where rows.size >= 2

pub data Response { kilowatts: F64, thrust: F64 }

// Wind tables often have a speed that's exactly the cut-in. If the curves began with a step there,
// the faintest wake would cost a turbine all of those hours. So they fade in over this many m/s.
const fade_in = 0.5

pub fn read(text: Str) -> Curves {
  var rows = tables.read_rows<Row>(text).sorted_by(row => row.speed)
  if rows.size < 2 { fail bad_input("the curves need at least two speeds") }

  for index in 1..rows.size {
    speed = rows[index].speed
    if speed == rows[index - 1].speed { fail bad_input("the speed {speed} appears twice") }
  }

  if rows[0].speed > 0.0 {
    rows.insert(0, Row {
      speed: max(rows[0].speed - fade_in, 0.0),
      power_kw: 0.0,
      thrust_coefficient: 0.0,
    })
  }

  Curves { rows }
}

// The highest speed that's listed.
pub fn Curves.cut_out(self) -> F64 { @rows[@rows.size - 1].speed }

// Interpolates between the rows. Below the first and above the last, the turbine is stopped.
pub fn Curves.at(self, speed: F64) -> Response {
  if speed < @rows[0].speed or speed > @cut_out() {
    return Response { kilowatts: 0.0, thrust: 0.0 }
  }

  index = max(@rows.partition_point(row => row.speed < speed), 1)
  (below, above) = (@rows[index - 1], @rows[index])
  part = (speed - below.speed) / (above.speed - below.speed)
  Response {
    kilowatts: below.power_kw + (above.power_kw - below.power_kw) * part,
    thrust: below.thrust_coefficient + (above.thrust_coefficient - below.thrust_coefficient) * part,
  }
}
