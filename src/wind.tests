const header = "direction,speed,percent\n"

fn Rose.hours(self) -> F64 {
  @directions.sum(direction => direction.spells.sum(spell => spell.hours))
}

test "a west wind blows east, and a north wind blows south" {
  rose = read(header + "270,8,75\n0,10,25\n", 0.0)
  [north, west] = rose.directions else panic("there are two directions")
  expect north.east.is_near(0.0, 1e-12) and north.north == -1.0
  expect north.spells == [Spell { speed: 10.0, hours: 2190.0 }]
  expect west.east == 1.0 and west.north.is_near(0.0, 1e-12)
  expect west.spells == [Spell { speed: 8.0, hours: 6570.0 }]
}

test "a sector's hours are spread evenly around its direction" {
  rose = read(header + "360,8,100\n", 12.0)
  expect rose.directions.map(each => each.degrees) == [1.5, 4.5, 355.5, 358.5]
  expect rose.directions.all(each => each.spells == [Spell { speed: 8.0, hours: 2190.0 }])
}

test "a year of calms is a year" {
  expect read(header + "90,0,100\n").hours().is_near(8760.0, 1e-6)
}

test "the hours make a year, despite rounded percentages" {
  rose = read(header + "0,8,33.3\n22.5,8,33.3\n0,0,33.3\n", each(none, 0.0, 7.0, 360.0))
  expect rose.hours().is_near(8760.0, 1e-6)
}

test "rows with the same direction and speed add up" {
  rose = read(header + "0,8,25\n90,8,25\n0,8,25\n360,8,25\n", 0.0)
  expect rose.directions.map(each => each.spells.sum(spell => spell.hours)) == [6570.0, 2190.0]
}

type Compass = Int where 0 <= it < 360
type Gap = Int where 1 <= it <= 45
type WideGap = Int where 1 <= it <= 90
type Tenths = Int where 0 <= it <= 9

// Directions that go clockwise from `first` by these gaps, for up to one turn. Some may pass 360.
fn spaced_by(first: Compass, gaps: [Int]) -> List<Int> {
  var listed: List<Int> = [first]
  for gap in gaps {
    next = listed[listed.size - 1] + gap
    if next < first + 360 { listed.push(next) }
  }

  listed
}

// The wind blows equally from each, for 99.5% of the year.
fn rows_from(listed: [Int], tenths: Tenths = 0) -> Text {
  listed.map(degrees => "{degrees % 360}.{tenths},8,{99.5 / F64(listed.size)}\n").join("")
}

fn angle_between(a: F64, b: F64) -> F64 { ((a - b + 180.0).floor_mod(360.0) - 180.0).abs() }

fn Rose.comes_near(self, degrees: Int) -> Bool {
  @directions.any(each => angle_between(each.degrees, F64(degrees)) <= 1.501)
}

test "however the directions are spaced, there's wind all the way from each to the next" (
  first: Compass,
  gaps: List<Gap>,
) {
  listed = spaced_by(first, gaps)
  rose = read(header + rows_from(listed))
  for degrees in first..=listed[listed.size - 1] { expect rose.comes_near(degrees) }
}

test "if a table covers the whole compass, there's wind all the way round" (
  first: Compass,
  gaps: List<WideGap>,
  tenths: Tenths,
) {
  // Four quarters take it the rest of the way, wherever the gaps stop.
  rose = read(header + rows_from(spaced_by(first, gaps + [90, 90, 90, 90]), tenths))
  for degrees in 0..360 { expect rose.comes_near(degrees) }
  expect rose.hours().is_near(8760.0, 1e-6)
}

test "a gap of over 90 degrees has no wind in its middle, even if a calm is listed there" (
  first: Compass,
  gaps: List<WideGap>,
) {
  listed = spaced_by(first, gaps + [90, 90, 90]).filter(degrees => degrees < first + 270)
  rose = read(header + rows_from(listed) + "{(first + 315) % 360},0,0.5\n")
  for degrees in listed[listed.size - 1] + 25..=first + 360 - 25 {
    expect not rose.comes_near(degrees)
  }
}

test "it makes no difference which direction a calm is listed under" (
  first: Compass,
  gaps: List<Gap>,
  calm: Compass,
) {
  table_text = header + rows_from(spaced_by(first, gaps))
  expect read("{table_text}{calm},0,0.5\n") == read("{table_text}{first},0,0.5\n")
}

type SectorCount = Int where 4 <= it <= 36
type TurnTenths = Int where 0 <= it < 50

// Turning may leave a hole of under 5 degrees, and the wind is sampled every 3.
test "if each speed's directions are turned a little, each speed still blows all the way round" (
  count: SectorCount,
  first: Compass,
  turns: [TurnTenths; 4],
) {
  var rows = ""
  for sector in 0..count {
    for index, turn in turns {
      degrees = F64(first) + F64(sector) * 360.0 / F64(count) + F64(turn) / 10.0
      rows.add("{degrees.floor_mod(360.0)},{index + 5},{25.0 / F64(count)}\n")
    }
  }

  rose = read(header + rows)
  for speed in 5..9 {
    winds = rose.directions.filter(each => each.spells.any(spell => spell.speed == F64(speed)))
    for degrees in 0..360 {
      expect winds.any(each => angle_between(each.degrees, F64(degrees)) < 4.0)
    }
  }
}

type RecordCount = Int where 361 <= it <= 1000
type Hundredths = Int where 0 <= it <= 36_000

// Different directions, in hundredths of a degree, with an equal share of the year each.
fn scattered(count: RecordCount, first: Hundredths, stride: Compass) -> List<Int> {
  List.filled_by(count, index => (first + index * (30 * stride + 1)) % 36_000)
}

fn records(hundredths: [Int]) -> Text {
  rows = List.filled_by(hundredths.size, index => {
    "{F64(hundredths[index]) / 100.0},{3 + index % 20},{100.0 / F64(hundredths.size)}\n"
  })

  header + rows.join("")
}

test "any table of over 360 directions is read as if it were in whole degrees" (
  count: RecordCount,
  first: Hundredths,
  stride: Compass,
  width: Degrees?,
) {
  listed = scattered(count, first, stride)
  rose = read(records(listed), width)
  expect rose.sector_widths.size <= 360
  expect rose == read(records(listed.map(exact => (exact + 50) / 100 * 100)), width)
}

test "unless a width is set, the search has the whole year in at most 360 directions" (
  count: RecordCount,
  first: Hundredths,
  stride: Compass,
) {
  rose = read(records(scattered(count, first, stride).first_items(each(30, 360, count))))
  expect rose.steering.size <= 360 and rose.steering.map(each => each.degrees).is_sorted()
  expect rose.steering.sum(each => each.spells.sum(spell => spell.hours)).is_near(8760.0, 1e-6)
}

test "the search has the very same wind if the directions aren't close, or a width is set" (
  first: Compass,
  gaps: List<WideGap>,
) {
  text = header + rows_from(spaced_by(first, gaps.map(gap => max(gap, 5))))
  rose = read(text, each(none, 360.0))
  expect rose.steering == rose.directions
}
