import ./wind { read }

const header = "direction,speed,percent\n"

test "a sector is as wide as the gap to its farther neighbor within 45 degrees" {
  expect read(header + "90,8,50\n120,8,0\n270,8,50\n").sector_widths == [30.0, 30.0, 45.0]
  expect read(header + "355,8,50\n5,8,50\n").sector_widths == [10.0, 10.0]
  expect read(header + "0,8,50\n360,9,50\n").sector_widths == [45.0]
  expect read(header + "22.4,8,50\n67.4,8,25\n77.4,8,25\n").sector_widths == [45.0, 45.0, 10.0]
}

// The sectors' widths for a table that has a row of 0% for each of these, and all its wind from 0.
fn widths_with(listed: [F64], sector_degrees: Degrees? = none) -> List<F64> {
  rows = listed.map(degrees => "{degrees},8,0\n").join("")
  read("{header}0,8,100\n{rows}", sector_degrees).sector_widths
}

test "every neighbor counts if no gap is over 90 degrees, unless a width is set" {
  expect widths_with([270.0, 90.0, 180.0, 360.0]) == [90.0, 90.0, 90.0, 90.0]
  expect widths_with([10.0, 30.0, 110.0, 200.0, 290.0]) == [70.0, 20.0, 80.0, 90.0, 90.0, 90.0]
  expect widths_with([90.0, 180.0, each(269.999, 270.001)]) == [45.0, 45.0, 45.0, 45.0]
  expect widths_with([90.0, 180.0]) == [45.0, 45.0, 45.0]
  expect widths_with([1e-20]) == [45.0, 45.0]
  expect widths_with([90.0, 180.0, 270.0], 10.0) == [10.0, 10.0, 10.0, 10.0]
}

test "a neighbor is the nearest direction that's at least 5 degrees away, even across north" {
  expect widths_with([2.0, 30.0, 358.0]) == [30.0, 28.0, 28.0, 32.0]
  expect widths_with([1.0, 2.0, 3.0, 4.0, 5.0]) == [5.0, 45.0, 45.0, 45.0, 45.0, 5.0]

  // In floats, these are a hair under 5 apart.
  expect widths_with([59.1, 64.1]) == [45.0, 5.0, 5.0]
  expect widths_with([1.0], 0.5) == [0.5, 0.5]
}
