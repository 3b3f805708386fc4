import ./bad_input { BadInput }

const header = "direction,speed,percent\n"

fn complaint(rows: Str) -> Text {
  _ = read(header + rows) catch BadInput(bad) { return bad.message }
  "accepted"
}

test "a table that isn't a year of wind is refused" {
  expect complaint("") == "the percentages add up to 0, but should make 100 with calms"
  expect complaint("0,8,92\n") == "the percentages add up to 92, but should make 100 with calms"
  expect complaint("0,8,60\n90,8,60\n").contains("add up to 120")
  expect complaint("361,8,100\n").contains("must be from 0 to 360 degrees")
  expect complaint("0,-8,100\n").contains("must be from 0 to 200 m/s")
}

test "the percentages may be a whole point off, and no more" {
  expect complaint("0,8,{each(49.0, 51.0)}\n90,8,50\n") == "accepted"
  expect complaint("0,8,{each(48.999, 51.001)}\n90,8,50\n").contains("should make 100")
}

test "only different directions with wind count toward the 360 that stay exact" {
  rows = List.filled_by(360, index => "{F64(index) / 10.0},8,{100.0 / 360.0}\n").join("")
  expect read(header + rows + each("360,8,0", "-0,8,0", "0.1,9,0", "90,0,0")).size == 360

  // One more makes them 0 to 36, even if it's listed with 0%, and 359.5 rounds up to 0.
  expect read(header + rows + "359.5,8,0").size == 37
}
