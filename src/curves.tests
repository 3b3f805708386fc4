import ./bad_input { BadInput }

const header = "speed,power_kw,thrust_coefficient\n"

fn complaint(rows: Str) -> Text {
  _ = read(header + rows) catch BadInput(bad) { return bad.message }
  "accepted"
}

test "the curves run straight between rows, in whatever order those come" {
  curves = read(header + "12, 2000, 0.5\n4, 100, 1\n25, 2000, 0.125\n")
  expect curves.at(4.0) == Response { kilowatts: 100.0, thrust: 1.0 }
  expect curves.at(6.0) == Response { kilowatts: 575.0, thrust: 0.875 }
  expect curves.at(12.0) == Response { kilowatts: 2000.0, thrust: 0.5 }
  expect curves.at(25.0) == Response { kilowatts: 2000.0, thrust: 0.125 }
}

test "a stopped turbine makes no power and no wake" {
  curves = read(header + "4,100,1\n25,2000,0.1\n")
  expect curves.at(each(0.0, 3.5, 25.01)) == Response { kilowatts: 0.0, thrust: 0.0 }
}

test "the curves fade in below their first row" {
  expect read(header + "4,100,1\n25,2000,0.1\n").at(3.75)
    == Response { kilowatts: 50.0, thrust: 0.5 }
}

test "impossible curves are refused" {
  expect complaint("4,100,1\n") == "the curves need at least two speeds"
  expect complaint("4,100,1\n4,200,1\n") == "the speed 4 appears twice"
  expect complaint("4,100,80\n5,200,80\n").contains("must be a coefficient from 0 to 2")
  expect complaint("4,3000000,1\n5,200,1\n").contains("must be from 0 to 100000 kW")
  expect complaint("NaN,100,1\n5,200,1\n").contains("line 2")
}

test "a thrust coefficient may be up to 2" {
  expect complaint("4,100,2\n5,200,1\n") == "accepted"
  expect complaint("4,100,2.001\n5,200,1\n").contains("must be a coefficient from 0 to 2")
}
