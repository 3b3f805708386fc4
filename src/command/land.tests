// Where turbines may stand: the outline, the left-out parcels, and the notes on existing turbines.
import server/scenarios { CommandResult }
import ../main { refusal, wakes }
import ./inputs {
  Inputs, Place, SetbacksJson, SiteJson, coarse_curves, four_winds, large_square, medium_curves,
  rectangle, square, strip, strip_inputs,
}

with scenarios

// It goes clockwise, and the square goes the other way.
const middle_parcel: List<Place> = [(300, 300), (300, 700), (700, 700), (700, 300)]

fn new_places(report: Str) -> List<(F64, F64)> {
  report.lines().filter(line => line.starts_with("N")).map(row => {
    [_, some(x), some(y), ..] =
      row.words().map(word => word.to_float()) else panic("it has a place")
    (x, y)
  })
}

test "a neighbor's parcel gets no turbine, or the outline is refused" {
  outside: List<Place> = [(0, 0), (3000, 0), (3000, 3000), (0, 3000), (0, 0)]
  parcel: List<Place> = [(500, 700), (2500, 700), (2500, 2500), (500, 2500), (500, 700)]
  same_way = Inputs { ..strip_inputs, site: SiteJson { ..strip, outline: outside + parcel } }
  expect wakes(same_way, "-n 15") == refusal("site.json: outline: crosses itself")

  other_way = Inputs {
    ..strip_inputs,
    site: SiteJson { ..strip, outline: outside + parcel.reversed() },
  }

  places = new_places(wakes(other_way, "-n 15 --sector-width 0 --effort 1").stdout)
  expect places.size == 14
  for (x, y) in places { expect not (500.0 < x < 2500.0 and 700.0 < y < 2500.0) }
}

test "eight turbines fit round a left-out parcel, and nine don't" {
  site = SiteJson { ..square, left_out: [middle_parcel] }
  given = Inputs { site, wind: four_winds, curves: coarse_curves }
  places = new_places(wakes(given, "--turbines 8 --effort 1").stdout)
  expect places.size == 8
  for (x, y) in places {
    (across, up) = ((x - 500.0).abs(), (y - 500.0).abs())
    expect max(across, up) <= 400.0
    expect max(across - 200.0, 0.0).hypot(max(up - 200.0, 0.0)) >= 100.0
  }

  full = wakes(given, "--turbines 9 --effort 1")
  expect full.exit_code == 1 and full.stdout == "" and full.stderr.contains("fitted was 8")
}

test "no turbine stands on the line between two left-out parcels" {
  site = SiteJson {
    ..square,
    left_out: [rectangle(0, 0, 500, 1000), rectangle(500, -100, 1100, 1100)],
    setbacks: SetbacksJson { ..square.setbacks, outline: 0 },
  }

  none_left = wakes(Inputs { site, wind: four_winds, curves: coarse_curves }, "-n 1 --effort 1")
  expect none_left.exit_code == 1 and none_left.stdout == ""
  expect none_left.stderr.contains("fitted was 0")
}

test "a bad left-out parcel is refused by its place" {
  site = SiteJson { ..square, left_out: [middle_parcel, [(0, 0), (200, 200), (200, 0), (0, 200)]] }
  expect wakes(Inputs { site, wind: four_winds, curves: coarse_curves }, "-n 1")
    == refusal("site.json: left_out[1]: crosses itself")
}

test "an existing turbine that's off the property stays, and is pointed out" {
  given = Inputs { ..strip_inputs, site: SiteJson { ..strip, existing: [(2000, 0)] } }
  report = wakes(given, "-n 2 --sector-width 0 --effort 1").stdout
  expect report.lines()[1].words().list()[..3] == ["E1", "2000.000", "0.000"]
  expect report.ends_with("E1 is outside the property, but it exists, so it stays.\n")
}

test "an existing turbine is only pointed out for a property line that's there" {
  site = SiteJson {
    ..square,
    left_out: [middle_parcel],
    existing: [(150, 150), (700, 500), (400, 799.999), (800, 100), (800, 700)],
    spacing: 200,
  }

  expect wakes(Inputs { site, wind: four_winds, curves: coarse_curves }, "-n 5") == CommandResult {
    stdout: """
      Turbine   East m  North m  Gross MWh  Wake loss MWh  Loss %  Net MWh
      E1       150.000  150.000    16468.8          422.2    2.56  16046.6
      E2       700.000  500.000    16468.8         2178.2   13.23  14290.6
      E3       400.000  799.999    16468.8          921.4    5.59  15547.4
      E4       800.000  100.000    16468.8          973.9    5.91  15494.9
      E5       800.000  700.000    16468.8         2236.0   13.58  14232.8
      Total                        82344.0         6731.7    8.18  75612.3

      No turbine is new, so there's no last one to judge.

      Energy is per year. Each wind direction was spread over 90 degrees.
      E2 is outside the property, but it exists, so it stays.
      E3 is too near the property line, but it exists, so it stays.

      """,
  }
}

test "an existing turbine is pointed out for a house, a wetland and each turbine that's too near" {
  site = SiteJson {
    ..large_square,
    houses: [(500, 500)],
    wetlands: [rectangle(1200, 1200, 1600, 1600), rectangle(450, 700, 550, 850)],
    existing: [(500, 799.999), (1400, 1400), (1649.999, 1600), (800, 500), (1150, 1200)],
    setbacks: SetbacksJson { outline: 100, houses: 300, wetlands: 50 },
  }

  expect wakes(Inputs { site, wind: four_winds, curves: medium_curves }, "-n 5") == CommandResult {
    stdout: """
      Turbine    East m   North m  Gross MWh  Wake loss MWh  Loss %  Net MWh
      E1        500.000   799.999    16468.8          585.2    3.55  15883.6
      E2       1400.000  1400.000    16468.8         1753.7   10.65  14715.1
      E3       1649.999  1600.000    16468.8         1404.0    8.53  15064.8
      E4        800.000   500.000    16468.8          971.8    5.90  15497.0
      E5       1150.000  1200.000    16468.8         1163.4    7.06  15305.4
      Total                          82344.0         5878.1    7.14  76465.9

      No turbine is new, so there's no last one to judge.

      Energy is per year. Each wind direction was spread over 90 degrees.
      E1 is too near a house, but it exists, so it stays.
      E2 is in a wetland, but it exists, so it stays.
      E3 is too near a wetland, but it exists, so it stays.
      E3 is too near E2, but it exists, so it stays.
      E5 is too near E2, but it exists, so it stays.

      """,
  }
}
