// How the wind table's directions are spread over sectors, and rounded if there are many.
import server/scenarios { CommandResult }
import ../main { wakes }
import ./inputs {
  Inputs, SiteJson, coarse_curves, fine_curves, large_square, medium_curves, plot, square,
}

with scenarios

const diagonal = SiteJson { ..square, existing: [(200, 200), (700, 700)] }
const trio = SiteJson { ..large_square, existing: [(400, 1000), (1000, 1070), (1500, 1400)] }
const far_pair = SiteJson { ..large_square, existing: [(100, 1000), (1900, 950)] }

// This many directions, which go up from 261.5 in steps of 0.025 degrees.
fn fine_directions(count: Int, percent: F64) -> Text {
  List.filled_by(count, index => "{F64(261_500 + 25 * index) / 1000.0},8,{percent}\n").join("")
}

test "turbines can't hide between the quarters of the compass" {
  wind = "0,8,20\n90,8,10\n180,8,30\n270,8,40\n"
  expect wakes(Inputs { site: diagonal, wind, curves: coarse_curves }, "-n 2") == CommandResult {
    stdout: """
      Turbine   East m  North m  Gross MWh  Wake loss MWh  Loss %  Net MWh
      E1       200.000  200.000    16468.8          130.8    0.79  16338.0
      E2       700.000  700.000    16468.8          305.2    1.85  16163.6
      Total                        32937.6          436.1    1.32  32501.5

      No turbine is new, so there's no last one to judge.

      Energy is per year. Each wind direction was spread over 90 degrees.

      """,
  }
}

test "turbines can't hide between six directions, with a stray row and a calm" {
  wind = "15,8,10\n75,8,10\n135,8,10\n195,8,20\n255,8,30\n315,8,10\n316,8,5\n0,0,5\n"
  expect wakes(Inputs { site: diagonal, wind, curves: coarse_curves }, "-n 2") == CommandResult {
    stdout: """
      Turbine   East m  North m  Gross MWh  Wake loss MWh  Loss %  Net MWh
      E1       200.000  200.000    15645.4          130.8    0.84  15514.5
      E2       700.000  700.000    15645.4          327.0    2.09  15318.3
      Total                        31290.7          457.9    1.46  30832.9

      No turbine is new, so there's no last one to judge.

      Energy is per year. Each wind direction was spread over 60 to 61 degrees.

      """,
  }
}

test "a table with a gap of 91 degrees lists the only winds" {
  wind = "0,8,20\n90,8,10\n180,8,30\n269,8,40\n"
  expect wakes(Inputs { site: diagonal, wind, curves: coarse_curves }, "-n 2") == CommandResult {
    stdout: """
      Turbine   East m  North m  Gross MWh  Wake loss MWh  Loss %  Net MWh
      E1       200.000  200.000    16468.8            0.0    0.00  16468.8
      E2       700.000  700.000    16468.8            0.0    0.00  16468.8
      Total                        32937.6            0.0    0.00  32937.6

      No turbine is new, so there's no last one to judge.

      Energy is per year. Each wind direction was spread over 45 degrees.
      The wind table doesn't cover the compass, so the losses may be too low.

      """,
  }
}

test "turbines can't hide between directions that turn a little with the speed" {
  veering = List.filled_by(8, index => {
    (degrees, share) = (index * 45, if index is 5 | 6 { 2 } else { 1 })
    "{degrees}.5,5,{3 * share}\n{degrees}.9,9,{5 * share}\n{degrees + 1}.3,13,{2 * share}\n"
  })

  wind = veering.join("")
  expect wakes(Inputs { site: trio, wind, curves: fine_curves }, "-n 3") == CommandResult {
    stdout: """
      Turbine    East m   North m  Gross MWh  Wake loss MWh  Loss %  Net MWh
      E1        400.000  1000.000    18172.6          253.5    1.40  17919.1
      E2       1000.000  1070.000    18172.6          610.5    3.36  17562.1
      E3       1500.000  1400.000    18172.6          511.1    2.81  17661.5
      Total                          54517.9         1375.2    2.52  53142.7

      No turbine is new, so there's no last one to judge.

      Energy is per year. Each wind direction was spread over 44.6 to 45 degrees.

      """,
  }
}

test "a stray direction doesn't narrow the one beside it" {
  wind = "270,8,100\n271,8,0\n"
  expect wakes(Inputs { site: trio, wind, curves: fine_curves }, "-n 3") == CommandResult {
    stdout: """
      Turbine    East m   North m  Gross MWh  Wake loss MWh  Loss %  Net MWh
      E1        400.000  1000.000    16468.8            0.0    0.00  16468.8
      E2       1000.000  1070.000    16468.8         3451.4   20.96  13017.4
      E3       1500.000  1400.000    16468.8          970.5    5.89  15498.3
      Total                          49406.4         4421.8    8.95  44984.6

      No turbine is new, so there's no last one to judge.

      Energy is per year. Each wind direction was spread over 45 degrees.
      The wind table doesn't cover the compass, so the losses may be too low.

      """,
  }
}

test "a direction that's 5 degrees away is a neighbor, and one that's 4.9 isn't" {
  wind = "265.1,8,30\n270,8,40\n275,8,30\n"
  expect wakes(Inputs { site: trio, wind, curves: fine_curves }, "-n 3") == CommandResult {
    stdout: """
        Turbine    East m   North m  Gross MWh  Wake loss MWh  Loss %  Net MWh
        E1        400.000  1000.000    16468.8            0.0    0.00  16468.8
        E2       1000.000  1070.000    16468.8         5595.7   33.98  10873.1
        E3       1500.000  1400.000    16468.8            0.0    0.00  16468.8
        Total                          49406.4         5595.7   11.33  43810.7

        No turbine is new, so there's no last one to judge.

        Energy is per year. Each wind direction was spread over 5 to 9.9 degrees.
        The wind table doesn't cover the compass, so the losses may be too low.

        """,
  }
}

test "a close direction helps to cover the compass, but isn't a neighbor" {
  wind = "0,8,10\n90,8,10\n180,8,10\n270,8,40\n272,10,30\n"
  expect wakes(Inputs { site: trio, wind, curves: fine_curves }, "-n 3") == CommandResult {
    stdout: """
      Turbine    East m   North m  Gross MWh  Wake loss MWh  Loss %  Net MWh
      E1        400.000  1000.000    19858.9          218.4    1.10  19640.6
      E2       1000.000  1070.000    19858.9         1356.7    6.83  18502.2
      E3       1500.000  1400.000    19858.9         1459.0    7.35  18399.9
      Total                          59576.8         3034.1    5.09  56542.7

      No turbine is new, so there's no last one to judge.

      Energy is per year. Each wind direction was spread over 90 to 92 degrees.

      """,
  }
}

test "361 different directions are rounded to whole degrees" {
  given = Inputs { site: far_pair, wind: fine_directions(361, 0.27701), curves: fine_curves }
  expect wakes(given, "-n 2 --sector-width 0") == CommandResult {
    stdout: """
      Turbine    East m   North m  Gross MWh  Wake loss MWh  Loss %  Net MWh
      E1        100.000  1000.000    16468.8            0.0    0.00  16468.8
      E2       1900.000   950.000    16468.8         1438.1    8.73  15030.7
      Total                          32937.6         1438.1    4.37  31499.5

      No turbine is new, so there's no last one to judge.

      Energy is per year. Each wind direction was spread over 0 degrees.

      """,
  }
}

test "360 different directions and a calm aren't rounded" {
  wind = fine_directions(360, 0.27778) + "10,0,0\n"
  given = Inputs { site: far_pair, wind, curves: fine_curves }
  expect wakes(given, "-n 2 --sector-width 0") == CommandResult {
    stdout: """
      Turbine    East m   North m  Gross MWh  Wake loss MWh  Loss %  Net MWh
      E1        100.000  1000.000    16468.8            0.0    0.00  16468.8
      E2       1900.000   950.000    16468.8         1430.7    8.69  15038.1
      Total                          32937.6         1430.7    4.34  31506.9

      No turbine is new, so there's no last one to judge.

      Energy is per year. Each wind direction was spread over 0 degrees.

      """,
  }
}

test "records from all round the compass are rounded, and spread over 5 degrees" {
  records = List.filled_by(400, index => {
    (degrees, speed) = (0.13 + 0.9 * F64(index), 4.0 + 0.0937 * F64(index * 37 % 100))
    "{degrees.to_fixed(2)},{speed.round_to(2)},0.25\n"
  })

  site = SiteJson { ..plot, existing: [(-400, 130), (450, 500)] }
  expect wakes(Inputs { site, wind: records.join(""), curves: medium_curves }, "-n 3")
    == CommandResult {
      stdout: """
        Turbine    East m  North m  Gross MWh  Wake loss MWh  Loss %  Net MWh
        E1       -400.000  130.000    18651.7          395.4    2.12  18256.2
        E2        450.000  500.000    18651.7          367.4    1.97  18284.2
        N1        100.000  100.000    18651.7          532.3    2.85  18119.4
        Total                         55955.0         1295.1    2.31  54659.8

        The last turbine earns its cost.
          Best found with 2 turbines  37068.5  MWh
          Added by the last turbine   17591.3  MWh
          Its income                   844384  a year
          Its cost                     524728  a year
          Price at which it pays        29.83  per MWh

        Energy is per year. Each wind direction was spread over 5 degrees.
        E1 is outside the property, but it exists, so it stays.
        E2 is outside the property, but it exists, so it stays.

        """,
    }
}
