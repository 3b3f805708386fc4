// Rounding the new turbines' coordinates with --round-to.
import server/scenarios { CommandResult }
import ../main { wakes }
import ./inputs {
  Inputs, SiteJson, fine_curves, neighbor, rectangle, square, strip_inputs, v80, west_wind,
}

with scenarios

test "a new turbine's coordinates are rounded, and keep their decimals" {
  site = SiteJson { ..square, outline: rectangle(749.6, 2084.6, 950.4, 2285.4) }
  given = Inputs { site, wind: west_wind, curves: fine_curves }
  expect wakes(given, "-n 1 --sector-width 0 --round-to 1") == CommandResult {
    stdout: """
      Turbine   East m   North m  Gross MWh  Wake loss MWh  Loss %  Net MWh
      N1       850.000  2185.000    16468.8            0.0    0.00  16468.8
      Total                         16468.8            0.0    0.00  16468.8

      The last turbine earns its cost.
        Best found with 0 turbines      0.0  MWh
        Added by the last turbine   16468.8  MWh
        Its income                   790502  a year
        Its cost                     524728  a year
        Price at which it pays        31.86  per MWh

      Energy is per year. Each wind direction was spread over 0 degrees.

      """,
  }
}

test "the energy and the verdict are for the rounded layout" {
  site = SiteJson { ..square, outline: rectangle(896, 396, 1104, 604), existing: [(400, 440)] }
  given = Inputs { site, wind: west_wind, curves: fine_curves }
  expect wakes(given, "-n 2 --sector-width 0 --round-to 10") == CommandResult {
    stdout: """
      Turbine    East m  North m  Gross MWh  Wake loss MWh  Loss %  Net MWh
      E1        400.000  440.000    16468.8            0.0    0.00  16468.8
      N1       1000.000  500.000    16468.8         6984.8   42.41   9484.0
      Total                         32937.6         6984.8   21.21  25952.8

      The last turbine does not earn its cost.
        Best found with 1 turbine  16468.8  MWh
        Added by the last turbine   9484.0  MWh
        Its income                  455233  a year
        Its cost                    524728  a year
        Price at which it pays       55.33  per MWh

      Energy is per year. Each wind direction was spread over 0 degrees.
      E1 is outside the property, but it exists, so it stays.

      """,
  }
}

test "negative coordinates are rounded, and the neighbors' table is for them" {
  ridge = neighbor("Ridge", [(-1735, -605), (-735, -625)]).of_model("v80", 80)
  site = SiteJson { ..square, outline: rectangle(-1337, -667, -1133, -463), farms: [ridge] }
  wind = "0,6,15\n90,7,20\n180,8,25\n270,10,40\n"
  given = Inputs { site, wind, curves: fine_curves, models: [v80] }
  expect wakes(given, "-n 1 --round-to 5") == CommandResult {
    stdout: """
      Turbine     East m   North m  Gross MWh  Wake loss MWh  Loss %  Net MWh
      N1       -1235.000  -565.000    18470.5          730.3    3.95  17740.2
      Total                           18470.5          730.3    3.95  17740.2

      The last turbine earns its cost.
        Best found with 0 turbines      0.0  MWh
        Added by the last turbine   17740.2  MWh
        Its income                   851529  a year
        Its cost                     524728  a year
        Price at which it pays        29.58  per MWh

      Neighbor  Turbines  Before MWh  After MWh  Loss MWh
      Ridge            2     14770.9    14268.0     502.9
      The neighbors' wakes cost this farm 730.3 MWh.

      Energy is per year. Each wind direction was spread over 90 degrees.

      """,
  }
}

test "multiples are counted from the grid's 0, and an existing turbine isn't rounded" {
  outline = rectangle(512_241, 4_812_243, 512_447, 4_812_449)
  site = SiteJson { ..square, outline, existing: [(511_800, 4_812_300)] }
  given = Inputs { site, wind: west_wind, curves: fine_curves }
  expect wakes(given, "-n 2 --sector-width 0 --round-to 7") == CommandResult {
    stdout: """
      Turbine      East m      North m  Gross MWh  Wake loss MWh  Loss %  Net MWh
      E1       511800.000  4812300.000    16468.8            0.0    0.00  16468.8
      N1       512344.000  4812346.000    16468.8         7910.2   48.03   8558.6
      Total                               32937.6         7910.2   24.02  25027.4

      The last turbine does not earn its cost.
        Best found with 1 turbine  16468.8  MWh
        Added by the last turbine   8558.6  MWh
        Its income                  410813  a year
        Its cost                    524728  a year
        Price at which it pays       61.31  per MWh

      Energy is per year. Each wind direction was spread over 0 degrees.
      E1 is outside the property, but it exists, so it stays.

      """,
  }
}

test "rounding changes nothing if no turbine is new" {
  ridge = neighbor("Ridge", [(-400, 500)]).of_model("v80", 160)
  site = SiteJson { ..square, existing: [(200, 500), (800, 520)], hub_height: 80, farms: [ridge] }
  given = Inputs { site, wind: west_wind, curves: fine_curves, models: [v80] }
  rounding = each("", "--round-to 10", "--round-to 7")
  expect wakes(given, "-n 2 --sector-width 0 {rounding}") == CommandResult {
    stdout: """
      Turbine   East m  North m  Gross MWh  Wake loss MWh  Loss %  Net MWh
      E1       200.000  500.000    16468.8         8924.5   54.19   7544.3
      E2       800.000  520.000    16468.8         8886.9   53.96   7581.9
      Total                        32937.6        17811.5   54.08  15126.1

      No turbine is new, so there's no last one to judge.

      Neighbor  Turbines  Before MWh  After MWh  Loss MWh
      Ridge            1      6097.0     6097.0       0.0
      The neighbors' wakes cost this farm 10266.9 MWh.

      Energy is per year. Each wind direction was spread over 0 degrees.

      """,
  }
}

test "a turbine isn't rounded into a setback, even if that leaves no room" {
  site = SiteJson { ..square, outline: rectangle(1, 0, 209, 200) }
  given = Inputs { site, wind: west_wind, curves: fine_curves }
  expect wakes(given, "-n 1 --sector-width 0 --round-to 5").stdout
    .contains("N1       105.000  100.000")
  expect wakes(given, "-n 1 --sector-width 0 --round-to 10") == CommandResult {
    exit_code: 1,
    stderr: "wakes: couldn't fit 1 turbine within the spacing and setbacks; the most that it fitted was 0, including 0 existing\n",
  }
}

test "only a whole number from 1 to 10 can be rounded to" {
  refused =
    wakes(strip_inputs, "-n 1 --round-to{each(" 0", " 11", " -5", " 2.5", " five", "=", "")}")
  expect refused.exit_code == 2 and refused.stdout == ""
  expect refused.stderr.lines()[0].contains("--round-to")
  expect wakes(strip_inputs, "--help", file_arguments: "").stdout.contains("--round-to METERS")
}
