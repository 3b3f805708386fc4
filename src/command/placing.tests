// How many turbines are placed, and the verdict on the last one.
import server/scenarios { CommandResult }
import ../main { refusal, wakes }
import ./inputs {
  CostsJson, Inputs, SetbacksJson, SiteJson, plot, rectangle, strip, strip_inputs, west_wind,
}

with scenarios

test "the existing turbines are reported" {
  expect wakes(strip_inputs, "-n 1 --sector-width 0 --effort 1") == CommandResult {
    stdout: """
      Turbine    East m  North m  Gross MWh  Wake loss MWh  Loss %  Net MWh
      E1       1000.000    0.000     8760.0            0.0    0.00   8760.0
      Total                          8760.0            0.0    0.00   8760.0

      No turbine is new, so there's no last one to judge.

      Energy is per year. Each wind direction was spread over 0 degrees.

      """,
  }
}

test "the strip is filled exactly, or the command says that it's full" {
  report = wakes(strip_inputs, "-n 3 --sector-width 0 --effort 1").stdout
  rows = report.lines()[1..4].map(line => line.words().list()[1..3].join(" "))
  expect rows[0] == "1000.000 0.000"
  expect rows[1..].sorted() == ["0.000 0.000", "500.000 0.000"]
  expect wakes(strip_inputs, "-n 4 --sector-width 0 --effort 1") == CommandResult {
    exit_code: 1,
    stderr: "wakes: couldn't fit 4 turbines within the spacing and setbacks; the most that it fitted was 3, including 1 existing\n",
  }
}

test "no existing turbine is dropped to meet the count" {
  given = Inputs { ..strip_inputs, site: SiteJson { ..strip, existing: [(1000, 0), (0, 0)] } }
  expect wakes(given, "-n 1")
    == refusal("--turbines counts the 2 existing turbines, so it can't be 1")
  expect wakes(given, "-n 0").exit_code == 2
}

// The second turbine stands clear, but slows the existing one from 8 m/s to 7.56. The third makes
// 6570 MWh itself, which would pay, but takes over 1600 from the existing one.
test "the second turbine on the strip earns its cost, and the third doesn't" {
  expect wakes(strip_inputs, "-n 2 --sector-width 0 --effort 1").stdout.contains("""
    The last turbine earns its cost.
      Best found with 1 turbine  8760.0  MWh
      Added by the last turbine  7786.7  MWh
      Its income                 389333  a year
      Its cost                   300000  a year
      Price at which it pays      38.53  per MWh
    """)
  expect wakes(strip_inputs, "-n 3 --sector-width 0 --effort 1").stdout.contains("""
    The last turbine does not earn its cost.
      Best found with 2 turbines  16546.7  MWh
      Added by the last turbine    4933.8  MWh
    """)
}

test "a turbine that exactly breaks even earns its cost" {
  costs = CostsJson {
    price_per_mwh: 50,
    turbine_cost: 6_000_000,
    yearly_upkeep: 138_000,
    life_years: 20,
    discount_percent: 0,
  }

  given = Inputs {
    site: SiteJson { ..plot, costs },
    wind: west_wind,
    curves: "4,0,0.8\n12,2000,0.5\n25,2000,0.1\n",
  }

  expect wakes(given, "-n 1 --sector-width 0") == CommandResult {
    stdout: """
      Turbine   East m  North m  Gross MWh  Wake loss MWh  Loss %  Net MWh
      N1       100.000  100.000     8760.0            0.0    0.00   8760.0
      Total                         8760.0            0.0    0.00   8760.0

      The last turbine earns its cost.
        Best found with 0 turbines     0.0  MWh
        Added by the last turbine   8760.0  MWh
        Its income                  438000  a year
        Its cost                    438000  a year
        Price at which it pays       50.00  per MWh

      Energy is per year. Each wind direction was spread over 0 degrees.

      """,
  }
}

test "the seed and the effort each change the search" {
  site = SiteJson {
    ..strip,
    outline: rectangle(-50, -50, 3050, 50),
    setbacks: SetbacksJson { ..strip.setbacks, outline: 9 },
  }

  (given, options) = (Inputs { ..strip_inputs, site }, "-n 4 --sector-width 0")
  first = wakes(given, "{options} --effort 1")
  expect first.exit_code == 0 and wakes(given, "{options} --effort 1 --seed 1") == first
  other = wakes(given, "{options} {each("--effort 1 --seed 2", "--effort 2")}")
  expect other.exit_code == 0 and other.stdout != first.stdout
}
