// Standing farms, mine and my neighbors', of other models and heights.
import server/scenarios { CommandResult }
import ../main { refusal, wakes }
import ./inputs {
  CostsJson, Inputs, ModelFile, SiteJson, big, fine_curves, four_winds, large_square, medium_curves,
  my_farm, neighbor, plot, rectangle, square, v80, west_wind,
}

with scenarios

const field = SiteJson { ..square, outline: rectangle(0, 0, 2000, 1000) }
const west_mostly = "0,7,10\n90,8,20\n180,7,15\n270,9,55\n"

test "my farms' turbines are existing ones in every way" {
  farms = [
    my_farm("Old Hill", [(800, 500), (1950, 500)]).of_model("v80", 80),
    my_farm("Phase 2", [(1400, 700)]),
  ]
  site = SiteJson { ..field, existing: [(500, 500)], farms }
  given = Inputs { site, wind: west_mostly, curves: fine_curves, models: [v80, big] }
  expect wakes(given, "-n 4") == CommandResult {
    stdout: """
      Turbine    East m  North m  Gross MWh  Wake loss MWh  Loss %  Net MWh
      E1        500.000  500.000    18218.6          525.3    2.88  17693.3
      E2        800.000  500.000     7197.4         1217.8   16.92   5979.7
      E3       1950.000  500.000     7197.4          651.7    9.06   6545.7
      E4       1400.000  700.000    18218.6         1026.5    5.63  17192.1
      Total                         50832.1         3421.3    6.73  47410.8

      No turbine is new, so there's no last one to judge.

      Energy is per year. Each wind direction was spread over 90 degrees.
      E2 is too near E1, but it exists, so it stays.
      E3 is too near the property line, but it exists, so it stays.

      """,
  }

  expect wakes(given, "-n 3")
    == refusal("--turbines counts the 4 existing turbines, so it can't be 3")
}

test "turbines of three heights are solved together" {
  farms = [
    neighbor("Tall", [(-100, 540)]).of_model("big", 162).at_height(166),
    my_farm("Old Hill", [(400, 470)]).of_model("v80", 80).at_height(70),
  ]
  site = SiteJson { ..field, hub_height: 110, wind_shear: 0.2, existing: [(900, 500)], farms }
  wind = "270,8,60\n90,9,30\n270,23,10\n"
  given = Inputs { site, wind, curves: fine_curves, models: [v80, big] }
  expect wakes(given, "-n 2 --sector-width 0") == CommandResult {
    stdout: """
      Turbine   East m  North m  Gross MWh  Wake loss MWh  Loss %  Net MWh
      E1       900.000  500.000    19495.4         4013.5   20.59  15481.9
      E2       400.000  470.000     6675.2         1711.0   25.63   4964.2
      Total                        26170.6         5724.5   21.87  20446.1

      No turbine is new, so there's no last one to judge.

      Neighbor  Turbines  Before MWh  After MWh  Loss MWh
      Tall             1     28354.5    28354.5       0.0
      The neighbors' wakes cost this farm 2239.3 MWh.

      Energy is per year. Each wind direction was spread over 0 degrees.

      """,
  }
}

test "a neighbor's turbine that's a millimeter too near leaves no room" {
  site = SiteJson { ..plot, farms: [neighbor("Ridge", [(499.999, 100), (1000, 100)])] }
  given = Inputs { site, wind: west_wind, curves: fine_curves }
  expect wakes(given, "-n 1 --sector-width 0") == CommandResult {
    exit_code: 1,
    stderr: "wakes: couldn't fit 1 turbine within the spacing and setbacks; the most that it fitted was 0, including 0 existing\n",
  }
}

test "a neighbor's wake slows my turbine, and its output isn't mine" {
  ridge = neighbor("Ridge", [(-200, 500)]).of_model("v80", 80)
  site = SiteJson { ..field, existing: [(100, 500)], farms: [ridge] }
  given = Inputs { site, wind: west_wind, curves: fine_curves, models: [v80] }
  expect wakes(given, "-n 1 --sector-width 0") == CommandResult {
    stdout: """
      Turbine   East m  North m  Gross MWh  Wake loss MWh  Loss %  Net MWh
      E1       100.000  500.000    16468.8         8350.4   50.70   8118.4
      Total                        16468.8         8350.4   50.70   8118.4

      No turbine is new, so there's no last one to judge.

      Neighbor  Turbines  Before MWh  After MWh  Loss MWh
      Ridge            1      6097.0     6097.0       0.0
      The neighbors' wakes cost this farm 8350.4 MWh.

      Energy is per year. Each wind direction was spread over 0 degrees.

      """,
  }
}

test "what a neighbor loses is reported, but isn't charged to the last turbine" {
  site = SiteJson { ..plot, farms: [neighbor("Ridge", [(500, 100), (1000, 100)])] }
  given = Inputs { site, wind: west_wind, curves: fine_curves }
  expect wakes(given, "-n 1 --sector-width 0") == CommandResult {
    stdout: """
      Turbine   East m  North m  Gross MWh  Wake loss MWh  Loss %  Net MWh
      N1       100.000  100.000    16468.8            0.0    0.00  16468.8
      Total                        16468.8            0.0    0.00  16468.8

      The last turbine earns its cost.
        Best found with 0 turbines      0.0  MWh
        Added by the last turbine   16468.8  MWh
        Its income                   790502  a year
        Its cost                     524728  a year
        Price at which it pays        31.86  per MWh

      Neighbor  Turbines  Before MWh  After MWh  Loss MWh
      Ridge            2     24447.9    13560.3   10887.6
      The neighbors' wakes cost this farm 0.0 MWh.

      Energy is per year. Each wind direction was spread over 0 degrees.

      """,
  }
}

test "each neighbor has a row, in the file's order" {
  farms = [
    neighbor("West Moor Wind", [(-400, 100), (-400, 600), (-900, 300)]).of_model("big", 162),
    my_farm("Old Hill", [(520, 100)]).of_model("v80", 80),
    neighbor("Co-op", [(100, 550)]).of_model("v80", 80),
  ]
  site = SiteJson { ..plot, farms, costs: CostsJson { ..plot.costs, price_per_mwh: 31 } }
  given = Inputs { site, wind: west_mostly, curves: fine_curves, models: [v80, big] }
  expect wakes(given, "-n 2") == CommandResult {
    stdout: """
      Turbine   East m  North m  Gross MWh  Wake loss MWh  Loss %  Net MWh
      E1       520.000  100.000     7197.4         1348.7   18.74   5848.7
      N1       100.000  100.000    18218.6         3027.2   16.62  15191.4
      Total                        25416.0         4376.0   17.22  21040.1

      The last turbine does not earn its cost.
        Best found with 1 turbine   6306.1  MWh
        Added by the last turbine  14734.0  MWh
        Its income                  456752  a year
        Its cost                    524728  a year
        Price at which it pays       35.61  per MWh

      Neighbor        Turbines  Before MWh  After MWh  Loss MWh
      West Moor Wind         3     77716.4    76811.4     904.9
      Co-op                  1      5775.1     5668.7     106.4
      The neighbors' wakes cost this farm 3365.1 MWh.

      Energy is per year. Each wind direction was spread over 90 degrees.
      E1 is outside the property, but it exists, so it stays.

      """,
  }
}

test "a farm's model has to be given, and its height needs a shear" {
  ridge = neighbor("Ridge", [(-200, 500)]).of_model("v80", 80)
  tall = neighbor("Tall", [(-900, 500)]).of_model("big", 162)
  site = SiteJson { ..field, existing: [(500, 500)], farms: [ridge, tall] }
  given = Inputs { site, wind: west_mostly, curves: fine_curves, models: [v80] }
  expect wakes(given, "-n 1") == refusal(`site.json: farms[1].model: no --model is named "big"`)

  no_shear = SiteJson { ..site, hub_height: 110, farms: [ridge.at_height(70)] }
  expect wakes(Inputs { ..given, site: no_shear }, "-n 1")
    == refusal("site.json: farms[0]: has a hub_height, so the site needs a wind_shear")
}

test "a farm whose rotor would reach the ground at the site's height is refused" {
  farms = [
    neighbor("Co-op", [(1500, 500)]),
    neighbor("Ridge", [(-400, 500)]).of_model("v80", 160.5),
  ]
  site = SiteJson { ..square, existing: [(200, 500), (800, 520)], hub_height: 80, farms }
  expect wakes(Inputs { site, wind: west_wind, curves: fine_curves, models: [v80] }, "-n 2")
    == refusal(
      "site.json: farms[1]: needs a hub_height, as the site's is under half its rotor's diameter"
    )
}

test "a neighbor's wake is a gain if it brings my turbine under its cut-out" {
  ridge = neighbor("Ridge", [(-100, 1000)]).of_model("big", 162)
  given = Inputs {
    site: SiteJson { ..large_square, existing: [(900, 1000)], farms: [ridge] },
    wind: "270,8,20\n270,25.2,30\n0,0,50\n",
    curves: medium_curves,
    models: [ModelFile { ..big, curves: "3,60,0.86\n8,2950,0.8\n11,5600,0.5\n28,5600,0.2\n" }],
  }

  expect wakes(given, "-n 1 --sector-width 0") == CommandResult {
    stdout: """
      Turbine   East m   North m  Gross MWh  Wake loss MWh   Loss %  Net MWh
      E1       900.000  1000.000     3293.8        -7932.6  -240.84  11226.3
      Total                          3293.8        -7932.6  -240.84  11226.3

      No turbine is new, so there's no last one to judge.

      Neighbor  Turbines  Before MWh  After MWh  Loss MWh
      Ridge            1     19885.2    19885.2       0.0
      The neighbors' wakes cost this farm -7932.6 MWh.

      Energy is per year. Each wind direction was spread over 0 degrees.

      """,
  }
}

test "standing turbines a millimeter closer than the mean of their diameters are refused" {
  ridge = neighbor("Ridge", [(604.999, 500)]).of_model("v80", 80)
  site = SiteJson { ..large_square, existing: [(500, 500)], farms: [ridge] }
  expect wakes(Inputs { site, wind: four_winds, curves: medium_curves, models: [v80] }, "-n 1")
    == refusal("site.json: farms[0].turbines[0]: its blades would hit those of existing[0]")
}
