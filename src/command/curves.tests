// The files of curves, and the lines about those that end early.
import server/scenarios { CommandResult }
import ../main { refusal, wakes }
import ./inputs {
  Inputs, ModelFile, SiteJson, four_winds, large_square, my_farm, neighbor, strip_inputs, v80,
}

with scenarios

type LastTenths = Int where 100 <= it <= 260

test "unused models are checked too, and can't share a name" {
  spare = ModelFile { ..v80, path: "v80.txt" }
  expect wakes(Inputs { ..strip_inputs, models: [spare] }, "-n 1") == wakes(strip_inputs, "-n 1")

  short = ModelFile { path: "short.csv", curves: "4,66,0.82\n" }
  expect wakes(Inputs { ..strip_inputs, models: [short] }, "-n 1")
    == refusal("short.csv: the curves need at least two speeds")
  expect wakes(strip_inputs, "-n 1 --model gone.csv") == refusal("gone.csv: no such file or folder")
  expect wakes(Inputs { ..strip_inputs, models: [v80, spare] }, "-n 1")
    == refusal(`v80.txt: another --model is named "v80" too`)
}

test "curves that end early are pointed out, in the order that they were given" {
  farms = [
    my_farm("Old", [(1500, 1400)]).of_model("v80", 80),
    neighbor("Ridge", [(-600, 950)]).of_model("big", 150),
    neighbor("Co-op", [(1000, 2300)]).of_model("a60", 60),
  ]
  given = Inputs {
    site: SiteJson { ..large_square, existing: [(50, 1000), (1000, 1070)], farms },
    wind: "0,8,20\n180,8,20\n270,8,40\n270,13,20\n",
    curves: "3,40,0.84\n5,440,0.81\n6,790,0.8\n7,1260,0.8\n8,1880,0.79\n10,3170,0.62\n11,3380,0.45\n",
    models: [
      ModelFile {
        path: "models/v80.csv",
        curves: "4,66,0.82\n8,700,0.81\n12,1866,0.71\n19.5,2000,0.1\n",
      },
      ModelFile {
        path: "models/big.csv",
        curves: "3,60,0.85\n8,2500,0.8\n12,4500,0.35\n20,4500,0.08\n",
      },
      ModelFile { path: "models/a60.csv", curves: "4,30,0.8\n9,600,0.75\n14,1000,0.3\n" },
    ],
  }

  expect wakes(given, "-n 3") == CommandResult {
    stdout: """
      Turbine    East m   North m  Gross MWh  Wake loss MWh  Loss %  Net MWh
      E1         50.000  1000.000    13175.0         1535.4   11.65  11639.7
      E2       1000.000  1070.000    13175.0          942.1    7.15  12232.9
      E3       1500.000  1400.000     8206.1          135.3    1.65   8070.9
      Total                          34556.2         2612.8    7.56  31943.4

      No turbine is new, so there's no last one to judge.

      Neighbor  Turbines  Before MWh  After MWh  Loss MWh
      Ridge            1     25404.0    25404.0       0.0
      Co-op            1      4968.4     4968.4       0.0
      The neighbors' wakes cost this farm 1749.2 MWh.

      Energy is per year. Each wind direction was spread over 45 degrees.
      The wind table doesn't cover the compass, so the losses may be too low.
      curves.csv ends at 11 m/s, so that's taken as the cut-out.
      models/v80.csv ends at 19.5 m/s, so that's taken as the cut-out.
      models/a60.csv ends at 14 m/s, so that's taken as the cut-out.
      E1 is too near the property line, but it exists, so it stays.

      """,
  }
}

// The speed of a file's last row is written with zeros to spare, and the row comes first.
test "any file of curves is pointed out if it stops a turbine in a wind of 20 m/s" (
  ends: [LastTenths; 3],
) {
  paths: List<Text> = ["./curves.csv", "z/unused.csv", "a.txt"]
  var files = List<ModelFile>(), expected = "spread over 0 degrees.\n"
  for index, end in ends {
    (path, speed) = (paths[index], "{end / 10}.{end % 10}")
    files.push(ModelFile { path, curves: "{speed}00,2000,0.3\n4,100,0.8\n" })
    if end < 200 {
      expected.add(
        "{path} ends at {speed.trim_suffix(".0")} m/s, so that's taken as the cut-out.\n"
      )
    }
  }

  given = Inputs { ..strip_inputs, curves: files[0].curves, models: files[1..] }
  arguments = "site.json --wind wind.csv --model z/unused.csv --curves ./curves.csv --model a.txt"
  expect wakes(given, "-n 1 --sector-width 0", file_arguments: arguments).stdout.ends_with(expected)
}

test "a file that's both the curves and a model is pointed out once" {
  given = Inputs { ..strip_inputs, curves: "4,100,0.8\n19.999,2000,0.3\n" }
  expect wakes(given, "-n 1 --sector-width 0 --model curves.csv").stdout
    .ends_with("degrees.\ncurves.csv ends at 19.999 m/s, so that's taken as the cut-out.\n")
}

test "with a set width and curves that reach 20 m/s, there's nothing to point out" {
  given = Inputs {
    site: SiteJson { ..large_square, existing: [(400, 1000), (1000, 1070), (1500, 1400)] },
    wind: "0,8,30\n180,8,30\n270,8,40\n",
    curves: "3,40,0.84\n5,440,0.81\n6,790,0.8\n7,1260,0.8\n8,1880,0.79\n10,3170,0.62\n12,3400,0.33\n20,3400,0.07\n",
  }

  expect wakes(given, "-n 3 --sector-width 90") == CommandResult {
    stdout: """
      Turbine    East m   North m  Gross MWh  Wake loss MWh  Loss %  Net MWh
      E1        400.000  1000.000    16468.8            0.0    0.00  16468.8
      E2       1000.000  1070.000    16468.8          709.1    4.31  15759.7
      E3       1500.000  1400.000    16468.8          873.9    5.31  15594.9
      Total                          49406.4         1583.0    3.20  47823.4

      No turbine is new, so there's no last one to judge.

      Energy is per year. Each wind direction was spread over 90 degrees.

      """,
  }
}

test "a model that no farm uses is pointed out too, after the new model's curves" {
  given = Inputs {
    site: SiteJson { ..large_square, existing: [(400, 1000), (1000, 1070)] },
    wind: four_winds,
    curves: "3,40,0.84\n8,1880,0.79\n12,3400,0.33\n18.5,3400,0.1\n",
    models: [ModelFile { path: "models/spare.csv", curves: "4,66,0.82\n15,2000,0.25\n" }],
  }

  expect wakes(given, "-n 2 --model curves.csv") == CommandResult {
    stdout: """
      Turbine    East m   North m  Gross MWh  Wake loss MWh  Loss %  Net MWh
      E1        400.000  1000.000    16468.8          108.1    0.66  16360.7
      E2       1000.000  1070.000    16468.8          432.6    2.63  16036.2
      Total                          32937.6          540.7    1.64  32396.9

      No turbine is new, so there's no last one to judge.

      Energy is per year. Each wind direction was spread over 90 degrees.
      curves.csv ends at 18.5 m/s, so that's taken as the cut-out.
      models/spare.csv ends at 15 m/s, so that's taken as the cut-out.

      """,
  }
}

// The wind also has a repeated row, a direction of 360, a calm and only 99% of the year.
test "the curves fade in below their first row, and a thrust above 1 counts as 1" {
  given = Inputs {
    site: SiteJson { ..large_square, existing: [(400, 1000), (1000, 1040)], wake_decay: 0.04 },
    wind: "270,2.8,20\n270,4,15\n270,4,15\n360,8,10\n90,9,25\n123,0,14\n",
    curves: "3,40,1.3\n5,440,1.1\n8,1880,0.79\n12,3400,0.33\n25,3400,0.04\n",
  }

  expect wakes(given, "-n 2 --sector-width 10") == CommandResult {
    stdout: """
      Turbine    East m   North m  Gross MWh  Wake loss MWh  Loss %  Net MWh
      E1        400.000  1000.000     7342.5         1569.0   21.37   5773.5
      E2       1000.000  1040.000     7342.5          658.1    8.96   6684.4
      Total                          14684.9         2227.1   15.17  12457.9

      No turbine is new, so there's no last one to judge.

      Energy is per year. Each wind direction was spread over 10 degrees.

      """,
  }
}
