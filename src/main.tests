// Runs the real main on a simulated machine. The tests that do so are in command/, by subject.
import json
import server/scenarios { CommandResult, run_command, write_file }
import ./command/inputs { Inputs }
import ./samples

// Runs the command on these files. It names them all and then has the `options`, unless a test
// gives its own `file_arguments`.
pub fn wakes(given: Inputs, options: Str, file_arguments: Str? = none) -> CommandResult {
  models = given.models.map(model => " --model {model.path}").join("")
  all_files = "site.json --wind wind.csv --curves curves.csv{models}"
  var ended = CommandResult {}
  scenarios.run(main, autostart: false, () => {
    write_file("site.json", json.encode(given.site))
    write_file("wind.csv", "direction,speed,percent\n{given.wind}")
    write_curves("curves.csv", given.curves)
    for model in given.models { write_curves(model.path, model.curves) }
    ended = run_command("{file_arguments else all_files} {options}")
  })

  ended
}

fn write_curves(path: Str, rows: Str) {
  write_file(path, "speed,power_kw,thrust_coefficient\n{rows}")
}

pub fn refusal(message: Str) -> CommandResult {
  CommandResult { exit_code: 2, stderr: "wakes: {message}\n" }
}

// A strip that runs with the wind, with a turbine at its downwind end.
const strip = """
  \{
    "outline": [[-50, -50], [1050, -50], [1050, 50], [-50, 50]],
    "houses": [[0, 900]],
    "wetlands": [[[0, 200], [100, 200], [0, 300]]],
    "existing": [[1000, 0]],
    "setbacks": \{"outline": 50, "houses": 500, "wetlands": 30},
    "spacing": 500,
    "rotor_diameter": 100,
    "wake_decay": 0.1,
    "costs": \{
      "price_per_mwh": 50, "turbine_cost": 4e6, "yearly_upkeep": 1e5,
      "life_years": 20, "discount_percent": 0
    }
  }
  """

const west_wind = "direction,speed,percent\n270,8,100\n"

fn with_tool(scene: fn()) {
  files = [("site.json", strip), ("wind.csv", west_wind), ("curves.csv", samples.curves_csv)]
  scenarios.run(main, autostart: false, files: files.map(x => (x.0, x.1.bytes)), scene)
}

fn run_strip(options: Str) -> CommandResult {
  run_command("site.json --wind wind.csv --curves curves.csv --sector-width 0 --effort 1 {options}")
}

// A 1000 m square, with a setback of 100 and a spacing of 400. The turbine is like the example's.
const square = """
  \{
    "outline": [[0, 0], [1000, 0], [1000, 1000], [0, 1000]],
    "setbacks": \{"outline": 100, "houses": 0, "wetlands": 0},
    "spacing": 400,
    "rotor_diameter": 130,
    "costs": \{
      "price_per_mwh": 48, "turbine_cost": 4600000, "yearly_upkeep": 130000,
      "life_years": 25, "discount_percent": 7
    }
  }
  """

const quarters = "0,8,20\n90,8,10\n180,8,30\n270,8,40\n"

fn square_with(fields: Str) -> Text { square.replace(`"spacing"`, fields + `, "spacing"`) }

const curves_header = "speed,power_kw,thrust_coefficient\n"
const new_rows = "3,40,0.84\n5,440,0.81\n6,790,0.8\n7,1260,0.8\n8,1880,0.79\n10,3170,0.62\n12,3400,0.33\n25,3400,0.04\n"

const v80_rows =
  "4,66,0.82\n6,282,0.8\n8,696,0.81\n10,1341,0.79\n12,1866,0.71\n15,2000,0.25\n22,2000,0.07\n"

const big_rows = "3,60,0.86\n6,1250,0.82\n8,2950,0.8\n11,5600,0.5\n24,5600,0.04\n"
const both_models = "--model models/v80.csv --model models/big.csv"
const v80 = `"model": "v80", "rotor_diameter": 80`

fn farm(name: Str, is_mine: Bool, points: Str, fields: Str = "") -> Text {
  rest = if fields.is_empty() { "" } else { ", {fields}" }
  "\{\"name\": \"{name}\", \"mine\": {is_mine}, \"turbines\": [{points}]{rest}}"
}

fn farms(listed: [Text]) -> Text { "\"farms\": [{listed.join(", ")}]" }

fn run_farms(site: Str, wind_rows: Str, options: Str) -> CommandResult {
  write_file("site.json", site)
  write_file("wind.csv", "direction,speed,percent\n{wind_rows}")
  write_file("curves.csv", curves_header + new_rows)
  write_file("models/v80.csv", curves_header + v80_rows)
  write_file("models/big.csv", curves_header + big_rows)
  run_command("site.json --wind wind.csv --curves curves.csv {options}")
}

test "a model is named by its file, without the folder and the extension" {
  expect model_name(each("v80", "v80.csv", "models/v80.csv", "../a.b/v80", "/a/b/v80.txt")) == "v80"
  expect model_name("v80.2019.csv") == "v80.2019" and model_name("a/.v80") == ".v80"
}

test "unused models are checked too, and can't share a name" with scenarios {
  with_tool(() => {
    write_file("v80.txt", curves_header + v80_rows)
    write_file("short.csv", curves_header + "4,66,0.82\n")
    expect run_strip("-n 1 --model v80.txt") == run_strip("-n 1")
    expect run_strip("-n 1 --model short.csv")
      == refusal("short.csv: the curves need at least two speeds")
    expect run_strip("-n 1 --model gone.csv") == refusal("gone.csv: no such file or folder")
    expect run_farms(square, quarters, "-n 1 --model models/v80.csv --model v80.txt")
      == refusal(`v80.txt: another --model is named "v80" too`)
  })
}

// The site, with an upright rectangle in place of the square.
fn moved_to(site: Str, west: F64, south: F64, east: F64, north: F64) -> Text {
  site.replace(
    "[0, 0], [1000, 0], [1000, 1000], [0, 1000]",
    "[{west}, {south}], [{east}, {south}], [{east}, {north}], [{west}, {north}]",
  )
}

// A square of 2000 m, where these turbines stand.
fn wide_square(existing: Str) -> Text {
  moved_to(square_with(`"existing": ` + existing), 0.0, 0.0, 2000.0, 2000.0)
}

const trio = "[[400, 1000], [1000, 1070], [1500, 1400]]"

test "curves that end early are pointed out, in the order that they were given" with scenarios {
  with_tool(() => {
    listed = [
      farm("Old", true, "[1500, 1400]", v80),
      farm("Ridge", false, "[-600, 950]", `"model": "big", "rotor_diameter": 150`),
      farm("Co-op", false, "[1000, 2300]", `"model": "a60", "rotor_diameter": 60`),
    ]
    write_file("site.json", wide_square("[[50, 1000], [1000, 1070]], " + farms(listed)))
    write_file("wind.csv", "direction,speed,percent\n0,8,20\n180,8,20\n270,8,40\n270,13,20\n")
    cut_short = new_rows.replace("12,3400,0.33\n25,3400,0.04", "11,3380,0.45")
    write_file("turbine.csv", curves_header + cut_short)
    write_file(
      "models/v80.csv",
      curves_header + "4,66,0.82\n8,700,0.81\n12,1866,0.71\n19.5,2000,0.1\n",
    )
    write_file(
      "models/big.csv",
      curves_header + "3,60,0.85\n8,2500,0.8\n12,4500,0.35\n20,4500,0.08\n",
    )
    write_file("models/a60.csv", curves_header + "4,30,0.8\n9,600,0.75\n14,1000,0.3\n")
    options = "--curves turbine.csv {both_models} --model models/a60.csv"
    expect run_command("site.json --wind wind.csv -n 3 {options}") == CommandResult {
      stdout: """
        Turbine    East m   North m  Gross MWh  Wake loss MWh  Loss %  Net MWh
        E1         50.000  1000.000    13175.0         1535.4   11.65  11639.7
        E2       1000.000  1070.000    13175.0          942.1    7.15  12232.9
        E3       1500.000  1400.000     8206.1          135.3    1.65   8070.9
        Total                          34556.2         2612.8    7.56  31943.4

        No turbine is new, so there's no last one to judge.

        Neighbor  Turbines  Before MWh  After MWh  Loss MWh
        Ridge            1     25404.0    25404.0       0.0
        Co-op            1      4968.4     4968.4       0.0
        The neighbors' wakes cost this farm 1749.2 MWh.

        Energy is per year. Each wind direction was spread over 45 degrees.
        The wind table doesn't cover the compass, so the losses may be too low.
        turbine.csv ends at 11 m/s, so that's taken as the cut-out.
        models/v80.csv ends at 19.5 m/s, so that's taken as the cut-out.
        models/a60.csv ends at 14 m/s, so that's taken as the cut-out.
        E1 is too near the property line, but it exists, so it stays.

        """,
    }
  })
}

type LastTenths = Int where 100 <= it <= 260

// The speed of a file's last row is written with zeros to spare, and the row comes first.
test "any file of curves is pointed out if it stops a turbine in a wind of 20 m/s" (
  ends: [LastTenths; 3],
) with scenarios {
  with_tool(() => {
    paths: List<Text> = ["./new.csv", "z/unused.csv", "a.txt"]
    var expected = "spread over 0 degrees.\n"
    for index, end in ends {
      (path, speed) = (paths[index], "{end / 10}.{end % 10}")
      write_file(path, curves_header + "{speed}00,2000,0.3\n4,100,0.8\n")
      if end < 200 {
        expected.add(
          "{path} ends at {speed.trim_suffix(".0")} m/s, so that's taken as the cut-out.\n"
        )
      }
    }

    options = "--model z/unused.csv --curves ./new.csv --model a.txt"
    report = run_command("site.json --wind wind.csv --sector-width 0 -n 1 {options}").stdout
    expect report.ends_with(expected)
  })
}

test "a file that's both the curves and a model is pointed out once" with scenarios {
  with_tool(() => {
    write_file("curves.csv", curves_header + "4,100,0.8\n19.999,2000,0.3\n")
    expect run_strip("-n 1 --model curves.csv").stdout
      .ends_with("degrees.\ncurves.csv ends at 19.999 m/s, so that's taken as the cut-out.\n")
  })
}

test "with a set width and curves that reach 20 m/s, there's nothing to point out" with scenarios {
  with_tool(() => {
    write_file("site.json", wide_square(trio))
    write_file("wind.csv", "direction,speed,percent\n0,8,30\n180,8,30\n270,8,40\n")
    write_file("curves.csv", curves_header + new_rows.replace("25,3400,0.04", "20,3400,0.07"))
    options = "--wind wind.csv --curves curves.csv --sector-width 90"
    expect run_command("site.json -n 3 {options}") == CommandResult {
      stdout: """
        Turbine    East m   North m  Gross MWh  Wake loss MWh  Loss %  Net MWh
        E1        400.000  1000.000    16468.8            0.0    0.00  16468.8
        E2       1000.000  1070.000    16468.8          709.1    4.31  15759.7
        E3       1500.000  1400.000    16468.8          873.9    5.31  15594.9
        Total                          49406.4         1583.0    3.20  47823.4

        No turbine is new, so there's no last one to judge.

        Energy is per year. Each wind direction was spread over 90 degrees.

        """,
    }
  })
}
