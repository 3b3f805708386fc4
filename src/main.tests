// These tests run the real main on a simulated machine.
import server/scenarios { CommandResult, run_command, write_file }
import ./samples

// A strip that runs with the wind, with a turbine at its downwind end.
const strip = """
  \{
    "outline": [[-50, -50], [1050, -50], [1050, 50], [-50, 50]],
    "houses": [[0, 900]],
    "wetlands": [[[0, 200], [100, 200], [0, 300]]],
    "existing": [[1000, 0]],
    "setbacks": \{"outline": 50, "houses": 500, "wetlands": 30},
    "spacing": 500,
    "rotor_diameter": 100,
    "wake_decay": 0.1
  }
  """

const west_wind = "direction,speed,percent\n270,8,100\n"

fn with_tool(scene: fn()) {
  files = [("site.json", strip), ("wind.csv", west_wind), ("curves.csv", samples.curves_csv)]
  scenarios.run(main, autostart: false, files: files.map(x => (x.0, x.1.bytes)), scene)
}

fn wakes(options: Str) -> CommandResult {
  run_command("site.json --wind wind.csv --curves curves.csv --sector-width 0 {options}")
}

fn refusal(message: Str) -> CommandResult {
  CommandResult { exit_code: 2, stderr: "wakes: {message}\n" }
}

test "the existing turbines are reported" with scenarios {
  with_tool(() => {
    expect wakes("") == CommandResult {
      stdout: """
        Turbine    East m  North m  Gross MWh  Wake loss MWh  Loss %  Net MWh
        E1       1000.000    0.000     8760.0            0.0    0.00   8760.0
        Total                          8760.0            0.0    0.00   8760.0

        Energy is per year. Each wind direction was spread over 0 degrees.

        """,
    }
  })
}

test "a bad input is refused, with its file's name" with scenarios {
  with_tool(() => {
    expect run_command("x --wind wind.csv --curves curves.csv")
      == refusal("x: no such file or folder")
    write_file("wind.csv", "direction,speed,percent\n270,8,1\n")
    expect wakes("")
      == refusal("wind.csv: the percentages add up to 1, but should make 100 with calms")
    write_file("site.json", strip.replace("500,\n", "50,\n"))
    expect wakes("") == refusal("site.json: spacing: must be at least the rotor's diameter")
  })
}
