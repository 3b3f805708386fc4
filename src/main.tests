// Runs the real main on a simulated machine. The tests that do so are in command/, by subject.
import json
import server/scenarios { CommandResult, run_command, write_file }
import ./command/inputs { Inputs }

// Runs the command on these files. It names them all and then has the `options`, unless a test
// gives its own `file_arguments`.
pub fn wakes(given: Inputs, options: Str, file_arguments: Str? = none) -> CommandResult {
  models = given.models.map(model => " --model {model.path}").join("")
  all_files = "site.json --wind wind.csv --curves curves.csv{models}"
  var ended = CommandResult {}
  scenarios.run(main, autostart: false, () => {
    write_file("site.json", json.encode(given.site))
    write_file("wind.csv", "direction,speed,percent\n{given.wind}")
    write_curves("curves.csv", given.curves)
    for model in given.models { write_curves(model.path, model.curves) }
    ended = run_command("{file_arguments else all_files} {options}")
  })

  ended
}

fn write_curves(path: Str, rows: Str) {
  write_file(path, "speed,power_kw,thrust_coefficient\n{rows}")
}

pub fn refusal(message: Str) -> CommandResult {
  CommandResult { exit_code: 2, stderr: "wakes: {message}\n" }
}

test "a model is named by its file, without the folder and the extension" {
  expect model_name(each("v80", "v80.csv", "models/v80.csv", "../a.b/v80", "/a/b/v80.txt")) == "v80"
  expect model_name("v80.2019.csv") == "v80.2019" and model_name("a/.v80") == ".v80"
}
