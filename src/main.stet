// The command: it reads the three input files and prints the report. No other module uses a port.
import cli
import io
import system
import ./bad_input { BadInput }
import ./curves
import ./report
import ./site_file
import ./wakes { Model }
import ./wind

// Places wind turbines on a property to capture the most energy in a year.
data Options {
  site: cli.File,
  wind: cli.File,               // CSV of direction, speed and percent
  curves: cli.File,             // CSV of speed, power_kw and thrust_coefficient
  sector_width: wind.Degrees?,  // degrees that each wind direction stands for, if not their spacing
}

Options is cli.Cli { site as "SITE.json" }

data Failure { exit_code: u8, message: Text }

const bad_input_code: u8 = 2
const lost_output_code: u8 = 3

fn load<T: Owned>(file: cli.File, parse: fn(Str) -> T fails BadInput) -> T {
  path = file.path()
  text = io.read_text(path) catch e {
    fail Failure { exit_code: bad_input_code, message: "{e.unquoted()}" }
  }

  parse(text) catch bad {
    fail Failure { exit_code: bad_input_code, message: "{path}: {bad.message}" }
  }
}

fn run(options: Options) {
  file = load(options.site, text => site_file.read(text))
  site = file.site
  model = Model {
    curves: load(options.curves, text => curves.read(text)),
    rose: load(options.wind, text => wind.read(text, options.sector_width)),
    rotor_meters: file.rotor_meters,
    wake_decay: file.wake_decay,
  }

  output = "{report.turbine_table(site, model, site.existing)}\n{report.notes(site, model)}"
  io.with_stdout(print => print(output)) catch e {
    fail Failure { exit_code: lost_output_code, message: "the output is incomplete: {e.text()}" }
  }
}

fn main() -> u8 {
  options = cli.read<Options>("wakes") catch e { return cli.report(e) }
  run(options) catch failure {
    return io.report(failure.exit_code, "wakes: {system.unquoted_line(failure.message)}")
  }

  0
}
