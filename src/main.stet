// The command: it reads the site, the wind and the curves of each model of turbine, and prints the
// report. No other module uses a port.
import cli
import io
import system
import ./bad_input { BadInput }
import ./contest { is_fair_rival }
import ./curves { Curves }
import ./geometry { Grid, Point, every_point }
import ./layout { is_on_site }
import ./plan { NoLayout }
import ./report { CutOut }
import ./site { Site }
import ./site_file { CurvesByName }
import ./tuning { Effort, Tuning }
import ./turbine { Model }
import ./wakes { Solver }
import ./wind
import ./wind_table { Degrees }

type Count = Int where it >= 1, "must be at least 1"
type RoundingMeters = Int where 1 <= it <= 10, "must be a whole number from 1 to 10"

// Places wind turbines on a property to capture the most energy in a year.
data Options {
  site: cli.File,
  turbines: Count,  // how many the layout has, counting the existing ones
  wind: cli.File,  // CSV of direction, speed and percent
  curves: cli.File,  // CSV of speed, power_kw and thrust_coefficient
  models: List<cli.File>,  // such curves for a farm's model, named by the file, as v80 for v80.csv
  sector_width: Degrees?,  // degrees that each wind direction stands for, if not their spacing
  round_to: RoundingMeters?,  // rounds the new turbines' coordinates to multiples of 1 to 10 meters
  effort: Effort = tuning.default_effort,  // how long to search; the time grows in step with it
  seed: Int = 1,  // another seed gives another search
}

Options is cli.Cli {
  site as "SITE.json",
  turbines as "-n --turbines",
  models as "--model",
  round_to as "--round-to METERS"
}

data Failure { exit_code: u8, message: Text }

const no_room_code: u8 = 1
const bad_input_code: u8 = 2
const lost_output_code: u8 = 3

fn load<T: Owned>(file: cli.File, parse: fn(Str) -> T fails BadInput) -> T {
  path = file.path()
  text = io.read_text(path) catch e {
    fail Failure { exit_code: bad_input_code, message: "{e.unquoted()}" }
  }

  parse(text) catch bad {
    fail Failure { exit_code: bad_input_code, message: "{path}: {bad.message}" }
  }
}

// The file's name, without its folder and its extension.
fn model_name(path: Str) -> Str {
  name = path.cut_last('/').1 else path
  stem = name.cut_last('.').0
  if stem.is_empty() { name } else { stem }
}

// The path is as the user gave it.
data CurvesFile { path: Text, curves: Curves }

fn load_curves(file: cli.File) -> CurvesFile {
  CurvesFile { path: file.text(), curves: load(file, text => curves.read(text)) }
}

fn load_model_files(files: [cli.File]) -> List<CurvesFile> {
  var loaded = List<CurvesFile>()
  for file in files {
    name = model_name(file.text())
    if loaded.any(earlier => model_name(earlier.path) == name) {
      message = "{file.path()}: another --model is named \"{name}\" too"
      fail Failure { exit_code: bad_input_code, message }
    }

    loaded.push(load_curves(file))
  }

  loaded
}

fn by_model_name(files: [CurvesFile]) -> CurvesByName {
  var named_curves: CurvesByName = Map()
  for file in files { named_curves[model_name(file.path)] = file.curves }
  named_curves
}

// A file that was given twice is only listed once.
fn cut_outs(files: [CurvesFile]) -> List<CutOut> {
  var found = List<CutOut>()
  for file in files {
    found.push_unique(CutOut { path: file.path, speed: file.curves.cut_out() })
  }

  found
}

fn explain(problem: NoLayout, count: Count, existing: Int) -> Failure {
  match problem {
    :fewer_than_existing => Failure {
      exit_code: bad_input_code,
      message: "--turbines counts the {existing} existing turbines, so it can't be {count}",
    }
    :no_room(most) => Failure {
      exit_code: no_room_code,
      message: "couldn't fit {count.with_noun("turbine", "turbines")} within the spacing and setbacks; the most that it fitted was {most}, including {existing} existing",
    }
  }
}

fn grid_for(round_to: RoundingMeters?) -> Grid {
  if round_to is some(meters) { meters * 1000 } else { every_point }
}

spec fn are_multiples(points: [Point], meters: RoundingMeters) -> Bool {
  every point in points {
    point.x % (meters * 1000) == 0 and point.y % (meters * 1000) == 0
  }
}

fn run(options: Options) {
  claim before report.report(reported, _, _, _) { reported.layout.size() == options.turbines }

  // The layout is on the site in the file that was named, and is priced by that file's costs.
  claim before report.report(reported, _, costs, _) {
    any io.read_text(path, _) returned text {
      path == options.site.path() and any site_file.read(parsed, _) returned file {
        parsed == text
          and is_on_site(reported.layout, Site { ..file.site, grid: grid_for(options.round_to) })
          and identical(costs, file.costs)
      }
    }
  }

  // If a turbine is new, the last is judged against a fair layout with one fewer, on that site.
  claim before report.report(reported, solver, _, _) {
    match reported.one_fewer {
      some(fewer) => fewer.size() == options.turbines - 1
        and is_on_site(fewer, reported.layout.site)
        and is_fair_rival(fewer, reported.layout, solver)
      none => reported.layout.added.is_empty()
    }
  }

  // Both layouts are rounded as was asked.
  claim before report.report(reported, _, _, _) {
    if options.round_to is some(meters) {
      are_multiples(reported.layout.added, meters)
        and if reported.one_fewer is some(fewer) { are_multiples(fewer.added, meters) }
    }
  }

  // All that's printed is that report. So nothing is, if the turbines don't fit.
  claim if succeeds {
    any report.report(_, _, _, _) returned text { io.printed() == text.bytes }
  }

  claim report.report called or io.printed() == "".bytes

  model_files = load_model_files(options.models)
  file = load(options.site, text => site_file.read(text, by_model_name(model_files)))
  site = Site { ..file.site, grid: grid_for(options.round_to) }
  new_model_file = load_curves(options.curves)
  solver = Solver {
    new_model: Model { curves: new_model_file.curves, rotor_meters: file.rotor_meters },
    rose: load(options.wind, text => wind.read(text, options.sector_width)),
    wake_decay: file.wake_decay,
  }

  search = Tuning { effort: options.effort, seed: options.seed }
  found = plan.plan(site, solver, options.turbines, search) catch problem {
    fail explain(problem, options.turbines, site.existing.size)
  }

  output = report.report(found, solver, file.costs, cut_outs([new_model_file] + model_files))
  io.with_stdout(print => print(output)) catch e {
    fail Failure { exit_code: lost_output_code, message: "the output is incomplete: {e.text()}" }
  }
}

fn main() -> u8 {
  options = cli.read<Options>("wakes") catch e { return cli.report(e) }
  run(options) catch failure {
    return io.report(failure.exit_code, "wakes: {system.unquoted_line(failure.message)}")
  }

  0
}
