// A file that can't be read or used.
import server/scenarios
import ../main { refusal, wakes }
import ./inputs { Inputs, SiteJson, strip, strip_inputs }

with scenarios

test "a bad input is refused, with its file's name" {
  expect wakes(strip_inputs, "-n 1", file_arguments: "x --wind wind.csv --curves curves.csv")
    == refusal("x: no such file or folder")

  bad_wind = Inputs { ..strip_inputs, wind: "270,8,1\n" }
  expect wakes(bad_wind, "-n 1")
    == refusal("wind.csv: the percentages add up to 1, but should make 100 with calms")
  expect wakes(Inputs { ..bad_wind, site: SiteJson { ..strip, spacing: 50 } }, "-n 1")
    == refusal("site.json: spacing: must be at least the rotor's diameter")
}
