import ./bad_input { BadInput }
import ./samples { farm }
import ./site { Breach }

const sample = """
  \{
    "outline": [[0, 0], [2000, 0], [2000, 2000], [0, 2000]],
    "houses": [[500, 500]],
    "wetlands": [[[1200, 1200], [1600, 1200], [1600, 1600], [1200, 1600]]],
    "existing": [[1500, 500]],
    "setbacks": \{"outline": 100, "houses": 300, "wetlands": 50},
    "spacing": 400,
    "rotor_diameter": 100,
    "costs": \{
      "price_per_mwh": 50, "turbine_cost": 4e6, "yearly_upkeep": 1e5,
      "life_years": 20, "discount_percent": 0
    }
  }
  """

// Returns the complaint about the sample with one part replaced.
fn complaint(part: Str, replacement: Str) -> Text {
  _ = read(sample.replace(part, replacement)) catch BadInput(bad) { return bad.message }
  "accepted"
}

test "every field ends up in its place" {
  expect read(sample)
    == SiteFile { site: farm(), rotor_meters: 100.0, wake_decay: 0.075, costs: samples.plain_costs }
}

test "coordinates go to the nearest millimeter, and distances go up" {
  expect coordinate("x", 32_512_345.678_4) == 32_512_345_678
  expect coordinate("x", -0.0016) == -2
  expect distance("d", 100.0001) == 100_001
}

test "a whole number of millimeters is read exactly" (x: Coordinate, length: Distance) {
  expect coordinate("x", F64(x) / 1000.0) == x
  expect distance("d", F64(length) / 1000.0) == length
}

test "the largest coordinate and distance are taken, and nothing beyond them" {
  expect coordinate("x", -1e8) == -max_coordinate and distance("d", 20_000.0) == max_distance
  expect distance("d", 19_999.999_9) == max_distance
  expect coordinate("x", each(-100_000_000.001, 100_000_000.001)) fails BadInput { .. }
  expect distance("d", each(20_000.000_1, 1e300)) fails BadInput { .. }
}

test "nothing that protects a neighbor can be dropped by a slip" {
  expect complaint(`"wetlands": [`, `"wetland": [`)
    == "line 4: wetland isn't allowed here. Did you mean wetlands?"
  expect complaint(`"outline": 100, `, "") == `"setbacks.outline": is needed`
  expect complaint(`, "wetlands": 50`, "") == `"setbacks.wetlands": is needed`
  expect complaint(`"houses": 300, `, "") == `"setbacks.houses": is needed`
  expect complaint(`"spacing"`, `"houses": [], "spacing"`) == `"houses": appears twice`
}

test "impossible values are refused by name" {
  expect complaint("300", "-0.0001") == "setbacks.houses: must be from 0 to 20000 meters"
  expect complaint("[500, 500]", "[1e300, 0]")
    == "houses: a coordinate must be within 100000000 meters of 0"
  expect complaint("[500, 500]", "[500]") == `"houses[0]": has the wrong number of items`
  expect complaint(`years": 20`, `years": 0`) == `"costs.life_years": must be from 1 to 1000`
  expect complaint(": 400", ": 99") == "spacing: must be at least the rotor's diameter"
  expect complaint("[1500, 500]", "[1500, 500], [1500, 599]")
    == "existing[1]: its blades would hit those of existing[0]"
  expect complaint("[0, 0], [2000, 0]", "[2000, 0], [0, 0]") == "outline: crosses itself"
  expect complaint(", [1600, 1600], [1200, 1600]", "") == "wetlands[0]: encloses no area"
}

test "a left-out parcel is rounded and checked as a wetland is" {
  outlines = each(
    "[[0.0004, -0.0016], [900.0006, 0], [0, 900], [0, 900]]",
    "[[0, 0], [900, 0], [0, 900]], [[0, 0], [900, 0.0004], [1800, 0]]",
    "[[0, 0], [1e300, 0], [0, 900]]",
    "[]",
  )
  marsh = "[[1200, 1200], [1600, 1200], [1600, 1600], [1200, 1600]]"
  as_wetland = sample.replace(marsh, outlines)
  as_parcel = as_wetland.replace(`"wetlands": [`, `"left_out": [`)
  wetlands = read(as_wetland).site.wetlands catch BadInput(bad) {
    expect complaint(sample, as_parcel) == bad.message.replace("wetlands", "left_out")
    return
  }

  expect read(as_parcel).site.left_out == wetlands
}

test "the spacing and the existing turbines only have to clear the rotor" {
  expect complaint(": 400", ": 100") == "accepted"
  expect complaint("[1500, 500]", "[1500, 500], [1500, 600]") == "accepted"
}

test "two parcels may be linked by a line, if a setback keeps the turbines off it" {
  linked = sample.replace(
    "[2000, 0], ",
    "[2000, 0], [5000, 0], [6000, 0], [6000, 900], [5000, 0], [2000, 0], ",
  )
  site = read(linked.replace(`"outline": 100`, `"outline": 0.0001`)).site
  expect site.breach(samples.at(5900, 100)) is none
  expect site.breach(samples.at(3500, 0)) == :near_outline
  expect read(linked.replace(`"outline": 100`, `"outline": 0`)) fails BadInput {
    message: "outline: has a part with no width, so setbacks.outline must be above 0",
  }

  expect complaint(`"outline": 100`, `"outline": 0`) == "accepted"
}

// On a 50 m grid, so that borders often touch, and distances often equal the setback.
type Cell = Int where -2 <= it <= 12
type Span = Int where 1 <= it <= 6
type Margin = Int where 0 <= it <= 3

data Plot { west: Cell, south: Cell, width: Span, height: Span, is_clockwise: Bool }

fn Plot.outline(self) -> Text {
  (east, north) = (@west + @width, @south + @height)
  var corners = [(@west, @south), (east, @south), (east, north), (@west, north)]
  if @is_clockwise { corners.reverse() }
  "[{corners.map(((x, y)) => "[{x * 50}, {y * 50}]").join(", ")}]"
}

// It's 0 inside the plot and on its border.
fn Plot.squared_gap(self, x: Int, y: Int) -> Int {
  max(max(@west - x, x - @west - @width), 0).pow(2)
    + max(max(@south - y, y - @south - @height), 0).pow(2)
}

test "left-out parcels take their own ground and the outline's setback, and nothing else" (
  parcels: List<Plot>,
  wetland: Plot,
  setback: Margin,
) {
  text = """
    \{
      "outline": [[0, 0], [500, 0], [500, 500], [0, 500]],
      "left_out": [{parcels.map(parcel => parcel.outline()).join(", ")}],
      "houses": [[100, 100]],
      "wetlands": [{wetland.outline()}],
      "setbacks": \{"outline": {setback * 50}, "houses": 1, "wetlands": 0},
    """
  site = read(text + sample[sample.find_bytes(`"spacing"`) else panic("it has one")..]).site
  for x in -1..=11 {
    for y in -1..=11 {
      to_outline = min(min(x, 10 - x), min(y, 10 - y))
      gaps = parcels.map(parcel => parcel.squared_gap(x, y))
      expected: Breach? = if to_outline < 0 or gaps.has(0) {
        :off_property
      } else if to_outline < setback or gaps.any(gap => gap < setback * setback) {
        :near_outline
      } else if (x, y) == (2, 2) {
        :near_house
      } else if wetland.squared_gap(x, y) == 0 {
        :in_wetland
      } else {
        none
      }

      expect site.breach(samples.at(x * 50, y * 50)) == expected
    }
  }
}
