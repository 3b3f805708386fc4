import ./bad_input { BadInput }
import ./samples { mixed_site, model, turbine_at }
import ./site { Breach }

const sample = """
  \{
    "outline": [[0, 0], [2000, 0], [2000, 2000], [0, 2000]],
    "houses": [[500, 500]],
    "wetlands": [[[1200, 1200], [1600, 1200], [1600, 1600], [1200, 1600]]],
    "existing": [[1500, 500]],
    "setbacks": \{"outline": 100, "houses": 300, "wetlands": 50},
    "spacing": 400,
    "rotor_diameter": 100,
    "costs": \{
      "price_per_mwh": 50, "turbine_cost": 4e6, "yearly_upkeep": 1e5,
      "life_years": 20, "discount_percent": 0
    }
  }
  """

// Returns the complaint about the sample with one part replaced.
fn complaint(part: Str, replacement: Str) -> Text {
  _ = read(sample.replace(part, replacement)) catch BadInput(bad) { return bad.message }
  "accepted"
}

test "every field ends up in its place" {
  expect read(sample) == SiteFile {
    site: mixed_site(),
    rotor_meters: 100.0,
    wake_decay: 0.075,
    costs: samples.plain_costs,
  }
}

test "coordinates go to the nearest millimeter, and distances go up" {
  expect coordinate("x", 32_512_345.678_4) == 32_512_345_678
  expect coordinate("x", -0.0016) == -2
  expect distance("d", 100.0001) == 100_001
}

test "a whole number of millimeters is read exactly" (x: Coordinate, length: Distance) {
  expect coordinate("x", F64(x) / 1000.0) == x
  expect distance("d", F64(length) / 1000.0) == length
}

test "the largest coordinate and distance are taken, and nothing beyond them" {
  expect coordinate("x", -1e8) == -max_coordinate and distance("d", 20_000.0) == max_distance
  expect distance("d", 19_999.999_9) == max_distance
  expect coordinate("x", each(-100_000_000.001, 100_000_000.001)) fails BadInput { .. }
  expect distance("d", each(20_000.000_1, 1e300)) fails BadInput { .. }
}

test "nothing that protects a neighbor can be dropped by a slip" {
  expect complaint(`"wetlands": [`, `"wetland": [`)
    == "line 4: wetland isn't allowed here. Did you mean wetlands?"
  expect complaint(`"outline": 100, `, "") == `"setbacks.outline": is needed`
  expect complaint(`, "wetlands": 50`, "") == `"setbacks.wetlands": is needed`
  expect complaint(`"houses": 300, `, "") == `"setbacks.houses": is needed`
  expect complaint(`"spacing"`, `"houses": [], "spacing"`) == `"houses": appears twice`
}

test "impossible values are refused by name" {
  expect complaint("300", "-0.0001") == "setbacks.houses: must be from 0 to 20000 meters"
  expect complaint("[500, 500]", "[1e300, 0]")
    == "houses: a coordinate must be within 100000000 meters of 0"
  expect complaint("[500, 500]", "[500]") == `"houses[0]": has the wrong number of items`
  expect complaint(`years": 20`, `years": 0`) == `"costs.life_years": must be from 1 to 1000`
  expect complaint(": 400", ": 99") == "spacing: must be at least the rotor's diameter"
  expect complaint("[1500, 500]", "[1500, 500], [1500, 599]")
    == "existing[1]: its blades would hit those of existing[0]"
  expect complaint("[0, 0], [2000, 0]", "[2000, 0], [0, 0]") == "outline: crosses itself"
  expect complaint(", [1600, 1600], [1200, 1600]", "") == "wetlands[0]: encloses no area"
}

test "a left-out parcel is rounded and checked as a wetland is" {
  outlines = each(
    "[[0.0004, -0.0016], [900.0006, 0], [0, 900], [0, 900]]",
    "[[0, 0], [900, 0], [0, 900]], [[0, 0], [900, 0.0004], [1800, 0]]",
    "[[0, 0], [1e300, 0], [0, 900]]",
    "[]",
  )
  marsh = "[[1200, 1200], [1600, 1200], [1600, 1600], [1200, 1600]]"
  as_wetland = sample.replace(marsh, outlines)
  as_parcel = as_wetland.replace(`"wetlands": [`, `"left_out": [`)
  wetlands = read(as_wetland).site.wetlands catch BadInput(bad) {
    expect complaint(sample, as_parcel) == bad.message.replace("wetlands", "left_out")
    return
  }

  expect read(as_parcel).site.left_out == wetlands
}

test "the spacing and the existing turbines only have to clear the rotor" {
  expect complaint(": 400", ": 100") == "accepted"
  expect complaint("[1500, 500]", "[1500, 500], [1500, 600]") == "accepted"
}

test "two parcels may be linked by a line, if a setback keeps the turbines off it" {
  linked = sample.replace(
    "[2000, 0], ",
    "[2000, 0], [5000, 0], [6000, 0], [6000, 900], [5000, 0], [2000, 0], ",
  )
  site = read(linked.replace(`"outline": 100`, `"outline": 0.0001`)).site
  expect site.breach(samples.at(5900, 100)) is none
  expect site.breach(samples.at(3500, 0)) == :near_outline
  expect read(linked.replace(`"outline": 100`, `"outline": 0`)) fails BadInput {
    message: "outline: has a part with no width, so setbacks.outline must be above 0",
  }

  expect complaint(`"outline": 100`, `"outline": 0`) == "accepted"
}

// On a 50 m grid, so that borders often touch, and distances often equal the setback.
type Cell = Int where -2 <= it <= 12
type Span = Int where 1 <= it <= 6
type Margin = Int where 0 <= it <= 3

data Plot { west: Cell, south: Cell, width: Span, height: Span, is_clockwise: Bool }

fn Plot.outline(self) -> Text {
  (east, north) = (@west + @width, @south + @height)
  var corners = [(@west, @south), (east, @south), (east, north), (@west, north)]
  if @is_clockwise { corners.reverse() }
  "[{corners.map(((x, y)) => "[{x * 50}, {y * 50}]").join(", ")}]"
}

// It's 0 inside the plot and on its border.
fn Plot.squared_gap(self, x: Int, y: Int) -> Int {
  max(max(@west - x, x - @west - @width), 0).pow(2)
    + max(max(@south - y, y - @south - @height), 0).pow(2)
}

test "left-out parcels take their own ground and the outline's setback, and nothing else" (
  parcels: List<Plot>,
  wetland: Plot,
  setback: Margin,
) {
  text = """
    \{
      "outline": [[0, 0], [500, 0], [500, 500], [0, 500]],
      "left_out": [{parcels.map(parcel => parcel.outline()).join(", ")}],
      "houses": [[100, 100]],
      "wetlands": [{wetland.outline()}],
      "setbacks": \{"outline": {setback * 50}, "houses": 1, "wetlands": 0},
    """
  site = read(text + sample[sample.find_bytes(`"spacing"`) else panic("it has one")..]).site
  for x in -1..=11 {
    for y in -1..=11 {
      to_outline = min(min(x, 10 - x), min(y, 10 - y))
      gaps = parcels.map(parcel => parcel.squared_gap(x, y))
      expected: Breach? = if to_outline < 0 or gaps.has(0) {
        :off_property
      } else if to_outline < setback or gaps.any(gap => gap < setback * setback) {
        :near_outline
      } else if (x, y) == (2, 2) {
        :near_house
      } else if wetland.squared_gap(x, y) == 0 {
        :in_wetland
      } else {
        none
      }

      expect site.breach(samples.at(x * 50, y * 50)) == expected
    }
  }
}

const small_rows = "4,66,0.82\n22,2000,0.07\n"

// The sample with these farms and other fields, and one other model.
fn read_with(farms: Str, fields: Str = "") -> Site {
  named_curves: CurvesByName = Map.of_pairs([("v80", model(80.0, small_rows).curves)])
  read(
    sample.replace(`"spacing"`, fields + `"farms": [` + farms + `], "spacing"`),
    named_curves,
  ).site
}

test "my farms follow the existing turbines, and neighbors' are kept apart" {
  site = read_with(
    """
      \{"name": "A", "mine": true, "turbines": [[0.0004, 0], [0, 900]], "hub_height": 400},
      \{"name": "B", "mine": false, "turbines": [[-900, 0]], "model": "v80", "rotor_diameter": 80},
      \{"name": "C", "mine": true, "turbines": [[900, 0]]}
      """,
    `"hub_height": 100, "wind_shear": 0.5, `,
  )

  tall = Design { rise_meters: 300.0, wind_ratio: 2.0 }
  small = Design { model: model(80.0, small_rows) }
  expect site.existing
    == [turbine_at(1500, 500), turbine_at(0, 0, tall), turbine_at(0, 900, tall), turbine_at(900, 0)]
  expect site.neighbors == [Neighbor { name: "B", turbines: [turbine_at(-900, 0, small)] }]
}

const heights = `"hub_height": 100, "wind_shear": 0.2, `

// Returns the complaint about a site whose second farm has one part replaced.
fn farm_complaint(part: Str, replacement: Str, fields: Str = heights) -> Text {
  first = `{"name": "Ridge", "mine": false, "turbines": [[-900, 0]]}`
  second = """
    \{"name": "Hill", "mine": false, "turbines": [[0, 0]],
      "model": "v80", "rotor_diameter": 80, "hub_height": 70}
    """
  _ = read_with("{first}, {second.replace(part, replacement)}", fields) catch BadInput(bad) {
    return bad.message
  }

  "accepted"
}

test "a farm's name is one line, and isn't blank or repeated" {
  expect farm_complaint("Hill", each("", " ", `\u00a0\t`)) == "farms[1].name: can't be blank"
  expect farm_complaint("Hill", each(`a\nb`, `a\r`, `a\u2028b`))
    == "farms[1].name: must be one line"
  expect farm_complaint("Hill", each("Ridge", "Ridge "))
    == "farms[1].name: is also the name of farms[0]"
  expect farm_complaint("Hill", each("ridge", "Süd 風")) == "accepted"
}

test "a bad farm is refused by its place" {
  expect farm_complaint(`"mine": false, `, "") == `"farms[1].mine": is needed`
  expect farm_complaint("[[0, 0]]", "[]") == "farms[1].turbines: needs at least one point"
  expect farm_complaint("[0, 0]", "[1e9, 0]")
    == "farms[1].turbines: a coordinate must be within 100000000 meters of 0"
  expect farm_complaint(each(`"model": "v80", `, `"rotor_diameter": 80, `), "")
    == "farms[1]: needs both model and rotor_diameter, or neither"
  expect farm_complaint("v80", "v90") == `farms[1].model: no --model is named "v90"`
  expect farm_complaint(": 80", ": 0") == `"farms[1].rotor_diameter": must be from 1 to 1000 meters`
}

test "a slip in a farm's fields is refused by its place too" {
  (part, slip) = each(
    ("hub_height", "height"),
    ("false", `"no"`),
    ("false", `false, "mine": true`),
    ("70", "null"),
    ("[0, 0]", "[0]"),
  )
  expect farm_complaint(part, slip).contains("farms[1]")
}

test "a hub is from half its own rotor's diameter to 1000 m high" {
  limits = "hub_height: must be from half the rotor's diameter to 1000 meters"
  expect farm_complaint("70", each("40", "1000")) == "accepted"
  expect farm_complaint("70", each("39.999", "1000.001")) == "farms[1].{limits}"
  expect farm_complaint(
    `"model": "v80", "rotor_diameter": 80, "hub_height": 70`,
    `"hub_height": 49`,
  ) == "farms[1].{limits}"
  expect complaint(`"spacing"`, `"hub_height": 49.999, "spacing"`) == limits
  expect complaint(`"spacing"`, `"hub_height": 50, "spacing"`) == "accepted"
}

test "a farm's height needs the site's, and a shear from 0 to 1" {
  expect farm_complaint("70", "70", `"wind_shear": 0.2, `)
    == "farms[1]: has a hub_height, so the site needs its own hub_height"
  expect farm_complaint("70", "70", `"hub_height": 100, `)
    == "farms[1]: has a hub_height, so the site needs a wind_shear"
  expect farm_complaint("70", "70", heights.replace("0.2", each("0", "1"))) == "accepted"
  expect farm_complaint("70", "70", heights.replace("0.2", each("-0.01", "1.01")))
    == `"wind_shear": must be from 0 to 1`
}

test "a farm with no height needs the site's to be half its rotor's diameter, if there is one" {
  own = `80, "hub_height": 70`
  expect farm_complaint(own, "200") == "accepted"
  expect farm_complaint(own, "200.001", each(heights, `"hub_height": 100, `))
    == "farms[1]: needs a hub_height, as the site's is under half its rotor's diameter"
  expect farm_complaint(own, `300, "hub_height": 150`) == "accepted"
  expect farm_complaint(own, "300", "") == "accepted"
}

test "the spacing has to clear every rotor" {
  expect farm_complaint(`80, "hub_height": 70`, "400", "") == "accepted"
  expect farm_complaint(`80, "hub_height": 70`, "400.001", "")
    == "farms[1]: the spacing must be at least its rotor's diameter"
}

test "standing turbines have to be the mean of their diameters apart, whatever their heights" {
  hit = "its blades would hit those of"
  expect farm_complaint("[0, 0]", "[1410, 500], [-810, 0], [-730, 0]") == "accepted"
  expect farm_complaint("[0, 0]", "[1410.001, 500]") == "farms[1].turbines[0]: {hit} existing[0]"
  expect farm_complaint("[0, 0]", "[-810.001, 0]")
    == "farms[1].turbines[0]: {hit} farms[0].turbines[0]"
  expect farm_complaint("[0, 0]", "[0, 0], [79.999, 0]")
    == "farms[1].turbines[1]: {hit} farms[1].turbines[0]"
}
