// The text that the command prints.
import unicode
import ./geometry { Coordinate, Point, are_apart }
import ./site { Site }
import ./wakes { Model }

type Meters = Decimal(3)

// Every millimeter is printed, so the position on paper is the one that kept the rules.
fn meters(millimeters: Coordinate) -> Text { Meters.units(millimeters).text() }

fn fixed(number: F64, places: u8) -> Text {
  // Adding 0 turns the -0 that a tiny negative number rounds to into 0.
  (number.round_to(places) + 0.0).to_fixed(places)
}

// The existing turbines come first.
fn turbine_name(site: Site, index: Int) -> Text {
  if index < site.existing.size { "E{index + 1}" } else { "N{index - site.existing.size + 1}" }
}

fn energy_cells(gross: F64, net: F64) -> List<Text> {
  percent = if gross > 0.0 { fixed((gross - net) / gross * 100.0, 2) } else { "-" }
  [fixed(gross, 1), fixed(gross - net, 1), percent, fixed(net, 1)]
}

pub fn turbine_table(site: Site, model: Model, turbines: [Point]) -> Text {
  var rows: List<List<Text>> = [
    ["Turbine", "East m", "North m", "Gross MWh", "Wake loss MWh", "Loss %", "Net MWh"],
  ]

  gross = model.free_yield()
  yields = model.yields(turbines)
  for index, point in turbines {
    place: List<Text> = [turbine_name(site, index), meters(point.x), meters(point.y)]
    rows.push(place + energy_cells(gross, yields[index]))
  }

  total: List<Text> = ["Total", "", ""]
  rows.push(total + energy_cells(gross * F64(turbines.size), yields.sum()))
  unicode.format_table(rows, [:left, :right, :right, :right, :right, :right, :right])
}

// What the reader should know about how the inputs were taken.
pub fn notes(site: Site, model: Model) -> Text {
  sector = model.rose.sector_degrees.round_to(3)
  var text = "Energy is per year. Each wind direction was spread over {sector} degrees.\n"
  for index, point in site.existing {
    name = turbine_name(site, index)
    if site.breach(point) is some(breach) {
      text.add("{name} {breach.message}, but it exists, so it stays.\n")
    }

    for earlier, other in site.existing[..index] {
      if not are_apart(point, other, site.spacing) {
        text.add("{name} is too near {turbine_name(site, earlier)}, but it exists, so it stays.\n")
      }
    }
  }

  text
}
