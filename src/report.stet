// The text that the command prints.
import unicode
import ./contest { credit }
import ./costs { Costs }
import ./geometry { Coordinate, Point, are_apart }
import ./layout { Layout, is_on_site, my_turbines }
import ./plan { Plan }
import ./site { Site }
import ./turbine { Turbine }
import ./wakes { Solver, farm_yield, own_yields }

type Meters = Decimal(3)

// Turbines seldom stop below this many m/s, so curves that do may have been cut short.
const least_usual_cut_out = 20.0

// Where a file of curves ends. The path is as the user gave it.
pub data CutOut { path: Text, speed: F64 }

pub fn report(plan: Plan, solver: Solver, costs: Costs, cut_outs: [CutOut]) -> Text {
  claim any turbine_table(site, solver_used, listed) returned text {
    is_on_site(plan.layout, site)
      and identical((solver_used, listed), (solver, my_turbines(plan.layout)))
      and result.starts_with(text)
  }

  claim any last_turbine(judged, _, _) returned text {
    identical(judged, plan) and result.contains(text)
  }

  claim before Costs.verdict(prices, added) {
    identical(prices, costs)
      and plan.one_fewer is some(fewer)
      and identical(added, credit(plan.layout, fewer, solver))
  }

  site = plan.layout.site
  var parts: List<Text> = [
    turbine_table(site, solver, plan.layout.turbines()),
    last_turbine(plan, solver, costs),
  ]
  if not site.neighbors.is_empty() { parts.push(neighbor_table(plan.layout, solver)) }
  parts.push(notes(site, solver, cut_outs))
  parts.join("\n")
}

// Every millimeter is printed, so the position on paper is the one that kept the rules.
fn meters(millimeters: Coordinate) -> Text {
  claim reads_as(result, millimeters)

  Meters.units(millimeters).text()
}

spec fn reads_as(cell: Str, millimeters: Int) -> Bool { Meters.read(cell)?.units == millimeters }

spec fn shows(row: [Text], point: Point) -> Bool {
  row.size >= 3 and reads_as(row[1], point.x) and reads_as(row[2], point.y)
}

spec fn shows_net(row: [Text], mwh: F64) -> Bool { row.size == 7 and row[6] == fixed(mwh, 1) }

fn fixed(number: F64, places: u8) -> Text {
  // Adding 0 turns the -0 that a tiny negative number rounds to into 0.
  (number.round_to(places) + 0.0).to_fixed(places)
}

// The existing turbines come first.
fn turbine_name(site: Site, index: Int) -> Text {
  if index < site.existing.size { "E{index + 1}" } else { "N{index - site.existing.size + 1}" }
}

fn energy_cells(gross: F64, net: F64) -> List<Text> {
  claim result.size == 4 and result[3] == fixed(net, 1)

  percent = if gross > 0.0 { fixed((gross - net) / gross * 100.0, 2) } else { "-" }
  [fixed(gross, 1), fixed(gross - net, 1), percent, fixed(net, 1)]
}

fn turbine_table(site: Site, solver: Solver, turbines: [Turbine]) -> Text {
  // Between the headings and the totals, each turbine has a row with its exact coordinates.
  claim any unicode.format_table(cells, _) returned text {
    result == text
      and cells.size == turbines.size + 2
      and every index, turbine in turbines { shows(cells[index + 1], turbine.point) }
  }

  // Each row's net is what a turbine makes at those very coordinates, among the others at theirs.
  claim any unicode.format_table(cells, _) returned text {
    result == text and cells.size == turbines.size + 2 and every index in 0..turbines.size {
      shows_net(cells[index + 1], own_yields(solver, turbines, site.neighbors_turbines())[index])
    }
  }

  // The total is what those turbines make in the neighbors' wakes, and has none of theirs.
  claim any unicode.format_table(cells, _) returned text {
    result == text
      and cells.size > 0
      and shows_net(cells[cells.size - 1], farm_yield(solver, turbines, site.neighbors_turbines()))
  }

  var rows: List<List<Text>> = [
    ["Turbine", "East m", "North m", "Gross MWh", "Wake loss MWh", "Loss %", "Net MWh"],
  ]

  yields = solver.yields_beside(turbines, site.neighbors_turbines())
  for index, turbine in turbines {
    invariant rows.size == index + 1
    invariant every at in 0..index { shows(rows[at + 1], turbines[at].point) }
    invariant every at in 0..index { shows_net(rows[at + 1], yields[at]) }

    point = turbine.point
    place: List<Text> = [turbine_name(site, index), meters(point.x), meters(point.y)]
    rows.push(place + energy_cells(solver.free_yield(turbine.design), yields[index]))
  }

  total: List<Text> = ["Total", "", ""]
  alike = turbines.chunks_by(turbine => turbine.design)
  gross = alike.map(group => solver.free_yield(group[0].design) * F64(group.size)).sum()
  prove identical(yields.sum(), farm_yield(solver, turbines, site.neighbors_turbines()))
  rows.push(total + energy_cells(gross, yields.sum()))
  unicode.format_table(rows, [:left, :right, :right, :right, :right, :right, :right])
}

fn last_turbine(plan: Plan, solver: Solver, costs: Costs) -> Text {
  claim if plan.one_fewer is not none {
    any Costs.verdict(_, _) returned verdict {
      result.starts_with(
        if verdict.earns_its_cost {
          "The last turbine earns its cost."
        } else {
          "The last turbine does not earn its cost."
        }
      )
    }
  }

  fewer = plan.one_fewer else return "No turbine is new, so there's no last one to judge.\n"
  before = fewer.total_yield(solver)
  added = plan.layout.total_yield(solver) - before
  verdict = costs.verdict(added)

  var rows: List<List<Text>> = [
    ["  Best found with {fewer.size().with_noun("turbine", "turbines")}", fixed(before, 1), "MWh"],
    ["  Added by the last turbine", fixed(added, 1), "MWh"],
    ["  Its income", fixed(verdict.income, 0), "a year"],
    ["  Its cost", fixed(verdict.cost, 0), "a year"],
  ]
  if verdict.break_even_price is some(price) {
    rows.push(["  Price at which it pays", fixed(price, 2), "per MWh"])
  }

  earns = if verdict.earns_its_cost { "earns" } else { "does not earn" }
  "The last turbine {earns} its cost.\n{unicode.format_table(rows, [:left, :right, :left])}"
}

// What my new turbines cost each neighbor, and what all the neighbors cost me.
fn neighbor_table(layout: Layout, solver: Solver) -> Text {
  site = layout.site
  theirs = site.neighbors_turbines()
  today = solver.yields_beside(theirs, site.existing)
  planned = solver.yields_beside(theirs, layout.turbines())

  var rows: List<List<Text>> = [["Neighbor", "Turbines", "Before MWh", "After MWh", "Loss MWh"]]
  var first = 0
  for neighbor in site.neighbors {
    count = neighbor.turbines.size
    (before, after) = (today[first..first + count].sum(), planned[first..first + count].sum())
    rows.push([
      neighbor.name,
      "{count}",
      fixed(before, 1),
      fixed(after, 1),
      fixed(before - after, 1),
    ])
    first += count
  }

  cost = solver.total_yield(layout.turbines(), []) - layout.total_yield(solver)
  unicode.format_table(rows, [:left, :right, :right, :right, :right])
    + "The neighbors' wakes cost this farm {fixed(cost, 1)} MWh.\n"
}

// What the reader should know about how the inputs were taken.
fn notes(site: Site, solver: Solver, cut_outs: [CutOut]) -> Text {
  widths = solver.rose.sector_widths.map(width => width.round_to(3)).sorted()
  (least, most) = (widths[0], widths[widths.size - 1])
  spread = if least == most { "{least}" } else { "{least} to {most}" }
  var text = "Energy is per year. Each wind direction was spread over {spread} degrees.\n"
  if solver.rose.width_basis is :part_of_compass {
    text.add("The wind table doesn't cover the compass, so the losses may be too low.\n")
  }

  for early in cut_outs.filter(cut_out => cut_out.speed < least_usual_cut_out) {
    text.add("{early.path} ends at {early.speed} m/s, so that's taken as the cut-out.\n")
  }

  for index, turbine in site.existing {
    name = turbine_name(site, index)
    if site.breach(turbine.point) is some(breach) {
      text.add("{name} {breach.message}, but it exists, so it stays.\n")
    }

    for earlier, other in site.existing[..index] {
      if not are_apart(turbine.point, other.point, site.spacing) {
        text.add("{name} is too near {turbine_name(site, earlier)}, but it exists, so it stays.\n")
      }
    }
  }

  text
}
