import ./layout { Layout }
import ./samples {
  at, mixed_site, model, open_land, plain_costs, rectangle, solver_for, turbine_at,
}
import ./site { Neighbor }
import ./turbine { Design }
import ./wind_table { Degrees }

// A steady west wind of 8 m/s, which is 7 m/s at 500 m behind a turbine with a thrust of 0.75.
fn west_wind_on(rows: Str) -> Solver {
  Solver { ..solver_for("270,8,100"), new_model: model(100.0, rows) }
}

test "the table has each turbine's place and losses, and their totals" {
  expect turbine_table(mixed_site(), solver_for("270,8,100"), [
    turbine_at(1500, 500),
    turbine_at(1000, 500),
  ]) == """
    Turbine    East m  North m  Gross MWh  Wake loss MWh  Loss %  Net MWh
    E1       1500.000  500.000     8760.0         2190.0   25.00   6570.0
    N1       1000.000  500.000     8760.0            0.0    0.00   8760.0
    Total                         17520.0         2190.0   12.50  15330.0

    """
}

test "each turbine's gross is what it would make alone" {
  small = Design { model: model(50.0, "0,0,0\n20,2000,0"), wind_ratio: 0.5 }
  turbines = [turbine_at(1500, 500, small), turbine_at(1000, 500)]
  expect turbine_table(mixed_site(), solver_for("270,8,100"), turbines) == """
    Turbine    East m  North m  Gross MWh  Wake loss MWh  Loss %  Net MWh
    E1       1500.000  500.000     3504.0          438.0   12.50   3066.0
    N1       1000.000  500.000     8760.0            0.0    0.00   8760.0
    Total                         12264.0          438.0    3.57  11826.0

    """
}

test "a printed coordinate reads back exactly" (x: Coordinate) {
  expect Meters.read(meters(x))?.units == x
}

test "there's no minus zero, and no percentage of nothing" {
  expect fixed(-1e-12, 1) == "0.0"
  expect energy_cells(0.0, 0.0) == ["0.0", "0.0", "-", "0.0"]
}

test "existing turbines that break today's rules are pointed out" {
  site = Site {
    ..mixed_site(),
    existing: [turbine_at(1500, 500), turbine_at(500, 700), turbine_at(1500, 800)],
  }

  expect notes(site, solver_for("270,8,100"), []) == """
    Energy is per year. Each wind direction was spread over 0 degrees.
    E2 is too near a house, but it exists, so it stays.
    E3 is too near E1, but it exists, so it stays.

    """
}

test "sectors of different widths are pointed out" {
  expect notes(mixed_site(), solver_for("0,8,50\n10,8,25\n40,8,25", none), []) == """
    Energy is per year. Each wind direction was spread over 10 to 30 degrees.
    The wind table doesn't cover the compass, so the losses may be too low.

    """
}

test "a wake is a gain where the power falls in high wind" {
  falling = west_wind_on("4,2000,0.75\n12,0,0.75\n")
  rows =
    turbine_table(mixed_site(), falling, [turbine_at(1500, 500), turbine_at(1000, 500)]).lines()
  expect rows[1] == "E1       1500.000  500.000     8760.0        -2190.0  -25.00  10950.0"
}

test "a turbine that stops two others is charged for them" {
  site = Site {
    ..open_land(rectangle(0, 0, 900, 900), 100),
    existing: [turbine_at(500, 0), turbine_at(500, 100)],
  }

  layout = Layout(site).with_added([at(0, 50)]) else panic("there's room")
  plan = Plan { layout, one_fewer: Layout(site) }
  expect last_turbine(plan, west_wind_on("7,0,0.75\n8,1000,0.75\n"), plain_costs) == """
    The last turbine does not earn its cost.
      Best found with 2 turbines  17520.0  MWh
      Added by the last turbine   -8760.0  MWh
      Its income                  -438000  a year
      Its cost                     300000  a year

    """
}

test "where a wake is a gain, a neighbor's loss and mine are negative" {
  ridge = Neighbor { name: "Ridge", turbines: [turbine_at(500, 0), turbine_at(-500, 900)] }
  site = Site { ..open_land(rectangle(0, 0, 900, 900), 400), neighbors: [ridge] }
  layout = Layout(site).with_added([at(0, 0), at(0, 900)]) else panic("there's room")
  expect neighbor_table(layout, west_wind_on("4,2000,0.75\n12,0,0.75\n")) == """
    Neighbor  Turbines  Before MWh  After MWh  Loss MWh
    Ridge            2     17520.0    19710.0   -2190.0
    The neighbors' wakes cost this farm -2190.0 MWh.

    """
}

type Compass = Int where 0 <= it < 360

// A gap is too wide if there's no other direction within 90 degrees clockwise of one.
test "the report warns just when widths are guessed for a table with too wide a gap" (
  first: Compass,
  others: List<Compass>,
  has_quarters: Bool,
  width: Degrees?,
) {
  quarters: List<Compass> = if has_quarters { [0, 90, 180] } else { [] }
  listed = others + quarters + [first]
  rows = listed.map(degrees => "{degrees},8,{99.5 / F64(listed.size)}\n").join("")
  has_hole = listed.any(from => listed.all(to => not (0 < (to - from).floor_mod(360) <= 90)))

  // The calm is no wind from 270.
  text = notes(mixed_site(), solver_for("{rows}270,0,0.5\n", width), [])
  expect text.contains("doesn't cover the compass") == (has_hole and width is none)
}
