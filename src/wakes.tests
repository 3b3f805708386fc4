import ./samples { mixed_winds, model, solver_for, turbine_at }
import ./turbine { of_new_model, places }

type Cell = Int where 0 <= it <= 7
type Compass = Int where 0 <= it < 360

// Turbines on a grid that's tight enough for most to be in several wakes.
fn on_grid(cells: [(Cell, Cell)]) -> List<Turbine> {
  Set.of(cells).keys().map(((x, y)) => turbine_at(x * 170, y * 110))
}

// The MWh a year of the sample turbine, at a steady speed from 4 to 12 m/s.
fn steady_yield(speed: F64) -> F64 { (speed - 4.0) * 250.0 * 8.76 }

test "three in a row, worked by hand" {
  // At 8 m/s the thrust is 0.75, so half the speed is lost behind the rotor. After 500 m, the wake
  // has four times the area, which leaves 7 m/s. There the thrust is 0.8.
  third = 8.0 * (1.0 - (0.5 / 9.0).hypot((1.0 - (0.2).sqrt()) / 4.0))
  yields =
    solver_for("270,8,100").yields([turbine_at(1000, 0), turbine_at(0, 0), turbine_at(500, 0)])
  expect yields[1] == steady_yield(8.0)
  expect yields[2].is_near(steady_yield(7.0), 1e-6)
  expect yields[0].is_near(steady_yield(third), 1e-6)
}

test "turbines side by side or just outside a wake lose nothing" {
  west = solver_for("270,8,100")
  expect west.yields([turbine_at(0, 0), turbine_at(0, 100), turbine_at(500, 250)])
    == List.filled(3, west.free_yield())
}

test "a turbine that a storm has stopped leaves no wake" {
  expect solver_for("270,26,100").yields([turbine_at(0, 0), turbine_at(200, 0)]) == [0.0, 0.0]
}

test "a faint wake costs little, even in a wind that's exactly at the cut-in" {
  steep = model(100.0, "3,40,0.8\n12,2000,0.5\n")
  light = Solver { ..solver_for("270,3,100"), new_model: steep }
  expect light.yields([turbine_at(0, 0), turbine_at(50_000, 0)])[1] > 0.999 * light.free_yield()
}

test "a thrust above 1 counts as 1, and the wind never reverses" {
  expect strength(1.2) == 1.0
  expect slowed(8.0, 1.5) == 0.0
}

// The share of the rotor that's in the wake, added up in thin strips.
fn covered_by_strips(wake: F64, aside: F64, radius: F64 = 50.0) -> F64 {
  var covered = 0.0, whole = 0.0
  for strip in 0..2000 {
    x = ((F64(strip) + 0.5) / 1000.0 - 1.0) * radius
    height = (radius * radius - x * x).sqrt()
    whole += height
    covered += min(height, max(wake * wake - (x - aside) * (x - aside), 0.0).sqrt())
  }

  covered / whole
}

// A plain version, which finds the speed at a turbine by recursion and not by sorting.
fn plain_speed(turbines: [Point], target: Point, degrees: F64, edit known: Map<Point, F64>) -> F64 {
  if known.get(target) is some(speed) { return speed }

  var squares = 0.0
  for source in turbines {
    (east, north) = (F64(source.x - target.x) / 1000.0, F64(source.y - target.y) / 1000.0)
    off_wind = east.atan2(north) - degrees.to_radians()
    behind = east.hypot(north) * off_wind.cos()
    if behind < 1e-6 { continue }

    speed = plain_speed(turbines, source, degrees, edit known)
    thrust = if speed < 4.0 { 1.9 * max(speed - 3.5, 0.0) } else { 0.95 - 0.05 * (speed - 4.0) }
    wake = 50.0 + 0.1 * behind
    covered = covered_by_strips(wake, east.hypot(north) * off_wind.sin())
    squares += ((1.0 - (1.0 - thrust).sqrt()) * (50.0 / wake).powi(2) * covered).powi(2)
  }

  known[target] = 11.0 * (1.0 - squares.sqrt())
  11.0 * (1.0 - squares.sqrt())
}

test "the solver agrees with a plain version" (cells: [(Cell, Cell); 8], degrees: Compass) {
  turbines = on_grid(cells)
  var known = Map<Point, F64>()
  for index, energy in solver_for("{degrees},11,100").yields(turbines) {
    speed = plain_speed(places(turbines), turbines[index].point, F64(degrees), edit known)
    expect energy.is_near(steady_yield(max(speed, 4.0)), 1.0)
  }
}

test "taking away all that isn't upwind changes nothing" (
  cells: [(Cell, Cell); 16],
  degrees: Compass,
) {
  turbines = on_grid(cells)
  steady = solver_for("{degrees},9,100")
  (east, north) = (F64(degrees).to_radians().sin(), F64(degrees).to_radians().cos())
  for index, energy in steady.yields(turbines) {
    target = turbines[index]
    upwind = turbines.filter(
      other => F64(other.point.x - target.point.x) * east
          + F64(other.point.y - target.point.y) * north
        > 1.0
    )
    expect steady.yields([target] + upwind)[0].is_near(energy, 1e-6)
  }
}

test "the yields don't depend on the map's origin, and wakes only cost" (cells: [(Cell, Cell); 6]) {
  winds = mixed_winds()
  turbines = on_grid(cells)
  far = places(turbines).map(p => Point { x: p.x + 32_500_000_000, y: p.y - 9_000_000_000 })
  moved = winds.yields(of_new_model(far))
  for index, energy in winds.yields(turbines) {
    expect energy.is_near(moved[index], 1e-3)
    expect 0.0 <= energy <= winds.free_yield()
  }
}

// Twelve sectors of 30 degrees, of which two meet due west, and then this row.
fn loss_across_sectors(last_row: Str) -> F64 {
  rows = List.filled_by(12, sector => "{sector * 30 + 15},8,8.25\n").join("")
  winds = solver_for(rows + last_row, none)
  winds.free_yield() - winds.yields([turbine_at(0, 0), turbine_at(1500, 0)])[1]
}

test "a row for the calms, or a stray one, opens no gap for a turbine to hide in" {
  expected = loss_across_sectors("15,0,1")
  expect expected > 20.0
  expect loss_across_sectors(each("0,0,1", "16,2,1")).is_near(expected, 1e-6)
}

// Its power in kW is 100 times the speed that reaches it.
fn gauge(rotor_meters: F64, thrust: F64, rise_meters: F64 = 0.0, wind_ratio: F64 = 1.0) -> Design {
  Design { model: model(rotor_meters, "0,0,{thrust}\n20,2000,{thrust}"), rise_meters, wind_ratio }
}

test "a wake that's narrower than a rotor is felt by the share that it covers" {
  // After 200 m, the wake's radius has doubled to 40 m. It covers a quarter of the large rotor.
  pair = [turbine_at(0, 0, gauge(40.0, 0.75)), turbine_at(200, each(0, 39), gauge(160.0, 0.1))]
  expect solver_for("270,8,100")
    .yields(pair)[1]
    .is_near(876.0 * 8.0 * (1.0 - 0.5 / 4.0 / 4.0), 1e-6)
}

test "a wake passes over or under a rotor that's out of its reach" {
  (west, design) = (solver_for("270,8,100"), gauge(100.0, 0.75, each(-150.0, 150.0)))
  expect west.yields([turbine_at(0, 0), turbine_at(500, 0, design)])[1] == west.free_yield(design)
  expect west.yields([turbine_at(0, 0), turbine_at(600, 0, design)])[1] < west.free_yield(design)
}

test "the cut-out goes by the wind that reaches a turbine, at its own height" {
  (storm, tall) = (solver_for("270,19,100"), gauge(100.0, 0.75, wind_ratio: 1.1))
  expect storm.free_yield(tall) == 0.0
  sheltered = storm.yields([turbine_at(0, 0, gauge(100.0, 0.75)), turbine_at(500, 0, tall)])[1]
  expect sheltered.is_near(876.0 * 19.0 * 1.1 * 0.875, 1e-6)
}

type Diameter = Int where 20 <= it <= 110
type Height = Int where 55 <= it <= 250
type Percent = Int where 0 <= it <= 100

// A gauge on a site whose height is 100 m, with a shear of 0.3.
data Mast { cell: (Cell, Cell), diameter: Diameter, height: Height, thrust: Percent }

fn Mast.wind_ratio(self) -> F64 { (F64(@height) / 100.0).pow(0.3) }

fn Mast.turbine(self) -> Turbine {
  design = gauge(F64(@diameter), F64(@thrust) / 100.0, F64(@height - 100), @wind_ratio())
  turbine_at(@cell.0 * 170, @cell.1 * 110, design)
}

fn Mast.plain_speed(self, masts: [Mast], degrees: F64) -> F64 {
  var squares = 0.0
  for source in masts {
    (east, north) = (F64(source.cell.0 - @cell.0) * 170.0, F64(source.cell.1 - @cell.1) * 110.0)
    off_wind = east.atan2(north) - degrees.to_radians()
    behind = east.hypot(north) * off_wind.cos()
    if behind < 1e-6 { continue }

    width = F64(source.diameter) + 0.2 * behind
    gap = (east.hypot(north) * off_wind.sin()).hypot(F64(source.height - @height))
    felt = covered_by_strips(width / 2.0, gap, F64(@diameter) / 2.0)
    loss =
      (1.0 - (1.0 - F64(source.thrust) / 100.0).sqrt()) * (F64(source.diameter) / width).powi(2)
    squares += (loss * felt).powi(2)
  }

  11.0 * @wind_ratio() * max(1.0 - squares.sqrt(), 0.0)
}

test "with any sizes and heights, the solver agrees with a plain version" (
  drawn: [Mast; 10],
  degrees: Compass,
) {
  masts = Map.of(drawn, mast => (mast.cell, mast)).values()
  for index, energy in solver_for("{degrees},11,100").yields(masts.map(mast => mast.turbine())) {
    expect energy.is_near(876.0 * masts[index].plain_speed(masts, F64(degrees)), 1.0)
  }
}
