import ./samples {
  at, mixed_site, mixed_winds, model, open_land, rectangle, solver_for, turbine_at,
}
import ./site { Neighbor, Site }
import ./geometry { Point }
import ./turbine { Design }

fn improved(site: Site, points: [Point], winds: Solver, seed: Int = 1) -> Layout {
  start = Layout(site).with_added(points) else panic("the start keeps the rules")
  improve(start, Survey(site), winds, Tuning { effort: 1, seed })
}

test "a row along the wind is moved until nothing is lost" {
  west = solver_for("270,8,100")
  row = List.filled_by(5, index => at(index * 400, 500))
  layout = improved(open_land(rectangle(0, 0, 1600, 1000), 400), row, west)
  expect layout.total_yield(west).is_near(5.0 * west.free_yield(), 5.0)
}

test "where wakes can't be dodged, the turbines go to the far ends" {
  strip = open_land(rectangle(0, 0, 3000, 2), 400)
  layout = improved(strip, [at(1000, 1), at(1400, 1)], solver_for("270,8,100"))
  expect (layout.added[0].x - layout.added[1].x).abs() > 2_990_000
}

test "a new turbine keeps its wake off an existing one" {
  west = solver_for("270,8,100")
  site = Site { ..open_land(rectangle(0, 0, 500, 400), 400), existing: [turbine_at(900, 100)] }
  layout = improved(site, [at(500, 100)], west)
  expect layout.turbines()[0] == turbine_at(900, 100)
  expect west.yields(layout.turbines())[0].is_near(west.free_yield(), 1.0)
}

// Of three wakes that cross the site, one is wide and one passes overhead. That leaves one lane.
test "a new turbine finds the lane that a neighbor's real wakes leave clear" {
  (west, rows) = (solver_for("270,8,100"), "3,0,0.8\n25,2000,0.8")
  turbines = [
    turbine_at(-500, 200, Design { model: model(300.0, rows) }),
    turbine_at(-500, 520, Design { rise_meters: 200.0 }),
    turbine_at(-500, 660, Design { model: model(40.0, rows) }),
  ]
  site = Site {
    ..open_land(rectangle(0, 0, 10, 700), 400),
    neighbors: [Neighbor { name: "Ridge", turbines }],
  }

  layout = improved(site, [at(0, 0)], west)
  expect layout.total_yield(west).is_near(west.free_yield(), 1.0)
  expect 440_000 < layout.added[0].y < 550_000
}

test "no spot on a 50 m grid is much better for any one turbine" {
  winds = solver_for("270,8,60\n0,10,40\n", 15.0)
  layout = improved(mixed_site(), List.filled_by(5, index => at(100 + index * 400, 1000)), winds)
  found = layout.total_yield(winds)
  for index in 0..5 {
    for cell in 0..1600 {
      var moved = copy layout
      if moved.move(index, at(cell % 40 * 50, cell / 40 * 50)) {
        expect moved.total_yield(winds) < found * 1.001
      }
    }
  }
}

test "a seed repeats its layout" {
  start = [at(100, 1000), at(500, 1000)]
  first = improved(mixed_site(), start, mixed_winds(), 7)
  expect improved(mixed_site(), start, mixed_winds(), 7).added == first.added
  expect improved(mixed_site(), start, mixed_winds(), 8).added != first.added
}

test "on a grid too, a row along the wind is moved until nothing is lost" {
  (west, site) = (solver_for("270,8,100"), open_land(rectangle(0, 0, 1600, 1000), 400))
  row = List.filled_by(5, index => at(index * 400, 500))
  layout = improved(Site { ..site, grid: 10_000 }, row, west)
  expect layout.total_yield(west).is_near(5.0 * west.free_yield(), 5.0)
}
