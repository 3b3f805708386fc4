import ./samples { at, mixed_site, open_land, rectangle, shape, turbine_at }
import ./site { Neighbor, Site }

fn fitted(site: Site, count: Int) -> Int {
  fit(Layout(site), Survey(site), count, Tuning { effort: 1 }).size()
}

test "it stops at the count, which includes the existing turbine" {
  count = each(1, 2, 12)
  expect fitted(mixed_site(), count) == count
}

test "a row fits with nothing to spare" {
  expect fitted(open_land(rectangle(0, 0, 2000, 1), 500), 99) == 5
  expect fitted(open_land(shape([at(0, 0), at(1600, 1200), at(800, 601)]), 500), 99) == 5
}

test "a square grid fits with nothing to spare" {
  expect fitted(open_land(rectangle(0, 0, 1000, 1000), 500), 99) == 9
}

test "land on both sides of a wetland is used" {
  site = Site {
    ..open_land(rectangle(0, 0, 3000, 10), 500),
    wetlands: [rectangle(1, -5, 2999, 15)],
  }

  expect fitted(site, 99) == 2
}

test "the gap between two of a neighbor's turbines is used" {
  ridge = Neighbor { name: "Ridge", turbines: [turbine_at(-100, 0), turbine_at(1401, 0)] }
  expect fitted(Site { ..open_land(rectangle(0, 0, 1300, 1), 500), neighbors: [ridge] }, 99) == 2
}

test "no turbine fits where there's no land" {
  expect fitted(Site { ..mixed_site(), wetlands: [rectangle(0, 0, 2000, 2000)] }, 5) == 1
}

test "asking for as many as were found succeeds" {
  most = fitted(mixed_site(), 99)
  expect 20 < most < 99 and fitted(mixed_site(), most) == most
}

// The widest spacings at which this many points fit in a square of 1000 m, rounded down. These are
// the proved optima for packing circles in a square.
test "it comes within 2% of the best possible packing" {
  (count, widest) = each((5, 707), (6, 600), (7, 535), (10, 421), (11, 398), (13, 366))
  expect fitted(open_land(rectangle(0, 0, 1000, 1000), widest * 98 / 100), count) == count
  expect fitted(open_land(rectangle(0, 0, 1000, 1000), widest + 1), count) < count
}

test "on a grid, a row is only as tight as the grid allows" {
  row = open_land(rectangle(-790, 0, 790, 1), 395)
  expect fitted(Site { ..row, grid: each(1000, 5000) }, 99) == 5
  expect fitted(Site { ..row, grid: 10_000 }, 99) == 4
}

test "no turbine fits on land that lies between the grid's lines" {
  expect fitted(Site { ..open_land(rectangle(1, 1, 9, 2000), 400), grid: 10_000 }, 1) == 0
}

test "on a grid, it comes within 4% of the best possible packing" {
  (count, widest) = each((5, 707), (6, 600), (7, 535), (10, 421), (11, 398), (13, 366))
  site = open_land(rectangle(0, 0, 1000, 1000), widest * 96 / 100)
  expect fitted(Site { ..site, grid: each(1000, 10_000) }, count) == count
}
