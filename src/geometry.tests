import math { tau }

type Small = Int where -6 <= it <= 6

fn at(x: Coordinate, y: Coordinate) -> Point { Point { x, y } }

// A U that's open to the north, with a notch from x = 2 to 4 that goes down to y = 2.
fn u_corners() -> List<Point> {
  [at(0, 0), at(6, 0), at(6, 6), at(4, 6), at(4, 2), at(2, 2), at(2, 6), at(0, 6)]
}

test "exactly the distance is far enough" {
  expect are_apart(at(0, 0), at(300, 400), 500)
  expect not are_apart(at(0, 0), at(300, 399), 500)
}

test "the middle of an edge counts, and so do its ends" {
  edge = Edge { from: at(0, 0), to: at(800, 600) }
  expect edge.is_clear_of(at(370, 340), 50) and not edge.is_clear_of(at(370, 340), 51)
  expect edge.is_clear_of(at(-30, -40), 50) and not edge.is_clear_of(at(-30, -40), 51)
  expect edge.is_clear_of(at(850, 600), 50) and not edge.is_clear_of(at(850, 600), 51)
}

test "the longest edge is still measured to the millimeter" {
  far = max_coordinate
  edge = Edge { from: at(-far, -far), to: at(far, far) }
  expect edge.is_clear_of(at(-far, far), max_distance)
  expect edge.is_clear_of(at(0, 28_284_272), max_distance)
  expect not edge.is_clear_of(at(0, 28_284_271), max_distance)
}

test "an edge is clear if the nearest point on it is" (xs: [Small; 3], ys: [Small; 3]) {
  distance = each(0, 1, 2, 5)
  (run, rise) = (F64(xs[1] - xs[0]), F64(ys[1] - ys[0]))
  (x, y) = (F64(xs[2] - xs[0]), F64(ys[2] - ys[0]))
  part = ((x * run + y * rise) / max(run * run + rise * rise, 1.0)).clamp(0.0, 1.0)
  gap = (x - part * run).hypot(y - part * rise)

  edge = Edge { from: at(xs[0], ys[0]), to: at(xs[1], ys[1]) }
  expect edge.is_clear_of(at(xs[2], ys[2]), distance) == (gap > F64(distance) - 1e-9)
}

test "a polygon contains its inside and its border, whichever way it's drawn" {
  corners = each(u_corners(), u_corners().reversed(), u_corners() + [at(0, 0)])
  polygon = Polygon(corners)
  for x in -1..=7 {
    for y in -1..=7 {
      is_in_u = 0 <= x <= 6 and 0 <= y <= 6 and not (x == 3 and y > 2)
      expect polygon.contains(at(x, y)) == is_in_u
    }
  }
}

test "a diamond contains the points that are within its reach" {
  diamond = Polygon([at(4, 0), at(0, 4), at(-4, 0), at(0, -4)])
  for x in -5..=5 {
    for y in -5..=5 {
      expect diamond.contains(at(x, y)) == (x.abs() + y.abs() <= 4)
    }
  }
}

test "a polygon that's traced twice still has an inside" {
  expect Polygon(u_corners() + u_corners()).contains(at(1, 1))
}

test "a shape that's flat or twisted is refused" {
  expect Polygon([]) fails :no_area
  expect Polygon([at(0, 0), at(1, 1), at(3, 3)]) fails :no_area
  expect Polygon([at(0, 0), at(4, 4), at(4, 0), at(0, 4)]) fails :crosses_itself
}

test "a shape that crosses itself at a corner, or only goes out and back, is refused" {
  expect Polygon([at(0, 0), at(5, 5), at(10, 10), at(10, 0), at(0, 10)]) fails :crosses_itself
  expect Polygon([
    at(0, 0),
    at(5, 5),
    at(10, 10),
    at(10, 0),
    at(5, 5),
    at(0, 10),
  ]) fails :crosses_itself
  expect Polygon([at(0, 0), at(10, 0), at(10, 10), at(10, 0)]) fails :no_area
  expect Polygon(u_corners() + [at(0, 0)] + u_corners().reversed()) fails :no_area
}

test "a parcel is left out by going round it the other way, and the same way is refused" {
  scale = each(1, -1, max_coordinate / 30)
  outside = [(0, 0), (30, 0), (30, 30), (0, 30), (0, 0)].map(((x, y)) => at(x * scale, y * scale))
  parcel = [(5, 7), (25, 7), (25, 25), (5, 25), (5, 7)].map(((x, y)) => at(x * scale, y * scale))
  expect Polygon(outside + parcel) fails :crosses_itself

  land = Polygon(outside + parcel.reversed())
  expect not land.has_bare_line()
  for x in 0..=30 {
    for y in 0..=30 {
      expect land.contains(at(x * scale, y * scale)) == not (5 < x < 25 and 7 < y < 25)
    }
  }
}

test "a spike is a bare line if it points out of the shape, whichever way it runs" {
  (east, north) = (each(-1..2), each(-1..2))
  corner = at(10, 10)
  spike = [corner, at(10 + east, 10 + north), corner]
  polygon = Polygon([at(0, 0), at(10, 0)] + spike + [at(0, 10)])
  expect polygon.has_bare_line() == (east > 0 or north > 0)
}

test "a twist of one millimeter is found in the widest shape" {
  far = max_coordinate
  square = [at(-far, -far), at(far, -far), at(far, far - 1), at(far - 1, far - 1)]
  expect Polygon(square + [at(far - 1, far), at(far - 2, far), at(far - 1, far - 1)]) succeeds
  expect Polygon(
    square + [at(far - 2, far), at(far - 1, far), at(far - 1, far - 1)]
  ) fails :crosses_itself
}

// How many times the border goes round a spot, by adding up the angles that are seen from there.
// It's none on the border.
fn laps_by_angles(corners: [Point], x: Int, y: Int) -> Int? {
  var angle = 0.0
  for index, from in corners {
    to = corners[(index + 1) % corners.size]
    (ax, ay, bx, by) = (from.x - x, from.y - y, to.x - x, to.y - y)
    (sine, cosine) = (ax * by - ay * bx, ax * bx + ay * by)
    if sine == 0 and cosine <= 0 { return none }
    angle += F64(sine).atan2(F64(cosine))
  }

  (angle / tau).round().to_int() else panic("the angles are finite")
}

// Whether the lines from a to b and from c to d meet in one place, short of all four ends.
fn meet_midway(a: Point, b: Point, c: Point, d: Point) -> Bool {
  whole = F64((b.x - a.x) * (d.y - c.y) - (b.y - a.y) * (d.x - c.x))
  first = F64((c.x - a.x) * (d.y - c.y) - (c.y - a.y) * (d.x - c.x)) / whole
  second = F64((c.x - a.x) * (b.y - a.y) - (c.y - a.y) * (b.x - a.x)) / whole
  0.0 < first < 1.0 and 0.0 < second < 1.0
}

// The corners are on a grid whose squares are 3 wide, so every piece of ground has a whole point
// in it.
fn expect_as_angles_say(cells: [Int], width: Int) {
  corners = cells.map(cell => at(cell % width * 3, cell / width * 3))
  closed = corners + corners.first_items(1)
  for i in 0..corners.size {
    for j in 0..i {
      if meet_midway(closed[i], closed[i + 1], closed[j], closed[j + 1]) {
        expect Polygon(corners) fails :crosses_itself
        return
      }
    }
  }

  reach = 3 * width - 2
  points = List.filled_by(reach * reach, index => at(index % reach, index / reach))
  laps = points.map(point => laps_by_angles(corners, point.x, point.y))
  match Set.of(laps.filter(count => (count else 0) != 0)).size {
    0 => expect Polygon(corners) fails :no_area
    1 => {
      polygon = Polygon(corners)
      expect points.map(point => polygon.contains(point)) == laps.map(count => count != 0)
    }
    else => expect Polygon(corners) fails :crosses_itself
  }
}

test "every shape of five corners on a small grid is judged as its angles say" {
  set_time_limit(120s)
  for first in [0, 1, 4] {  // These are a corner of the grid, a side and the middle.
    for rest in 0..9.pow(4) {
      expect_as_angles_say([first, rest % 9, rest / 9 % 9, rest / 81 % 9, rest / 729], 3)
    }
  }
}

type Heading = Int where 0 <= it < 8

// A walk between neighboring cells meets itself often, and mostly at a corner or along an edge.
test "a long walk on a small grid is judged as its angles say" (steps: [Heading; 16]) {
  var cells: List<Int> = [5]
  for step in steps {
    (east, north) = [(1, 0), (1, 1), (0, 1), (-1, 1), (-1, 0), (-1, -1), (0, -1), (1, -1)][step]
    last = cells[cells.size - 1]
    cells.push((last % 4 + east).clamp(0, 3) + (last / 4 + north).clamp(0, 3) * 4)
    expect_as_angles_say(cells, 4)
  }
}

test "a border with many stretches is the same shape as one with few" {
  // The same U, a hundred times as large, with each edge cut in a hundred.
  var corners = List<Point>()
  for edge in Polygon(u_corners()).edges {
    for step in 0..100 {
      corners.push(
        at(
          edge.from.x * (100 - step) + edge.to.x * step,
          edge.from.y * (100 - step) + edge.to.y * step,
        )
      )
    }
  }

  (fine, coarse) =
    (Polygon(corners), Polygon(u_corners().map(corner => at(corner.x * 100, corner.y * 100))))
  for x in -50..=650 by 10 {
    for y in -50..=650 by 10 {
      point = at(x, y)
      expect fine.contains(point) == coarse.contains(point)
      expect fine.border_is_clear_of(point, 30)
        == coarse.edges.all(edge => edge.is_clear_of(point, 30))
    }
  }
}
