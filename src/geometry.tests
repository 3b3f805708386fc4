type Small = Int where -6 <= it <= 6

fn at(x: Coordinate, y: Coordinate) -> Point { Point { x, y } }

// A U that's open to the north, with a notch from x = 2 to 4 that goes down to y = 2.
fn u_corners() -> List<Point> {
  [at(0, 0), at(6, 0), at(6, 6), at(4, 6), at(4, 2), at(2, 2), at(2, 6), at(0, 6)]
}

test "exactly the distance is far enough" {
  expect are_apart(at(0, 0), at(300, 400), 500)
  expect not are_apart(at(0, 0), at(300, 399), 500)
}

test "the middle of an edge counts, and so do its ends" {
  edge = Edge { from: at(0, 0), to: at(800, 600) }
  expect edge.is_clear_of(at(370, 340), 50) and not edge.is_clear_of(at(370, 340), 51)
  expect edge.is_clear_of(at(-30, -40), 50) and not edge.is_clear_of(at(-30, -40), 51)
  expect edge.is_clear_of(at(850, 600), 50) and not edge.is_clear_of(at(850, 600), 51)
}

test "the longest edge is still measured to the millimeter" {
  far = max_coordinate
  edge = Edge { from: at(-far, -far), to: at(far, far) }
  expect edge.is_clear_of(at(-far, far), max_distance)
  expect edge.is_clear_of(at(0, 28_284_272), max_distance)
  expect not edge.is_clear_of(at(0, 28_284_271), max_distance)
}

test "an edge is clear if the nearest point on it is" (xs: [Small; 3], ys: [Small; 3]) {
  distance = each(0, 1, 2, 5)
  (run, rise) = (F64(xs[1] - xs[0]), F64(ys[1] - ys[0]))
  (x, y) = (F64(xs[2] - xs[0]), F64(ys[2] - ys[0]))
  part = ((x * run + y * rise) / max(run * run + rise * rise, 1.0)).clamp(0.0, 1.0)
  gap = (x - part * run).hypot(y - part * rise)

  edge = Edge { from: at(xs[0], ys[0]), to: at(xs[1], ys[1]) }
  expect edge.is_clear_of(at(xs[2], ys[2]), distance) == (gap > F64(distance) - 1e-9)
}

test "a polygon contains its inside and its border, whichever way it's drawn" {
  corners = each(u_corners(), u_corners().reversed(), u_corners() + [at(0, 0)])
  polygon = Polygon(corners)
  for x in -1..=7 {
    for y in -1..=7 {
      is_in_u = 0 <= x <= 6 and 0 <= y <= 6 and not (x == 3 and y > 2)
      expect polygon.contains(at(x, y)) == is_in_u
    }
  }
}

test "a diamond contains the points that are within its reach" {
  diamond = Polygon([at(4, 0), at(0, 4), at(-4, 0), at(0, -4)])
  for x in -5..=5 {
    for y in -5..=5 {
      expect diamond.contains(at(x, y)) == (x.abs() + y.abs() <= 4)
    }
  }
}

test "a polygon that's traced twice still has an inside" {
  expect Polygon(u_corners() + u_corners()).contains(at(1, 1))
}

test "a shape that's flat or twisted is refused" {
  expect Polygon([]) fails :no_area
  expect Polygon([at(0, 0), at(1, 1), at(3, 3)]) fails :no_area
  expect Polygon([at(0, 0), at(4, 4), at(4, 0), at(0, 4)]) fails :crosses_itself
}

test "a border with many stretches is the same shape as one with few" {
  // The same U, a hundred times as large, with each edge cut in a hundred.
  var corners = List<Point>()
  for edge in Polygon(u_corners()).edges {
    for step in 0..100 {
      corners.push(
        at(
          edge.from.x * (100 - step) + edge.to.x * step,
          edge.from.y * (100 - step) + edge.to.y * step,
        )
      )
    }
  }

  (fine, coarse) =
    (Polygon(corners), Polygon(u_corners().map(corner => at(corner.x * 100, corner.y * 100))))
  for x in -50..=650 by 10 {
    for y in -50..=650 by 10 {
      point = at(x, y)
      expect fine.contains(point) == coarse.contains(point)
      expect fine.border_is_clear_of(point, 30)
        == coarse.edges.all(edge => edge.is_clear_of(point, 30))
    }
  }
}
