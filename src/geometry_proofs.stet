part of geometry

// Why `Edge.is_clear_of` is right about every place along an edge. Here the edge goes from the
// origin to (run, rise), and the point is at (x, y).

spec fn norm(x: Int, y: Int) -> Int { x * x + y * y }

// A point that's behind the start of the edge only gets further from it as the edge goes on.
proof fn clear_behind(x: Int, y: Int, run: Int, rise: Int, part: Int, whole: Int, distance: Int) {
  require part >= 0, whole >= 0, x * run + y * rise <= 0, norm(x, y) >= distance * distance
  claim norm(whole * x - part * run, whole * y - part * rise) >= whole * whole * distance * distance
}

// No place on a line is nearer to a point than the foot of its perpendicular.
proof fn clear_beside(x: Int, y: Int, run: Int, rise: Int, part: Int, whole: Int, distance: Int) {
  require norm(run, rise) > 0
  require (run * y - rise * x) * (run * y - rise * x) >= norm(run, rise) * (distance * distance)
  claim norm(whole * x - part * run, whole * y - part * rise) >= whole * whole * distance * distance

  cross = run * y - rise * x
  gap = norm(whole * x - part * run, whole * y - part * rise)
  along = whole * (x * run + y * rise) - part * norm(run, rise)
  prove norm(run, rise) * gap == whole * whole * (cross * cross) + along * along
  prove along * along >= 0
  multiply(whole * whole, cross * cross, norm(run, rise) * (distance * distance))
}

// An edge is no longer than its run and its rise together.
proof fn shortcut_is_safe(cross: Int, run: Int, rise: Int, distance: Int) {
  require distance >= 0, cross >= distance * (run.abs() + rise.abs())
  claim cross * cross >= norm(run, rise) * (distance * distance)

  length = run.abs() + rise.abs()
  prove length * length >= norm(run, rise)
  multiply(cross, cross, distance * length)
}

proof fn multiply(factor: Int, a: Int, b: Int) {
  require factor >= 0, a >= b
  claim factor * a >= factor * b
}

spec fn is_clear_by_cases(x: Int, y: Int, run: Int, rise: Int, distance: Int) -> Bool {
  cross = (run * y - rise * x).abs()
  if x * run + y * rise <= 0 { return norm(x, y) >= distance * distance }
  if (x - run) * -run + (y - rise) * -rise <= 0 {
    return norm(x - run, y - rise) >= distance * distance
  }

  cross >= distance * (run.abs() + rise.abs())
    or cross * cross >= norm(run, rise) * (distance * distance)
}

proof fn clear_at(x: Int, y: Int, run: Int, rise: Int, part: Int, whole: Int, distance: Int) {
  require 0 <= part <= whole, distance >= 0, is_clear_by_cases(x, y, run, rise, distance)
  claim norm(whole * x - part * run, whole * y - part * rise) >= whole * whole * distance * distance

  if x * run + y * rise <= 0 {
    // The start is the nearest place.
    clear_behind(x, y, run, rise, part, whole, distance)
  } else if (x - run) * -run + (y - rise) * -rise <= 0 {
    // The end is the nearest place, so look at the edge backward.
    clear_behind(x - run, y - rise, -run, -rise, whole - part, whole, distance)
  } else {
    cross = (run * y - rise * x).abs()
    if cross >= distance * (run.abs() + rise.abs()) { shortcut_is_safe(cross, run, rise, distance) }
    clear_beside(x, y, run, rise, part, whole, distance)
  }
}

proof fn clear_all_along(edge: Edge, point: Point, distance: Int) {
  require distance >= 0
  claim if is_clear_by_cases(
    point.x - edge.from.x,
    point.y - edge.from.y,
    edge.to.x - edge.from.x,
    edge.to.y - edge.from.y,
    distance,
  ) {
    is_clear_all_along(edge, point, distance)
  }

  (x, y) = (point.x - edge.from.x, point.y - edge.from.y)
  (run, rise) = (edge.to.x - edge.from.x, edge.to.y - edge.from.y)
  if is_clear_by_cases(x, y, run, rise, distance) {
    prove every whole: Int {
      every part in 0..=whole { is_clear_at(edge, part, whole, point, distance) }
    } by {
      clear_at(x, y, run, rise, part, whole, distance)
    }
  }
}

// An edge stays within any bounds that hold its ends.
proof fn clear_of_bounds(bounds: Bounds, edge: Edge, point: Point, distance: Distance) {
  require holds(bounds, edge.from), holds(bounds, edge.to), bounds.is_far_from(point, distance)
  claim is_clear_all_along(edge, point, distance)

  prove every whole: Int {
    every part in 0..=whole { is_clear_at(edge, part, whole, point, distance) }
  } by {
    clear_on_one_axis(point.x - edge.from.x, edge.to.x - edge.from.x, part, whole, distance)
    clear_on_one_axis(point.y - edge.from.y, edge.to.y - edge.from.y, part, whole, distance)
  }
}

proof fn clear_on_one_axis(x: Int, run: Int, part: Int, whole: Int, distance: Int) {
  require 0 <= part <= whole, distance >= 0
  claim (whole * x - part * run) * (whole * x - part * run) >= 0
  claim if min(x, x - run) >= distance or max(x, x - run) <= -distance {
    (whole * x - part * run) * (whole * x - part * run) >= whole * whole * distance * distance
  }

  gap = whole * x - part * run
  if min(x, x - run) >= distance {
    square(gap, whole * distance)
  } else if max(x, x - run) <= -distance {
    square(-gap, whole * distance)
  }
}

proof fn square(a: Int, b: Int) {
  require a >= b >= 0
  claim a * a >= b * b
}

// Why its two products tell it all about an edge.
proof fn read_from_products(edge: Edge, point: Point) {
  claim passes_through(edge, point)
    == (edge.cross(point) == 0 and dot(point, edge.from, edge.to) <= 0)
  claim passes_east_of(edge.from, edge.to, point)
    == (edge.from.y <= point.y < edge.to.y and edge.cross(point) > 0)
  claim passes_east_of(edge.to, edge.from, point)
    == (edge.to.y <= point.y < edge.from.y and edge.cross(point) < 0)
}
