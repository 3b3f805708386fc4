part of geometry

// `encloses` is a count, and a wrong count could be proved as well as a right one. These show that
// it means what a person would by "inside", for any corners at all.

// Nothing beyond all of the corners, in any of the four directions, is inside.
pub proof fn far_ground_is_outside(corners: [Point], point: Point) {
  require (every corner in corners { point.x < corner.x })
    or (every corner in corners { point.x > corner.x })
    or (every corner in corners { point.y < corner.y })
    or (every corner in corners { point.y > corner.y })
  claim not encloses(border_through(corners), point)

  border = border_through(corners)
  prove every edge in border { corners.has(edge.from) and corners.has(edge.to) }
  prove every edge in border { not passes_through(edge, point) }
  if every corner in corners { point.x < corner.x } {
    prove every edge in border {
      winding(edge, point) == Int(edge.to.y > point.y) - Int(edge.from.y > point.y)
    }

    cancels_round(corners, corner => Int(corner.y > point.y))
  } else {
    prove every edge in border { winding(edge, point) == 0 }
  }
}

// No straight walk leads in or out without meeting the border. So nobody can walk from far away to
// a point that's inside, by any number of them.
pub proof fn only_the_border_divides(corners: [Point], walk: Edge) {
  require every edge in border_through(corners) { not meet(edge, walk) }
  claim encloses(border_through(corners), walk.from) == encloses(border_through(corners), walk.to)

  border = border_through(corners)
  prove every edge in border {
    not passes_through(edge, walk.from)
      and not passes_through(edge, walk.to)
      and winding(edge, walk.from) - winding(edge, walk.to)
        == swept(walk, edge.to) - swept(walk, edge.from)
  } by {
    change_along(edge, walk)
  }

  cancels_round(corners, corner => swept(walk, corner))
  sum_same(
    border,
    edge => winding(edge, walk.from) - winding(edge, walk.to),
    edge => swept(walk, edge.to) - swept(walk, edge.from),
  )
}

// A rectangle holds just what it should, so the count isn't 0 everywhere.
pub proof fn rectangle_is_filled(low: Point, high: Point, point: Point) {
  require low.x < high.x, low.y < high.y
  claim encloses(
    border_through([low, Point { x: high.x, y: low.y }, high, Point { x: low.x, y: high.y }]),
    point,
  ) == (low.x <= point.x <= high.x and low.y <= point.y <= high.y)

  (b, d) = (Point { x: high.x, y: low.y }, Point { x: low.x, y: high.y })
  (south, east) = (Edge { from: low, to: b }, Edge { from: b, to: high })
  (north, west) = (Edge { from: high, to: d }, Edge { from: d, to: low })
  prove range_list(0, 4) == [0, 1, 2, 3]
  prove border_through([low, b, high, d]) == [south, east, north, west]
  prove [south, east, north, west].sum(edge => winding(edge, point))
    == winding(east, point) + winding(west, point)
}

// Whether two edges have any place in common.
pub spec fn meet(a: Edge, b: Edge) -> Bool {
  is_between(0, side(a, b.from), side(a, b.to))
    and is_between(0, side(b, a.from), side(b, a.to))
    and overlap(a.from.x, a.to.x, b.from.x, b.to.x)
    and overlap(a.from.y, a.to.y, b.from.y, b.to.y)
}

spec fn side(edge: Edge, point: Point) -> Int {
  (edge.from.x - point.x) * (edge.to.y - point.y) - (edge.to.x - point.x) * (edge.from.y - point.y)
}

spec fn overlap(a: Int, b: Int, c: Int, d: Int) -> Bool {
  max(a, b) >= min(c, d) and max(c, d) >= min(a, b)
}

// Whether the line due east from the walker passes over this corner, and which way.
spec fn swept(walk: Edge, corner: Point) -> Int {
  if walk.from.y < corner.y <= walk.to.y and side(walk, corner) < 0 { return 1 }
  if walk.to.y < corner.y <= walk.from.y and side(walk, corner) > 0 { -1 } else { 0 }
}

// What an edge adds to the count only changes as that line passes one of its ends.
proof fn change_along(edge: Edge, walk: Edge) {
  require not meet(edge, walk)
  claim not passes_through(edge, walk.from) and not passes_through(edge, walk.to)
  claim winding(edge, walk.from) - winding(edge, walk.to)
    == swept(walk, edge.to) - swept(walk, edge.from)

  (a, b, p, q) = (edge.from, edge.to, walk.from, walk.to)
  (sp, sq, sa, sb) = (side(edge, p), side(edge, q), side(walk, a), side(walk, b))
  side_tells(edge, p)
  side_tells(edge, q)
  side_tells(walk, a)
  side_tells(walk, b)

  // Each of these is an identity in the four points, and limits how the signs can combine.
  balance(sp, q.y - a.y, sq, a.y - p.y, sa, b.y - a.y)
  balance(sp, q.y - b.y, sq, b.y - p.y, sb, b.y - a.y)
  balance(sa, b.y - p.y, sb, p.y - a.y, sp, q.y - p.y)
  balance(sa, b.y - q.y, sb, q.y - a.y, sq, q.y - p.y)
}

proof fn side_tells(edge: Edge, point: Point) {
  claim winding(edge, point) == winding_by(edge, point, side(edge, point))
  claim if passes_through(edge, point) { side(edge, point) == 0 }
  claim fits_side(edge, point, side(edge, point))
}

spec fn winding_by(edge: Edge, point: Point, side: Int) -> Int {
  if edge.from.y <= point.y < edge.to.y and side > 0 { return 1 }
  if edge.to.y <= point.y < edge.from.y and side < 0 { -1 } else { 0 }
}

// A point that's level with an edge, and west or east of both its ends, is on that side of it.
spec fn fits_side(edge: Edge, point: Point, side: Int) -> Bool {
  rise = (edge.to.y - edge.from.y).sign()
  not is_between(point.y, edge.from.y, edge.to.y)
    or ((point.x >= min(edge.from.x, edge.to.x) or side.sign() == rise)
      and (point.x <= max(edge.from.x, edge.to.x) or side.sign() == -rise))
}

spec fn is_positive(a: Int, b: Int) -> Bool { (a > 0 and b > 0) or (a < 0 and b < 0) }

// Of three products that add up to 0, one is positive just if another is negative.
spec fn balanced(a: Int, b: Int, c: Int, d: Int, e: Int, f: Int) -> Bool {
  (is_positive(a, b) or is_positive(c, d) or is_positive(e, f))
    == (is_positive(-a, b) or is_positive(-c, d) or is_positive(-e, f))
}

proof fn balance(a: Int, b: Int, c: Int, d: Int, e: Int, f: Int) {
  require a * b + c * d + e * f == 0
  claim balanced(a, b, c, d, e, f)
}

proof fn product_sign(a: Int, b: Int) {
  claim (a * b > 0) == is_positive(a, b) and (a * b < 0) == is_positive(-a, b)
}

// Each corner ends one edge and starts the next.
proof fn cancels_round(corners: [Point], f: fn(Point) -> Int) {
  claim border_through(corners).sum(edge => f(edge.to) - f(edge.from)) == 0

  if corners.size > 0 { cancels_up_to(corners, corners.size, f) }
}

proof fn cancels_up_to(corners: [Point], count: Int, f: fn(Point) -> Int) {
  require 0 <= count <= corners.size, corners.size > 0
  claim range_list(0, count)
      .map(index => edge_from(corners, index))
      .filter(edge => edge.from != edge.to)
      .sum(edge => f(edge.to) - f(edge.from))
    == f(corners[if count == corners.size { 0 } else { count }]) - f(corners[0])
  decreases count

  if count > 0 { cancels_up_to(corners, count - 1, f) }
}
