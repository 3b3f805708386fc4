// Points and polygons on a flat map, in whole millimeters. All the arithmetic is exact, so rounding
// never decides whether a turbine keeps its distance.
part geometry_proofs, inside_proofs, shape_check, shape_proofs

// 100,000 km covers every map grid, including those with a zone number in front of the easting.
pub const max_coordinate = 100_000_000_000

// This is 20 km. With `max_coordinate`, it keeps the products below within 128 bits.
pub const max_distance = 20_000_000

pub type Coordinate = Int where -max_coordinate <= it <= max_coordinate
pub type Distance = Int where 0 <= it <= max_distance

// x runs east and y runs north.
pub data Point { x: Coordinate, y: Coordinate }

// The points whose coordinates are both multiples of this many millimeters. It's at most 10 m.
pub type Grid = Int where 1 <= it <= 10_000

pub const every_point: Grid = 1

pub fn Point.is_on_grid(self, grid: Grid) -> Bool { @x % grid == 0 and @y % grid == 0 }

pub spec fn squared_gap(a: Point, b: Point) -> Int {
  (a.x - b.x) * (a.x - b.x) + (a.y - b.y) * (a.y - b.y)
}

pub fn are_apart(a: Point, b: Point, distance: Distance) -> Bool {
  claim result == (squared_gap(a, b) >= distance * distance)

  dot(a, b, b) >= distance * distance
}

// The dot product of the arrows from `origin` to `a` and to `b`.
fn dot(origin: Point, a: Point, b: Point) -> i128 {
  i128(a.x - origin.x) * (b.x - origin.x) + i128(a.y - origin.y) * (b.y - origin.y)
}

pub data Edge { from: Point, to: Point }

// This is positive if the point is to the left of the edge, and 0 if it's in line with it. Its size
// is the edge's length times the point's distance from that line.
fn Edge.cross(self, point: Point) -> i128 {
  i128(@to.x - @from.x) * (point.y - @from.y) - i128(@to.y - @from.y) * (point.x - @from.x)
}

// Whether the point is at least `distance` from the place that's `part / whole` of the way along
// the edge. Everything is multiplied by `whole`, to stay in whole numbers.
spec fn is_clear_at(edge: Edge, part: Int, whole: Int, point: Point, distance: Int) -> Bool {
  x = whole * (point.x - edge.from.x) - part * (edge.to.x - edge.from.x)
  y = whole * (point.y - edge.from.y) - part * (edge.to.y - edge.from.y)
  x * x + y * y >= whole * whole * distance * distance
}

pub spec fn is_clear_all_along(edge: Edge, point: Point, distance: Int) -> Bool {
  every whole: Int {
    every part in 0..=whole { is_clear_at(edge, part, whole, point, distance) }
  }
}

// Whether no part of the edge is nearer to the point than `distance`.
pub fn Edge.is_clear_of(self, point: Point, distance: Distance) -> Bool {
  claim if result { is_clear_all_along(self, point, distance) }

  proof clear_all_along(self, point, distance)
  if dot(@from, @to, point) <= 0 { return are_apart(point, @from, distance) }
  if dot(@to, @from, point) <= 0 { return are_apart(point, @to, distance) }

  // The nearest part is between the ends. A cross product that's too large to square is settled
  // first, by a length that's at least the edge's.
  cross = @cross(point).abs()
  if cross >= i128(distance) * ((@to.x - @from.x).abs() + (@to.y - @from.y).abs()) { return true }
  cross * cross >= dot(@from, @to, @to) * (distance * distance)
}

data Bounds { west: Coordinate, east: Coordinate, south: Coordinate, north: Coordinate }

fn Bounds.around(edges: [Edge]) -> Bounds {
  claim every edge in edges { holds(result, edge.from) and holds(result, edge.to) }

  far = max_coordinate
  var bounds = Bounds { west: far, east: -far, south: far, north: -far }
  for edge in edges { bounds = bounds.including(edge.from).including(edge.to) }
  bounds
}

fn Bounds.including(self, point: Point) -> Bounds {
  Bounds {
    west: min(@west, point.x),
    east: max(@east, point.x),
    south: min(@south, point.y),
    north: max(@north, point.y),
  }
}

spec fn holds(bounds: Bounds, point: Point) -> Bool {
  bounds.west <= point.x <= bounds.east and bounds.south <= point.y <= bounds.north
}

fn Bounds.is_far_from(self, point: Point, distance: Distance) -> Bool {
  max(@west - point.x, point.x - @east) >= distance
    or max(@south - point.y, point.y - @north) >= distance
}

// A surveyed border has thousands of edges. Each stretch of this many has bounds, so that those far
// from a point can be passed over.
const stretch_size = 32

pub type Polygon { pub readonly edges: List<Edge>, stretches: List<Bounds> }
  claim goes_round_alike(@edges)
  claim @stretches.size == (@edges.size + stretch_size - 1) / stretch_size
  claim every index, edge in @edges {
    holds(@stretches[index / stretch_size], edge.from)
      and holds(@stretches[index / stretch_size], edge.to)
  }

fn stretch_of(edges: [Edge], stretch: Size) -> [Edge] {
  edges[stretch * stretch_size..min((stretch + 1) * stretch_size, edges.size)]
}

// The edge from each corner to the next, and from the last to the first. A repeated corner adds
// none.
pub spec fn border_through(corners: [Point]) -> [Edge] {
  range_list(0, corners.size)
    .map(index => edge_from(corners, index))
    .filter(edge => edge.from != edge.to)
}

spec fn edge_from(corners: [Point], index: Int) -> Edge {
  Edge { from: corners[index], to: corners[if index + 1 == corners.size { 0 } else { index + 1 }] }
}

// The corners may go either way round, and the last may repeat the first.
pub fn Polygon.new(corners: [Point]) -> Polygon {
  claim if succeeds { result.edges == border_through(corners) }

  var edges = List<Edge>()
  for index, from in corners {
    invariant edges
      == range_list(0, index).map(at => edge_from(corners, at)).filter(edge => edge.from != edge.to)

    to = corners[(index + 1) % corners.size]
    if from != to { edges.push(Edge { from, to }) }
  }

  check_shape(edges)
  stretches = List.filled_by(
    edges.size.ceil_div(stretch_size),
    stretch => Bounds.around(stretch_of(edges, stretch)),
  )
  Polygon { edges, stretches }
}

spec fn is_between(value: Int, a: Int, b: Int) -> Bool { min(a, b) <= value <= max(a, b) }

pub spec fn passes_through(edge: Edge, point: Point) -> Bool {
  (from, to) = (edge.from, edge.to)
  is_between(point.x, from.x, to.x)
    and is_between(point.y, from.y, to.y)
    and (from.x - point.x) * (to.y - point.y) == (to.x - point.x) * (from.y - point.y)
}

// Whether an edge that goes north meets the line due east from the point. Its northern end is left
// out, so that a corner on that line is counted once.
spec fn passes_east_of(south: Point, north: Point, point: Point) -> Bool {
  south.y <= point.y < north.y
    and (south.x - point.x) * (north.y - point.y) + (north.x - point.x) * (point.y - south.y) > 0
}

// Over a whole border, these add up to how many times it goes counterclockwise round the point.
pub spec fn winding(edge: Edge, point: Point) -> Int {
  if passes_east_of(edge.from, edge.to, point) { return 1 }
  if passes_east_of(edge.to, edge.from, point) { -1 } else { 0 }
}

// Whether the point is on the border, or the border goes round it.
pub spec fn encloses(border: [Edge], point: Point) -> Bool {
  (any edge in border { passes_through(edge, point) })
    or border.sum(edge => winding(edge, point)) != 0
}

// Whether the point is inside the polygon or on its border.
pub fn Polygon.contains(self, point: Point) -> Bool {
  claim result == encloses(@edges, point)

  var windings = 0
  for stretch, bounds in @stretches {
    spec done = @edges[..min(stretch * stretch_size, @edges.size)]

    invariant windings == done.sum(edge => winding(edge, point))
    invariant every edge in done { not passes_through(edge, point) }

    edges = stretch_of(@edges, stretch)

    // Only the edges that a line due east from the point meets are counted.
    if point.y < bounds.south or point.y > bounds.north or point.x > bounds.east {
      prove every edge in edges {
        winding(edge, point) == 0 and not passes_through(edge, point)
      }

      continue
    }

    spec before = windings
    for index, edge in edges {
      invariant windings == before + edges[..index].sum(each => winding(each, point))
      invariant every each in edges[..index] { not passes_through(each, point) }

      proof read_from_products(edge, point)
      if point.y < min(edge.from.y, edge.to.y) or point.y > max(edge.from.y, edge.to.y) { continue }
      cross = edge.cross(point)
      if cross == 0 and dot(point, edge.from, edge.to) <= 0 { return true }
      if point.y < edge.to.y and cross > 0 { windings += 1 }
      if point.y < edge.from.y and cross < 0 { windings -= 1 }
    }
  }

  windings != 0
}

pub fn Polygon.border_is_clear_of(self, point: Point, distance: Distance) -> Bool {
  claim if result {
    every edge in @edges { is_clear_all_along(edge, point, distance) }
  }

  for stretch, bounds in @stretches {
    edges = stretch_of(@edges, stretch)
    if bounds.is_far_from(point, distance) {
      prove every edge in edges { is_clear_all_along(edge, point, distance) } by {
        clear_of_bounds(bounds, edge, point, distance)
      }
    } else if not edges.all(edge => edge.is_clear_of(point, distance)) {
      return false
    }
  }

  true
}
