// Turbines that may be too close together, filed by the square that they stand in so that a
// turbine's neighbors are quick to find.
import ./geometry { Distance, Point, are_apart }
import ./vector { Vector }

// Aiming a little wide gets the turbines all the way apart, and not just ever closer to it.
const aim = 1.001

pub type Crowd { spacing: Distance, squares: Map<(Int, Int), List<Point>> = Map() }

pub fn Crowd.new(spacing: Distance, points: [Point]) -> Crowd {
  var crowd = Crowd { spacing }
  for point in points { crowd.add(point) }
  crowd
}

// Nothing further away than this is a neighbor. A square is twice as wide, so four hold them all.
fn Crowd.reach(self) -> Int { @spacing + @spacing / 100 + 1 }

fn Crowd.square(self, x: Int, y: Int) -> (Int, Int) {
  (x.floor_div(2 * @reach()), y.floor_div(2 * @reach()))
}

pub fn Crowd.add(edit self, point: Point) {
  square = @square(point.x, point.y)
  @squares.get_or_insert(square, []).push(point)
}

pub fn Crowd.remove(edit self, point: Point) {
  square = @square(point.x, point.y)
  edit points = @squares.get(square) else panic("the point was added")
  _ = points.swap_remove(points.find(point) else panic("the point was added"))
}

fn Crowd.each_neighbor(self, point: Point, visit: fn(Point)) {
  (west, south) = @square(point.x - @reach(), point.y - @reach())
  for square in [(west, south), (west + 1, south), (west, south + 1), (west + 1, south + 1)] {
    for other in @squares.get(square) else continue { visit(other) }
  }
}

// How badly another turbine at this point would crowd these.
pub fn Crowd.pressure(self, point: Point) -> F64 {
  var total = 0.0
  @each_neighbor(point, other => {
    overlap = 1.0 - (Vector.of(other) - Vector.of(point)).length() / (F64(@spacing) * aim)
    if overlap > 0.0 { total += overlap * overlap }
  })

  total
}

// Whether this member of the crowd is too close to any other.
pub fn Crowd.is_cramped(self, member: Point) -> Bool {
  var too_close = 0
  @each_neighbor(member, other => too_close += Int(not are_apart(member, other, @spacing)))
  too_close > 1  // It's its own neighbor.
}
