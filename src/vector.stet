// Places and directions on the map in floats, and the points of a grid that are nearest to them.
import ./geometry { Coordinate, Grid, Point, max_coordinate }

// In millimeters.
pub data Vector { x: F64, y: F64 }

pub Vector is vector

pub fn Vector.of(point: Point) -> Vector { Vector { x: F64(point.x), y: F64(point.y) } }

pub fn Vector.toward(angle: F64) -> Vector { Vector { x: angle.cos(), y: angle.sin() } }

pub fn Vector.dot(self, other: Vector) -> F64 { @x * other.x + @y * other.y }

pub fn Vector.length(self) -> F64 { @dot(self).sqrt() }

pub fn Vector.turned_left(self) -> Vector { Vector { x: -@y, y: @x } }

// The grid's nearest point, or none if it's off the map.
pub fn Vector.point(self, grid: Grid) -> Point? {
  step = F64(grid)
  x: Coordinate = try ((@x / step).round() * step).to_int(-max_coordinate, max_coordinate)
  y: Coordinate = try ((@y / step).round() * step).to_int(-max_coordinate, max_coordinate)
  Point { x, y }
}

// The grid's nearest point, and those up to `steps` from it each way.
pub fn Vector.points_around(self, grid: Grid, steps: Int) -> List<Point> {
  var points = List<Point>()
  for east in -steps..=steps {
    for north in -steps..=steps {
      offset = Vector { x: F64(east), y: F64(north) } * F64(grid)
      points.push((self + offset).point(grid) else continue)
    }
  }

  points
}
