// Upright rectangles in floats, for passing over what's far away.
import ./geometry { Polygon }
import ./vector { Vector }

pub data Extent { southwest: Vector, northeast: Vector }

pub fn Extent.around(center: Vector, reach: F64) -> Extent {
  corner = Vector { x: reach, y: reach }
  Extent { southwest: center - corner, northeast: center + corner }
}

pub fn Extent.joined(self, other: Extent) -> Extent {
  (low, high) = (other.southwest, other.northeast)
  Extent {
    southwest: Vector { x: min(@southwest.x, low.x), y: min(@southwest.y, low.y) },
    northeast: Vector { x: max(@northeast.x, high.x), y: max(@northeast.y, high.y) },
  }
}

pub fn Extent.overlaps(self, other: Extent) -> Bool {
  (low, high) = (other.southwest, other.northeast)
  low.x <= @northeast.x
    and @southwest.x <= high.x
    and low.y <= @northeast.y
    and @southwest.y <= high.y
}

pub fn Extent.of(polygon: Polygon) -> Extent {
  var extent = Extent.around(Vector.of(polygon.edges[0].from), 0.0)
  for edge in polygon.edges {
    extent = extent.joined(Extent.around(Vector.of(edge.from), 0.0))
  }

  extent
}
