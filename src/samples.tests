// Sites that several modules' tests share. Their arguments are in meters.
import ./geometry { Point, Polygon }
import ./site { Setbacks, Site }

pub fn at(x: Int, y: Int) -> Point { Point { x: x * 1000, y: y * 1000 } }

pub fn shape(corners: [Point]) -> Polygon {
  Polygon(corners) catch _ { panic("a bad sample") }
}

pub fn rectangle(west: Int, south: Int, east: Int, north: Int) -> Polygon {
  shape([at(west, south), at(east, south), at(east, north), at(west, north)])
}

// A site with nothing on it and no setbacks.
pub fn open_land(take outline: Polygon, spacing: Int) -> Site {
  setbacks = Setbacks { outline: 0, houses: 0, wetlands: 0 }
  Site { outline, houses: [], wetlands: [], setbacks, spacing: spacing * 1000, existing: [] }
}

// A 2 km square with a house, a wetland and an existing turbine.
pub fn farm() -> Site {
  Site {
    outline: rectangle(0, 0, 2000, 2000),
    houses: [at(500, 500)],
    wetlands: [rectangle(1200, 1200, 1600, 1600)],
    setbacks: Setbacks { outline: 100_000, houses: 300_000, wetlands: 50_000 },
    spacing: 400_000,
    existing: [at(1500, 500)],
  }
}
