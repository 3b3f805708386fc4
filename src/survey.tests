import ./geometry { Polygon }
import ./samples { at, mixed_site, open_land, rectangle, shape }
import ./site { Setbacks }

test "the corners of the usable land are nooks" {
  nooks = Survey(mixed_site()).nooks
  expect [at(100, 100), at(1900, 100), at(1900, 1900), at(100, 1900)].all(point => nooks.has(point))
}

test "the corners of land that only left-out parcels bound are nooks" {
  parcels: List<Polygon> = [rectangle(-50, -50, 700, 2050), rectangle(0, 1300, 2000, 2000)]
  expect Survey(Site { ..mixed_site(), left_out: parcels }).nooks.has(at(800, 1200))
}

test "a patch of a few millimeters is found between four houses" {
  houses = [at(0, 0), at(600, 0), at(600, 800), at(0, 800)]
  setbacks = Setbacks { outline: 0, houses: 499_997, wetlands: 0 }
  site = Site { ..open_land(rectangle(250, 350, 350, 450), 400), houses, setbacks }
  nooks = Survey(site).nooks
  expect not nooks.is_empty()
  expect nooks.all(nook => (Vector.of(nook) - Vector.of(at(300, 400))).length() < 10.0)
}

test "a narrow slanting strip has nooks, even far from the origin" {
  (x, y) = (32_512_000, 5_904_000)
  strip = shape([at(x, y), at(x + 9001, y + 7003), at(x + 9001, y + 7032), at(x, y + 27)])
  site = Site {
    ..open_land(strip, 400),
    setbacks: Setbacks { outline: 10_000, houses: 0, wetlands: 0 },
  }

  expect Survey(site).nooks.size >= 4
}

test "a site with no usable land has no nooks" {
  expect Survey(Site { ..mixed_site(), wetlands: [rectangle(0, 0, 2000, 2000)] }).nooks.is_empty()
}

type Place = Int where 0 <= it <= 2000
type Setback = Int where 0 <= it <= 200_000

test "passing over distant fences loses no nook" (
  ponds: [(Place, Place); 12],
  houses: [(Place, Place); 4],
  setback: Setback,
) {
  site = Site {
    ..mixed_site(),
    wetlands: ponds.map(((x, y)) => shape([at(x, y), at(x + 150, y), at(x + 40, y + 90)])),
    houses: houses.map(((x, y)) => at(x, y)),
    setbacks: Setbacks { outline: setback, houses: setback, wetlands: setback },
  }

  (empty, fences) = (Layout(site), fences_on(site))
  var nooks = Set<Point>()
  for index, fence in fences {
    add_crossings(edit nooks, fence, fences[..index], site.grid, point => empty.has_room(point))
  }

  expect Survey(site).nooks == nooks.keys()
}

type Offset = Int where -150_000 <= it <= 150_000
type Width = Int where 0 <= it <= 3000
type Meters = Int where 1 <= it <= 10

// A sliver has few points of the grid or none, and they're seldom at its corners.
test "a sliver of land has nooks just if a point of the grid is usable" (
  corners: [(Offset, Offset); 2],
  width: Width,
  house: (Offset, Offset),
  meters: Meters,
) {
  [(x, y), (far_x, far_y)] = corners
  outline = Polygon([
    Point { x, y },
    Point { x: far_x, y: far_y },
    Point { x: x + width, y: y - width },
  ]) catch _ {
    return
  }

  site = Site {
    ..open_land(outline, 400),
    houses: [Point { x: house.0, y: house.1 }],
    setbacks: Setbacks { outline: 0, houses: 60_000, wetlands: 0 },
    grid: meters * 1000,
  }

  usable =
    Vector.of(at(0, 0)).points_around(site.grid, 153 / meters).filter(point => site.allows(point))
  nooks = Survey(site).nooks
  expect nooks.is_empty() == usable.is_empty() and nooks.all(nook => usable.has(nook))
}
