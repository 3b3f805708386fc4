// Reads the site file, which is JSON with lengths in meters.
part site_farms

import json { Json }
import unicode
import ./bad_input { bad_input }
import ./costs { Costs }
import ./curves { Curves }
import ./geometry {
  Coordinate, Distance, Point, Polygon, are_apart, border_through, max_coordinate, max_distance,
}
import ./site { Neighbor, Setbacks, Site }
import ./turbine { Design, Model, Turbine, of_new_model, places }

// The file is where the rotor is described too, since the turbine's table has only its curves.
pub data SiteFile { site: Site, rotor_meters: F64, wake_decay: F64, costs: Costs }

type RawPoint = [F64; 2]
type RotorMeters = F64 where 1.0 <= it <= 1000.0, "must be from 1 to 1000 meters"
type WakeDecay = F64 where 0.0 < it <= 1.0, "must be above 0 and at most 1"
type WindShear = F64 where 0.0 <= it <= 1.0, "must be from 0 to 1"

// No setback has a default, so one that's forgotten can't become 0.
data RawSetbacks { outline: F64, houses: F64, wetlands: F64 }

data RawSite {
  outline: List<RawPoint>,
  left_out: List<List<RawPoint>> = [],
  houses: List<RawPoint> = [],
  wetlands: List<List<RawPoint>> = [],
  existing: List<RawPoint> = [],
  farms: List<RawFarm> = [],
  setbacks: RawSetbacks,
  spacing: F64,
  rotor_diameter: RotorMeters,
  hub_height: F64?,
  wind_shear: WindShear?,
  wake_decay: WakeDecay = 0.075,
  costs: Costs,
}

RawSite is Json { null_is_none = false }

// Nothing that the file has is dropped, swapped or moved by more than its rounding.
spec fn is_as_written(site: Site, raw: RawSite) -> Bool {
  site.outline.edges == border_through(nearest_points(raw.outline))
    and are_as_drawn(site.left_out, raw.left_out)
    and are_as_drawn(site.wetlands, raw.wetlands)
    and site.houses == nearest_points(raw.houses)
    and places(site.existing) == nearest_points(raw.existing) + my_points(raw.farms)
    and are_as_listed(site.neighbors, raw.farms)
    and is_rounded_up(site.setbacks.outline, raw.setbacks.outline)
    and is_rounded_up(site.setbacks.houses, raw.setbacks.houses)
    and is_rounded_up(site.setbacks.wetlands, raw.setbacks.wetlands)
    and is_rounded_up(site.spacing, raw.spacing)
}

spec fn are_as_drawn(shapes: [Polygon], outlines: [List<RawPoint>]) -> Bool {
  shapes.size == outlines.size and every index, shape in shapes {
    shape.edges == border_through(nearest_points(outlines[index]))
  }
}

spec fn nearest_points(pairs: [RawPoint]) -> [Point] {
  pairs.map(pair => Point { x: nearest_millimeter(pair[0]), y: nearest_millimeter(pair[1]) })
}

spec fn nearest_millimeter(meters: F64) -> Coordinate {
  (meters * 1000.0).round().to_int(-max_coordinate, max_coordinate) else 0
}

spec fn is_rounded_up(millimeters: Distance, meters: F64) -> Bool {
  meters <= F64(millimeters) / 1000.0 <= meters + 0.001_001
}

pub fn read(text: Str, named_curves: CurvesByName = Map()) -> SiteFile {
  claim if succeeds {
    any json.decode_strict<RawSite>(source, _, _) returned raw {
      source == text.bytes
        and is_as_written(result.site, raw)
        and identical(result.costs, raw.costs)
        and identical(
          (result.rotor_meters, result.wake_decay),
          (raw.rotor_diameter, raw.wake_decay),
        )
    }
  }

  // A misspelled "wetlands" would otherwise be skipped, and a turbine put in the marsh.
  raw = json.decode_strict<RawSite>(text, accepts_non_finite: false) catch e {
    fail bad_input("{e}")
  }

  wetlands = polygons("wetlands", raw.wetlands)
  farms = read_farms(raw, named_curves)
  site = Site {
    outline: polygon("outline", raw.outline),
    left_out: polygons("left_out", raw.left_out),
    houses: points("houses", raw.houses),
    wetlands,
    setbacks: Setbacks {
      outline: distance("setbacks.outline", raw.setbacks.outline),
      houses: distance("setbacks.houses", raw.setbacks.houses),
      wetlands: distance("setbacks.wetlands", raw.setbacks.wetlands),
    },
    spacing: distance("spacing", raw.spacing),
    existing: of_new_model(points("existing", raw.existing)) + farms.mine,
    neighbors: farms.neighbors,
  }

  // With no setback, a turbine could stand on such a line, with a neighbor's land all round it.
  if site.setbacks.outline == 0 and site.outline.has_bare_line() {
    fail bad_input("outline: has a part with no width, so setbacks.outline must be above 0")
  }

  check_rotors_clear(raw, site.spacing)
  SiteFile { site, rotor_meters: raw.rotor_diameter, wake_decay: raw.wake_decay, costs: raw.costs }
}

// A standing turbine, named by its place in the file.
data Tower { name: Text, point: Point, rotor: Distance }

fn towers_of(name: Str, pairs: [RawPoint], rotor: Distance) -> List<Tower> {
  bases = points(name, pairs)
  List.filled_by(bases.size, index => Tower { name: "{name}[{index}]", point: bases[index], rotor })
}

fn Tower.would_hit(self, other: Tower) -> Bool {
  not are_apart(@point, other.point, (@rotor + other.rotor).ceil_div(2))
}

fn check_rotors_clear(raw: RawSite, spacing: Distance) {
  new_rotor = distance("rotor_diameter", raw.rotor_diameter)
  if spacing < new_rotor {
    fail bad_input("spacing: must be at least the rotor's diameter")
  }

  var towers = towers_of("existing", raw.existing, new_rotor)
  for index, farm in raw.farms {
    place = "farms[{index}]"
    rotor = distance(place, farm.rotor_diameter else raw.rotor_diameter)
    if spacing < rotor {
      fail bad_input("{place}: the spacing must be at least its rotor's diameter")
    }

    towers += towers_of("{place}.turbines", farm.turbines, rotor)
  }

  for index, tower in towers {
    if towers[..index].first_where(other => tower.would_hit(other)) is some(near) {
      fail bad_input("{tower.name}: its blades would hit those of {near.name}")
    }
  }
}

// Rounds up, so that a setback never shrinks.
fn distance(name: Str, meters: F64) -> Distance {
  claim if succeeds { is_rounded_up(result, meters) }

  if not (0.0 <= meters <= F64(max_distance / 1000)) {
    fail bad_input("{name}: must be from 0 to {max_distance / 1000} meters")
  }

  nearest = (meters * 1000.0).round().to_int() else panic("it's in range")
  if F64(nearest) / 1000.0 < meters { nearest + 1 } else { nearest }
}

fn coordinate(name: Str, meters: F64) -> Coordinate {
  claim if succeeds { result == nearest_millimeter(meters) }
  claim if succeeds { (F64(result) / 1000.0 - meters).abs() <= 0.000_501 }

  (meters * 1000.0).round().to_int(-max_coordinate, max_coordinate)
    else fail bad_input("{name}: a coordinate must be within {max_coordinate / 1000} meters of 0")
}

fn points(name: Str, pairs: [RawPoint]) -> List<Point> {
  claim if succeeds { result == nearest_points(pairs) }

  pairs.map(pair => Point { x: coordinate(name, pair[0]), y: coordinate(name, pair[1]) })
}

fn polygon(name: Str, pairs: [RawPoint]) -> Polygon {
  claim if succeeds { result.edges == border_through(nearest_points(pairs)) }

  corners = points(name, pairs)
  Polygon(corners) catch problem { fail bad_input("{name}: {problem.message}") }
}

fn polygons(name: Str, outlines: [List<RawPoint>]) -> List<Polygon> {
  claim if succeeds { are_as_drawn(result, outlines) }

  var shapes = List<Polygon>()
  for index, corners in outlines { shapes.push(polygon("{name}[{index}]", corners)) }

  shapes
}
