// The land, and the rules about where a turbine may stand on it.
import ./geometry {
  Distance, Grid, Point, Polygon, are_apart, encloses, every_point, is_clear_all_along, squared_gap,
}
import ./turbine { Turbine }

pub data Setbacks { outline: Distance, houses: Distance, wetlands: Distance }

// Someone else's farm. Its turbines cast wakes and need room, but their output isn't mine.
pub data Neighbor { name: Text, turbines: List<Turbine> }

pub data Site {
  outline: Polygon,
  left_out: List<Polygon>,  // other people's land, whose borders are property lines too
  houses: List<Point>,
  wetlands: List<Polygon>,
  setbacks: Setbacks,
  spacing: Distance,
  existing: List<Turbine>,  // all that are mine, including those of my farms
  neighbors: List<Neighbor> = [],
  grid: Grid = every_point,  // where new turbines can be staked
}

pub fn Site.neighbors_turbines(self) -> List<Turbine> {
  // The claims about my yield rest on this, so it mustn't leave a wake out.
  claim result.size == @neighbors.sum(neighbor => neighbor.turbines.size)
  claim every neighbor in @neighbors {
    every theirs in neighbor.turbines {
      any listed in result { identical(listed, theirs) }
    }
  }

  @neighbors.flat_map(neighbor => neighbor.turbines)
}

// The places of the turbines that stand today, which new ones keep the spacing from.
pub fn Site.standing(self) -> List<Point> { turbine.places(@existing + @neighbors_turbines()) }

pub table Breach | message: Str {
  off_property   | "is outside the property"
  near_outline   | "is too near the property line"
  near_house     | "is too near a house"
  in_wetland     | "is in a wetland"
  near_wetland   | "is too near a wetland"
}

// Returns the first reason that a turbine can't stand here, apart from the other turbines.
pub fn Site.breach(self, point: Point) -> Breach? {
  if not @outline.contains(point) { return :off_property }
  if @left_out.any(parcel => parcel.contains(point)) { return :off_property }
  if not @outline.border_is_clear_of(point, @setbacks.outline) { return :near_outline }
  if not @left_out.all(parcel => parcel.border_is_clear_of(point, @setbacks.outline)) {
    return :near_outline
  }

  if not @houses.all(house => are_apart(point, house, @setbacks.houses)) { return :near_house }

  for wetland in @wetlands {
    if wetland.contains(point) { return :in_wetland }
    if not wetland.border_is_clear_of(point, @setbacks.wetlands) { return :near_wetland }
  }

  none
}

pub fn Site.allows(self, point: Point) -> Bool {
  claim if result { keeps_setbacks(self, point) }

  @breach(point) is none
}

pub spec fn keeps_setbacks(site: Site, point: Point) -> Bool {
  setbacks = site.setbacks
  encloses(site.outline.edges, point)
    and every edge in site.outline.edges { is_clear_all_along(edge, point, setbacks.outline) }
    and every parcel in site.left_out { keeps_off(parcel, point, setbacks.outline) }
    and every house in site.houses {
      squared_gap(point, house) >= setbacks.houses * setbacks.houses
    }
    and every wetland in site.wetlands { keeps_off(wetland, point, setbacks.wetlands) }
}

spec fn keeps_off(ground: Polygon, point: Point, setback: Distance) -> Bool {
  not encloses(ground.edges, point)
    and every edge in ground.edges { is_clear_all_along(edge, point, setback) }
}
