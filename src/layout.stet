// A set of new turbines on a site. Its fields can only be changed here, so no search can trade a
// rule for energy, or move an existing turbine.
import ./geometry { Distance, Point, are_apart, squared_gap }
import ./site { Site, keeps_setbacks }
import ./turbine { Turbine, of_new_model }
import ./wakes { Solver, farm_yield }

pub type Layout { pub readonly site: Frozen<Site>, pub readonly added: List<Point> }
  claim every point in @added { keeps_setbacks(@site, point) }
  claim every point in @added { point.x % @site.grid == 0 and point.y % @site.grid == 0 }
  claim every point in @added {
    every other in @site.existing { is_spaced(@site, point, other.point) }
  }
  claim every point in @added {
    every neighbor in @site.neighbors {
      every other in neighbor.turbines { is_spaced(@site, point, other.point) }
    }
  }
  claim every i in 0..@added.size {
    every j in 0..@added.size {
      if i != j { is_spaced(@site, @added[i], @added[j]) }
    }
  }

spec fn is_spaced(site: Site, a: Point, b: Point) -> Bool {
  squared_gap(a, b) >= site.spacing * site.spacing
}

pub spec fn is_on_site(layout: Layout, site: Site) -> Bool { identical(layout.site, site) }

pub spec fn my_turbines(layout: Layout) -> [Turbine] {
  layout.site.existing + of_new_model(layout.added)
}

// What my turbines make in everyone's wakes. No neighbor's own output is in it.
pub spec fn my_yield(solver: Solver, layout: Layout) -> F64 {
  farm_yield(solver, my_turbines(layout), layout.site.neighbors_turbines())
}

pub fn Layout.new(take site: Site) -> Layout { Layout { site: Frozen.of(site), added: [] } }

// My existing turbines, and then the new ones.
pub fn Layout.turbines(self) -> List<Turbine> {
  claim result.size == @size()
  claim identical(result[..@site.existing.size], @site.existing)
  claim turbine.places(result[@site.existing.size..]) == @added

  @site.existing + of_new_model(@added)
}

pub fn Layout.size(self) -> Int { @site.existing.size + @added.size }

pub fn Layout.total_yield(self, solver: Solver) -> F64 {
  claim identical(result, my_yield(solver, self))

  solver.total_yield(@turbines(), @site.neighbors_turbines())
}

// Whether a turbine here would keep its distances, even if it's off the grid. If it's one of
// `added`, `moving` is its index.
pub fn Layout.has_room(self, point: Point, moving: Size? = none) -> Bool {
  for index, other in @added {
    if index != moving and not are_apart(point, other, @site.spacing) { return false }
  }

  is_apart_from(point, @site.existing, @site.spacing)
    and @site.neighbors.all(neighbor => is_apart_from(point, neighbor.turbines, @site.spacing))
    and @site.allows(point)
}

fn is_apart_from(point: Point, turbines: [Turbine], spacing: Distance) -> Bool {
  turbines.all(other => are_apart(point, other.point, spacing))
}

// Returns false, and changes nothing, if there's no room or the point is off the grid.
pub fn Layout.add(edit self, point: Point) -> Bool {
  if not point.is_on_grid(@site.grid) or not @has_room(point) { return false }
  @added.push(point)
  true
}

// Returns false, and changes nothing, if there's no room or the point is off the grid.
pub fn Layout.move(edit self, index: Size, point: Point) -> Bool {
  require index < @added.size

  if not point.is_on_grid(@site.grid) or not @has_room(point, index) { return false }
  @added[index] = point
  true
}

pub fn Layout.without(take self, index: Size) -> Layout {
  require index < @added.size
  claim result.added == (old @added).without(index) and is_on_site(result, old @site)

  _ = @added.remove(index)
  self
}

// The same site with these new turbines instead, or none if they'd break a rule.
pub fn Layout.with_added(self, points: [Point]) -> Layout? {
  claim if result is some(made) { made.added.size == points.size and is_on_site(made, @site) }

  var layout = Layout { site: @site, added: [] }
  for point in points {
    if not layout.add(point) { return none }
  }

  layout
}
