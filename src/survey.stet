// Finds the nooks of the land that turbines may use, which are its corners. They're where the
// packing puts turbines, and where the search looks for gaps.
import ./extent { Extent }
import ./fence { Fence, circle, fences_around, meetings }
import ./geometry { Grid, Point, every_point }
import ./layout { Layout }
import ./site { Site }
import ./vector { Vector }

// Surveyed borders have many thousands of fences. Each stretch of this many has an extent, so that
// those far from a fence can be passed over.
const stretch_size = 64

pub type Fences {
  pub readonly grid: Grid,
  pub readonly all: List<Fence> = [],
  stretches: List<Extent> = [],
}

// Adds a fence, and adds to `points` the usable ones where it crosses those that were there before.
pub fn Fences.add(edit self, fence: Fence, edit points: Set<Point>, is_usable: fn(Point) -> Bool) {
  extent = fence.extent()
  var nearby = List<Fence>()
  for index, stretch in @stretches {
    if not stretch.overlaps(extent) { continue }
    for other in @all[index * stretch_size..].first_items(stretch_size) {
      if other.extent().overlaps(extent) { nearby.push(other) }
    }
  }

  add_crossings(edit points, fence, nearby, @grid, is_usable)

  if @all.size % stretch_size == 0 { @stretches.push(extent) }
  edit last = @stretches[@stretches.size - 1]
  last = last.joined(extent)
  @all.push(fence)
}

// Adds the usable points where `fence` crosses one of `others`, or the grid's next to those.
fn add_crossings(
  edit points: Set<Point>,
  fence: Fence,
  others: [Fence],
  grid: Grid,
  is_usable: fn(Point) -> Bool,
) {
  // A crossing may round to the wrong side of a fence, but not one that's a millimeter further out.
  for margin in [0.0, 1.0] {
    moved = fence.moved_out(margin)
    for other in others {
      for spot in meetings(moved, other.moved_out(margin)) else continue {
        if fence.spans(spot)
            and other.spans(spot)
            and spot.point(every_point) is some(point)
            and is_usable(point) {
          if point.is_on_grid(grid) {
            _ = points.add(point)
          } else {
            points.extend(grid_points_by(spot, [fence, other], grid, is_usable))
          }
        }
      }
    }
  }
}

// The first usable points of the grid that are passed on walking along the fences from where they
// cross. In a sharp corner or a thin strip, those can be a long way off.
fn grid_points_by(
  crossing: Vector,
  fences: [Fence],
  grid: Grid,
  is_usable: fn(Point) -> Bool,
) -> List<Point> {
  var spots: List<Vector> = [crossing], distance = 0.0
  loop {
    found = spots.flat_map(spot => spot.points_around(grid, 1)).filter(is_usable)
    if not found.is_empty() or spots.is_empty() { return found }

    distance += F64(grid)
    spots =
      fences.flat_map(fence => [-distance, distance].filter_map(way => fence.walk(crossing, way)))
  }
}

// A nook is a usable point where two fences cross. Every patch of usable land has some, however
// small it is, and a grid of samples would miss the small ones. If the crossing is off the site's
// grid, the usable points of the grid next to it take its place.
pub type Survey {
  pub readonly fences: Fences,
  pub readonly nooks: List<Point>,
  pub readonly property: Extent,
}

pub fn Survey.new(site: Site) -> Survey {
  empty = Layout(site)
  var fences = Fences { grid: site.grid }, nooks = Set<Point>()
  for fence in fences_on(site) {
    fences.add(fence, edit nooks, point => empty.has_room(point))
  }

  Survey { fences, nooks: nooks.keys(), property: Extent.of(site.outline) }
}

fn fences_on(site: Site) -> List<Fence> {
  var fences = fences_around(site.outline, site.setbacks.outline)
  for parcel in site.left_out { fences += fences_around(parcel, site.setbacks.outline) }
  for wetland in site.wetlands { fences += fences_around(wetland, site.setbacks.wetlands) }
  for house in site.houses { fences.push(circle(house, site.setbacks.houses)) }
  for turbine in site.existing { fences.push(circle(turbine.point, site.spacing)) }

  // Most of a neighbor's are far from the property, and the search would waste its jumps on them.
  property = Extent.of(site.outline)
  circles = site.neighbors_turbines().map(turbine => circle(turbine.point, site.spacing))
  fences + circles.filter(fence => fence.extent().overlaps(property))
}

// The nooks of the land that's still free around the layout's new turbines.
pub fn Survey.nooks_left_by(self, layout: Layout) -> List<Point> {
  var fences = @fences, nooks = Set.of(@nooks.filter(nook => layout.has_room(nook)))
  for turbine in layout.added {
    fences.add(circle(turbine, layout.site.spacing), edit nooks, nook => layout.has_room(nook))
  }

  nooks.keys()
}
