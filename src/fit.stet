// Finds room for the turbines, with no thought for energy.
import math { tau }
import ./fence { circle }
import ./geometry { are_apart }
import ./layout { Layout, is_on_site }
import ./squeeze
import ./survey { Survey }
import ./tuning { Tuning }
import ./vector { Vector }

const compass_sweeps = 48
const edge_sweeps = 6

// Returns a layout of `count` turbines, or else the fullest that was found. `count` only decides
// when to stop, so asking again for as many as were found succeeds.
pub fn fit(empty: Layout, land: Survey, count: Int, tuning: Tuning) -> Layout {
  claim is_on_site(result, empty.site) and result.size() <= max(count, empty.size())

  var best = empty
  for heading in headings(empty) {
    if best.size() >= count { break }
    swept = sweep(empty, land, heading, count)
    if swept.size() > best.size() { best = swept }
  }

  while best.size() < count { best = squeeze.one_more(best, land, tuning) else break }

  best
}

// Rows pack best along a long edge of the property, so those headings are tried first. A slight
// tilt makes each row fill from one end.
fn headings(layout: Layout) -> List<Vector> {
  arrows = layout.site.outline.edges.map(edge => Vector.of(edge.to) - Vector.of(edge.from))
  var angles = List<F64>()
  for arrow in arrows.sorted_by(arrow => -arrow.length()).first_items(edge_sweeps) {
    for side in [-0.25, 0.25] {
      for tilt in [-0.001, 0.001] { angles.push(arrow.y.atan2(arrow.x) + side * tau + tilt) }
    }
  }

  for step in 0..compass_sweeps { angles.push(F64(step) / F64(compass_sweeps) * tau) }
  angles.map(angle => Vector.toward(angle))
}

// Packs the site from one side, always taking the rearmost nook. Each turbine makes new nooks.
fn sweep(empty: Layout, land: Survey, heading: Vector, count: Int) -> Layout {
  claim is_on_site(result, empty.site) and result.size() <= max(count, empty.size())

  var layout = empty, fences = land.fences, nooks = Set.of(land.nooks)
  while layout.size() < count {
    point = nooks.keys().min_by(nook => Vector.of(nook).dot(heading)) else break
    if not layout.add(point) { panic("there's room at every nook") }

    spacing = layout.site.spacing
    nooks.retain(nook => are_apart(nook, point, spacing))
    fences.add(circle(point, spacing), edit nooks, nook => layout.has_room(nook))
  }

  layout
}
