// A fence is a line or an arc where a setback or the spacing is just met. Its geometry is in
// floats, so it only suggests points, which the site's exact rules then judge.
import math { tau }
import ./extent { Extent }
import ./geometry { Point, Polygon }
import ./vector { Vector }

pub type Fence = line(Line) | arc(Arc)

// `along` and `outward` have length 1, and `outward` points away from what's being kept clear.
pub data Line { start: Vector, along: Vector, length: F64, outward: Vector }

// Around a polygon's corner, the arc leaves out whatever is beside either of the corner's `edges`.
pub data Arc { center: Vector, radius: F64, edges: [Vector; 2] }

pub fn circle(center: Point, radius: Int) -> Fence {
  no_edge = Vector { x: 0.0, y: 0.0 }
  :arc(Arc { center: Vector.of(center), radius: F64(radius), edges: [no_edge, no_edge] })
}

// Fences both sides of the border, so it doesn't matter which way round the polygon goes.
pub fn fences_around(polygon: Polygon, setback: Int) -> List<Fence> {
  arrows = polygon.edges.map(edge => Vector.of(edge.to) - Vector.of(edge.from))
  var fences = List<Fence>()
  for index, edge in polygon.edges {
    (corner, length) = (Vector.of(edge.from), arrows[index].length())
    along = arrows[index] / length
    for outward in [along.turned_left(), -along.turned_left()] {
      fences.push(:line(Line { start: corner + outward * F64(setback), along, length, outward }))
    }

    before = arrows[(index - 1).floor_mod(arrows.size)]
    edges = [along, -before / before.length()]
    fences.push(:arc(Arc { center: corner, radius: F64(setback), edges }))
  }

  fences
}

// Fences that meet end to end mustn't miss each other by a rounding.
const end_slack = 2.0

pub fn Fence.spans(self, spot: Vector) -> Bool {
  match self {
    :line(line) => -end_slack <= (spot - line.start).dot(line.along) <= line.length + end_slack
    :arc(arc) => arc.edges.all(edge => (spot - arc.center).dot(edge) <= end_slack)
  }
}

// Where a walk along the fence from `spot` ends, or none if that's off its end or over halfway
// round. A negative distance goes the other way.
pub fn Fence.walk(self, spot: Vector, distance: F64) -> Vector? {
  end = match self {
    :line(line) => spot + line.along * distance
    :arc(arc) => {
      if distance.abs() >= arc.radius * tau / 2.0 { return none }
      (arm, turn) = (spot - arc.center, Vector.toward(distance / arc.radius))
      arc.center + arm * turn.x + arm.turned_left() * turn.y
    }
  }

  if @spans(end) { end } else { none }
}

pub fn Fence.moved_out(self, margin: F64) -> Fence {
  match self {
    :line(line) => :line(Line { ..line, start: line.start + line.outward * margin })
    :arc(arc) => :arc(Arc { ..arc, radius: arc.radius + margin })
  }
}

// Holds all that the fence spans, with room to spare for `end_slack` and for being moved out.
pub fn Fence.extent(self) -> Extent {
  spare = 10.0
  match self {
    :line(line) => Extent.around(line.start, spare)
      .joined(Extent.around(line.start + line.along * line.length, spare))
    :arc(arc) => Extent.around(arc.center, arc.radius + spare)
  }
}

// Where two fences would meet, if they were endless lines and whole circles.
pub fn meetings(a: Fence, b: Fence) -> [Vector; 2]? {
  match (a, b) {
    (:line(first), :line(second)) => {
      slope = first.along.dot(second.outward)
      if slope == 0.0 { return none }
      spot = first.start + first.along * ((second.start - first.start).dot(second.outward) / slope)
      [spot, spot]
    }
    (:line(line), :arc(arc)) | (:arc(arc), :line(line)) => {
      chord(arc, line.outward, (line.start - arc.center).dot(line.outward))
    }
    (:arc(first), :arc(second)) => {
      gap = (second.center - first.center).length()
      if gap == 0.0 { return none }
      to_chord = (gap * gap + first.radius.powi(2) - second.radius.powi(2)) / (2.0 * gap)
      chord(first, (second.center - first.center) / gap, to_chord)
    }
  }
}

// The ends of the chord that's `distance` from the arc's center, in the direction `toward`.
fn chord(arc: Arc, toward: Vector, distance: F64) -> [Vector; 2]? {
  if distance.abs() > arc.radius { return none }
  middle = arc.center + toward * distance
  half = toward.turned_left() * (arc.radius * arc.radius - distance * distance).sqrt()
  [middle - half, middle + half]
}
