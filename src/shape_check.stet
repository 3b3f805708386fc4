part of geometry

// Whether a border encloses one clear piece of ground. It may touch itself or run back along
// itself, as it has to if it's to leave out a parcel in the middle.

pub table ShapeProblem | message: Str {
  no_area              | "encloses no area"
  crosses_itself       | "crosses itself"
}

// The border goes round all of its ground the same way, and equally often. So it can't have gone
// round a parcel in that ground once more, when it meant to leave the parcel out.
pub spec fn goes_round_alike(border: [Edge]) -> Bool {
  every a: Point {
    every b: Point {
      if is_within(border, a) and is_within(border, b) {
        laps_round(border, a) == laps_round(border, b)
      }
    }
  }
}

spec fn is_within(border: [Edge], point: Point) -> Bool {
  laps_round(border, point) != 0 and every edge in border { not passes_through(edge, point) }
}

spec fn laps_round(border: [Edge], point: Point) -> Int { border.sum(edge => winding(edge, point)) }

fn check_shape(edges: [Edge]) {
  claim if succeeds { goes_round_alike(edges) }

  for index, edge in edges {
    invariant none_cross(edges[..index])

    if edges[..index].any(other => edge.crosses(other)) { fail ShapeProblem.crosses_itself }
  }

  // A border can also cross itself at a corner, or along a part that it shares with itself. It then
  // goes round some ground the other way, or more often, than it goes round the rest.
  sections = cross_sections(edges)
  laps = sections.flatten()
  prove every section in sections {
    every count in section { laps.has(count) }
  }

  prove every edge in edges {
    lists_all(laps, edges, edge.from.y) and lists_all(laps, edges, edge.to.y)
  }

  first = laps.first_where(count => count != 0) else fail ShapeProblem.no_area
  if laps.any(count => count != 0 and count != first) { fail ShapeProblem.crosses_itself }

  prove every point: Point {
    if is_within(edges, point) { laps_round(edges, point) == first }
  } by {
    is_in_a_section(edges, laps, point)
  }
}

// Whether some of the border has the outside on both its sides, as a link between two parcels does.
pub fn Polygon.has_bare_line(self) -> Bool {
  // A cross section misses the edges that run east or west, but meets their mirror images.
  mirrored = @edges.map(edge => Edge { from: edge.from.mirrored(), to: edge.to.mirrored() })
  (cross_sections(@edges) + cross_sections(mirrored)).any(laps => any index in 1..laps.size {
    laps[index - 1] == 0 and laps[index] == 0
  })
}

fn Point.mirrored(self) -> Point { Point { x: @y, y: @x } }

// Whether each edge passes from one side of the other to its other side. Touching isn't crossing.
fn Edge.crosses(self, other: Edge) -> Bool {
  @cross(other.from).sign() * @cross(other.to).sign() < 0
    and other.cross(@from).sign() * other.cross(@to).sign() < 0
}

// If no two edges cross, every piece of ground has a corner as its southernmost point. So it's on
// one of these lines, which each pass just north of a corner.
fn cross_sections(edges: [Edge]) -> List<List<Int>> {
  claim every edge in edges {
    (any laps in result { lists_all(laps, edges, edge.from.y) })
      and any laps in result { lists_all(laps, edges, edge.to.y) }
  }

  var heights = Set<Coordinate>()
  for index, edge in edges {
    invariant every done in edges[..index] { heights.has(done.from.y) and heights.has(done.to.y) }

    heights.add(edge.from.y)
    heights.add(edge.to.y)
  }

  heights.keys().map(y => cross_section(edges, y))
}

// How many times the border goes counterclockwise round each piece of ground, from east to west,
// on the line that's half a millimeter north of `y`. No corner is on such a line.
fn cross_section(edges: [Edge], y: Coordinate) -> List<Int> {
  claim lists_all(result, edges, y)

  var meetings = edges.filter_map(edge => edge.meeting(y))
  meetings.sort_with((a, b) => b.is_west_of(a))

  var laps: List<Int> = [0], windings = 0
  for index, meeting in meetings {
    invariant windings == meetings[..index].sum(each => each.turn)
    invariant every at in 0..index {
      laps.has(laps_west_of(meetings[at], meetings))
        or (index < meetings.size and not lies_west(meetings[index], meetings[at]))
    }

    windings += meeting.turn

    // There's no ground between edges that lie on each other.
    if meetings.get(index + 1) is some(next) and not next.is_west_of(meeting) { continue }

    proof sums_up_group(meetings, index)
    laps.push(windings)
  }

  proof lists_every_edge(laps, meetings, edges, y)
  laps
}

// An edge meets a line where x is `numerator / denominator`. `turn` is 1 if it goes north there,
// and -1 if it goes south.
data Meeting { numerator: Numerator, denominator: Denominator, turn: i8 }

type Numerator = i128 where -(1 << 80) <= it <= 1 << 80
type Denominator = Int where 0 < it <= 4 * max_coordinate

fn Edge.meeting(self, y: Coordinate) -> Meeting? {
  claim (result is not none) == spans(self, y)

  goes_north = @from.y < @to.y
  (south, north) = if goes_north { (@from, @to) } else { (@to, @from) }
  if y < south.y or y >= north.y { return none }

  denominator = 2 * (north.y - south.y)
  numerator = i128(south.x) * denominator + i128(north.x - south.x) * (2 * (y - south.y) + 1)
  Meeting { numerator, denominator, turn: if goes_north { 1 } else { -1 } }
}

fn Meeting.is_west_of(self, other: Meeting) -> Bool {
  claim result == lies_west(self, other)

  @numerator * other.denominator < other.numerator * @denominator
}
