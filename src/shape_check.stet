part of geometry

// Whether a border encloses one clear piece of ground. It may touch itself or run back along
// itself, as it has to if it's to leave out a parcel in the middle.

pub table ShapeProblem | message: Str {
  no_area              | "encloses no area"
  crosses_itself       | "crosses itself"
}

fn check_shape(edges: [Edge]) {
  for index, edge in edges {
    if edges[..index].any(other => edge.crosses(other)) { fail ShapeProblem.crosses_itself }
  }

  // A border can also cross itself at a corner, or along a part that it shares with itself. It then
  // goes round some ground the other way, or more often, than it goes round the rest.
  var laps = Set.of(cross_sections(edges).flatten())
  _ = laps.swap_remove(0)
  if laps.size == 0 { fail ShapeProblem.no_area }
  if laps.size > 1 { fail ShapeProblem.crosses_itself }
}

// Whether some of the border has the outside on both its sides, as a link between two parcels does.
pub fn Polygon.has_bare_line(self) -> Bool {
  // A cross section misses the edges that run east or west, but meets their mirror images.
  mirrored = @edges.map(edge => Edge { from: edge.from.mirrored(), to: edge.to.mirrored() })
  (cross_sections(@edges) + cross_sections(mirrored)).any(laps => any index in 1..laps.size {
    laps[index - 1] == 0 and laps[index] == 0
  })
}

fn Point.mirrored(self) -> Point { Point { x: @y, y: @x } }

// Whether each edge passes from one side of the other to its other side. Touching isn't crossing.
fn Edge.crosses(self, other: Edge) -> Bool {
  @cross(other.from).sign() * @cross(other.to).sign() < 0
    and other.cross(@from).sign() * other.cross(@to).sign() < 0
}

// If no two edges cross, every piece of ground has a corner as its southernmost point. So it's on
// one of these lines, which each pass just north of a corner.
fn cross_sections(edges: [Edge]) -> List<List<Int>> {
  Set.of(edges.map(edge => edge.from.y)).keys().map(y => cross_section(edges, y))
}

// How many times the border goes counterclockwise round each piece of ground, from west to east,
// on the line that's half a millimeter north of `y`. No corner is on such a line.
fn cross_section(edges: [Edge], y: Coordinate) -> List<Int> {
  var meetings = edges.filter_map(edge => edge.meeting(y))
  meetings.sort_with((a, b) => a.is_west_of(b))

  var laps: List<Int> = [0], windings = 0
  for index, meeting in meetings {
    windings += if meeting.goes_north { -1 } else { 1 }

    // There's no ground between edges that lie on each other.
    if meetings.get(index + 1) is some(next) and not meeting.is_west_of(next) { continue }
    laps.push(windings)
  }

  laps
}

// An edge meets a line where x is `numerator / denominator`. The denominator is positive.
data Meeting { numerator: i128, denominator: Int, goes_north: Bool }

fn Edge.meeting(self, y: Coordinate) -> Meeting? {
  goes_north = @from.y < @to.y
  (south, north) = if goes_north { (@from, @to) } else { (@to, @from) }
  if y < south.y or y >= north.y { return none }

  denominator = 2 * (north.y - south.y)
  numerator = i128(south.x) * denominator + i128(north.x - south.x) * (2 * (y - south.y) + 1)
  Meeting { numerator, denominator, goes_north }
}

fn Meeting.is_west_of(self, other: Meeting) -> Bool {
  @numerator * other.denominator < other.numerator * @denominator
}
