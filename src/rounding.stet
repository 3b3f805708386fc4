// Rounds a layout to the site's grid. Good layouts are pressed against the setbacks and each other,
// so a turbine's nearest point of the grid often breaks a rule, and it has to take another.
import ./geometry { Point }
import ./layout { Layout, is_on_site }
import ./vector { Vector }

// How many steps of the grid a turbine may go each way, to make room.
const reach = 5

const attempts = 100

// Each turbine keeps its number. It's none if neither way of rounding gives them all room.
pub fn round(points: [Point], empty: Layout) -> Layout? {
  claim if result is some(rounded) {
    is_on_site(rounded, empty.site) and rounded.added.size == points.size
  }

  claim if by_hand(points, empty) is not none { result is not none }

  if making_room(points, empty) is some(rounded) { return rounded }

  // This takes exact halves away from 0, so it can round a whole row that needs them to go up.
  by_hand(points, empty)
}

// The turbines take turns, and each takes the nearest point that has room, or the lower of two that
// are as near. It's none if every order that's tried leaves one with no room.
fn making_room(points: [Point], empty: Layout) -> Layout? {
  choices = points.map(point => nearest_first(point, empty))
  var order = List.filled_by(points.size, index => index), chosen = copy points
  for _ in 0..attempts {
    stuck = choose(edit chosen, choices, order, empty) else return empty.with_added(chosen)

    // A turbine that was left with no room gets the first choice next time.
    index = order.remove(stuck)
    order.insert(0, index)
  }

  none
}

// Each turbine at its nearest point of the grid, with halves away from 0, if that keeps every rule.
pub fn by_hand(points: [Point], empty: Layout) -> Layout? {
  var nearest = List<Point>()
  for point in points { nearest.push(try Vector.of(point).point(empty.site.grid)) }
  empty.with_added(nearest)
}

// The grid's points around this one that would have room, but for the other new turbines.
fn nearest_first(point: Point, empty: Layout) -> List<Point> {
  spot = Vector.of(point)
  spot.points_around(empty.site.grid, reach)
    .filter(other => empty.has_room(other))
    .sorted_by(other => (Vector.of(other) - spot).length())
}

// The turbines choose in `order`. If one is left with no room, this returns its place in that.
fn choose(edit chosen: [Point], choices: [List<Point>], order: [Int], empty: Layout) -> Int? {
  var layout = empty
  for turn, index in order {
    point = choices[index].first_where(choice => layout.has_room(choice)) else return turn
    if not layout.add(point) { panic("it's on the grid, and there's room") }
    chosen[index] = point
  }

  none
}
