part of geometry

// Why a few cross sections tell how often a border goes round every point. Slide a point
// south to the nearest section. No edges cross, so the same ones are east of a place on that.

spec fn none_cross(edges: [Edge]) -> Bool {
  every i in 0..edges.size {
    every j in 0..i { not edges[i].crosses(edges[j]) }
  }
}

spec fn spans(edge: Edge, y: Int) -> Bool {
  min(edge.from.y, edge.to.y) <= y < max(edge.from.y, edge.to.y)
}

spec fn meeting_of(edge: Edge, y: Coordinate) -> Meeting {
  edge.meeting(y) else Meeting { numerator: 0, denominator: 1, turn: 0 }
}

spec fn lies_west(a: Meeting, b: Meeting) -> Bool {
  a.numerator * b.denominator < b.numerator * a.denominator
}

spec fn laps_west_of(meeting: Meeting, meetings: [Meeting]) -> Int {
  meetings.sum(other => if lies_west(other, meeting) { 0 } else { other.turn })
}

spec fn share(other: Edge, edge: Edge, y: Coordinate) -> Int {
  met = meeting_of(other, y)
  if lies_west(met, meeting_of(edge, y)) { 0 } else { met.turn }
}

// The laps round the ground that's just west of this edge.
spec fn laps_past(edge: Edge, edges: [Edge], y: Coordinate) -> Int {
  edges.sum(other => share(other, edge, y))
}

spec fn lists_all(laps: [Int], edges: [Edge], y: Coordinate) -> Bool {
  every edge in edges {
    if spans(edge, y) { laps.has(laps_past(edge, edges, y)) }
  }
}

proof fn in_order(a: Meeting, b: Meeting, c: Meeting) {
  claim if lies_west(a, c) { lies_west(a, b) or lies_west(b, c) }
}

// A group is the meetings that are in one place. Past its last, the running total is right for all.
proof fn sums_up_group(meetings: [Meeting], last: Int) {
  require 0 <= last < meetings.size, meetings.sorted((a, b) => lies_west(b, a))
  require last + 1 == meetings.size or lies_west(meetings[last + 1], meetings[last])
  claim every at in 0..=last {
    if not lies_west(meetings[last], meetings[at]) {
      laps_west_of(meetings[at], meetings) == meetings[..last + 1].sum(each => each.turn)
    }
  } by {
    ends_a_group(meetings, at, last)
  }
}

proof fn ends_a_group(meetings: [Meeting], at: Int, last: Int) {
  require 0 <= at <= last < meetings.size, meetings.sorted((a, b) => lies_west(b, a))
  require not lies_west(meetings[last], meetings[at])
  require last + 1 == meetings.size or lies_west(meetings[last + 1], meetings[last])
  claim laps_west_of(meetings[at], meetings) == meetings[..last + 1].sum(each => each.turn)

  prove every i in 0..=last { not lies_west(meetings[i], meetings[at]) }
  prove every i in last + 1..meetings.size { lies_west(meetings[i], meetings[at]) }

  prove meetings == meetings[..last + 1] + meetings[last + 1..]
}

spec fn meetings_at(edges: [Edge], y: Coordinate) -> [Meeting] {
  edges.filter_map(edge => edge.meeting(y))
}

proof fn sums_meetings(edges: [Edge], edge: Edge, y: Coordinate) {
  claim laps_west_of(meeting_of(edge, y), meetings_at(edges, y)) == laps_past(edge, edges, y)
}

proof fn lists_every_edge(laps: [Int], meetings: [Meeting], edges: [Edge], y: Coordinate) {
  require is_permutation(meetings, meetings_at(edges, y))
  require every meeting in meetings { laps.has(laps_west_of(meeting, meetings)) }
  claim lists_all(laps, edges, y)

  prove every edge in edges {
    if spans(edge, y) { laps.has(laps_past(edge, edges, y)) }
  } by {
    spec met = meeting_of(edge, y)
    prove meetings_at(edges, y).has(met)

    sums_meetings(edges, edge, y)
  }
}

proof fn is_in_a_section(edges: [Edge], laps: [Int], point: Point) {
  require none_cross(edges), is_within(edges, point)
  require every edge in edges {
    lists_all(laps, edges, edge.from.y) and lists_all(laps, edges, edge.to.y)
  }

  claim laps.has(laps_round(edges, point))

  y = last_corner_below(edges, point)
  if nearest_east(edges, point, y) is some(nearest) {
    prove every other in edges { share(other, nearest, y) == winding(other, point) } by {
      prove not other.crosses(nearest)
      shares_winding(other, nearest, point, y)
    }

    sum_same(edges, other => share(other, nearest, y), other => winding(other, point))
  }
}

// The height of the northernmost corner that isn't north of the point.
spec fn last_corner_below(edges: [Edge], point: Point) -> Coordinate {
  claim result <= point.y
  claim every edge in edges { spans(edge, result) == spans(edge, point.y) }
  claim every edge in edges {
    not (result < edge.from.y <= point.y or result < edge.to.y <= point.y)
  }

  claim result == -max_coordinate
      and (every edge in edges { min(edge.from.y, edge.to.y) > point.y })
    or any edge in edges { edge.from.y == result or edge.to.y == result }

  edge = edges.last() else return -max_coordinate
  var y = last_corner_below(edges[..edges.size - 1], point)
  if y <= edge.from.y <= point.y { y = edge.from.y }
  if y <= edge.to.y <= point.y { y = edge.to.y }
  y
}

// Of the edges that are east of the point, the one that's furthest west on that cross section.
spec fn nearest_east(edges: [Edge], point: Point, y: Coordinate) -> Edge? {
  claim if result is some(nearest) { edges.has(nearest) and winding(nearest, point) != 0 }
  claim every edge in edges {
    if winding(edge, point) != 0 {
      result is some(nearest) and not lies_west(meeting_of(edge, y), meeting_of(nearest, y))
    }
  }

  last = edges.last() else return none
  others = nearest_east(edges[..edges.size - 1], point, y)
  if winding(last, point) == 0 { return others }
  nearest = others else return last
  prove every edge in edges {
    if lies_west(meeting_of(edge, y), meeting_of(last, y)) {
      lies_west(meeting_of(edge, y), meeting_of(nearest, y))
        or lies_west(meeting_of(nearest, y), meeting_of(last, y))
    }
  } by {
    in_order(meeting_of(edge, y), meeting_of(nearest, y), meeting_of(last, y))
  }

  if lies_west(meeting_of(nearest, y), meeting_of(last, y)) { nearest } else { last }
}

// An edge that's west of the point is still west of `nearest` on the cross section, or they'd
// cross.
proof fn shares_winding(other: Edge, nearest: Edge, point: Point, y: Coordinate) {
  require y <= point.y, spans(other, y) == spans(other, point.y), spans(nearest, y)
  require winding(nearest, point) != 0, not passes_through(other, point), not other.crosses(nearest)
  require winding(other, point) == 0 or not lies_west(meeting_of(other, y), meeting_of(nearest, y))
  claim share(other, nearest, y) == winding(other, point)

  if spans(other, y) and winding(other, point) == 0 {
    stays_west(northward(other), northward(nearest), point, y)
    prove meeting_of(northward(other), y).numerator == meeting_of(other, y).numerator
    prove meeting_of(northward(nearest), y).numerator == meeting_of(nearest, y).numerator
  }
}

spec fn northward(edge: Edge) -> Edge {
  if edge.from.y < edge.to.y { edge } else { Edge { from: edge.to, to: edge.from } }
}

// How far `b` is east of `a`, `halves` half millimeters north, times twice both their rises.
spec fn gap_at(a: Edge, b: Edge, halves: Int) -> Int {
  (a.to.y - a.from.y) * east_at(b, halves) - (b.to.y - b.from.y) * east_at(a, halves)
}

spec fn east_at(edge: Edge, halves: Int) -> Int {
  2 * edge.from.x * (edge.to.y - edge.from.y)
    + (edge.to.x - edge.from.x) * (halves - 2 * edge.from.y)
}

proof fn stays_west(a: Edge, b: Edge, point: Point, y: Coordinate) {
  require max(a.from.y, b.from.y) <= y <= point.y < min(a.to.y, b.to.y)
  require side(a, point) <= 0, side(b, point) > 0, not a.crosses(b)
  claim lies_west(meeting_of(a, y), meeting_of(b, y))

  (rise_a, rise_b) = (a.to.y - a.from.y, b.to.y - b.from.y)
  (here, there) = (2 * point.y, 2 * y + 1)
  prove gap_at(a, b, here) == 2 * (rise_a * side(b, point) - rise_b * side(a, point))
  prove meeting_of(a, y).numerator == east_at(a, there)
    and meeting_of(a, y).denominator == 2 * rise_a
  prove meeting_of(b, y).numerator == east_at(b, there)
    and meeting_of(b, y).denominator == 2 * rise_b
  if gap_at(a, b, there) <= 0 {
    changes_sign(a, b, here, there, 2 * a.from.y, 2 * a.to.y)
    changes_sign(a, b, here, there, 2 * b.from.y, 2 * b.to.y)
    gap_at_ends(a, b)
    gap_at_ends(b, a)
    prove a.crosses(b)
  }
}

proof fn gap_at_ends(a: Edge, b: Edge) {
  require a.from.y < a.to.y
  claim gap_at(a, b, 2 * a.from.y).sign() == b.cross(a.from).sign()
  claim gap_at(a, b, 2 * a.to.y).sign() == b.cross(a.to).sign()
  claim gap_at(b, a, 2 * a.from.y) == -gap_at(a, b, 2 * a.from.y)
  claim gap_at(b, a, 2 * a.to.y) == -gap_at(a, b, 2 * a.to.y)

  prove gap_at(a, b, 2 * a.to.y) == 2 * (a.to.y - a.from.y) * side(b, a.to)
}

// The gap changes steadily, so if it closes between two heights, it has opposite signs beyond them.
proof fn changes_sign(a: Edge, b: Edge, here: Int, there: Int, low: Int, high: Int) {
  require low <= here <= high, low < there < high, gap_at(a, b, here) > 0, gap_at(a, b, there) <= 0
  claim is_positive(-gap_at(a, b, low), gap_at(a, b, high))

  slope = (a.to.y - a.from.y) * (b.to.x - b.from.x) - (b.to.y - b.from.y) * (a.to.x - a.from.x)
  prove gap_at(a, b, here) == gap_at(a, b, there) + slope * (here - there)
  prove gap_at(a, b, low) == gap_at(a, b, there) + slope * (low - there)
  prove gap_at(a, b, high) == gap_at(a, b, there) + slope * (high - there)
  product_sign(slope, here - there)
}
