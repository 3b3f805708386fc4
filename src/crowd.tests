import ./samples { at }

type Meters = Int where -300 <= it <= 300

test "the squares miss no neighbor" (spots: [(Meters, Meters); 20]) {
  points = spots.map(((x, y)) => at(x, y))
  var crowd = Crowd(100_000, points)
  for index, point in points {
    others = points[..index] + points[index + 1..]
    gaps = others.map(other => F64(other.x - point.x).hypot(F64(other.y - point.y)))
    expect crowd.is_cramped(point) == gaps.any(gap => gap < 100_000.0)

    crowd.remove(point)
    expected = gaps.sum(gap => max(1.0 - gap / 100_100.0, 0.0).powi(2))
    expect crowd.pressure(point).is_near(expected, 1e-9)
    crowd.add(point)
  }
}
