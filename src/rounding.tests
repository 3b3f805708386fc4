import ./samples { at, mixed_site, open_land, rectangle }
import ./site { Site }

fn to_tens(site: Site, points: [Point]) -> List<Point>? {
  round(points, Layout(Site { ..site, grid: 10_000 }))?.added
}

type Nudge = Int where -4999 <= it <= 4999

test "where the nearest multiples keep the rules, they're taken" (nudges: [(Nudge, Nudge); 3]) {
  nearest: List<Point> = [at(-400, -400), at(0, -400), at(0, 0)]
  points = List.filled_by(3, index => {
    Point { x: nearest[index].x + nudges[index].0, y: nearest[index].y + nudges[index].1 }
  })

  expect to_tens(open_land(rectangle(-405, -405, 5, 5), 400), points) == nearest
}

test "a turbine is rounded away from a house, and from an existing turbine" {
  expect to_tens(mixed_site(), [at(712, 713), at(1784, 782)]) == [at(710, 720), at(1790, 780)]
}

test "a row gives way to a turbine that's pressed against the border" {
  row = [at(-2, 0), at(400, 0), at(802, 0), at(1204, 0)]
  expect to_tens(open_land(rectangle(-50, 0, 1204, 1), 402), row)
    == [at(-30, 0), at(380, 0), at(790, 0), at(1200, 0)]
}

test "a row with nothing to spare can't be rounded" {
  expect to_tens(open_land(rectangle(0, 0, 804, 1), 402), [at(0, 0), at(402, 0), at(804, 0)])
    is none
}

test "a long row is rounded, if each turbine is halfway and the first can only go up" {
  row = List.filled_by(30, index => at(5 + (29 - index) * 400, 0))
  expect to_tens(open_land(rectangle(5, 0, 11_610, 1), 400), row)
    == row.map(point => Point { ..point, x: point.x + 5000 })
}
