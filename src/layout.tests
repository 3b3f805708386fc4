import ./samples { at, mixed_site, turbine_at }
import ./site { Neighbor }

type Cell = Int where -1 <= it <= 21
type Step = add(Cell, Cell) | move(u8, Cell, Cell) | remove(u8)

// The sample site's rules, written out in its own numbers.
fn is_free(point: Point, others: [Point]) -> Bool {
  (x, y) = (F64(point.x) / 1000.0, F64(point.y) / 1000.0)
  to_wetland = max((x - 1400.0).abs() - 200.0, 0.0).hypot(max((y - 1400.0).abs() - 200.0, 0.0))
  100.0 <= x <= 1900.0
    and 100.0 <= y <= 1900.0
    and (x - 500.0).hypot(y - 500.0) >= 300.0
    and to_wetland >= 50.0
    and others.all(other => F64(point.x - other.x).hypot(F64(point.y - other.y)) >= 400_000.0)
}

test "a layout takes just the changes that keep the rules" (steps: List<Step>) {
  var layout = Layout(mixed_site()), expected: List<Point> = [at(1500, 500)]
  for step in steps {
    match step {
      :add(x, y) => {
        point = at(x * 100, y * 100)
        fits = is_free(point, expected)
        expect layout.add(point) == fits
        if fits { expected.push(point) }
      }
      :move(index, x, y) => if index < layout.added.size {
        (point, slot) = (at(x * 100, y * 100), Int(index) + 1)
        fits = is_free(point, expected[..slot] + expected[slot + 1..])
        expect layout.move(index, point) == fits
        if fits { expected[slot] = point }
      }
      :remove(index) => if index < layout.added.size {
        layout = layout.without(index)
        _ = expected.remove(Int(index) + 1)
      }
    }

    expect layout.turbines() == of_new_model(expected) and layout.size() == expected.size
  }
}

test "a whole set of turbines is taken or refused together" {
  empty = Layout(mixed_site())
  expect empty.with_added([at(100, 1000), at(500, 1000)])?.size() == 3
  expect empty.with_added([at(100, 1000), at(499, 1000)]) is none
}

test "a new turbine keeps the spacing from every neighbor's, which the layout doesn't count" {
  neighbors = [
    Neighbor { name: "East", turbines: [turbine_at(2200, 1000)] },
    Neighbor { name: "West", turbines: [turbine_at(-900, 0), turbine_at(-200, 1000)] },
  ]
  var layout = Layout(Site { ..mixed_site(), neighbors })
  expect not layout.add(Point { x: each(199_999, 1_800_001), y: 1_000_000 })
  expect layout.add(at(200, 1000)) and layout.add(at(1800, 1000))
  expect not layout.move(0, at(100, 1000))
  expect layout.size() == 3 and layout.turbines().size == 3
}

test "a new turbine has to be on the grid, and an existing one doesn't" {
  var layout = Layout(Site { ..mixed_site(), grid: 7000 })
  off = each(at(105, 1000), at(106, 1001), Point { x: 105_001, y: 1_001_000 })
  expect not layout.add(off) and layout.add(at(112, 1001))
  expect not layout.move(0, off) and layout.move(0, at(105, 1001))
  expect layout.turbines() == [turbine_at(1500, 500), turbine_at(105, 1001)]
}
