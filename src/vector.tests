import ./samples { at }

test "the grid is counted from 0, on both sides of it" {
  expect Vector { x: -10_600.0, y: 10_400.0 }.point(7000) == at(-14, 7)
  expect Vector { x: -10_400.0, y: -3400.0 }.point(7000) == at(-7, 0)
  expect Vector.of(at(100_000_000, 0)).point(6000) is none
}
