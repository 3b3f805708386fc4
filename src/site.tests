import ./samples { at, mixed_site }

test "each setback may be met exactly, but not missed by a millimeter" {
  site = mixed_site()
  expect site.breach(at(100, 1000)) is none
  expect site.breach(Point { x: 99_999, y: 1_000_000 }) == :near_outline
  expect site.breach(at(800, 500)) is none
  expect site.breach(Point { x: 799_999, y: 500_000 }) == :near_house
  expect site.breach(at(1150, 1400)) is none
  expect site.breach(Point { x: 1_150_001, y: 1_400_000 }) == :near_wetland
}

test "being far from a border is no help on the wrong side of it" {
  expect mixed_site().breach(at(-500, 1000)) == :off_property
  expect mixed_site().breach(at(1400, 1400)) == :in_wetland
}

test "with no setbacks, the property line may be used but not a wetland's border" {
  site = Site { ..mixed_site(), setbacks: Setbacks { outline: 0, houses: 0, wetlands: 0 } }
  expect site.breach(at(0, 1000)) is none
  expect site.breach(at(1200, 1400)) == :in_wetland
}
