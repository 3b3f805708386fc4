import ./samples { farm, mixed_winds }

const quick = Tuning { effort: 1 }

test "the rival has one turbine fewer, and beats every plain removal" {
  (winds, count) = (mixed_winds(), each(2, 7))
  found = plan(farm(), winds, count, quick)
  fewer = found.one_fewer else panic("a turbine is new")
  expect found.layout.size() == count and fewer.size() == count - 1

  rival = winds.total_yield(fewer.turbines())
  expect rival >= winds.total_yield(plan(farm(), winds, count - 1, quick).layout.turbines())
  for index in 0..found.layout.added.size {
    expect rival >= winds.total_yield(found.layout.without(index).turbines())
  }
}

test "too few and too many are told apart" {
  expect plan(farm(), mixed_winds(), 0, quick) fails :fewer_than_existing
  expect plan(farm(), mixed_winds(), Int.max_value(), quick) fails :no_room(21..=30)
}
