import ./samples { plain_costs }

test "the yearly cost is a loan's payment and the upkeep" {
  expect plain_costs.per_year() == 300_000.0

  // Interest tables give 0.0871846 as the capital recovery factor for 6% over 20 years.
  expect Costs { ..plain_costs, discount_percent: 6.0 }.per_year().is_near(448_738.4, 0.5)
}

test "breaking even counts as earning its cost" {
  expect plain_costs.verdict(6000.0)
    == Verdict { income: 300_000.0, cost: 300_000.0, earns_its_cost: true, break_even_price: 50.0 }
  expect not plain_costs.verdict(5999.0).earns_its_cost
}

test "a turbine that takes more than it makes never pays" {
  verdict = plain_costs.verdict(each(0.0, -10.0))
  expect not verdict.earns_its_cost and verdict.break_even_price is none
}
