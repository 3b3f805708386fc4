// Weighs a turbine's energy against its cost. Money is in any one currency.

// The limits only keep the arithmetic finite.
type Money = F64 where 0.0 <= it <= 1e15, "must be from 0 to 1e15"
type Years = Int where 1 <= it <= 1000, "must be from 1 to 1000"
type Percent = F64 where 0.0 <= it <= 100.0, "must be from 0 to 100"

pub data Costs {
  price_per_mwh: Money,
  turbine_cost: Money,
  yearly_upkeep: Money,
  life_years: Years,
  discount_percent: Percent,
}

// The upkeep, and the level payment at each year's end that repays the turbine over its life.
pub fn Costs.per_year(self) -> F64 {
  var worth_today = 0.0, discount = 1.0
  for _ in 0..@life_years {
    discount /= 1.0 + @discount_percent / 100.0
    worth_today += discount
  }

  @turbine_cost / worth_today + @yearly_upkeep
}

// The income and the cost are for a year. No price breaks even if there's no energy to sell.
pub data Verdict { income: F64, cost: F64, earns_its_cost: Bool, break_even_price: F64? }

pub fn Costs.verdict(self, added_mwh: F64) -> Verdict {
  claim identical(result.income, added_mwh * @price_per_mwh) and identical(result.cost, @per_year())
  claim result.earns_its_cost == (result.income >= result.cost)

  // A turbine that adds nothing never pays for anything.
  claim if added_mwh <= 0.0 and result.cost > 0.0 { not result.earns_its_cost }

  (income, cost) = (added_mwh * @price_per_mwh, @per_year())
  Verdict {
    income,
    cost,
    earns_its_cost: income >= cost,
    break_even_price: if added_mwh > 0.0 { cost / added_mwh } else { none },
  }
}
