{
  "outline": [
    [0, 300], [1400, 0], [3100, 250], [3600, 1300], [2900, 1700],
    [3200, 2700], [1900, 3000], [1500, 2200], [300, 2400]
  ],
  "houses": [[250, 2150], [2450, -50], [3350, 2000]],
  "wetlands": [
    [[1300, 900], [1900, 800], [2200, 1200], [1800, 1550], [1400, 1400]],
    [[2200, 2350], [2550, 2300], [2600, 2600], [2300, 2650]]
  ],
  "existing": [[450, 550], [950, 450]],
  "setbacks": {"outline": 120, "houses": 600, "wetlands": 100},
  "spacing": 390,
  "rotor_diameter": 130,
  "costs": {
    "price_per_mwh": 48,
    "turbine_cost": 4600000,
    "yearly_upkeep": 130000,
    "life_years": 25,
    "discount_percent": 7
  }
}
