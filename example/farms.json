{
  "outline": [
    [0, 300], [1400, 0], [3100, 250], [3600, 1300], [2900, 1700],
    [3200, 2700], [1900, 3000], [1500, 2200], [300, 2400]
  ],
  "houses": [[250, 2150], [2450, -50], [3350, 2000]],
  "wetlands": [
    [[1300, 900], [1900, 800], [2200, 1200], [1800, 1550], [1400, 1400]],
    [[2200, 2350], [2550, 2300], [2600, 2600], [2300, 2650]]
  ],
  "existing": [[450, 550], [950, 450]],
  "farms": [
    {
      "name": "Old Hill", "mine": true, "model": "v80", "rotor_diameter": 80, "hub_height": 70,
      "turbines": [[2700, 700], [2900, 1050]]
    },
    {
      "name": "Ridge", "mine": false, "hub_height": 125,
      "turbines": [[-250, 600], [-200, 1100], [-150, 1600], [-800, 850], [-750, 1350]]
    },
    {
      "name": "Co-op", "mine": false, "model": "v80", "rotor_diameter": 80, "hub_height": 70,
      "turbines": [[3500, 2100], [3600, 2500]]
    }
  ],
  "setbacks": {"outline": 120, "houses": 600, "wetlands": 100},
  "spacing": 390,
  "rotor_diameter": 130,
  "hub_height": 110,
  "wind_shear": 0.2,
  "costs": {
    "price_per_mwh": 48,
    "turbine_cost": 4600000,
    "yearly_upkeep": 130000,
    "life_years": 25,
    "discount_percent": 7
  }
}
