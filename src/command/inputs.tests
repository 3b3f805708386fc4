// The files that the tests in this folder give to the command. `wakes`, in main.tests, runs it.
import json { Json }
import ../samples { plain_curves }

// `wind` and `curves` are a table's rows, without its header.
pub data Inputs { site: SiteJson, wind: Text, curves: Text, models: List<ModelFile> = [] }

pub data ModelFile { path: Text, curves: Text }

pub type Number = Decimal(3)
pub type Place = (Number, Number)

// The site file, field for field. One that's none is left out of it.
pub data SiteJson {
  outline: List<Place>,
  left_out: List<List<Place>>? = none,
  houses: List<Place>? = none,
  wetlands: List<List<Place>>? = none,
  existing: List<Place>? = none,
  farms: List<FarmJson>? = none,
  setbacks: SetbacksJson,
  spacing: Number,
  rotor_diameter: Number,
  hub_height: Number? = none,
  wind_shear: Number? = none,
  wake_decay: Number? = none,
  costs: CostsJson,
}

pub SiteJson is Json

pub data SetbacksJson { outline: Number, houses: Number, wetlands: Number }

pub data CostsJson {
  price_per_mwh: Int,
  turbine_cost: Int,
  yearly_upkeep: Int,
  life_years: Int,
  discount_percent: Int,
}

pub data FarmJson {
  name: Text,
  mine: Bool,
  turbines: List<Place>,
  model: Text? = none,
  rotor_diameter: Number? = none,
  hub_height: Number? = none,
}

pub fn my_farm(name: Str, turbines: [Place]) -> FarmJson { FarmJson { name, mine: true, turbines } }

pub fn neighbor(name: Str, turbines: [Place]) -> FarmJson {
  FarmJson { name, mine: false, turbines }
}

pub fn FarmJson.of_model(self, model: Str, rotor_diameter: Number) -> FarmJson {
  FarmJson { ..self, model, rotor_diameter }
}

pub fn FarmJson.at_height(self, hub_height: Number) -> FarmJson { FarmJson { ..self, hub_height } }

pub fn rectangle(west: Number, south: Number, east: Number, north: Number) -> List<Place> {
  [(west, south), (east, south), (east, north), (west, north)]
}

// A strip that runs with a west wind, with a turbine at its downwind end.
pub const strip = SiteJson {
  outline: rectangle(-50, -50, 1050, 50),
  houses: [(0, 900)],
  wetlands: [[(0, 200), (100, 200), (0, 300)]],
  existing: [(1000, 0)],
  setbacks: SetbacksJson { outline: 50, houses: 500, wetlands: 30 },
  spacing: 500,
  rotor_diameter: 100,
  wake_decay: 0.1,
  costs: CostsJson {
    price_per_mwh: 50,
    turbine_cost: 4_000_000,
    yearly_upkeep: 100_000,
    life_years: 20,
    discount_percent: 0,
  },
}

// Bare land, with a rotor and costs like the example's.
pub const square = SiteJson {
  outline: rectangle(0, 0, 1000, 1000),
  setbacks: SetbacksJson { outline: 100, houses: 0, wetlands: 0 },
  spacing: 400,
  rotor_diameter: 130,
  costs: CostsJson {
    price_per_mwh: 48,
    turbine_cost: 4_600_000,
    yearly_upkeep: 130_000,
    life_years: 25,
    discount_percent: 7,
  },
}

// The only place for a turbine is [100, 100].
pub const plot = SiteJson { ..square, outline: rectangle(0, 0, 200, 200) }

pub const large_square = SiteJson { ..square, outline: rectangle(0, 0, 2000, 2000) }

pub const west_wind = "270,8,100\n"
pub const four_winds = "0,8,20\n90,8,10\n180,8,30\n270,8,40\n"

// A turbine like the example's, in four rows, six and eight.
pub const coarse_curves = "3,40,0.84\n8,1880,0.79\n12,3400,0.33\n25,3400,0.04\n"

pub const medium_curves =
  "3,40,0.84\n5,440,0.81\n8,1880,0.79\n10,3170,0.62\n12,3400,0.33\n25,3400,0.04\n"

pub const fine_curves = "3,40,0.84\n5,440,0.81\n6,790,0.8\n7,1260,0.8\n8,1880,0.79\n10,3170,0.62\n12,3400,0.33\n25,3400,0.04\n"

pub const v80 = ModelFile {
  path: "models/v80.csv",
  curves: "4,66,0.82\n6,282,0.8\n8,696,0.81\n10,1341,0.79\n12,1866,0.71\n15,2000,0.25\n22,2000,0.07\n",
}

pub const big = ModelFile {
  path: "models/big.csv",
  curves: "3,60,0.86\n6,1250,0.82\n8,2950,0.8\n11,5600,0.5\n24,5600,0.04\n",
}

// Its figures are easy to work out by hand, with `--sector-width 0`.
pub const strip_inputs = Inputs { site: strip, wind: west_wind, curves: plain_curves }
