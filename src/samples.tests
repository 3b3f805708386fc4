// Inputs that several modules' tests share. The helpers take meters.
import ./costs { Costs }
import ./curves
import ./geometry { Point, Polygon }
import ./site { Setbacks, Site }
import ./turbine { Design, Model, Turbine }
import ./wakes { Solver }
import ./wind
import ./wind_table { Degrees }

pub fn at(x: Int, y: Int) -> Point { Point { x: x * 1000, y: y * 1000 } }

pub fn turbine_at(x: Int, y: Int, design: Design = Design {}) -> Turbine {
  Turbine { point: at(x, y), design }
}

pub fn shape(corners: [Point]) -> Polygon {
  Polygon(corners) catch _ { panic("a bad sample") }
}

pub fn rectangle(west: Int, south: Int, east: Int, north: Int) -> Polygon {
  shape([at(west, south), at(east, south), at(east, north), at(west, north)])
}

// A site with nothing on it and no setbacks.
pub fn open_land(take outline: Polygon, spacing: Int) -> Site {
  setbacks = Setbacks { outline: 0, houses: 0, wetlands: 0 }
  Site {
    outline,
    left_out: [],
    houses: [],
    wetlands: [],
    setbacks,
    spacing: spacing * 1000,
    existing: [],
  }
}

// A 2 km square with a house, a wetland and an existing turbine.
pub fn mixed_site() -> Site {
  Site {
    outline: rectangle(0, 0, 2000, 2000),
    left_out: [],
    houses: [at(500, 500)],
    wetlands: [rectangle(1200, 1200, 1600, 1600)],
    setbacks: Setbacks { outline: 100_000, houses: 300_000, wetlands: 50_000 },
    spacing: 400_000,
    existing: [turbine_at(1500, 500)],
  }
}

// From 4 to 12 m/s, the power rises by 250 kW and the thrust falls by 0.05 for each m/s.
pub const plain_curves = "4,0,0.95\n12,2000,0.55\n25,2000,0.1\n"

// A model whose curves have these rows.
pub fn model(rotor_meters: F64, rows: Str) -> Frozen<Model> {
  read = curves.read("speed,power_kw,thrust_coefficient\n{rows}") catch _ { panic("a bad sample") }
  Frozen.of(Model { curves: read, rotor_meters })
}

// A 100 m rotor in these rows of wind, which have a direction, a speed and a percentage.
pub fn solver_for(rows: Str, sector_degrees: Degrees? = 0.0) -> Solver {
  Solver {
    new_model: model(100.0, plain_curves),
    rose: wind.read("direction,speed,percent\n{rows}", sector_degrees) catch _ {
      panic("a bad sample")
    },
    wake_decay: 0.1,
  }
}

// The wind is mostly from the west, in sectors of 45 degrees.
pub fn mixed_winds() -> Solver {
  solver_for("270,7,30\n270,11,20\n225,9,25\n0,6,15\n90,14,10\n", none)
}

// A turbine costs 300,000 a year, so it needs 6000 MWh.
pub const plain_costs = Costs {
  price_per_mwh: 50.0,
  turbine_cost: 4_000_000.0,
  yearly_upkeep: 100_000.0,
  life_years: 20,
  discount_percent: 0.0,
}
