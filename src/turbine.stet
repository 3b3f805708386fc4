// A turbine, and how it differs from the new ones.
import ./curves { Curves }
import ./geometry { Point }

// A model of turbine, whether the new one or a standing farm's.
pub data Model { curves: Curves, rotor_meters: F64 }

// The defaults are the new model, at the height of the site and its wind table.
pub data Design {
  model: Frozen<Model>? = none,
  rise_meters: F64 = 0.0,  // how far its hub is above that height
  wind_ratio: F64 = 1.0,   // its free wind over the table's
}

pub data Turbine { point: Point, design: Design = Design {} }

pub fn of_new_model(points: [Point]) -> List<Turbine> { points.map(point => Turbine { point }) }

pub fn places(turbines: [Turbine]) -> List<Point> { turbines.map(turbine => turbine.point) }
