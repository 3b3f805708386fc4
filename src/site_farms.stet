part of site_file

// Reads the site file's farms, which are mine or a neighbor's.

const max_height = 1000.0

data RawFarm {
  name: Text,
  mine: Bool,  // It has no default, so that a neighbor's output can't become mine by a slip.
  turbines: List<RawPoint>,
  model: Text?,
  rotor_diameter: RotorMeters?,
  hub_height: F64?,
}

RawFarm is Json { null_is_none = false }

// The curves that were given with --model. A farm names them, and adds its rotor to make a model.
pub type CurvesByName = Map<Text, Curves>

data Farms { mine: List<Turbine>, neighbors: List<Neighbor> }

// My farms' turbines are all existing ones, in order. No other farm's are.
spec fn my_points(farms: [RawFarm]) -> [Point] {
  farms.filter(farm => farm.mine).flat_map(farm => nearest_points(farm.turbines))
}

spec fn are_as_listed(neighbors: [Neighbor], farms: [RawFarm]) -> Bool {
  theirs = farms.filter(farm => not farm.mine)
  neighbors.size == theirs.size and every index, neighbor in neighbors {
    neighbor.name == theirs[index].name
      and places(neighbor.turbines) == nearest_points(theirs[index].turbines)
  }
}

fn read_farms(raw: RawSite, named_curves: CurvesByName) -> Farms {
  claim if succeeds {
    places(result.mine) == my_points(raw.farms) and are_as_listed(result.neighbors, raw.farms)
  }

  if raw.hub_height is some(height) { check_height("hub_height", height, raw.rotor_diameter) }

  var mine = List<Turbine>(), neighbors = List<Neighbor>()
  for index, farm in raw.farms {
    place = "farms[{index}]"
    check_name(place, farm.name, raw.farms[..index])
    turbines = turbines_of(place, farm, raw, named_curves)
    if farm.mine {
      mine += turbines
    } else {
      neighbors.push(Neighbor { name: farm.name, turbines })
    }
  }

  Farms { mine, neighbors }
}

fn check_name(place: Str, name: Str, earlier: [RawFarm]) {
  trimmed = unicode.trim(name)
  if trimmed.is_empty() { fail bad_input("{place}.name: can't be blank") }
  if name.char_list().any(is_line_break) { fail bad_input("{place}.name: must be one line") }
  if earlier.find_where(farm => unicode.trim(farm.name) == trimmed) is some(twin) {
    fail bad_input("{place}.name: is also the name of farms[{twin}]")
  }
}

fn is_line_break(letter: Char) -> Bool { Int(letter) is 0x0A..=0x0D | 0x85 | 0x2028 | 0x2029 }

fn check_height(name: Str, meters: F64, rotor_meters: F64) {
  if not (rotor_meters / 2.0 <= meters <= max_height) {
    fail bad_input("{name}: must be from half the rotor's diameter to {max_height} meters")
  }
}

fn turbines_of(
  place: Str,
  farm: RawFarm,
  raw: RawSite,
  named_curves: CurvesByName,
) -> List<Turbine> {
  claim if succeeds { places(result) == nearest_points(farm.turbines) }

  if farm.turbines.is_empty() { fail bad_input("{place}.turbines: needs at least one point") }
  design = design_of(place, farm, raw, named_curves)
  points("{place}.turbines", farm.turbines).map(point => Turbine { point, design })
}

fn design_of(place: Str, farm: RawFarm, raw: RawSite, named_curves: CurvesByName) -> Design {
  model = model_of(place, farm, named_curves)
  rotor_meters = farm.rotor_diameter else raw.rotor_diameter
  height = farm.hub_height else {
    if raw.hub_height is some(shared_height) and shared_height < rotor_meters / 2.0 {
      fail bad_input(
        "{place}: needs a hub_height, as the site's is under half its rotor's diameter"
      )
    }

    return Design { model }
  }

  check_height("{place}.hub_height", height, rotor_meters)

  site_height = raw.hub_height
    else fail bad_input("{place}: has a hub_height, so the site needs its own hub_height")
  shear =
    raw.wind_shear else fail bad_input("{place}: has a hub_height, so the site needs a wind_shear")
  Design { model, rise_meters: height - site_height, wind_ratio: (height / site_height).pow(shear) }
}

fn model_of(place: Str, farm: RawFarm, named_curves: CurvesByName) -> Frozen<Model>? {
  if farm.model is none and farm.rotor_diameter is none { return none }
  (some(name), some(rotor_meters)) = (farm.model, farm.rotor_diameter)
    else fail bad_input("{place}: needs both model and rotor_diameter, or neither")
  curves =
    named_curves.get(name) else fail bad_input("{place}.model: no --model is named \"{name}\"")
  Frozen.of(Model { curves, rotor_meters })
}
