// What the user tells us: the deck, the route and the vehicles.
import json { Json }

// Measurements are whole numbers that fit in 32 bits, which keeps all the arithmetic exact.
pub const max_measurement = 2_147_483_647

pub type Millimeters = Int where 1 <= it <= max_measurement
pub type Kilograms = Int where 1 <= it <= max_measurement
pub type Offset = Int where -max_measurement <= it <= max_measurement
pub type MomentLimit = Int where it >= 0
pub type Name = Text where not it.is_empty(), "can't be empty"
pub type End = bow | stern

pub data Lane {
  id: Name,
  length_mm: Millimeters,
  headroom_mm: Millimeters,
  offset_mm: Offset,  // From the centerline, positive to starboard.
  exit: End,
  entry: End? = none,  // The end that vehicles drive on by, which is the exit if it's none.
}

pub fn Lane.is_drive_through(self) -> Bool { (@entry else @exit) != @exit }

pub data Vehicle {
  id: Name,
  length_mm: Millimeters,
  height_mm: Millimeters,
  weight_kg: Kilograms,
  destination: Name,
  origin: Name? = none,  // The port where it boards, which is the first quay if it's none.
}

// Returns what this vehicle adds to the list moment while it's in the lane, in kg·mm.
pub fn Vehicle.moment_in(self, lane: Lane) -> Int { @weight_kg * lane.offset_mm }

pub data Description {
  ports: List<Name>,  // The ports of call in order, after the first quay.
  moment_limit_kg_mm: MomentLimit,
  gap_mm: Millimeters = 500,  // The least room between two bumpers.
  lanes: List<Lane>,
  vehicles: List<Vehicle>,  // In order of priority.
}

pub Description is Json

pub type InvalidSailing =
  | no_ports
  | no_lanes
  | repeated_port(Text)
  | repeated_lane(Text)
  | repeated_vehicle(Text)
  | unknown_destination(vehicle: Text, destination: Text)
  | unknown_origin(vehicle: Text, origin: Text)
  | origin_too_late(vehicle: Text, origin: Text, destination: Text)

pub InvalidSailing is Shown {
  fn text(self) -> Text {
    match self {
      :no_ports => "there are no ports"
      :no_lanes => "there are no lanes"
      :repeated_port(name) => "two ports are named {name}"
      :repeated_lane(id) => "two lanes are named {id}"
      :repeated_vehicle(id) => "two vehicles are named {id}"
      :unknown_destination(vehicle, destination) =>
        "{vehicle} is bound for {destination}, which isn't one of the ports"
      :unknown_origin(vehicle, origin) =>
        "{vehicle} boards at {origin}, which isn't one of the ports"
      :origin_too_late(vehicle, origin, destination) =>
        "{vehicle} boards at {origin}, which doesn't come before its destination, {destination}"
    }
  }
}

// The first and the last leg that a vehicle is aboard for.
pub data Trip { start: Size, stop: Size } where start <= stop

pub fn Trip.has_leg(self, leg: Size) -> Bool { @start <= leg <= @stop }

pub fn Trip.shares_a_leg(self, other: Trip) -> Bool {
  @start <= other.stop and other.start <= @stop
}

// A description in which each name means one thing, and each trip goes forward along the route.
//
// Ports are numbered from 0, and leg n is the crossing that ends at port n. A vehicle's stop is the
// number of its destination, and its start is the leg that leaves its origin, or 0 if it has none.
// So it's aboard for the legs from its start to its stop.
pub type Sailing {
  pub readonly ports: List<Name>,
  pub readonly moment_limit_kg_mm: MomentLimit,
  pub readonly gap_mm: Millimeters,
  pub readonly lanes: List<Lane>,
  pub readonly vehicles: List<Vehicle>,
  pub readonly starts: List<Size>,  // One for each vehicle.
  pub readonly stops: List<Size>,   // One for each vehicle.
  pub readonly has_pickups: Bool,   // Whether any booking has an origin.
  lane_numbers: Map<Text, Size>,
  vehicle_numbers: Map<Text, Size>,
}
  claim @ports.size > 0 and @lanes.size > 0 and @stops.size == @vehicles.size
  // A Map holds no more names than this, which keeps the sums of moments within an i128.
  claim @ports.size < 1 << 32 and @vehicles.size < 1 << 32
  claim every at, stop in @stops {
    stop < @ports.size and @ports[stop] == @vehicles[at].destination
  }
  claim @starts.size == @vehicles.size
  claim every at, start in @starts {
    start <= @stops[at] and starts_from(@ports, start, @vehicles[at].origin)
  }
  claim @has_pickups == any start in @starts { start > 0 }
  claim every at, port in @ports { not @ports[..at].has(port) }
  claim every at, lane in @lanes { @lane_numbers.get(lane.id) == at }
  claim every id, at in @lane_numbers { at < @lanes.size and @lanes[at].id == id }
  claim every at, vehicle in @vehicles { @vehicle_numbers.get(vehicle.id) == at }
  claim every id, at in @vehicle_numbers { at < @vehicles.size and @vehicles[at].id == id }

pub spec fn starts_from(ports: [Name], start: Int, origin: Name?) -> Bool {
  if origin is some(port) {
    0 < start <= ports.size and ports[start - 1] == port
  } else {
    start == 0
  }
}

spec fn has_no_repeats(names: [Name]) -> Bool {
  every j, name in names {
    every i in 0..j { names[i] != name }
  }
}

pub spec fn is_valid(description: Description) -> Bool {
  description.ports.size > 0
    and description.lanes.size > 0
    and has_no_repeats(description.ports)
    and has_no_repeats(description.lanes.map(lane => lane.id))
    and has_no_repeats(description.vehicles.map(vehicle => vehicle.id))
    and every vehicle in description.vehicles { is_on_the_route(description.ports, vehicle) }
}

spec fn is_on_the_route(ports: [Name], vehicle: Vehicle) -> Bool {
  any at, port in ports {
    port == vehicle.destination and (vehicle.origin is not some(origin) or ports[..at].has(origin))
  }
}

pub fn Sailing.new(description: Description) -> Sailing fails InvalidSailing {
  claim succeeds == is_valid(description)
  claim if succeeds {
    result.ports == description.ports
      and result.moment_limit_kg_mm == description.moment_limit_kg_mm
      and result.gap_mm == description.gap_mm
      and result.lanes == description.lanes
      and result.vehicles == description.vehicles
  }

  if description.ports.is_empty() { fail :no_ports }
  if description.lanes.is_empty() { fail :no_lanes }

  port_numbers = number_names(description.ports) catch e { fail :repeated_port(e.name) }
  lane_numbers = number_names(description.lanes.map(lane => lane.id)) catch e {
    fail :repeated_lane(e.name)
  }

  vehicle_numbers = number_names(description.vehicles.map(vehicle => vehicle.id)) catch e {
    fail :repeated_vehicle(e.name)
  }

  var starts = List<Size>(), stops = List<Size>()
  for vehicle in description.vehicles {
    stop = port_numbers.get(vehicle.destination)
      else fail :unknown_destination(vehicle.id, vehicle.destination)
    starts.push(find_start(port_numbers, vehicle, stop))
    stops.push(stop)
  }

  Sailing {
    ports: description.ports,
    moment_limit_kg_mm: description.moment_limit_kg_mm,
    gap_mm: description.gap_mm,
    lanes: description.lanes,
    vehicles: description.vehicles,
    starts,
    stops,
    has_pickups: starts.any(start => start > 0),
    lane_numbers,
    vehicle_numbers,
  }
}

// Returns the legs that the vehicle with this number is aboard for.
pub fn Sailing.trip(self, vehicle: Size) -> Trip {
  proved require vehicle < @vehicles.size
  claim result.start <= result.stop < @ports.size
  claim starts_from(@ports, result.start, @vehicles[vehicle].origin)
  claim @ports[result.stop] == @vehicles[vehicle].destination

  Trip { start: @starts[vehicle], stop: @stops[vehicle] }
}

fn find_start(port_numbers: Map<Text, Size>, vehicle: Vehicle, stop: Size) -> Size
    fails InvalidSailing {
  origin = vehicle.origin else return 0
  port = port_numbers.get(origin) else fail :unknown_origin(vehicle.id, origin)
  if port >= stop {
    fail :origin_too_late(vehicle.id, origin, vehicle.destination)
  }

  port + 1
}

// Returns the position in `lanes` of the lane with this id.
pub fn Sailing.find_lane(self, id: Str) -> Size? {
  claim if result is some(at) { at < @lanes.size and @lanes[at].id == id }
  claim every at, lane in @lanes {
    if lane.id == id { result == at }
  }

  @lane_numbers.get(id)
}

// Returns the position in `vehicles` of the vehicle with this id.
pub fn Sailing.find_vehicle(self, id: Str) -> Size? {
  claim if result is some(at) { at < @vehicles.size and @vehicles[at].id == id }
  claim every at, vehicle in @vehicles {
    if vehicle.id == id { result == at }
  }

  @vehicle_numbers.get(id)
}

data RepeatedName { name: Text }

// Maps each name to its position in the list.
fn number_names(names: [Name]) -> Map<Text, Size> {
  claim succeeds == has_no_repeats(names)
  claim if succeeds { names.size < 1 << 32 }
  claim if succeeds {
    every at, name in names { result.get(name) == at }
  }

  claim if succeeds {
    every name, at in result { at < names.size and names[at] == name }
  }

  var numbers = Map<Text, Size>()
  for at, name in names {
    invariant numbers.size == at
    invariant every known, earlier in numbers { earlier < at and names[earlier] == known }

    if numbers.has(name) { fail RepeatedName { name } }
    numbers[name] = at
  }

  numbers
}
