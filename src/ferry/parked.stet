// Looks up a plan's names, so that the rules can be stated on measurements.
import ./plan { Placement, Position }
import ./sailing { Lane, Sailing, Vehicle }

// A vehicle in its place on the deck.
pub data Parked {
  vehicle: Vehicle,
  stop: Size,
  lane: Lane,
  lane_number: Size,
  position_mm: Position,
}

// Says that `parked` is the sailing's own vehicle and lane, just where the placement puts them.
pub spec fn stands_for(parked: Parked, sailing: Sailing, placement: Placement) -> Bool {
  parked.vehicle.id == placement.vehicle
    and parked.lane.id == placement.lane
    and parked.position_mm == placement.position_mm
    and parked.lane_number < sailing.lanes.size
    and parked.lane == sailing.lanes[parked.lane_number]
    and parked.stop < sailing.ports.size
    and sailing.ports[parked.stop] == parked.vehicle.destination
    and sailing.vehicles.has(parked.vehicle)
}

pub spec fn is_known(sailing: Sailing, placement: Placement) -> Bool {
  sailing.find_vehicle(placement.vehicle) is not none
    and sailing.find_lane(placement.lane) is not none
}

// Returns the vehicles in loading order, or none if the sailing lacks one of the names.
pub fn park_all(sailing: Sailing, placements: [Placement]) -> List<Parked>? {
  claim (result is not none) == every placement in placements { is_known(sailing, placement) }
  claim if result is some(deck) {
    deck.size == placements.size
      and every at, parked in deck { stands_for(parked, sailing, placements[at]) }
  }

  var deck = List<Parked>()
  for placement in placements {
    vehicle = try sailing.find_vehicle(placement.vehicle)
    lane = try sailing.find_lane(placement.lane)
    deck.push(Parked {
      vehicle: sailing.vehicles[vehicle],
      stop: sailing.stops[vehicle],
      lane: sailing.lanes[lane],
      lane_number: lane,
      position_mm: placement.position_mm,
    })
  }

  deck
}
