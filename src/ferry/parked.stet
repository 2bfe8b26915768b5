// Vehicles in their places, with a plan's names looked up, so that they can be measured.
import ./plan { Placement, Position }
import ./rules
import ./sailing { Lane, Millimeters, Sailing, Trip, Vehicle, starts_from }

// A vehicle in its place on the deck.
pub data Parked {
  vehicle: Vehicle,
  trip: Trip,
  lane: Lane,
  lane_number: Size,
  position_mm: Position,
}

pub fn Parked.far_end_mm(self) -> Int { @position_mm + @vehicle.length_mm }

// Says whether the two are ever in the same lane at the same time.
fn Parked.meets(self, other: Parked) -> Bool {
  @lane_number == other.lane_number and @trip.shares_a_leg(other.trip)
}

pub fn Parked.is_within(self, gap_mm: Millimeters, other: Parked) -> Bool {
  @meets(other)
    and @position_mm < other.far_end_mm() + gap_mm
    and other.position_mm < @far_end_mm() + gap_mm
}

pub fn Parked.blocks_exit_of(self, other: Parked) -> Bool {
  @meets(other) and @position_mm < other.position_mm and @trip.stop > other.trip.stop
}

// Says whether this vehicle would be in the other's way, if it were loaded first.
pub fn Parked.blocks_entry_of(self, other: Parked) -> Bool {
  if not @meets(other) { return false }
  if other.lane.is_drive_through() {
    @position_mm > other.position_mm
  } else {
    @position_mm < other.position_mm
  }
}

// Returns the list moment in kg·mm on the leg that ends at this port. Starboard is positive.
pub fn leg_moment(deck: [Parked], leg: Size) -> i128 {
  claim result == rules.moment_on(deck, leg)
  claim -(1 << 120) <= result <= 1 << 120

  var moment: i128 = 0
  for parked in deck {
    if parked.trip.has_leg(leg) { moment += parked.vehicle.moment_in(parked.lane) }
  }

  moment
}

// Says that `parked` is the sailing's own vehicle and lane, just where the placement puts them.
pub spec fn stands_for(parked: Parked, sailing: Sailing, placement: Placement) -> Bool {
  parked.vehicle.id == placement.vehicle
    and parked.lane.id == placement.lane
    and parked.position_mm == placement.position_mm
    and parked.lane_number < sailing.lanes.size
    and parked.lane == sailing.lanes[parked.lane_number]
    and parked.trip.start <= parked.trip.stop < sailing.ports.size
    and starts_from(sailing.ports, parked.trip.start, parked.vehicle.origin)
    and sailing.ports[parked.trip.stop] == parked.vehicle.destination
    and (sailing.has_pickups or parked.trip.start == 0)
    and sailing.vehicles.has(parked.vehicle)
}

pub spec fn is_known(sailing: Sailing, placement: Placement) -> Bool {
  sailing.find_vehicle(placement.vehicle) is not none
    and sailing.find_lane(placement.lane) is not none
}

// Returns the vehicles in the plan's order, or none if the sailing lacks one of the names.
pub fn park_all(sailing: Sailing, placements: [Placement]) -> List<Parked>? {
  claim (result is not none) == every placement in placements { is_known(sailing, placement) }
  claim if result is some(deck) {
    deck.size == placements.size
      and every at, parked in deck { stands_for(parked, sailing, placements[at]) }
  }

  var deck = List<Parked>()
  for placement in placements {
    vehicle = try sailing.find_vehicle(placement.vehicle)
    lane = try sailing.find_lane(placement.lane)
    deck.push(Parked {
      vehicle: sailing.vehicles[vehicle],
      trip: sailing.trip(vehicle),
      lane: sailing.lanes[lane],
      lane_number: lane,
      position_mm: placement.position_mm,
    })
  }

  deck
}
