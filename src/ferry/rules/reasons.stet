// What makes a reason true, and what has to stay the same when reasons are worked out afresh.
part of rules

pub spec fn reasons_are_true(sailing: Sailing, plan: Plan) -> Bool {
  park_all(sailing, plan.aboard) is some(deck)
    and every left in plan.ashore { is_explained(sailing, deck, left) }
}

// A no-show is taken on the user's word.
pub spec fn is_explained(sailing: Sailing, deck: [Parked], left: Ashore) -> Bool {
  sailing.find_vehicle(left.vehicle) is some(number)
    and (left.reason == :no_show
      or is_true_reason(sailing, deck, sailing.vehicles[number], sailing.trip(number), left.reason))
}

// Each reason rules out the others, and having none means that the vehicle could board.
pub spec fn is_true_reason(
  sailing: Sailing,
  deck: [Parked],
  vehicle: Vehicle,
  trip: Trip,
  reason: Reason?,
) -> Bool {
  clears_a_lane = any lane in sailing.lanes { vehicle.height_mm <= lane.headroom_mm }
  suits_a_lane = any lane in sailing.lanes { suits(vehicle, lane) }
  balances_in_a_lane = any lane in sailing.lanes {
    suits(vehicle, lane) and not would_tip(sailing, deck, vehicle.weight_kg * lane.offset_mm, trip)
  }

  finds_length = any number in 0..sailing.lanes.size {
    has_length(sailing, deck, vehicle, trip, number)
  }

  finds_room = any number in 0..sailing.lanes.size {
    has_room(sailing, deck, vehicle, trip, number)
  }

  could_board = any number, lane in sailing.lanes {
    has_room(sailing, deck, vehicle, trip, number)
      and not would_tip(sailing, deck, vehicle.weight_kg * lane.offset_mm, trip)
  }

  is_full = not finds_room and not finds_length
  match reason {
    some(:too_tall) => not clears_a_lane
    some(:too_long) => clears_a_lane and not suits_a_lane
    some(:blocked) => finds_length and not finds_room
    some(:no_room) => is_full and balances_in_a_lane
    some(:unbalanced) => finds_room and not could_board
    some(:no_room_and_unbalanced) => is_full and suits_a_lane and not balances_in_a_lane
    some(:no_show) => false  // Nothing about the deck can show this.
    none => could_board
  }
}

pub spec fn suits(vehicle: Vehicle, lane: Lane) -> Bool {
  vehicle.height_mm <= lane.headroom_mm and vehicle.length_mm <= lane.length_mm
}

// The vehicle and all the lane's others could be parked there, at whatever positions.
pub spec fn has_room(
  sailing: Sailing,
  deck: [Parked],
  vehicle: Vehicle,
  trip: Trip,
  number: Int,
) -> Bool {
  lane = sailing.lanes.get(number) else return false
  stay = Stay { trip, space_mm: vehicle.length_mm + sailing.gap_mm }
  suits(vehicle, lane)
    and could_park(stays_in(deck, number, sailing.gap_mm) + [stay], lane, sailing.gap_mm)
}

// The lane has enough length free on every leg of the trip, whoever would be in the way.
pub spec fn has_length(
  sailing: Sailing,
  deck: [Parked],
  vehicle: Vehicle,
  trip: Trip,
  number: Int,
) -> Bool {
  lane = sailing.lanes.get(number) else return false
  suits(vehicle, lane) and every leg in trip.start..trip.stop + 1 {
    taken_mm(deck, number, leg, sailing.gap_mm) + vehicle.length_mm <= lane.length_mm
  }
}

pub spec fn would_tip(sailing: Sailing, deck: [Parked], added: Int, trip: Trip) -> Bool {
  any leg in trip.start..trip.stop + 1 {
    not (-sailing.moment_limit_kg_mm <= moment_on(deck, leg) + added <= sailing.moment_limit_kg_mm)
  }
}

pub spec fn taken_mm(deck: [Parked], lane_number: Int, leg: Int, gap_mm: Int) -> Int {
  deck.sum(parked => if parked.lane_number == lane_number and is_on_leg(parked.trip, leg) {
    parked.vehicle.length_mm + gap_mm
  } else {
    0
  })
}

pub spec fn knows_every_name(sailing: Sailing, plan: Plan) -> Bool {
  (every placed in plan.aboard { is_known(sailing, placed) })
    and every left in plan.ashore { sailing.find_vehicle(left.vehicle) is not none }
}

// Both plans have the same placements, and the same vehicles ashore in the same order.
pub spec fn differs_only_in_reasons(a: Plan, b: Plan) -> Bool {
  a.aboard == b.aboard
    and a.ashore.size == b.ashore.size
    and every at, left in a.ashore { left.vehicle == b.ashore[at].vehicle }
}

// Both plans mark the same places in `ashore` as no-shows.
pub spec fn has_same_no_shows(a: Plan, b: Plan) -> Bool {
  a.ashore.size == b.ashore.size and every at, left in a.ashore {
    (left.reason == :no_show) == (b.ashore[at].reason == :no_show)
  }
}
