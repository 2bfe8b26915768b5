// What makes a plan safe, and a reason true. These definitions are only for claims, and share only
// the lookup of names with the code that's proved against them.
import ./parked { Parked, is_known, park_all }
import ./plan { Ashore, Plan, Reason }
import ./sailing { Lane, Millimeters, Name, Sailing, Trip, Vehicle }
import ./stays { Stay }

pub spec fn is_safe(sailing: Sailing, plan: Plan) -> Bool {
  park_all(sailing, plan.aboard) is some(deck)
    and accounts_for_everyone(sailing, plan)
    and everyone_fits(deck)
    and bumpers_are_apart(deck, sailing.gap_mm)
    and nobody_is_stuck(deck)
    and can_be_loaded(deck)
    and is_balanced(sailing, deck)
}

// Each booked vehicle is either aboard once or ashore once, and no stranger is listed as ashore.
pub spec fn accounts_for_everyone(sailing: Sailing, plan: Plan) -> Bool {
  (every vehicle in sailing.vehicles { times_listed(plan, vehicle.id) == 1 })
    and every left in plan.ashore { sailing.find_vehicle(left.vehicle) is not none }
}

pub spec fn times_listed(plan: Plan, id: Str) -> Int {
  plan.aboard.count(placed => placed.vehicle == id) + plan.ashore.count(left => left.vehicle == id)
}

pub spec fn everyone_fits(deck: [Parked]) -> Bool {
  every parked in deck {
    parked.vehicle.height_mm <= parked.lane.headroom_mm
      and parked.position_mm + parked.vehicle.length_mm <= parked.lane.length_mm
  }
}

pub spec fn is_on_leg(trip: Trip, leg: Int) -> Bool { trip.start <= leg <= trip.stop }

// Neither has driven off by the time the other boards.
pub spec fn sail_together(a: Trip, b: Trip) -> Bool { a.start <= b.stop and b.start <= a.stop }

pub spec fn share_a_lane(a: Parked, b: Parked) -> Bool {
  a.lane_number == b.lane_number and sail_together(a.trip, b.trip)
}

pub spec fn bumpers_are_apart(deck: [Parked], gap_mm: Int) -> Bool {
  every i, a in deck {
    every j, b in deck {
      if i != j and share_a_lane(a, b) {
        a.position_mm + a.vehicle.length_mm + gap_mm <= b.position_mm
          or b.position_mm + b.vehicle.length_mm + gap_mm <= a.position_mm
      }
    }
  }
}

// Whoever is nearer to a lane's exit leaves no later than those behind.
pub spec fn nobody_is_stuck(deck: [Parked]) -> Bool {
  every behind in deck {
    every ahead in deck {
      if share_a_lane(ahead, behind) and ahead.position_mm < behind.position_mm {
        ahead.trip.stop <= behind.trip.stop
      }
    }
  }
}

pub spec fn can_be_loaded(deck: [Parked]) -> Bool {
  every at in 0..deck.size { has_a_way_in(deck, at) }
}

// Whoever is already in the lane is farther from its entry. Vehicles board in route order, and in
// the deck's order at each place.
pub spec fn has_a_way_in(deck: [Parked], at: Int) -> Bool {
  deck.get(at) is some(later) and every earlier_at, earlier in deck {
    if share_a_lane(earlier, later)
        and (earlier.trip.start < later.trip.start
          or (earlier.trip.start == later.trip.start and earlier_at < at)) {
      if later.lane.entry is some(end) and end != later.lane.exit {
        earlier.position_mm <= later.position_mm
      } else {
        earlier.position_mm >= later.position_mm
      }
    }
  }
}

pub spec fn is_balanced(sailing: Sailing, deck: [Parked]) -> Bool {
  every leg in 0..sailing.ports.size {
    -sailing.moment_limit_kg_mm <= moment_on(deck, leg) <= sailing.moment_limit_kg_mm
  }
}

pub spec fn moment_on(deck: [Parked], leg: Int) -> Int {
  deck.sum(parked => if is_on_leg(parked.trip, leg) {
    parked.vehicle.weight_kg * parked.lane.offset_mm
  } else {
    0
  })
}

// Each vehicle can go in any lane or stay ashore, and that makes at most about a million ways.
pub spec fn is_small(sailing: Sailing) -> Bool {
  (sailing.lanes.size + 1).power(sailing.vehicles.size) <= 1_048_576
}

// No safe plan finds a place for a vehicle that this one leaves, without leaving an earlier booking
// that this one takes.
pub spec fn is_fair(sailing: Sailing, plan: Plan) -> Bool {
  is_fair_to_first(sailing, plan, sailing.vehicles.size)
}

// The same, for just the first `count` bookings.
pub spec fn is_fair_to_first(sailing: Sailing, plan: Plan, count: Int) -> Bool {
  every other: Plan {
    if is_safe(sailing, other) { is_no_fairer(sailing, other, plan, count) }
  }
}

pub spec fn is_no_fairer(sailing: Sailing, other: Plan, plan: Plan, count: Int) -> Bool {
  every at, vehicle in sailing.vehicles {
    if at < count and takes(other, vehicle) and not takes(plan, vehicle) {
      any earlier in sailing.vehicles[..at] { takes(plan, earlier) and not takes(other, earlier) }
    }
  }
}

// With no warning, priority is exact. With one, it's exact up to the booking that's named, which is
// ashore and isn't plainly ruled out.
pub spec fn is_true_warning(sailing: Sailing, plan: Plan, gave_up_on: Name?) -> Bool {
  id = gave_up_on else return is_fair(sailing, plan)
  sailing.find_vehicle(id) is some(number)
    and is_fair_to_first(sailing, plan, number)
    and not takes(plan, sailing.vehicles[number])
    and not is_small(sailing)
    and (any lane in sailing.lanes { suits(sailing.vehicles[number], lane) })
    and every leg in sailing.starts[number]..sailing.stops[number] + 1 {
      queue_mm(sailing, plan, number, leg) <= deck_mm(sailing)
    }
}

// The length that a booking and the earlier ones aboard need on a leg, with a gap for each.
pub spec fn queue_mm(sailing: Sailing, plan: Plan, number: Int, leg: Int) -> Int {
  range_list(0, sailing.vehicles.size)
    .sum(
      at => if sailing.vehicles.get(at) is some(vehicle)
          and (at == number or (at < number and takes(plan, vehicle)))
          and sailing.starts[at] <= leg <= sailing.stops[at] {
        vehicle.length_mm + sailing.gap_mm
      } else {
        0
      }
    )
}

// The length of all the lanes together, with the one gap that each lane's last vehicle doesn't
// need.
pub spec fn deck_mm(sailing: Sailing) -> Int {
  sailing.lanes.sum(lane => lane.length_mm + sailing.gap_mm)
}

// Nobody is left ashore who could take the lane of a later booking, in its stead.
pub spec fn nobody_jumps_the_queue(sailing: Sailing, plan: Plan) -> Bool {
  park_all(sailing, plan.aboard) is some(deck) and every number, vehicle in sailing.vehicles {
    every at, parked in deck {
      if not takes(plan, vehicle)
          and sailing.find_vehicle(parked.vehicle.id) is some(later)
          and later > number {
        not could_replace(sailing, deck, vehicle, sailing.trip(number), at)
      }
    }
  }
}

pub spec fn could_replace(
  sailing: Sailing,
  deck: [Parked],
  vehicle: Vehicle,
  trip: Trip,
  at: Int,
) -> Bool {
  parked = deck.get(at) else return false
  stays = stays_in(deck, parked.lane_number, sailing.gap_mm)
  stay = Stay { trip, space_mm: vehicle.length_mm + sailing.gap_mm }
  suits(vehicle, parked.lane)
    and could_park(stays.with_item_at(at, stay), parked.lane, sailing.gap_mm)
    and every leg in 0..sailing.ports.size {
      added = if is_on_leg(trip, leg) { vehicle.weight_kg * parked.lane.offset_mm } else { 0 }
      removed = if is_on_leg(parked.trip, leg) {
        parked.vehicle.weight_kg * parked.lane.offset_mm
      } else {
        0
      }

      (moment_on(deck, leg) + added - removed).abs() <= sailing.moment_limit_kg_mm
    }
}

pub spec fn takes(plan: Plan, vehicle: Vehicle) -> Bool {
  any placed in plan.aboard { placed.vehicle == vehicle.id }
}

pub spec fn knows_every_name(sailing: Sailing, plan: Plan) -> Bool {
  (every placed in plan.aboard { is_known(sailing, placed) })
    and every left in plan.ashore { sailing.find_vehicle(left.vehicle) is not none }
}

// Both plans have the same placements, and the same vehicles ashore in the same order.
pub spec fn differs_only_in_reasons(a: Plan, b: Plan) -> Bool {
  a.aboard == b.aboard
    and a.ashore.size == b.ashore.size
    and every at, left in a.ashore { left.vehicle == b.ashore[at].vehicle }
}

// Both plans mark the same places in `ashore` as no-shows.
pub spec fn has_same_no_shows(a: Plan, b: Plan) -> Bool {
  a.ashore.size == b.ashore.size and every at, left in a.ashore {
    (left.reason == :no_show) == (b.ashore[at].reason == :no_show)
  }
}

// Someone is named, all those named are booked, the plan is safe, and the ship doesn't need their
// weight.
pub spec fn can_strike(sailing: Sailing, plan: Plan, names: [Text]) -> Bool {
  names.size > 0
    and (every name in names { sailing.find_vehicle(name) is not none })
    and is_safe(sailing, plan)
    and park_all(sailing, plan.aboard) is some(deck)
    and is_balanced(sailing, deck.filter(parked => not names.has(parked.vehicle.id)))
}

// Those who were ashore keep their places, and only named vehicles follow them. The no-shows are
// just those named, and those who were no-shows before.
pub spec fn marks_no_shows(after: [Ashore], before: [Ashore], names: [Text]) -> Bool {
  after.size >= before.size
    and (every name in names {
      any left in after { left.vehicle == name }
    })
    and every at, left in after {
      if at < before.size {
        left.vehicle == before[at].vehicle
          and (left.reason == :no_show)
            == (names.has(left.vehicle) or before[at].reason == :no_show)
      } else {
        names.has(left.vehicle) and left.reason == :no_show
      }
    }
}

pub spec fn reasons_are_true(sailing: Sailing, plan: Plan) -> Bool {
  park_all(sailing, plan.aboard) is some(deck)
    and every left in plan.ashore { is_explained(sailing, deck, left) }
}

// A no-show is taken on the user's word.
pub spec fn is_explained(sailing: Sailing, deck: [Parked], left: Ashore) -> Bool {
  sailing.find_vehicle(left.vehicle) is some(number)
    and (left.reason == :no_show
      or is_true_reason(sailing, deck, sailing.vehicles[number], sailing.trip(number), left.reason))
}

// Each reason rules out the others, and having none means that the vehicle could board.
pub spec fn is_true_reason(
  sailing: Sailing,
  deck: [Parked],
  vehicle: Vehicle,
  trip: Trip,
  reason: Reason?,
) -> Bool {
  clears_a_lane = any lane in sailing.lanes { vehicle.height_mm <= lane.headroom_mm }
  suits_a_lane = any lane in sailing.lanes { suits(vehicle, lane) }
  balances_in_a_lane = any lane in sailing.lanes {
    suits(vehicle, lane) and not would_tip(sailing, deck, vehicle.weight_kg * lane.offset_mm, trip)
  }

  finds_length = any number in 0..sailing.lanes.size {
    has_length(sailing, deck, vehicle, trip, number)
  }

  finds_room = any number in 0..sailing.lanes.size {
    has_room(sailing, deck, vehicle, trip, number)
  }

  could_board = any number, lane in sailing.lanes {
    has_room(sailing, deck, vehicle, trip, number)
      and not would_tip(sailing, deck, vehicle.weight_kg * lane.offset_mm, trip)
  }

  is_full = not finds_room and not finds_length
  match reason {
    some(:too_tall) => not clears_a_lane
    some(:too_long) => clears_a_lane and not suits_a_lane
    some(:blocked) => finds_length and not finds_room
    some(:no_room) => is_full and balances_in_a_lane
    some(:unbalanced) => finds_room and not could_board
    some(:no_room_and_unbalanced) => is_full and suits_a_lane and not balances_in_a_lane
    some(:no_show) => false  // Nothing about the deck can show this.
    none => could_board
  }
}

pub spec fn suits(vehicle: Vehicle, lane: Lane) -> Bool {
  vehicle.height_mm <= lane.headroom_mm and vehicle.length_mm <= lane.length_mm
}

// The vehicle and all the lane's others could be parked there, at whatever positions.
pub spec fn has_room(
  sailing: Sailing,
  deck: [Parked],
  vehicle: Vehicle,
  trip: Trip,
  number: Int,
) -> Bool {
  lane = sailing.lanes.get(number) else return false
  stay = Stay { trip, space_mm: vehicle.length_mm + sailing.gap_mm }
  suits(vehicle, lane)
    and could_park(stays_in(deck, number, sailing.gap_mm) + [stay], lane, sailing.gap_mm)
}

// The lane has enough length free on every leg of the trip, whoever would be in the way.
pub spec fn has_length(
  sailing: Sailing,
  deck: [Parked],
  vehicle: Vehicle,
  trip: Trip,
  number: Int,
) -> Bool {
  lane = sailing.lanes.get(number) else return false
  suits(vehicle, lane) and every leg in trip.start..trip.stop + 1 {
    taken_mm(deck, number, leg, sailing.gap_mm) + vehicle.length_mm <= lane.length_mm
  }
}

pub spec fn would_tip(sailing: Sailing, deck: [Parked], added: Int, trip: Trip) -> Bool {
  any leg in trip.start..trip.stop + 1 {
    not (-sailing.moment_limit_kg_mm <= moment_on(deck, leg) + added <= sailing.moment_limit_kg_mm)
  }
}

pub spec fn taken_mm(deck: [Parked], lane_number: Int, leg: Int, gap_mm: Int) -> Int {
  deck.sum(parked => if parked.lane_number == lane_number and is_on_leg(parked.trip, leg) {
    parked.vehicle.length_mm + gap_mm
  } else {
    0
  })
}

// What each vehicle on the deck needs of this lane, which is no space if it's in another.
pub spec fn stays_in(deck: [Parked], lane_number: Int, gap_mm: Millimeters) -> [Stay] {
  deck.map(parked => Stay {
    trip: parked.trip,
    space_mm: if parked.lane_number == lane_number { parked.vehicle.length_mm + gap_mm } else { 0 },
  })
}

// Some positions in the lane would do for all these vehicles. The last needs no gap, so a lane has
// room for one gap more than its length.
pub spec fn could_park(stays: [Stay], lane: Lane, gap_mm: Int) -> Bool {
  could_line_up(stays, lane.length_mm + gap_mm, lane.entry is some(end) and end != lane.exit)
}

pub spec data Parking { positions_mm: List<Int> }

pub spec fn could_line_up(stays: [Stay], room_mm: Int, is_drive_through: Bool) -> Bool {
  opaque

  any parking: Parking {
    is_parking(stays, parking.positions_mm, room_mm, is_drive_through)
  }
}

// At these positions everyone is inside the lane, and of any two who sail together, one is ahead.
pub spec fn is_parking(
  stays: [Stay],
  positions_mm: [Int],
  room_mm: Int,
  is_drive_through: Bool,
) -> Bool {
  positions_mm.size == stays.size
    and (every at, stay in stays {
      if stay.space_mm > 0 {
        0 <= positions_mm[at] and positions_mm[at] + stay.space_mm <= room_mm
      }
    })
    and every i, a in stays {
      every j, b in stays {
        if i != j and a.space_mm > 0 and b.space_mm > 0 and sail_together(a.trip, b.trip) {
          (positions_mm[i] + a.space_mm <= positions_mm[j]
              and may_be_ahead(a.trip, b.trip, is_drive_through))
            or (positions_mm[j] + b.space_mm <= positions_mm[i]
              and may_be_ahead(b.trip, a.trip, is_drive_through))
        }
      }
    }
}

// With `a` nearer to the exit than `b`, neither has to pass the other to drive on or off.
pub spec fn may_be_ahead(a: Trip, b: Trip, is_drive_through: Bool) -> Bool {
  a.stop <= b.stop and if is_drive_through { a.start <= b.start } else { a.start >= b.start }
}
