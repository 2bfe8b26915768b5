// The rules that the library is proved to keep. This file says what makes a plan safe. Its parts
// have the rules on priority and the warning, on reasons and on strikes, and say when vehicles
// could be parked together.
//
// These definitions are only for claims, and share only the lookup of names with the code that's
// proved against them.
part rules/parking, rules/priority, rules/reasons, rules/strikes

import ./parked { Parked, is_known, park_all }
import ./plan { Ashore, Plan, Reason }
import ./sailing { Lane, Millimeters, Name, Sailing, Trip, Vehicle }
import ./stays { Stay }

pub spec fn is_safe(sailing: Sailing, plan: Plan) -> Bool {
  park_all(sailing, plan.aboard) is some(deck)
    and accounts_for_everyone(sailing, plan)
    and everyone_fits(deck)
    and bumpers_are_apart(deck, sailing.gap_mm)
    and nobody_is_stuck(deck)
    and can_be_loaded(deck)
    and is_balanced(sailing, deck)
}

// Each booked vehicle is either aboard once or ashore once, and no stranger is listed as ashore.
pub spec fn accounts_for_everyone(sailing: Sailing, plan: Plan) -> Bool {
  (every vehicle in sailing.vehicles { times_listed(plan, vehicle.id) == 1 })
    and every left in plan.ashore { sailing.find_vehicle(left.vehicle) is not none }
}

pub spec fn times_listed(plan: Plan, id: Str) -> Int {
  plan.aboard.count(placed => placed.vehicle == id) + plan.ashore.count(left => left.vehicle == id)
}

pub spec fn everyone_fits(deck: [Parked]) -> Bool {
  every parked in deck {
    parked.vehicle.height_mm <= parked.lane.headroom_mm
      and parked.position_mm + parked.vehicle.length_mm <= parked.lane.length_mm
  }
}

pub spec fn is_on_leg(trip: Trip, leg: Int) -> Bool { trip.start <= leg <= trip.stop }

// Neither has driven off by the time the other boards.
pub spec fn sail_together(a: Trip, b: Trip) -> Bool { a.start <= b.stop and b.start <= a.stop }

pub spec fn share_a_lane(a: Parked, b: Parked) -> Bool {
  a.lane_number == b.lane_number and sail_together(a.trip, b.trip)
}

pub spec fn bumpers_are_apart(deck: [Parked], gap_mm: Int) -> Bool {
  every i, a in deck {
    every j, b in deck {
      if i != j and share_a_lane(a, b) {
        a.position_mm + a.vehicle.length_mm + gap_mm <= b.position_mm
          or b.position_mm + b.vehicle.length_mm + gap_mm <= a.position_mm
      }
    }
  }
}

// Whoever is nearer to a lane's exit leaves no later than those behind.
pub spec fn nobody_is_stuck(deck: [Parked]) -> Bool {
  every behind in deck {
    every ahead in deck {
      if share_a_lane(ahead, behind) and ahead.position_mm < behind.position_mm {
        ahead.trip.stop <= behind.trip.stop
      }
    }
  }
}

pub spec fn can_be_loaded(deck: [Parked]) -> Bool {
  every at in 0..deck.size { has_a_way_in(deck, at) }
}

// Whoever is already in the lane is farther from its entry. Vehicles board in route order, and in
// the deck's order at each place.
pub spec fn has_a_way_in(deck: [Parked], at: Int) -> Bool {
  deck.get(at) is some(later) and every earlier_at, earlier in deck {
    if share_a_lane(earlier, later)
        and (earlier.trip.start < later.trip.start
          or (earlier.trip.start == later.trip.start and earlier_at < at)) {
      if later.lane.entry is some(end) and end != later.lane.exit {
        earlier.position_mm <= later.position_mm
      } else {
        earlier.position_mm >= later.position_mm
      }
    }
  }
}

pub spec fn is_balanced(sailing: Sailing, deck: [Parked]) -> Bool {
  every leg in 0..sailing.ports.size {
    -sailing.moment_limit_kg_mm <= moment_on(deck, leg) <= sailing.moment_limit_kg_mm
  }
}

pub spec fn moment_on(deck: [Parked], leg: Int) -> Int {
  deck.sum(parked => if is_on_leg(parked.trip, leg) {
    parked.vehicle.weight_kg * parked.lane.offset_mm
  } else {
    0
  })
}
