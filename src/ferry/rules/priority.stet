// Who has to be given a place, and what makes a warning true.
part of rules

// Each vehicle can go in any lane or stay ashore, and that makes at most about a million ways.
pub spec fn is_small(sailing: Sailing) -> Bool {
  (sailing.lanes.size + 1).power(sailing.vehicles.size) <= 1_048_576
}

// No safe plan finds a place for a vehicle that this one leaves, without leaving an earlier booking
// that this one takes.
pub spec fn is_fair(sailing: Sailing, plan: Plan) -> Bool {
  is_fair_to_first(sailing, plan, sailing.vehicles.size)
}

// The same, for just the first `count` bookings.
pub spec fn is_fair_to_first(sailing: Sailing, plan: Plan, count: Int) -> Bool {
  every other: Plan {
    if is_safe(sailing, other) { is_no_fairer(sailing, other, plan, count) }
  }
}

pub spec fn is_no_fairer(sailing: Sailing, other: Plan, plan: Plan, count: Int) -> Bool {
  every at, vehicle in sailing.vehicles {
    if at < count and takes(other, vehicle) and not takes(plan, vehicle) {
      any earlier in sailing.vehicles[..at] { takes(plan, earlier) and not takes(other, earlier) }
    }
  }
}

// Nobody is left ashore who could take the lane of a later booking, in its stead.
pub spec fn nobody_jumps_the_queue(sailing: Sailing, plan: Plan) -> Bool {
  park_all(sailing, plan.aboard) is some(deck) and every number, vehicle in sailing.vehicles {
    every at, parked in deck {
      if not takes(plan, vehicle)
          and sailing.find_vehicle(parked.vehicle.id) is some(later)
          and later > number {
        not could_replace(sailing, deck, vehicle, sailing.trip(number), at)
      }
    }
  }
}

pub spec fn could_replace(
  sailing: Sailing,
  deck: [Parked],
  vehicle: Vehicle,
  trip: Trip,
  at: Int,
) -> Bool {
  parked = deck.get(at) else return false
  stays = stays_in(deck, parked.lane_number, sailing.gap_mm)
  stay = Stay { trip, space_mm: vehicle.length_mm + sailing.gap_mm }
  suits(vehicle, parked.lane)
    and could_park(stays.with_item_at(at, stay), parked.lane, sailing.gap_mm)
    and every leg in 0..sailing.ports.size {
      added = if is_on_leg(trip, leg) { vehicle.weight_kg * parked.lane.offset_mm } else { 0 }
      removed = if is_on_leg(parked.trip, leg) {
        parked.vehicle.weight_kg * parked.lane.offset_mm
      } else {
        0
      }

      (moment_on(deck, leg) + added - removed).abs() <= sailing.moment_limit_kg_mm
    }
}

pub spec fn takes(plan: Plan, vehicle: Vehicle) -> Bool {
  any placed in plan.aboard { placed.vehicle == vehicle.id }
}

// With no warning, priority is exact. With one, it's exact up to the booking that's named, which is
// ashore and isn't plainly ruled out.
pub spec fn is_true_warning(sailing: Sailing, plan: Plan, gave_up_on: Name?) -> Bool {
  id = gave_up_on else return is_fair(sailing, plan)
  sailing.find_vehicle(id) is some(number)
    and is_fair_to_first(sailing, plan, number)
    and not takes(plan, sailing.vehicles[number])
    and not is_small(sailing)
    and (any lane in sailing.lanes { suits(sailing.vehicles[number], lane) })
    and every leg in sailing.starts[number]..sailing.stops[number] + 1 {
      queue_mm(sailing, plan, number, leg) <= deck_mm(sailing)
    }
}

// The length that a booking and the earlier ones aboard need on a leg, with a gap for each.
pub spec fn queue_mm(sailing: Sailing, plan: Plan, number: Int, leg: Int) -> Int {
  range_list(0, sailing.vehicles.size)
    .sum(
      at => if sailing.vehicles.get(at) is some(vehicle)
          and (at == number or (at < number and takes(plan, vehicle)))
          and sailing.starts[at] <= leg <= sailing.stops[at] {
        vehicle.length_mm + sailing.gap_mm
      } else {
        0
      }
    )
}

// The length of all the lanes together, with the one gap that each lane's last vehicle doesn't
// need.
pub spec fn deck_mm(sailing: Sailing) -> Int {
  sailing.lanes.sum(lane => lane.length_mm + sailing.gap_mm)
}
