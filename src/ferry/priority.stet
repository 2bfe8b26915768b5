// The search only compares choices of lanes. This proves that it overlooks no safe plan by that,
// however the plan's vehicles are positioned and loaded.
import ./parked { Parked, park_all }
import ./places {
  can_displace, can_sail, follows_priority, has_lanes, has_totals, is_aboard, nobody_can_displace,
  one_move, parks, totals_agree,
}
import ./plan { Plan }
import ./rules
import ./sailing { Sailing }

spec fn takes_just(sailing: Sailing, plan: Plan, places: [Size]) -> Bool {
  every number, vehicle in sailing.vehicles {
    rules.takes(plan, vehicle) == is_aboard(sailing, places, number)
  }
}

pub proof fn priority_holds_for_plans(sailing: Sailing, places: [Size], plan: Plan) {
  require every number, vehicle in sailing.vehicles {
    plan.aboard.count(placed => placed.vehicle == vehicle.id)
      == Int(is_aboard(sailing, places, number))
  }

  claim if follows_priority(sailing, places, sailing.vehicles.size) { rules.is_fair(sailing, plan) }

  prove takes_just(sailing, plan, places)
  prove every other: Plan {
    if rules.is_safe(sailing, other) and follows_priority(sailing, places, sailing.vehicles.size) {
      rules.is_no_fairer(sailing, other, plan)
    }
  } by {
    safe_plan_can_sail(sailing, other)
  }
}

pub proof fn no_displacing_means_no_jumping(
  sailing: Sailing,
  places: [Size],
  plan: Plan,
  deck: List<Parked>,
) {
  require can_sail(sailing, places), nobody_can_displace(sailing, places)
  require park_all(sailing, plan.aboard) == deck
  require has_lanes(sailing, places, deck), has_totals(sailing, places, deck)
  require every number, vehicle in sailing.vehicles {
    plan.aboard.count(placed => placed.vehicle == vehicle.id)
      == Int(is_aboard(sailing, places, number))
  }

  claim rules.nobody_jumps_the_queue(sailing, plan)

  prove takes_just(sailing, plan, places)
  prove every at, vehicle in sailing.vehicles {
    every spot, parked in deck {
      if not is_aboard(sailing, places, at)
          and sailing.find_vehicle(parked.vehicle.id) is some(later)
          and later > at {
        not rules.could_replace(sailing, deck, vehicle, sailing.trip(at), spot)
      }
    }
  } by {
    replacing_is_displacing(sailing, places, deck, at, spot)
  }
}

proof fn replacing_is_displacing(
  sailing: Sailing,
  places: [Size],
  deck: [Parked],
  vehicle: Int,
  at: Int,
) {
  require 0 <= at < deck.size,
    can_sail(sailing, places),
    has_lanes(sailing, places, deck),
    has_totals(sailing, places, deck)
  require 0 <= vehicle < places.size, not is_aboard(sailing, places, vehicle)

  spec later = sailing.find_vehicle(deck[at].vehicle.id) else 0
  claim if vehicle < later
      and rules.could_replace(sailing, deck, sailing.vehicles[vehicle], sailing.trip(vehicle), at) {
    can_displace(sailing, places, vehicle, later)
  }

  one_move(sailing, places, later, sailing.lanes.size)
  one_move(sailing, places.with_item_at(later, sailing.lanes.size), vehicle, places[later])
}

// The choice of lanes that a plan makes.
spec fn places_in(sailing: Sailing, plan: Plan) -> [Size] {
  sailing.vehicles.map(vehicle => place_in(sailing, plan, vehicle.id))
}

spec fn place_in(sailing: Sailing, plan: Plan, id: Str) -> Size {
  at = plan.aboard.find_where(placed => placed.vehicle == id) else return sailing.lanes.size
  sailing.find_lane(plan.aboard[at].lane) else sailing.lanes.size
}

proof fn safe_plan_can_sail(sailing: Sailing, plan: Plan) {
  require rules.is_safe(sailing, plan)
  claim can_sail(sailing, places_in(sailing, plan))
  claim takes_just(sailing, plan, places_in(sailing, plan))

  places = places_in(sailing, plan)
  vehicles: [Size] = plan.aboard.map(placed => sailing.find_vehicle(placed.vehicle) else 0)
  if park_all(sailing, plan.aboard) is some(deck) {
    prove every j, vehicle in vehicles {
      every i in 0..j { vehicles[i] != vehicle }
    }

    prove takes_just(sailing, plan, places)
    totals_agree(sailing, places, vehicles, deck)
    prove every number, lane in sailing.lanes {
      rules.taken_mm(deck, number, 0, sailing.gap_mm) <= lane.length_mm + sailing.gap_mm
    } by {
      spaces_do_not_overlap(deck, number, sailing.gap_mm, lane.length_mm + sailing.gap_mm)
      prove rules.taken_mm(deck, number, 0, sailing.gap_mm)
        == taken_up_to(deck, number, sailing.gap_mm, lane.length_mm + sailing.gap_mm)
    }
  }
}

// What's taken of a lane by the vehicles that end, with their gaps, within `end_mm` of its exit.
spec fn taken_up_to(deck: [Parked], lane: Int, gap_mm: Int, end_mm: Int) -> Int {
  deck.sum(parked => space_up_to(parked, lane, gap_mm, end_mm))
}

spec fn space_up_to(parked: Parked, lane: Int, gap_mm: Int, end_mm: Int) -> Int {
  space_mm = parked.vehicle.length_mm + gap_mm
  if parked.lane_number == lane and parked.position_mm + space_mm <= end_mm { space_mm } else { 0 }
}

// If a vehicle's space ends just at `end_mm`, the other spaces all end by where that one starts.
// Otherwise they all end a millimeter sooner.
proof fn spaces_do_not_overlap(deck: [Parked], lane: Int, gap_mm: Int, end_mm: Int) {
  require rules.bumpers_are_apart(deck, gap_mm), gap_mm >= 0, end_mm >= 0
  decreases end_mm
  claim taken_up_to(deck, lane, gap_mm, end_mm) <= end_mm

  last = deck.find_where(
    parked => parked.lane_number == lane
      and parked.position_mm + parked.vehicle.length_mm + gap_mm == end_mm
  )
  if last is some(at) {
    start_mm = deck[at].position_mm
    spaces_do_not_overlap(deck, lane, gap_mm, start_mm)
  } else if end_mm > 0 {
    spaces_do_not_overlap(deck, lane, gap_mm, end_mm - 1)
  }
}
