// The search only compares choices of lanes. These lemmas show that it overlooks no safe plan by
// that, however the plan's vehicles are positioned and loaded, and that everyone ashore has a
// reason.
part of packing

spec fn takes_just(sailing: Sailing, plan: Plan, places: [Size]) -> Bool {
  every number, vehicle in sailing.vehicles {
    rules.takes(plan, vehicle) == is_aboard(sailing, places, number)
  }
}

proof fn priority_holds_for_plans(sailing: Sailing, places: [Size], plan: Plan, count: Int) {
  require every number, vehicle in sailing.vehicles {
    plan.aboard.count(placed => placed.vehicle == vehicle.id)
      == Int(is_aboard(sailing, places, number))
  }

  claim if follows_priority(sailing, places, count) { rules.is_fair_to_first(sailing, plan, count) }

  prove takes_just(sailing, plan, places)
  prove every other: Plan {
    if rules.is_safe(sailing, other) and follows_priority(sailing, places, count) {
      rules.is_no_fairer(sailing, other, plan, count)
    }
  } by {
    safe_plan_can_sail(sailing, other)
  }
}

proof fn length_holds_for_plans(sailing: Sailing, places: [Size], plan: Plan, vehicle: Size) {
  require vehicle < places.size, places.size == sailing.vehicles.size
  require has_length_for(sailing, with_earlier(sailing, places, vehicle), vehicle)
  require every number, booking in sailing.vehicles {
    plan.aboard.count(placed => placed.vehicle == booking.id)
      == Int(is_aboard(sailing, places, number))
  }

  claim every leg in sailing.starts[vehicle]..sailing.stops[vehicle] + 1 {
    rules.queue_mm(sailing, plan, vehicle, leg) <= rules.deck_mm(sailing)
  }

  prove takes_just(sailing, plan, places)
  prove every count in 0..sailing.lanes.size + 1 {
    room_above(sailing, count, 0)
      == sailing.lanes[..count].sum(lane => lane.length_mm + sailing.gap_mm)
  }

  prove rules.deck_mm(sailing) == room_above(sailing, sailing.lanes.size, 0)
  prove every leg in 0..sailing.ports.size {
    rules.queue_mm(sailing, plan, vehicle, leg)
      == need_above(sailing, with_earlier(sailing, places, vehicle), places.size, leg, 0)
  }
}

proof fn no_displacing_means_no_jumping(
  sailing: Sailing,
  places: [Size],
  plan: Plan,
  deck: List<Parked>,
) {
  require can_sail(sailing, places), nobody_can_displace(sailing, places)
  require park_all(sailing, plan.aboard) == deck
  require has_lanes(sailing, places, deck), has_totals(sailing, places, deck)
  require every number, vehicle in sailing.vehicles {
    plan.aboard.count(placed => placed.vehicle == vehicle.id)
      == Int(is_aboard(sailing, places, number))
  }

  claim rules.nobody_jumps_the_queue(sailing, plan)

  prove takes_just(sailing, plan, places)
  prove every at, vehicle in sailing.vehicles {
    every spot, parked in deck {
      if not is_aboard(sailing, places, at)
          and sailing.find_vehicle(parked.vehicle.id) is some(later)
          and later > at {
        not rules.could_replace(sailing, deck, vehicle, sailing.trip(at), spot)
      }
    }
  } by {
    replacing_is_displacing(sailing, places, deck, at, spot)
  }
}

proof fn replacing_is_displacing(
  sailing: Sailing,
  places: [Size],
  deck: [Parked],
  vehicle: Int,
  at: Int,
) {
  require 0 <= at < deck.size,
    can_sail(sailing, places),
    has_lanes(sailing, places, deck),
    has_totals(sailing, places, deck)
  require 0 <= vehicle < places.size, not is_aboard(sailing, places, vehicle)

  spec later = sailing.find_vehicle(deck[at].vehicle.id) else 0
  claim if vehicle < later
      and rules.could_replace(sailing, deck, sailing.vehicles[vehicle], sailing.trip(vehicle), at) {
    can_displace(sailing, places, vehicle, later)
  }

  one_move(sailing, places, later, sailing.lanes.size)
  if vehicle < later {
    number = places[later]
    lane = sailing.lanes[number]
    without = places.with_item_at(later, sailing.lanes.size)
    moved = without.with_item_at(vehicle, number)
    one_move(sailing, without, vehicle, number)
    boarding_adds(sailing, without, vehicle, number)
    boarding_adds(sailing, without, later, number)
    prove without.with_item_at(later, number) == places
    stays = rules.stays_in(deck, number, sailing.gap_mm)
    prove stays[at] == stay_in(sailing, places, later, number)
    same_spaces_park_alike(
      stays.with_item_at(at, stay_in(sailing, moved, vehicle, number)),
      stays_of(sailing, moved, number),
      lane.length_mm + sailing.gap_mm,
      lane.is_drive_through(),
    )
  }
}

// The choice of lanes that a plan makes.
spec fn places_in(sailing: Sailing, plan: Plan) -> [Size] {
  sailing.vehicles.map(vehicle => place_in(sailing, plan, vehicle.id))
}

spec fn place_in(sailing: Sailing, plan: Plan, id: Str) -> Size {
  at = plan.aboard.find_where(placed => placed.vehicle == id) else return sailing.lanes.size
  sailing.find_lane(plan.aboard[at].lane) else sailing.lanes.size
}

proof fn safe_plan_can_sail(sailing: Sailing, plan: Plan) {
  require rules.is_safe(sailing, plan)
  claim can_sail(sailing, places_in(sailing, plan))
  claim takes_just(sailing, plan, places_in(sailing, plan))

  places = places_in(sailing, plan)
  vehicles: [Size] = plan.aboard.map(placed => sailing.find_vehicle(placed.vehicle) else 0)
  if park_all(sailing, plan.aboard) is some(deck) {
    prove every j, vehicle in vehicles {
      every i in 0..j { vehicles[i] != vehicle }
    }

    prove takes_just(sailing, plan, places)
    totals_agree(sailing, places, vehicles, deck)
    prove every number, lane in sailing.lanes {
      rules.could_park(stays_of(sailing, places, number), lane, sailing.gap_mm)
    } by {
      safe_deck_is_a_parking(sailing, deck, number)
      same_spaces_park_alike(
        rules.stays_in(deck, number, sailing.gap_mm),
        stays_of(sailing, places, number),
        lane.length_mm + sailing.gap_mm,
        lane.is_drive_through(),
      )
    }
  }
}

// The positions that a safe deck has are one way to park each of its lanes.
proof fn safe_deck_is_a_parking(sailing: Sailing, deck: [Parked], number: Int) {
  require 0 <= number < sailing.lanes.size
  require every parked in deck {
    parked.lane_number != number or parked.lane == sailing.lanes[number]
  }

  require rules.everyone_fits(deck), rules.bumpers_are_apart(deck, sailing.gap_mm)
  require rules.nobody_is_stuck(deck), rules.can_be_loaded(deck)

  spec lane = sailing.lanes[number]
  spec stays = rules.stays_in(deck, number, sailing.gap_mm)
  claim rules.could_park(stays, lane, sailing.gap_mm)

  prove every i, a in deck {
    every j, b in deck {
      if a.lane_number == number and rules.share_a_lane(a, b) and a.position_mm < b.position_mm {
        rules.may_be_ahead(a.trip, b.trip, lane.is_drive_through())
      }
    }
  } by {
    prove rules.has_a_way_in(deck, i) and rules.has_a_way_in(deck, j)
  }

  name_the_parking(
    stays,
    deck.map(parked => Int(parked.position_mm)),
    lane.length_mm + sailing.gap_mm,
    lane.is_drive_through(),
  )
}

proof fn reasons_keep_it_safe(sailing: Sailing, explained: Plan, plan: Plan) {
  require rules.is_safe(sailing, plan), rules.differs_only_in_reasons(explained, plan)
  claim rules.is_safe(sailing, explained)
}

proof fn no_reason_means_it_can_join(
  sailing: Sailing,
  places: [Size],
  deck: [Parked],
  vehicle: Size,
) {
  require can_sail(sailing, places), has_totals(sailing, places, deck)
  require vehicle < places.size, not is_aboard(sailing, places, vehicle)
  claim if rules.is_true_reason(
    sailing,
    deck,
    sailing.vehicles[vehicle],
    sailing.trip(vehicle),
    none,
  ) {
    can_join(sailing, places, vehicle)
  }

  booking = sailing.vehicles[vehicle]
  prove every number, lane in sailing.lanes {
    if rules.has_room(sailing, deck, booking, sailing.trip(vehicle), number)
        and not rules.would_tip(
          sailing,
          deck,
          booking.weight_kg * lane.offset_mm,
          sailing.trip(vehicle),
        ) {
      can_sail(sailing, places.with_item_at(vehicle, number))
    }
  } by {
    one_move(sailing, places, vehicle, number)
    room_is_the_same(sailing, places, vehicle, number, rules.stays_in(deck, number, sailing.gap_mm))
  }
}
