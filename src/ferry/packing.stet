// Makes a plan from the search's choice of lanes. Its claims rest on no check of the answer.
import ./layout { lay_out }
import ./parked { Parked, park_all }
import ./places { can_join, can_sail, has_totals, is_aboard, one_move, room_is_the_same }
import ./plan { Ashore, Plan }
import ./priority {
  length_holds_for_plans, no_displacing_means_no_jumping, priority_holds_for_plans,
}
import ./reasons { with_reasons }
import ./repair { Effort }
import ./rules
import ./sailing { Name, Sailing }
import ./search
import ./stowage { Stowage, occupants_are_listed_once }

pub data Packing {
  plan: Plan,
  gave_up_on: Name?,  // The earliest booking ashore that might have been able to sail.
}

pub fn make_plan(sailing: Sailing, effort: Effort) -> Packing {
  claim rules.is_safe(sailing, result.plan) and rules.reasons_are_true(sailing, result.plan)
  claim every left in result.plan.ashore { left.reason is not none and left.reason != :no_show }
  claim rules.is_true_warning(sailing, result.plan, result.gave_up_on)
  claim rules.nobody_jumps_the_queue(sailing, result.plan)

  stowage = search.choose_lanes(sailing, effort)
  draft = Plan { aboard: lay_out(stowage), ashore: list_ashore(stowage) }

  // The draft is safe already, and only lacks its reasons.
  prove rules.is_safe(sailing, draft) and rules.knows_every_name(sailing, draft)
  plan = with_reasons(sailing, draft) else panic("the search made up a name")
  proof reasons_keep_it_safe(sailing, plan, draft)

  spec deck = park_all(sailing, plan.aboard) else []
  prove every left in plan.ashore { left.reason is not none } by {
    if sailing.find_vehicle(left.vehicle) is some(vehicle) {
      no_reason_means_it_can_join(sailing, stowage.place_of, deck, vehicle)
    }
  }

  in_doubt = search.first_in_doubt(stowage)
  proof priority_holds_for_plans(
    sailing,
    stowage.place_of,
    plan,
    in_doubt else sailing.vehicles.size,
  )
  proof if in_doubt is some(vehicle) {
    length_holds_for_plans(sailing, stowage.place_of, plan, vehicle)
  }

  proof no_displacing_means_no_jumping(sailing, stowage.place_of, plan, deck)
  Packing { plan, gave_up_on: in_doubt.map(vehicle => copy sailing.vehicles[vehicle].id) }
}

// Lists those ashore in booking order, with no reasons yet.
fn list_ashore(stowage: Stowage) -> List<Ashore> {
  spec sailing = stowage.sailing
  claim every left in result { left.reason is none }
  claim every left in result {
    sailing.find_vehicle(left.vehicle) is some(number)
      and not is_aboard(sailing, stowage.place_of, number)
  }

  claim every number, vehicle in sailing.vehicles {
    result.count(left => left.vehicle == vehicle.id)
      == Int(not is_aboard(sailing, stowage.place_of, number))
  }

  numbers = stowage.occupants[stowage.ashore()].sorted()
  proof occupants_are_listed_once(stowage, stowage.ashore(), numbers)
  numbers.map(number => Ashore { vehicle: stowage.sailing.vehicles[number].id })
}

proof fn reasons_keep_it_safe(sailing: Sailing, explained: Plan, plan: Plan) {
  require rules.is_safe(sailing, plan), rules.differs_only_in_reasons(explained, plan)
  claim rules.is_safe(sailing, explained)
}

proof fn no_reason_means_it_can_join(
  sailing: Sailing,
  places: [Size],
  deck: [Parked],
  vehicle: Size,
) {
  require can_sail(sailing, places), has_totals(sailing, places, deck)
  require vehicle < places.size, not is_aboard(sailing, places, vehicle)
  claim if rules.is_true_reason(
    sailing,
    deck,
    sailing.vehicles[vehicle],
    sailing.trip(vehicle),
    none,
  ) {
    can_join(sailing, places, vehicle)
  }

  booking = sailing.vehicles[vehicle]
  prove every number, lane in sailing.lanes {
    if rules.has_room(sailing, deck, booking, sailing.trip(vehicle), number)
        and not rules.would_tip(
          sailing,
          deck,
          booking.weight_kg * lane.offset_mm,
          sailing.trip(vehicle),
        ) {
      can_sail(sailing, places.with_item_at(vehicle, number))
    }
  } by {
    one_move(sailing, places, vehicle, number)
    room_is_the_same(sailing, places, vehicle, number, rules.stays_in(deck, number, sailing.gap_mm))
  }
}
