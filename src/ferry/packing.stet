// Makes a plan from the search's choice of lanes. Its claims rest on no check of the answer.
part proofs/packing

import ./layout { lay_out }
import ./parked { Parked, park_all }
import ./places {
  boarding_adds, can_displace, can_join, can_sail, follows_priority, has_lanes, has_length_for,
  has_totals, is_aboard, need_above, nobody_can_displace, one_move, room_above, room_is_the_same,
  stay_in, stays_of, totals_agree, with_earlier,
}
import ./plan { Ashore, Plan }
import ./reasons { with_reasons }
import ./repair { Effort }
import ./ruled_out
import ./rules
import ./sailing { Name, Sailing }
import ./search
import ./stays { name_the_parking, same_spaces_park_alike }
import ./stowage { Stowage, occupants_are_listed_once }

pub data Packing {
  plan: Plan,
  gave_up_on: Name?,  // The earliest booking ashore that might have been able to sail.
}

pub fn make_plan(sailing: Sailing, effort: Effort) -> Packing {
  claim rules.is_safe(sailing, result.plan) and rules.reasons_are_true(sailing, result.plan)
  claim every left in result.plan.ashore { left.reason is not none and left.reason != :no_show }
  claim rules.is_true_warning(sailing, result.plan, result.gave_up_on)
  claim rules.nobody_jumps_the_queue(sailing, result.plan)

  stowage = search.choose_lanes(sailing, effort)
  draft = Plan { aboard: lay_out(stowage), ashore: list_ashore(stowage) }

  // The draft is safe already, and only lacks its reasons.
  prove rules.is_safe(sailing, draft) and rules.knows_every_name(sailing, draft)
  plan = with_reasons(sailing, draft) else panic("the search made up a name")
  proof reasons_keep_it_safe(sailing, plan, draft)

  spec deck = park_all(sailing, plan.aboard) else []
  prove every left in plan.ashore { left.reason is not none } by {
    if sailing.find_vehicle(left.vehicle) is some(vehicle) {
      no_reason_means_it_can_join(sailing, stowage.place_of, deck, vehicle)
    }
  }

  in_doubt = ruled_out.first_in_doubt(stowage)
  proof priority_holds_for_plans(
    sailing,
    stowage.place_of,
    plan,
    in_doubt else sailing.vehicles.size,
  )
  proof if in_doubt is some(vehicle) {
    length_holds_for_plans(sailing, stowage.place_of, plan, vehicle)
  }

  proof no_displacing_means_no_jumping(sailing, stowage.place_of, plan, deck)
  Packing { plan, gave_up_on: in_doubt.map(vehicle => copy sailing.vehicles[vehicle].id) }
}

// Lists those ashore in booking order, with no reasons yet.
fn list_ashore(stowage: Stowage) -> List<Ashore> {
  spec sailing = stowage.sailing
  claim every left in result { left.reason is none }
  claim every left in result {
    sailing.find_vehicle(left.vehicle) is some(number)
      and not is_aboard(sailing, stowage.place_of, number)
  }

  claim every number, vehicle in sailing.vehicles {
    result.count(left => left.vehicle == vehicle.id)
      == Int(not is_aboard(sailing, stowage.place_of, number))
  }

  numbers = stowage.occupants[stowage.ashore()].sorted()
  proof occupants_are_listed_once(stowage, stowage.ashore(), numbers)
  numbers.map(number => Ashore { vehicle: stowage.sailing.vehicles[number].id })
}
