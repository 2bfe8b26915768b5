// The harm that a plan with no faults, or a strike, never does, worded from the deck and not from
// the rules.
import ./faults { find_faults }
import ./parked { Parked, park_all }
import ./plan { Plan }
import ./reasons { with_reasons }
import ./rules
import ./sailing { Sailing }
import ./strike { strike_off }

spec fn covers(parked: Parked, leg: Int, lane_id: Str, spot_mm: Int) -> Bool {
  parked.trip.start <= leg <= parked.trip.stop
    and parked.lane.id == lane_id
    and parked.position_mm <= spot_mm <= parked.position_mm + parked.vehicle.length_mm
}

// No two vehicles touch, not even at the bumpers, on any leg.
pub proof fn nobody_is_hit(
  sailing: Sailing,
  plan: Plan,
  deck: List<Parked>,
  leg: Int,
  lane_id: Str,
  spot_mm: Int,
) {
  require park_all(sailing, plan.aboard) == deck and find_faults(sailing, plan).is_empty()
  claim every i, a in deck {
    every j, b in deck {
      if covers(a, leg, lane_id, spot_mm) and covers(b, leg, lane_id, spot_mm) { i == j }
    }
  }
}

// No part of a vehicle that's staying aboard is on the stretch of lane that another drives off by.
pub proof fn the_way_off_is_clear(sailing: Sailing, plan: Plan, deck: List<Parked>, spot_mm: Int) {
  require park_all(sailing, plan.aboard) == deck and find_faults(sailing, plan).is_empty()
  claim every leaving in deck {
    every staying in deck {
      if staying.trip.stop > leaving.trip.stop
          and spot_mm <= leaving.position_mm + leaving.vehicle.length_mm {
        not covers(staying, leaving.trip.stop, leaving.lane.id, spot_mm)
      }
    }
  }
}

// No part of a vehicle that boarded at an earlier place, and is still aboard, is on the stretch of
// lane that another drives on by.
pub proof fn the_way_on_is_clear(sailing: Sailing, plan: Plan, deck: List<Parked>, spot_mm: Int) {
  require park_all(sailing, plan.aboard) == deck and find_faults(sailing, plan).is_empty()
  claim every boarding in deck {
    every staying in deck {
      if staying.trip.start < boarding.trip.start and is_on_the_way_in(boarding, spot_mm) {
        not covers(staying, boarding.trip.start, boarding.lane.id, spot_mm)
      }
    }
  }
}

spec fn is_on_the_way_in(parked: Parked, spot_mm: Int) -> Bool {
  if parked.lane.entry is none or parked.lane.entry == parked.lane.exit {
    spot_mm <= parked.position_mm + parked.vehicle.length_mm
  } else {
    spot_mm >= parked.position_mm
  }
}

// Those who are aboard after any number of calls, from none to all, don't tip the ship.
pub proof fn those_who_stay_are_balanced(
  sailing: Sailing,
  plan: Plan,
  deck: List<Parked>,
  calls_made: Size,
) {
  require park_all(sailing, plan.aboard) == deck and find_faults(sailing, plan).is_empty()

  spec staying = deck.filter(parked => parked.trip.start <= calls_made <= parked.trip.stop)
  spec moment = staying.sum(parked => parked.vehicle.weight_kg * parked.lane.offset_mm)
  claim -sailing.moment_limit_kg_mm <= moment <= sailing.moment_limit_kg_mm

  filter_sum(
    deck,
    parked => parked.trip.start <= calls_made <= parked.trip.stop,
    parked => parked.vehicle.weight_kg * parked.lane.offset_mm,
  )
  prove moment == rules.moment_on(deck, calls_made)
  prove if calls_made >= sailing.ports.size { staying.is_empty() }
}

// Whoever is marshalled and isn't named stays in the same lane and position, and has no other.
pub proof fn a_strike_moves_nobody(sailing: Sailing, plan: Plan, names: [Text]) {
  require rules.can_strike(sailing, plan, names)

  spec struck = strike_off(sailing, plan, names)
  claim every placed in plan.aboard { names.has(placed.vehicle) or struck.aboard.has(placed) }
  claim every placed in struck.aboard { plan.aboard.has(placed) }
}

spec fn is_no_show(plan: Plan, id: Str) -> Bool {
  (any left in plan.ashore { left.vehicle == id and left.reason == :no_show })
    and every placed in plan.aboard { placed.vehicle != id }
}

// Nobody waits for a vehicle that's been struck off, after the check or after another strike.
pub proof fn a_no_show_stays_one(sailing: Sailing, plan: Plan, names: [Text], id: Str) {
  require is_no_show(plan, id)
  claim if with_reasons(sailing, plan) is some(explained) { is_no_show(explained, id) }
  claim if rules.can_strike(sailing, plan, names) {
    is_no_show(strike_off(sailing, plan, names), id)
  }
}
