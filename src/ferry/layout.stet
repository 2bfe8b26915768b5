// Turns a choice of lanes into positions and a loading order.
part proofs/layout

import ./lineup { park }
import ./parked { Parked, park_all }
import ./places {
  has_lanes, has_totals, is_aboard, is_arrangement, lanes_hold, listing_keeps_the_spaces, parks,
  space_of, stay_in, stays_of, totals_agree,
}
import ./plan { Placement }
import ./rules
import ./sailing { Sailing, Trip }
import ./stays { same_spaces_park_alike }
import ./stowage { Stowage, add_moment, max_running_moment, occupants_are_listed_once }

data Queued { vehicle: Size, trip: Trip, position_mm: Int, moment: Int }

// The deck keeps the rules on fit, gaps, exits and loading, and has the lanes and totals that the
// search saw.
pub spec fn is_layout(sailing: Sailing, places: [Size], deck: [Parked]) -> Bool {
  rules.everyone_fits(deck)
    and rules.bumpers_are_apart(deck, sailing.gap_mm)
    and rules.nobody_is_stuck(deck)
    and rules.can_be_loaded(deck)
    and has_lanes(sailing, places, deck)
    and has_totals(sailing, places, deck)
}

// Returns the placements by boarding place, and in loading order within each.
pub fn lay_out(stowage: Stowage) -> List<Placement> {
  proved require lanes_hold(stowage.sailing, stowage.place_of)
  claim park_all(stowage.sailing, result) is some(deck)
    and is_layout(stowage.sailing, stowage.place_of, deck)
  claim every number, vehicle in stowage.sailing.vehicles {
    result.count(placed => placed.vehicle == vehicle.id)
      == Int(is_aboard(stowage.sailing, stowage.place_of, number))
  }

  sailing = stowage.sailing
  order = loading_order(stowage)
  placements = order.map(queued => Placement {
    vehicle: sailing.vehicles[queued.vehicle].id,
    lane: sailing.lanes[stowage.place_of[queued.vehicle]].id,
    position_mm: queued.position_mm,
  })

  proof names_keep_the_order(sailing, stowage.place_of, order, placements)
  placements
}

// Vehicles board in route order. At each place the lanes take turns so that the ship stays near
// upright: whichever lane's next vehicle leaves the smallest moment goes next.
fn loading_order(stowage: Stowage) -> List<Queued> {
  spec sailing = stowage.sailing
  spec places = stowage.place_of
  proved require lanes_hold(sailing, places)
  claim is_loading_order(sailing, places, result)

  var queues = List.filled_by(stowage.lane_count(), lane => queue_for(stowage, lane))
  var order = List<Queued>(), moments = List.filled(stowage.sailing.ports.size, i128(0))
  loop {
    invariant queues.size == sailing.lanes.size and moments.size == sailing.ports.size
    invariant every moment in moments { moment.abs() <= order.size * (1 << 63) }
    invariant every lane, queue in queues { is_queue(sailing, places, lane, queue) }
    invariant every queued in order { fits(sailing, places, queued) }
    invariant keeps_turns(sailing, places, order)
    invariant every loaded in order {
      every waiting in queues[places[loaded.vehicle]] {
        may_precede(sailing, places[loaded.vehicle], loaded, waiting)
      }
    }

    invariant every vehicle, place in places {
      if place < queues.size {
        times_in(order, vehicle) + times_in(queues[place], vehicle) == 1
      }
    }

    decreases queues.sum(queue => queue.size)

    lane = next_lane(queues, moments) else return order
    next = queues[lane].pop() else panic("the next lane has a queue")
    add_moment(edit moments, next.trip, next.moment)
    order.push(next)
  }
}

// Returns none once every queue is empty.
fn next_lane(queues: [List<Queued>], moments: [i128]) -> Size? {
  proved require every moment in moments { -max_running_moment <= moment <= max_running_moment }
  proved require every queue in queues {
    every queued in queue { queued.trip.stop < moments.size }
  }

  claim if result is some(lane) {
    lane < queues.size and not queues[lane].is_empty()
  } else {
    every queue in queues { queue.is_empty() }
  }

  var best: Size? = none, least: (Size, i128) = (0, 0)
  for lane, queue in queues {
    next = queue.last() else continue
    turn = (next.trip.start, (moments[next.trip.start] + next.moment).abs())
    if best is none or turn < least { (best, least) = (some(lane), turn) }
  }

  best
}

// Returns a lane's vehicles, with the one to load first at the end.
fn queue_for(stowage: Stowage, lane: Size) -> List<Queued> {
  spec places = stowage.place_of
  proved require lanes_hold(stowage.sailing, places) and lane < stowage.lane_count()
  claim is_queue(stowage.sailing, places, lane, result)
  claim every vehicle, place in places {
    if place == lane { times_in(result, vehicle) == 1 }
  }

  toward_entry = if stowage.sailing.lanes[lane].is_drive_through() { 1 } else { -1 }
  line_up(stowage, lane)
    .sorted_by(queued => (-queued.trip.start, -toward_entry * queued.position_mm))
}

// Returns a lane's vehicles in booking order, each as near the exit as it can be.
fn line_up(stowage: Stowage, lane: Size) -> List<Queued> {
  spec places = stowage.place_of
  proved require lanes_hold(stowage.sailing, places) and lane < stowage.lane_count()
  claim every queued in result {
    fits(stowage.sailing, places, queued) and places[queued.vehicle] == lane
  }

  claim every j, second in result {
    every i in 0..j { are_apart(stowage.sailing, lane, result[i], second) }
  }

  claim every vehicle, place in places {
    if place == lane { times_in(result, vehicle) == 1 }
  }

  sailing = stowage.sailing
  vehicles = stowage.occupants[lane].sorted()
  proof occupants_are_listed_once(stowage, lane, vehicles)
  stays = vehicles.map(vehicle => stowage.stay(vehicle))
  prove stays == vehicles.map(vehicle => stay_in(sailing, places, vehicle, lane))
  proof listing_keeps_the_spaces(sailing, places, vehicles, lane)
  proof same_spaces_park_alike(
    stays,
    stays_of(sailing, places, lane),
    sailing.lanes[lane].length_mm + sailing.gap_mm,
    sailing.lanes[lane].is_drive_through(),
  )
  positions_mm = park(stays, sailing.lanes[lane], sailing.gap_mm)
  List.filled_by(vehicles.size, at => Queued {
    vehicle: vehicles[at],
    trip: stays[at].trip,
    position_mm: positions_mm[at],
    moment: sailing.vehicles[vehicles[at]].moment_in(sailing.lanes[lane]),
  })
}
