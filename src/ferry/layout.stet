// Turns a choice of lanes into positions and a loading order.
part proofs/layout

import ./parked { Parked, park_all }
import ./places {
  has_lanes, has_totals, is_aboard, is_arrangement, lane_load, lanes_hold, parks, space_in,
  space_of, sum_over_numbers, totals_agree,
}
import ./plan { Placement }
import ./rules
import ./sailing { Sailing }
import ./stowage { Stowage, occupants_are_listed_once }

data Queued { vehicle: Size, position_mm: Int, moment: Int }

// The deck keeps the rules on fit, gaps, exits and loading, and has the lanes and totals that the
// search saw.
pub spec fn is_layout(sailing: Sailing, places: [Size], deck: [Parked]) -> Bool {
  rules.everyone_fits(deck)
    and rules.bumpers_are_apart(deck, sailing.gap_mm)
    and rules.nobody_is_stuck(deck)
    and rules.can_be_loaded(deck)
    and has_lanes(sailing, places, deck)
    and has_totals(sailing, places, deck)
}

// Returns the placements in loading order.
pub fn lay_out(stowage: Stowage) -> List<Placement> {
  proved require lanes_hold(stowage.sailing, stowage.place_of)
  claim park_all(stowage.sailing, result) is some(deck)
    and is_layout(stowage.sailing, stowage.place_of, deck)
  claim every number, vehicle in stowage.sailing.vehicles {
    result.count(placed => placed.vehicle == vehicle.id)
      == Int(is_aboard(stowage.sailing, stowage.place_of, number))
  }

  sailing = stowage.sailing
  order = loading_order(stowage)
  placements = order.map(queued => Placement {
    vehicle: sailing.vehicles[queued.vehicle].id,
    lane: sailing.lanes[stowage.place_of[queued.vehicle]].id,
    position_mm: queued.position_mm,
  })

  proof names_keep_the_order(sailing, stowage.place_of, order, placements)
  placements
}

// The lanes take turns so that the ship stays near upright at the quay: whichever lane's next
// vehicle leaves the smallest moment goes next.
fn loading_order(stowage: Stowage) -> List<Queued> {
  spec sailing = stowage.sailing
  spec places = stowage.place_of
  proved require lanes_hold(sailing, places)
  claim is_loading_order(sailing, places, result)

  var queues = List.filled_by(stowage.ashore(), lane => queue_for(stowage, lane))
  var order = List<Queued>(), moment: i128 = 0
  loop {
    invariant queues.size == sailing.lanes.size
    invariant every lane, queue in queues { is_queue(sailing, places, lane, queue) }
    invariant every queued in order { fits(sailing, places, queued) }
    invariant keeps_turns(sailing, places, order)
    invariant every loaded in order {
      every waiting in queues[places[loaded.vehicle]] {
        may_precede(sailing, places[loaded.vehicle], loaded, waiting)
      }
    }

    invariant every vehicle, place in places {
      if place < queues.size {
        times_in(order, vehicle) + times_in(queues[place], vehicle) == 1
      }
    }

    decreases queues.sum(queue => queue.size)

    lane = next_lane(queues, moment) else return order
    next = queues[lane].pop() else panic("the next lane has a queue")
    moment += next.moment
    order.push(next)
  }
}

// Returns none once every queue is empty.
fn next_lane(queues: [List<Queued>], moment: i128) -> Size? {
  claim if result is some(lane) {
    lane < queues.size and not queues[lane].is_empty()
  } else {
    every queue in queues { queue.is_empty() }
  }

  var best: Size? = none, least: i128 = 0
  for lane, queue in queues {
    next = queue.last() else continue
    left = (moment + next.moment).abs()
    if best is none or left < least { (best, least) = (some(lane), left) }
  }

  best
}

// Returns a lane's vehicles, with the one to load first at the end.
fn queue_for(stowage: Stowage, lane: Size) -> List<Queued> {
  spec places = stowage.place_of
  proved require lanes_hold(stowage.sailing, places) and lane < stowage.ashore()
  claim is_queue(stowage.sailing, places, lane, result)
  claim every vehicle, place in places {
    if place == lane { times_in(result, vehicle) == 1 }
  }

  var queue = line_up(stowage, lane)
  if stowage.sailing.lanes[lane].is_drive_through() { queue.reverse() }
  queue
}

// Lines a lane's vehicles up from its exit in the order of their ports.
fn line_up(stowage: Stowage, lane: Size) -> List<Queued> {
  spec places = stowage.place_of
  proved require lanes_hold(stowage.sailing, places) and lane < stowage.ashore()
  claim every queued in result {
    fits(stowage.sailing, places, queued) and places[queued.vehicle] == lane
  }

  claim every j, behind in result {
    every i in 0..j { is_ahead(stowage.sailing, result[i], behind) }
  }

  claim every vehicle, place in places {
    if place == lane { times_in(result, vehicle) == 1 }
  }

  sailing = stowage.sailing
  vehicles = stowage.occupants[lane].sorted_by(vehicle => (sailing.stops[vehicle], vehicle))
  proof occupants_are_listed_once(stowage, lane, vehicles)
  proof sum_over_numbers(vehicles, places.size, vehicle => space_in(sailing, places, vehicle, lane))
  prove vehicles.sum(vehicle => space_of(sailing, vehicle)) == lane_load(sailing, places, lane)

  var line = List<Queued>(), position_mm = 0
  for at, vehicle in vehicles {
    invariant line.map(queued => queued.vehicle) == vehicles[..at]
    invariant position_mm == vehicles[..at].sum(done => space_of(sailing, done))
    invariant every queued in line {
      0 <= queued.position_mm
        and queued.position_mm + space_of(sailing, queued.vehicle) <= position_mm
    }

    invariant every j, behind in line {
      every i in 0..j { is_ahead(sailing, line[i], behind) }
    }

    moment = sailing.vehicles[vehicle].moment_in(sailing.lanes[lane])
    line.push(Queued { vehicle, position_mm, moment })
    position_mm += stowage.space_mm(vehicle)
  }

  line
}
