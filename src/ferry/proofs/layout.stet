// The terms and lemmas that the layout's proof uses.
part of layout

spec fn times_in(list: [Queued], vehicle: Int) -> Int {
  list.count(queued => queued.vehicle == vehicle)
}

// The vehicle is aboard, and doesn't stick out of its lane.
spec fn fits(sailing: Sailing, places: [Size], queued: Queued) -> Bool {
  is_aboard(sailing, places, queued.vehicle)
    and queued.trip.start == sailing.starts[queued.vehicle]
    and queued.trip.stop == sailing.stops[queued.vehicle]
    and queued.position_mm >= 0
    and queued.position_mm + sailing.vehicles[queued.vehicle].length_mm
      <= sailing.lanes[places[queued.vehicle]].length_mm
}

// `a` is nearer to the exit than `b`, by at least its length and a gap, and neither is in the
// other's way.
spec fn is_ahead(sailing: Sailing, lane: Int, a: Queued, b: Queued) -> Bool {
  0 <= lane < sailing.lanes.size
    and a.position_mm + space_of(sailing, a.vehicle) <= b.position_mm
    and rules.may_be_ahead(a.trip, b.trip, sailing.lanes[lane].is_drive_through())
}

spec fn are_apart(sailing: Sailing, lane: Int, a: Queued, b: Queued) -> Bool {
  not rules.sail_together(a.trip, b.trip)
    or is_ahead(sailing, lane, a, b)
    or is_ahead(sailing, lane, b, a)
}

// `first` can be loaded into this lane before `second`.
spec fn may_precede(sailing: Sailing, lane: Int, first: Queued, second: Queued) -> Bool {
  0 <= lane < sailing.lanes.size
    and first.trip.start <= second.trip.start
    and if first.trip.stop < second.trip.start {
      true
    } else if sailing.lanes[lane].is_drive_through() {
      is_ahead(sailing, lane, first, second)
    } else {
      is_ahead(sailing, lane, second, first)
    }
}

spec fn is_queue(sailing: Sailing, places: [Size], lane: Int, queue: [Queued]) -> Bool {
  (every queued in queue {
    fits(sailing, places, queued) and places[queued.vehicle] == lane
  })
    and every j, first in queue {
      every i in 0..j { may_precede(sailing, lane, first, queue[i]) }
    }
}

spec fn keeps_turns(sailing: Sailing, places: [Size], order: [Queued]) -> Bool {
  every j, second in order {
    every i in 0..j {
      if places.get(second.vehicle) is some(lane) and places.get(order[i].vehicle) == lane {
        may_precede(sailing, lane, order[i], second)
      }
    }
  }
}

spec fn is_loading_order(sailing: Sailing, places: [Size], order: [Queued]) -> Bool {
  (every queued in order { fits(sailing, places, queued) })
    and keeps_turns(sailing, places, order)
    and every vehicle in 0..places.size {
      if is_aboard(sailing, places, vehicle) { times_in(order, vehicle) == 1 }
    }
}

// The placements say by name what the order says by number.
spec fn names(sailing: Sailing, places: [Size], order: [Queued], placements: [Placement]) -> Bool {
  placements.size == order.size and every at, queued in order {
    is_aboard(sailing, places, queued.vehicle)
      and placements[at].vehicle == sailing.vehicles[queued.vehicle].id
      and placements[at].lane == sailing.lanes[places[queued.vehicle]].id
      and placements[at].position_mm == queued.position_mm
  }
}

proof fn names_keep_the_order(
  sailing: Sailing,
  places: [Size],
  order: [Queued],
  placements: [Placement],
) {
  require is_arrangement(sailing, places), is_loading_order(sailing, places, order)
  require names(sailing, places, order, placements), placements.size <= 1 << 48
  claim park_all(sailing, placements) is some(deck) and is_layout(sailing, places, deck)
  claim every number, vehicle in sailing.vehicles {
    placements.count(placed => placed.vehicle == vehicle.id)
      == Int(is_aboard(sailing, places, number))
  } by {
    prove placements.map(placed => placed.vehicle == vehicle.id)
      == order.map(queued => queued.vehicle == number)
    prove placements.count(placed => placed.vehicle == vehicle.id) == times_in(order, number)
  }

  if park_all(sailing, placements) is some(deck) {
    vehicles = order.map(queued => queued.vehicle)
    order_keeps_the_rules(sailing, places, order, deck)
    totals_agree(sailing, places, vehicles, deck)
  }
}

proof fn order_keeps_the_rules(sailing: Sailing, places: [Size], order: [Queued], deck: [Parked]) {
  require is_arrangement(sailing, places), is_loading_order(sailing, places, order)
  require parks(sailing, places, order.map(queued => queued.vehicle), deck)
  require every at, parked in deck { parked.position_mm == order[at].position_mm }
  claim rules.everyone_fits(deck)
  claim rules.bumpers_are_apart(deck, sailing.gap_mm)
  claim rules.nobody_is_stuck(deck)
  claim rules.can_be_loaded(deck)
}
