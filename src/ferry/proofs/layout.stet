// The terms and lemmas that the layout's proof uses.
part of layout

spec fn times_in(list: [Queued], vehicle: Int) -> Int {
  list.count(queued => queued.vehicle == vehicle)
}

// The vehicle is aboard, and doesn't stick out of its lane.
spec fn fits(sailing: Sailing, places: [Size], queued: Queued) -> Bool {
  is_aboard(sailing, places, queued.vehicle)
    and queued.position_mm >= 0
    and queued.position_mm + sailing.vehicles[queued.vehicle].length_mm
      <= sailing.lanes[places[queued.vehicle]].length_mm
}

// `a` is nearer to the exit than `b`, by at least its length and a gap, and leaves no later.
spec fn is_ahead(sailing: Sailing, a: Queued, b: Queued) -> Bool {
  a.vehicle < sailing.stops.size
    and b.vehicle < sailing.stops.size
    and a.position_mm + space_of(sailing, a.vehicle) <= b.position_mm
    and sailing.stops[a.vehicle] <= sailing.stops[b.vehicle]
}

// `first` can be loaded into this lane before `second`.
spec fn may_precede(sailing: Sailing, lane: Int, first: Queued, second: Queued) -> Bool {
  0 <= lane < sailing.lanes.size
    and if sailing.lanes[lane].is_drive_through() {
      is_ahead(sailing, first, second)
    } else {
      is_ahead(sailing, second, first)
    }
}

spec fn is_queue(sailing: Sailing, places: [Size], lane: Int, queue: [Queued]) -> Bool {
  (every queued in queue {
    fits(sailing, places, queued) and places[queued.vehicle] == lane
  })
    and every j, first in queue {
      every i in 0..j { may_precede(sailing, lane, first, queue[i]) }
    }
}

spec fn keeps_turns(sailing: Sailing, places: [Size], order: [Queued]) -> Bool {
  every j, second in order {
    every i in 0..j {
      if places.get(second.vehicle) is some(lane) and places.get(order[i].vehicle) == lane {
        may_precede(sailing, lane, order[i], second)
      }
    }
  }
}

spec fn is_loading_order(sailing: Sailing, places: [Size], order: [Queued]) -> Bool {
  (every queued in order { fits(sailing, places, queued) })
    and keeps_turns(sailing, places, order)
    and every vehicle in 0..places.size {
      if is_aboard(sailing, places, vehicle) { times_in(order, vehicle) == 1 }
    }
}

proof fn occupants_are_listed_once(stowage: Stowage, place: Size, vehicles: [Size]) {
  require place < stowage.occupants.size, is_permutation(vehicles, stowage.occupants[place])
  claim every vehicle in vehicles {
    vehicle < stowage.place_of.size and stowage.place_of[vehicle] == place
  }

  claim every vehicle, its_place in stowage.place_of {
    vehicles.count(listed => listed == vehicle) == Int(its_place == place)
  }
}

// Adding up a list of numbers is the same as adding up all the numbers below `end`, if it lists
// each one that matters once.
proof fn sum_over_numbers(numbers: [Size], end: Int, f: fn(Int) -> Int) {
  require end >= 0, every number in numbers { number < end }
  require every number in 0..end {
    f(number) == 0 or numbers.count(listed => listed == number) == 1
  }

  claim numbers.sum(number => f(number)) == range_list(0, end).sum(f)

  prove every n in 0..end + 1 {
    numbers.sum(number => if number < n { f(number) } else { 0 }) == range_list(0, n).sum(f)
  } by {
    if n > 0 { one_more_number(numbers, n - 1, f) }
  }
}

proof fn one_more_number(numbers: [Size], n: Int, f: fn(Int) -> Int) {
  claim numbers.sum(number => if number < n + 1 { f(number) } else { 0 })
    == numbers.sum(number => if number < n { f(number) } else { 0 })
      + numbers.count(listed => listed == n) * f(n)
}
