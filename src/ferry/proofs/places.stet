// Lemmas about a choice of lanes and its totals.
part of places

// Moving one vehicle changes each total by just that vehicle's part.
pub proof fn one_move(sailing: Sailing, places: [Size], vehicle: Int, place: Size) {
  require 0 <= vehicle < places.size, places.size == sailing.vehicles.size

  spec moved = places.with_item_at(vehicle, place)
  claim every lane in 0..sailing.lanes.size {
    lane_load(sailing, moved, lane) - space_in(sailing, moved, vehicle, lane)
      == lane_load(sailing, places, lane) - space_in(sailing, places, vehicle, lane)
  } by {
    sum_differs_at(
      range_list(0, places.size),
      vehicle,
      v => space_in(sailing, moved, v, lane),
      v => space_in(sailing, places, v, lane),
    )
  }

  claim every leg in 0..sailing.ports.size {
    leg_load(sailing, moved, leg) - moment_of(sailing, moved, vehicle, leg)
      == leg_load(sailing, places, leg) - moment_of(sailing, places, vehicle, leg)
  } by {
    sum_differs_at(
      range_list(0, places.size),
      vehicle,
      v => moment_of(sailing, moved, v, leg),
      v => moment_of(sailing, places, v, leg),
    )
  }
}

// Sending vehicles ashore never overfills a lane.
pub proof fn fewer_fit(sailing: Sailing, fewer: [Size], places: [Size]) {
  require all_fit(sailing, places), fewer.size == places.size
  require every vehicle, place in fewer { place == sailing.lanes.size or place == places[vehicle] }
  claim all_fit(sailing, fewer)
}

pub proof fn tall_vehicles_need_high_lanes(
  sailing: Sailing,
  places: [Size],
  must_sail: [Bool],
  height_mm: Int,
) {
  require all_fit(sailing, places), takes_all(sailing, places, must_sail)
  claim need_above(sailing, must_sail, places.size, height_mm)
    <= room_above(sailing, sailing.lanes.size, height_mm)

  vehicles = range_list(0, places.size)
  lanes = range_list(0, sailing.lanes.size)
  sum_by_rows_or_columns(
    vehicles,
    lanes,
    (vehicle, lane) => space_above(sailing, places, vehicle, lane, height_mm),
    vehicle => lanes.sum(lane => space_above(sailing, places, vehicle, lane, height_mm)),
    lane => vehicles.sum(vehicle => space_above(sailing, places, vehicle, lane, height_mm)),
  )
  prove every vehicle in 0..places.size {
    if must_sail.get(vehicle) == true and sailing.vehicles[vehicle].height_mm > height_mm {
      lanes.sum(lane => space_above(sailing, places, vehicle, lane, height_mm))
        == space_of(sailing, vehicle)
    }
  } by {
    sum_differs_at(
      lanes,
      places[vehicle],
      lane => space_above(sailing, places, vehicle, lane, height_mm),
      _ => 0,
    )
  }

  prove need_above(sailing, must_sail, places.size, height_mm) <= vehicles.sum(
    vehicle => lanes.sum(lane => space_above(sailing, places, vehicle, lane, height_mm))
  )
  prove every number, lane in sailing.lanes {
    vehicles.sum(vehicle => space_above(sailing, places, vehicle, number, height_mm))
      == if lane.headroom_mm > height_mm { lane_load(sailing, places, number) } else { 0 }
  }
}

spec fn space_above(
  sailing: Sailing,
  places: [Size],
  vehicle: Int,
  number: Int,
  height_mm: Int,
) -> Int {
  claim result >= 0

  if sailing.lanes.get(number) is some(lane) and lane.headroom_mm > height_mm {
    space_in(sailing, places, vehicle, number)
  } else {
    0
  }
}

pub proof fn totals_agree(sailing: Sailing, places: [Size], vehicles: [Size], deck: [Parked]) {
  require places.size == sailing.vehicles.size, parks(sailing, places, vehicles, deck)
  require every vehicle in 0..places.size {
    if is_aboard(sailing, places, vehicle) { vehicles.count(listed => listed == vehicle) == 1 }
  }

  claim has_totals(sailing, places, deck)

  prove every leg in 0..sailing.ports.size {
    rules.moment_on(deck, leg) == leg_load(sailing, places, leg)
  } by {
    sum_over_numbers(vehicles, places.size, vehicle => moment_of(sailing, places, vehicle, leg))
    prove rules.moment_on(deck, leg)
      == vehicles.sum(vehicle => moment_of(sailing, places, vehicle, leg))
  }

  prove every lane in 0..sailing.lanes.size {
    rules.taken_mm(deck, lane, 0, sailing.gap_mm) == lane_load(sailing, places, lane)
  } by {
    sum_over_numbers(vehicles, places.size, vehicle => space_in(sailing, places, vehicle, lane))
    prove rules.taken_mm(deck, lane, 0, sailing.gap_mm)
      == vehicles.sum(vehicle => space_in(sailing, places, vehicle, lane))
  }
}

// Adding up a list of numbers is the same as adding up all the numbers below `end`, if it lists
// each one that matters once.
pub proof fn sum_over_numbers(numbers: [Size], end: Int, f: fn(Int) -> Int) {
  require end >= 0, every number in numbers { number < end }
  require every number in 0..end {
    f(number) == 0 or numbers.count(listed => listed == number) == 1
  }

  claim numbers.sum(number => f(number)) == range_list(0, end).sum(f)

  prove every n in 0..end + 1 {
    numbers.sum(number => if number < n { f(number) } else { 0 }) == range_list(0, n).sum(f)
  } by {
    if n > 0 { one_more_number(numbers, n - 1, f) }
  }
}

proof fn one_more_number(numbers: [Size], n: Int, f: fn(Int) -> Int) {
  claim numbers.sum(number => if number < n + 1 { f(number) } else { 0 })
    == numbers.sum(number => if number < n { f(number) } else { 0 })
      + numbers.count(listed => listed == n) * f(n)
}
