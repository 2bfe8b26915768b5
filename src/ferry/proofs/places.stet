// Lemmas about a choice of lanes and its totals.
part of places

// Moving one vehicle changes each total by just that vehicle's part.
pub proof fn one_move(sailing: Sailing, places: [Size], vehicle: Int, place: Size) {
  require 0 <= vehicle < places.size, places.size == sailing.vehicles.size

  spec moved = places.with_item_at(vehicle, place)
  claim every lane in 0..sailing.lanes.size {
    stays_of(sailing, moved, lane)
      == if lane == place or lane == places[vehicle] {
        stays_of(sailing, places, lane)
          .with_item_at(vehicle, stay_in(sailing, moved, vehicle, lane))
      } else {
        stays_of(sailing, places, lane)
      }
  }

  claim every leg in 0..sailing.ports.size {
    leg_load(sailing, moved, leg) - moment_of(sailing, moved, vehicle, leg)
      == leg_load(sailing, places, leg) - moment_of(sailing, places, vehicle, leg)
  } by {
    sum_differs_at(
      range_list(0, places.size),
      vehicle,
      v => moment_of(sailing, moved, v, leg),
      v => moment_of(sailing, places, v, leg),
    )
  }
}

pub proof fn empty_lanes_hold(sailing: Sailing, places: [Size]) {
  require every place in places { place == sailing.lanes.size }
  claim every number, lane in sailing.lanes {
    have_same_spaces([], stays_of(sailing, places, number))
      and rules.could_park(stays_of(sailing, places, number), lane, sailing.gap_mm)
  } by {
    stays = stays_of(sailing, places, number)
    prove every stay in stays { stay.space_mm == 0 }
    name_the_parking(
      stays,
      stays.map(_ => 0),
      lane.length_mm + sailing.gap_mm,
      lane.is_drive_through(),
    )
  }
}

// Boarding a vehicle adds its stay to its lane's.
pub proof fn boarding_adds(sailing: Sailing, places: [Size], vehicle: Size, lane: Size) {
  require places.size == sailing.vehicles.size, vehicle < places.size, lane < sailing.lanes.size
  require places[vehicle] != lane

  spec moved = places.with_item_at(vehicle, lane)
  spec stay = stay_in(sailing, moved, vehicle, lane)
  claim adds(stays_of(sailing, places, lane), stay, stays_of(sailing, moved, lane))

  one_move(sailing, places, vehicle, lane)
  prove stays_of(sailing, moved, lane)
    == stays_of(sailing, places, lane).with_item_at(vehicle, stay)
}

// Whether a lane has room for a vehicle doesn't depend on how its others are listed.
pub proof fn room_is_the_same(
  sailing: Sailing,
  places: [Size],
  vehicle: Size,
  number: Size,
  others: [Stay],
) {
  require places.size == sailing.vehicles.size, vehicle < places.size, number < sailing.lanes.size
  require places[vehicle] != number
  require have_no_negative_space(others),
    have_same_spaces(others, stays_of(sailing, places, number))

  spec lane = sailing.lanes[number]
  spec moved = places.with_item_at(vehicle, number)
  spec with_it = others + [stay_in(sailing, moved, vehicle, number)]
  claim rules.could_park(with_it, lane, sailing.gap_mm)
    == rules.could_park(stays_of(sailing, moved, number), lane, sailing.gap_mm)

  boarding_adds(sailing, places, vehicle, number)
  same_spaces_park_alike(
    with_it,
    stays_of(sailing, moved, number),
    lane.length_mm + sailing.gap_mm,
    lane.is_drive_through(),
  )
}

pub proof fn suits_if_it_fits(sailing: Sailing, places: [Size], vehicle: Size) {
  claim if all_fit(sailing, places) and is_aboard(sailing, places, vehicle) {
    rules.suits(sailing.vehicles[vehicle], sailing.lanes[places[vehicle]])
  }

  if is_aboard(sailing, places, vehicle) {
    prove stays_of(sailing, places, places[vehicle])[vehicle].space_mm == space_of(sailing, vehicle)
  }
}

pub proof fn displacing_serves_priority(
  sailing: Sailing,
  places: [Size],
  vehicle: Size,
  later: Size,
) {
  require places.size == sailing.vehicles.size, vehicle < later
  require is_aboard(sailing, places, later), not is_aboard(sailing, places, vehicle)

  spec without = places.with_item_at(later, sailing.lanes.size)
  spec moved = without.with_item_at(vehicle, places[later])
  claim priority_ashore(sailing, moved) < priority_ashore(sailing, places)

  vehicles = range_list(0, places.size)
  sum_differs_at(
    vehicles,
    later,
    v => priority_if_ashore(sailing, places, v),
    v => priority_if_ashore(sailing, without, v),
  )
  sum_differs_at(
    vehicles,
    vehicle,
    v => priority_if_ashore(sailing, without, v),
    v => priority_if_ashore(sailing, moved, v),
  )
}

// Sending vehicles ashore never overfills a lane.
pub proof fn fewer_fit(sailing: Sailing, fewer: [Size], places: [Size]) {
  require all_fit(sailing, places), fewer.size == places.size
  require every vehicle, place in fewer { place == sailing.lanes.size or place == places[vehicle] }
  claim all_fit(sailing, fewer)

  prove every number, lane in sailing.lanes {
    rules.could_park(stays_of(sailing, fewer, number), lane, sailing.gap_mm)
  } by {
    fewer_can_park(
      stays_of(sailing, fewer, number),
      stays_of(sailing, places, number),
      lane.length_mm + sailing.gap_mm,
      lane.is_drive_through(),
    )
  }
}

pub proof fn first_leg_is_fullest(sailing: Sailing, must_sail: [Bool]) {
  require not sailing.has_pickups
  claim every leg in 0..sailing.ports.size {
    need_above(sailing, must_sail, must_sail.size, leg, 0)
      <= need_above(sailing, must_sail, must_sail.size, 0, 0)
  }
}

pub proof fn tall_vehicles_need_high_lanes(
  sailing: Sailing,
  places: [Size],
  must_sail: [Bool],
  leg: Int,
  height_mm: Int,
) {
  require all_fit(sailing, places), takes_all(sailing, places, must_sail)
  claim need_above(sailing, must_sail, places.size, leg, height_mm)
    <= room_above(sailing, sailing.lanes.size, height_mm)

  vehicles = range_list(0, places.size)
  lanes = range_list(0, sailing.lanes.size)
  sum_by_rows_or_columns(
    vehicles,
    lanes,
    (vehicle, lane) => space_above(sailing, places, vehicle, lane, leg, height_mm),
    vehicle => lanes.sum(lane => space_above(sailing, places, vehicle, lane, leg, height_mm)),
    lane => vehicles.sum(vehicle => space_above(sailing, places, vehicle, lane, leg, height_mm)),
  )
  prove every vehicle in 0..places.size {
    if must_sail.get(vehicle) == true
        and sailing.vehicles[vehicle].height_mm > height_mm
        and sails_on(sailing, vehicle, leg) {
      lanes.sum(lane => space_above(sailing, places, vehicle, lane, leg, height_mm))
        == space_of(sailing, vehicle)
    }
  } by {
    sum_differs_at(
      lanes,
      places[vehicle],
      lane => space_above(sailing, places, vehicle, lane, leg, height_mm),
      _ => 0,
    )
  }

  prove need_above(sailing, must_sail, places.size, leg, height_mm) <= vehicles.sum(
    vehicle => lanes.sum(lane => space_above(sailing, places, vehicle, lane, leg, height_mm))
  )
  prove every number, lane in sailing.lanes {
    vehicles.sum(vehicle => space_above(sailing, places, vehicle, number, leg, height_mm))
      <= if lane.headroom_mm > height_mm { lane.length_mm + sailing.gap_mm } else { 0 }
  } by {
    each_leg_fits(
      stays_of(sailing, places, number),
      leg,
      lane.length_mm + sailing.gap_mm,
      lane.is_drive_through(),
    )
    prove vehicles.sum(vehicle => space_above(sailing, places, vehicle, number, leg, height_mm))
      == if lane.headroom_mm > height_mm {
        space_on_leg(stays_of(sailing, places, number), leg)
      } else {
        0
      }
  }
}

spec fn space_above(
  sailing: Sailing,
  places: [Size],
  vehicle: Int,
  number: Int,
  leg: Int,
  height_mm: Int,
) -> Int {
  claim result >= 0

  if sailing.lanes.get(number) is some(lane)
      and lane.headroom_mm > height_mm
      and sails_on(sailing, vehicle, leg) {
    space_in(sailing, places, vehicle, number)
  } else {
    0
  }
}

pub proof fn totals_agree(sailing: Sailing, places: [Size], vehicles: [Size], deck: [Parked]) {
  require places.size == sailing.vehicles.size, parks(sailing, places, vehicles, deck)
  require every vehicle in 0..places.size {
    if is_aboard(sailing, places, vehicle) { vehicles.count(listed => listed == vehicle) == 1 }
  }

  claim has_totals(sailing, places, deck)

  prove every leg in 0..sailing.ports.size {
    rules.moment_on(deck, leg) == leg_load(sailing, places, leg)
  } by {
    sum_over_numbers(vehicles, places.size, vehicle => moment_of(sailing, places, vehicle, leg))
    prove rules.moment_on(deck, leg)
      == vehicles.sum(vehicle => moment_of(sailing, places, vehicle, leg))
  }

  prove every lane in 0..sailing.lanes.size {
    have_same_spaces(rules.stays_in(deck, lane, sailing.gap_mm), stays_of(sailing, places, lane))
  } by {
    listed = vehicles.map(vehicle => stay_in(sailing, places, vehicle, lane))
    prove rules.stays_in(deck, lane, sailing.gap_mm) == listed
    listing_keeps_the_spaces(sailing, places, vehicles, lane)
  }
}

// A list that has each of a lane's vehicles once takes the same space in it.
pub proof fn listing_keeps_the_spaces(
  sailing: Sailing,
  places: [Size],
  vehicles: [Size],
  lane: Int,
) {
  require places.size == sailing.vehicles.size, every vehicle in vehicles { vehicle < places.size }
  require every vehicle in 0..places.size {
    space_in(sailing, places, vehicle, lane) == 0
      or vehicles.count(listed => listed == vehicle) == 1
  }

  spec listed = vehicles.map(vehicle => stay_in(sailing, places, vehicle, lane))
  claim have_same_spaces(listed, stays_of(sailing, places, lane))

  prove total_space(listed) == total_space(stays_of(sailing, places, lane)) by {
    sum_over_numbers(
      vehicles,
      places.size,
      vehicle => stay_in(sailing, places, vehicle, lane).space_mm,
    )
  }

  prove every trip: Trip {
    space_on(listed, trip) == space_on(stays_of(sailing, places, lane), trip)
  } by {
    sum_over_numbers(
      vehicles,
      places.size,
      vehicle => space_if_on(stay_in(sailing, places, vehicle, lane), trip),
    )
    prove space_on(listed, trip)
      == vehicles.sum(vehicle => space_if_on(stay_in(sailing, places, vehicle, lane), trip))
    prove space_on(stays_of(sailing, places, lane), trip) == range_list(0, places.size)
      .sum(vehicle => space_if_on(stay_in(sailing, places, vehicle, lane), trip))
  }
}

spec fn space_if_on(stay: Stay, trip: Trip) -> Int {
  if stay.trip == trip { stay.space_mm } else { 0 }
}

// Adding up a list of numbers is the same as adding up all the numbers below `end`, if it lists
// each one that matters once.
pub proof fn sum_over_numbers(numbers: [Size], end: Int, f: fn(Int) -> Int) {
  require end >= 0, every number in numbers { number < end }
  require every number in 0..end {
    f(number) == 0 or numbers.count(listed => listed == number) == 1
  }

  claim numbers.sum(number => f(number)) == range_list(0, end).sum(f)

  prove every n in 0..end + 1 {
    numbers.sum(number => if number < n { f(number) } else { 0 }) == range_list(0, n).sum(f)
  } by {
    if n > 0 { one_more_number(numbers, n - 1, f) }
  }
}

proof fn one_more_number(numbers: [Size], n: Int, f: fn(Int) -> Int) {
  claim numbers.sum(number => if number < n + 1 { f(number) } else { 0 })
    == numbers.sum(number => if number < n { f(number) } else { 0 })
      + numbers.count(listed => listed == n) * f(n)
}
