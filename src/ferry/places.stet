// What a choice of lanes adds up to, counted afresh. These definitions are only for claims.
//
// `places` has a number for each vehicle: its lane's, or the one after the last lane if it's
// ashore.
import ./sailing { Sailing }

pub spec fn is_aboard(sailing: Sailing, places: [Size], vehicle: Int) -> Bool {
  0 <= vehicle < sailing.vehicles.size
    and vehicle < places.size
    and places[vehicle] < sailing.lanes.size
}

// Each vehicle takes up its length and one gap.
pub spec fn space_of(sailing: Sailing, vehicle: Int) -> Int {
  claim result >= 0

  if 0 <= vehicle < sailing.vehicles.size {
    sailing.vehicles[vehicle].length_mm + sailing.gap_mm
  } else {
    0
  }
}

pub spec fn space_in(sailing: Sailing, places: [Size], vehicle: Int, lane: Int) -> Int {
  if is_aboard(sailing, places, vehicle) and places[vehicle] == lane {
    space_of(sailing, vehicle)
  } else {
    0
  }
}

pub spec fn moment_of(sailing: Sailing, places: [Size], vehicle: Int, leg: Int) -> Int {
  if is_aboard(sailing, places, vehicle) and sailing.stops[vehicle] >= leg {
    sailing.vehicles[vehicle].weight_kg * sailing.lanes[places[vehicle]].offset_mm
  } else {
    0
  }
}

pub spec fn lane_load(sailing: Sailing, places: [Size], lane: Int) -> Int {
  claim result >= 0

  range_list(0, sailing.vehicles.size).sum(vehicle => space_in(sailing, places, vehicle, lane))
}

pub spec fn leg_load(sailing: Sailing, places: [Size], leg: Int) -> Int {
  range_list(0, sailing.vehicles.size).sum(vehicle => moment_of(sailing, places, vehicle, leg))
}

// The last vehicle in a lane needs no gap, so a lane holds one gap more than its length.
pub spec fn lanes_hold(sailing: Sailing, places: [Size]) -> Bool {
  every number, lane in sailing.lanes {
    lane_load(sailing, places, number) <= lane.length_mm + sailing.gap_mm
  }
}

pub spec fn legs_balance(sailing: Sailing, places: [Size]) -> Bool {
  every leg in 0..sailing.ports.size {
    -sailing.moment_limit_kg_mm <= leg_load(sailing, places, leg) <= sailing.moment_limit_kg_mm
  }
}

// A vehicle may go ashore, or in a lane whose headroom it clears.
pub spec fn may_go(sailing: Sailing, vehicle: Int, place: Size) -> Bool {
  0 <= vehicle < sailing.vehicles.size
    and (place == sailing.lanes.size
      or (place < sailing.lanes.size
        and sailing.vehicles[vehicle].height_mm <= sailing.lanes[place].headroom_mm))
}

pub spec fn is_arrangement(sailing: Sailing, places: [Size]) -> Bool {
  places.size == sailing.vehicles.size
    and every vehicle, place in places { may_go(sailing, vehicle, place) }
}

pub spec fn takes_all(sailing: Sailing, places: [Size], must_sail: [Bool]) -> Bool {
  every vehicle, is_needed in must_sail {
    if is_needed { is_aboard(sailing, places, vehicle) }
  }
}

// Each of the first `count` vehicles that's aboard in `before` is aboard in `after` too.
pub spec fn keeps_first(sailing: Sailing, before: [Size], after: [Size], count: Int) -> Bool {
  every vehicle in 0..count {
    if is_aboard(sailing, before, vehicle) { is_aboard(sailing, after, vehicle) }
  }
}

pub spec fn takes_the_same(sailing: Sailing, a: [Size], b: [Size]) -> Bool {
  every vehicle in 0..sailing.vehicles.size {
    is_aboard(sailing, a, vehicle) == is_aboard(sailing, b, vehicle)
  }
}

pub spec fn all_fit(sailing: Sailing, places: [Size]) -> Bool {
  is_arrangement(sailing, places) and lanes_hold(sailing, places)
}

pub spec fn can_sail(sailing: Sailing, places: [Size]) -> Bool {
  all_fit(sailing, places) and legs_balance(sailing, places)
}

// Says whether the vehicle could go in some lane without anyone else moving.
pub spec fn can_join(sailing: Sailing, places: [Size], vehicle: Int) -> Bool {
  0 <= vehicle < places.size
    and any lane in 0..sailing.lanes.size { can_sail(sailing, places.with_item_at(vehicle, lane)) }
}

pub spec fn nobody_can_join(sailing: Sailing, places: [Size]) -> Bool {
  every vehicle in 0..places.size {
    is_aboard(sailing, places, vehicle) or not can_join(sailing, places, vehicle)
  }
}

pub spec fn cannot_all_sail(sailing: Sailing, must_sail: [Bool]) -> Bool {
  every other: List<Size> {
    not (can_sail(sailing, other) and takes_all(sailing, other, must_sail))
  }
}

// None of the first `count` vehicles is ashore if any arrangement has room for it and the earlier
// ones who are aboard.
pub spec fn follows_priority(sailing: Sailing, places: [Size], count: Int) -> Bool {
  every other: List<Size> {
    every vehicle in 0..count {
      if can_sail(sailing, other)
          and keeps_first(sailing, places, other, vehicle)
          and is_aboard(sailing, other, vehicle) {
        is_aboard(sailing, places, vehicle)
      }
    }
  }
}

// Moving one vehicle changes each total by just that vehicle's part.
pub proof fn one_move(sailing: Sailing, places: [Size], vehicle: Int, place: Size) {
  require 0 <= vehicle < places.size, places.size == sailing.vehicles.size

  spec moved = places.with_item_at(vehicle, place)
  claim every lane in 0..sailing.lanes.size {
    lane_load(sailing, moved, lane) - space_in(sailing, moved, vehicle, lane)
      == lane_load(sailing, places, lane) - space_in(sailing, places, vehicle, lane)
  } by {
    sum_differs_at(
      range_list(0, places.size),
      vehicle,
      v => space_in(sailing, moved, v, lane),
      v => space_in(sailing, places, v, lane),
    )
  }

  claim every leg in 0..sailing.ports.size {
    leg_load(sailing, moved, leg) - moment_of(sailing, moved, vehicle, leg)
      == leg_load(sailing, places, leg) - moment_of(sailing, places, vehicle, leg)
  } by {
    sum_differs_at(
      range_list(0, places.size),
      vehicle,
      v => moment_of(sailing, moved, v, leg),
      v => moment_of(sailing, places, v, leg),
    )
  }
}

// Sending vehicles ashore never overfills a lane.
pub proof fn fewer_fit(sailing: Sailing, fewer: [Size], places: [Size]) {
  require all_fit(sailing, places), fewer.size == places.size
  require every vehicle, place in fewer { place == sailing.lanes.size or place == places[vehicle] }
  claim all_fit(sailing, fewer)

  prove every lane in 0..sailing.lanes.size {
    lane_load(sailing, fewer, lane) <= lane_load(sailing, places, lane)
  }
}

// The length of the lanes that are higher than this, with one gap for each.
pub spec fn room_above(sailing: Sailing, lanes: Int, height_mm: Int) -> Int {
  range_list(0, lanes)
    .sum(number => if sailing.lanes.get(number) is some(lane) and lane.headroom_mm > height_mm {
      lane.length_mm + sailing.gap_mm
    } else {
      0
    })
}

// The space that's needed by those of the first `count` who must sail and are taller than this.
pub spec fn need_above(sailing: Sailing, must_sail: [Bool], count: Int, height_mm: Int) -> Int {
  range_list(0, count)
    .sum(
      number => if must_sail.get(number) == true
          and sailing.vehicles.get(number) is some(vehicle)
          and vehicle.height_mm > height_mm {
        space_of(sailing, number)
      } else {
        0
      }
    )
}

pub proof fn tall_vehicles_need_high_lanes(
  sailing: Sailing,
  places: [Size],
  must_sail: [Bool],
  height_mm: Int,
) {
  require all_fit(sailing, places), takes_all(sailing, places, must_sail)
  claim need_above(sailing, must_sail, places.size, height_mm)
    <= room_above(sailing, sailing.lanes.size, height_mm)

  vehicles = range_list(0, places.size)
  lanes = range_list(0, sailing.lanes.size)
  sum_by_rows_or_columns(
    vehicles,
    lanes,
    (vehicle, lane) => space_above(sailing, places, vehicle, lane, height_mm),
    vehicle => lanes.sum(lane => space_above(sailing, places, vehicle, lane, height_mm)),
    lane => vehicles.sum(vehicle => space_above(sailing, places, vehicle, lane, height_mm)),
  )
  prove every vehicle in 0..places.size {
    if must_sail.get(vehicle) == true and sailing.vehicles[vehicle].height_mm > height_mm {
      lanes.sum(lane => space_above(sailing, places, vehicle, lane, height_mm))
        == space_of(sailing, vehicle)
    }
  } by {
    sum_differs_at(
      lanes,
      places[vehicle],
      lane => space_above(sailing, places, vehicle, lane, height_mm),
      _ => 0,
    )
  }

  prove need_above(sailing, must_sail, places.size, height_mm) <= vehicles.sum(
    vehicle => lanes.sum(lane => space_above(sailing, places, vehicle, lane, height_mm))
  )
  prove every number, lane in sailing.lanes {
    vehicles.sum(vehicle => space_above(sailing, places, vehicle, number, height_mm))
      == if lane.headroom_mm > height_mm { lane_load(sailing, places, number) } else { 0 }
  }
}

spec fn space_above(
  sailing: Sailing,
  places: [Size],
  vehicle: Int,
  number: Int,
  height_mm: Int,
) -> Int {
  claim result >= 0

  if sailing.lanes.get(number) is some(lane) and lane.headroom_mm > height_mm {
    space_in(sailing, places, vehicle, number)
  } else {
    0
  }
}
