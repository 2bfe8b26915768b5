// What a choice of lanes adds up to, counted afresh. These definitions are only for claims.
//
// `places` has a number for each vehicle: its lane's, or the one after the last lane if it's
// ashore.
part proofs/places

import ./parked { Parked }
import ./rules
import ./sailing { Sailing, Trip }
import ./stays {
  Stay, adds, are_possible, each_leg_fits, fewer_can_park, have_no_negative_space, have_same_spaces,
  name_the_parking, same_spaces_park_alike, space_on, space_on_leg, total_space,
}

pub spec fn is_aboard(sailing: Sailing, places: [Size], vehicle: Int) -> Bool {
  0 <= vehicle < sailing.vehicles.size
    and vehicle < places.size
    and places[vehicle] < sailing.lanes.size
}

// Each vehicle takes up its length and one gap.
pub spec fn space_of(sailing: Sailing, vehicle: Int) -> Int {
  claim result >= 0

  if 0 <= vehicle < sailing.vehicles.size {
    sailing.vehicles[vehicle].length_mm + sailing.gap_mm
  } else {
    0
  }
}

pub spec fn space_in(sailing: Sailing, places: [Size], vehicle: Int, lane: Int) -> Int {
  if is_aboard(sailing, places, vehicle) and places[vehicle] == lane {
    space_of(sailing, vehicle)
  } else {
    0
  }
}

pub spec fn sails_on(sailing: Sailing, vehicle: Int, leg: Int) -> Bool {
  0 <= vehicle < sailing.vehicles.size and sailing.starts[vehicle] <= leg <= sailing.stops[vehicle]
}

pub spec fn moment_of(sailing: Sailing, places: [Size], vehicle: Int, leg: Int) -> Int {
  if is_aboard(sailing, places, vehicle) and sails_on(sailing, vehicle, leg) {
    sailing.vehicles[vehicle].weight_kg * sailing.lanes[places[vehicle]].offset_mm
  } else {
    0
  }
}

// What the vehicle needs of this lane, which is no space if it's somewhere else.
pub spec fn stay_in(sailing: Sailing, places: [Size], vehicle: Int, lane: Int) -> Stay {
  if 0 <= vehicle < sailing.vehicles.size {
    Stay {
      trip: Trip { start: sailing.starts[vehicle], stop: sailing.stops[vehicle] },
      space_mm: space_in(sailing, places, vehicle, lane),
    }
  } else {
    Stay { trip: Trip { start: 0, stop: 0 }, space_mm: 0 }
  }
}

pub spec fn stays_of(sailing: Sailing, places: [Size], lane: Int) -> [Stay] {
  claim result.size == sailing.vehicles.size and are_possible(result, sailing.has_pickups)

  range_list(0, sailing.vehicles.size).map(vehicle => stay_in(sailing, places, vehicle, lane))
}

// The bound is for 2^32 vehicles with a moment of 2^62 each, and shows that an i128 is enough.
pub spec fn leg_load(sailing: Sailing, places: [Size], leg: Int) -> Int {
  claim -(1 << 94) <= result <= 1 << 94 by {
    sum_bounds(
      range_list(0, sailing.vehicles.size),
      vehicle => moment_of(sailing, places, vehicle, leg),
      -(1 << 62),
      1 << 62,
    )
  }

  range_list(0, sailing.vehicles.size).sum(vehicle => moment_of(sailing, places, vehicle, leg))
}

pub spec fn lanes_hold(sailing: Sailing, places: [Size]) -> Bool {
  every number, lane in sailing.lanes {
    rules.could_park(stays_of(sailing, places, number), lane, sailing.gap_mm)
  }
}

pub spec fn legs_balance(sailing: Sailing, places: [Size]) -> Bool {
  every leg in 0..sailing.ports.size {
    -sailing.moment_limit_kg_mm <= leg_load(sailing, places, leg) <= sailing.moment_limit_kg_mm
  }
}

// A vehicle may go ashore, or in a lane whose headroom it clears.
pub spec fn may_go(sailing: Sailing, vehicle: Int, place: Size) -> Bool {
  0 <= vehicle < sailing.vehicles.size
    and (place == sailing.lanes.size
      or (place < sailing.lanes.size
        and sailing.vehicles[vehicle].height_mm <= sailing.lanes[place].headroom_mm))
}

pub spec fn is_arrangement(sailing: Sailing, places: [Size]) -> Bool {
  places.size == sailing.vehicles.size
    and every vehicle, place in places { may_go(sailing, vehicle, place) }
}

pub spec fn takes_all(sailing: Sailing, places: [Size], must_sail: [Bool]) -> Bool {
  every vehicle, is_needed in must_sail {
    if is_needed { is_aboard(sailing, places, vehicle) }
  }
}

// Marks this vehicle, and the earlier ones who are aboard.
pub spec fn with_earlier(sailing: Sailing, places: [Size], vehicle: Int) -> [Bool] {
  range_list(0, places.size)
    .map(at => at == vehicle or (at < vehicle and is_aboard(sailing, places, at)))
}

// Each of the first `count` vehicles that's aboard in `before` is aboard in `after` too.
pub spec fn keeps_first(sailing: Sailing, before: [Size], after: [Size], count: Int) -> Bool {
  every vehicle in 0..count {
    if is_aboard(sailing, before, vehicle) { is_aboard(sailing, after, vehicle) }
  }
}

// For each vehicle that has been sent back, an earlier booking has come aboard.
pub spec fn yields_only_to_earlier(sailing: Sailing, before: [Size], after: [Size]) -> Bool {
  every vehicle in 0..sailing.vehicles.size {
    if is_aboard(sailing, before, vehicle) and not is_aboard(sailing, after, vehicle) {
      any earlier in 0..vehicle {
        is_aboard(sailing, after, earlier) and not is_aboard(sailing, before, earlier)
      }
    }
  }
}

pub spec fn takes_the_same(sailing: Sailing, a: [Size], b: [Size]) -> Bool {
  every vehicle in 0..sailing.vehicles.size {
    is_aboard(sailing, a, vehicle) == is_aboard(sailing, b, vehicle)
  }
}

pub spec fn all_fit(sailing: Sailing, places: [Size]) -> Bool {
  is_arrangement(sailing, places) and lanes_hold(sailing, places)
}

pub spec fn can_sail(sailing: Sailing, places: [Size]) -> Bool {
  all_fit(sailing, places) and legs_balance(sailing, places)
}

// Says whether the vehicle could go in some lane without anyone else moving.
pub spec fn can_join(sailing: Sailing, places: [Size], vehicle: Int) -> Bool {
  0 <= vehicle < places.size
    and any lane in 0..sailing.lanes.size { can_sail(sailing, places.with_item_at(vehicle, lane)) }
}

pub spec fn nobody_can_join(sailing: Sailing, places: [Size]) -> Bool {
  every vehicle in 0..places.size {
    is_aboard(sailing, places, vehicle) or not can_join(sailing, places, vehicle)
  }
}

// Says whether the vehicle could have the lane of a later booking, if that one stayed ashore.
pub spec fn can_displace(sailing: Sailing, places: [Size], vehicle: Int, later: Int) -> Bool {
  0 <= vehicle < later
    and is_aboard(sailing, places, later)
    and can_sail(
      sailing,
      places.with_item_at(later, sailing.lanes.size).with_item_at(vehicle, places[later]),
    )
}

pub spec fn can_displace_anyone(sailing: Sailing, places: [Size], vehicle: Int) -> Bool {
  any later in 0..places.size { can_displace(sailing, places, vehicle, later) }
}

pub spec fn nobody_can_displace(sailing: Sailing, places: [Size]) -> Bool {
  every vehicle in 0..places.size {
    is_aboard(sailing, places, vehicle) or not can_displace_anyone(sailing, places, vehicle)
  }
}

// Scores those ashore, and an earlier booking higher. It falls when one boards or displaces
// another.
pub spec fn priority_ashore(sailing: Sailing, places: [Size]) -> Int {
  claim result >= 0

  range_list(0, places.size).sum(vehicle => priority_if_ashore(sailing, places, vehicle))
}

spec fn priority_if_ashore(sailing: Sailing, places: [Size], vehicle: Int) -> Int {
  if is_aboard(sailing, places, vehicle) { 0 } else { max(places.size - vehicle, 0) }
}

pub spec fn cannot_all_sail(sailing: Sailing, must_sail: [Bool]) -> Bool {
  every other: List<Size> {
    not (can_sail(sailing, other) and takes_all(sailing, other, must_sail))
  }
}

// None of the first `count` vehicles is ashore if any arrangement has room for it and the earlier
// ones who are aboard.
pub spec fn follows_priority(sailing: Sailing, places: [Size], count: Int) -> Bool {
  every other: List<Size> {
    every vehicle in 0..count {
      if can_sail(sailing, other)
          and keeps_first(sailing, places, other, vehicle)
          and is_aboard(sailing, other, vehicle) {
        is_aboard(sailing, places, vehicle)
      }
    }
  }
}

// The length of the lanes that are higher than this, with one gap for each.
pub spec fn room_above(sailing: Sailing, lanes: Int, height_mm: Int) -> Int {
  range_list(0, lanes)
    .sum(number => if sailing.lanes.get(number) is some(lane) and lane.headroom_mm > height_mm {
      lane.length_mm + sailing.gap_mm
    } else {
      0
    })
}

// The space that's needed on a leg by those of the first `count` who must sail and are taller than
// this.
pub spec fn need_above(
  sailing: Sailing,
  must_sail: [Bool],
  count: Int,
  leg: Int,
  height_mm: Int,
) -> Int {
  range_list(0, count)
    .sum(
      number => if must_sail.get(number) == true
          and sailing.vehicles.get(number) is some(vehicle)
          and vehicle.height_mm > height_mm
          and sails_on(sailing, number, leg) {
        space_of(sailing, number)
      } else {
        0
      }
    )
}

// On each leg of the vehicle's trip, all the lanes together are long enough for those who must
// sail.
pub spec fn has_length_for(sailing: Sailing, must_sail: [Bool], vehicle: Int) -> Bool {
  every leg in 0..sailing.ports.size {
    if sails_on(sailing, vehicle, leg) {
      need_above(sailing, must_sail, must_sail.size, leg, 0)
        <= room_above(sailing, sailing.lanes.size, 0)
    }
  }
}

// The deck has these vehicles, in this order, each in its own lane.
pub spec fn parks(sailing: Sailing, places: [Size], vehicles: [Size], deck: [Parked]) -> Bool {
  deck.size == vehicles.size and every at, vehicle in vehicles {
    is_aboard(sailing, places, vehicle)
      and deck[at].vehicle == sailing.vehicles[vehicle]
      and deck[at].trip == sailing.trip(vehicle)
      and deck[at].lane_number == places[vehicle]
      and deck[at].lane == sailing.lanes[places[vehicle]]
  }
}

// Each vehicle on the deck is in the lane that was chosen for it.
pub spec fn has_lanes(sailing: Sailing, places: [Size], deck: [Parked]) -> Bool {
  every parked in deck {
    sailing.find_vehicle(parked.vehicle.id) is some(number)
      and is_aboard(sailing, places, number)
      and parked.vehicle == sailing.vehicles[number]
      and parked.trip == sailing.trip(number)
      and parked.lane_number == places[number]
      and parked.lane == sailing.lanes[places[number]]
  }
}

pub spec fn has_totals(sailing: Sailing, places: [Size], deck: [Parked]) -> Bool {
  (every leg in 0..sailing.ports.size {
    rules.moment_on(deck, leg) == leg_load(sailing, places, leg)
  })
    and every lane in 0..sailing.lanes.size {
      have_same_spaces(rules.stays_in(deck, lane, sailing.gap_mm), stays_of(sailing, places, lane))
    }
}
