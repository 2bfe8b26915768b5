// Decides the warning, which names the first booking ashore that isn't ruled out. A booking is
// ruled out if it's known that it can't sail with the earlier ones aboard, in one of three ways:
// - The sailing is small, so the search has tried every arrangement.
// - It's too tall or too long for every lane.
// - On some leg of its trip, the lanes have too little length for it and those earlier ones.
//
// The search also asks about length, so as not to spend effort on a booking that has no chance.
import ./exhaustive
import ./lineup { add_lengths }
import ./places {
  can_sail, cannot_all_sail, first_leg_is_fullest, follows_priority, has_length_for, is_aboard,
  need_above, room_above, suits_if_it_fits, takes_all, tall_vehicles_need_high_lanes, with_earlier,
}
import ./rules
import ./stowage { Stowage }

// Returns the earliest vehicle ashore that might have been able to sail with the earlier ones
// aboard. It judges the finished stowage, since who's aboard can change after a vehicle's turn.
pub fn first_in_doubt(stowage: Stowage) -> Size? {
  spec sailing = stowage.sailing
  spec places = stowage.place_of
  proved require not rules.is_small(sailing)
    or follows_priority(sailing, places, sailing.vehicles.size)
  claim follows_priority(sailing, places, result else sailing.vehicles.size)
  claim if result is some(vehicle) {
    vehicle < places.size
      and not is_aboard(sailing, places, vehicle)
      and not rules.is_small(sailing)
      and (any lane in sailing.lanes { rules.suits(sailing.vehicles[vehicle], lane) })
      and has_length_for(sailing, with_earlier(sailing, places, vehicle), vehicle)
  }

  for vehicle in 0..stowage.place_of.size {
    invariant follows_priority(sailing, places, vehicle)

    if stowage.is_aboard(vehicle) { continue }
    is_ruled_out = exhaustive.is_practical(stowage.sailing)
      or suits_no_lane(stowage, vehicle)
      or is_out_of_room(stowage, vehicle, who_must_sail(stowage, vehicle))
    if not is_ruled_out { return vehicle }
  }

  none
}

fn suits_no_lane(stowage: Stowage, vehicle: Size) -> Bool {
  spec sailing = stowage.sailing
  proved require vehicle < stowage.place_of.size
  claim result == not any lane in sailing.lanes { rules.suits(sailing.vehicles[vehicle], lane) }
  claim every other: List<Size> {
    not (result and can_sail(sailing, other) and is_aboard(sailing, other, vehicle))
  } by {
    suits_if_it_fits(sailing, other, vehicle)
  }

  for lane in 0..stowage.lane_count() {
    if stowage.suits(vehicle, lane) { return false }
  }

  true
}

// Marks the newcomer, and the earlier bookings aboard, who may not be sent back for it.
pub fn who_must_sail(stowage: Stowage, newcomer: Size) -> List<Bool> {
  claim result == with_earlier(stowage.sailing, stowage.place_of, newcomer)

  List.filled_by(
    stowage.place_of.size,
    vehicle => vehicle == newcomer or (vehicle < newcomer and stowage.is_aboard(vehicle)),
  )
}

// Says whether no arrangement could hold those who must sail: on some leg of the newcomer's trip,
// and above some height that it exceeds, there's a greater length of vehicles than of lanes.
pub fn is_out_of_room(stowage: Stowage, newcomer: Size, must_sail: [Bool]) -> Bool {
  proved require newcomer < must_sail.size and must_sail.size == stowage.place_of.size
  claim if result { cannot_all_sail(stowage.sailing, must_sail) }
  claim result or has_length_for(stowage.sailing, must_sail, newcomer)

  sailing = stowage.sailing
  var heights_mm = Set<Int>.of([0])
  for lane in sailing.lanes {
    invariant heights_mm.has(0)

    if lane.headroom_mm < sailing.vehicles[newcomer].height_mm { heights_mm.add(lane.headroom_mm) }
  }

  // Without pickups, the first leg is the fullest.
  trip = sailing.trip(newcomer)
  last_leg = if sailing.has_pickups { trip.stop } else { trip.start }
  proof if not sailing.has_pickups { first_leg_is_fullest(sailing, must_sail) }
  for leg in trip.start..last_leg + 1 {
    invariant every tried in trip.start..leg {
      need_above(sailing, must_sail, must_sail.size, tried, 0)
        <= room_above(sailing, sailing.lanes.size, 0)
    }

    if heights_mm.any(height_mm => spare_above(stowage, must_sail, leg, height_mm) < 0) {
      return true
    }
  }

  false
}

// Returns what's left of the lanes above this height, once they hold the taller ones who must sail
// on this leg.
fn spare_above(stowage: Stowage, must_sail: [Bool], leg: Size, height_mm: Int) -> Int {
  proved require must_sail.size == stowage.place_of.size
  claim if result < 0 { cannot_all_sail(stowage.sailing, must_sail) }
  claim result
    == room_above(stowage.sailing, stowage.lane_count(), height_mm)
      - need_above(stowage.sailing, must_sail, must_sail.size, leg, height_mm)

  sailing = stowage.sailing
  spec room = room_above(sailing, sailing.lanes.size, height_mm)
  var spare_mm = 0
  for number, lane in sailing.lanes {
    invariant spare_mm == room_above(sailing, number, height_mm)

    if lane.headroom_mm > height_mm {
      spare_mm = add_lengths(spare_mm, lane.length_mm + sailing.gap_mm)
    }
  }

  for number, vehicle in sailing.vehicles {
    invariant spare_mm == room - need_above(sailing, must_sail, number, leg, height_mm)

    if must_sail[number] and vehicle.height_mm > height_mm and sailing.trip(number).has_leg(leg) {
      spare_mm = add_lengths(spare_mm, -stowage.space_mm(number))
    }
  }

  prove every other: List<Size> {
    if can_sail(sailing, other) and takes_all(sailing, other, must_sail) { spare_mm >= 0 }
  } by {
    tall_vehicles_need_high_lanes(sailing, other, must_sail, leg, height_mm)
  }

  spare_mm
}
