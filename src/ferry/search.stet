// Chooses who sails, and in which lane.
//
// Vehicles are taken in order of priority. To get one aboard, the search may move anyone to another
// lane, and may bring later vehicles aboard or send them back, but it never sends an earlier one
// back. At the end, anyone who's still ashore takes a later booking's place if they can.
import ./exchange { Exchanger, Terms }
import ./exhaustive
import ./places {
  can_displace_anyone, can_join, can_sail, cannot_all_sail, displacing_serves_priority,
  first_leg_is_fullest, follows_priority, has_length_for, is_aboard, keeps_first, need_above,
  nobody_can_displace, nobody_can_join, priority_ashore, room_above, suits_if_it_fits, takes_all,
  takes_the_same, tall_vehicles_need_high_lanes, with_earlier, yields_only_to_earlier,
}
import ./repair { Effort, Repairer }
import ./rules
import ./sailing { Sailing }
import ./stowage { Stowage }

const leveling_steps_per_vehicle = 200

// Returns a safe stowage, to which nobody ashore can be added without moving others, even in place
// of a later booking.
pub fn choose_lanes(sailing: Sailing, effort: Effort) -> Stowage {
  claim identical(result.sailing, sailing) and can_sail(sailing, result.place_of)
  claim nobody_can_join(sailing, result.place_of) and nobody_can_displace(sailing, result.place_of)
  claim if rules.is_small(sailing) {
    follows_priority(sailing, result.place_of, sailing.vehicles.size)
  }

  var stowage = Stowage(sailing), repairer = Repairer(sailing, effort)
  for newcomer in 0..sailing.vehicles.size {
    // The ship could sail after any vehicle's turn.
    invariant identical(stowage.sailing, sailing) and can_sail(sailing, stowage.place_of)
    invariant if rules.is_small(sailing) { follows_priority(sailing, stowage.place_of, newcomer) }

    make_way(edit stowage, edit repairer, sailing, newcomer)
  }

  level(edit stowage)
  top_up(edit stowage)
  stowage
}

// Returns the earliest vehicle ashore that might have been able to sail with the earlier ones
// aboard. It judges the finished stowage, since who's aboard can change after a vehicle's turn.
pub fn first_in_doubt(stowage: Stowage) -> Size? {
  spec sailing = stowage.sailing
  spec places = stowage.place_of
  proved require not rules.is_small(sailing)
    or follows_priority(sailing, places, sailing.vehicles.size)
  claim follows_priority(sailing, places, result else sailing.vehicles.size)
  claim if result is some(vehicle) {
    vehicle < places.size
      and not is_aboard(sailing, places, vehicle)
      and not rules.is_small(sailing)
      and (any lane in sailing.lanes { rules.suits(sailing.vehicles[vehicle], lane) })
      and has_length_for(sailing, with_earlier(sailing, places, vehicle), vehicle)
  }

  if exhaustive.is_practical(stowage.sailing) { return none }
  for vehicle in 0..stowage.place_of.size {
    invariant follows_priority(sailing, places, vehicle)

    if stowage.is_aboard(vehicle) or suits_no_lane(stowage, vehicle) { continue }
    if not is_out_of_room(stowage, vehicle, who_must_sail(stowage, vehicle)) { return vehicle }
  }

  none
}

fn suits_no_lane(stowage: Stowage, vehicle: Size) -> Bool {
  spec sailing = stowage.sailing
  proved require vehicle < stowage.place_of.size
  claim result == not any lane in sailing.lanes { rules.suits(sailing.vehicles[vehicle], lane) }
  claim every other: List<Size> {
    not (result and can_sail(sailing, other) and is_aboard(sailing, other, vehicle))
  } by {
    suits_if_it_fits(sailing, other, vehicle)
  }

  for lane in 0..stowage.ashore() {
    if stowage.suits(vehicle, lane) { return false }
  }

  true
}

// Boards the newcomer if it finds a way.
fn make_way(edit stowage: Stowage, edit repairer: Repairer, sailing: Sailing, newcomer: Size) {
  from sailing

  proved require identical(stowage.sailing, sailing) and can_sail(sailing, stowage.place_of)
  proved require newcomer < sailing.vehicles.size
  claim identical(stowage.sailing, sailing) and can_sail(sailing, stowage.place_of)

  // Nobody is sent back for a later booking.
  claim keeps_first(sailing, (old stowage).place_of, stowage.place_of, newcomer)

  // On a small sailing, it only gives up if there's no way.
  claim if rules.is_small(sailing) and not stowage.is_aboard(newcomer) {
    every other: List<Size> {
      not (can_sail(sailing, other)
        and keeps_first(sailing, (old stowage).place_of, other, newcomer)
        and is_aboard(sailing, other, newcomer))
    }
  }

  if stowage.is_aboard(newcomer) or board_directly(edit stowage, newcomer) { return }

  must_sail = who_must_sail(stowage, newcomer)
  if is_out_of_room(stowage, newcomer, must_sail) { return }
  found = if exhaustive.is_practical(sailing) {
    exhaustive.find_stowage(sailing, must_sail)
  } else {
    repairer.board(stowage, newcomer, must_sail)
  }

  if found is some(better) { stowage = better }
}

fn who_must_sail(stowage: Stowage, newcomer: Size) -> List<Bool> {
  claim result == with_earlier(stowage.sailing, stowage.place_of, newcomer)

  List.filled_by(
    stowage.place_of.size,
    vehicle => vehicle == newcomer or (vehicle < newcomer and stowage.is_aboard(vehicle)),
  )
}

// Says whether no arrangement could hold those who must sail: on some leg of the newcomer's trip,
// and above some height that it exceeds, there's a greater length of vehicles than of lanes.
fn is_out_of_room(stowage: Stowage, newcomer: Size, must_sail: [Bool]) -> Bool {
  proved require newcomer < must_sail.size and must_sail.size == stowage.place_of.size
  claim if result { cannot_all_sail(stowage.sailing, must_sail) }
  claim result or has_length_for(stowage.sailing, must_sail, newcomer)

  sailing = stowage.sailing
  var heights_mm = Set<Int>.of([0])
  for lane in sailing.lanes {
    invariant heights_mm.has(0)

    if lane.headroom_mm < sailing.vehicles[newcomer].height_mm { heights_mm.add(lane.headroom_mm) }
  }

  // Without pickups, the first leg is the fullest.
  trip = sailing.trip(newcomer)
  last_leg = if sailing.has_pickups { trip.stop } else { trip.start }
  proof if not sailing.has_pickups { first_leg_is_fullest(sailing, must_sail) }
  for leg in trip.start..last_leg + 1 {
    invariant every tried in trip.start..leg {
      need_above(sailing, must_sail, must_sail.size, tried, 0)
        <= room_above(sailing, sailing.lanes.size, 0)
    }

    if heights_mm.any(height_mm => spare_above(stowage, must_sail, leg, height_mm) < 0) {
      return true
    }
  }

  false
}

// Returns what's left of the lanes above this height, once they hold the taller ones who must sail
// on this leg.
fn spare_above(stowage: Stowage, must_sail: [Bool], leg: Size, height_mm: Int) -> Int {
  proved require must_sail.size == stowage.place_of.size
  claim if result < 0 { cannot_all_sail(stowage.sailing, must_sail) }
  claim result
    == room_above(stowage.sailing, stowage.sailing.lanes.size, height_mm)
      - need_above(stowage.sailing, must_sail, must_sail.size, leg, height_mm)

  sailing = stowage.sailing
  spec room = room_above(sailing, sailing.lanes.size, height_mm)
  var spare_mm = 0
  for number, lane in sailing.lanes {
    invariant spare_mm == room_above(sailing, number, height_mm)

    if lane.headroom_mm > height_mm { spare_mm += lane.length_mm + sailing.gap_mm }
  }

  for number, vehicle in sailing.vehicles {
    invariant spare_mm == room - need_above(sailing, must_sail, number, leg, height_mm)

    if must_sail[number] and vehicle.height_mm > height_mm and sailing.trip(number).has_leg(leg) {
      spare_mm -= stowage.space_mm(number)
    }
  }

  prove every other: List<Size> {
    if can_sail(sailing, other) and takes_all(sailing, other, must_sail) { spare_mm >= 0 }
  } by {
    tall_vehicles_need_high_lanes(sailing, other, must_sail, leg, height_mm)
  }

  spare_mm
}

// The search stops as soon as the list is within the limit. This takes off what more it easily can,
// without changing who's aboard.
fn level(edit stowage: Stowage) {
  spec sailing = (old stowage).sailing
  proved require can_sail(stowage.sailing, stowage.place_of)
  claim identical(stowage.sailing, sailing) and can_sail(sailing, stowage.place_of)
  claim takes_the_same(sailing, (old stowage).place_of, stowage.place_of)

  var exchanger = Exchanger(), worst = stowage.worst_moment()
  for _ in 0..leveling_steps_per_vehicle * stowage.place_of.size {
    invariant identical(stowage.sailing, sailing) and can_sail(sailing, stowage.place_of)
    invariant worst <= sailing.moment_limit_kg_mm

    if worst == 0 { return }
    exchanger.exchange(edit stowage, Terms { must_sail: [], may_use_shore: false })
    if stowage.everyone_fits() and stowage.worst_moment() <= worst {
      worst = stowage.worst_moment()
    } else {
      exchanger.undo(edit stowage)
    }
  }
}

// Boards everyone who fits as things stand, or in place of a later booking. Any such change can
// give another vehicle the room or the balance that it lacked, so this goes round again until
// nobody boards.
fn top_up(edit stowage: Stowage) {
  spec sailing = (old stowage).sailing
  spec start = (old stowage).place_of
  proved require can_sail(stowage.sailing, stowage.place_of)
  claim identical(stowage.sailing, sailing) and can_sail(sailing, stowage.place_of)
  claim nobody_can_join(sailing, stowage.place_of)
  claim nobody_can_displace(sailing, stowage.place_of)
  claim yields_only_to_earlier(sailing, start, stowage.place_of)
  claim if follows_priority(sailing, start, sailing.vehicles.size) { stowage.place_of == start }

  var is_changed = true
  while is_changed {
    invariant yields_only_to_earlier(sailing, start, stowage.place_of)
    invariant if follows_priority(sailing, start, sailing.vehicles.size) {
      stowage.place_of == start
    }

    decreases priority_ashore(sailing, stowage.place_of) + Int(is_changed)

    spec waiting = priority_ashore(sailing, stowage.place_of)
    is_changed = false
    for vehicle in 0..stowage.sailing.vehicles.size {
      invariant is_changed or every tried in 0..vehicle {
        is_aboard(sailing, stowage.place_of, tried)
          or not (can_join(sailing, stowage.place_of, tried)
            or can_displace_anyone(sailing, stowage.place_of, tried))
      }

      invariant priority_ashore(sailing, stowage.place_of) + Int(is_changed) <= waiting
      invariant yields_only_to_earlier(sailing, start, stowage.place_of)
      invariant if follows_priority(sailing, start, sailing.vehicles.size) {
        stowage.place_of == start
      }

      if stowage.is_aboard(vehicle) { continue }
      if board_directly(edit stowage, vehicle) or displace(edit stowage, vehicle) {
        is_changed = true
      }
    }
  }
}

// Gives the vehicle the lane of the latest booking that it can safely replace, and sends that one
// ashore. Returns false if there's none.
fn displace(edit stowage: Stowage, vehicle: Size) -> Bool {
  spec sailing = (old stowage).sailing
  spec start = (old stowage).place_of
  proved require can_sail(stowage.sailing, stowage.place_of)
  proved require vehicle < stowage.place_of.size and not stowage.is_aboard(vehicle)
  claim identical(stowage.sailing, sailing) and can_sail(sailing, stowage.place_of)
  claim result == can_displace_anyone(sailing, start, vehicle)
  claim if result {
    stowage.is_aboard(vehicle)
      and keeps_first(sailing, start, stowage.place_of, vehicle)
      and priority_ashore(sailing, stowage.place_of) < priority_ashore(sailing, start)
  } else {
    stowage.place_of == start
  }

  for later in reverse vehicle + 1..stowage.place_of.size {
    if stowage.can_displace(vehicle, later) {
      lane = stowage.place_of[later]
      proof displacing_serves_priority(sailing, start, vehicle, later)
      stowage.move(later, stowage.ashore())
      stowage.move(vehicle, lane)
      return true
    }
  }

  false
}

// Boards the vehicle without moving anyone else, or returns false. It takes the lowest lane that it
// safely can, to save the high ones for tall vehicles.
fn board_directly(edit stowage: Stowage, vehicle: Size) -> Bool {
  spec sailing = (old stowage).sailing
  proved require can_sail(stowage.sailing, stowage.place_of)
  proved require vehicle < stowage.place_of.size and not stowage.is_aboard(vehicle)
  claim identical(stowage.sailing, sailing) and can_sail(sailing, stowage.place_of)
  claim result == can_join(sailing, (old stowage).place_of, vehicle)
  claim if result {
    stowage.is_aboard(vehicle)
      and stowage.place_of
        == (old stowage).place_of.with_item_at(vehicle, stowage.place_of[vehicle])
  } else {
    stowage.place_of == (old stowage).place_of
  }

  spec start = stowage.place_of
  var choices = List<(Int, i128, Size)>()
  for lane in 0..stowage.sailing.lanes.size {
    invariant identical(stowage.sailing, sailing) and stowage.place_of == start
    invariant if choices.is_empty() {
      every tried in 0..lane { not can_sail(sailing, start.with_item_at(vehicle, tried)) }
    }

    invariant every choice in choices {
      choice.2 < sailing.lanes.size and can_sail(sailing, start.with_item_at(vehicle, choice.2))
    }

    if not stowage.has_room(vehicle, lane) { continue }
    stowage.move(vehicle, lane)
    if stowage.is_safe() {
      choices.push((stowage.sailing.lanes[lane].headroom_mm, stowage.worst_moment(), lane))
    }

    stowage.move(vehicle, stowage.ashore())
  }

  (_, _, best) = choices.min() else return false
  stowage.move(vehicle, best)
  true
}
