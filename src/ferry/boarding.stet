// Boards vehicles for whom nobody has to change lanes.
import ./places {
  can_displace_anyone, can_join, can_sail, displacing_serves_priority, follows_priority, is_aboard,
  keeps_first, nobody_can_displace, nobody_can_join, priority_ashore, yields_only_to_earlier,
}
import ./stowage { Stowage }

// Boards everyone who fits as things stand, or in place of a later booking. Any such change can
// give another vehicle the room or the balance that it lacked, so this goes round again until
// nobody boards.
pub fn top_up(edit stowage: Stowage) {
  spec sailing = (old stowage).sailing
  spec start = (old stowage).place_of
  proved require can_sail(stowage.sailing, stowage.place_of)
  claim identical(stowage.sailing, sailing) and can_sail(sailing, stowage.place_of)
  claim nobody_can_join(sailing, stowage.place_of)
  claim nobody_can_displace(sailing, stowage.place_of)
  claim yields_only_to_earlier(sailing, start, stowage.place_of)
  claim if follows_priority(sailing, start, sailing.vehicles.size) { stowage.place_of == start }

  var is_changed = true
  while is_changed {
    invariant yields_only_to_earlier(sailing, start, stowage.place_of)
    invariant if follows_priority(sailing, start, sailing.vehicles.size) {
      stowage.place_of == start
    }

    decreases priority_ashore(sailing, stowage.place_of) + Int(is_changed)

    spec waiting = priority_ashore(sailing, stowage.place_of)
    is_changed = false
    for vehicle in 0..stowage.sailing.vehicles.size {
      invariant is_changed or every tried in 0..vehicle {
        is_aboard(sailing, stowage.place_of, tried)
          or not (can_join(sailing, stowage.place_of, tried)
            or can_displace_anyone(sailing, stowage.place_of, tried))
      }

      invariant priority_ashore(sailing, stowage.place_of) + Int(is_changed) <= waiting
      invariant yields_only_to_earlier(sailing, start, stowage.place_of)
      invariant if follows_priority(sailing, start, sailing.vehicles.size) {
        stowage.place_of == start
      }

      if stowage.is_aboard(vehicle) { continue }
      if board_directly(edit stowage, vehicle) or displace(edit stowage, vehicle) {
        is_changed = true
      }
    }
  }
}

// Boards the vehicle without moving anyone else, or returns false. It takes the lowest lane that it
// safely can, to save the high ones for tall vehicles.
pub fn board_directly(edit stowage: Stowage, vehicle: Size) -> Bool {
  spec sailing = (old stowage).sailing
  proved require can_sail(stowage.sailing, stowage.place_of)
  proved require vehicle < stowage.place_of.size and not stowage.is_aboard(vehicle)
  claim identical(stowage.sailing, sailing) and can_sail(sailing, stowage.place_of)
  claim result == can_join(sailing, (old stowage).place_of, vehicle)
  claim if result {
    stowage.is_aboard(vehicle)
      and stowage.place_of
        == (old stowage).place_of.with_item_at(vehicle, stowage.place_of[vehicle])
  } else {
    stowage.place_of == (old stowage).place_of
  }

  spec start = stowage.place_of
  var choices = List<(Int, i128, Size)>()
  for lane in 0..stowage.lane_count() {
    invariant identical(stowage.sailing, sailing) and stowage.place_of == start
    invariant if choices.is_empty() {
      every tried in 0..lane { not can_sail(sailing, start.with_item_at(vehicle, tried)) }
    }

    invariant every choice in choices {
      choice.2 < sailing.lanes.size and can_sail(sailing, start.with_item_at(vehicle, choice.2))
    }

    if not stowage.has_room(vehicle, lane) { continue }
    stowage.move(vehicle, lane)
    if stowage.is_safe() {
      choices.push((stowage.sailing.lanes[lane].headroom_mm, stowage.worst_moment(), lane))
    }

    stowage.move(vehicle, stowage.ashore())
  }

  (_, _, best) = choices.min() else return false
  stowage.move(vehicle, best)
  true
}

// Gives the vehicle the lane of the latest booking that it can safely replace, and sends that one
// ashore. Returns false if there's none.
fn displace(edit stowage: Stowage, vehicle: Size) -> Bool {
  spec sailing = (old stowage).sailing
  spec start = (old stowage).place_of
  proved require can_sail(stowage.sailing, stowage.place_of)
  proved require vehicle < stowage.place_of.size and not stowage.is_aboard(vehicle)
  claim identical(stowage.sailing, sailing) and can_sail(sailing, stowage.place_of)
  claim result == can_displace_anyone(sailing, start, vehicle)
  claim if result {
    stowage.is_aboard(vehicle)
      and keeps_first(sailing, start, stowage.place_of, vehicle)
      and priority_ashore(sailing, stowage.place_of) < priority_ashore(sailing, start)
  } else {
    stowage.place_of == start
  }

  for later in reverse vehicle + 1..stowage.place_of.size {
    if stowage.can_displace(vehicle, later) {
      lane = stowage.place_of[later]
      proof displacing_serves_priority(sailing, start, vehicle, later)
      stowage.move(later, stowage.ashore())
      stowage.move(vehicle, lane)
      return true
    }
  }

  false
}
