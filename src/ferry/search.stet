// Chooses who sails, and in which lane.
//
// Vehicles are taken in order of priority. To get one aboard, the search may move anyone to another
// lane, and may bring later vehicles aboard or send them back, but it never sends an earlier one
// back. At the end, anyone who's still ashore takes a later booking's place if they can.
import ./exchange { Exchanger, Terms }
import ./exhaustive
import ./places {
  can_displace_anyone, can_join, can_sail, displacing_serves_priority, follows_priority, is_aboard,
  keeps_first, nobody_can_displace, nobody_can_join, priority_ashore, takes_the_same,
  yields_only_to_earlier,
}
import ./repair { Effort, Repairer }
import ./ruled_out { is_out_of_room, who_must_sail }
import ./rules
import ./sailing { Sailing }
import ./stowage { Stowage }

const leveling_steps_per_vehicle = 200

// Returns a safe stowage, to which nobody ashore can be added without moving others, even in place
// of a later booking.
pub fn choose_lanes(sailing: Sailing, effort: Effort) -> Stowage {
  claim identical(result.sailing, sailing) and can_sail(sailing, result.place_of)
  claim nobody_can_join(sailing, result.place_of) and nobody_can_displace(sailing, result.place_of)
  claim if rules.is_small(sailing) {
    follows_priority(sailing, result.place_of, sailing.vehicles.size)
  }

  var stowage = Stowage(sailing), repairer = Repairer(sailing, effort)
  for newcomer in 0..sailing.vehicles.size {
    // The ship could sail after any vehicle's turn.
    invariant identical(stowage.sailing, sailing) and can_sail(sailing, stowage.place_of)
    invariant if rules.is_small(sailing) { follows_priority(sailing, stowage.place_of, newcomer) }

    make_way(edit stowage, edit repairer, sailing, newcomer)
  }

  level(edit stowage)
  top_up(edit stowage)
  stowage
}

// Boards the newcomer if it finds a way.
fn make_way(edit stowage: Stowage, edit repairer: Repairer, sailing: Sailing, newcomer: Size) {
  from sailing

  proved require identical(stowage.sailing, sailing) and can_sail(sailing, stowage.place_of)
  proved require newcomer < sailing.vehicles.size
  claim identical(stowage.sailing, sailing) and can_sail(sailing, stowage.place_of)

  // Nobody is sent back for a later booking.
  claim keeps_first(sailing, (old stowage).place_of, stowage.place_of, newcomer)

  // On a small sailing, it only gives up if there's no way.
  claim if rules.is_small(sailing) and not stowage.is_aboard(newcomer) {
    every other: List<Size> {
      not (can_sail(sailing, other)
        and keeps_first(sailing, (old stowage).place_of, other, newcomer)
        and is_aboard(sailing, other, newcomer))
    }
  }

  if stowage.is_aboard(newcomer) or board_directly(edit stowage, newcomer) { return }

  must_sail = who_must_sail(stowage, newcomer)
  if is_out_of_room(stowage, newcomer, must_sail) { return }
  found = if exhaustive.is_practical(sailing) {
    exhaustive.find_stowage(sailing, must_sail)
  } else {
    repairer.board(stowage, newcomer, must_sail)
  }

  if found is some(better) { stowage = better }
}

// The search stops as soon as the list is within the limit. This takes off what more it easily can,
// without changing who's aboard.
fn level(edit stowage: Stowage) {
  spec sailing = (old stowage).sailing
  proved require can_sail(stowage.sailing, stowage.place_of)
  claim identical(stowage.sailing, sailing) and can_sail(sailing, stowage.place_of)
  claim takes_the_same(sailing, (old stowage).place_of, stowage.place_of)

  var exchanger = Exchanger(), worst = stowage.worst_moment()
  for _ in 0..leveling_steps_per_vehicle * stowage.place_of.size {
    invariant identical(stowage.sailing, sailing) and can_sail(sailing, stowage.place_of)
    invariant worst <= sailing.moment_limit_kg_mm

    if worst == 0 { return }
    exchanger.exchange(edit stowage, Terms { must_sail: [], may_use_shore: false })
    if stowage.everyone_fits() and stowage.worst_moment() <= worst {
      worst = stowage.worst_moment()
    } else {
      exchanger.undo(edit stowage)
    }
  }
}

// Boards everyone who fits as things stand, or in place of a later booking. Any such change can
// give another vehicle the room or the balance that it lacked, so this goes round again until
// nobody boards.
fn top_up(edit stowage: Stowage) {
  spec sailing = (old stowage).sailing
  spec start = (old stowage).place_of
  proved require can_sail(stowage.sailing, stowage.place_of)
  claim identical(stowage.sailing, sailing) and can_sail(sailing, stowage.place_of)
  claim nobody_can_join(sailing, stowage.place_of)
  claim nobody_can_displace(sailing, stowage.place_of)
  claim yields_only_to_earlier(sailing, start, stowage.place_of)
  claim if follows_priority(sailing, start, sailing.vehicles.size) { stowage.place_of == start }

  var is_changed = true
  while is_changed {
    invariant yields_only_to_earlier(sailing, start, stowage.place_of)
    invariant if follows_priority(sailing, start, sailing.vehicles.size) {
      stowage.place_of == start
    }

    decreases priority_ashore(sailing, stowage.place_of) + Int(is_changed)

    spec waiting = priority_ashore(sailing, stowage.place_of)
    is_changed = false
    for vehicle in 0..stowage.sailing.vehicles.size {
      invariant is_changed or every tried in 0..vehicle {
        is_aboard(sailing, stowage.place_of, tried)
          or not (can_join(sailing, stowage.place_of, tried)
            or can_displace_anyone(sailing, stowage.place_of, tried))
      }

      invariant priority_ashore(sailing, stowage.place_of) + Int(is_changed) <= waiting
      invariant yields_only_to_earlier(sailing, start, stowage.place_of)
      invariant if follows_priority(sailing, start, sailing.vehicles.size) {
        stowage.place_of == start
      }

      if stowage.is_aboard(vehicle) { continue }
      if board_directly(edit stowage, vehicle) or displace(edit stowage, vehicle) {
        is_changed = true
      }
    }
  }
}

// Gives the vehicle the lane of the latest booking that it can safely replace, and sends that one
// ashore. Returns false if there's none.
fn displace(edit stowage: Stowage, vehicle: Size) -> Bool {
  spec sailing = (old stowage).sailing
  spec start = (old stowage).place_of
  proved require can_sail(stowage.sailing, stowage.place_of)
  proved require vehicle < stowage.place_of.size and not stowage.is_aboard(vehicle)
  claim identical(stowage.sailing, sailing) and can_sail(sailing, stowage.place_of)
  claim result == can_displace_anyone(sailing, start, vehicle)
  claim if result {
    stowage.is_aboard(vehicle)
      and keeps_first(sailing, start, stowage.place_of, vehicle)
      and priority_ashore(sailing, stowage.place_of) < priority_ashore(sailing, start)
  } else {
    stowage.place_of == start
  }

  for later in reverse vehicle + 1..stowage.place_of.size {
    if stowage.can_displace(vehicle, later) {
      lane = stowage.place_of[later]
      proof displacing_serves_priority(sailing, start, vehicle, later)
      stowage.move(later, stowage.ashore())
      stowage.move(vehicle, lane)
      return true
    }
  }

  false
}

// Boards the vehicle without moving anyone else, or returns false. It takes the lowest lane that it
// safely can, to save the high ones for tall vehicles.
fn board_directly(edit stowage: Stowage, vehicle: Size) -> Bool {
  spec sailing = (old stowage).sailing
  proved require can_sail(stowage.sailing, stowage.place_of)
  proved require vehicle < stowage.place_of.size and not stowage.is_aboard(vehicle)
  claim identical(stowage.sailing, sailing) and can_sail(sailing, stowage.place_of)
  claim result == can_join(sailing, (old stowage).place_of, vehicle)
  claim if result {
    stowage.is_aboard(vehicle)
      and stowage.place_of
        == (old stowage).place_of.with_item_at(vehicle, stowage.place_of[vehicle])
  } else {
    stowage.place_of == (old stowage).place_of
  }

  spec start = stowage.place_of
  var choices = List<(Int, i128, Size)>()
  for lane in 0..stowage.sailing.lanes.size {
    invariant identical(stowage.sailing, sailing) and stowage.place_of == start
    invariant if choices.is_empty() {
      every tried in 0..lane { not can_sail(sailing, start.with_item_at(vehicle, tried)) }
    }

    invariant every choice in choices {
      choice.2 < sailing.lanes.size and can_sail(sailing, start.with_item_at(vehicle, choice.2))
    }

    if not stowage.has_room(vehicle, lane) { continue }
    stowage.move(vehicle, lane)
    if stowage.is_safe() {
      choices.push((stowage.sailing.lanes[lane].headroom_mm, stowage.worst_moment(), lane))
    }

    stowage.move(vehicle, stowage.ashore())
  }

  (_, _, best) = choices.min() else return false
  stowage.move(vehicle, best)
  true
}
