// Chooses who sails, and in which lane.
//
// Vehicles are taken in order of priority. To get one aboard, the search may move anyone to another
// lane, and may bring later vehicles aboard or send them back, but it never sends an earlier one
// back. At the end the ship is leveled, and then anyone who's still ashore boards if they can, even
// in a later booking's place.
import ./boarding { board_directly, top_up }
import ./exhaustive
import ./leveling { level }
import ./places {
  can_sail, follows_priority, is_aboard, keeps_first, nobody_can_displace, nobody_can_join,
}
import ./repair { Effort, Repairer }
import ./ruled_out { is_out_of_room, who_must_sail }
import ./rules
import ./sailing { Sailing }
import ./stowage { Stowage }

// Returns a safe stowage, to which nobody ashore can be added without moving others, even in place
// of a later booking.
pub fn choose_lanes(sailing: Sailing, effort: Effort) -> Stowage {
  claim identical(result.sailing, sailing) and can_sail(sailing, result.place_of)
  claim nobody_can_join(sailing, result.place_of) and nobody_can_displace(sailing, result.place_of)
  claim if rules.is_small(sailing) {
    follows_priority(sailing, result.place_of, sailing.vehicles.size)
  }

  var stowage = Stowage(sailing), repairer = Repairer(sailing, effort)
  for newcomer in 0..sailing.vehicles.size {
    // The ship could sail after any vehicle's turn.
    invariant identical(stowage.sailing, sailing) and can_sail(sailing, stowage.place_of)
    invariant if rules.is_small(sailing) { follows_priority(sailing, stowage.place_of, newcomer) }

    make_way(edit stowage, edit repairer, sailing, newcomer)
  }

  level(edit stowage)
  top_up(edit stowage)
  stowage
}

// Boards the newcomer if it finds a way.
fn make_way(edit stowage: Stowage, edit repairer: Repairer, sailing: Sailing, newcomer: Size) {
  from sailing

  proved require identical(stowage.sailing, sailing) and can_sail(sailing, stowage.place_of)
  proved require newcomer < sailing.vehicles.size
  claim identical(stowage.sailing, sailing) and can_sail(sailing, stowage.place_of)

  // Nobody is sent back for a later booking.
  claim keeps_first(sailing, (old stowage).place_of, stowage.place_of, newcomer)

  // On a small sailing, it only gives up if there's no way.
  claim if rules.is_small(sailing) and not stowage.is_aboard(newcomer) {
    every other: List<Size> {
      not (can_sail(sailing, other)
        and keeps_first(sailing, (old stowage).place_of, other, newcomer)
        and is_aboard(sailing, other, newcomer))
    }
  }

  if stowage.is_aboard(newcomer) or board_directly(edit stowage, newcomer) { return }

  must_sail = who_must_sail(stowage, newcomer)
  if is_out_of_room(stowage, newcomer, must_sail) { return }
  found = if exhaustive.is_practical(sailing) {
    exhaustive.find_stowage(sailing, must_sail)
  } else {
    repairer.board(stowage, newcomer, must_sail)
  }

  if found is some(better) { stowage = better }
}
