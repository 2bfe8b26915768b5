// Chooses who sails, and in which lane.
import ./sailing { Sailing }
import ./stowage { Stowage }

// Returns a safe stowage, to which nobody ashore can be added without moving others.
pub fn choose_lanes(sailing: Sailing) -> Stowage {
  var stowage = Stowage(sailing)
  top_up(edit stowage)
  stowage
}

// Boards everyone who fits as things stand. One vehicle can be the counterweight that an earlier
// one lacked, so this goes round again until nobody boards.
fn top_up(edit stowage: Stowage) {
  var is_changed = true
  while is_changed {
    is_changed = false
    for vehicle in 0..stowage.sailing.vehicles.size {
      if not stowage.is_aboard(vehicle) and board_directly(edit stowage, vehicle) {
        is_changed = true
      }
    }
  }
}

// Boards the vehicle without moving anyone else, or returns false. It takes the lowest lane that it
// safely can, to save the high ones for tall vehicles.
fn board_directly(edit stowage: Stowage, vehicle: Size) -> Bool {
  var choices = List<(Int, i128, Size)>()
  for lane in 0..stowage.sailing.lanes.size {
    if not stowage.has_room(vehicle, lane) { continue }
    stowage.move(vehicle, lane)
    if stowage.is_safe() {
      choices.push((stowage.sailing.lanes[lane].headroom_mm, stowage.worst_moment(), lane))
    }

    stowage.move(vehicle, stowage.ashore())
  }

  (_, _, best) = choices.min() else return false
  stowage.move(vehicle, best)
  true
}
