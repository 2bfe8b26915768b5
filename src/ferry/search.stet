// Chooses who sails, and in which lane.
//
// Vehicles are taken in order of priority. To get one aboard, the search may move anyone to another
// lane, and may bring later vehicles aboard or send them back, but it never sends an earlier one
// back.
import ./exhaustive
import ./sailing { Sailing }
import ./stowage { Stowage }

// Returns a safe stowage, to which nobody ashore can be added without moving others.
pub fn choose_lanes(sailing: Sailing) -> Stowage {
  var stowage = Stowage(sailing)
  for newcomer in 0..sailing.vehicles.size {
    if stowage.is_aboard(newcomer) or board_directly(edit stowage, newcomer) { continue }
    if not exhaustive.is_practical(sailing) { continue }
    if exhaustive.find_stowage(sailing, who_must_sail(stowage, newcomer)) is some(found) {
      stowage = found
    }
  }

  top_up(edit stowage)
  stowage
}

fn who_must_sail(stowage: Stowage, newcomer: Size) -> List<Bool> {
  List.filled_by(
    stowage.place_of.size,
    vehicle => vehicle == newcomer or (vehicle < newcomer and stowage.is_aboard(vehicle)),
  )
}

// Boards everyone who fits as things stand. One vehicle can be the counterweight that an earlier
// one lacked, so this goes round again until nobody boards.
fn top_up(edit stowage: Stowage) {
  var is_changed = true
  while is_changed {
    is_changed = false
    for vehicle in 0..stowage.sailing.vehicles.size {
      if not stowage.is_aboard(vehicle) and board_directly(edit stowage, vehicle) {
        is_changed = true
      }
    }
  }
}

// Boards the vehicle without moving anyone else, or returns false. It takes the lowest lane that it
// safely can, to save the high ones for tall vehicles.
fn board_directly(edit stowage: Stowage, vehicle: Size) -> Bool {
  var choices = List<(Int, i128, Size)>()
  for lane in 0..stowage.sailing.lanes.size {
    if not stowage.has_room(vehicle, lane) { continue }
    stowage.move(vehicle, lane)
    if stowage.is_safe() {
      choices.push((stowage.sailing.lanes[lane].headroom_mm, stowage.worst_moment(), lane))
    }

    stowage.move(vehicle, stowage.ashore())
  }

  (_, _, best) = choices.min() else return false
  stowage.move(vehicle, best)
  true
}
