// Finds lanes by trying every arrangement, which is only practical on a small sailing.
import ./places { all_fit, can_sail, cannot_all_sail, fewer_fit, takes_all }
import ./rules
import ./sailing { Sailing }
import ./stowage { Stowage }

// This is enough for 10 vehicles in 3 lanes, or 12 in 2.
const max_arrangements = 1 << 20

pub fn is_practical(sailing: Sailing) -> Bool {
  claim result == rules.is_small(sailing)

  (sailing.lanes.size + 1).checked_pow(sailing.vehicles.size) is some(arrangements)
    and arrangements <= max_arrangements
}

// Returns a safe stowage with everyone aboard who must sail, if there is one. The others may be
// aboard too, as counterweights.
pub fn find_stowage(sailing: Sailing, must_sail: [Bool]) -> Stowage? {
  proved require must_sail.size == sailing.vehicles.size
  claim if result is none { cannot_all_sail(sailing, must_sail) }
  claim if result is some(found) {
    identical(found.sailing, sailing)
      and can_sail(sailing, found.place_of)
      and takes_all(sailing, found.place_of, must_sail)
  }

  var stowage = Stowage(sailing)
  if place_from(edit stowage, 0, must_sail) { stowage } else { none }
}

// Says that `other` is a way for those who must sail to do so, with the first `count` vehicles
// placed as they are in `start`.
spec fn completes(
  sailing: Sailing,
  must_sail: [Bool],
  start: [Size],
  count: Int,
  other: [Size],
) -> Bool {
  can_sail(sailing, other) and takes_all(sailing, other, must_sail) and every at, place in start {
    if at < count { other.get(at) == place }
  }
}

// Places this vehicle and those after it, or leaves them all ashore and returns false.
fn place_from(edit stowage: Stowage, vehicle: Size, must_sail: [Bool]) -> Bool {
  spec sailing = (old stowage).sailing
  spec start = (old stowage).place_of
  proved require must_sail.size == stowage.place_of.size
  proved require every at, place in stowage.place_of {
    if at >= vehicle {
      place == stowage.ashore()
    } else if must_sail[at] {
      place != stowage.ashore()
    }
  }

  claim identical(stowage.sailing, sailing)
  claim if result {
    can_sail(sailing, stowage.place_of) and takes_all(sailing, stowage.place_of, must_sail)
  } else {
    stowage.place_of == start
      and every other: List<Size> { not completes(sailing, must_sail, start, vehicle, other) }
  }

  if vehicle >= must_sail.size { return stowage.is_safe() }
  if not must_sail[vehicle] and place_from(edit stowage, vehicle + 1, must_sail) { return true }

  for lane in 0..stowage.lane_count() {
    invariant identical(stowage.sailing, sailing) and stowage.place_of == start
    invariant every other: List<Size> {
      if completes(sailing, must_sail, start, vehicle, other) {
        lane <= other[vehicle] < sailing.lanes.size
      }
    }

    prove every other: List<Size> {
      if completes(sailing, must_sail, start, vehicle, other) and other[vehicle] == lane {
        all_fit(sailing, start.with_item_at(vehicle, lane))
      }
    } by {
      fewer_fit(sailing, start.with_item_at(vehicle, lane), other)
    }

    if not stowage.has_room(vehicle, lane) { continue }
    stowage.move(vehicle, lane)
    if place_from(edit stowage, vehicle + 1, must_sail) { return true }
    stowage.move(vehicle, stowage.ashore())
  }

  false
}
