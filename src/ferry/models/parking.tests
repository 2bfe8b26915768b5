// Works out whether vehicles can share a lane by trying orders from its exit. It shares no code
// with the library's lineups.
import ../sailing { Lane, Sailing, Vehicle }

// A vehicle that boards after `boards` calls, and drives off at call number `leaves`.
pub data Visit { boards: Int, leaves: Int, length_mm: Int }

pub fn visit_of(sailing: Sailing, vehicle: Vehicle) -> Visit {
  var boards = 0, leaves = 0
  for at, port in sailing.ports {
    if vehicle.origin == port { boards = at + 1 }
    if vehicle.destination == port { leaves = at + 1 }
  }

  Visit { boards, leaves, length_mm: vehicle.length_mm }
}

pub fn Visit.sails(self, leg: Int) -> Bool { @boards <= leg < @leaves }

// With `is_quick`, it only tries the first order in which nobody is in the way.
pub fn can_share(lane: Lane, gap_mm: Int, visits: [Visit], is_quick: Bool = false) -> Bool {
  can_follow(lane, gap_mm, [], visits, is_quick)
}

// Says whether those who are waiting can go behind those who are parked, each at its position.
fn can_follow(
  lane: Lane,
  gap_mm: Int,
  parked: [(Visit, Int)],
  waiting: [Visit],
  is_quick: Bool,
) -> Bool {
  if waiting.is_empty() { return true }

  for at, next in waiting {
    behind = waiting[..at] + waiting[at + 1..]
    if behind.any(other => are_together(next, other) and not may_be_ahead(lane, next, other)) {
      continue
    }

    var position_mm = 0
    for (ahead, ahead_mm) in parked {
      if are_together(ahead, next) {
        position_mm = max(position_mm, ahead_mm + ahead.length_mm + gap_mm)
      }
    }

    // It can't get nearer to the exit by being parked later.
    if position_mm + next.length_mm > lane.length_mm { return false }
    if can_follow(lane, gap_mm, parked + [(next, position_mm)], behind, is_quick) { return true }
    if is_quick { return false }
  }

  false
}

pub fn are_together(a: Visit, b: Visit) -> Bool {
  max(a.boards, b.boards) < min(a.leaves, b.leaves)
}

// Says whether neither is in the other's way, when `a` is nearer to the exit than `b`.
pub fn may_be_ahead(lane: Lane, a: Visit, b: Visit) -> Bool {
  enters_by_the_exit = lane.entry is none or lane.entry == lane.exit
  (passed, passing) = if enters_by_the_exit { (a, b) } else { (b, a) }
  a.leaves <= b.leaves and passed.boards >= passing.boards
}
