// What a vehicle needs of its lane, and the terms that claims use for a lane's vehicles.
part proofs/stays

import ./rules { Parking, could_line_up, is_parking, may_be_ahead, sail_together }
import ./sailing { Trip }

// Each vehicle takes up its length and one gap. One with no space isn't in this lane at all.
pub data Stay { trip: Trip, space_mm: Int }

pub spec fn total_space(stays: [Stay]) -> Int { stays.sum(stay => stay.space_mm) }

pub spec fn space_on(stays: [Stay], trip: Trip) -> Int {
  stays.sum(stay => if stay.trip == trip { stay.space_mm } else { 0 })
}

pub spec fn space_on_leg(stays: [Stay], leg: Int) -> Int {
  stays.sum(stay => if rules.is_on_leg(stay.trip, leg) { stay.space_mm } else { 0 })
}

pub spec fn have_same_spaces(a: [Stay], b: [Stay]) -> Bool {
  total_space(a) == total_space(b) and every trip: Trip { space_on(a, trip) == space_on(b, trip) }
}

// `after` takes the space that `before` does, and this stay's too.
pub spec fn adds(before: [Stay], stay: Stay, after: [Stay]) -> Bool {
  total_space(after) == total_space(before) + stay.space_mm and every trip: Trip {
    space_on(after, trip)
      == space_on(before, trip) + if trip == stay.trip { stay.space_mm } else { 0 }
  }
}

pub spec fn have_no_negative_space(stays: [Stay]) -> Bool {
  every stay in stays { stay.space_mm >= 0 }
}

pub spec fn all_board_at_first_quay(stays: [Stay]) -> Bool {
  every stay in stays { stay.trip.start == 0 }
}

// A sailing could have these stays, given whether it has pickups.
pub spec fn are_possible(stays: [Stay], has_pickups: Bool) -> Bool {
  have_no_negative_space(stays) and (has_pickups or all_board_at_first_quay(stays))
}
