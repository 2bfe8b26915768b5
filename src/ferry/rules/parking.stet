// What it means that some vehicles could be parked together in one lane.
part of rules

// What each vehicle on the deck needs of this lane, which is no space if it's in another.
pub spec fn stays_in(deck: [Parked], lane_number: Int, gap_mm: Millimeters) -> [Stay] {
  deck.map(parked => Stay {
    trip: parked.trip,
    space_mm: if parked.lane_number == lane_number { parked.vehicle.length_mm + gap_mm } else { 0 },
  })
}

// Some positions in the lane would do for all these vehicles. The last needs no gap, so a lane has
// room for one gap more than its length.
pub spec fn could_park(stays: [Stay], lane: Lane, gap_mm: Int) -> Bool {
  could_line_up(stays, lane.length_mm + gap_mm, lane.entry is some(end) and end != lane.exit)
}

pub spec data Parking { positions_mm: List<Int> }

pub spec fn could_line_up(stays: [Stay], room_mm: Int, is_drive_through: Bool) -> Bool {
  opaque

  any parking: Parking {
    is_parking(stays, parking.positions_mm, room_mm, is_drive_through)
  }
}

// At these positions everyone is inside the lane, and of any two who sail together, one is ahead.
pub spec fn is_parking(
  stays: [Stay],
  positions_mm: [Int],
  room_mm: Int,
  is_drive_through: Bool,
) -> Bool {
  positions_mm.size == stays.size
    and (every at, stay in stays {
      if stay.space_mm > 0 {
        0 <= positions_mm[at] and positions_mm[at] + stay.space_mm <= room_mm
      }
    })
    and every i, a in stays {
      every j, b in stays {
        if i != j and a.space_mm > 0 and b.space_mm > 0 and sail_together(a.trip, b.trip) {
          (positions_mm[i] + a.space_mm <= positions_mm[j]
              and may_be_ahead(a.trip, b.trip, is_drive_through))
            or (positions_mm[j] + b.space_mm <= positions_mm[i]
              and may_be_ahead(b.trip, a.trip, is_drive_through))
        }
      }
    }
}

// With `a` nearer to the exit than `b`, neither has to pass the other to drive on or off.
pub spec fn may_be_ahead(a: Trip, b: Trip, is_drive_through: Bool) -> Bool {
  a.stop <= b.stop and if is_drive_through { a.start <= b.start } else { a.start >= b.start }
}
