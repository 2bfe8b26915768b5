import ./models/parking { Visit, are_together, can_share, may_be_ahead }
import ./samples { lane }
import ./sailing { End }

type Leg = Int where 0 <= it <= 4
type Meters = Int where 1 <= it <= 3
type LaneMeters = Int where 1 <= it <= 12

data Booking { one_end: Leg, other_end: Leg, length: Meters }
data Sample { length: LaneMeters, entry: End, bookings: List<Booking> } where bookings.size <= 6

const gap_mm = 1000

fn Sample.lane(self) -> Lane { Lane { ..lane("A", 1000 * @length), entry: @entry } }

fn Booking.stay(self) -> Stay {
  trip = Trip { start: min(@one_end, @other_end), stop: max(@one_end, @other_end) }
  Stay { trip, space_mm: 1000 * @length + gap_mm }
}

fn visit(stay: Stay) -> Visit {
  Visit { boards: stay.trip.start, leaves: stay.trip.stop + 1, length_mm: stay.space_mm - gap_mm }
}

fn Sample.holds(self, stays: [Stay]) -> Bool { can_share(@lane(), gap_mm, stays.map(visit)) }

test "vehicles fit exactly if some order parks them, as they come and go" (
  sample: Sample,
  has_pickups: Bool,
) {
  stays = sample.bookings.map(booking => {
    (if has_pickups { booking } else { Booking { ..booking, one_end: 0 } }).stay()
  })

  var lineup = Lineup(sample.lane(), gap_mm, has_pickups)
  for at, stay in stays {
    fits = sample.holds(stays[..at + 1])
    expect (lineup.misfit_with(stay) == 0) == fits
    if at > 0 {
      expect lineup.has_room_instead(stay, stays[0], proof_only([]))
        == sample.holds(stays[1..at + 1])
    }

    rivals = stays[..at].filter(
      other => not can_share(Lane { ..sample.lane(), length_mm: 99_000 }, gap_mm, [
        visit(other),
        visit(stay),
      ])
    )
    expect lineup.clashing_mm(stay.trip) == rivals.sum(other => other.space_mm)
    lineup.add(stay, proof_only([]))
    expect (lineup.misfit_mm == 0) == fits
  }

  for at, stay in stays {
    lineup.add(Stay { ..stay, space_mm: -stay.space_mm }, proof_only([]))
    expect (lineup.misfit_mm == 0) == sample.holds(stays[at + 1..])
  }
}

test "each vehicle parks at the exit or just behind one that has to be ahead" (sample: Sample) {
  var stays = List<Stay>()
  for booking in sample.bookings {
    if sample.holds(stays + [booking.stay()]) { stays.push(booking.stay()) }
  }

  positions_mm = park(stays, sample.lane(), gap_mm)
  for at, stay in stays {
    var nearest_mm = 0
    for other_at, other in stays {
      is_ahead = if other.trip == stay.trip {
        other_at < at
      } else {
        are_together(visit(other), visit(stay))
          and may_be_ahead(sample.lane(), visit(other), visit(stay))
      }

      if is_ahead {
        nearest_mm = max(nearest_mm, positions_mm[other_at] + other.space_mm)
      }
    }

    expect positions_mm[at] == nearest_mm
    expect nearest_mm + stay.space_mm - gap_mm <= sample.lane().length_mm
  }
}

test "a drive-through lane gets its room back only once it has emptied" {
  through = Lane { ..lane("A", 100_000), entry: :stern }
  relay = [(0, 1), (1, 2), (2, 3), (4, 4)].map(((start, stop)) => Stay {
    trip: Trip { start, stop },
    space_mm: 5000,
  })

  expect park(relay, through, gap_mm) == [0, 5000, 10_000, 0]
}
