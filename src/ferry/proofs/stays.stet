// Lemmas about when vehicles could be parked together in one lane.
part of stays

pub proof fn name_the_parking(
  stays: [Stay],
  positions_mm: [Int],
  room_mm: Int,
  is_drive_through: Bool,
) {
  require is_parking(stays, positions_mm, room_mm, is_drive_through)
  claim could_line_up(stays, room_mm, is_drive_through)

  parking = Parking { positions_mm }
  prove is_parking(stays, parking.positions_mm, room_mm, is_drive_through)
}

// Vehicles that are taken away leave the others where they were.
pub proof fn fewer_can_park(fewer: [Stay], stays: [Stay], room_mm: Int, is_drive_through: Bool) {
  require fewer.size == stays.size,
    every at, stay in fewer { stay.space_mm == 0 or stay == stays[at] }
  claim if could_line_up(stays, room_mm, is_drive_through) {
    could_line_up(fewer, room_mm, is_drive_through)
  }

  prove every parking: Parking {
    if is_parking(stays, parking.positions_mm, room_mm, is_drive_through) {
      is_parking(fewer, parking.positions_mm, room_mm, is_drive_through)
    }
  }
}

// Whether vehicles could be parked depends only on how much space each trip takes.
pub proof fn same_spaces_park_alike(a: [Stay], b: [Stay], room_mm: Int, is_drive_through: Bool) {
  require have_no_negative_space(a), have_no_negative_space(b), have_same_spaces(a, b)
  claim could_line_up(a, room_mm, is_drive_through) == could_line_up(b, room_mm, is_drive_through)

  could_regroup(a, b, room_mm, is_drive_through)
  could_regroup(b, a, room_mm, is_drive_through)
}

proof fn could_regroup(parked: [Stay], stays: [Stay], room_mm: Int, is_drive_through: Bool) {
  require have_no_negative_space(parked),
    have_no_negative_space(stays),
    have_same_spaces(parked, stays)
  claim if could_line_up(parked, room_mm, is_drive_through) {
    could_line_up(stays, room_mm, is_drive_through)
  }

  prove every parking: Parking {
    if is_parking(parked, parking.positions_mm, room_mm, is_drive_through) {
      could_line_up(stays, room_mm, is_drive_through)
    }
  } by {
    positions_mm =
      range_list(0, stays.size).map(at => regrouped(parked, parking.positions_mm, stays, at))
    regroup(parked, parking.positions_mm, stays, positions_mm, room_mm, is_drive_through)
    name_the_parking(stays, positions_mm, room_mm, is_drive_through)
  }
}

// Finds the one on this trip who's nearest to the exit, or returns -1 if there's nobody.
pub spec fn nearest_on(stays: [Stay], positions_mm: [Int], trip: Trip) -> Int {
  claim result == -1
    or (0 <= result < stays.size and stays[result].trip == trip and stays[result].space_mm > 0)
  claim every at, stay in stays {
    if stay.trip == trip and stay.space_mm > 0 {
      result >= 0 and (positions_mm.get(result) else 0) <= (positions_mm.get(at) else 0)
    }
  }

  last = stays.last() else return -1
  at = stays.size - 1
  nearest = nearest_on(stays[..at], positions_mm, trip)
  is_nearer = nearest < 0 or (positions_mm.get(at) else 0) < (positions_mm.get(nearest) else 0)
  if last.trip == trip and last.space_mm > 0 and is_nearer { at } else { nearest }
}

// A position for one of `stays`: each trip's vehicles line up from where its parked ones begin.
pub spec fn regrouped(parked: [Stay], parked_mm: [Int], stays: [Stay], at: Int) -> Int {
  stay = stays.get(at) else return 0
  begins_at(parked, parked_mm, stay.trip) + space_on(stays[..at], stay.trip)
}

pub spec fn begins_at(stays: [Stay], positions_mm: [Int], trip: Trip) -> Int {
  positions_mm.get(nearest_on(stays, positions_mm, trip)) else 0
}

pub proof fn regroup(
  parked: [Stay],
  parked_mm: [Int],
  stays: [Stay],
  positions_mm: [Int],
  room_mm: Int,
  is_drive_through: Bool,
) {
  require have_no_negative_space(parked),
    have_no_negative_space(stays),
    have_same_spaces(parked, stays)
  require is_parking(parked, parked_mm, room_mm, is_drive_through), positions_mm.size == stays.size
  require every at, position_mm in positions_mm {
    position_mm == regrouped(parked, parked_mm, stays, at)
  }

  claim is_parking(stays, positions_mm, room_mm, is_drive_through)

  prove every at, stay in stays {
    if stay.space_mm > 0 {
      space_on(parked, stay.trip) > 0
        and begins_at(parked, parked_mm, stay.trip) <= positions_mm[at]
        and positions_mm[at] + stay.space_mm
          <= begins_at(parked, parked_mm, stay.trip) + space_on(parked, stay.trip)
    }
  } by {
    later_is_behind(stays, at, stays.size)
    prove stays[..stays.size] == stays
  }

  prove every at, stay in stays {
    if stay.space_mm > 0 {
      0 <= positions_mm[at] and positions_mm[at] + stay.space_mm <= room_mm
    }
  } by {
    trip_ends_by(parked, parked_mm, stay.trip, room_mm, room_mm, is_drive_through)
  }

  prove every i, a in stays {
    every j, b in stays {
      if i < j and a.trip == b.trip { positions_mm[i] + a.space_mm <= positions_mm[j] }
    }
  } by {
    later_is_behind(stays, i, j)
  }

  prove every i, a in stays {
    every j, b in stays {
      if a.trip != b.trip and a.space_mm > 0 and b.space_mm > 0 and sail_together(a.trip, b.trip) {
        (positions_mm[i] + a.space_mm <= positions_mm[j]
            and may_be_ahead(a.trip, b.trip, is_drive_through))
          or (positions_mm[j] + b.space_mm <= positions_mm[i]
            and may_be_ahead(b.trip, a.trip, is_drive_through))
      }
    }
  } by {
    trips_do_not_mix(parked, parked_mm, a.trip, b.trip, room_mm, is_drive_through)
    trips_do_not_mix(parked, parked_mm, b.trip, a.trip, room_mm, is_drive_through)
  }
}

proof fn later_is_behind(stays: [Stay], at: Int, later: Int) {
  require have_no_negative_space(stays), 0 <= at < later <= stays.size
  claim space_on(stays[..at], stays[at].trip) >= 0
  claim space_on(stays[..at], stays[at].trip) + stays[at].space_mm
    <= space_on(stays[..later], stays[at].trip)
}

// Of two trips that share a leg, one is wholly ahead of the other.
proof fn trips_do_not_mix(
  stays: [Stay],
  positions_mm: [Int],
  a: Trip,
  b: Trip,
  room_mm: Int,
  is_drive_through: Bool,
) {
  require have_no_negative_space(stays), is_parking(stays, positions_mm, room_mm, is_drive_through)
  require a != b, sail_together(a, b), space_on(stays, a) > 0, space_on(stays, b) > 0
  claim may_be_ahead(a, b, is_drive_through) or may_be_ahead(b, a, is_drive_through)
  claim if may_be_ahead(a, b, is_drive_through) {
    begins_at(stays, positions_mm, a) + space_on(stays, a) <= begins_at(stays, positions_mm, b)
  }

  prove nearest_on(stays, positions_mm, a) >= 0 and nearest_on(stays, positions_mm, b) >= 0

  if may_be_ahead(a, b, is_drive_through) {
    trip_ends_by(
      stays,
      positions_mm,
      a,
      begins_at(stays, positions_mm, b),
      room_mm,
      is_drive_through,
    )
  }
}

proof fn trip_ends_by(
  stays: [Stay],
  positions_mm: [Int],
  trip: Trip,
  end_mm: Int,
  room_mm: Int,
  is_drive_through: Bool,
) {
  require have_no_negative_space(stays), is_parking(stays, positions_mm, room_mm, is_drive_through)
  require space_on(stays, trip) > 0
  require every at, stay in stays {
    if stay.trip == trip and stay.space_mm > 0 { positions_mm[at] + stay.space_mm <= end_mm }
  }

  claim 0 <= begins_at(stays, positions_mm, trip) <= end_mm - space_on(stays, trip)

  prove nearest_on(stays, positions_mm, trip) >= 0

  spaces_mm = stays.map(stay => if stay.trip == trip { stay.space_mm } else { 0 })
  spaces_do_not_overlap(spaces_mm, positions_mm, begins_at(stays, positions_mm, trip), end_mm)
}

// Those who are aboard on one leg have to fit end to end.
pub proof fn each_leg_fits(stays: [Stay], leg: Int, room_mm: Int, is_drive_through: Bool) {
  require have_no_negative_space(stays), room_mm >= 0
  claim if could_line_up(stays, room_mm, is_drive_through) { space_on_leg(stays, leg) <= room_mm }

  spaces_mm = stays.map(stay => if rules.is_on_leg(stay.trip, leg) { stay.space_mm } else { 0 })
  prove every parking: Parking {
    if is_parking(stays, parking.positions_mm, room_mm, is_drive_through) {
      spaces_mm.sum() <= room_mm
    }
  } by {
    spaces_do_not_overlap(spaces_mm, parking.positions_mm, 0, room_mm)
  }
}

// If everyone boards at the first quay, they can line up in the order of their ports.
pub proof fn only_the_total_matters(stays: [Stay], room_mm: Int, is_drive_through: Bool) {
  require have_no_negative_space(stays), all_board_at_first_quay(stays), room_mm >= 0
  claim could_line_up(stays, room_mm, is_drive_through) == (total_space(stays) <= room_mm)

  each_leg_fits(stays, 0, room_mm, is_drive_through)
  prove space_on_leg(stays, 0) == total_space(stays)
  if total_space(stays) <= room_mm {
    positions_mm = range_list(0, stays.size).map(at => space_ahead(stays, at, stays.size))
    prove every at, stay in stays {
      0 <= positions_mm[at] and positions_mm[at] + stay.space_mm <= room_mm
    } by {
      space_ahead_adds_up(stays, at, at, stays.size)
      prove stays[..stays.size] == stays
    }

    prove every i, a in stays {
      every j, b in stays {
        if leaves_first(stays, i, j) { positions_mm[i] + a.space_mm <= positions_mm[j] }
      }
    } by {
      space_ahead_adds_up(stays, i, j, stays.size)
    }

    name_the_parking(stays, positions_mm, room_mm, is_drive_through)
  }
}

spec fn leaves_first(stays: [Stay], i: Int, j: Int) -> Bool {
  stays.get(i) is some(a)
    and stays.get(j) is some(b)
    and (a.trip.stop < b.trip.stop or (a.trip.stop == b.trip.stop and i < j))
}

// The space of those among the first `count` who leave before this one.
spec fn space_ahead(stays: [Stay], at: Int, count: Int) -> Int {
  if count <= 0 or count > stays.size { return 0 }
  space_ahead(stays, at, count - 1)
    + if leaves_first(stays, count - 1, at) { stays[count - 1].space_mm } else { 0 }
}

proof fn space_ahead_adds_up(stays: [Stay], i: Int, j: Int, count: Int) {
  require have_no_negative_space(stays), 0 <= i < stays.size, 0 <= count <= stays.size
  decreases count

  spec end_mm = space_ahead(stays, i, count) + if i < count { stays[i].space_mm } else { 0 }
  claim space_ahead(stays, i, count) >= 0 and end_mm <= total_space(stays[..count])
  claim if leaves_first(stays, i, j) { end_mm <= space_ahead(stays, j, count) }

  if count > 0 { space_ahead_adds_up(stays, i, j, count - 1) }
}

spec fn are_apart(spaces_mm: [Int], positions_mm: [Int]) -> Bool {
  spaces_mm.size == positions_mm.size and every j, space_mm in spaces_mm {
    space_mm >= 0 and every i in 0..j {
      spaces_mm[i] == 0
        or space_mm == 0
        or positions_mm[i] + spaces_mm[i] <= positions_mm[j]
        or positions_mm[j] + space_mm <= positions_mm[i]
    }
  }
}

proof fn spaces_do_not_overlap(spaces_mm: [Int], positions_mm: [Int], from_mm: Int, to_mm: Int) {
  require are_apart(spaces_mm, positions_mm), from_mm <= to_mm
  require every at, space_mm in spaces_mm {
    space_mm == 0 or (from_mm <= positions_mm[at] and positions_mm[at] + space_mm <= to_mm)
  }

  claim spaces_mm.sum() <= to_mm - from_mm

  stretch_holds_its_length(spaces_mm, positions_mm, spaces_mm.size, from_mm, to_mm)
  prove every count in 0..spaces_mm.size + 1 {
    space_within(spaces_mm, positions_mm, count, from_mm, to_mm) == spaces_mm[..count].sum()
  }
}

// The space of those among the first `count` who are wholly within a stretch of the lane.
spec fn space_within(
  spaces_mm: [Int],
  positions_mm: [Int],
  count: Int,
  from_mm: Int,
  to_mm: Int,
) -> Int {
  if count <= 0 or count > spaces_mm.size or count > positions_mm.size { return 0 }
  at = count - 1
  is_within = from_mm <= positions_mm[at] and positions_mm[at] + spaces_mm[at] <= to_mm
  space_within(spaces_mm, positions_mm, at, from_mm, to_mm)
    + if is_within { spaces_mm[at] } else { 0 }
}

// The last one splits the stretch in two, and each of the others is on one side of it.
proof fn stretch_holds_its_length(
  spaces_mm: [Int],
  positions_mm: [Int],
  count: Int,
  from_mm: Int,
  to_mm: Int,
) {
  require are_apart(spaces_mm, positions_mm), from_mm <= to_mm, 0 <= count <= spaces_mm.size
  decreases count
  claim space_within(spaces_mm, positions_mm, count, from_mm, to_mm) <= to_mm - from_mm

  if count > 0 {
    last = count - 1
    near_mm = positions_mm[last]
    far_mm = near_mm + spaces_mm[last]
    if from_mm <= near_mm < far_mm <= to_mm {
      stretch_holds_its_length(spaces_mm, positions_mm, last, from_mm, near_mm)
      stretch_holds_its_length(spaces_mm, positions_mm, last, far_mm, to_mm)
      prove every n in 0..count {
        space_within(spaces_mm, positions_mm, n, from_mm, to_mm)
          == space_within(spaces_mm, positions_mm, n, from_mm, near_mm)
            + space_within(spaces_mm, positions_mm, n, far_mm, to_mm)
      }
    } else {
      stretch_holds_its_length(spaces_mm, positions_mm, last, from_mm, to_mm)
    }
  }
}
