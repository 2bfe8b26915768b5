// Works out whether some vehicles can share a lane, and where each of them parks.
//
// Two vehicles on different trips that share a leg have no choice of order. The one that leaves
// first has to be nearer to the exit, and the one that boards last nearer to the entry. If those
// disagree, the trips clash. Vehicles on the same trip can stand in any order, so they count as one
// block. What's left is to put each block just behind those that have to be ahead of it.
part proofs/lineup

import ./rules { could_line_up, could_park, is_parking }
import ./sailing { Lane, Millimeters, Trip }
import ./stays {
  Stay, adds, are_possible, have_same_spaces, name_the_parking, nearest_on, only_the_total_matters,
  regroup, regrouped, same_spaces_park_alike, space_on, total_space,
}

// The vehicles in one lane, over the whole route. They needn't fit.
pub type Lineup {
  // The last vehicle needs no gap, so this is one gap more than the lane.
  pub readonly room_mm: Int,
  pub readonly is_drive_through: Bool,
  pub readonly has_pickups: Bool,
  pub readonly total_mm: Int,   // The space that they'd take if they were all aboard at once.
  pub readonly misfit_mm: Int,  // How far they are from fitting, which is 0 if they can be parked.
  blocks: List<Stay>,           // One for each trip, in order from the exit.
  scratch_mm: List<Int>,        // Only lent to `close_up`, so that `add` needn't allocate.
  pub readonly stays: ProofOnly<List<Stay>>,
}
  claim (@misfit_mm == 0) == could_line_up(@stays, @room_mm, @is_drive_through)
  claim @room_mm > 0 and @misfit_mm >= 0 and are_possible(@stays, @has_pickups)
  claim @total_mm == total_space(@stays) and @total_mm >= 0
  claim if @has_pickups {
    are_blocks(@blocks, @is_drive_through) and have_same_spaces(@blocks, @stays)
  }

pub spec fn Lineup.is_for(self, lane: Lane, gap_mm: Int, has_pickups: Bool) -> Bool {
  @room_mm == lane.length_mm + gap_mm
    and @is_drive_through == lane.is_drive_through()
    and @has_pickups == has_pickups
}

// Without pickups, everyone is aboard at once and no trips clash. Only the total matters then, so
// no blocks are kept.
pub fn Lineup.new(lane: Lane, gap_mm: Millimeters, has_pickups: Bool) -> Lineup {
  claim result.is_for(lane, gap_mm, has_pickups)
    and result.stays.is_empty()
    and result.misfit_mm == 0

  proof name_the_parking([], [], lane.length_mm + gap_mm, lane.is_drive_through())
  Lineup {
    room_mm: lane.length_mm + gap_mm,
    is_drive_through: lane.is_drive_through(),
    has_pickups,
    total_mm: 0,
    misfit_mm: 0,
    blocks: [],
    scratch_mm: [],
    stays: proof_only([]),
  }
}

// Adds a vehicle, or takes one away if its space is negative. `after` lists who's there then.
pub fn Lineup.add(edit self, stay: Stay, after: ProofOnly<List<Stay>>) {
  proved require stay.space_mm != 0
    and adds(@stays, stay, after)
    and are_possible(after, @has_pickups)
  claim @room_mm == old @room_mm and @is_drive_through == old @is_drive_through
  claim @has_pickups == old @has_pickups and @stays == after

  prove space_on(after, stay.trip) >= 0 and total_space(after) >= 0
  @stays = proof_only(after)
  @total_mm = add_lengths(@total_mm, stay.space_mm)
  if @has_pickups {
    add_to_block(edit @blocks, stay, @is_drive_through)
    @misfit_mm = close_up(@blocks, edit @scratch_mm, @room_mm, @is_drive_through)
    proof same_spaces_park_alike(@blocks, after, @room_mm, @is_drive_through)
  } else {
    @misfit_mm = max(@total_mm - @room_mm, 0)
    proof only_the_total_matters(after, @room_mm, @is_drive_through)
  }
}

// Returns what the misfit would be with one more vehicle.
pub fn Lineup.misfit_with(self, stay: Stay) -> Int {
  proved require stay.space_mm > 0 and (@has_pickups or stay.trip.start == 0)
  claim (result == 0) == could_line_up(@stays + [stay], @room_mm, @is_drive_through)

  if not @has_pickups {
    proof only_the_total_matters(@stays + [stay], @room_mm, @is_drive_through)
    return max(add_lengths(@total_mm - @room_mm, stay.space_mm), 0)
  }

  var trial = copy self
  trial.add(stay, proof_only(@stays + [stay]))
  trial.misfit_mm
}

// Says whether everyone could be parked if one vehicle were here instead of another. `rest` lists
// all but that other.
pub fn Lineup.has_room_instead(self, stay: Stay, other: Stay, rest: ProofOnly<List<Stay>>) -> Bool {
  proved require stay.space_mm > 0 and (@has_pickups or stay.trip.start == 0)
  proved require other.space_mm > 0
    and adds(rest, other, @stays)
    and are_possible(rest, @has_pickups)
  claim result == could_line_up(rest + [stay], @room_mm, @is_drive_through)

  if not @has_pickups {
    proof only_the_total_matters(rest + [stay], @room_mm, @is_drive_through)
    return stay.space_mm - other.space_mm <= @room_mm - @total_mm
  }

  var trial = copy self
  trial.add(Stay { ..other, space_mm: -other.space_mm }, rest)
  trial.add(stay, proof_only(rest + [stay]))
  trial.misfit_mm == 0
}

// Returns the space that's taken by vehicles whose trips clash with this one.
pub fn Lineup.clashing_mm(self, trip: Trip) -> Int {
  var clashing_mm = 0
  for block in @blocks {
    if clash(block.trip, trip, @is_drive_through) {
      clashing_mm = add_lengths(clashing_mm, block.space_mm)
    }
  }

  clashing_mm
}

// Returns the trips in this lane that clash with this one.
pub fn Lineup.clashing_trips(self, trip: Trip) -> List<Trip> {
  @blocks.filter(block => clash(block.trip, trip, @is_drive_through)).map(block => block.trip)
}

fn clash(a: Trip, b: Trip, is_drive_through: Bool) -> Bool {
  (ahead, behind) = if a.stop < b.stop { (a, b) } else { (b, a) }
  behind.start <= ahead.stop < behind.stop and enters_ahead(behind, ahead, is_drive_through)
}

// Returns a position for each vehicle, as near the exit as it can be. Those on the same trip line
// up in the order that they're given.
pub fn park(stays: [Stay], lane: Lane, gap_mm: Millimeters) -> List<Int> {
  proved require could_park(stays, lane, gap_mm) and every stay in stays { stay.space_mm > 0 }
  claim is_parking(stays, result, lane.length_mm + gap_mm, lane.is_drive_through())

  room_mm = lane.length_mm + gap_mm
  is_drive_through = lane.is_drive_through()
  blocks = blocks_of(stays, is_drive_through)
  proof same_spaces_park_alike(blocks, stays, room_mm, is_drive_through)
  var ends_mm = List<Int>()
  _ = close_up(blocks, edit ends_mm, room_mm, is_drive_through)

  var next_mm = List.filled_by(blocks.size, at => ends_mm[at] - blocks[at].space_mm)
  spec fronts_mm = next_mm
  prove fronts_mm == fronts(blocks, ends_mm)
  var positions_mm = List<Int>()
  for done, stay in stays {
    invariant next_mm.size == blocks.size and positions_mm.size == done
    invariant every at, block in blocks {
      next_mm[at] == fronts_mm[at] + space_on(stays[..done], block.trip)
    }

    invariant every i, position_mm in positions_mm {
      position_mm == regrouped(blocks, fronts_mm, stays, i)
    }

    at = find_block(blocks, stay.trip, is_drive_through)
    prove space_on(stays, stay.trip) > 0
    prove at < blocks.size and blocks[at].trip == stay.trip
    prove nearest_on(blocks, fronts_mm, stay.trip) == at
    positions_mm.push(next_mm[at])
    next_mm[at] = add_lengths(next_mm[at], stay.space_mm)
  }

  proof regroup(blocks, fronts_mm, stays, positions_mm, room_mm, is_drive_through)
  positions_mm
}

fn blocks_of(stays: [Stay], is_drive_through: Bool) -> List<Stay> {
  proved require every stay in stays { stay.space_mm > 0 }
  claim are_blocks(result, is_drive_through) and have_same_spaces(result, stays)

  var blocks = List<Stay>()
  for at, stay in stays {
    invariant are_blocks(blocks, is_drive_through) and have_same_spaces(blocks, stays[..at])

    prove space_on(blocks, stay.trip) >= 0
    add_to_block(edit blocks, stay, is_drive_through)
  }

  blocks
}

// The order of the blocks from the exit. It only binds those that share a leg.
fn goes_ahead(a: Trip, b: Trip, is_drive_through: Bool) -> Bool {
  a.stop < b.stop or (a.stop == b.stop and enters_ahead(a, b, is_drive_through))
}

// Says whether boarding at different places leaves `a` nearer to the exit than `b`.
fn enters_ahead(a: Trip, b: Trip, is_drive_through: Bool) -> Bool {
  if is_drive_through { a.start < b.start } else { a.start > b.start }
}

// Returns where the trip's block is, or would go.
fn find_block(blocks: [Stay], trip: Trip, is_drive_through: Bool) -> Size {
  proved require are_blocks(blocks, is_drive_through)
  claim result <= blocks.size and every at, block in blocks {
    (at < result) == goes_ahead(block.trip, trip, is_drive_through)
  }

  claim every at, block in blocks {
    if block.trip == trip { at == result }
  }

  claim space_on(blocks, trip)
    == if result < blocks.size and blocks[result].trip == trip {
      blocks[result].space_mm
    } else {
      0
    }

  blocks.find_where(block => not goes_ahead(block.trip, trip, is_drive_through)) else blocks.size
}

fn add_to_block(edit blocks: List<Stay>, stay: Stay, is_drive_through: Bool) {
  proved require are_blocks(blocks, is_drive_through)
  proved require stay.space_mm != 0 and space_on(blocks, stay.trip) + stay.space_mm >= 0
  claim are_blocks(blocks, is_drive_through) and adds(old blocks, stay, blocks)

  at = find_block(blocks, stay.trip, is_drive_through)
  if at == blocks.size or blocks[at].trip != stay.trip {
    blocks.insert(at, stay)
    return
  }

  blocks[at].space_mm = add_lengths(blocks[at].space_mm, stay.space_mm)
  if blocks[at].space_mm == 0 { _ = blocks.remove(at) }
}

// Puts each block as near the exit as it can go, and returns the misfit. That adds up what sticks
// out of the lane, and the space of each two blocks that clash.
fn close_up(blocks: [Stay], edit ends_mm: List<Int>, room_mm: Int, is_drive_through: Bool) -> Int {
  proved require are_blocks(blocks, is_drive_through) and room_mm > 0
  claim result >= 0 and (result == 0) == could_line_up(blocks, room_mm, is_drive_through)
  claim is_closed_up(blocks, ends_mm, blocks.size, is_drive_through)
  claim if result == 0 {
    is_parking(blocks, fronts(blocks, ends_mm), room_mm, is_drive_through)
  }

  ends_mm.clear()
  var misfit_mm = 0
  for at, block in blocks {
    invariant is_closed_up(blocks, ends_mm, at, is_drive_through)
    invariant misfit_mm >= 0
      and (misfit_mm == 0) == blocks_fit(blocks, ends_mm, room_mm, is_drive_through)

    (front_mm, clash_mm) = look_ahead(blocks, ends_mm, at, is_drive_through)
    end_mm = add_lengths(front_mm, block.space_mm)
    ends_mm.push(end_mm)
    overhang_mm = (end_mm - room_mm).clamp(0, block.space_mm)
    misfit_mm = add_lengths(misfit_mm, add_lengths(clash_mm, overhang_mm))
  }

  proof closing_up_is_best(blocks, ends_mm, room_mm, is_drive_through)
  misfit_mm
}

// Returns where the last block that has to be ahead of this one ends, and how much it clashes with
// those before it.
fn look_ahead(blocks: [Stay], ends_mm: [Int], at: Size, is_drive_through: Bool) -> (Int, Int) {
  proved require are_blocks(blocks, is_drive_through) and ends_mm.size == at and at < blocks.size
  claim is_front(blocks, ends_mm, at, result.0, is_drive_through)
  claim result.1 >= 0 and (result.1 == 0) == has_no_clash(blocks, at, is_drive_through)

  block = blocks[at]
  var front_mm = 0, clash_mm = 0
  for ahead in reverse 0..at {
    invariant front_mm >= 0 and clash_mm >= 0
    invariant every seen in ahead..at { blocks[seen].trip.stop >= block.trip.start }
    invariant every seen in ahead..at {
      if holds_back(blocks[seen], block, is_drive_through) { ends_mm[seen] <= front_mm }
    }

    invariant front_mm == 0 or any seen in ahead..at {
      holds_back(blocks[seen], block, is_drive_through) and ends_mm[seen] == front_mm
    }

    invariant (clash_mm == 0)
      == every seen in ahead..at { holds_back(blocks[seen], block, is_drive_through) }

    if blocks[ahead].trip.stop < block.trip.start { break }
    if enters_ahead(block.trip, blocks[ahead].trip, is_drive_through) {
      clash_mm = add_lengths(clash_mm, add_lengths(blocks[ahead].space_mm, block.space_mm))
    } else {
      front_mm = max(front_mm, ends_mm[ahead])
    }
  }

  (front_mm, clash_mm)
}

// It has a name so that `pack`'s claim that it never panics can allow for just this overflow.
pub fn add_lengths(a_mm: Int, b_mm: Int) -> Int { a_mm + b_mm }
