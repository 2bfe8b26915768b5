// Works out whether some vehicles can share a lane, and where each of them parks.
//
// Two vehicles on different trips that share a leg have no choice of order. The one that leaves
// first has to be nearer to the exit, and the one that boards last nearer to the entry. If those
// disagree, the trips clash. Vehicles on the same trip can stand in any order, so they count as one
// block. What's left is to put each block just behind those that have to be ahead of it.
import ./sailing { Lane, Millimeters, Trip }

// What a vehicle or a block needs of its lane. Each vehicle takes up its length and one gap.
pub data Stay { trip: Trip, space_mm: Int }

// The vehicles in one lane, over the whole route. They needn't fit.
pub type Lineup {
  // The last vehicle needs no gap, so this is one gap more than the lane.
  pub readonly room_mm: Int,
  pub readonly is_drive_through: Bool,
  pub readonly has_pickups: Bool,
  pub readonly total_mm: Int,   // The space that they'd take if they were all aboard at once.
  pub readonly misfit_mm: Int,  // How far they are from fitting, which is 0 if they can be parked.
  blocks: List<Stay>,           // One for each trip, in order from the exit.
  ends_mm: List<Int>,           // By block, how far from the exit it ends.
}

// Without pickups, everyone is aboard at once and no trips clash. Only the total matters then, so
// no blocks are kept.
pub fn Lineup.new(lane: Lane, gap_mm: Millimeters, has_pickups: Bool) -> Lineup {
  Lineup {
    room_mm: lane.length_mm + gap_mm,
    is_drive_through: lane.is_drive_through(),
    has_pickups,
    total_mm: 0,
    misfit_mm: 0,
    blocks: [],
    ends_mm: [],
  }
}

// Adds a vehicle, or takes one away if its space is negative.
pub fn Lineup.add(edit self, stay: Stay) {
  @total_mm = add_lengths(@total_mm, stay.space_mm)
  if @has_pickups {
    add_to_block(edit @blocks, stay, @is_drive_through)
    @misfit_mm = close_up(@blocks, edit @ends_mm, @room_mm, @is_drive_through)
  } else {
    @misfit_mm = max(@total_mm - @room_mm, 0)
  }
}

// Returns what the misfit would be with one more vehicle.
pub fn Lineup.misfit_with(self, stay: Stay) -> Int {
  if not @has_pickups {
    return max(add_lengths(@total_mm - @room_mm, stay.space_mm), 0)
  }

  var trial = copy self
  trial.add(stay)
  trial.misfit_mm
}

// Says whether everyone could be parked if one vehicle were here instead of another.
pub fn Lineup.has_room_instead(self, stay: Stay, other: Stay) -> Bool {
  if not @has_pickups {
    return stay.space_mm - other.space_mm <= @room_mm - @total_mm
  }

  var trial = copy self
  trial.add(Stay { ..other, space_mm: -other.space_mm })
  trial.add(stay)
  trial.misfit_mm == 0
}

// Returns the space that's taken by vehicles whose trips clash with this one.
pub fn Lineup.clashing_mm(self, trip: Trip) -> Int {
  var clashing_mm = 0
  for block in @blocks {
    (ahead, behind) = if block.trip.stop < trip.stop {
      (block.trip, trip)
    } else {
      (trip, block.trip)
    }

    if behind.start <= ahead.stop < behind.stop and enters_ahead(behind, ahead, @is_drive_through) {
      clashing_mm = add_lengths(clashing_mm, block.space_mm)
    }
  }

  clashing_mm
}

// Returns a position for each vehicle, as near the exit as it can be. Those on the same trip line
// up in the order that they're given. It must be possible to park them.
pub fn park(stays: [Stay], lane: Lane, gap_mm: Millimeters) -> List<Int> {
  is_drive_through = lane.is_drive_through()
  var blocks = List<Stay>(), ends_mm = List<Int>()
  for stay in stays { add_to_block(edit blocks, stay, is_drive_through) }
  _ = close_up(blocks, edit ends_mm, lane.length_mm + gap_mm, is_drive_through)

  var next_mm = List.filled_by(blocks.size, at => ends_mm[at] - blocks[at].space_mm)
  var positions_mm = List<Int>()
  for stay in stays {
    at = find_block(blocks, stay.trip, is_drive_through)
    positions_mm.push(next_mm[at])
    next_mm[at] += stay.space_mm
  }

  positions_mm
}

// The order of the blocks from the exit. It only binds those that share a leg.
fn goes_ahead(a: Trip, b: Trip, is_drive_through: Bool) -> Bool {
  a.stop < b.stop or (a.stop == b.stop and enters_ahead(a, b, is_drive_through))
}

// Says whether boarding at different places leaves `a` nearer to the exit than `b`.
fn enters_ahead(a: Trip, b: Trip, is_drive_through: Bool) -> Bool {
  if is_drive_through { a.start < b.start } else { a.start > b.start }
}

// Returns where the trip's block is, or would go.
fn find_block(blocks: [Stay], trip: Trip, is_drive_through: Bool) -> Size {
  blocks.find_where(block => not goes_ahead(block.trip, trip, is_drive_through)) else blocks.size
}

fn add_to_block(edit blocks: List<Stay>, stay: Stay, is_drive_through: Bool) {
  at = find_block(blocks, stay.trip, is_drive_through)
  if at == blocks.size or blocks[at].trip != stay.trip {
    blocks.insert(at, stay)
    return
  }

  blocks[at].space_mm = add_lengths(blocks[at].space_mm, stay.space_mm)
  if blocks[at].space_mm == 0 { _ = blocks.remove(at) }
}

// Puts each block as near the exit as it can go, and returns the misfit. That adds up what sticks
// out of the lane, and the space of each two blocks that clash.
fn close_up(blocks: [Stay], edit ends_mm: List<Int>, room_mm: Int, is_drive_through: Bool) -> Int {
  ends_mm.clear()
  var misfit_mm = 0
  for at, block in blocks {
    var front_mm = 0
    for ahead_at, ahead in reverse blocks[..at] {
      if ahead.trip.stop < block.trip.start { break }
      if enters_ahead(block.trip, ahead.trip, is_drive_through) {
        misfit_mm = add_lengths(misfit_mm, add_lengths(ahead.space_mm, block.space_mm))
      } else {
        front_mm = max(front_mm, ends_mm[ahead_at])
      }
    }

    end_mm = add_lengths(front_mm, block.space_mm)
    ends_mm.push(end_mm)
    misfit_mm = add_lengths(misfit_mm, (end_mm - room_mm).clamp(0, block.space_mm))
  }

  misfit_mm
}

// It has a name so that `pack` can allow for just this overflow, which takes billions of vehicles.
pub fn add_lengths(a_mm: Int, b_mm: Int) -> Int { a_mm + b_mm }
