// The terms and lemmas that the lineup's proof uses.
part of lineup

spec fn are_blocks(blocks: [Stay], is_drive_through: Bool) -> Bool {
  (every block in blocks { block.space_mm > 0 }) and every j, behind in blocks {
    every i in 0..j { goes_ahead(blocks[i].trip, behind.trip, is_drive_through) }
  }
}

spec fn holds_back(ahead: Stay, block: Stay, is_drive_through: Bool) -> Bool {
  rules.sail_together(ahead.trip, block.trip)
    and rules.may_be_ahead(ahead.trip, block.trip, is_drive_through)
}

spec fn has_no_clash(blocks: [Stay], at: Int, is_drive_through: Bool) -> Bool {
  0 <= at < blocks.size and every ahead in 0..at {
    if rules.sail_together(blocks[ahead].trip, blocks[at].trip) {
      holds_back(blocks[ahead], blocks[at], is_drive_through)
    }
  }
}

// A block that began here would clear all those that hold it back, and couldn't be nearer the exit.
spec fn is_front(
  blocks: [Stay],
  ends_mm: [Int],
  at: Int,
  front_mm: Int,
  is_drive_through: Bool,
) -> Bool {
  0 <= at < blocks.size
    and at <= ends_mm.size
    and front_mm >= 0
    and (every ahead in 0..at {
      if holds_back(blocks[ahead], blocks[at], is_drive_through) { ends_mm[ahead] <= front_mm }
    })
    and (front_mm == 0 or any ahead in 0..at {
      holds_back(blocks[ahead], blocks[at], is_drive_through) and ends_mm[ahead] == front_mm
    })
}

spec fn is_closed_up(blocks: [Stay], ends_mm: [Int], count: Int, is_drive_through: Bool) -> Bool {
  ends_mm.size == count and count <= blocks.size and every at, end_mm in ends_mm {
    is_front(blocks, ends_mm, at, end_mm - blocks[at].space_mm, is_drive_through)
  }
}

spec fn blocks_fit(blocks: [Stay], ends_mm: [Int], room_mm: Int, is_drive_through: Bool) -> Bool {
  every at, end_mm in ends_mm {
    end_mm <= room_mm and has_no_clash(blocks, at, is_drive_through)
  }
}

spec fn fronts(blocks: [Stay], ends_mm: [Int]) -> [Int] {
  range_list(0, blocks.size).map(at => (ends_mm.get(at) else 0) - (blocks.get(at)?.space_mm else 0))
}

// If the blocks don't fit when they're closed up, they don't fit at any positions.
proof fn closing_up_is_best(blocks: [Stay], ends_mm: [Int], room_mm: Int, is_drive_through: Bool) {
  require are_blocks(blocks, is_drive_through),
    is_closed_up(blocks, ends_mm, blocks.size, is_drive_through)
  claim blocks_fit(blocks, ends_mm, room_mm, is_drive_through)
    == could_line_up(blocks, room_mm, is_drive_through)
  claim if blocks_fit(blocks, ends_mm, room_mm, is_drive_through) {
    is_parking(blocks, fronts(blocks, ends_mm), room_mm, is_drive_through)
  }

  if blocks_fit(blocks, ends_mm, room_mm, is_drive_through) {
    prove is_parking(blocks, fronts(blocks, ends_mm), room_mm, is_drive_through)
    name_the_parking(blocks, fronts(blocks, ends_mm), room_mm, is_drive_through)
  }

  prove every parking: rules.Parking {
    if is_parking(blocks, parking.positions_mm, room_mm, is_drive_through) {
      blocks_fit(blocks, ends_mm, room_mm, is_drive_through)
    }
  } by {
    none_is_nearer(blocks, ends_mm, parking.positions_mm, blocks.size, room_mm, is_drive_through)
  }
}

proof fn none_is_nearer(
  blocks: [Stay],
  ends_mm: [Int],
  positions_mm: [Int],
  count: Int,
  room_mm: Int,
  is_drive_through: Bool,
) {
  require are_blocks(blocks, is_drive_through),
    is_closed_up(blocks, ends_mm, blocks.size, is_drive_through)
  require is_parking(blocks, positions_mm, room_mm, is_drive_through), 0 <= count <= blocks.size
  decreases count
  claim every at in 0..count { ends_mm[at] <= positions_mm[at] + blocks[at].space_mm }

  if count > 0 {
    last = count - 1
    none_is_nearer(blocks, ends_mm, positions_mm, last, room_mm, is_drive_through)
    prove is_front(blocks, ends_mm, last, ends_mm[last] - blocks[last].space_mm, is_drive_through)
    prove every ahead in 0..last {
      if holds_back(blocks[ahead], blocks[last], is_drive_through) {
        ends_mm[ahead] <= positions_mm[last]
      }
    }
  }
}
