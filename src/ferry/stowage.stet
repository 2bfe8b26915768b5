// Which lane each vehicle is in, while the search is deciding.
//
// The search needn't think about positions or exits. Each lane's lineup says whether its vehicles
// could be parked.
part proofs/stowage

import ./lineup { Lineup, add_lengths }
import ./places {
  all_fit, can_displace, can_sail, is_arrangement, boarding_adds, empty_lanes_hold,
  room_is_the_same, suits_if_it_fits, stays_of, leg_load, legs_balance, may_go, one_move,
}
import ./rules
import ./sailing { Sailing, Trip }
import ./stays { Stay, adds, are_possible, have_same_spaces }

// A place is a lane's number, or the number after the last lane, which means ashore. A stowage may
// overfill a lane, mix trips that clash or tip the ship, and it keeps totals that say by how much.
pub type Stowage {
  pub readonly sailing: read Sailing,
  pub readonly place_of: List<Size>,         // By vehicle.
  pub readonly occupants: List<List<Size>>,  // By place, in no order.
  slot_of: List<Size>,                       // Where each vehicle is among its place's occupants.
  pub readonly lineups: List<Lineup>,        // By lane.
  pub readonly misfit_mm: Int,               // The total of the lanes' misfits.
  moments: List<i128>,                       // By leg.
}
  claim is_arrangement(@sailing, @place_of)
  claim @slot_of.size == @place_of.size and @occupants.size == @sailing.lanes.size + 1
  claim @lineups.size == @sailing.lanes.size and @moments.size == @sailing.ports.size
  // Each vehicle is among its own place's occupants, once, and no other's.
  claim every vehicle, place in @place_of {
    @slot_of[vehicle] < @occupants[place].size and @occupants[place][@slot_of[vehicle]] == vehicle
  }
  claim every place in 0..@occupants.size {
    every slot, vehicle in @occupants[place] {
      vehicle < @place_of.size and @place_of[vehicle] == place and @slot_of[vehicle] == slot
    }
  }
  // The running totals are what a recount would give.
  claim every lane, lineup in @lineups {
    lineup.is_for(@sailing.lanes[lane], @sailing.gap_mm, @sailing.has_pickups)
      and have_same_spaces(lineup.stays, stays_of(@sailing, @place_of, lane))
      and (lineup.misfit_mm == 0) == rules.could_park(
        stays_of(@sailing, @place_of, lane),
        @sailing.lanes[lane],
        @sailing.gap_mm,
      )
  }
  claim @misfit_mm == @lineups.sum(lineup => lineup.misfit_mm)
  claim every leg, moment in @moments { moment == leg_load(@sailing, @place_of, leg) }

// Starts with every vehicle ashore.
pub fn Stowage.new(sailing: Sailing) -> Stowage {
  claim identical(result.sailing, sailing) and can_sail(sailing, result.place_of)
  claim every place in result.place_of { place == sailing.lanes.size }

  everyone: List<Size> = List.filled_by(sailing.vehicles.size, vehicle => vehicle)
  var occupants = List.filled(sailing.lanes.size, List<Size>())
  occupants.push(everyone)
  proof empty_lanes_hold(sailing, List.filled(everyone.size, sailing.lanes.size))
  Stowage {
    sailing,
    place_of: List.filled(everyone.size, sailing.lanes.size),
    occupants,
    slot_of: everyone,
    lineups: sailing.lanes.map(lane => Lineup(lane, sailing.gap_mm, sailing.has_pickups)),
    misfit_mm: 0,
    moments: List.filled(sailing.ports.size, i128(0)),
  }
}

pub fn Stowage.lane_count(self) -> Size { @sailing.lanes.size }

// Returns the place that means ashore.
pub fn Stowage.ashore(self) -> Size { @lane_count() }

pub fn Stowage.is_aboard(self, vehicle: Size) -> Bool {
  proved require vehicle < @place_of.size

  @place_of[vehicle] != @ashore()
}

// Returns how much of a lane the vehicle takes up.
pub fn Stowage.space_mm(self, vehicle: Size) -> Int {
  proved require vehicle < @place_of.size

  @sailing.vehicles[vehicle].length_mm + @sailing.gap_mm
}

pub fn Stowage.stay(self, vehicle: Size) -> Stay {
  proved require vehicle < @place_of.size

  Stay { trip: @sailing.trip(vehicle), space_mm: @space_mm(vehicle) }
}

// Says whether the vehicle would fit in the lane if it were empty.
pub fn Stowage.suits(self, vehicle: Size, lane: Size) -> Bool {
  proved require vehicle < @place_of.size and lane < @lane_count()

  @sailing.vehicles[vehicle].height_mm <= @sailing.lanes[lane].headroom_mm
    and @sailing.vehicles[vehicle].length_mm <= @sailing.lanes[lane].length_mm
}

pub fn Stowage.has_room(self, vehicle: Size, lane: Size) -> Bool {
  proved require vehicle < @place_of.size and lane < @lane_count()

  claim if not @is_aboard(vehicle) and all_fit(@sailing, @place_of) {
    result == all_fit(@sailing, @place_of.with_item_at(vehicle, lane))
  }

  // Skipping a lane that has no room loses nothing, even while another is overfull.
  claim result
    or @is_aboard(vehicle)
    or not all_fit(@sailing, @place_of.with_item_at(vehicle, lane))

  proof one_move(@sailing, @place_of, vehicle, lane)
  proof if not @is_aboard(vehicle) {
    room_is_the_same(@sailing, @place_of, vehicle, lane, @lineups[lane].stays)
  }

  proof if not @is_aboard(vehicle) {
    suits_if_it_fits(@sailing, @place_of.with_item_at(vehicle, lane), vehicle)
  }

  @suits(vehicle, lane) and @lineups[lane].misfit_with(@stay(vehicle)) == 0
}

// Says whether a vehicle that's ashore could safely have a later booking's lane, in its stead.
pub fn Stowage.can_displace(self, vehicle: Size, later: Size) -> Bool {
  proved require vehicle < later < @place_of.size and not @is_aboard(vehicle)
  proved require can_sail(@sailing, @place_of)
  claim result == can_displace(@sailing, @place_of, vehicle, later)

  if not @is_aboard(later) { return false }
  lane = @place_of[later]
  proof one_move(@sailing, @place_of, later, @ashore())
  spec without = @place_of.with_item_at(later, @ashore())
  proof one_move(@sailing, without, vehicle, lane)
  proof room_is_the_same(@sailing, without, vehicle, lane, stays_of(@sailing, without, lane))
  proof boarding_adds(@sailing, without, later, lane)
  proof suits_if_it_fits(@sailing, without.with_item_at(vehicle, lane), vehicle)
  prove without.with_item_at(later, lane) == @place_of
  if not @suits(vehicle, lane)
      or not @lineups[lane].has_room_instead(
        @stay(vehicle),
        @stay(later),
        proof_only(stays_of(@sailing, without, lane)),
      ) {
    return false
  }

  for leg, moment in @moments {
    changed = moment + @moment_of(vehicle, lane, leg) - @moment_of(later, lane, leg)
    if changed.abs() > @sailing.moment_limit_kg_mm { return false }
  }

  true
}

// Returns what the vehicle would add to a leg's moment from this lane.
fn Stowage.moment_of(self, vehicle: Size, lane: Size, leg: Size) -> Int {
  proved require vehicle < @place_of.size and lane < @lane_count()

  if not @sailing.trip(vehicle).has_leg(leg) { return 0 }
  @sailing.vehicles[vehicle].moment_in(@sailing.lanes[lane])
}

pub fn Stowage.has_misfit(self, lane: Size) -> Bool { @lineups[lane].misfit_mm > 0 }

// Returns the total by which the legs' moments are over the limit. The bound is for 2^32 legs, each
// with the 2^94 that `leg_load` allows.
pub fn Stowage.excess_moment(self) -> i128 {
  claim 0 <= result <= 1 << 126 and (result == 0) == legs_balance(@sailing, @place_of)

  proof sum_bounds(
    @moments,
    moment => max(moment.abs() - @sailing.moment_limit_kg_mm, 0),
    0,
    1 << 94,
  )
  @moments.sum(moment => max(moment.abs() - @sailing.moment_limit_kg_mm, 0))
}

pub fn Stowage.worst_moment(self) -> i128 {
  claim (result <= @sailing.moment_limit_kg_mm) == legs_balance(@sailing, @place_of)

  var worst: i128 = 0
  for moment in @moments { worst = max(worst, moment.abs()) }
  worst
}

pub fn Stowage.everyone_fits(self) -> Bool {
  claim result == all_fit(@sailing, @place_of)

  @misfit_mm == 0
}

pub fn Stowage.is_safe(self) -> Bool {
  claim result == can_sail(@sailing, @place_of)

  @everyone_fits() and @excess_moment() == 0
}

pub fn Stowage.move(edit self, vehicle: Size, place: Size) {
  claim identical(@sailing, old @sailing)
  claim @place_of == (old @place_of).with_item_at(vehicle, place)
  proved require may_go(@sailing, vehicle, place)

  proof one_move(@sailing, @place_of, vehicle, place)
  spec without = @place_of.with_item_at(vehicle, @ashore())
  spec moved = @place_of.with_item_at(vehicle, place)
  proof one_move(@sailing, @place_of, vehicle, @ashore())
  proof one_move(@sailing, without, vehicle, place)
  prove without.with_item_at(vehicle, place) == moved
    and without.with_item_at(vehicle, @place_of[vehicle]) == @place_of
  origin = @place_of[vehicle]
  shore = @ashore()
  space_mm = @space_mm(vehicle)
  booking = @sailing.vehicles[vehicle]
  trip = @sailing.trip(vehicle)

  slot = @slot_of[vehicle]
  _ = @occupants[origin].swap_remove(slot)
  if @occupants[origin].get(slot) is some(shifted) { @slot_of[shifted] = slot }
  if origin != shore {
    proof boarding_adds(@sailing, without, vehicle, origin)
    take_room(
      edit @lineups,
      edit @misfit_mm,
      origin,
      Stay { trip, space_mm: -space_mm },
      proof_only(stays_of(@sailing, without, origin)),
    )
    add_moment(edit @moments, trip, -booking.moment_in(@sailing.lanes[origin]))
  }

  @place_of[vehicle] = place
  @slot_of[vehicle] = @occupants[place].size
  @occupants[place].push(vehicle)
  if place != shore {
    proof boarding_adds(@sailing, without, vehicle, place)
    take_room(
      edit @lineups,
      edit @misfit_mm,
      place,
      Stay { trip, space_mm },
      proof_only(stays_of(@sailing, moved, place)),
    )
    add_moment(edit @moments, trip, booking.moment_in(@sailing.lanes[place]))
  }
}

// This and `add_moment` take fields and not a Stowage, since its claims don't hold in mid-move.
fn take_room(
  edit lineups: List<Lineup>,
  edit misfit_mm: Int,
  lane: Size,
  stay: Stay,
  after: ProofOnly<List<Stay>>,
) {
  proved require lane < lineups.size and misfit_mm == lineups.sum(lineup => lineup.misfit_mm)
  proved require stay.space_mm != 0
    and adds(lineups[lane].stays, stay, after)
    and are_possible(after, lineups[lane].has_pickups)

  edit lineup = lineups[lane]
  others_mm = misfit_mm - lineup.misfit_mm
  lineup.add(stay, after)
  misfit_mm = add_lengths(others_mm, lineup.misfit_mm)
}

// A bound on a leg's moment that's only there to show that an i128 can't overflow. No list is
// longer than 2^56 and each vehicle adds an Int, so a total stays within 2^119. Any bound above
// that would do, if it left room below 2^127 to add one more.
pub const max_running_moment: i128 = 1 << 121

pub fn add_moment(edit moments: List<i128>, trip: Trip, added: Int) {
  proved require trip.stop < moments.size
    and every moment in moments { -max_running_moment <= moment <= max_running_moment }
  claim moments.size == old moments.size
  claim every leg, moment in moments {
    moment == (old moments)[leg] + if trip.has_leg(leg) { added } else { 0 }
  }

  for leg in trip.start..trip.stop + 1 { moments[leg] += added }
}
