// Which lane each vehicle is in, while the search is deciding.
//
// The search needn't think about positions or exits. Any vehicles that are short enough together
// can share a lane, since they can be lined up in the order of their ports.
import ./sailing { Sailing }

// A place is a lane's number, or the number after the last lane, which means ashore. A stowage may
// overfill a lane or tip the ship, and it keeps totals that say by how much.
pub type Stowage {
  pub readonly sailing: read Sailing,
  pub readonly place_of: List<Size>,         // By vehicle.
  pub readonly occupants: List<List<Size>>,  // By place, in no order.
  slot_of: List<Size>,                       // Where each vehicle is among its place's occupants.
  pub readonly free_mm: List<Int>,           // By lane. It's negative if the lane is overfull.
  pub readonly overflow_mm: Int,             // The total by which lanes are overfull.
  moments: List<i128>,                       // By leg.
}

// Starts with every vehicle ashore.
pub fn Stowage.new(sailing: Sailing) -> Stowage {
  everyone: List<Size> = List.filled_by(sailing.vehicles.size, vehicle => vehicle)
  var occupants = List.filled(sailing.lanes.size, List<Size>())
  occupants.push(everyone)
  Stowage {
    sailing,
    place_of: List.filled(everyone.size, sailing.lanes.size),
    occupants,
    slot_of: everyone,
    // Each vehicle takes up its length and one gap, but the last in a lane needs no gap.
    free_mm: sailing.lanes.map(lane => lane.length_mm + sailing.gap_mm),
    overflow_mm: 0,
    moments: List.filled(sailing.ports.size, i128(0)),
  }
}

pub fn Stowage.ashore(self) -> Size { @sailing.lanes.size }

pub fn Stowage.is_aboard(self, vehicle: Size) -> Bool { @place_of[vehicle] != @ashore() }

// Returns how much of a lane the vehicle takes up.
pub fn Stowage.space_mm(self, vehicle: Size) -> Int {
  @sailing.vehicles[vehicle].length_mm + @sailing.gap_mm
}

// Says whether the vehicle would fit in the lane if it were empty.
pub fn Stowage.suits(self, vehicle: Size, lane: Size) -> Bool {
  @sailing.vehicles[vehicle].height_mm <= @sailing.lanes[lane].headroom_mm
    and @sailing.vehicles[vehicle].length_mm <= @sailing.lanes[lane].length_mm
}

pub fn Stowage.has_room(self, vehicle: Size, lane: Size) -> Bool {
  @suits(vehicle, lane) and @space_mm(vehicle) <= @free_mm[lane]
}

pub fn Stowage.is_overfull(self, lane: Size) -> Bool { @free_mm[lane] < 0 }

// Returns the total by which the legs' moments are over the limit.
pub fn Stowage.excess_moment(self) -> i128 {
  @moments.sum(moment => max(moment.abs() - @sailing.moment_limit_kg_mm, 0))
}

pub fn Stowage.worst_moment(self) -> i128 {
  var worst: i128 = 0
  for moment in @moments { worst = max(worst, moment.abs()) }
  worst
}

pub fn Stowage.is_safe(self) -> Bool { @overflow_mm == 0 and @excess_moment() == 0 }

pub fn Stowage.move(edit self, vehicle: Size, place: Size) {
  origin = @place_of[vehicle]
  slot = @slot_of[vehicle]
  _ = @occupants[origin].swap_remove(slot)
  if @occupants[origin].get(slot) is some(shifted) { @slot_of[shifted] = slot }
  @add_load(vehicle, origin, -1)

  @place_of[vehicle] = place
  @slot_of[vehicle] = @occupants[place].size
  @occupants[place].push(vehicle)
  @add_load(vehicle, place, 1)
}

// Adds the vehicle to the totals, or takes it off them if `sign` is -1.
fn Stowage.add_load(edit self, vehicle: Size, place: Size, sign: Int) {
  if place == @ashore() { return }

  @overflow_mm -= max(-@free_mm[place], 0)
  @free_mm[place] -= sign * @space_mm(vehicle)
  @overflow_mm += max(-@free_mm[place], 0)

  moment = sign * @sailing.vehicles[vehicle].moment_in(@sailing.lanes[place])
  for leg in 0..=@sailing.stops[vehicle] { @moments[leg] += moment }
}
