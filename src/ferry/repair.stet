// Makes way for one more vehicle on a sailing that's too large to search exhaustively. It forces
// the vehicle aboard, and then makes random exchanges until everyone fits their lane and the ship
// is balanced.
import ./exchange { Exchanger, Terms }
import ./places { can_sail, is_aboard, may_go, takes_all }
import ./sailing { Sailing }
import ./stowage { Stowage }

// The repairs share one budget, so that a long queue for a full ship doesn't take long. These are
// for each unit of effort.
const starting_steps = 400_000
const steps_per_repair = 500

// A round has stalled if its strain stays the same for too many steps. More lanes give it more
// exchanges to try, and a longer memory takes longer to pass through, so it waits longer for each.
// The two factors are rules of thumb. Changing either changes the plans for large sailings.
const patience_per_lane = 20
const patience_per_memory = 5

// How long to search before giving up on a vehicle. Twice the effort allows twice the steps.
pub type Effort = Int where 0 <= it <= 2_147_483_647

pub type Repairer { effort: Effort, exchanger: Exchanger, steps_in_hand: Int }

pub fn Repairer.new(sailing: Sailing, effort: Effort) -> Repairer {
  Repairer {
    effort,
    exchanger: Exchanger(),
    steps_in_hand: starting_steps * effort / step_cost(sailing),
  }
}

// With pickups a step takes several times as long, so the same effort buys half as many.
fn step_cost(sailing: Sailing) -> Int {
  if sailing.has_pickups { 2 } else { 1 }
}

// Returns a safe stowage with everyone aboard who must sail, or none if it gives up. The newcomer
// must be the only one of them who's ashore.
pub fn Repairer.board(
  edit self,
  take start: Stowage,
  newcomer: Size,
  must_sail: [Bool],
) -> Stowage? {
  proved require newcomer < must_sail.size and must_sail.size == start.place_of.size
  proved require every vehicle, is_needed in must_sail {
    if is_needed and vehicle != newcomer { is_aboard(start.sailing, start.place_of, vehicle) }
  }

  spec sailing = (old start).sailing
  claim if result is some(repaired) {
    identical(repaired.sailing, sailing)
      and can_sail(sailing, repaired.place_of)
      and takes_all(sailing, repaired.place_of, must_sail)
  }

  @steps_in_hand =
    @steps_in_hand.saturating_add(steps_per_repair * @effort / step_cost(start.sailing))
  scale = Scale(start, newcomer)
  var stowage = start
  stowage.move(newcomer, try roomiest_lane(stowage, newcomer))

  // Vehicles from further down the queue are useful counterweights while there's room. When room is
  // short, random exchanges seldom win theirs back for those ahead of them, so try without them
  // first.
  if stowage.misfit_mm > 0 {
    for vehicle, is_needed in must_sail {
      if not is_needed and stowage.is_aboard(vehicle) { stowage.move(vehicle, stowage.ashore()) }
    }

    @settle(edit stowage, Terms { must_sail, may_use_shore: false }, scale)
  }

  @settle(edit stowage, Terms { must_sail, may_use_shore: true }, scale)
  if stowage.is_safe() { stowage } else { none }
}

// Stops when the stowage is safe, or when it has used an eighth of the budget. Short rounds settle
// the easy cases quickly, and longer ones get out of deeper dead ends.
fn Repairer.settle(edit self, edit stowage: Stowage, terms: Terms, scale: Scale) {
  proved require terms.must_sail.size == stowage.place_of.size
  proved require takes_all(stowage.sailing, stowage.place_of, terms.must_sail)
  claim identical(stowage.sailing, (old stowage).sailing)
  claim takes_all(stowage.sailing, stowage.place_of, terms.must_sail)

  reserve = @steps_in_hand - @steps_in_hand / 8
  var round = 0
  while @steps_in_hand > reserve and not stowage.is_safe() {
    decreases @steps_in_hand - reserve

    @steps_in_hand -= @descend(edit stowage, terms, scale, round, @steps_in_hand - reserve)
    round += 1
  }
}

// One round of late acceptance hill climbing: an exchange is kept if the strain is no worse than it
// is now, or than it was `memory` steps ago. The memory doubles with each round. Ends when it's
// safe, stalled or out of steps, and returns the steps taken.
fn Repairer.descend(
  edit self,
  edit stowage: Stowage,
  terms: Terms,
  scale: Scale,
  round: Int,
  max_steps: Int,
) -> Int {
  proved require 0 <= round <= 57 and max_steps >= 0
  proved require terms.must_sail.size == stowage.place_of.size
  proved require takes_all(stowage.sailing, stowage.place_of, terms.must_sail)
  claim identical(stowage.sailing, (old stowage).sailing)
  claim takes_all(stowage.sailing, stowage.place_of, terms.must_sail)
  claim @steps_in_hand == old @steps_in_hand and 0 <= result <= max_steps
  claim round <= 56  // It had room for its history, and no list is longer than 2^56.
  claim if max_steps > 0 and not can_sail(stowage.sailing, (old stowage).place_of) { result > 0 }

  memory = 1 << round
  var strain = scale.strain(stowage), last_change = 0
  var history = List.filled(memory, strain + if memory > 1 { scale.newcomer_strain } else { 0 })
  patience = patience_per_lane * stowage.lane_count() + patience_per_memory * memory
  for step in 0..max_steps {
    invariant if step == 0 {
      last_change == 0 and (strain == 0) == can_sail(stowage.sailing, (old stowage).place_of)
    }

    if strain == 0 or step - last_change > patience { return step }
    @exchanger.exchange(edit stowage, terms, round)
    tried = scale.strain(stowage)
    if tried <= max(strain, history[step % memory]) {
      if tried != strain { last_change = step }
      strain = tried
    } else {
      @exchanger.undo(edit stowage)
    }

    history[step % memory] = min(history[step % memory], strain)
  }

  max_steps
}

fn roomiest_lane(stowage: Stowage, vehicle: Size) -> Size? {
  proved require vehicle < stowage.place_of.size
  claim if result is some(lane) {
    lane < stowage.lane_count() and may_go(stowage.sailing, vehicle, lane)
  }

  var best: Size? = none, least = (0, 0)
  for lane, lineup in stowage.lineups {
    if not stowage.suits(vehicle, lane) { continue }
    crowding = (lineup.misfit_with(stowage.stay(vehicle)), lineup.total_mm - lineup.room_mm)
    if best is none or crowding < least { (best, least) = (some(lane), crowding) }
  }

  best
}

// Puts misfit and excess moment on one scale, on which the newcomer's length counts for about as
// much as its moment in the outermost lane.
data Scale { moment_per_mm: Int, newcomer_strain: i128 }
  where 0 < moment_per_mm <= 1 << 62 and 0 <= newcomer_strain <= 1 << 100

fn Scale.new(stowage: Stowage, newcomer: Size) -> Scale {
  proved require newcomer < stowage.place_of.size

  vehicle = stowage.sailing.vehicles[newcomer]
  var moment = 0
  for lane in stowage.sailing.lanes { moment = max(moment, vehicle.moment_in(lane).abs()) }
  moment_per_mm = moment / vehicle.length_mm + 1
  Scale { moment_per_mm, newcomer_strain: i128(moment_per_mm) * vehicle.length_mm }
}

// The misfit is under 2^63 and its scale at most 2^62, and the excess moment is at most 2^126. That
// leaves an i128 room for `descend` to add the newcomer's strain.
const max_strain: i128 = (1 << 125) + (1 << 126)

// Says how far a stowage is from being safe, which is 0 if it is.
fn Scale.strain(self, stowage: Stowage) -> i128 {
  claim 0 <= result <= max_strain
  claim (result == 0) == can_sail(stowage.sailing, stowage.place_of)

  i128(stowage.misfit_mm) * @moment_per_mm + stowage.excess_moment()
}
