// A random trade of a few vehicles between two places, which can be taken back.
import random { Rng }
import ./stowage { Stowage }

data Move { vehicle: Size, origin: Size, target: Size }

// With `may_use_shore`, vehicles can come aboard, and those who needn't sail can go ashore.
pub data Terms { must_sail: [Bool], may_use_shore: Bool }

pub type Exchanger { rng: Rng, moves: List<Move> }

// The seed is fixed so that the same sailing always gets the same plan.
pub fn Exchanger.new() -> Exchanger { Exchanger { rng: random.new(1), moves: [] } }

// How many vehicles go each way. Uneven trades let a truck change places with several cars.
const trades = [(1, 0), (1, 0), (1, 1), (1, 1), (1, 1), (1, 2), (1, 3), (2, 1), (2, 2)]

// Moves nobody into a lane that doesn't suit them, and nobody ashore who must sail. It may overfill
// a lane or tip the ship, and may move nobody at all.
pub fn Exchanger.exchange(edit self, edit stowage: Stowage, terms: Terms) {
  @moves.clear()
  places = stowage.sailing.lanes.size + if terms.may_use_shore { 1 } else { 0 }
  if places < 2 { return }

  first = @pick_first_place(stowage, places)
  second = (first + 1 + @rng.below(places - 1)) % places
  (outgoing, incoming) = trades[@rng.below(trades.size)]
  for _ in 0..outgoing { @pick_move(stowage, terms.must_sail, first, second) }
  for _ in 0..incoming { @pick_move(stowage, terms.must_sail, second, first) }
  for move in @moves { stowage.move(move.vehicle, move.target) }
}

// Takes back the last exchange.
pub fn Exchanger.undo(self, edit stowage: Stowage) {
  for move in @moves { stowage.move(move.vehicle, move.origin) }
}

// Favors an overfull lane, since most exchanges between other lanes wouldn't help.
fn Exchanger.pick_first_place(edit self, stowage: Stowage, places: Size) -> Size {
  lanes = stowage.sailing.lanes.size
  if stowage.overflow_mm == 0 or @rng.below(4) == 0 { return @rng.below(places) }

  var lane = @rng.below(lanes)
  while not stowage.is_overfull(lane) {
    lane = if lane + 1 < lanes { lane + 1 } else { 0 }
  }

  lane
}

fn Exchanger.pick_move(edit self, stowage: Stowage, must_sail: [Bool], origin: Size, target: Size) {
  vehicle = @rng.choice(stowage.occupants[origin]) else return
  is_allowed = if target == stowage.ashore() {
    not must_sail[vehicle]
  } else {
    stowage.suits(vehicle, target)
  }

  if is_allowed { @moves.push_unique(Move { vehicle, origin, target }) }
}
