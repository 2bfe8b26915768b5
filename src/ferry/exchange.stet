// A random trade of a few vehicles between two places, which can be taken back.
import random { Rng }
import ./places { may_go, takes_all, takes_the_same }
import ./stowage { Stowage }

data Move { vehicle: Size, origin: Size, target: Size }

// With `may_use_shore`, vehicles can come aboard, and those who needn't sail can go ashore.
pub data Terms { must_sail: [Bool], may_use_shore: Bool }

// `start` is where everyone was before the last exchange.
pub type Exchanger { rng: Rng, moves: List<Move>, pub readonly start: ProofOnly<List<Size>> }

// The seed is fixed so that the same sailing always gets the same plan.
pub fn Exchanger.new() -> Exchanger {
  Exchanger { rng: random.new(1), moves: [], start: proof_only([]) }
}

// How many vehicles go each way. Uneven trades let a truck change places with several cars.
const trades = [(1, 0), (1, 0), (1, 1), (1, 1), (1, 1), (1, 2), (1, 3), (2, 1), (2, 2)]

// Moves nobody into a lane that doesn't suit them, and nobody ashore who must sail. It may overfill
// a lane or tip the ship, and may move nobody at all.
pub fn Exchanger.exchange(edit self, edit stowage: Stowage, terms: Terms) {
  proved require not terms.may_use_shore or terms.must_sail.size == stowage.place_of.size
  claim identical(stowage.sailing, (old stowage).sailing)
  claim @start == (old stowage).place_of and @can_undo(stowage)
  claim if takes_all(stowage.sailing, @start, terms.must_sail) {
    takes_all(stowage.sailing, stowage.place_of, terms.must_sail)
  }

  claim terms.may_use_shore or takes_the_same(stowage.sailing, @start, stowage.place_of)

  @start = proof_only(stowage.place_of)
  @moves.clear()
  places = stowage.sailing.lanes.size + if terms.may_use_shore { 1 } else { 0 }
  if places < 2 { return }

  first = @pick_first_place(stowage, places)
  second = (first + 1 + @rng.below(places - 1)) % places
  (outgoing, incoming) = trades[@rng.below(trades.size)]
  @pick_moves(stowage, terms, outgoing, first, second)
  @pick_moves(stowage, terms, incoming, second, first)
  for move in @moves { stowage.move(move.vehicle, move.target) }
}

spec fn is_allowed(move: Move, stowage: Stowage, terms: Terms) -> Bool {
  shore = stowage.sailing.lanes.size
  may_go(stowage.sailing, move.vehicle, move.target)
    and move.origin == stowage.place_of[move.vehicle]
    and (terms.may_use_shore or (move.origin != shore and move.target != shore))
    and not (move.target == shore and terms.must_sail.get(move.vehicle) == true)
}

// Says that the stowage differs from `start` only by the last exchange's moves.
pub spec fn Exchanger.can_undo(self, stowage: Stowage) -> Bool {
  @start.size == stowage.place_of.size
    and (every move in @moves {
      may_go(stowage.sailing, move.vehicle, move.origin) and move.origin == @start[move.vehicle]
    })
    and every vehicle, place in stowage.place_of {
      place == @start[vehicle] or any move in @moves { move.vehicle == vehicle }
    }
}

// Takes back the last exchange.
pub fn Exchanger.undo(self, edit stowage: Stowage) {
  proved require @can_undo(stowage)
  claim identical(stowage.sailing, (old stowage).sailing) and stowage.place_of == @start

  for move in @moves { stowage.move(move.vehicle, move.origin) }
}

// Favors a lane whose vehicles don't fit, since most exchanges between other lanes wouldn't help.
fn Exchanger.pick_first_place(edit self, stowage: Stowage, places: Size) -> Size {
  proved require places >= stowage.sailing.lanes.size
  claim @moves == old @moves and @start == old @start and result < places

  lanes = stowage.sailing.lanes.size
  if stowage.misfit_mm == 0 or @rng.below(4) == 0 { return @rng.below(places) }

  var lane = @rng.below(lanes)
  spec overfull = stowage.lineups.find_where(lineup => lineup.misfit_mm > 0) else 0
  while not stowage.has_misfit(lane) {
    decreases if lane <= overfull { overfull - lane } else { lanes + overfull - lane }

    lane = if lane + 1 < lanes { lane + 1 } else { 0 }
  }

  lane
}

// Adds up to `count` moves from one place to the other.
fn Exchanger.pick_moves(
  edit self,
  stowage: Stowage,
  terms: Terms,
  count: Int,
  origin: Size,
  target: Size,
) {
  proved require if terms.may_use_shore {
    max(origin, target) <= stowage.ashore() and terms.must_sail.size == stowage.place_of.size
  } else {
    max(origin, target) < stowage.ashore()
  }

  proved require every move in @moves { is_allowed(move, stowage, terms) }
  claim every move in @moves { is_allowed(move, stowage, terms) }
  claim @start == old @start

  for _ in 0..count {
    vehicle = @rng.choice(stowage.occupants[origin]) else return
    may_move = if target == stowage.ashore() {
      not terms.must_sail[vehicle]
    } else {
      stowage.suits(vehicle, target) and is_worth_trying(stowage, vehicle, target)
    }

    if may_move { @moves.push_unique(Move { vehicle, origin, target }) }
  }
}

// A trade takes at most three vehicles out of a lane, so it can seldom clear a clash with more.
fn is_worth_trying(stowage: Stowage, vehicle: Size, lane: Size) -> Bool {
  proved require vehicle < stowage.place_of.size and lane < stowage.ashore()

  stay = stowage.stay(vehicle)
  stowage.lineups[lane].clashing_mm(stay.trip) <= 3 * stay.space_mm
}
