// A random change to a stowage, which can be taken back. It's a trade of a few vehicles between two
// places, or a chain of whole blocks that make way for each other.
import random { Rng }
import ./places { may_go, takes_all, takes_the_same }
import ./sailing { Trip }
import ./stowage { Stowage }

data Move { vehicle: Size, origin: Size, target: Size }

// A move for a whole block, which is everyone in one lane who's on the same trip.
data Shift { trip: Trip, origin: Size, target: Size }

// With `may_use_shore`, vehicles can come aboard, and those who needn't sail can go ashore.
pub data Terms { must_sail: [Bool], may_use_shore: Bool }

// `start` is where everyone was before the last exchange.
pub type Exchanger { rng: Rng, moves: List<Move>, pub readonly start: ProofOnly<List<Size>> }

// The seed is fixed so that the same sailing always gets the same plan.
pub fn Exchanger.new() -> Exchanger {
  Exchanger { rng: random.new(1), moves: [], start: proof_only([]) }
}

// How many vehicles go each way. Uneven trades let a truck change places with several cars.
const trades = [(1, 0), (1, 0), (1, 1), (1, 1), (1, 1), (1, 2), (1, 3), (2, 1), (2, 2)]

// The most vehicles that a trade takes out of one lane.
const most_traded = trades.map(((outgoing, incoming)) => max(outgoing, incoming)).max()
  else panic("there's at least one trade")

// Chains take longer and seldom help on a full deck, so trades have this many rounds of a repair to
// themselves.
const rounds_before_chains = 4

// At most one exchange in this many is a chain.
const chain_odds = 8

// Moves nobody into a lane that doesn't suit them, and nobody ashore who must sail. It may overfill
// a lane or tip the ship, and may move nobody at all. `round` is how many rounds of exchanges the
// caller has already tried in vain.
pub fn Exchanger.exchange(edit self, edit stowage: Stowage, terms: Terms, round: Int) {
  proved require not terms.may_use_shore or terms.must_sail.size == stowage.place_of.size
  claim identical(stowage.sailing, (old stowage).sailing)
  claim @start == (old stowage).place_of and @can_undo(stowage)
  claim if takes_all(stowage.sailing, @start, terms.must_sail) {
    takes_all(stowage.sailing, stowage.place_of, terms.must_sail)
  }

  claim terms.may_use_shore or takes_the_same(stowage.sailing, @start, stowage.place_of)

  @start = proof_only(stowage.place_of)
  @moves.clear()
  places = stowage.lane_count() + if terms.may_use_shore { 1 } else { 0 }
  if places < 2 { return }

  first = @pick_first_place(stowage, places)
  second = (first + 1 + @rng.below(places - 1)) % places
  if should_chain(edit @rng, stowage, round, first, second) {
    @pick_chain(stowage, terms, first, second)
  } else {
    (outgoing, incoming) = trades[@rng.below(trades.size)]
    @pick_moves(stowage, terms, outgoing, first, second)
    @pick_moves(stowage, terms, incoming, second, first)
  }

  for move in @moves { stowage.move(move.vehicle, move.target) }
}

// Decides whether the exchange between these two places is a chain, and not a trade.
fn should_chain(edit rng: Rng, stowage: Stowage, round: Int, origin: Size, target: Size) -> Bool {
  claim if result { max(origin, target) < stowage.lane_count() }

  if round < rounds_before_chains { return false }

  // A chain sorts trips among the lanes, so that they fit. Only with pickups can trips clash.
  could_help = stowage.sailing.has_pickups and stowage.misfit_mm > 0
  are_lanes = max(origin, target) < stowage.lane_count()
  if not (could_help and are_lanes) { return false }

  // It takes longer from a lane with more vehicles, so it's tried less often there.
  rng.below(max(chain_odds, stowage.occupants[origin].size)) == 0
}

spec fn is_allowed(move: Move, stowage: Stowage, terms: Terms) -> Bool {
  shore = stowage.ashore()
  may_go(stowage.sailing, move.vehicle, move.target)
    and move.origin == stowage.place_of[move.vehicle]
    and (terms.may_use_shore or (move.origin != shore and move.target != shore))
    and not (move.target == shore and terms.must_sail.get(move.vehicle) == true)
}

// Says that the stowage differs from `start` only by the last exchange's moves.
pub spec fn Exchanger.can_undo(self, stowage: Stowage) -> Bool {
  @start.size == stowage.place_of.size
    and (every move in @moves {
      may_go(stowage.sailing, move.vehicle, move.origin) and move.origin == @start[move.vehicle]
    })
    and every vehicle, place in stowage.place_of {
      place == @start[vehicle] or any move in @moves { move.vehicle == vehicle }
    }
}

// Takes back the last exchange.
pub fn Exchanger.undo(self, edit stowage: Stowage) {
  proved require @can_undo(stowage)
  claim identical(stowage.sailing, (old stowage).sailing) and stowage.place_of == @start

  for move in @moves { stowage.move(move.vehicle, move.origin) }
}

// Favors a lane whose vehicles don't fit, since most exchanges between other lanes wouldn't help.
fn Exchanger.pick_first_place(edit self, stowage: Stowage, places: Size) -> Size {
  proved require places >= stowage.lane_count()
  claim @moves == old @moves and @start == old @start and result < places

  lanes = stowage.lane_count()
  if stowage.misfit_mm == 0 or @rng.below(4) == 0 { return @rng.below(places) }

  var lane = @rng.below(lanes)
  spec overfull = stowage.lineups.find_where(lineup => lineup.misfit_mm > 0) else 0
  while not stowage.has_misfit(lane) {
    decreases if lane <= overfull { overfull - lane } else { lanes + overfull - lane }

    lane = if lane + 1 < lanes { lane + 1 } else { 0 }
  }

  lane
}

// Adds up to `count` moves from one place to the other.
fn Exchanger.pick_moves(
  edit self,
  stowage: Stowage,
  terms: Terms,
  count: Int,
  origin: Size,
  target: Size,
) {
  proved require if terms.may_use_shore {
    max(origin, target) <= stowage.ashore() and terms.must_sail.size == stowage.place_of.size
  } else {
    max(origin, target) < stowage.lane_count()
  }

  proved require every move in @moves { is_allowed(move, stowage, terms) }
  claim every move in @moves { is_allowed(move, stowage, terms) }
  claim @start == old @start

  for _ in 0..count {
    vehicle = @rng.choice(stowage.occupants[origin]) else return
    may_move = if target == stowage.ashore() {
      not terms.must_sail[vehicle]
    } else {
      stowage.suits(vehicle, target) and is_worth_trying(stowage, vehicle, target)
    }

    if may_move { @moves.push_unique(Move { vehicle, origin, target }) }
  }
}

// A trade can seldom clear a clash with more vehicles than it takes out of a lane. This counts them
// as if each were the size of the one that would move in.
fn is_worth_trying(stowage: Stowage, vehicle: Size, lane: Size) -> Bool {
  proved require vehicle < stowage.place_of.size and lane < stowage.lane_count()

  stay = stowage.stay(vehicle)
  stowage.lineups[lane].clashing_mm(stay.trip) <= most_traded * stay.space_mm
}

// Moves a block to another lane. Each block that it clashes with there has to leave, and so does
// each that those clash with in turn. Moves nobody if any of them doesn't suit their new lane.
fn Exchanger.pick_chain(edit self, stowage: Stowage, terms: Terms, origin: Size, target: Size) {
  proved require max(origin, target) < stowage.lane_count() and @moves.is_empty()
  claim every move in @moves { is_allowed(move, stowage, terms) }
  claim @start == old @start

  leader = @rng.choice(stowage.occupants[origin]) else return
  var chain: List<Shift> = [Shift { trip: stowage.sailing.trip(leader), origin, target }]

  // No block moves twice, and there are no more blocks than vehicles.
  for at in 0..stowage.place_of.size {
    shift = chain.get(at) else return
    for vehicle in stowage.occupants[shift.origin] {
      if stowage.sailing.trip(vehicle) != shift.trip { continue }
      if not stowage.suits(vehicle, shift.target) {
        @moves.clear()
        return
      }

      @moves.push(Move { vehicle, origin: shift.origin, target: shift.target })
    }

    for trip in stowage.lineups[shift.target].clashing_trips(shift.trip) {
      if chain.any(known => known.trip == trip and known.origin == shift.target) { continue }
      chain.push(Shift { trip, origin: shift.target, target: @pick_way_out(stowage, trip, shift) })
    }
  }
}

// Picks a lane for a block that's in the way of this shift. That's the one that the shift leaves,
// unless a random third lane has no more in the block's way.
fn Exchanger.pick_way_out(edit self, stowage: Stowage, trip: Trip, shift: Shift) -> Size {
  proved require shift.origin < stowage.lane_count()
  claim @moves == old @moves and @start == old @start and result < stowage.lane_count()

  other = @rng.below(stowage.lane_count())
  is_no_worse = other != shift.target
    and stowage.lineups[other].clashing_mm(trip) <= stowage.lineups[shift.origin].clashing_mm(trip)
  if is_no_worse { other } else { shift.origin }
}
