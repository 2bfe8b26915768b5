// Says why a vehicle can't join the ones that a plan puts aboard.
import ./lineup { Lineup, add_lengths }
import ./parked { Parked, leg_moment, park_all }
import ./plan { Ashore, Plan, Reason }
import ./rules
import ./sailing { Sailing, Trip, Vehicle }
import ./stays { Stay, have_same_spaces, same_spaces_park_alike }

// Returns the plan with its reasons worked out afresh, apart from `no_show`, or none if it has an
// unknown name.
pub fn with_reasons(sailing: Sailing, plan: Plan) -> Plan? {
  claim (result is not none) == rules.knows_every_name(sailing, plan)
  claim if result is some(explained) {
    rules.differs_only_in_reasons(explained, plan) and rules.reasons_are_true(sailing, explained)
  }

  claim if result is some(explained) { rules.has_same_no_shows(explained, plan) }

  deck = try park_all(sailing, plan.aboard)
  load = Load {
    sailing,
    deck,
    lineups: List.filled_by(sailing.lanes.size, lane => lineup_of(sailing, deck, lane)),
    taken_mm: List.filled_by(sailing.lanes.size, lane => taken_in(sailing, deck, lane)),
    moments: List.filled_by(sailing.ports.size, leg => leg_moment(deck, leg)),
  }

  var ashore = List<Ashore>()
  for at, left in plan.ashore {
    invariant ashore.size == at
      and every i, done in ashore { done.vehicle == plan.ashore[i].vehicle }
    invariant every i, done in ashore {
      (done.reason == :no_show) == (plan.ashore[i].reason == :no_show)
    }

    invariant every done in ashore { rules.is_explained(sailing, deck, done) }

    number = try sailing.find_vehicle(left.vehicle)
    reason = if left.reason == :no_show {
      left.reason
    } else {
      load.reason_against(sailing.vehicles[number], sailing.trip(number))
    }

    ashore.push(Ashore { vehicle: left.vehicle, reason })
  }

  Plan { aboard: plan.aboard, ashore }
}

// The totals of what's aboard, which are worked out once for all the vehicles ashore.
type Load {
  sailing: read Sailing,
  deck: [Parked],
  lineups: List<Lineup>,      // By lane.
  taken_mm: List<List<Int>>,  // By lane and then by leg.
  moments: List<i128>,        // By leg.
}
  claim @lineups.size == @sailing.lanes.size and @taken_mm.size == @sailing.lanes.size
  claim @moments.size == @sailing.ports.size
  claim every lane, lineup in @lineups { is_lineup_of(lineup, @sailing, @deck, lane) }
  claim every lane, by_leg in @taken_mm {
    by_leg.size == @sailing.ports.size
      and every leg, taken in by_leg { taken == rules.taken_mm(@deck, lane, leg, @sailing.gap_mm) }
  }
  claim every leg, moment in @moments { moment == rules.moment_on(@deck, leg) }
  claim every moment in @moments { -(1 << 120) <= moment <= 1 << 120 }

spec fn is_lineup_of(lineup: Lineup, sailing: Sailing, deck: [Parked], lane: Int) -> Bool {
  0 <= lane < sailing.lanes.size
    and lineup.is_for(sailing.lanes[lane], sailing.gap_mm, sailing.has_pickups)
    and have_same_spaces(lineup.stays, rules.stays_in(deck, lane, sailing.gap_mm))
}

fn lineup_of(sailing: Sailing, deck: [Parked], lane: Size) -> Lineup {
  proved require lane < sailing.lanes.size
  proved require sailing.has_pickups or every parked in deck { parked.trip.start == 0 }
  claim is_lineup_of(result, sailing, deck, lane)

  var lineup = Lineup(sailing.lanes[lane], sailing.gap_mm, sailing.has_pickups)
  for at, parked in deck {
    invariant is_lineup_of(lineup, sailing, deck[..at], lane)

    if parked.lane_number != lane { continue }
    stay = Stay { trip: parked.trip, space_mm: parked.vehicle.length_mm + sailing.gap_mm }
    lineup.add(stay, proof_only(lineup.stays + [stay]))
  }

  lineup
}

// Returns how much of a lane is taken on each leg, with a gap after each vehicle.
fn taken_in(sailing: Sailing, deck: [Parked], lane: Size) -> List<Int> {
  proved require every parked in deck { parked.trip.stop < sailing.ports.size }
  claim result.size == sailing.ports.size
  claim every leg, taken in result { taken == rules.taken_mm(deck, lane, leg, sailing.gap_mm) }

  var taken_mm = List.filled(sailing.ports.size, 0)
  for at, parked in deck {
    invariant taken_mm.size == sailing.ports.size
    invariant every leg, taken in taken_mm {
      taken == rules.taken_mm(deck[..at], lane, leg, sailing.gap_mm)
    }

    if parked.lane_number != lane { continue }
    spec before_mm = taken_mm
    for leg in parked.trip.start..parked.trip.stop + 1 {
      invariant taken_mm.size == before_mm.size and every done, taken in taken_mm {
        taken
          == before_mm[done]
            + if parked.trip.start <= done < leg {
              parked.vehicle.length_mm + sailing.gap_mm
            } else {
              0
            }
      }

      taken_mm[leg] = add_lengths(taken_mm[leg], parked.vehicle.length_mm + sailing.gap_mm)
    }
  }

  taken_mm
}

// Returns none if the vehicle could board.
fn Load.reason_against(self, vehicle: Vehicle, trip: Trip) -> Reason? {
  proved require trip.start <= trip.stop < @sailing.ports.size
  proved require @sailing.has_pickups or trip.start == 0
  claim rules.is_true_reason(@sailing, @deck, vehicle, trip, result)

  var clears_a_lane = false, suits_a_lane = false
  var finds_length = false, finds_room = false, finds_balance = false
  for number, lane in @sailing.lanes {
    invariant suits_a_lane == any seen in @sailing.lanes[..number] { rules.suits(vehicle, seen) }
    invariant finds_balance == any seen in @sailing.lanes[..number] {
      rules.suits(vehicle, seen)
        and not rules.would_tip(@sailing, @deck, vehicle.weight_kg * seen.offset_mm, trip)
    }

    invariant finds_length
      == any seen in 0..number { rules.has_length(@sailing, @deck, vehicle, trip, seen) }
    invariant finds_room
      == any seen in 0..number { rules.has_room(@sailing, @deck, vehicle, trip, seen) }

    if vehicle.height_mm > lane.headroom_mm { continue }
    clears_a_lane = true
    if vehicle.length_mm > lane.length_mm { continue }
    suits_a_lane = true

    has_room = @has_room(vehicle, trip, number)
    is_balanced = not @would_tip(vehicle.moment_in(lane), trip)
    if has_room and is_balanced { return none }
    if has_room { finds_room = true }
    if @has_length(vehicle, trip, number) { finds_length = true }
    if is_balanced { finds_balance = true }
  }

  if not clears_a_lane { return :too_tall }
  if not suits_a_lane { return :too_long }
  if finds_room { return :unbalanced }
  if finds_length { return :blocked }
  if finds_balance { :no_room } else { :no_room_and_unbalanced }
}

fn Load.has_room(self, vehicle: Vehicle, trip: Trip, lane: Size) -> Bool {
  proved require lane < @sailing.lanes.size and rules.suits(vehicle, @sailing.lanes[lane])
  proved require trip.start <= trip.stop < @sailing.ports.size
  proved require @sailing.has_pickups or trip.start == 0
  claim result == rules.has_room(@sailing, @deck, vehicle, trip, lane)

  lineup = @lineups[lane]
  stay = Stay { trip, space_mm: vehicle.length_mm + @sailing.gap_mm }
  proof same_spaces_park_alike(
    lineup.stays + [stay],
    rules.stays_in(@deck, lane, @sailing.gap_mm) + [stay],
    lineup.room_mm,
    lineup.is_drive_through,
  )
  lineup.misfit_with(stay) == 0
}

fn Load.has_length(self, vehicle: Vehicle, trip: Trip, lane: Size) -> Bool {
  proved require lane < @sailing.lanes.size and rules.suits(vehicle, @sailing.lanes[lane])
  proved require trip.start <= trip.stop < @sailing.ports.size
  claim result == rules.has_length(@sailing, @deck, vehicle, trip, lane)

  most_mm = @sailing.lanes[lane].length_mm - vehicle.length_mm
  @taken_mm[lane][trip.start..trip.stop + 1].all(taken => taken <= most_mm)
}

fn Load.would_tip(self, added: Int, trip: Trip) -> Bool {
  proved require trip.start <= trip.stop < @sailing.ports.size
  claim result == rules.would_tip(@sailing, @deck, added, trip)

  @moments[trip.start..trip.stop + 1].any(
    moment => (moment + added).abs() > @sailing.moment_limit_kg_mm
  )
}
