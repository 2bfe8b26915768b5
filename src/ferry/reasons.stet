// Says why a vehicle can't join the ones that a plan puts aboard.
import ./parked { Parked, leg_moment, park_all }
import ./plan { Ashore, Plan, Reason }
import ./rules
import ./sailing { Millimeters, Sailing, Vehicle }

// Returns the plan with its reasons worked out afresh, or none if it has an unknown name.
pub fn with_reasons(sailing: Sailing, plan: Plan) -> Plan? {
  claim (result is not none) == rules.knows_every_name(sailing, plan)
  claim if result is some(explained) {
    rules.differs_only_in_reasons(explained, plan) and rules.reasons_are_true(sailing, explained)
  }

  deck = try park_all(sailing, plan.aboard)
  load = Load {
    sailing,
    deck,
    taken_mm: List.filled_by(sailing.lanes.size, lane => taken_in(deck, lane, sailing.gap_mm)),
    moments: List.filled_by(sailing.ports.size, leg => leg_moment(deck, leg)),
  }

  var ashore = List<Ashore>()
  for at, left in plan.ashore {
    invariant ashore.size == at
      and every i, done in ashore { done.vehicle == plan.ashore[i].vehicle }
    invariant every done in ashore { rules.is_explained(sailing, deck, done) }

    number = try sailing.find_vehicle(left.vehicle)
    reason = load.reason_against(sailing.vehicles[number], sailing.stops[number])
    ashore.push(Ashore { vehicle: left.vehicle, reason })
  }

  Plan { aboard: plan.aboard, ashore }
}

// The totals of what's aboard, which are worked out once for all the vehicles ashore.
type Load { sailing: read Sailing, deck: [Parked], taken_mm: List<Int>, moments: List<i128> }
  claim @taken_mm.size == @sailing.lanes.size and @moments.size == @sailing.ports.size
  claim every lane, taken in @taken_mm { taken == rules.taken_mm(@deck, lane, @sailing.gap_mm) }
  claim every leg, moment in @moments { moment == rules.moment_on(@deck, leg) }
  claim every moment in @moments { -(1 << 120) <= moment <= 1 << 120 }

// Returns how much of a lane is taken, with a gap after each vehicle.
fn taken_in(deck: [Parked], lane_number: Size, gap_mm: Millimeters) -> Int {
  claim result == rules.taken_mm(deck, lane_number, gap_mm)

  deck.sum(parked => if parked.lane_number == lane_number {
    parked.vehicle.length_mm + gap_mm
  } else {
    0
  })
}

// Returns none if the vehicle could board.
fn Load.reason_against(self, vehicle: Vehicle, stop: Size) -> Reason? {
  proved require stop < @sailing.ports.size
  claim rules.is_true_reason(@sailing, @deck, vehicle, stop, result)

  var clears_a_lane = false, suits_a_lane = false, finds_room = false, finds_balance = false
  for number, lane in @sailing.lanes {
    invariant finds_room
      == any at, seen in @sailing.lanes[..number] { rules.has_room(vehicle, seen, @taken_mm[at]) }

    if vehicle.height_mm > lane.headroom_mm { continue }
    clears_a_lane = true
    if vehicle.length_mm > lane.length_mm { continue }
    suits_a_lane = true

    has_room = @taken_mm[number] <= lane.length_mm - vehicle.length_mm
    is_balanced = not @would_tip(vehicle.moment_in(lane), stop)
    if has_room and is_balanced { return none }
    if has_room { finds_room = true }
    if is_balanced { finds_balance = true }
  }

  if not clears_a_lane { return :too_tall }
  if not suits_a_lane { return :too_long }
  if finds_room { return :unbalanced }
  if finds_balance { :no_room } else { :no_room_and_unbalanced }
}

fn Load.would_tip(self, added: Int, stop: Size) -> Bool {
  proved require stop < @sailing.ports.size
  claim result == rules.would_tip(@sailing, @deck, added, stop)

  @moments[..stop + 1].any(moment => (moment + added).abs() > @sailing.moment_limit_kg_mm)
}
