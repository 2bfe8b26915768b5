// Finds what's wrong with a plan, whether the search made it or a person did.
import ./parked { Parked, is_known, leg_moment, park_all }
import ./plan { Plan }
import ./rules
import ./sailing { Millimeters, Name, Sailing }

pub type Fault =
  | unknown_vehicle(Text)
  | unknown_lane(Text)
  | not_listed(Text)
  | listed_again(Text)
  | too_tall(vehicle: Text, lane: Text)
  | overhangs(vehicle: Text, lane: Text)
  | too_close(vehicle: Text, other: Text)
  | stuck(vehicle: Text, behind: Text)
  | loaded_late(vehicle: Text, after: Text)
  | cut_off(vehicle: Text, by: Text, port: Text)
  | over_limit(port: Text, moment_kg_mm: i128)

pub Fault is Shown {
  fn text(self) -> Text {
    match self {
      :unknown_vehicle(id) => "the sailing has no vehicle named {id}"
      :unknown_lane(id) => "the sailing has no lane named {id}"
      :not_listed(id) => "{id} is neither aboard nor ashore"
      :listed_again(id) => "{id} is listed more than once"
      :too_tall(vehicle, lane) => "{vehicle} is too tall for lane {lane}"
      :overhangs(vehicle, lane) => "{vehicle} sticks out past the end of lane {lane}"
      :too_close(vehicle, other) => "{vehicle} is too close to {other}"
      :stuck(vehicle, behind) => "{vehicle} is stuck behind {behind}, which stays for a later port"
      :loaded_late(vehicle, after) =>
        "{vehicle} has to be loaded before {after}, which is in its way"
      :cut_off(vehicle, other, port) =>
        "{vehicle} can't reach its position at {port}, since {other} is in its way"
      :over_limit(port, moment_kg_mm) => {
        side = if moment_kg_mm < 0 { "port" } else { "starboard" }
        "on the leg to {port}, the list moment is over the limit, at {moment_kg_mm.abs()} kg·mm to {side}"
      }
    }
  }
}

// Returns no faults if the plan is safe. If a vehicle aboard or its lane is unknown, the deck can't
// be measured, so only the names are checked.
pub fn find_faults(sailing: Sailing, plan: Plan) -> List<Fault> {
  claim result.is_empty() == rules.is_safe(sailing, plan)

  name_faults = unknown_names(sailing, plan) + miscounted(sailing, plan)
  deck = park_all(sailing, plan.aboard) else return name_faults
  name_faults
    + too_tall_or_overhanging(deck)
    + too_close(deck, sailing.gap_mm)
    + stuck(deck)
    + no_way_in(deck)
    + over_limit(sailing, deck)
}

fn unknown_names(sailing: Sailing, plan: Plan) -> List<Fault> {
  claim result.is_empty()
    == ((every placed in plan.aboard { is_known(sailing, placed) })
      and every left in plan.ashore { sailing.find_vehicle(left.vehicle) is not none })

  var faults = List<Fault>()
  for placed in plan.aboard {
    if sailing.find_vehicle(placed.vehicle) is none {
      faults.push(:unknown_vehicle(placed.vehicle))
    }

    if sailing.find_lane(placed.lane) is none { faults.push(:unknown_lane(placed.lane)) }
  }

  for left in plan.ashore {
    if sailing.find_vehicle(left.vehicle) is none { faults.push(:unknown_vehicle(left.vehicle)) }
  }

  faults
}

fn miscounted(sailing: Sailing, plan: Plan) -> List<Fault> {
  claim result.is_empty()
    == every vehicle in sailing.vehicles { rules.times_listed(plan, vehicle.id) == 1 }

  aboard = count_names(plan.aboard.map(placed => placed.vehicle))
  ashore = count_names(plan.ashore.map(left => left.vehicle))
  var faults = List<Fault>()
  for at, vehicle in sailing.vehicles {
    invariant faults.is_empty()
      == every done in sailing.vehicles[..at] { rules.times_listed(plan, done.id) == 1 }

    count = (aboard.get(vehicle.id) else 0) + (ashore.get(vehicle.id) else 0)
    prove count == rules.times_listed(plan, vehicle.id)
    if count == 0 { faults.push(:not_listed(vehicle.id)) }
    if count > 1 { faults.push(:listed_again(vehicle.id)) }
  }

  faults
}

fn count_names(names: [Name]) -> Map<Text, Int> {
  claim every name: Name { (result.get(name) else 0) == names.count_of(name) }

  var counts = Map<Text, Int>()
  for at, name in names {
    invariant every other: Name { (counts.get(other) else 0) == names[..at].count_of(other) }

    counts.increment(name)
  }

  counts
}

fn too_tall_or_overhanging(deck: [Parked]) -> List<Fault> {
  claim result.is_empty() == rules.everyone_fits(deck)

  var faults = List<Fault>()
  for parked in deck {
    if parked.vehicle.height_mm > parked.lane.headroom_mm {
      faults.push(:too_tall(parked.vehicle.id, parked.lane.id))
    }

    if parked.far_end_mm() > parked.lane.length_mm {
      faults.push(:overhangs(parked.vehicle.id, parked.lane.id))
    }
  }

  faults
}

// This and the next two name one other vehicle at most, so that a heap of vehicles in one spot
// doesn't give a fault for each pair.
fn too_close(deck: [Parked], gap_mm: Millimeters) -> List<Fault> {
  claim result.is_empty() == rules.bumpers_are_apart(deck, gap_mm)

  var faults = List<Fault>()
  for at, parked in deck {
    if deck[..at].first_where(other => parked.is_within(gap_mm, other)) is some(other) {
      faults.push(:too_close(parked.vehicle.id, other.vehicle.id))
    }
  }

  faults
}

fn stuck(deck: [Parked]) -> List<Fault> {
  claim result.is_empty() == rules.nobody_is_stuck(deck)

  var faults = List<Fault>()
  for parked in deck {
    if deck.first_where(other => other.blocks_exit_of(parked)) is some(other) {
      faults.push(:stuck(parked.vehicle.id, other.vehicle.id))
    }
  }

  faults
}

fn no_way_in(deck: [Parked]) -> List<Fault> {
  claim result.is_empty() == rules.can_be_loaded(deck)

  var faults = List<Fault>()
  for at, parked in deck {
    invariant faults.is_empty() == every done in 0..at { rules.has_a_way_in(deck, done) }

    other = deck[in_the_way(deck, at) else continue]
    faults.push(match parked.vehicle.origin {
      some(port) => :cut_off(parked.vehicle.id, other.vehicle.id, port)
      none => :loaded_late(parked.vehicle.id, other.vehicle.id)
    })
  }

  faults
}

// Finds a vehicle that's already parked between this one's entry and its position. One that boarded
// at an earlier place may be anywhere in the list.
fn in_the_way(deck: [Parked], at: Size) -> Size? {
  proved require at < deck.size
  claim (result is none) == rules.has_a_way_in(deck, at)
  claim if result is some(other_at) { other_at < deck.size }

  parked = deck[at]
  for other_at, other in deck {
    if (other.trip.start, other_at) < (parked.trip.start, at) and other.blocks_entry_of(parked) {
      return other_at
    }
  }

  none
}

fn over_limit(sailing: Sailing, deck: [Parked]) -> List<Fault> {
  claim result.is_empty() == rules.is_balanced(sailing, deck)

  var faults = List<Fault>()
  for leg, port in sailing.ports {
    moment = leg_moment(deck, leg)
    if moment.abs() > sailing.moment_limit_kg_mm { faults.push(:over_limit(port, moment)) }
  }

  faults
}
