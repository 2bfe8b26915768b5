// Finds what's wrong with a plan, whether the search made it or a person did.
import ./parked { Parked, is_known, park_all }
import ./plan { Plan }
import ./rules
import ./sailing { Name, Sailing }

pub type Fault = unknown_vehicle(Text) | unknown_lane(Text) | not_listed(Text) | listed_again(Text)

// Returns no faults if the plan lists each of the sailing's vehicles once, and only its own lanes.
pub fn find_faults(sailing: Sailing, plan: Plan) -> List<Fault> {
  claim result.is_empty()
    == (park_all(sailing, plan.aboard) is not none and rules.accounts_for_everyone(sailing, plan))

  unknown_names(sailing, plan) + miscounted(sailing, plan)
}

fn unknown_names(sailing: Sailing, plan: Plan) -> List<Fault> {
  claim result.is_empty()
    == ((every placed in plan.aboard { is_known(sailing, placed) })
      and every left in plan.ashore { sailing.find_vehicle(left.vehicle) is not none })

  var faults = List<Fault>()
  for placed in plan.aboard {
    if sailing.find_vehicle(placed.vehicle) is none {
      faults.push(:unknown_vehicle(placed.vehicle))
    }

    if sailing.find_lane(placed.lane) is none { faults.push(:unknown_lane(placed.lane)) }
  }

  for left in plan.ashore {
    if sailing.find_vehicle(left.vehicle) is none { faults.push(:unknown_vehicle(left.vehicle)) }
  }

  faults
}

fn miscounted(sailing: Sailing, plan: Plan) -> List<Fault> {
  claim result.is_empty()
    == every vehicle in sailing.vehicles { rules.times_listed(plan, vehicle.id) == 1 }

  aboard = count_names(plan.aboard.map(placed => placed.vehicle))
  ashore = count_names(plan.ashore.map(left => left.vehicle))
  var faults = List<Fault>()
  for at, vehicle in sailing.vehicles {
    invariant faults.is_empty()
      == every done in sailing.vehicles[..at] { rules.times_listed(plan, done.id) == 1 }

    count = (aboard.get(vehicle.id) else 0) + (ashore.get(vehicle.id) else 0)
    prove count == rules.times_listed(plan, vehicle.id)
    if count == 0 { faults.push(:not_listed(vehicle.id)) }
    if count > 1 { faults.push(:listed_again(vehicle.id)) }
  }

  faults
}

fn count_names(names: [Name]) -> Map<Text, Int> {
  claim every name: Name { (result.get(name) else 0) == names.count_of(name) }

  var counts = Map<Text, Int>()
  for at, name in names {
    invariant every other: Name { (counts.get(other) else 0) == names[..at].count_of(other) }

    counts.increment(name)
  }

  counts
}
