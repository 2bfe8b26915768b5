// When no-shows can be struck off, and how they have to be listed.
part of rules

// Someone is named, all those named are booked, the plan is safe, and the ship doesn't need their
// weight.
pub spec fn can_strike(sailing: Sailing, plan: Plan, names: [Text]) -> Bool {
  names.size > 0
    and (every name in names { sailing.find_vehicle(name) is not none })
    and is_safe(sailing, plan)
    and park_all(sailing, plan.aboard) is some(deck)
    and is_balanced(sailing, deck.filter(parked => not names.has(parked.vehicle.id)))
}

// Those who were ashore keep their places, and only named vehicles follow them. The no-shows are
// just those named, and those who were no-shows before.
pub spec fn marks_no_shows(after: [Ashore], before: [Ashore], names: [Text]) -> Bool {
  after.size >= before.size
    and (every name in names {
      any left in after { left.vehicle == name }
    })
    and every at, left in after {
      if at < before.size {
        left.vehicle == before[at].vehicle
          and (left.reason == :no_show)
            == (names.has(left.vehicle) or before[at].reason == :no_show)
      } else {
        names.has(left.vehicle) and left.reason == :no_show
      }
    }
}
