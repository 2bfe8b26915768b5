// What makes a plan safe. These definitions are only for claims, and share no code with the check
// that's proved against them.
import ./plan { Plan }
import ./sailing { Sailing }

// Each booked vehicle is either aboard once or ashore once, and no stranger is listed as ashore.
pub spec fn accounts_for_everyone(sailing: Sailing, plan: Plan) -> Bool {
  (every vehicle in sailing.vehicles { times_listed(plan, vehicle.id) == 1 })
    and every left in plan.ashore { sailing.find_vehicle(left.vehicle) is not none }
}

pub spec fn times_listed(plan: Plan, id: Str) -> Int {
  plan.aboard.count(placed => placed.vehicle == id) + plan.ashore.count(left => left.vehicle == id)
}
