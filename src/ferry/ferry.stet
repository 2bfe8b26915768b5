// Packs vehicles into a ferry's lanes, so that they fit, can leave at their ports and keep the ship
// balanced.

pub module

import ./faults
import ./lineup
import ./packing
import ./parked { leg_moment, park_all }
import ./plan
import ./reasons
import ./repair
import ./rules
import ./sailing
import ./strike

pub type Trip = sailing.Trip

pub type Name = sailing.Name
pub type Millimeters = sailing.Millimeters
pub type Kilograms = sailing.Kilograms
pub type Offset = sailing.Offset
pub type MomentLimit = sailing.MomentLimit
pub type End = sailing.End
pub type Lane = sailing.Lane
pub type Vehicle = sailing.Vehicle
pub type Description = sailing.Description
pub type Sailing = sailing.Sailing
pub type InvalidSailing = sailing.InvalidSailing
pub type Position = plan.Position
pub type Placement = plan.Placement
pub type Reason = plan.Reason
pub type Ashore = plan.Ashore
pub type Plan = plan.Plan
pub type Packing = packing.Packing
pub type Fault = faults.Fault
pub type RefusedStrike = strike.RefusedStrike
pub type Effort = repair.Effort

pub const default_effort = 10

// Makes a safe plan. The same arguments always give the same one. More effort may get
// more vehicles aboard a large sailing that's very tight.
pub fn pack(sailing: Sailing, effort: Effort = default_effort) -> Plan {
  claim rules.is_safe(sailing, result) and rules.reasons_are_true(sailing, result)
  claim every left in result.ashore { left.reason is not none and left.reason != :no_show }
  claim if rules.is_small(sailing) { rules.is_fair(sailing, result) }
  claim rules.nobody_jumps_the_queue(sailing, result)
  claim terminates

  // To overflow `add_lengths` takes billions of vehicles or lanes, or tens of thousands of the
  // longest vehicles on trips that clash in one lane.
  // The sum is `excess_moment`'s, whose total fits in an i128.
  // The recursion is the exhaustive search's, which goes at most 21 deep.
  claim never panics except [prelude.Slice.sum, lineup.add_lengths, "deep recursion"]

  pack_with_warning(sailing, effort).plan
}

// Makes the same plan as `pack`. It also names the earliest booking that's left ashore though it
// might have been able to sail with the earlier ones aboard, if there is one.
pub fn pack_with_warning(sailing: Sailing, effort: Effort = default_effort) -> Packing {
  claim rules.is_safe(sailing, result.plan) and rules.reasons_are_true(sailing, result.plan)
  claim every left in result.plan.ashore { left.reason is not none and left.reason != :no_show }
  claim rules.is_true_warning(sailing, result.plan, result.gave_up_on)
  claim rules.nobody_jumps_the_queue(sailing, result.plan)

  packed = packing.make_plan(sailing, effort)
  plan = packed.plan

  // These checks are proved to pass. They stay to guard a build whose proofs haven't been run.
  if not find_faults(sailing, plan).is_empty() { panic("the search made an unsafe plan") }
  if plan.ashore.any(left => left.reason is none) { panic("the search left a vehicle that fits") }
  packed
}

// Checks a plan, such as one that was edited by hand. It has no faults if it's safe to sail with.
pub fn find_faults(sailing: Sailing, plan: Plan) -> List<Fault> {
  claim result.is_empty() == rules.is_safe(sailing, plan)

  faults.find_faults(sailing, plan)
}

// Returns the plan with each reason worked out afresh, since an edit can leave one out of date. A
// no-show stays one, and any other vehicle that could board gets none. Returns none if the plan has
// a name that the sailing doesn't.
pub fn with_reasons(sailing: Sailing, plan: Plan) -> Plan? {
  claim (result is not none) == rules.knows_every_name(sailing, plan)
  claim if result is some(explained) {
    rules.differs_only_in_reasons(explained, plan) and rules.reasons_are_true(sailing, explained)
  }

  claim if result is some(explained) { rules.has_same_no_shows(explained, plan) }

  reasons.with_reasons(sailing, plan)
}

// Returns the plan with these vehicles ashore as `no_show`, and the other reasons worked out
// afresh. Nobody else moves or boards. Fails if no name is given or one isn't booked, if the plan
// has faults, or if the list would be over the limit without them.
pub fn strike_off(sailing: Sailing, plan: Plan, names: [Text]) -> Plan fails RefusedStrike {
  claim succeeds == rules.can_strike(sailing, plan, names)
  claim if succeeds {
    rules.is_safe(sailing, result) and rules.reasons_are_true(sailing, result)
  }

  claim if succeeds {
    result.aboard == plan.aboard.filter(placed => not names.has(placed.vehicle))
  }

  claim if succeeds { rules.marks_no_shows(result.ashore, plan.ashore, names) }

  strike.strike_off(sailing, plan, names)
}

// Returns the list moment in kg·mm on the leg to each port, positive to starboard. Returns none if
// the plan places a vehicle or uses a lane that the sailing doesn't have.
pub fn leg_moments(sailing: Sailing, plan: Plan) -> List<i128>? {
  claim (result is none) == (park_all(sailing, plan.aboard) is none)
  claim if park_all(sailing, plan.aboard) is some(deck) {
    result is some(moments)
      and moments.size == sailing.ports.size
      and every leg, moment in moments { moment == rules.moment_on(deck, leg) }
  }

  deck = try park_all(sailing, plan.aboard)
  List.filled_by(sailing.ports.size, leg => leg_moment(deck, leg))
}
