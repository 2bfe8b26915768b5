// Strikes no-shows off a finished plan, and leaves everyone else where they are.
part proofs/strike

import ./faults { Fault, find_faults }
import ./parked { Parked, park_all, stands_for }
import ./plan { Ashore, Placement, Plan }
import ./reasons { with_reasons }
import ./rules
import ./sailing { Sailing }

pub type RefusedStrike =
  | no_names
  | not_booked(Text)
  | unsafe_plan(List<Fault>)  // The faults of the plan that was given.
  | would_tip(List<Fault>)    // The legs that would be over the limit without the no-shows.

pub RefusedStrike is Shown {
  fn text(self) -> Text {
    match self {
      :no_names => "no vehicle is named"
      :not_booked(id) => "the sailing has no vehicle named {id}"
      :unsafe_plan(faults) => "the plan isn't safe: {in_one_line(faults)}"
      :would_tip(faults) => "the plan wouldn't be safe after the strike: {in_one_line(faults)}"
    }
  }
}

fn in_one_line(faults: [Fault]) -> Text { faults.map(fault => "{fault}").join("; ") }

pub fn strike_off(sailing: Sailing, plan: Plan, names: [Text]) -> Plan fails RefusedStrike {
  claim succeeds == rules.can_strike(sailing, plan, names)
  claim if succeeds {
    rules.is_safe(sailing, result) and rules.reasons_are_true(sailing, result)
  }

  claim if succeeds {
    result.aboard == plan.aboard.filter(placed => not names.has(placed.vehicle))
  }

  claim if succeeds { rules.marks_no_shows(result.ashore, plan.ashore, names) }

  if names.is_empty() { fail :no_names }
  if names.first_where(name => sailing.find_vehicle(name) is none) is some(name) {
    fail :not_booked(name)
  }

  faults = find_faults(sailing, plan)
  if not faults.is_empty() { fail :unsafe_plan(faults) }

  struck = Set.of(names)
  draft = Plan {
    aboard: plan.aboard.filter(placed => not struck.has(placed.vehicle)),
    ashore: mark_no_shows(plan.ashore, names),
  }

  // A no-show may have been someone's counterweight.
  proof only_balance_is_at_risk(sailing, plan, draft, names)
  new_faults = find_faults(sailing, draft)
  if not new_faults.is_empty() { fail :would_tip(new_faults) }

  // The room and the weight that are gone may have been why others were left.
  with_reasons(sailing, draft) else panic("a safe plan has no unknown name")
}

// Gives each name the reason `no_show`, and adds it at the end if it isn't listed yet.
fn mark_no_shows(ashore: [Ashore], names: [Text]) -> List<Ashore> {
  proved require every left in ashore { ashore.count(other => other.vehicle == left.vehicle) == 1 }
  claim rules.marks_no_shows(result, ashore, names)
  claim every id: Text {
    result.count(left => left.vehicle == id)
      == if names.has(id) { 1 } else { ashore.count(left => left.vehicle == id) }
  }

  var marked = copy ashore
  for done, name in names {
    invariant rules.marks_no_shows(marked, ashore, names[..done])
    invariant every id: Text {
      marked.count(left => left.vehicle == id)
        == if names[..done].has(id) { 1 } else { ashore.count(left => left.vehicle == id) }
    }

    no_show = Ashore { vehicle: name, reason: :no_show }
    match marked.find_where(left => left.vehicle == name) {
      some(at) => marked[at] = no_show
      none => marked.push(no_show)
    }
  }

  marked
}
