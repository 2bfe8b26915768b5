// Strikes no-shows off a finished plan, and leaves everyone else where they are.
import ./faults { Fault, find_faults }
import ./plan { Ashore, Plan }
import ./reasons { with_reasons }
import ./sailing { Sailing }

pub type RefusedStrike =
  | no_names
  | not_booked(Text)
  | unsafe_plan(List<Fault>)  // The faults of the plan that was given.
  | would_tip(List<Fault>)    // The legs that would be over the limit without the no-shows.

pub RefusedStrike is Shown {
  fn text(self) -> Text {
    match self {
      :no_names => "no vehicle is named"
      :not_booked(id) => "the sailing has no vehicle named {id}"
      :unsafe_plan(faults) => "the plan isn't safe: {in_one_line(faults)}"
      :would_tip(faults) => "the plan wouldn't be safe after the strike: {in_one_line(faults)}"
    }
  }
}

fn in_one_line(faults: [Fault]) -> Text { faults.map(fault => "{fault}").join("; ") }

pub fn strike_off(sailing: Sailing, plan: Plan, names: [Text]) -> Plan fails RefusedStrike {
  if names.is_empty() { fail :no_names }
  if names.first_where(name => sailing.find_vehicle(name) is none) is some(name) {
    fail :not_booked(name)
  }

  faults = find_faults(sailing, plan)
  if not faults.is_empty() { fail :unsafe_plan(faults) }

  struck = Set.of(names)
  draft = Plan {
    aboard: plan.aboard.filter(placed => not struck.has(placed.vehicle)),
    ashore: mark_no_shows(plan.ashore, names),
  }

  // A no-show may have been someone's counterweight.
  new_faults = find_faults(sailing, draft)
  if not new_faults.is_empty() { fail :would_tip(new_faults) }

  // The room and the weight that are gone may have been why others were left.
  with_reasons(sailing, draft) else panic("a safe plan has no unknown name")
}

// Gives each name the reason `no_show`, and adds it at the end if it isn't listed yet.
fn mark_no_shows(ashore: [Ashore], names: [Text]) -> List<Ashore> {
  var marked = copy ashore
  for name in names {
    no_show = Ashore { vehicle: name, reason: :no_show }
    match marked.find_where(left => left.vehicle == name) {
      some(at) => marked[at] = no_show
      none => marked.push(no_show)
    }
  }

  marked
}
