// What the command prints. None of it ends with a line break.
import ferry { Fault, Placement, Plan, Sailing }
import json
import printf
import unicode

// Writes each vehicle on a line of its own, so that it's easy to move by hand.
pub fn plan_json(plan: Plan) -> Text {
  "\{\n  \"aboard\": {json_lines(plan.aboard)},\n  \"ashore\": {json_lines(plan.ashore)}\n}"
}

fn json_lines<T: json.Json>(items: [T]) -> Text {
  if items.is_empty() { return "[]" }
  lines = items.map(item => "    {json.encode(item)}")
  "[\n{lines.join(",\n")}\n  ]"
}

pub fn fault_list(faults: [Fault]) -> Text {
  lines = faults.map(fault => printf.replace_control_chars("- {fault}"))
  "The plan isn't safe:\n{lines.join("\n")}"
}

// The plan must have no faults.
pub fn loading_sheet(sailing: Sailing, plan: Plan) -> Text {
  var sections: List<Text> = [
    "The plan is safe: {plan.aboard.size} aboard and {plan.ashore.size} ashore.\n",
  ]
  sections.append(loading_tables(sailing, plan))
  if not plan.ashore.is_empty() { sections.push(ashore_table(sailing, plan)) }
  sections.push(moment_table(sailing, plan))
  sections.join("\n").trim_end()
}

// Returns a table for each place where someone boards, in route order.
fn loading_tables(sailing: Sailing, plan: Plan) -> List<Text> {
  var boarding = List.filled(sailing.ports.size, List<Placement>())
  for placed in plan.aboard {
    boarding[sailing.starts[booking_of(sailing, placed)]].push(placed)
  }

  var tables = List<Text>()
  for leg, placements in boarding {
    if placements.is_empty() { continue }
    place = if leg == 0 {
      "the first quay"
    } else {
      printf.replace_control_chars(sailing.ports[leg - 1])
    }

    heading = if sailing.has_pickups { "Boarding at {place}\n" } else { "" }
    tables.push(heading + aboard_table(sailing, placements))
  }

  tables
}

fn booking_of(sailing: Sailing, placed: Placement) -> Size {
  sailing.find_vehicle(placed.vehicle) else panic("a safe plan has no unknown vehicle")
}

fn aboard_table(sailing: Sailing, placements: [Placement]) -> Text {
  var rows: List<List<Text>> = [["Load", "Vehicle", "Lane", "From exit (mm)", "Destination"]]
  for turn, placed in placements {
    destination = sailing.vehicles[booking_of(sailing, placed)].destination
    rows.push([
      "{turn + 1}",
      placed.vehicle,
      placed.lane,
      placed.position_mm.with_commas(),
      destination,
    ])
  }

  unicode.format_table(rows, [:right, :left, :left, :right])
}

fn ashore_table(sailing: Sailing, plan: Plan) -> Text {
  explained = ferry.with_reasons(sailing, plan) else panic("a safe plan has no unknown name")
  var rows: List<List<Text>> = [["Ashore", "Reason"]]
  for left in explained.ashore {
    reason =
      left.reason?.explanation else "none: it could still board, but others may have to move along"
    rows.push([left.vehicle, reason])
  }

  unicode.format_table(rows, [])
}

fn moment_table(sailing: Sailing, plan: Plan) -> Text {
  moments = ferry.leg_moments(sailing, plan) else panic("a safe plan has no unknown name")
  var rows: List<List<Text>> = [["Leg to", "List moment (kg·mm)"]]

  // Each moment is within the limit, so it fits in an Int.
  for leg, moment in moments { rows.push([sailing.ports[leg], Int(moment).with_commas()]) }
  rows.push(["(limit)", sailing.moment_limit_kg_mm.with_commas()])
  unicode.format_table(rows, [:left, :right])
}
