// These tests run the real main on a simulated machine.
import ferry/samples { car, describe, pickup, plan_of, several, stern_lane, van }
import server/scenarios { CommandResult, run_command, write_file }

const readme: [u8] = embed "../README.md"
const small: [u8] = embed "../examples/small.json"
const islands: [u8] = embed "../examples/islands.json"
const hand_plan: [u8] = embed "../test/hand-plan.json"

fn with_tool(scene: fn()) {
  scenarios.run(main, autostart: false, () => {
    write_file("islands.json", islands)
    write_file("plan.json", hand_plan)
    scene()
  })
}

fn refusal(message: Str) -> CommandResult {
  CommandResult { exit_code: 2, stderr: "lanepack: {message}\n" }
}

// Runs the command on the example, with one piece of its text replaced.
fn run_edited(before: Str, after: Str) -> CommandResult {
  write_file("edited.json", islands.replace(before, after))
  run_command("pack edited.json")
}

// Checks the hand-made plan, with one piece of its text replaced.
fn check_edited(before: Str, after: Str) -> CommandResult {
  write_file("edited.json", hand_plan.replace(before, after))
  run_command("check islands.json edited.json")
}

fn unsafe_plan(faults: [Str]) -> CommandResult {
  lines = faults.map(fault => "- {fault}\n").join("")
  CommandResult { exit_code: 1, stdout: "The plan isn't safe:\n{lines}" }
}

fn readme_shows(text: Str) -> Bool {
  lines = text.lines().map(line => "    {line}".trim_end() + "\n")
  readme.contains("\n\n{lines.join("")}\n")
}

test "the README shows its first example's real sailing, plan and sheet" with scenarios {
  with_tool(() => {
    write_file("small.json", small)
    plan = run_command("pack small.json").stdout
    write_file("packed.json", plan)
    expect readme_shows(small.utf8_lossy()) and readme_shows(plan)
    expect readme_shows(run_command("check small.json packed.json").stdout)
  })
}

test "what pack prints passes the check" with scenarios {
  with_tool(() => {
    packed = run_command("pack islands.json")
    expect packed.exit_code == 0 and packed.stderr == ""
    write_file("packed.json", packed.stdout)
    expect run_command("check islands.json packed.json").stdout.starts_with("The plan is safe")
  })
}

test "the effort can be set, and makes no difference to a small sailing" with scenarios {
  with_tool(() => {
    expect run_command("pack islands.json --effort 0") == run_command("pack islands.json")
    expect run_command("pack islands.json --effort -1").exit_code == 2
  })
}

test "a safe plan is printed as a loading sheet, with up-to-date reasons" with scenarios {
  sheet = """
    The plan is safe: 3 aboard and 6 ashore.

    Load  Vehicle      Lane       From exit (mm)  Destination
       1  coach        port                7,000  Tiree
       2  milk-tanker  starboard               0  Tiree
       3  ambulance    port                    0  Mull

    Ashore        Reason
    crane         it's too tall for every lane
    gravel-truck  wherever there's room, it would put the list over the limit
    red-car       none: it could still board, but others may have to move along
    blue-car      none: it could still board, but others may have to move along
    post-van      none: it could still board, but others may have to move along
    camper        none: it could still board, but others may have to move along

    Leg to   List moment (kg·mm)
    Mull              -7,500,000
    Coll               6,000,000
    Tiree              6,000,000
    (limit)           15,000,000
    """
  with_tool(() => {
    expect run_command("check islands.json plan.json") == CommandResult { stdout: "{sheet}\n" }
  })
}

test "a no-show that's typed into a plan is kept on the sheet" with scenarios {
  with_tool(() => {
    checked = check_edited("no_room", "no_show")
    expect checked.exit_code == 0 and checked.stdout.contains("red-car       it didn't turn up\n")
  })
}

test "each fault in an edited plan is explained" with scenarios {
  with_tool(() => {
    expect check_edited("7000", "6999") == unsafe_plan(["ambulance is too close to coach"])
    expect check_edited("7000", "10001")
      == unsafe_plan(["coach sticks out past the end of lane port"])
    expect check_edited(`"starboard"`, `"upper"`)
      == unsafe_plan(["the sailing has no lane named upper"])
    expect check_edited("crane", "camper")
      == unsafe_plan(["crane is neither aboard nor ashore", "camper is listed more than once"])
    expect check_edited(`"port", "position_mm": 0`, `"starboard", "position_mm": 11000`)
      == unsafe_plan([
        "ambulance is stuck behind milk-tanker, which stays for a later port",
        "ambulance has to be loaded before milk-tanker, which is in its way",
        "on the leg to Mull, the list moment is over the limit, at 19500000 kg·mm to starboard",
      ])
    expect check_edited(`"port", "position_mm": 0`, `"center", "position_mm": 0`)
      == unsafe_plan(["ambulance is too tall for lane center"])
  })
}

test "a name can't send control characters to the terminal" with scenarios {
  with_tool(() => {
    expect check_edited("crane", `\u001b[2J\n`) == unsafe_plan([
      "the sailing has no vehicle named \u{fffd}[2J\u{fffd}",
      "crane is neither aboard nor ashore",
    ])
  })
}

test "a plan that can't be read is refused" with scenarios {
  with_tool(() => {
    expect check_edited("7000", "-1")
      == refusal(`edited.json: "aboard[0].position_mm": must be 0 to 2147483647`)
  })
}

test "a sailing that can't be used is refused, with the place and the reason" with scenarios {
  with_tool(() => {
    expect run_command("pack missing.json") == refusal("missing.json: no such file or folder")
    expect run_edited("6500", "0")
      == refusal(`edited.json: "vehicles[0].length_mm": must be 1 to 2147483647`)
    expect run_edited("gap_mm", "gap") == refusal(
      "edited.json: line 4: the name at column 3 isn't allowed here. Did you mean gap_mm?"
    )
    expect run_edited(`"coach"`, `"crane"`) == refusal("edited.json: two vehicles are named crane")
  })
}

// The tests below encode their files, so they wouldn't notice if a field were renamed.
test "every field is read by its name from files that are written by hand" with scenarios {
  sailing = """
    \{
      "ports": ["Mull", "Coll"], "moment_limit_kg_mm": 0, "gap_mm": 100,
      "lanes": [
        \{"id": "A", "length_mm": 8100, "headroom_mm": 2000, "offset_mm": 0,
         "exit": "stern", "entry": "bow"}
      ],
      "vehicles": [
        \{"id": "a", "length_mm": 4000, "height_mm": 1500, "weight_kg": 1000,
         "destination": "Coll"},
        \{"id": "b", "length_mm": 4000, "height_mm": 1500, "weight_kg": 1000,
         "origin": "Mull", "destination": "Coll"}
      ]
    }
    """
  plan = """
    \{
      "aboard": [\{"vehicle": "a", "lane": "A", "position_mm": 250}],
      "ashore": [\{"vehicle": "b", "reason": "no_room"}]
    }
    """
  with_tool(() => {
    write_file("sailing.json", sailing)
    write_file("edited.json", plan)
    expect run_command("pack sailing.json") == printed(plan_of([("a", "A", 0), ("b", "A", 4100)]))
    expect run_command("no-show sailing.json edited.json b")
      == printed(plan_of([("a", "A", 250)], [("b", :no_show)]))
  })
}

// Writes sailing.json. Unless it's given a limit, it allows no list at all.
fn write_sailing(lanes: [ferry.Lane], vehicles: [ferry.Vehicle], limit: Int = 0) {
  write_file("sailing.json", json.encode(describe(lanes, vehicles, limit)))
}

// Replaces a piece of text in a file that a test has written.
fn edit_file(name: Str, before: Str, after: Str) {
  contents = scenarios.read_file(name) else panic("it was just written")
  write_file(name, contents.replace(before, after))
}

// Checks a plan for sailing.json.
fn run_check(plan: Plan) -> CommandResult {
  write_file("edited.json", json.encode(plan))
  run_command("check sailing.json edited.json")
}

test "a booking whose origin can't be used is refused by name" with scenarios {
  command = each("pack sailing.json", "check sailing.json plan.json")
  with_tool(() => {
    for (origin, destination, problem) in [
      ("Oban", "Tiree", "isn't one of the ports"),
      ("Coll", "Coll", "doesn't come before its destination, Coll"),
      ("Tiree", "Mull", "doesn't come before its destination, Mull"),
    ] {
      write_sailing([stern_lane("A", 4000)], [pickup("van", origin, destination)])
      expect run_command(command)
        == refusal("sailing.json: van boards at {origin}, which {problem}")
    }
  })
}

test "a vehicle that can't reach its position at a later port is named, with the port"
    with scenarios {
  with_tool(() => {
    cars = [car("a", "Mull"), car("b", "Tiree"), pickup("c", "Mull", "Tiree")]
    write_sailing([stern_lane("A", 13_000, entry: :bow)], cars)
    expect run_check(plan_of([("a", "A", 0), ("b", "A", 4500), ("c", "A", 0)]))
      == unsafe_plan(["c can't reach its position at Mull, since b is in its way"])
  })
}

test "each boarding place has its own table, in route order however the plan is listed"
    with scenarios {
  sheet = """
    The plan is safe: 4 aboard and 0 ashore.

    Boarding at the first quay
    Load  Vehicle  Lane  From exit (mm)  Destination
       1  a        A              9,000  Tiree

    Boarding at Mull
    Load  Vehicle  Lane  From exit (mm)  Destination
       1  d        A              4,500  Coll
       2  b        A                  0  Coll

    Boarding at Coll
    Load  Vehicle  Lane  From exit (mm)  Destination
       1  c        A                  0  Tiree

    Leg to   List moment (kg·mm)
    Mull                       0
    Coll                       0
    Tiree                      0
    (limit)            3,000,000
    """
  with_tool(() => {
    cars = [
      car("a", "Tiree"),
      pickup("b", "Mull", "Coll"),
      pickup("c", "Coll", "Tiree"),
      pickup("d", "Mull", "Coll"),
    ]
    write_sailing([stern_lane("A", 13_000, entry: :stern)], cars, 3_000_000)
    expect run_check(plan_of([("c", "A", 0), ("d", "A", 4500), ("a", "A", 9000), ("b", "A", 0)]))
      == CommandResult { stdout: "{sheet}\n" }
  })
}

fn headings(checked: CommandResult) -> List<Text> {
  checked.stdout.lines().filter(line => line.starts_with("Boarding")).map(line => copy line)
}

test "a place where nobody boards has no table, and an origin ashore still gives headings"
    with scenarios {
  with_tool(() => {
    write_sailing([stern_lane("A", 4000)], [car("a", "Mull"), pickup("b", "Mull", "Tiree")])
    expect headings(run_check(plan_of([("a", "A", 0)], [("b", none)])))
      == ["Boarding at the first quay"]
    expect headings(run_check(plan_of([("b", "A", 0)], [("a", none)]))) == ["Boarding at Mull"]
  })
}

test "a port's name can't send control characters to the terminal in a heading" with scenarios {
  with_tool(() => {
    write_sailing([stern_lane("A", 4000)], [pickup("b", "Mull", "Tiree")])
    edit_file("sailing.json", "Mull", `\u001b[2J\n`)
    expect headings(run_check(plan_of([("b", "A", 0)]))) == ["Boarding at \u{fffd}[2J\u{fffd}"]
  })
}

test "the sheet says when a vehicle is blocked" with scenarios {
  with_tool(() => {
    cars = [car("a", "Coll"), pickup("b", "Mull", "Tiree")]
    write_sailing([stern_lane("A", 20_000, entry: :stern)], cars)
    expect run_check(plan_of([("a", "A", 0)], [("b", none)])).stdout
      .contains("b       there's length free, but it would block or be blocked\n")
  })
}

test "a route with pickups is packed, and its sheet has a table for each place with a load"
    with scenarios {
  sheet = """
    The plan is safe: 2 aboard and 1 ashore.

    Boarding at the first quay
    Load  Vehicle  Lane  From exit (mm)  Destination
       1  a        A                  0  Mull

    Boarding at Mull
    Load  Vehicle  Lane  From exit (mm)  Destination
       1  b        A                  0  Tiree

    Ashore  Reason
    c       the lanes that it fits are too full
    """
  with_tool(() => {
    cars = [car("a", "Mull"), pickup("b", "Mull", "Tiree"), pickup("c", "Coll", "Tiree")]
    write_sailing([stern_lane("A", 4000)], cars)
    write_file("packed.json", run_command("pack sailing.json").stdout)
    expect run_command("check sailing.json packed.json").stdout.starts_with(sheet)
  })
}

// Packs c at 9,000, b at 4,500 and a at 0 into packed.json, with d ashore as too tall.
fn pack_four_cars() {
  tall = ferry.Vehicle { ..car("d", "Mull"), height_mm: 2500 }
  cars = [car("a", "Mull"), car("b", "Coll"), car("c", "Tiree"), tall]
  write_sailing([stern_lane("A", 13_000)], cars)
  write_file("packed.json", run_command("pack sailing.json").stdout)
}

fn printed(plan: Plan) -> CommandResult { CommandResult { stdout: "{report.plan_json(plan)}\n" } }

test "no-show prints the new plan, and changes neither file" with scenarios {
  with_tool(() => {
    pack_four_cars()
    before = (scenarios.read_file("sailing.json"), scenarios.read_file("packed.json"))
    expect run_command("no-show sailing.json packed.json b")
      == printed(plan_of([("c", "A", 9000), ("a", "A", 0)], [("d", :too_tall), ("b", :no_show)]))
    expect run_command("no-show sailing.json packed.json a c a")
      == printed(plan_of([("b", "A", 4500)], [("d", :too_tall), ("a", :no_show), ("c", :no_show)]))
    expect (scenarios.read_file("sailing.json"), scenarios.read_file("packed.json")) == before
  })
}

test "a no-show stays one through the check and a later strike" with scenarios {
  sheet = """
    The plan is safe: 2 aboard and 2 ashore.

    Load  Vehicle  Lane  From exit (mm)  Destination
       1  c        A              9,000  Tiree
       2  a        A                  0  Mull

    Ashore  Reason
    d       it's too tall for every lane
    b       it didn't turn up
    """
  with_tool(() => {
    pack_four_cars()
    write_file("struck.json", run_command("no-show sailing.json packed.json b").stdout)
    checked = run_command("check sailing.json struck.json")
    expect checked.exit_code == 0 and checked.stdout.starts_with(sheet)
    expect run_command("no-show sailing.json struck.json d b")
      == printed(plan_of([("c", "A", 9000), ("a", "A", 0)], [("d", :no_show), ("b", :no_show)]))
  })
}

test "a port loses its table when its only pickup is struck off" with scenarios {
  with_tool(() => {
    long = ferry.Vehicle { ..pickup("c", "Coll", "Tiree"), length_mm: 5000 }
    write_sailing([stern_lane("A", 9500)], [car("a", "Tiree"), pickup("b", "Mull", "Coll"), long])
    write_file(
      "packed.json",
      printed(plan_of([("a", "A", 5500), ("b", "A", 0), ("c", "A", 0)])).stdout,
    )
    struck = run_command("no-show sailing.json packed.json c")
    expect struck == printed(plan_of([("a", "A", 5500), ("b", "A", 0)], [("c", :no_show)]))
    write_file("struck.json", struck.stdout)
    expect headings(run_command("check sailing.json struck.json"))
      == ["Boarding at the first quay", "Boarding at Mull"]
  })
}

test "no-show needs files that it can use, and names that are booked" with scenarios {
  with_tool(() => {
    pack_four_cars()
    expect run_command("no-show sailing.json packed.json b z")
      == refusal("the sailing has no vehicle named z")
    expect run_command("no-show sailing.json packed.json")
      == refusal("too few arguments for SAILING PLAN VEHICLE...: expected at least 3 (see --help)")
    expect run_command("no-show sailing.json missing.json b")
      == refusal("missing.json: no such file or folder")
  })
}

fn refused_strike(message: Str) -> CommandResult {
  CommandResult { ..refusal(message), exit_code: 1 }
}

test "no-show refuses a plan with faults, and says what they are" with scenarios {
  with_tool(() => {
    pack_four_cars()
    edit_file("packed.json", "4500", "4499")
    expect run_command("no-show sailing.json packed.json c")
      == refused_strike("the plan isn't safe: a is too close to b")
    edit_file("packed.json", `"d"`, `"\u001b[2J\n"`)
    expect run_command("no-show sailing.json packed.json c") == refused_strike(
      `the plan isn't safe: the sailing has no vehicle named \x1b[2J\x0a; `
        + "d is neither aboard nor ashore; a is too close to b"
    )
  })
}

test "no-show refuses to leave the ship over its limit, and names each leg" with scenarios {
  legs = [("Mull", 40_500_000), ("Coll", 54_000_000), ("Tiree", 54_000_000)].map(
    ((
      port,
      moment,
    )) => "on the leg to {port}, the list moment is over the limit, at {moment} kg·mm to starboard"
  )
  with_tool(() => {
    expect run_command("no-show islands.json plan.json coach")
      == refused_strike("the plan wouldn't be safe after the strike: {legs.join("; ")}")
  })
}

fn cars_to_coll(count: Int) -> List<ferry.Vehicle> { several(count, car("c", "Coll")) }

fn both_sides() -> List<ferry.Lane> {
  [stern_lane("P", 100_000, -1000), stern_lane("S", 100_000, 1000)]
}

// The plan must have been printed with exit code 0.
fn ashore_in(packed: CommandResult) -> List<ferry.Ashore> {
  expect packed.exit_code == 0
  json.decode_strict<Plan>(packed.stdout).ashore
}

fn left_as(reason: ferry.Reason, vehicles: [ferry.Vehicle]) -> List<ferry.Ashore> {
  vehicles.map(vehicle => ferry.Ashore { vehicle: vehicle.id, reason })
}

fn warning(name: Str) -> Text {
  "lanepack: {name} is left ashore, but might have been able to sail; try a larger --effort\n"
}

test "pack names the first booking that it gave up on" with scenarios {
  with_tool(() => {
    write_sailing(both_sides(), cars_to_coll(14))
    packed = run_command("pack sailing.json")
    expect ashore_in(packed) == [] and packed.stderr == ""

    hurried = run_command("pack sailing.json --effort 0")
    expect ashore_in(hurried) == left_as(:unbalanced, cars_to_coll(14))
    expect hurried.stderr == warning("c1")
  })
}

test "the warning is one line, whatever the booking is named" with scenarios {
  with_tool(() => {
    write_sailing(both_sides(), [car("red\n\u{1b}[2J car", "Coll")] + cars_to_coll(13))
    expect run_command("pack sailing.json --effort 0").stderr == warning(`red\x0a\x1b[2J car`)
  })
}

test "pack gives no warning for those who are too tall, or whom the deck has no length for"
    with scenarios {
  with_tool(() => {
    crane = ferry.Vehicle { ..car("crane", "Coll"), height_mm: 5000 }
    write_sailing([stern_lane("A", 13_000)], [crane] + cars_to_coll(21))
    packed = run_command("pack sailing.json")
    expect ashore_in(packed)
      == left_as(:too_tall, [crane]) + left_as(:no_room, cars_to_coll(21)[3..])
    expect packed.stderr == ""
  })
}

test "pack gives no warning on a small sailing" with scenarios {
  with_tool(() => {
    write_sailing(both_sides(), cars_to_coll(3))
    packed = run_command("pack sailing.json")
    expect ashore_in(packed) == left_as(:unbalanced, [car("c3", "Coll")]) and packed.stderr == ""
  })
}

test "pack gives no warning for one whom the high lanes have no length for" with scenarios {
  with_tool(() => {
    high = ferry.Lane { ..stern_lane("high", 14_500), headroom_mm: 4500 }
    vans = several(3, ferry.Vehicle { ..van("v", "Coll"), weight_kg: 1000 })
    write_sailing([stern_lane("low", 100_000), high], vans + cars_to_coll(10))
    packed = run_command("pack sailing.json")
    expect ashore_in(packed) == left_as(:no_room, vans[2..]) and packed.stderr == ""
  })
}

test "a booking that no plan could balance gets the warning at any effort" with scenarios {
  command = each("pack sailing.json", "pack sailing.json --effort 100")
  with_tool(() => {
    write_sailing(both_sides(), cars_to_coll(13))
    packed = run_command(command)
    expect ashore_in(packed) == left_as(:unbalanced, [car("c13", "Coll")])
    expect packed.stderr == warning("c13")
  })
}

test "a blocked booking gets the warning only if the sailing is too large for the exact search"
    with scenarios {
  (count, stderr) = each((20, warning("p")), (19, ""))
  with_tool(() => {
    late = pickup("p", "Mull", "Tiree")
    write_sailing([stern_lane("A", 100_000)], cars_to_coll(count) + [late])
    packed = run_command("pack sailing.json")
    expect ashore_in(packed) == left_as(:blocked, [late]) and packed.stderr == stderr
  })
}

test "the sheet says that others may have to move along for one who could still board"
    with scenarios {
  with_tool(() => {
    long = ferry.Vehicle { ..car("d", "Coll"), length_mm: 5000 }
    cars = [car("a", "Coll"), car("b", "Coll"), car("c", "Coll"), long]
    write_sailing([stern_lane("A", 14_000)], cars)
    packed = run_command("pack sailing.json")
    expect packed
      == printed(plan_of([("c", "A", 9000), ("b", "A", 4500), ("a", "A", 0)], [("d", :no_room)]))

    // Neither free stretch takes d until c moves.
    write_file("packed.json", packed.stdout)
    write_file("struck.json", run_command("no-show sailing.json packed.json b").stdout)
    expect run_command("check sailing.json struck.json").stdout
      .contains("\nd       none: it could still board, but others may have to move along\n")
  })
}

// Packs these cars into one long lane, and saves the plan in packed.json.
fn pack_cars_named(ids: [Str]) -> CommandResult {
  write_sailing([stern_lane("A", 100_000)], ids.map(id => car(id, "Coll")))
  packed = run_command("pack sailing.json")
  write_file("packed.json", packed.stdout)
  packed
}

test "names that differ only in case are two vehicles" with scenarios {
  with_tool(() => {
    expect pack_cars_named(["a", "A"]) == printed(plan_of([("A", "A", 4500), ("a", "A", 0)]))
    expect run_command("no-show sailing.json packed.json A")
      == printed(plan_of([("a", "A", 0)], [("A", :no_show)]))
  })
}

test "a booking with an empty id is refused" with scenarios {
  with_tool(() => {
    expect run_edited(`"ambulance"`, `""`)
      == refusal(`edited.json: "vehicles[0].id": can't be empty`)
  })
}

test "no-show reports only the first name that isn't booked" with scenarios {
  with_tool(() => {
    _ = pack_cars_named(["a", "A"])
    expect run_command("no-show sailing.json packed.json a z y")
      == refusal("the sailing has no vehicle named z")
  })
}

test "a plan with nobody ashore may leave that field out" with scenarios {
  with_tool(() => {
    packed = pack_cars_named(["a", "A"])
    checked = run_command("check sailing.json packed.json")
    expect checked.exit_code == 0 and not checked.stdout.contains("Ashore")

    edited = packed.stdout.replace(",\n  \"ashore\": []", "")
    expect not edited.contains("ashore")
    write_file("edited.json", edited)
    expect run_command("check sailing.json edited.json") == checked
  })
}

test "with no bookings, the plan is empty and its sheet has only the moments" with scenarios {
  sheet = """
    The plan is safe: 0 aboard and 0 ashore.

    Leg to   List moment (kg·mm)
    Mull                       0
    Coll                       0
    Tiree                      0
    (limit)                    0
    """
  with_tool(() => {
    expect pack_cars_named([])
      == CommandResult { stdout: "\{\n  \"aboard\": [],\n  \"ashore\": []\n}\n" }
    expect run_command("check sailing.json packed.json") == CommandResult { stdout: "{sheet}\n" }
  })
}
