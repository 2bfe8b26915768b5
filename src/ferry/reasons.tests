import ./models/parking { Visit, can_share, visit_of }
import ./plan { Placement }
import ./sailing { Lane }
import ./samples { SmallSailing, car, lane, pickup, plan_of, sailing_of, truck }

// Returns the reason for the one vehicle that the plan leaves ashore.
fn reason_in(sailing: Sailing, plan: Plan) -> Reason? {
  explained = with_reasons(sailing, plan) else panic("unknown name")
  explained.ashore[0].reason
}

test "a vehicle that suits no lane is too tall or too long" {
  low = lane("low", 30_000, headroom_mm: 3999)
  short = lane("short", 11_999)
  plan = plan_of([], [("x", none)])
  expect reason_in(sailing_of([low], [truck("x")]), plan) == :too_tall
  expect reason_in(sailing_of([low, short], [truck("x")]), plan) == :too_long
}

test "room has to include the gap" {
  cars = [car("x"), car("y")]
  plan = plan_of([("x", "A", 0)], [("y", none)])
  gap_mm = each(1, 500, 2500)
  expect reason_in(sailing_of([lane("A", 7999 + gap_mm)], cars, gap_mm: gap_mm), plan) == :no_room
  expect reason_in(sailing_of([lane("A", 8000 + gap_mm)], cars, gap_mm: gap_mm), plan) is none
}

test "a vehicle is unbalanced if it would tip the ship on any leg that it sails" {
  lanes = [lane("P", 4000, -1000), lane("S", 4000, 2000)]
  plan = plan_of([("x", "P", 0)], [("y", none)])
  expect reason_in(sailing_of(lanes, [car("x"), car("y", "Mull")], 1_000_000), plan) is none
  expect reason_in(sailing_of(lanes, [car("x"), car("y", "Coll")], 1_000_000), plan) == :unbalanced
}

test "a truck that's too heavy isn't told only that a later car took its room" {
  sailing = sailing_of([lane("S", 12_000, 3000)], [truck("x"), car("y")], 3_000_000)
  expect reason_in(sailing, plan_of([("y", "S", 0)], [("x", none)])) == :no_room_and_unbalanced
}

test "only the reasons change, even if those ashore are out of order or repeated" {
  sailing = sailing_of([lane("A", 8500)], [car("x"), truck("y"), car("z")])
  aboard = plan_of([("x", "A", 0)]).aboard
  stale = Ashore { vehicle: "z", reason: :no_room }
  fresh = Ashore { vehicle: "z" }
  expect with_reasons(sailing, Plan { aboard, ashore: [stale, Ashore { vehicle: "y" }, stale] })
    == Plan { aboard, ashore: [fresh, Ashore { vehicle: "y", reason: :too_long }, fresh] }
}

test "a no-show stays one, whether or not it could board" {
  sailing = sailing_of([lane("A", 8500)], [each(car("x"), truck("x"))])
  plan = plan_of([], [("x", :no_show)])
  expect with_reasons(sailing, plan) == plan
}

test "a plan with an unknown name can't be explained" {
  sailing = sailing_of([lane("A", 9000)], [car("x")])
  expect with_reasons(sailing, plan_of([], [("z", none)])) is none
  expect with_reasons(sailing, plan_of([("x", "B", 0)])) is none
}

test "room that's freed at a port can be used from there" {
  sailing = sailing_of([lane("A", 4000)], [car("x", "Mull"), pickup("y", "Mull", "Tiree")])
  expect reason_in(sailing, plan_of([("x", "A", 0)], [("y", none)])) is none
}

test "a vehicle whose trip clashes is blocked, unless the lane lacks the length too" {
  cars = [car("x", "Coll"), pickup("y", "Mull", "Tiree")]
  plan = plan_of([("x", "A", 0)], [("y", none)])
  expect reason_in(sailing_of([lane("A", 8500)], cars), plan) == :blocked
  expect reason_in(sailing_of([lane("A", 8499)], cars), plan) == :no_room
  expect reason_in(sailing_of([Lane { ..lane("A", 8500), entry: :stern }], cars), plan) is none
}

test "a vehicle that would also tip the ship is still blocked" {
  sailing =
    sailing_of([lane("S", 8500, 3000)], [car("x", "Coll"), pickup("y", "Mull", "Tiree")], 3_000_000)
  expect reason_in(sailing, plan_of([("x", "S", 0)], [("y", none)])) == :blocked
}

test "a lane has room if its vehicles could be parked elsewhere in it" {
  sailing = sailing_of([lane("A", 8500)], [pickup("x", "Mull", "Coll"), car("y", "Tiree")])
  expect reason_in(sailing, plan_of([("x", "A", 2000)], [("y", none)])) is none
}

// Works out the reason for a vehicle that's ashore. `lane_of` is -1 for each of those.
fn slow_reason(sailing: Sailing, lane_of: [Int], vehicle: Vehicle) -> Reason? {
  visit = visit_of(sailing, vehicle)
  var moments = [0, 0, 0]
  for at, other in sailing.vehicles {
    for leg in 0..3 {
      if lane_of[at] >= 0 and visit_of(sailing, other).sails(leg) {
        moments[leg] += other.weight_kg * sailing.lanes[lane_of[at]].offset_mm
      }
    }
  }

  // Each lane that it fits has room, length and balance, or not.
  var answers = List<(Bool, Bool, Bool)>()
  legs = [0, 1, 2].filter(leg => visit.sails(leg))
  for number, row in sailing.lanes {
    if vehicle.height_mm > row.headroom_mm or vehicle.length_mm > row.length_mm { continue }
    var visits: List<Visit> = [visit]
    for at, other in sailing.vehicles {
      if lane_of[at] == number { visits.push(visit_of(sailing, other)) }
    }

    answers.push(
      (
        can_share(row, sailing.gap_mm, visits),
        legs.all(
          leg => visits.filter(v => v.sails(leg)).sum(v => v.length_mm + sailing.gap_mm)
            <= row.length_mm + sailing.gap_mm
        ),
        legs.all(
          leg => (moments[leg] + vehicle.weight_kg * row.offset_mm).abs()
            <= sailing.moment_limit_kg_mm
        ),
      )
    )
  }

  if sailing.lanes.all(row => vehicle.height_mm > row.headroom_mm) { return :too_tall }
  if answers.is_empty() { return :too_long }
  if answers.any(((room, _, balance)) => room and balance) { return none }
  if answers.any(((room, _, _)) => room) { return :unbalanced }
  if answers.any(((_, length, _)) => length) { return :blocked }
  if answers.any(((_, _, balance)) => balance) { :no_room } else { :no_room_and_unbalanced }
}

test "the reasons agree with a slow model, whoever is in which lane" (
  small: SmallSailing,
  places: [u8; 6],
) {
  sailing = small.build(has_pickups: each(false, true))
  lane_of =
    List.filled_by(sailing.vehicles.size, at => Int(places[at]) % (sailing.lanes.size + 1) - 1)
  var plan = Plan { aboard: [] }, expected = List<Ashore>()
  for at, vehicle in sailing.vehicles {
    if lane_of[at] >= 0 {
      plan.aboard.push(Placement {
        vehicle: vehicle.id,
        lane: sailing.lanes[lane_of[at]].id,
        position_mm: 0,
      })
    } else {
      plan.ashore.push(Ashore { vehicle: vehicle.id })
      expected.push(Ashore { vehicle: vehicle.id, reason: slow_reason(sailing, lane_of, vehicle) })
    }
  }

  expect with_reasons(sailing, plan)?.ashore == expected
}
