import ./samples { car, lane, plan_of, sailing_of, truck }

// Returns the reason for the one vehicle that the plan leaves ashore.
fn reason_in(sailing: Sailing, plan: Plan) -> Reason? {
  explained = with_reasons(sailing, plan) else panic("unknown name")
  explained.ashore[0].reason
}

test "a vehicle that suits no lane is too tall or too long" {
  low = lane("low", 30_000, headroom_mm: 3999)
  short = lane("short", 11_999)
  plan = plan_of([], ["x"])
  expect reason_in(sailing_of([low], [truck("x")]), plan) == :too_tall
  expect reason_in(sailing_of([low, short], [truck("x")]), plan) == :too_long
}

test "room has to include the gap" {
  cars = [car("x"), car("y")]
  plan = plan_of([("x", "A", 0)], ["y"])
  gap_mm = each(1, 500, 2500)
  expect reason_in(sailing_of([lane("A", 7999 + gap_mm)], cars, gap_mm: gap_mm), plan) == :no_room
  expect reason_in(sailing_of([lane("A", 8000 + gap_mm)], cars, gap_mm: gap_mm), plan) is none
}

test "a vehicle is unbalanced if it would tip the ship on any leg that it sails" {
  lanes = [lane("P", 4000, -1000), lane("S", 4000, 2000)]
  plan = plan_of([("x", "P", 0)], ["y"])
  expect reason_in(sailing_of(lanes, [car("x"), car("y", "Mull")], 1_000_000), plan) is none
  expect reason_in(sailing_of(lanes, [car("x"), car("y", "Coll")], 1_000_000), plan) == :unbalanced
}

test "a truck that's too heavy isn't told only that a later car took its room" {
  sailing = sailing_of([lane("S", 12_000, 3000)], [truck("x"), car("y")], 3_000_000)
  expect reason_in(sailing, plan_of([("y", "S", 0)], ["x"])) == :no_room_and_unbalanced
}

test "only the reasons change, even if those ashore are out of order or repeated" {
  sailing = sailing_of([lane("A", 8500)], [car("x"), truck("y"), car("z")])
  aboard = plan_of([("x", "A", 0)]).aboard
  stale = Ashore { vehicle: "z", reason: :no_room }
  fresh = Ashore { vehicle: "z" }
  expect with_reasons(sailing, Plan { aboard, ashore: [stale, Ashore { vehicle: "y" }, stale] })
    == Plan { aboard, ashore: [fresh, Ashore { vehicle: "y", reason: :too_long }, fresh] }
}

test "a plan with an unknown name can't be explained" {
  sailing = sailing_of([lane("A", 9000)], [car("x")])
  expect with_reasons(sailing, plan_of([], ["z"])) is none
  expect with_reasons(sailing, plan_of([("x", "B", 0)])) is none
}
