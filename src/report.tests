import ferry { Ashore, Placement }

test "a printed plan reads back the same" (aboard: List<Placement>, ashore: List<Ashore>) {
  plan = Plan { aboard, ashore }
  expect json.decode_strict<Plan>(plan_json(plan)) == plan
}
