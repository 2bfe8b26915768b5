import ./ferry { pack }
import ./sailing { Vehicle }
import ./samples { SmallSailing, car, lane, pickup, plan_of, sailing_of, truck }

// `pack` parks c at 9,000, b at 4,500 and a at 0, and leaves d as too tall.
fn four_cars() -> Sailing {
  cars = [car("a"), car("b", "Coll"), car("c", "Tiree"), Vehicle { ..car("d"), height_mm: 2500 }]
  sailing_of([lane("A", 13_000, headroom_mm: 2000)], cars, 3_000_000)
}

test "a no-show goes ashore, and nobody closes up" {
  expect strike_off(four_cars(), pack(four_cars()), ["b"])
    == plan_of([("c", "A", 9000), ("a", "A", 0)], [("d", :too_tall), ("b", :no_show)])
}

test "no-shows are listed in the order named, and a repeated name counts once" {
  plan = pack(four_cars())
  expect strike_off(four_cars(), plan, ["a", "c", "a"])
    == plan_of([("b", "A", 4500)], [("d", :too_tall), ("a", :no_show), ("c", :no_show)])
  expect strike_off(four_cars(), plan, ["c", "a", "c"]).ashore.map(left => left.vehicle)
    == ["d", "c", "a"]
}

test "one that's already ashore keeps its place, and an earlier no-show stays one" {
  plan = strike_off(four_cars(), pack(four_cars()), ["b"])
  names: List<Text> = each(["d", "b"], ["b", "d"], ["d"])
  expect strike_off(four_cars(), plan, names)
    == plan_of([("c", "A", 9000), ("a", "A", 0)], [("d", :no_show), ("b", :no_show)])
}

test "a vehicle that was parked well in for a pickup stays there" {
  long = Vehicle { ..pickup("c", "Coll", "Tiree"), length_mm: 5000 }
  sailing = sailing_of([lane("A", 9500)], [car("a", "Tiree"), pickup("b", "Mull", "Coll"), long])
  expect strike_off(sailing, plan_of([("a", "A", 5500), ("b", "A", 0), ("c", "A", 0)]), ["c"])
    == plan_of([("a", "A", 5500), ("b", "A", 0)], [("c", :no_show)])
}

test "nobody is boarded in the freed room, or still told that there's none" {
  sailing = sailing_of([lane("A", 4000)], [car("x"), car("y")])
  plan = plan_of([("x", "A", 0)], [("y", :no_room)])
  expect strike_off(sailing, plan, ["x"]) == plan_of([], [("y", none), ("x", :no_show)])
}

test "there has to be a name, and each has to be booked" {
  plan = each(pack(four_cars()), plan_of([]))
  expect strike_off(four_cars(), plan, []) fails :no_names
  expect strike_off(four_cars(), plan, ["b", "z"]) fails :not_booked("z")
  expect strike_off(four_cars(), plan, [""]) fails :not_booked("")
}

test "a plan with faults is refused, even if the strike would mend them" {
  plan = plan_of([("c", "A", 9000), ("b", "A", 4499), ("a", "A", 0)], [("d", none)])
  expect strike_off(four_cars(), plan, [each("c", "b")]) fails :unsafe_plan([:too_close("a", "b")])
}

test "a counterweight can be struck off only if the ship stays within its limit" {
  lanes = [lane("P", 12_000, -3000), lane("S", 12_000, 3000)]
  trucks = [truck("x"), truck("y")]
  plan = plan_of([("x", "P", 0), ("y", "S", 0)])
  tight = sailing_of(lanes, trucks, 59_999_999)
  expect strike_off(tight, plan, ["x"]) fails :would_tip([:over_limit("Mull", 60_000_000)])
  expect strike_off(tight, plan, ["x", "y"]).aboard == []
  expect strike_off(sailing_of(lanes, trucks, 60_000_000), plan, ["x"]).aboard == [plan.aboard[1]]
}

test "a counterweight is missed on a later leg too" {
  lanes = [lane("P", 4000, -3000), lane("S", 4000, 3000)]
  sailing = sailing_of(lanes, [pickup("x", "Coll", "Tiree"), pickup("y", "Coll", "Tiree")], 0)
  expect strike_off(sailing, plan_of([("x", "P", 0), ("y", "S", 0)]), ["y"]) fails :would_tip([
    :over_limit("Tiree", -3_000_000),
  ])
}

// Crosses the names off one at a time, as a person would, and leaves the other reasons stale.
fn cross_off(take plan: Plan, names: [Text]) -> Plan {
  for name in names {
    if plan.aboard.any(placed => placed.vehicle == name) {
      plan.aboard.retain(placed => placed.vehicle != name)
      plan.ashore.push(Ashore { vehicle: name })
    }

    for edit left in plan.ashore {
      if left.vehicle == name { left.reason = :no_show }
    }
  }

  plan
}

test "a run of strikes agrees with crossing the names off by hand" (
  small: SmallSailing,
  strikes: [(u8, u8, u8); 3],
) {
  sailing = small.build(has_pickups: each(false, true))
  if sailing.vehicles.is_empty() { return }
  var plan = pack(sailing)
  for (first, second, third) in strikes {
    names = [first, second, third].map(pick => "V{Int(pick) % sailing.vehicles.size}")
    expected = cross_off(plan, names)
    if find_faults(sailing, expected).is_empty() {
      plan = strike_off(sailing, plan, names)
      expect with_reasons(sailing, expected) == plan
    } else {
      expect strike_off(sailing, plan, names) fails :would_tip([:over_limit(_, _), ..])
    }
  }
}

// This follows README.md's advice.
test "after a refused strike, packing without any no-show's booking balances those who came" {
  lanes = [lane("P", 100_000, -1000), lane("S", 100_000, 1000)]
  cars = [("a", 5000), ("b", 5000), ("c", 2000), ("d", 2000)].map(((id, weight_kg)) => Vehicle {
    ..car(id, "Coll"),
    weight_kg,
  })

  sailing = sailing_of(lanes, cars, 2_000_000)
  expect pack(sailing).ashore.is_empty()
  struck = strike_off(sailing, pack(sailing), ["c"])
  expect strike_off(sailing, struck, ["a"]) fails :would_tip(_)

  repacked = pack(sailing_of(lanes, [cars[1], cars[3]], 2_000_000))
  expect repacked.aboard.map(placed => placed.vehicle) == ["d"]
  expect repacked.ashore == [Ashore { vehicle: "b", reason: :unbalanced }]
}
