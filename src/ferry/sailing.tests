import ./samples { car, describe, lane, pickup, sailing_of }

test "names are turned into positions" {
  sailing = sailing_of([lane("A", 9000), lane("B", 9000)], [car("x", "Tiree"), car("y", "Mull")])
  expect sailing.stops == [2, 0]
  expect sailing.find_lane("B") == 1 and sailing.find_lane("b") is none
  expect sailing.find_vehicle("x") == 0 and sailing.find_vehicle("A") is none
}

test "a sailing needs a port and a lane, but no vehicles" {
  empty = describe([lane("A", 9000)], [])
  expect Sailing(empty).vehicles.is_empty()
  expect Sailing(Description { ..empty, ports: [] }) fails :no_ports
  expect Sailing(Description { ..empty, lanes: [] }) fails :no_lanes
}

test "the gap is 500 mm unless the description sets it" {
  expect Sailing(describe([lane("A", 9000)], [])).gap_mm == 500
}

test "each name has to mean one thing" {
  a = lane("A", 9000)
  twice_to_mull = Description { ..describe([a], []), ports: ["Mull", "Coll", "Mull"] }
  expect Sailing(twice_to_mull) fails :repeated_port("Mull")
  expect sailing_of([a, a], []) fails :repeated_lane("A")
  expect sailing_of([a], [car("x"), car("y"), car("x")]) fails :repeated_vehicle("x")
  expect sailing_of([a], [car("x", "Skye")]) fails :unknown_destination("x", "Skye")
}

test "a trip starts with the leg that leaves its origin" {
  lanes = [lane("A", 9000)]
  sailing =
    sailing_of(lanes, [car("x"), pickup("y", "Mull", "Tiree"), pickup("z", "Coll", "Tiree")])
  expect sailing.starts == [0, 1, 2] and sailing.stops == [0, 2, 2] and sailing.has_pickups
  expect not sailing_of(lanes, [car("x")]).has_pickups
}

test "an origin has to be a port before the destination" {
  lanes = [lane("A", 9000)]
  expect sailing_of(lanes, [pickup("x", "Oban", "Tiree")]) fails :unknown_origin("x", "Oban")
  expect sailing_of(lanes, [pickup("x", "Coll", "Coll")]) fails :origin_too_late(
    "x",
    "Coll",
    "Coll",
  )
  expect sailing_of(lanes, [pickup("x", "Tiree", "Mull")]) fails :origin_too_late(
    "x",
    "Tiree",
    "Mull",
  )
}
