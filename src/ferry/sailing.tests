import ./samples { car, describe, lane, sailing_of }

test "names are turned into positions" {
  sailing = sailing_of([lane("A", 9000), lane("B", 9000)], [car("x", "Tiree"), car("y", "Mull")])
  expect sailing.stops == [2, 0]
  expect sailing.find_lane("B") == 1 and sailing.find_lane("b") is none
  expect sailing.find_vehicle("x") == 0 and sailing.find_vehicle("A") is none
}

test "a sailing needs a port and a lane, but no vehicles" {
  empty = describe([lane("A", 9000)], [])
  expect Sailing(empty).vehicles.is_empty()
  expect Sailing(Description { ..empty, ports: [] }) fails :no_ports
  expect Sailing(Description { ..empty, lanes: [] }) fails :no_lanes
}

test "the gap is 500 mm unless the description sets it" {
  expect Sailing(describe([lane("A", 9000)], [])).gap_mm == 500
}

test "each name has to mean one thing" {
  a = lane("A", 9000)
  twice_to_mull = Description { ..describe([a], []), ports: ["Mull", "Coll", "Mull"] }
  expect Sailing(twice_to_mull) fails :repeated_port("Mull")
  expect sailing_of([a, a], []) fails :repeated_lane("A")
  expect sailing_of([a], [car("x"), car("y"), car("x")]) fails :repeated_vehicle("x")
  expect sailing_of([a], [car("x", "Skye")]) fails :unknown_destination("x", "Skye")
}
