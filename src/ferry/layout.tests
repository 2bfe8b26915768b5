import ./sailing { Lane, Sailing }
import ./samples { car, lane, pickup, plan_of, sailing_of, truck }

fn laid_out(sailing: Sailing, lanes: [Size]) -> List<Placement> {
  var stowage = Stowage(sailing)
  for vehicle, place in lanes { stowage.move(vehicle, place) }
  lay_out(stowage)
}

test "the first to leave is nearest the exit, and is loaded last unless the lane is drive-through" {
  vehicles = [car("x", "Coll"), truck("y", "Mull"), car("z", "Tiree")]
  from_exit = plan_of([("y", "A", 0), ("x", "A", 12_500), ("z", "A", 17_000)]).aboard
  one_ramp = lane("A", 21_000)
  drive_through = Lane { ..one_ramp, entry: :stern }
  expect laid_out(sailing_of([one_ramp], vehicles), [0, 0, 0]) == from_exit.reversed()
  expect laid_out(sailing_of([drive_through], vehicles), [0, 0, 0]) == from_exit
}

test "the two sides take turns to load" {
  lanes = [lane("P", 30_000, -3000), lane("S", 30_000, 3000)]
  sailing = sailing_of(lanes, [truck("a"), truck("b"), truck("c"), truck("d")])
  expect laid_out(sailing, [0, 0, 1, 1]).map(placed => placed.lane) == ["P", "S", "P", "S"]
}

test "vehicles are listed by boarding place, and reuse room that's been freed" {
  vehicles = [pickup("c", "Coll", "Tiree"), pickup("b", "Mull", "Coll"), car("a", "Tiree")]
  expect laid_out(sailing_of([lane("A", 21_000)], vehicles), [0, 0, 0])
    == plan_of([("a", "A", 4500), ("b", "A", 0), ("c", "A", 0)]).aboard
}

test "at a later port, the turns allow for those who are staying and not for those who left" {
  lanes = [lane("P", 30_000, -3000), lane("S", 30_000, 3000)]
  vehicles = [
    car("staying", "Coll"),
    truck("left", "Mull"),
    pickup("p", "Mull", "Coll"),
    pickup("s", "Mull", "Coll"),
  ]
  expect laid_out(sailing_of(lanes, vehicles), [0, 1, 0, 1]).map(placed => placed.vehicle)
    == ["staying", "left", "s", "p"]
}
