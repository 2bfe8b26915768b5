import ./samples { car, lane, plan_of, sailing_of }

fn two_cars() -> Sailing {
  sailing_of([lane("A", 8500), lane("B", 8500)], [car("x"), car("y")])
}

test "each vehicle is listed once, aboard or ashore" {
  expect find_faults(two_cars(), plan_of([("x", "A", 0)], ["y"])) == []
  expect find_faults(two_cars(), plan_of([], ["y", "x"])) == []
  expect find_faults(two_cars(), plan_of([("x", "A", 0)])) == [:not_listed("y")]
  expect find_faults(two_cars(), plan_of([("x", "A", 0)], ["x", "y"])) == [:listed_again("x")]
  expect find_faults(two_cars(), plan_of([("x", "A", 0), ("x", "B", 0)], ["y"]))
    == [:listed_again("x")]
}

test "a name that the sailing doesn't have is a fault" {
  expect find_faults(two_cars(), plan_of([("x", "C", 0)], ["y"])) == [:unknown_lane("C")]
  expect find_faults(two_cars(), plan_of([("z", "A", 0)], ["x", "y"])) == [:unknown_vehicle("z")]
  expect find_faults(two_cars(), plan_of([], ["x", "y", "z"])) == [:unknown_vehicle("z")]
}
