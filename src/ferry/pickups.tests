// Packing vehicles that board at later ports.
import ./ferry { leg_moments, pack, pack_with_warning }
import ./packing { Packing }
import ./plan { Ashore, Plan }
import ./sailing { End, Lane, Sailing, Vehicle }
import ./samples { car, pickup, plan_of, sailing_of, several, stern_lane, van }

fn pack_lane(length_mm: Int, vehicles: [Vehicle], entry: End? = none) -> Plan {
  pack(sailing_of([stern_lane("A", length_mm, entry: entry)], vehicles, 3_000_000))
}

test "room that's freed at one port is sold again" {
  cars = [car("a", "Mull"), pickup("b", "Mull", "Tiree"), pickup("c", "Coll", "Tiree")]
  expect pack_lane(4000, cars) == plan_of([("a", "A", 0), ("b", "A", 0)], [("c", :no_room)])
}

test "a vehicle parks far enough in for those who'll board ahead of it" {
  long = Vehicle { ..pickup("c", "Coll", "Tiree"), length_mm: 5000 }
  cars = [car("a", "Tiree"), pickup("b", "Mull", "Coll"), long]
  expect pack_lane(9500, cars) == plan_of([("a", "A", 5500), ("b", "A", 0), ("c", "A", 0)])
  expect pack_lane(9499, cars) == plan_of([("a", "A", 4500), ("b", "A", 0)], [("c", :no_room)])
}

test "overlapping trips can only share a drive-through lane" {
  cars = [car("a", "Coll"), pickup("b", "Mull", "Tiree")]
  expect pack_lane(20_000, cars) == plan_of([("a", "A", 0)], [("b", :blocked)])
  expect pack_lane(20_000, cars, :bow) == plan_of([("a", "A", 0), ("b", "A", 4500)])
}

test "nobody rolls forward to make room in a drive-through lane" {
  cars = [car("a", "Mull"), car("b", "Tiree"), pickup("c", "Mull", "Tiree")]
  expect pack_lane(13_000, cars, :bow)
    == plan_of([("a", "A", 0), ("b", "A", 4500), ("c", "A", 9000)])
  expect pack_lane(12_999, cars, :bow)
    == plan_of([("a", "A", 0), ("b", "A", 4500)], [("c", :blocked)])
}

test "a counterweight can be one vehicle on the first leg, and another after it" {
  lanes = [stern_lane("P", 20_000, -3000), stern_lane("S", 20_000, 3000)]
  heavy = [car("a", "Tiree"), pickup("b", "Mull", "Tiree"), car("c", "Mull")].map(light => Vehicle {
    ..light,
    weight_kg: 10_000,
  })

  expect pack(sailing_of(lanes, heavy[..2], 3_000_000))
    == plan_of([], [("a", :unbalanced), ("b", :unbalanced)])

  sailing = sailing_of(lanes, heavy, 3_000_000)
  plan = pack(sailing)
  [a, b, c] =
    plan.aboard.sorted_by(placed => placed.vehicle[..]) else panic("all three should sail")
  expect plan.aboard.all(placed => placed.position_mm == 0)
  expect a.lane != b.lane and b.lane == c.lane
  expect leg_moments(sailing, plan) == [0, 0, 0]
}

test "an earlier booking has priority, even if it boards last" {
  cars = [pickup("ambulance", "Coll", "Tiree"), car("a", "Tiree"), car("b", "Coll")]
  expect pack_lane(4000, cars) == plan_of([("b", "A", 0), ("ambulance", "A", 0)], [("a", :no_room)])
}

// Vans only fit the high lane.
fn low_and_high(vehicles: [Vehicle], entry: End? = none) -> Sailing {
  low = stern_lane("low", 100_000, -1500, entry)
  high = Lane { ..stern_lane("high", 100_000, 1500, entry), headroom_mm: 4500 }
  sailing_of([low, high], vehicles)
}

fn ids_in(plan: Plan, lane: Str) -> List<Text> {
  plan.aboard.filter(placed => placed.lane == lane).map(placed => copy placed.vehicle).sorted()
}

fn ids_of(vehicles: [Vehicle]) -> List<Text> { vehicles.map(vehicle => copy vehicle.id).sorted() }

test "two groups of cars change lanes, so that vans can have the high one" {
  (cars, vans) = each((4, 5), (4, 10), (10, 5))
  a = several(cars, car("a", "Coll"))
  b = several(cars, pickup("b", "Mull", "Tiree"))
  v = several(vans, van("v", "Coll"))
  Packing { plan, gave_up_on } = pack_with_warning(low_and_high(a + b + v))
  expect gave_up_on is none
  expect ids_in(plan, "low") == ids_of(b) and ids_in(plan, "high") == ids_of(a + v)
}

test "two groups of cars change drive-through lanes, so that vans can have the high one" {
  a = several(10, car("a", "Tiree"))
  b = several(10, pickup("b", "Mull", "Coll"))
  v = several(5, van("v", "Tiree"))
  plan = pack(low_and_high(a + b + v, :bow))
  expect ids_in(plan, "low") == ids_of(b) and ids_in(plan, "high") == ids_of(a + v)
}

test "a last booking that's too tall costs nobody else a place" {
  cars = several(4, car("a", "Coll")) + several(4, pickup("b", "Mull", "Tiree"))
  vans = several(4, van("v", "Coll")) + [Vehicle { ..van("v5", "Coll"), height_mm: 5000 }]
  Packing { plan, gave_up_on } = pack_with_warning(low_and_high(cars + vans))
  expect plan.ashore == [Ashore { vehicle: "v5", reason: :too_tall }] and gave_up_on is none
}
