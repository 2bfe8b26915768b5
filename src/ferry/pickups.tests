// The ticket's cases of vehicles that board at later ports.
import ./ferry { leg_moments, pack }
import ./plan { Ashore, Plan, Reason }
import ./sailing { End, Lane, Sailing, Vehicle }
import ./samples { car, pickup, plan_of, sailing_of }

fn stern_lane(id: Str, length_mm: Int, offset_mm: Int = 0) -> Lane {
  Lane { id, length_mm, headroom_mm: 2000, offset_mm, exit: :stern }
}

fn pack_lane(length_mm: Int, vehicles: [Vehicle], entry: End? = none) -> Plan {
  pack(sailing_of([Lane { ..stern_lane("A", length_mm), entry }], vehicles, 3_000_000))
}

fn plan_for_lane(aboard: [(Str, Int)], ashore: [(Str, Reason)] = []) -> Plan {
  Plan {
    aboard: plan_of(aboard.map(((vehicle, position_mm)) => (vehicle, "A", position_mm))).aboard,
    ashore: ashore.map(((vehicle, reason)) => Ashore { vehicle, reason }),
  }
}

test "room that's freed at one port is sold again" {
  cars = [car("a", "Mull"), pickup("b", "Mull", "Tiree"), pickup("c", "Coll", "Tiree")]
  expect pack_lane(4000, cars) == plan_for_lane([("a", 0), ("b", 0)], [("c", :no_room)])
}

test "a vehicle parks far enough in for those who'll board ahead of it" {
  long = Vehicle { ..pickup("c", "Coll", "Tiree"), length_mm: 5000 }
  cars = [car("a", "Tiree"), pickup("b", "Mull", "Coll"), long]
  expect pack_lane(9500, cars) == plan_for_lane([("a", 5500), ("b", 0), ("c", 0)])
  expect pack_lane(9499, cars) == plan_for_lane([("a", 4500), ("b", 0)], [("c", :no_room)])
}

test "overlapping trips can only share a drive-through lane" {
  cars = [car("a", "Coll"), pickup("b", "Mull", "Tiree")]
  expect pack_lane(20_000, cars) == plan_for_lane([("a", 0)], [("b", :blocked)])
  expect pack_lane(20_000, cars, :bow) == plan_for_lane([("a", 0), ("b", 4500)])
}

test "nobody rolls forward to make room in a drive-through lane" {
  cars = [car("a", "Mull"), car("b", "Tiree"), pickup("c", "Mull", "Tiree")]
  expect pack_lane(13_000, cars, :bow) == plan_for_lane([("a", 0), ("b", 4500), ("c", 9000)])
  expect pack_lane(12_999, cars, :bow) == plan_for_lane([("a", 0), ("b", 4500)], [("c", :blocked)])
}

test "a counterweight can be one vehicle on the first leg, and another after it" {
  lanes = [stern_lane("P", 20_000, -3000), stern_lane("S", 20_000, 3000)]
  heavy = [car("a", "Tiree"), pickup("b", "Mull", "Tiree"), car("c", "Mull")].map(light => Vehicle {
    ..light,
    weight_kg: 10_000,
  })

  expect pack(sailing_of(lanes, heavy[..2], 3_000_000))
    == plan_for_lane([], [("a", :unbalanced), ("b", :unbalanced)])

  sailing = sailing_of(lanes, heavy, 3_000_000)
  plan = pack(sailing)
  [a, b, c] =
    plan.aboard.sorted_by(placed => placed.vehicle[..]) else panic("all three should sail")
  expect plan.aboard.all(placed => placed.position_mm == 0)
  expect a.lane != b.lane and b.lane == c.lane
  expect leg_moments(sailing, plan) == [0, 0, 0]
}

test "an earlier booking has priority, even if it boards last" {
  cars = [pickup("ambulance", "Coll", "Tiree"), car("a", "Tiree"), car("b", "Coll")]
  expect pack_lane(4000, cars) == plan_for_lane([("b", 0), ("ambulance", 0)], [("a", :no_room)])
}
