// The plans that `pack` makes are safe, use the lanes' whole length and keep the ship level. Who
// sails is tested in priority.tests, effort.tests and warning.tests.
import ./exhaustive
import ./models/brute_force { is_workable }
import ./models/voyage { sail }
import ./samples {
  SmallSailing, car, full_sailing, ids_ashore, lane, random_route, random_sailing, sailing_of,
  truck,
}

test "a small sailing's plan can be driven on, sailed and driven off" (small: SmallSailing) {
  sailing = small.build(has_pickups: each(false, true))
  sail(sailing, pack(sailing))
}

// Even 21 vehicles in one lane are too many for the exhaustive search.
type LaneCount = Int where 1 <= it <= 8
type LongQueue = Int where 21 <= it <= 60

test "a large sailing's plan can be driven on, sailed and driven off" (
  seed: u64,
  lanes: LaneCount,
  vehicles: LongQueue,
) {
  sailing = random_sailing(seed, lanes, vehicles)
  expect not exhaustive.is_practical(sailing)
  sail(sailing, pack(sailing, effort: 1))
}

test "a large plan with pickups can be sailed, and nobody ashore could take a later one's lane" (
  seed: u64,
  lanes: LaneCount,
  vehicles: LongQueue,
) {
  sailing = random_route(seed, lanes, vehicles)
  plan = pack(sailing, effort: 0)
  sail(sailing, plan)

  lane_of = sailing.vehicles.map(vehicle => {
    placed = plan.aboard.first_where(p => p.vehicle == vehicle.id) else return lanes
    sailing.find_lane(placed.lane) else panic("no such lane")
  })

  for at, place in lane_of {
    for later in at + 1..lane_of.size {
      if place < lanes or lane_of[later] == lanes { continue }
      var swapped = copy lane_of
      swapped.swap(at, later)
      expect not is_workable(sailing, swapped, is_quick: true)
    }
  }
}

test "each lane is packed from its exit, by port and then by booking" (small: SmallSailing) {
  sailing = small.build()
  plan = pack(sailing)
  var next_mm = Map<Text, Int>()
  for port in sailing.ports {
    for vehicle in sailing.vehicles.filter(v => v.destination == port) {
      placed = plan.aboard.first_where(p => p.vehicle == vehicle.id) else continue
      expect placed.position_mm == (next_mm.get(placed.lane) else 0)
      next_mm[placed.lane] = placed.position_mm + vehicle.length_mm + sailing.gap_mm
    }
  }
}

test "a sailing with no vehicles has an empty plan" {
  expect pack(sailing_of([lane("A", 9000)], [])) == Plan { aboard: [] }
}

test "a lane can be filled to the millimeter" {
  cars = [car("x"), car("y"), car("z")]
  gap_mm = each(1, 500, 9000)
  full_mm = 12_000 + 2 * gap_mm
  expect ids_ashore(pack(sailing_of([lane("A", full_mm)], cars, gap_mm: gap_mm))) == []
  expect ids_ashore(pack(sailing_of([lane("A", full_mm - 1)], cars, gap_mm: gap_mm))) == ["z"]
}

test "a vehicle that's alone in its lane needs no gap, however wide" {
  lanes = [lane("A", 4000), lane("B", 12_000)]
  vehicles = [car("x"), truck("y"), car("z")]
  expect ids_ashore(pack(sailing_of(lanes, vehicles, gap_mm: 2_147_483_647))) == ["z"]
}

test "a car leaves the high lane for a truck" {
  lanes = [lane("high", 12_000), lane("low", 12_000, headroom_mm: 2000)]
  expect ids_ashore(pack(sailing_of(lanes, [car("x"), truck("y")]))) == []
}

test "two trucks sail together when neither could alone" {
  lanes = [lane("P", 12_000, -3000), lane("S", 12_000, 3000)]
  expect ids_ashore(pack(sailing_of(lanes, [truck("x"), truck("y")], limit: 0))) == []
}

test "a counterweight that leaves first is no counterweight" {
  lanes = [lane("P", 12_000, -3000), lane("S", 12_000, 3000)]
  plan = pack(sailing_of(lanes, [truck("x", "Mull"), truck("y", "Coll")], limit: 59_999_999))
  expect plan.ashore.map(left => left.reason) == [some(:unbalanced), some(:unbalanced)]
}

test "the same sailing always gets the same plan" {
  expect pack(full_sailing(1, 5, 10)) == pack(full_sailing(1, 5, 10))
}

test "the ship is leveled even when the limit doesn't ask for it" {
  // Taken one at a time, both cars would go in the low lane.
  lanes = [lane("P", 9000, -3000, 2000), lane("S", 9000, 3000)]
  sailing = sailing_of(lanes, [car("x"), car("y")])
  expect leg_moments(sailing, pack(sailing)) == [0, 0, 0]
}
