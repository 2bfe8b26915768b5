import ./exhaustive
import ./models/branch_and_bound { ashore_by_branch_and_bound }
import ./models/brute_force { ashore_by_brute_force, is_workable }
import ./models/voyage { sail }
import ./samples {
  SmallSailing, car, full_sailing, lane, pickup, random_route, random_sailing, sailing_of, several,
  standard_sailing, truck,
}

fn left_ashore(sailing: Sailing) -> List<Text> {
  pack(sailing).ashore.map(left => copy left.vehicle)
}

test "every plan can be driven on, sailed and driven off" (small: SmallSailing) {
  sailing = small.build(has_pickups: each(false, true))
  sail(sailing, pack(sailing))
}

// Even 21 vehicles in one lane are too many for the exhaustive search.
type LaneCount = Int where 1 <= it <= 8
type LongQueue = Int where 21 <= it <= 60

test "so can the plan for a large sailing" (seed: u64, lanes: LaneCount, vehicles: LongQueue) {
  sailing = random_sailing(seed, lanes, vehicles)
  expect not exhaustive.is_practical(sailing)
  sail(sailing, pack(sailing, effort: 1))
}

test "so can one with pickups, and nobody is left who could take a later booking's lane" (
  seed: u64,
  lanes: LaneCount,
  vehicles: LongQueue,
) {
  sailing = random_route(seed, lanes, vehicles)
  plan = pack(sailing, effort: 0)
  sail(sailing, plan)

  lane_of = sailing.vehicles.map(vehicle => {
    placed = plan.aboard.first_where(p => p.vehicle == vehicle.id) else return lanes
    sailing.find_lane(placed.lane) else panic("no such lane")
  })

  for at, place in lane_of {
    for later in at + 1..lane_of.size {
      if place < lanes or lane_of[later] == lanes { continue }
      var swapped = copy lane_of
      swapped.swap(at, later)
      expect not is_workable(sailing, swapped, is_quick: true)
    }
  }
}

test "each lane is packed from its exit, by port and then by booking" (small: SmallSailing) {
  sailing = small.build()
  plan = pack(sailing)
  var next_mm = Map<Text, Int>()
  for port in sailing.ports {
    for vehicle in sailing.vehicles.filter(v => v.destination == port) {
      placed = plan.aboard.first_where(p => p.vehicle == vehicle.id) else continue
      expect placed.position_mm == (next_mm.get(placed.lane) else 0)
      next_mm[placed.lane] = placed.position_mm + vehicle.length_mm + sailing.gap_mm
    }
  }
}

test "a sailing with no vehicles has an empty plan" {
  expect pack(sailing_of([lane("A", 9000)], [])) == Plan { aboard: [] }
}

test "a lane can be filled to the millimeter" {
  cars = [car("x"), car("y"), car("z")]
  gap_mm = each(1, 500, 9000)
  full_mm = 12_000 + 2 * gap_mm
  expect left_ashore(sailing_of([lane("A", full_mm)], cars, gap_mm: gap_mm)) == []
  expect left_ashore(sailing_of([lane("A", full_mm - 1)], cars, gap_mm: gap_mm)) == ["z"]
}

test "a vehicle that's alone in its lane needs no gap, however wide" {
  lanes = [lane("A", 4000), lane("B", 12_000)]
  vehicles = [car("x"), truck("y"), car("z")]
  expect left_ashore(sailing_of(lanes, vehicles, gap_mm: 2_147_483_647)) == ["z"]
}

test "a car leaves the high lane for a truck" {
  lanes = [lane("high", 12_000), lane("low", 12_000, headroom_mm: 2000)]
  expect left_ashore(sailing_of(lanes, [car("x"), truck("y")])) == []
}

test "two trucks sail together when neither could alone" {
  lanes = [lane("P", 12_000, -3000), lane("S", 12_000, 3000)]
  expect left_ashore(sailing_of(lanes, [truck("x"), truck("y")], limit: 0)) == []
}

test "a counterweight that leaves first is no counterweight" {
  lanes = [lane("P", 12_000, -3000), lane("S", 12_000, 3000)]
  plan = pack(sailing_of(lanes, [truck("x", "Mull"), truck("y", "Coll")], limit: 59_999_999))
  expect plan.ashore.map(left => left.reason) == [some(:unbalanced), some(:unbalanced)]
}

test "an earlier booking keeps its place, even against two later ones" {
  lanes = [lane("A", 12_000)]
  expect left_ashore(sailing_of(lanes, [truck("t"), car("x"), car("y")])) == ["x", "y"]
  expect left_ashore(sailing_of(lanes, [car("x"), truck("t"), car("y")])) == ["t"]
}

test "on a small sailing, priority is followed exactly" (small: SmallSailing) {
  sailing = small.build(has_pickups: each(false, true))
  expect left_ashore(sailing) == ashore_by_brute_force(sailing)
}

test "so it is on a small sailing with pickups at five ports" {
  (lanes, vehicles) = each((1, 12), (2, 8), (3, 7))
  for seed in 0..40 {
    sailing = random_route(u64(seed), lanes, vehicles)
    plan = pack(sailing)
    sail(sailing, plan)
    expect plan.ashore.map(left => copy left.vehicle) == ashore_by_branch_and_bound(sailing)
  }
}

// The numbers of lanes and vehicles at which the exhaustive search first stops being used.
const just_too_large = [(1, 21), (2, 13), (3, 11), (4, 9), (5, 8)]

test "the exhaustive search takes every sailing up to about a million arrangements" {
  for (lanes, vehicles) in just_too_large {
    expect exhaustive.is_practical(random_sailing(0, lanes, vehicles - 1))
    expect not exhaustive.is_practical(random_sailing(0, lanes, vehicles))
  }
}

// Returns the seeds for which `pack` leaves anyone ashore but those whom the exact rule does.
fn unfair_seeds(
  lanes: Int,
  vehicles: Int,
  seeds: Int,
  effort: Effort,
  has_pickups: Bool = false,
) -> List<Int> {
  var unfair = List<Int>()
  for seed in 0..seeds {
    sailing = if has_pickups {
      random_route(u64(seed), lanes, vehicles)
    } else {
      random_sailing(u64(seed), lanes, vehicles)
    }

    plan = pack(sailing, effort)
    sail(sailing, plan)
    if plan.ashore.map(left => copy left.vehicle) != ashore_by_branch_and_bound(sailing) {
      unfair.push(seed)
    }
  }

  unfair
}

test "just beyond the exhaustive search, the usual effort follows priority on these sailings" {
  set_time_limit(120s)
  (lanes, vehicles) = just_too_large[each(0..just_too_large.size)]
  expect unfair_seeds(lanes, vehicles, 10, default_effort) == []
}

// The random search isn't exact. When this was written it missed 2 of these 200, and with no effort
// at all it missed 76.
test "just beyond the exhaustive search, a tenth of that effort misses at most 1 sailing in 50" {
  set_time_limit(120s)
  unfair = just_too_large.flat_map(((lanes, vehicles)) => unfair_seeds(lanes, vehicles, 40, 1))
  expect unfair.size <= 4
}

test "with pickups, a tenth of that effort misses at most 1 sailing in 50" {
  set_time_limit(240s)
  unfair = just_too_large.flat_map(
    ((lanes, vehicles)) => unfair_seeds(lanes, vehicles, 40, 1, has_pickups: true)
  )
  expect unfair.size <= 4
}

test "a large sailing is filled with the earliest bookings, when they only just fit" {
  sailing = full_sailing(u64(each(0..10)), each(3, 8), latecomers: 30)
  expect left_ashore(sailing) == List.filled_by(30, number => "late{number}")
}

test "a large sailing is filled with the earliest bookings, whatever the gap" {
  sailing = full_sailing(u64(each(0..3)), 5, latecomers: 10, gap_mm: each(1, 2500))
  expect left_ashore(sailing) == List.filled_by(10, number => "late{number}")
}

test "a large sailing finds a counterweight at the back of the queue" {
  lanes = [lane("P", 12_000, -3000), lane("C", 200_000, 0, 2000), lane("S", 12_000, 3000)]
  cars = List.filled_by(30, number => car("car{number}"))
  expect left_ashore(sailing_of(lanes, [truck("x")] + cars + [truck("y")], limit: 0)) == []
}

test "a large sailing doesn't leave a car for a later one that's just like it" {
  lanes = [lane("P", 30_000, -3000), lane("C", 30_000), lane("S", 30_000, 3000)]
  bookings = [
    (1500, "Mull"),
    (1500, "Coll"),
    (1500, "Mull"),
    (40_000, "Mull"),
    (1500, "Mull"),
    (40_000, "Coll"),
    (1500, "Coll"),
    (1500, "Coll"),
    (1500, "Coll"),
    (40_000, "Mull"),
    (1500, "Mull"),
    (20_000, "Mull"),
    (1500, "Mull"),
    (20_000, "Coll"),
  ]
  vehicles = List.filled_by(bookings.size, number => {
    (weight_kg, destination) = bookings[number]
    if weight_kg == 1500 {
      Vehicle { ..car("car{number}", destination), length_mm: 4500, weight_kg }
    } else {
      Vehicle { ..truck("truck{number}", destination), length_mm: 16_500, weight_kg }
    }
  })

  // There's room for only one of car7 and car8.
  sailing = sailing_of(lanes, vehicles, limit: 50_000_000)
  expect ashore_by_branch_and_bound(sailing) == ["car8", "car10", "truck11", "car12", "truck13"]
  expect left_ashore(sailing) == ashore_by_branch_and_bound(sailing)
}

test "of two vehicles that are alike, the later never sails without the earlier" {
  sailing = standard_sailing(u64(each(0..10)), each(2, 3, 6), each(21, 60))
  ashore = pack(sailing, effort: 1).ashore.map(left => copy left.vehicle)
  for at, earlier in sailing.vehicles {
    if not ashore.has(earlier.id) { continue }
    alike = sailing.vehicles[at..].filter(later => Vehicle { ..later, id: earlier.id } == earlier)
    expect alike.all(later => ashore.has(later.id))
  }
}

test "a long queue for one lane boards in order" {
  cars = List.filled_by(30, number => car("car{number}"))
  gap_mm = each(1, 500, 2500)
  sailing = sailing_of([lane("A", 28 * (4000 + gap_mm))], cars, gap_mm: gap_mm)
  expect left_ashore(sailing) == ["car28", "car29"]
}

test "the same sailing always gets the same plan" {
  expect pack(full_sailing(1, 5, 10)) == pack(full_sailing(1, 5, 10))
}

test "the ship is leveled even when the limit doesn't ask for it" {
  // Taken one at a time, both cars would go in the low lane.
  lanes = [lane("P", 9000, -3000, 2000), lane("S", 9000, 3000)]
  sailing = sailing_of(lanes, [car("x"), car("y")])
  expect leg_moments(sailing, pack(sailing)) == [0, 0, 0]
}

test "with no effort, a large sailing is still safe, but takes fewer" {
  sailing = full_sailing(1, 8, latecomers: 0)
  expect pack(sailing).ashore.is_empty() and not pack(sailing, effort: 0).ashore.is_empty()
}

// With no effort the search gives up often, so many of these have a warning and many don't.
test "priority is exact up to the booking that the warning names, or throughout if there's none" {
  set_time_limit(120s)
  (lanes, vehicles) = just_too_large[each(0..just_too_large.size)]
  for seed in 0..20 {
    for sailing in [
      random_sailing(u64(seed), lanes, vehicles),
      random_route(u64(seed), lanes, vehicles),
    ] {
      packed = pack_with_warning(sailing, effort: 0)
      expect packed.plan == pack(sailing, effort: 0)
      ashore = packed.plan.ashore.map(left => copy left.vehicle)
      if packed.gave_up_on is some(id) { expect ashore.has(id) }

      fairest = ashore_by_branch_and_bound(sailing)
      for vehicle in sailing.vehicles {
        if packed.gave_up_on == vehicle.id { break }
        expect ashore.has(vehicle.id) == fairest.has(vehicle.id)
      }
    }
  }
}

test "the library names the first booking that it gave up on, past those that can never sail" {
  lanes = [lane("P", 100_000, -1000), lane("S", 100_000, 1000)]
  crane = Vehicle { ..truck("crane"), height_mm: 5000 }
  train = Vehicle { ..truck("train"), length_mm: 100_001 }
  misfits: List<Vehicle> = each([], [crane, train])
  sailing = sailing_of(lanes, misfits + several(14, car("c", "Coll")), limit: 0)
  expect pack_with_warning(sailing, effort: 0).gave_up_on == "c1"
  expect pack_with_warning(sailing).gave_up_on is none
}

test "a booking is ruled out if just the last leg of its trip is full" {
  cars = several(20, pickup("c", "Coll", "Tiree")) + [car("through", "Tiree")]
  packed = pack_with_warning(sailing_of([lane("A", 44_500), lane("B", 44_500)], cars))
  expect packed.plan.ashore == [Ashore { vehicle: "through", reason: :no_room }]
  expect packed.gave_up_on is none
}
