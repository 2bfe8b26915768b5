// Who sails when there isn't a place for everyone.
import ./ferry { Vehicle, pack }
import ./models/branch_and_bound { ashore_by_branch_and_bound }
import ./models/brute_force { ashore_by_brute_force }
import ./models/voyage { sail }
import ./samples {
  SmallSailing, car, full_sailing, ids_ashore, lane, random_route, sailing_of, standard_sailing,
  truck,
}

test "an earlier booking keeps its place, even against two later ones" {
  lanes = [lane("A", 12_000)]
  expect ids_ashore(pack(sailing_of(lanes, [truck("t"), car("x"), car("y")]))) == ["x", "y"]
  expect ids_ashore(pack(sailing_of(lanes, [car("x"), truck("t"), car("y")]))) == ["t"]
}

test "on a small sailing, priority is followed exactly" (small: SmallSailing) {
  sailing = small.build(has_pickups: each(false, true))
  expect ids_ashore(pack(sailing)) == ashore_by_brute_force(sailing)
}

test "on a small sailing with pickups at five ports, priority is followed exactly" {
  (lanes, vehicles) = each((1, 12), (2, 8), (3, 7))
  for seed in 0..40 {
    sailing = random_route(u64(seed), lanes, vehicles)
    plan = pack(sailing)
    sail(sailing, plan)
    expect ids_ashore(plan) == ashore_by_branch_and_bound(sailing)
  }
}

test "a large sailing is filled with the earliest bookings, when they only just fit" {
  sailing = full_sailing(u64(each(0..10)), each(3, 8), latecomers: 30)
  expect ids_ashore(pack(sailing)) == List.filled_by(30, number => "late{number}")
}

test "a large sailing is filled with the earliest bookings, whatever the gap" {
  sailing = full_sailing(u64(each(0..3)), 5, latecomers: 10, gap_mm: each(1, 2500))
  expect ids_ashore(pack(sailing)) == List.filled_by(10, number => "late{number}")
}

test "a large sailing finds a counterweight at the back of the queue" {
  lanes = [lane("P", 12_000, -3000), lane("C", 200_000, 0, 2000), lane("S", 12_000, 3000)]
  cars = List.filled_by(30, number => car("car{number}"))
  expect ids_ashore(pack(sailing_of(lanes, [truck("x")] + cars + [truck("y")], limit: 0))) == []
}

test "a large sailing doesn't leave a car for a later one that's just like it" {
  lanes = [lane("P", 30_000, -3000), lane("C", 30_000), lane("S", 30_000, 3000)]
  bookings = [
    (1500, "Mull"),
    (1500, "Coll"),
    (1500, "Mull"),
    (40_000, "Mull"),
    (1500, "Mull"),
    (40_000, "Coll"),
    (1500, "Coll"),
    (1500, "Coll"),
    (1500, "Coll"),
    (40_000, "Mull"),
    (1500, "Mull"),
    (20_000, "Mull"),
    (1500, "Mull"),
    (20_000, "Coll"),
  ]
  vehicles = List.filled_by(bookings.size, number => {
    (weight_kg, destination) = bookings[number]
    if weight_kg == 1500 {
      Vehicle { ..car("car{number}", destination), length_mm: 4500, weight_kg }
    } else {
      Vehicle { ..truck("truck{number}", destination), length_mm: 16_500, weight_kg }
    }
  })

  // There's room for only one of car7 and car8.
  sailing = sailing_of(lanes, vehicles, limit: 50_000_000)
  expect ashore_by_branch_and_bound(sailing) == ["car8", "car10", "truck11", "car12", "truck13"]
  expect ids_ashore(pack(sailing)) == ashore_by_branch_and_bound(sailing)
}

test "of two vehicles that are alike, the later never sails without the earlier" {
  sailing = standard_sailing(u64(each(0..10)), each(2, 3, 6), each(21, 60))
  ashore = ids_ashore(pack(sailing, effort: 1))
  for at, earlier in sailing.vehicles {
    if not ashore.has(earlier.id) { continue }
    alike = sailing.vehicles[at..].filter(later => Vehicle { ..later, id: earlier.id } == earlier)
    expect alike.all(later => ashore.has(later.id))
  }
}

test "a long queue for one lane boards in order" {
  cars = List.filled_by(30, number => car("car{number}"))
  gap_mm = each(1, 500, 2500)
  sailing = sailing_of([lane("A", 28 * (4000 + gap_mm))], cars, gap_mm: gap_mm)
  expect ids_ashore(pack(sailing)) == ["car28", "car29"]
}
