// Which booking the warning names, and which are ruled out.
import ./ferry { Ashore, Vehicle, pack, pack_with_warning }
import ./models/branch_and_bound { ashore_by_branch_and_bound }
import ./samples {
  car, ids_ashore, just_too_large, lane, pickup, random_route, random_sailing, sailing_of, several,
  truck,
}

// With no effort the search gives up often, so many of these have a warning and many don't.
test "priority is exact up to the booking that the warning names, or throughout if there's none" {
  set_time_limit(120s)
  (lanes, vehicles) = just_too_large[each(0..just_too_large.size)]
  for seed in 0..20 {
    for sailing in [
      random_sailing(u64(seed), lanes, vehicles),
      random_route(u64(seed), lanes, vehicles),
    ] {
      packed = pack_with_warning(sailing, effort: 0)
      expect packed.plan == pack(sailing, effort: 0)
      ashore = ids_ashore(packed.plan)
      if packed.gave_up_on is some(id) { expect ashore.has(id) }

      fairest = ashore_by_branch_and_bound(sailing)
      for vehicle in sailing.vehicles {
        if packed.gave_up_on == vehicle.id { break }
        expect ashore.has(vehicle.id) == fairest.has(vehicle.id)
      }
    }
  }
}

test "the library names the first booking that it gave up on, past those that can never sail" {
  lanes = [lane("P", 100_000, -1000), lane("S", 100_000, 1000)]
  crane = Vehicle { ..truck("crane"), height_mm: 5000 }
  train = Vehicle { ..truck("train"), length_mm: 100_001 }
  oversized: List<Vehicle> = each([], [crane, train])
  sailing = sailing_of(lanes, oversized + several(14, car("c", "Coll")), limit: 0)
  expect pack_with_warning(sailing, effort: 0).gave_up_on == "c1"
  expect pack_with_warning(sailing).gave_up_on is none
}

test "a booking is ruled out if just the last leg of its trip is full" {
  cars = several(20, pickup("c", "Coll", "Tiree")) + [car("through", "Tiree")]
  packed = pack_with_warning(sailing_of([lane("A", 44_500), lane("B", 44_500)], cars))
  expect packed.plan.ashore == [Ashore { vehicle: "through", reason: :no_room }]
  expect packed.gave_up_on is none
}
