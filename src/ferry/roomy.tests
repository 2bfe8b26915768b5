// Draws sailings with pickups around a plan for everyone, with room and balance to spare. Only
// headroom and who's in whose way can make them hard.
import random { Rng }
import ./ferry { pack }
import ./models/parking { Visit, are_together, may_be_ahead }
import ./sailing { Description, End, Lane, Name, Sailing, Vehicle }
import ./samples { lane, random_vehicle }

// Every other lane is low, and each is twice as long as the plan needs.
fn roomy_route(seed: u64, lane_count: Int, vehicle_count: Int) -> Sailing {
  var rng = random.new(seed)
  ports: List<Name> = List.filled_by(rng.between(3, 8), number => "P{number}")
  var lanes = List<Lane>(), vehicles = List<Vehicle>()
  for number in 0..lane_count {
    is_high = number % 2 == 1
    row = Lane {
      ..lane("L{number}", 1, 3000 * number - 1500, if is_high { 4500 } else { 2100 }),
      entry: End.all[rng.below(2)],
    }

    trips = draw_trips(edit rng, row, ports.size)
    var visits = List<Visit>()
    for _ in 0..vehicle_count / lane_count {
      trip = trips[rng.below(trips.size)]
      vehicle = Vehicle {
        ..random_vehicle(edit rng, "V{vehicles.size}", is_high, 0),
        origin: if trip.boards == 0 { none } else { some(copy ports[trip.boards - 1]) },
        destination: ports[trip.leaves - 1],
      }

      visits.push(Visit { ..trip, length_mm: vehicle.length_mm })
      vehicles.push(vehicle)
    }

    lanes.push(Lane { ..row, length_mm: 2 * length_needed(row, visits) })
  }

  // It's hardest when the cars have settled in before the first truck is booked.
  rng.shuffle(edit vehicles)
  if rng.below(2) == 0 { vehicles.sort_by(vehicle => vehicle.height_mm) }
  Sailing(Description { ports, moment_limit_kg_mm: Int.max_value(), lanes, vehicles })
}

// Returns one or more trips that can all share the lane.
fn draw_trips(edit rng: Rng, row: Lane, port_count: Int) -> List<Visit> {
  var trips = List<Visit>()
  for _ in 0..rng.between(1, 12) {
    (a, b) = (rng.below(port_count), rng.below(port_count))
    trip = Visit { boards: min(a, b), leaves: max(a, b) + 1, length_mm: 0 }
    can_share = trips.all(other => {
      not are_together(trip, other)
        or may_be_ahead(row, trip, other)
        or may_be_ahead(row, other, trip)
    })

    if can_share { trips.push(trip) }
  }

  trips
}

// Parks the vehicles from the exit, with the default gap, and returns where the farthest one ends.
fn length_needed(row: Lane, visits: [Visit]) -> Int {
  toward_entry = if row.entry == row.exit { -1 } else { 1 }
  var parked = List<(Visit, Int)>()
  for next in visits.sorted_by(visit => (visit.leaves, toward_entry * visit.boards)) {
    var position_mm = 0
    for (ahead, end_mm) in parked {
      if are_together(ahead, next) { position_mm = max(position_mm, end_mm + 500) }
    }

    parked.push((next, position_mm + next.length_mm))
  }

  parked.map(((_, end_mm)) => end_mm).max() else panic("each lane has a vehicle")
}

test "everyone sails from a roomy deck with pickups, at the usual effort" {
  set_time_limit(120s)
  (lanes, vehicles) = each((2, 24), (2, 80), (2, 200), (3, 60), (4, 80), (6, 120))
  var unlucky = List<Int>()
  for seed in 0..100 {
    if not pack(roomy_route(u64(seed), lanes, vehicles)).ashore.is_empty() { unlucky.push(seed) }
  }

  expect unlucky == []
}
