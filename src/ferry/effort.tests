// Where the exhaustive search stops, and how near the random one comes to it at each effort.
import ./exhaustive
import ./ferry { Effort, default_effort, pack }
import ./models/branch_and_bound { ashore_by_branch_and_bound }
import ./models/voyage { sail }
import ./samples { full_sailing, ids_ashore, just_too_large, random_route, random_sailing }

test "the exhaustive search takes every sailing up to about a million arrangements" {
  for (lanes, vehicles) in just_too_large {
    expect exhaustive.is_practical(random_sailing(0, lanes, vehicles - 1))
    expect not exhaustive.is_practical(random_sailing(0, lanes, vehicles))
  }
}

// Returns the seeds for which `pack` leaves anyone ashore but those whom the exact rule does.
fn unfair_seeds(
  lanes: Int,
  vehicles: Int,
  seeds: Int,
  effort: Effort,
  has_pickups: Bool = false,
) -> List<Int> {
  var unfair = List<Int>()
  for seed in 0..seeds {
    sailing = if has_pickups {
      random_route(u64(seed), lanes, vehicles)
    } else {
      random_sailing(u64(seed), lanes, vehicles)
    }

    plan = pack(sailing, effort)
    sail(sailing, plan)
    if ids_ashore(plan) != ashore_by_branch_and_bound(sailing) { unfair.push(seed) }
  }

  unfair
}

test "just beyond the exhaustive search, the usual effort follows priority on these sailings" {
  set_time_limit(120s)
  (lanes, vehicles) = just_too_large[each(0..just_too_large.size)]
  expect unfair_seeds(lanes, vehicles, 10, default_effort) == []
}

// The random search isn't exact. When this was written it missed 2 of these 200, and with no effort
// at all it missed 76.
test "just beyond the exhaustive search, an effort of 1 misses priority at most 1 time in 50" {
  set_time_limit(120s)
  unfair = just_too_large.flat_map(((lanes, vehicles)) => unfair_seeds(lanes, vehicles, 40, 1))
  expect unfair.size <= 4
}

test "just beyond the exhaustive search with pickups, an effort of 1 misses at most 1 time in 50" {
  set_time_limit(240s)
  unfair = just_too_large.flat_map(
    ((lanes, vehicles)) => unfair_seeds(lanes, vehicles, 40, 1, has_pickups: true)
  )
  expect unfair.size <= 4
}

test "with no effort, a large sailing is still safe, but takes fewer" {
  sailing = full_sailing(1, 8, latecomers: 0)
  expect pack(sailing).ashore.is_empty() and not pack(sailing, effort: 0).ashore.is_empty()
}
