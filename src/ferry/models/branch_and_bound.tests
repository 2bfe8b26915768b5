// Works out exactly who should sail, on sailings that are too large for brute force. It skips each
// branch that can't beat the best so far or be balanced, and shares no code with the library's
// search.
import ../sailing { Sailing }
import ../samples { SmallSailing }
import ./brute_force { ashore_by_brute_force }
import ./parking { Visit, can_share, visit_of }

// Returns the ids of those whom the order of priority leaves ashore.
pub fn ashore_by_branch_and_bound(sailing: Sailing) -> List<Text> {
  var trial = Trial {
    sailing,
    visits: sailing.vehicles.map(vehicle => visit_of(sailing, vehicle)),
    queues_mm: List.filled(sailing.lanes.size, -sailing.gap_mm),
    members: List.filled(sailing.lanes.size, 0),
    moments: List.filled(sailing.ports.size, 0),
  }

  trial.extend(0, 0)
  last = sailing.vehicles.size - 1
  var ashore = List<Text>()
  for at, vehicle in sailing.vehicles {
    if (trial.best_score >> (last - at)) % 2 == 0 { ashore.push(vehicle.id) }
  }

  ashore
}

// A score has one bit for each vehicle that's aboard, and the first booking has the highest.
type Trial {
  sailing: read Sailing,
  visits: List<Visit>,
  queues_mm: List<Int>,
  members: List<Int>,  // By lane, with a bit for each vehicle that's in it.
  moments: List<Int>,
  best_score: Int = 0,
  known_to_fit: Map<(Int, Int), Bool> = Map(),  // By lane and members.
}

fn Trial.has_room(edit self, lane: Int, at: Int) -> Bool {
  sailing = @sailing
  row = sailing.lanes[lane]
  if not sailing.has_pickups {
    return @queues_mm[lane] + sailing.gap_mm + sailing.vehicles[at].length_mm <= row.length_mm
  }

  members = @members[lane] + (1 << at)
  if @known_to_fit.get((lane, members)) is some(fits) { return fits }

  var visits = List<Visit>()
  for number, visit in @visits {
    if (members >> number) % 2 == 1 { visits.push(visit) }
  }

  fits = can_share(row, sailing.gap_mm, visits, is_quick: true)
  @known_to_fit[(lane, members)] = fits
  fits
}

// Tries every way to place the vehicles from `at` on that could beat the best score.
fn Trial.extend(edit self, at: Int, score: Int) {
  sailing = @sailing
  left = sailing.vehicles.size - at
  if ((score + 1) << left) - 1 <= @best_score or not @could_balance(at) { return }
  if left == 0 {
    @best_score = score
    return
  }

  vehicle = sailing.vehicles[at]
  visit = @visits[at]
  space_mm = sailing.gap_mm + vehicle.length_mm
  for number, lane in sailing.lanes {
    if vehicle.height_mm > lane.headroom_mm or not @has_room(number, at) { continue }

    @queues_mm[number] += space_mm
    @members[number] += 1 << at
    for leg in visit.boards..visit.leaves { @moments[leg] += vehicle.weight_kg * lane.offset_mm }
    @extend(at + 1, 2 * score + 1)
    for leg in visit.boards..visit.leaves { @moments[leg] -= vehicle.weight_kg * lane.offset_mm }
    @members[number] -= 1 << at
    @queues_mm[number] -= space_mm
  }

  @extend(at + 1, 2 * score)
}

// Says whether the vehicles from `at` on are heavy enough to bring every leg within the limit.
fn Trial.could_balance(self, at: Int) -> Bool {
  var reach_mm = 0
  for lane in @sailing.lanes { reach_mm = max(reach_mm, lane.offset_mm.abs()) }
  for leg, moment in @moments {
    var weight_kg = 0
    for later in at..@sailing.vehicles.size {
      if @visits[later].sails(leg) { weight_kg += @sailing.vehicles[later].weight_kg }
    }

    if moment.abs() > @sailing.moment_limit_kg_mm + weight_kg * reach_mm { return false }
  }

  true
}

test "branch and bound agrees with counting through every arrangement" (small: SmallSailing) {
  sailing = small.build(has_pickups: each(false, true))
  expect ashore_by_branch_and_bound(sailing) == ashore_by_brute_force(sailing)
}
