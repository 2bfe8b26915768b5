// Works out exactly who should sail by counting through every arrangement. It's the plainest model
// of priority, but only quick enough for about six vehicles.
import ../sailing { Sailing }
import ./parking { Visit, can_share, visit_of }

// Returns the ids of those whom the order of priority leaves ashore. Each vehicle scores more than
// all the later ones together.
pub fn ashore_by_brute_force(sailing: Sailing) -> List<Text> {
  places = sailing.lanes.size + 1
  count = sailing.vehicles.size
  var best_score = -1, best = List<Text>()
  for arrangement in 0..places.pow(count) {
    lane_of = List.filled_by(count, at => arrangement / places.pow(at) % places)
    var score = 0
    for place in lane_of {
      score = 2 * score + if place < sailing.lanes.size { 1 } else { 0 }
    }

    if score <= best_score or not is_workable(sailing, lane_of) { continue }
    best_score = score
    best.clear()
    for at, place in lane_of {
      if place == sailing.lanes.size { best.push(sailing.vehicles[at].id) }
    }
  }

  best
}

// Says whether the vehicles can sail in these lanes, where a number past the last lane is ashore.
pub fn is_workable(sailing: Sailing, lane_of: [Int], is_quick: Bool = false) -> Bool {
  var moments = List.filled(sailing.ports.size, 0)
  var queues = List.filled(sailing.lanes.size, List<Visit>())
  for at, vehicle in sailing.vehicles {
    each_lane = sailing.lanes.get(lane_of[at]) else continue
    if vehicle.height_mm > each_lane.headroom_mm { return false }
    visit = visit_of(sailing, vehicle)
    queues[lane_of[at]].push(visit)
    for leg in visit.boards..visit.leaves {
      moments[leg] += vehicle.weight_kg * each_lane.offset_mm
    }
  }

  if moments.any(moment => moment.abs() > sailing.moment_limit_kg_mm) { return false }
  for number, queue in queues {
    if not can_share(sailing.lanes[number], sailing.gap_mm, queue, is_quick) { return false }
  }

  true
}
