// Turns a choice of lanes into positions and a loading order.
import ./plan { Placement }
import ./stowage { Stowage }

data Queued { placement: Placement, moment: Int }

// Returns the placements in loading order. No lane may be overfull.
//
// The lanes take turns so that the ship stays near upright at the quay: whichever lane's next
// vehicle leaves the smallest moment goes next.
pub fn lay_out(stowage: Stowage) -> List<Placement> {
  var queues = List.filled_by(stowage.sailing.lanes.size, lane => queue_for(stowage, lane))
  var order = List<Placement>(), moment: i128 = 0
  loop {
    queues.retain(queue => not queue.is_empty())
    lane =
      queues.find_min_by(queue => (moment + queue[queue.size - 1].moment).abs()) else return order
    next = queues[lane].pop() else panic("the empty queues were dropped")
    moment += next.moment
    order.push(next.placement)
  }
}

// Lines a lane's vehicles up from its exit in the order of their ports. The one to load first is
// last in the result.
fn queue_for(stowage: Stowage, lane_number: Size) -> List<Queued> {
  sailing = stowage.sailing
  lane = sailing.lanes[lane_number]
  var queue = List<Queued>(), position_mm = 0
  for number in stowage.occupants[lane_number].sorted_by(
    number => (sailing.stops[number], number)
  ) {
    vehicle = sailing.vehicles[number]
    placement = Placement { vehicle: vehicle.id, lane: lane.id, position_mm }
    queue.push(Queued { placement, moment: vehicle.moment_in(lane) })
    position_mm += stowage.space_mm(number)
  }

  if lane.is_drive_through() { queue.reverse() }
  queue
}
