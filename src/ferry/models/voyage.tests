// Plays out a plan's voyage, using none of the library's rules.
import ../plan { Placement, Plan }
import ../sailing { Lane, Name, Sailing, Vehicle }

// A vehicle aboard, which covers its lane from `near_mm` to `far_mm`, measured from the exit.
data Berth { vehicle: Vehicle, lane: Lane, near_mm: Int, far_mm: Int }

// Expects everyone to get on and off, and the ship to be within its limit on every leg.
pub fn sail(sailing: Sailing, plan: Plan) {
  listed = plan.aboard.map(placed => placed.vehicle) + plan.ashore.map(left => left.vehicle)
  expect listed.sorted() == sailing.vehicles.map(vehicle => vehicle.id).sorted()

  var aboard = List<Berth>(), next = 0, place: Name? = none
  for port in sailing.ports {
    while plan.aboard.get(next) is some(placed) and booking(sailing, placed).origin == place {
      aboard.push(drive_on(sailing, aboard, placed))
      next += 1
    }

    moment = aboard.sum(berth => berth.vehicle.weight_kg * berth.lane.offset_mm)
    expect moment.abs() <= sailing.moment_limit_kg_mm
    leaving = aboard.filter(berth => berth.vehicle.destination == port)
    aboard.retain(berth => berth.vehicle.destination != port)
    expect leaving.all(berth => is_clear(aboard, berth.lane, 0, berth.far_mm))
    place = some(copy port)
  }

  expect next == plan.aboard.size and aboard.is_empty()
}

fn booking(sailing: Sailing, placed: Placement) -> Vehicle {
  sailing.vehicles.first_where(v => v.id == placed.vehicle) else panic("not booked")
}

fn drive_on(sailing: Sailing, aboard: [Berth], placed: Placement) -> Berth {
  vehicle = booking(sailing, placed)
  row = sailing.lanes.first_where(l => l.id == placed.lane) else panic("no such lane")
  near_mm = placed.position_mm
  far_mm = near_mm + vehicle.length_mm
  expect vehicle.height_mm <= row.headroom_mm and far_mm <= row.length_mm

  // The way in has to be clear, and so does one gap beyond the vehicle.
  expect if row.entry is none or row.entry == row.exit {
    is_clear(aboard, row, 0, far_mm + sailing.gap_mm)
  } else {
    is_clear(aboard, row, near_mm - sailing.gap_mm, row.length_mm)
  }

  Berth { vehicle, lane: row, near_mm, far_mm }
}

fn is_clear(aboard: [Berth], row: Lane, from_mm: Int, to_mm: Int) -> Bool {
  aboard.all(berth => berth.lane.id != row.id or berth.far_mm <= from_mm or to_mm <= berth.near_mm)
}
