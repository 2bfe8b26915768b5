import ./sailing { Millimeters }
import ./samples { car, lane, sailing_of, truck }

type VehicleNumber = Int where 0 <= it <= 2
type Place = Int where 0 <= it <= 2

test "the totals agree with a recount after any moves" (
  moves: List<(VehicleNumber, Place)>,
  gap_mm: Millimeters,
) {
  lanes = [lane("P", 8500, -3000), lane("S", 12_000, 2000)]
  vehicles = [car("x", "Mull"), car("y", "Tiree"), truck("z", "Coll")]
  sailing = sailing_of(lanes, vehicles, 2_500_000, gap_mm)
  var stowage = Stowage(sailing), places = [2, 2, 2]
  for (vehicle, place) in moves {
    stowage.move(vehicle, place)
    places[vehicle] = place
  }

  var overflow_mm = 0, moments = [0, 0, 0]
  for place in 0..=2 {
    occupants = [0, 1, 2].filter(vehicle => places[vehicle] == place)
    expect stowage.occupants[place].sorted().map(vehicle => Int(vehicle)) == occupants
    if place == 2 or occupants.is_empty() { continue }

    queue_mm = occupants.sum(vehicle => vehicles[vehicle].length_mm) + gap_mm * (occupants.size - 1)
    overflow_mm += max(queue_mm - lanes[place].length_mm, 0)
    for vehicle in occupants {
      for leg in 0..[1, 3, 2][vehicle] {
        moments[leg] += vehicles[vehicle].weight_kg * lanes[place].offset_mm
      }
    }
  }

  expect stowage.misfit_mm == overflow_mm
  expect stowage.excess_moment() == moments.sum(moment => max(moment.abs() - 2_500_000, 0))
  expect stowage.worst_moment() == max(moments[0].abs(), max(moments[1].abs(), moments[2].abs()))
}
