import ./exhaustive
import ./samples { SmallSailing }

test "a repair is safe, and keeps everyone who must sail" (small: SmallSailing, newcomer: Size) {
  sailing = small.build()
  if sailing.vehicles.is_empty() { return }

  number = newcomer % sailing.vehicles.size
  earlier = List.filled_by(sailing.vehicles.size, vehicle => vehicle < number)
  start = exhaustive.find_stowage(sailing, earlier) else return
  if start.is_aboard(number) { return }

  must_sail = List.filled_by(sailing.vehicles.size, vehicle => vehicle <= number)
  var repairer = Repairer { effort: 10, exchanger: Exchanger(), steps_in_hand: 0 }
  repaired = repairer.board(start, number, must_sail) else return
  expect repaired.is_safe()
  for vehicle, place in repaired.place_of {
    expect if place == repaired.ashore() {
      not must_sail[vehicle]
    } else {
      repaired.suits(vehicle, place)
    }
  }
}
