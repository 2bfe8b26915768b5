import ./plan { Placement }
import ./samples { Grade, car, lane, pickup, plan_of, sailing_of, truck }
import ./sailing { End, Lane, Vehicle }

fn two_cars() -> Sailing {
  sailing_of([lane("A", 8500), lane("B", 8500)], [car("x"), car("y")])
}

test "each vehicle is listed once, aboard or ashore" {
  expect find_faults(two_cars(), plan_of([("x", "A", 0)], [("y", none)])) == []
  expect find_faults(two_cars(), plan_of([], [("y", none), ("x", none)])) == []
  expect find_faults(two_cars(), plan_of([("x", "A", 0)])) == [:not_listed("y")]
  expect find_faults(two_cars(), plan_of([("x", "A", 0)], [("x", none), ("y", none)]))
    == [:listed_again("x")]
  expect find_faults(two_cars(), plan_of([("x", "A", 0), ("x", "B", 0)], [("y", none)]))
    == [:listed_again("x")]
}

test "a name that the sailing doesn't have is a fault" {
  expect find_faults(two_cars(), plan_of([("x", "C", 0)], [("y", none)])) == [:unknown_lane("C")]
  expect find_faults(two_cars(), plan_of([("z", "A", 0)], [("x", none), ("y", none)]))
    == [:unknown_vehicle("z")]
  expect find_faults(two_cars(), plan_of([], [("x", none), ("y", none), ("z", none)]))
    == [:unknown_vehicle("z")]
}

test "an unknown name aboard hides the other faults, but one ashore doesn't" {
  heap = [("x", "A", 0), ("y", "A", 0)]
  expect find_faults(two_cars(), plan_of([("x", "A", 0), ("y", "A", 0), ("z", "B", 0)]))
    == [:unknown_vehicle("z")]
  expect find_faults(two_cars(), plan_of(heap, [("z", none)]))
    == [:unknown_vehicle("z"), :too_close("y", "x")]
}

test "a fault names one other vehicle, however many are in the way" {
  sailing = sailing_of([lane("A", 20_000)], [car("x", "Coll"), car("y", "Coll"), car("z", "Mull")])
  expect find_faults(sailing, plan_of([("x", "A", 0), ("y", "A", 0), ("z", "A", 1)]))
    == [:too_close("y", "x"), :too_close("z", "x"), :stuck("z", "x"), :loaded_late("z", "x")]
}

test "a vehicle may touch the headroom and the end of its lane, but not pass them" {
  lanes = [lane("exact", 4000, headroom_mm: 1500), lane("low", 4000, headroom_mm: 1499)]
  sailing = sailing_of(lanes, [car("x")])
  expect find_faults(sailing, plan_of([("x", "exact", 0)])) == []
  expect find_faults(sailing, plan_of([("x", "exact", 1)])) == [:overhangs("x", "exact")]
  expect find_faults(sailing, plan_of([("x", "low", 0)])) == [:too_tall("x", "low")]
}

test "bumpers need the whole gap between them" {
  expect find_faults(two_cars(), plan_of([("x", "A", 4500), ("y", "A", 0)])) == []
  expect find_faults(two_cars(), plan_of([("x", "A", each(4499, 0)), ("y", "A", 0)]))
    == [:too_close("y", "x")]
  expect find_faults(two_cars(), plan_of([("x", "A", 0), ("y", "B", 0)])) == []
}

test "the gap between bumpers is the sailing's own" {
  gap_mm = each(1, 2500)
  sailing = sailing_of([lane("A", 20_000)], [car("x"), car("y")], gap_mm: gap_mm)
  expect find_faults(sailing, plan_of([("x", "A", 4000 + gap_mm), ("y", "A", 0)])) == []
  expect find_faults(sailing, plan_of([("x", "A", 3999 + gap_mm), ("y", "A", 0)]))
    == [:too_close("y", "x")]
}

test "a vehicle can't be behind one for a later port" {
  sailing = sailing_of([lane("A", 8500)], [car("early", "Coll"), car("late", "Tiree")])
  expect find_faults(sailing, plan_of([("late", "A", 4500), ("early", "A", 0)])) == []
  expect find_faults(sailing, plan_of([("early", "A", 4500), ("late", "A", 0)]))
    == [:stuck("early", "late")]
}

test "a lane is filled from the end that's farthest from its entry" {
  exit_first = plan_of([("x", "A", 0), ("y", "A", 4500)])
  exit_last = plan_of([("y", "A", 4500), ("x", "A", 0)])

  one_ramp =
    sailing_of([Lane { ..lane("A", 8500), entry: each(none, some(:bow)) }], [car("x"), car("y")])
  expect find_faults(one_ramp, exit_last) == []
  expect find_faults(one_ramp, exit_first) == [:loaded_late("y", "x")]

  drive_through = sailing_of([Lane { ..lane("A", 8500), entry: :stern }], [car("x"), car("y")])
  expect find_faults(drive_through, exit_first) == []
  expect find_faults(drive_through, exit_last) == [:loaded_late("x", "y")]
}

test "the ship has to stay balanced after a counterweight drives off" {
  lanes = [lane("P", 12_000, -3000), lane("S", 12_000, 3000)]
  trucks = [truck("early", "Mull"), truck("late", "Coll")]
  plan = plan_of([("early", "S", 0), ("late", "P", 0)])
  expect find_faults(sailing_of(lanes, trucks, 60_000_000), plan) == []
  expect find_faults(sailing_of(lanes, trucks, 59_999_999), plan)
    == [:over_limit("Coll", -60_000_000)]
}

test "the gap and the way off count only between vehicles that share a leg" {
  plan = plan_of([("x", "A", 100), ("y", "A", 0)])
  lanes = [lane("A", 9000)]
  y = pickup("y", "Mull", "Tiree")
  expect find_faults(sailing_of(lanes, [car("x", "Mull"), y]), plan) == []
  expect find_faults(sailing_of(lanes, [car("x", "Coll"), y]), plan)
    == [:too_close("y", "x"), :stuck("x", "y")]
}

test "the order of a plan counts only among those who board at the same place" {
  long = Vehicle { ..pickup("c", "Coll", "Tiree"), length_mm: 5000 }
  sailing = sailing_of([lane("A", 9500)], [car("a", "Tiree"), pickup("b", "Mull", "Coll"), long])
  expect find_faults(sailing, plan_of([("c", "A", 0), ("b", "A", 0), ("a", "A", 5500)])) == []

  both = sailing_of([lane("A", 8500)], [pickup("x", "Mull", "Coll"), pickup("y", "Mull", "Coll")])
  expect find_faults(both, plan_of([("y", "A", 4500), ("x", "A", 0)])) == []
  expect find_faults(both, plan_of([("x", "A", 0), ("y", "A", 4500)]))
    == [:cut_off("y", "x", "Mull")]
}

test "a vehicle can't pass one that boarded earlier, wherever that's listed" {
  cars = [car("a", "Mull"), car("b", "Tiree"), pickup("c", "Mull", "Tiree")]
  sailing = sailing_of([Lane { ..lane("A", 13_000), entry: :stern }], cars)
  expect find_faults(sailing, plan_of([("a", "A", 0), ("b", "A", 4500), ("c", "A", 0)]))
    == [:cut_off("c", "b", "Mull")]
  expect find_faults(sailing, plan_of([("c", "A", 0), ("a", "A", 0), ("b", "A", 4500)]))
    == [:cut_off("c", "b", "Mull")]
}

test "a vehicle adds to the moment only on the legs of its trip" {
  sailing = sailing_of([lane("S", 4000, 3000)], [pickup("x", "Mull", "Coll")], 2_999_999)
  expect find_faults(sailing, plan_of([("x", "S", 0)])) == [:over_limit("Coll", 3_000_000)]
}

// A car in one of a lane's four slots, which boards after some calls and drives off after more.
type Slot = Int where 0 <= it <= 3
data SlotBooking { slot: Slot, one_leg: Grade, other_leg: Grade }
type SlotBookings = List<SlotBooking> where it.size <= 4

fn SlotBooking.boards(self) -> Int { min(@one_leg, @other_leg) }

fn SlotBooking.leaves(self) -> Int { max(@one_leg, @other_leg) + 1 }

// Plays out the voyage, and says whether each car finds its way on and off clear.
fn can_be_driven(bookings: [SlotBooking], is_drive_through: Bool) -> Bool {
  var aboard = List<SlotBooking>()
  for calls in 0..=3 {
    leaving = aboard.filter(parked => parked.leaves() == calls)
    aboard.retain(parked => parked.leaves() != calls)
    if leaving.any(gone => aboard.any(parked => parked.slot <= gone.slot)) { return false }

    for next in bookings.filter(booking => booking.boards() == calls) {
      if aboard.any(parked => if is_drive_through {
        parked.slot >= next.slot
      } else {
        parked.slot <= next.slot
      }) {
        return false
      }

      aboard.push(next)
    }
  }

  true
}

test "an edited plan passes exactly when it can be driven" (bookings: SlotBookings, entry: End) {
  ports = ["Mull", "Coll", "Tiree"]
  var cars = List<Vehicle>(), plan = Plan { aboard: [] }
  for number, booking in bookings {
    (id, destination) = ("V{number}", ports[booking.leaves() - 1])
    cars.push(
      if booking.boards() == 0 {
        car(id, destination)
      } else {
        pickup(id, ports[booking.boards() - 1], destination)
      }
    )
    plan.aboard.push(Placement { vehicle: id, lane: "A", position_mm: 4500 * booking.slot })
  }

  sailing = sailing_of([Lane { ..lane("A", 17_500), entry }], cars)
  expect find_faults(sailing, plan).is_empty() == can_be_driven(bookings, entry == :stern)
}
