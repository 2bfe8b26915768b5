// Packs a small sailing with the library, strikes off a no-show, and checks an edit by hand.
import ferry { Description, Lane, Sailing, Vehicle }

fn main() {
  sailing = Sailing(Description {
    ports: ["Mull", "Tiree"],
    moment_limit_kg_mm: 10_000_000,
    lanes: [
      Lane { id: "port", length_mm: 18_000, headroom_mm: 4500, offset_mm: -3000, exit: :stern },
      Lane { id: "starboard", length_mm: 18_000, headroom_mm: 4500, offset_mm: 3000, exit: :stern },
    ],
    vehicles: [
      Vehicle {
        id: "tanker",
        length_mm: 10_000,
        height_mm: 3500,
        weight_kg: 18_000,
        destination: "Tiree",
      },
      Vehicle {
        id: "coach",
        length_mm: 12_000,
        height_mm: 3600,
        weight_kg: 16_000,
        destination: "Tiree",
      },
      Vehicle {
        id: "crane",
        length_mm: 9000,
        height_mm: 4800,
        weight_kg: 24_000,
        destination: "Mull",
      },
      Vehicle { id: "car", length_mm: 4300, height_mm: 1500, weight_kg: 1300, destination: "Mull" },
    ],
  })

  var plan = ferry.pack(sailing)
  for placed in plan.aboard {
    Console.print(
      "Load {placed.vehicle} into lane {placed.lane}, {placed.position_mm} mm from its exit."
    )
  }

  for left in plan.ashore {
    if left.reason is some(reason) { Console.print("Leave {left.vehicle}: {reason.explanation}.") }
  }

  // The car doesn't turn up. This would fail if the ship needed its weight.
  plan = ferry.strike_off(sailing, plan, ["car"])
  Console.print("Without the car, {plan.aboard.size} sail.")

  // The coach is taken off by hand, and it was the tanker's counterweight.
  plan.aboard.retain(placed => placed.vehicle != "coach")
  plan.ashore.push(ferry.Ashore { vehicle: "coach" })
  for fault in ferry.find_faults(sailing, plan) { Console.print("Without the coach: {fault}.") }
}
