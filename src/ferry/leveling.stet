// Evens out the list, since the search stops as soon as that's within the limit.
import ./exchange { Exchanger, Terms }
import ./places { can_sail, takes_the_same }
import ./stowage { Stowage }

const leveling_steps_per_vehicle = 200

// Takes off as much of the list as it easily can, without changing who's aboard.
pub fn level(edit stowage: Stowage) {
  spec sailing = (old stowage).sailing
  proved require can_sail(stowage.sailing, stowage.place_of)
  claim identical(stowage.sailing, sailing) and can_sail(sailing, stowage.place_of)
  claim takes_the_same(sailing, (old stowage).place_of, stowage.place_of)

  var exchanger = Exchanger(), worst = stowage.worst_moment()
  for _ in 0..leveling_steps_per_vehicle * stowage.place_of.size {
    invariant identical(stowage.sailing, sailing) and can_sail(sailing, stowage.place_of)
    invariant worst <= sailing.moment_limit_kg_mm

    if worst == 0 { return }
    exchanger.exchange(edit stowage, Terms { must_sail: [], may_use_shore: false }, round: 0)
    if stowage.everyone_fits() and stowage.worst_moment() <= worst {
      worst = stowage.worst_moment()
    } else {
      exchanger.undo(edit stowage)
    }
  }
}
