// A plan for a sailing. It holds only names and numbers, so it can be saved and edited by hand.
import json { Json }
import ./sailing { Name, max_measurement }

pub type Position = Int where 0 <= it <= max_measurement

pub data Placement {
  vehicle: Name,
  lane: Name,
  position_mm: Position,  // From the lane's exit end to the vehicle's nearer bumper.
}

// Why a vehicle can't join the ones that are aboard. Only the user can say that it's a no-show.
pub table Reason         | explanation: Str {
  too_tall               | "it's too tall for every lane"
  too_long               | "it's too long for every lane that's high enough"
  blocked                | "there's length free, but it would block or be blocked"
  no_room                | "the lanes that it fits are too full"
  unbalanced             | "wherever there's room, it would put the list over the limit"
  no_room_and_unbalanced | "the lanes that it fits are too full, and it would tip the ship in each"
  no_show                | "it didn't turn up"
}

// `pack` always gives a reason. A plan that's edited by hand may leave it out.
pub data Ashore { vehicle: Name, reason: Reason? = none }

pub data Plan {
  aboard: List<Placement>,  // In loading order, among those who board at the same place.
  ashore: List<Ashore> = [],
}

pub Placement is Json
pub Ashore is Json
pub Plan is Json
