// A plan for a sailing. It holds only names and numbers, so it can be saved and edited by hand.
import json { Json }
import ./sailing { Name, max_measurement }

pub type Position = Int where 0 <= it <= max_measurement

pub data Placement {
  vehicle: Name,
  lane: Name,
  position_mm: Position,  // From the lane's exit end to the vehicle's nearer bumper.
}

pub data Ashore { vehicle: Name }

pub data Plan {
  aboard: List<Placement>,  // In loading order.
  ashore: List<Ashore> = [],
}

pub Placement is Json
pub Ashore is Json
pub Plan is Json
