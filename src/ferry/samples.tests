// Short ways for the tests to describe a sailing.
import ./plan { Ashore, Placement, Plan }
import ./sailing { Description, Lane, Sailing, Vehicle }

pub fn lane(id: Str, length_mm: Int, offset_mm: Int = 0, headroom_mm: Int = 4500) -> Lane {
  Lane { id, length_mm, headroom_mm, offset_mm, exit: :bow }
}

pub fn car(id: Str, destination: Str = "Mull") -> Vehicle {
  Vehicle { id, length_mm: 4000, height_mm: 1500, weight_kg: 1000, destination }
}

pub fn truck(id: Str, destination: Str = "Mull") -> Vehicle {
  Vehicle { id, length_mm: 12_000, height_mm: 4000, weight_kg: 20_000, destination }
}

// The route is Mull, Coll and then Tiree, and the gap is 500 mm.
pub fn describe(lanes: [Lane], vehicles: [Vehicle], limit: Int = 1_000_000_000) -> Description {
  Description {
    ports: ["Mull", "Coll", "Tiree"],
    moment_limit_kg_mm: limit,
    lanes: copy lanes,
    vehicles: copy vehicles,
  }
}

pub fn sailing_of(lanes: [Lane], vehicles: [Vehicle], limit: Int = 1_000_000_000) -> Sailing {
  Sailing(describe(lanes, vehicles, limit))
}

// Each placement is a vehicle, a lane and a position.
pub fn plan_of(aboard: [(Str, Str, Int)], ashore: [Str] = []) -> Plan {
  Plan {
    aboard: aboard.map(((vehicle, lane_id, position_mm)) => Placement {
      vehicle,
      lane: lane_id,
      position_mm,
    }),
    ashore: ashore.map(vehicle => Ashore { vehicle }),
  }
}
