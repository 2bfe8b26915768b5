// Short ways for the tests to describe a sailing.
import ./plan { Ashore, Placement, Plan }
import ./sailing { Description, End, Lane, Sailing, Vehicle }

pub fn lane(id: Str, length_mm: Int, offset_mm: Int = 0, headroom_mm: Int = 4500) -> Lane {
  Lane { id, length_mm, headroom_mm, offset_mm, exit: :bow }
}

pub fn car(id: Str, destination: Str = "Mull") -> Vehicle {
  Vehicle { id, length_mm: 4000, height_mm: 1500, weight_kg: 1000, destination }
}

pub fn truck(id: Str, destination: Str = "Mull") -> Vehicle {
  Vehicle { id, length_mm: 12_000, height_mm: 4000, weight_kg: 20_000, destination }
}

// The route is Mull, Coll and then Tiree, and the gap is 500 mm.
pub fn describe(lanes: [Lane], vehicles: [Vehicle], limit: Int = 1_000_000_000) -> Description {
  Description {
    ports: ["Mull", "Coll", "Tiree"],
    moment_limit_kg_mm: limit,
    lanes: copy lanes,
    vehicles: copy vehicles,
  }
}

pub fn sailing_of(lanes: [Lane], vehicles: [Vehicle], limit: Int = 1_000_000_000) -> Sailing {
  Sailing(describe(lanes, vehicles, limit))
}

// Each placement is a vehicle, a lane and a position.
pub fn plan_of(aboard: [(Str, Str, Int)], ashore: [Str] = []) -> Plan {
  Plan {
    aboard: aboard.map(((vehicle, lane_id, position_mm)) => Placement {
      vehicle,
      lane: lane_id,
      position_mm,
    }),
    ashore: ashore.map(vehicle => Ashore { vehicle }),
  }
}

// Generated sailings have few different measurements, so that ties and exact fits are common.
pub type Grade = Int where 0 <= it <= 2
pub type Side = Int where -2 <= it <= 2
pub data SmallLane { length: Grade, headroom: Grade, side: Side, exit: End, entry: End? }
pub data SmallVehicle { length: Grade, height: Grade, weight: Grade, stop: Grade }

pub data SmallSailing {
  first_lane: SmallLane,
  other_lanes: List<SmallLane>,
  vehicles: List<SmallVehicle>,
  limit: Grade,
} where other_lanes.size <= 2 and vehicles.size <= 6

pub fn SmallSailing.build(self) -> Sailing {
  var lanes = List<Lane>(), vehicles = List<Vehicle>()
  for number, small in [@first_lane] + @other_lanes {
    lanes.push(Lane {
      id: "L{number}",
      length_mm: [8500, 13_000, 19_000][small.length],
      headroom_mm: [4000, 2000, 4500][small.headroom],
      offset_mm: 1500 * small.side,
      exit: small.exit,
      entry: small.entry,
    })
  }

  for number, small in @vehicles {
    vehicles.push(Vehicle {
      id: "V{number}",
      length_mm: [4000, 5500, 10_000][small.length],
      height_mm: [1500, 2000, 4200][small.height],
      weight_kg: [1000, 2000, 5000][small.weight],
      destination: ["Mull", "Coll", "Tiree"][small.stop],
    })
  }

  sailing_of(lanes, vehicles, [0, 3_000_000, 12_000_000][@limit])
}
