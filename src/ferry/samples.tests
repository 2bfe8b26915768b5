// Short ways to describe a sailing or a plan, for the library's tests and the command's.
import random
import ./plan { Ashore, Placement, Plan, Reason }
import ./sailing { Description, End, Lane, Name, Sailing, Vehicle }

pub fn lane(id: Str, length_mm: Int, offset_mm: Int = 0, headroom_mm: Int = 4500) -> Lane {
  Lane { id, length_mm, headroom_mm, offset_mm, exit: :bow }
}

// A lane that's only high enough for cars, with its exit at the stern.
pub fn stern_lane(id: Str, length_mm: Int, offset_mm: Int = 0, entry: End? = none) -> Lane {
  Lane { id, length_mm, headroom_mm: 2000, offset_mm, exit: :stern, entry }
}

pub fn car(id: Str, destination: Str = "Mull") -> Vehicle {
  Vehicle { id, length_mm: 4000, height_mm: 1500, weight_kg: 1000, destination }
}

// A car that boards at a later port.
pub fn pickup(id: Str, origin: Str, destination: Str) -> Vehicle {
  Vehicle { ..car(id, destination), origin: some(copy origin) }
}

pub fn truck(id: Str, destination: Str = "Mull") -> Vehicle {
  Vehicle { id, length_mm: 12_000, height_mm: 4000, weight_kg: 20_000, destination }
}

pub fn van(id: Str, destination: Str = "Mull") -> Vehicle {
  Vehicle { id, length_mm: 7000, height_mm: 3000, weight_kg: 4000, destination }
}

// Returns that many like this one, with a number from 1 up after its id.
pub fn several(count: Int, vehicle: Vehicle) -> List<Vehicle> {
  List.filled_by(count, at => Vehicle { ..vehicle, id: "{vehicle.id}{at + 1}" })
}

// The route is Mull, Coll and then Tiree, and the gap is the default.
pub fn describe(lanes: [Lane], vehicles: [Vehicle], limit: Int = 1_000_000_000) -> Description {
  Description {
    ports: ["Mull", "Coll", "Tiree"],
    moment_limit_kg_mm: limit,
    lanes: copy lanes,
    vehicles: copy vehicles,
  }
}

pub fn sailing_of(
  lanes: [Lane],
  vehicles: [Vehicle],
  limit: Int = 1_000_000_000,
  gap_mm: Int = 500,
) -> Sailing {
  Sailing(Description { ..describe(lanes, vehicles, limit), gap_mm })
}

// Each vehicle aboard has a lane and a position, and each one ashore has a reason or none.
pub fn plan_of(aboard: [(Str, Str, Int)], ashore: [(Str, Reason?)] = []) -> Plan {
  Plan {
    aboard: aboard.map(((vehicle, lane_id, position_mm)) => Placement {
      vehicle,
      lane: lane_id,
      position_mm,
    }),
    ashore: ashore.map(((vehicle, reason)) => Ashore { vehicle, reason }),
  }
}

pub fn ids_ashore(plan: Plan) -> List<Text> { plan.ashore.map(left => copy left.vehicle) }

// Generated sailings have few different measurements, so that ties and exact fits are common.
pub type Grade = Int where 0 <= it <= 2
pub type Side = Int where -2 <= it <= 2
pub data SmallLane { length: Grade, headroom: Grade, side: Side, exit: End, entry: End? }
pub data SmallVehicle { length: Grade, height: Grade, weight: Grade, start: Grade, stop: Grade }

pub data SmallSailing {
  first_lane: SmallLane,
  other_lanes: List<SmallLane>,
  vehicles: List<SmallVehicle>,
  limit: Grade,
  gap: Grade,
} where other_lanes.size <= 2 and vehicles.size <= 6

pub fn SmallSailing.build(self, has_pickups: Bool = false) -> Sailing {
  gap_mm = [500, 1, 2500][@gap]
  var lanes = List<Lane>(), vehicles = List<Vehicle>()
  for number, small in [@first_lane] + @other_lanes {
    lanes.push(Lane {
      id: "L{number}",
      length_mm: [8000 + gap_mm, 12_000 + 2 * gap_mm, 18_000 + 2 * gap_mm][small.length],
      headroom_mm: [4000, 2000, 4500][small.headroom],
      offset_mm: 1500 * small.side,
      exit: small.exit,
      entry: small.entry,
    })
  }

  for number, small in @vehicles {
    (start, stop) = if has_pickups {
      (min(small.start, small.stop), max(small.start, small.stop))
    } else {
      (0, small.stop)
    }

    vehicles.push(Vehicle {
      id: "V{number}",
      length_mm: [4000, 5500, 10_000][small.length],
      height_mm: [1500, 2000, 4200][small.height],
      weight_kg: [1000, 2000, 5000][small.weight],
      destination: ["Mull", "Coll", "Tiree"][stop],
      origin: if start == 0 { none } else { some(copy ["Mull", "Coll"][start - 1]) },
    })
  }

  sailing_of(lanes, vehicles, [0, 3_000_000, 12_000_000][@limit], gap_mm)
}

// The numbers of lanes and vehicles at which the exhaustive search first stops being used.
pub const just_too_large = [(1, 21), (2, 13), (3, 11), (4, 9), (5, 8)]

// Draws a sailing with no known answer. The lanes hold from 60% to 120% of the queue, the deck may
// be lopsided, and the limit runs from nothing to a truck's moment.
pub fn random_sailing(seed: u64, lane_count: Int, vehicle_count: Int) -> Sailing {
  var rng = random.new(seed)
  gap_mm = [1, 500, 2500][rng.below(3)]
  vehicles = List.filled_by(
    vehicle_count,
    number => random_vehicle(edit rng, "V{number}", true, rng.below(3)),
  )
  queue_mm = vehicles.sum(vehicle => vehicle.length_mm + gap_mm)
  share_mm = queue_mm * rng.between(60, 120) / 100 / lane_count
  shift_mm = [0, 0, 700][rng.below(3)]
  lanes = List.filled_by(lane_count, number => Lane {
    id: "L{number}",
    length_mm: share_mm * rng.between(70, 130) / 100,
    headroom_mm: [2100, 4000, 4500][rng.below(3)],
    offset_mm: 3000 * number - 1500 * (lane_count - 1) + shift_mm,
    exit: End.all[rng.below(2)],
    entry: [none, some(End.bow), some(End.stern)][rng.below(3)],
  })

  limit = [0, 1_000_000, 5_000_000, 20_000_000, 100_000_000][rng.below(5)]
  sailing_of(lanes, vehicles, limit, gap_mm)
}

// Draws a sailing like those, but with six ports and trips between any two places. Its lanes are
// shorter, since only some of the queue is aboard on each leg.
pub fn random_route(seed: u64, lane_count: Int, vehicle_count: Int) -> Sailing {
  drawn = random_sailing(seed, lane_count, vehicle_count)
  ports: List<Name> = ["Mull", "Coll", "Tiree", "Barra", "Uist", "Harris"]
  var rng = random.new(~seed)
  vehicles = drawn.vehicles.map(vehicle => {
    (a, b) = (rng.below(6), rng.below(6))
    origin = if min(a, b) == 0 { none } else { some(copy ports[min(a, b) - 1]) }
    Vehicle { ..vehicle, origin, destination: ports[max(a, b)] }
  })

  Sailing(Description {
    ports,
    moment_limit_kg_mm: drawn.moment_limit_kg_mm,
    gap_mm: drawn.gap_mm,
    lanes: drawn.lanes.map(row => Lane { ..row, length_mm: row.length_mm * 3 / 4 }),
    vehicles,
  })
}

// Draws a queue for a deck that it may overfill threefold. Its vehicles come in three standard
// sizes, as a booking system's would, so many are alike.
pub fn standard_sailing(seed: u64, lane_count: Int, vehicle_count: Int) -> Sailing {
  var rng = random.new(seed)
  vehicles = List.filled_by(vehicle_count, number => {
    destination = ["Mull", "Coll", "Tiree"][rng.below(3)]
    if rng.below(3) == 0 {
      Vehicle { ..truck("V{number}", destination), weight_kg: 20_000 * rng.between(1, 2) }
    } else {
      car("V{number}", destination)
    }
  })

  length_mm = vehicles.sum(vehicle => vehicle.length_mm) * rng.between(33, 100) / 100 / lane_count
  lanes = List.filled_by(
    lane_count,
    number => lane("L{number}", length_mm, 3000 * number - 1500 * (lane_count - 1)),
  )
  sailing_of(lanes, vehicles, [2_000_000, 10_000_000, 50_000_000][rng.below(3)])
}

// Fills each lane with 8 random vehicles and 200 mm to spare, and sets the limit to just what that
// load needs, so they can all sail. Their bookings are shuffled, and `latecomers` more follow them.
pub fn full_sailing(seed: u64, lane_count: Int, latecomers: Int, gap_mm: Int = 500) -> Sailing {
  var rng = random.new(seed), lanes = List<Lane>(), vehicles = List<Vehicle>(), moments = [0, 0, 0]
  for number in 0..lane_count {
    is_high = number % 3 != 1
    offset_mm = 3000 * number - 1500 * (lane_count - 1)
    var length_mm = 200 - gap_mm
    for _ in 0..8 {
      stop = rng.below(3)
      vehicle = random_vehicle(edit rng, "V{vehicles.size}", is_high, stop)
      length_mm += vehicle.length_mm + gap_mm
      for leg in 0..=stop { moments[leg] += vehicle.weight_kg * offset_mm }
      vehicles.push(vehicle)
    }

    lanes.push(lane("L{number}", length_mm, offset_mm, if is_high { 4500 } else { 2100 }))
  }

  rng.shuffle(edit vehicles)
  for number in 0..latecomers {
    vehicles.push(random_vehicle(edit rng, "late{number}", true, number % 3))
  }

  limit = max(moments[0].abs(), max(moments[1].abs(), moments[2].abs()))
  sailing_of(lanes, vehicles, limit, gap_mm)
}

pub fn random_vehicle(edit rng: random.Rng, id: Str, may_be_truck: Bool, stop: Int) -> Vehicle {
  destination = ["Mull", "Coll", "Tiree"][stop]
  if may_be_truck and rng.below(3) == 0 {
    Vehicle {
      ..truck(id, destination),
      length_mm: rng.between(7000, 18_000),
      weight_kg: rng.between(5000, 44_000),
    }
  } else {
    Vehicle {
      ..car(id, destination),
      length_mm: rng.between(3600, 5200),
      weight_kg: rng.between(900, 2400),
    }
  }
}
