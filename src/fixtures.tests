// Sites for the tests to work on.

import ./crane { Crane }
import ./geometry { Point }
import ./plan { Area, Berth, Clearance, Lift, Load, Place, Plan, Truck }
import ./reach { ReachRow }

// Takes metres.
pub fn point(x: Int, y: Int) -> Point { Point { x: x * 1000, y: y * 1000 } }

pub fn rectangle(west: Int, south: Int, east: Int, north: Int) -> Area {
  Area { corners: [point(west, south), point(east, south), point(east, north), point(west, north)] }
}

// It moves a metre or a degree in a second, so times are easy to work out by hand.
pub fn crane_at(x: Int, y: Int, parking_degrees: Int = 0, metres_high: Int = 30) -> Crane {
  Crane {
    mast: point(x, y),
    height: metres_high * 1000,
    jib: 40_000,
    counter_jib: 10_000,
    min_radius: 3000,
    reach: [
      ReachRow { radius: 20_000, capacity: 8000 },
      ReachRow { radius: 40_000, capacity: 3000 },
    ],
    hoist_speed: 1000,
    trolley_speed: 1000,
    slew_speed: 1000,
    parking_bearing: parking_degrees * 1000,
  }
}

// A tonne with no size, from the ground to the ground.
pub fn lift_between(crane: Size, from: Point, to: Point) -> Lift {
  Lift {
    crane,
    load: Load { weight: 1000, radius: 0, depth: 0 },
    pickup: Place { point: from, height: 0 },
    landing: Place { point: to, height: 0 },
    rigging_seconds: 60,
    unrigging_seconds: 40,
    not_before: 0,
    truck: none,
  }
}

pub fn plan_of(cranes: [Crane], lifts: [Lift] = []) -> Plan {
  clearance = Clearance { horizontal: 2000, vertical: 3000 }
  Plan { cranes, clearance, forbidden_areas: [], trucks: [], lifts, weather: [] }
}

// The crane in README.md.
pub const readme_crane = Crane { ..crane_at(0, 0), slew_speed: 3000 }

// The lift in README.md, with no truck. From its start, it's lifted off after 198 s, done after
// 369 s and parked after 396 s.
pub const readme_lift = Lift {
  crane: 0,
  load: Load { weight: 2500, radius: 1500, depth: 3000 },
  pickup: Place { point: point(25, 0), height: 1000 },
  landing: Place { point: point(0, 15), height: 12_000 },
  rigging_seconds: 120,
  unrigging_seconds: 90,
  not_before: 0,
  truck: none,
}

pub fn readme_plan() -> Plan {
  Plan { ..plan_of([readme_crane], [lift_on(0, truck: 0)]), trucks: [at_kerb(8 * 3600)] }
}

// A copy of the crane in README.md, whose jib passes over that one's.
pub fn tall_crane_at(x: Int, y: Int, parking_degrees: Int) -> Crane {
  Crane {
    ..readme_crane,
    mast: point(x, y),
    height: 45_000,
    parking_bearing: parking_degrees * 1000,
  }
}

// The crane in README.md, a copy of it that's 200 m east, and two berths.
pub fn site(lifts: [Lift], trucks: [Truck] = []) -> Plan {
  cranes = [readme_crane, Crane { ..readme_crane, mast: point(200, 0) }]
  Plan { ..plan_of(cranes, lifts), trucks, berths: two_berths }
}

// The lift in README.md, on either of the cranes that `site` has.
pub fn lift_on(
  crane: Size,
  follows: Size? = none,
  truck: Size? = none,
  not_before: Int = 0,
) -> Lift {
  var lift = Lift { ..readme_lift, crane, follows, truck, not_before }
  lift.pickup.point.x += 200_000 * crane
  lift.landing.point.x += 200_000 * crane
  lift
}

pub fn at_kerb(arrives_at: Int) -> Truck { Truck { arrives_at } }
pub fn for_berth(berth: Size, arrives_at: Int) -> Truck { Truck { arrives_at, berth } }

// Three cranes that all reach one unloading bay, and park facing away from it.
pub const bay_point = point(0, 0)
pub const bay_cranes: List<Crane> = [crane_at(-30, 0, 270), crane_at(30, 0, 90), crane_at(0, 40, 0)]

pub const two_berths: List<Berth> = [
  Berth { drive_in_seconds: 60, drive_out_seconds: 40 },
  Berth { drive_in_seconds: 100, drive_out_seconds: 50 },
]
