// Crowded sites with busy days, made from a seed.

import random
import /src/crane { Crane }
import /src/fixtures { readme_plan, two_berths }
import /src/geometry { Point }
import /src/plan { Area, Berth, Clearance, Lift, Load, Place, Plan, Truck }
import /src/reach { ReachRow }
import /src/routing { route_all }
import /src/stoppages { Stoppage }
import ./measures { nearest }

pub fn random_plan(seed: u32) -> Plan {
  var rng = random.new(seed)
  loop {
    cranes = List.filled_by(between(edit rng, 2, 5), _ => random_crane(edit rng))
    plan = Plan {
      cranes,
      clearance: Clearance {
        horizontal: between(edit rng, 0, 3000),
        vertical: between(edit rng, 0, 4000),
      },
      forbidden_areas: List.filled_by(3, _ => random_area(edit rng, 65_000, plannable_shapes)),
      trucks: List.filled_by(4, _ => Truck { arrives_at: random_time(edit rng) }),
      lifts: List.filled_by(20, _ => random_lift(edit rng, cranes)),
      weather: List.filled_by(between(edit rng, 0, 3), _ => random_stoppage(edit rng)),
    }

    // Two cranes may be parked too close, or rounding may have made a thin outline touch itself.
    plan.validate() catch _ { continue }
    return plan
  }
}

// The same site with more trucks, most of which need a berth.
pub fn random_plan_with_berths(seed: u32) -> Plan {
  var plan = random_plan(seed), rng = random.new(~seed)
  plan.berths = List.filled_by(between(edit rng, 1, 3), _ => Berth {
    drive_in_seconds: random_drive(edit rng),
    drive_out_seconds: random_drive(edit rng),
  })

  plan.gate_closures = List.filled_by(between(edit rng, 0, 4), _ => random_stoppage(edit rng))
  plan.trucks = List.filled_by(10, _ => Truck {
    arrives_at: random_time(edit rng),
    berth: if rng.below(5) == 0 { none } else { rng.below(plan.berths.size) },
  })

  for edit lift in plan.lifts {
    if rng.below(5) != 0 { lift.truck = rng.below(10) }
  }

  plan
}

// The same again, with half of its lifts following others. It may be a day that could never end.
pub fn random_plan_with_followers(seed: u32) -> Plan {
  var plan = random_plan_with_berths(seed), rng = random.new(seed +% 1)
  routes = route_all(plan)
  for id in 1..plan.lifts.size {
    // Few follow a refused lift, or there would be little left to do.
    leader = rng.below(id)
    percent = if routes[leader].refusal is none { 75 } else { 15 }
    if rng.below(100) < percent { plan.lifts[id].follows = leader }
  }

  plan
}

// Ten copies of the lift in README.md, most of which follow others, on six trucks.
pub fn random_deliveries(seed: u32, berths: Size) -> Plan {
  var rng = random.new(seed)
  plan = readme_plan()
  trucks = List.filled_by(6, _ => Truck {
    arrives_at: random_time(edit rng),
    berth: if rng.below(8) == 0 { none } else { rng.below(berths) },
  })

  lifts = List.filled_by(10, id => Lift {
    ..plan.lifts[0],
    not_before: random_time(edit rng),
    truck: if rng.below(8) == 0 { none } else { rng.below(trucks.size) },
    follows: if id == 0 or rng.below(4) == 0 { none } else { rng.below(id) },
  })

  Plan { ..plan, trucks, lifts, berths: two_berths[..berths] }
}

// Each truck has a load that follows nothing, so trucks for the two berths may block each other.
pub fn random_mixed_deliveries(seed: u32) -> Plan {
  var plan = random_deliveries(seed, berths: 2), rng = random.new(~seed)
  count = plan.trucks.size
  for edit lift in plan.lifts { lift.follows = rng.below(count) }
  for truck in 0..count {
    (plan.lifts[truck].truck, plan.lifts[truck].follows) = (truck, none)
  }

  plan
}

// Most are round numbers, so that drives often end just as something else happens.
fn random_drive(edit rng: random.Rng) -> Int { [1, 25, 50, 100][rng.below(4)] }

// It's quick, to keep the days short. Its capacity doesn't always fall with the radius, its trolley
// may stop short of the tip, and now and then its counter-jib is the longer arm.
fn random_crane(edit rng: random.Rng) -> Crane {
  jib = between(edit rng, 30_000, 45_000)
  max_radius = jib - if rng.below(2) == 0 { 0 } else { rng.below(3000) }
  Crane {
    mast: near(edit rng, Point { x: 0, y: 0 }, 65_000),
    height: between(edit rng, 20_000, 35_000),
    jib,
    counter_jib: between(edit rng, 0, 15_000) + if rng.below(10) == 0 { jib } else { 0 },
    min_radius: between(edit rng, 0, 4000),
    reach: List.filled_by(5, row => ReachRow {
      radius: max_radius * (row + 1) / 5,
      capacity: between(edit rng, 2000, 8000),
    }),
    hoist_speed: between(edit rng, 3000, 9000),
    trolley_speed: between(edit rng, 1000, 4000),
    slew_speed: between(edit rng, 2000, 6000),
    parking_bearing: between(edit rng, 0, 359_999),
  }
}

pub type Shape = triangle | courtyard | strip | saw | star | tangle

// The others cross themselves, so they're only for testing the geometry.
const plannable_shapes: List<Shape> = [:triangle, :courtyard, :strip, :saw]

// Its middle is within `spread` of the origin, and its corners go either way round.
pub fn random_area(edit rng: random.Rng, spread: Int, shapes: [Shape] = Shape.all) -> Area {
  middle = near(edit rng, Point { x: 0, y: 0 }, spread)
  angle = (rng.float() * 360.0).to_radians()
  corners = random_outline(edit rng, shapes).map(((x, y)) => Point {
    x: middle.x + nearest(F64(x) * angle.cos() - F64(y) * angle.sin()),
    y: middle.y + nearest(F64(x) * angle.sin() + F64(y) * angle.cos()),
  })

  Area { corners: if rng.below(2) == 0 { corners } else { corners.reversed() } }
}

fn random_outline(edit rng: random.Rng, shapes: [Shape]) -> List<(Int, Int)> {
  size = between(edit rng, 5000, 25_000)
  match shapes[rng.below(shapes.size)] {
    :triangle => scattered(edit rng, 3, 25_000)
    // A building round three sides of a yard.
    :courtyard => {
      yard = size - between(edit rng, 1, 4000)
      [
        (-size, size),
        (-size, -size),
        (size, -size),
        (size, size),
        (yard, size),
        (yard, -yard),
        (-yard, -yard),
        (-yard, size),
      ]
    }
    // Anything from a cable with no width to a road.
    :strip => {
      width = [0, 1, 100, 4000][rng.below(4)]
      [(-2 * size, 0), (2 * size, 0), (2 * size, width), (-2 * size, width)]
    }
    :saw => {
      teeth = List.filled_by(7, at => (size * (at - 3) / 3, between(edit rng, 1 - size, size)))
      teeth + [(size, -size), (-size, -size)]
    }
    // Its outline goes round the middle twice.
    :star => [(0, size), (size / 2, -size), (-size, size / 3), (size, size / 3), (-size / 2, -size)]
    :tangle => scattered(edit rng, 9, size)
  }
}

fn scattered(edit rng: random.Rng, count: Size, spread: Int) -> List<(Int, Int)> {
  List.filled_by(
    count,
    _ => (between(edit rng, -spread, spread), between(edit rng, -spread, spread)),
  )
}

fn random_lift(edit rng: random.Rng, cranes: [Crane]) -> Lift {
  crane = rng.below(cranes.size)
  Lift {
    crane,
    load: Load {
      weight: between(edit rng, 0, 3500),
      radius: between(edit rng, 0, 5000),
      depth: between(edit rng, 0, 6000),
    },
    pickup: random_place(edit rng, cranes[crane]),
    landing: random_place(edit rng, cranes[crane]),
    rigging_seconds: between(edit rng, 1, 30),
    unrigging_seconds: between(edit rng, 1, 30),
    not_before: random_time(edit rng),
    truck: if rng.below(2) == 0 { rng.below(4) } else { none },
  }
}

fn random_place(edit rng: random.Rng, crane: Crane) -> Place {
  Place { point: near(edit rng, crane.mast, 30_000), height: between(edit rng, -5000, 16_000) }
}

fn random_stoppage(edit rng: random.Rng) -> Stoppage {
  from = random_time(edit rng)
  Stoppage { from, until: from + 50 * rng.below(5) }
}

// There are few, so that ties are common.
fn random_time(edit rng: random.Rng) -> Int { 100 * rng.below(10) }

fn near(edit rng: random.Rng, point: Point, spread: Int) -> Point {
  Point {
    x: point.x + between(edit rng, -spread, spread),
    y: point.y + between(edit rng, -spread, spread),
  }
}

fn between(edit rng: random.Rng, low: Int, high: Int) -> Int { low + rng.below(high - low + 1) }
