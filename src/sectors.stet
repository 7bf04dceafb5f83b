// Finds the shared sectors that each stage of a route passes through.

import ./airspace { Sector }
import ./crane { Leg }
import ./plan { Lift, Plan }
import ./route { Route, Stage }
import ./sweep { enters_circle, swept_radius }

// Whether a leg stays outside a circle round another crane's mast, which is wider by the clearance
// than all that the other crane sweeps in its own leg.
pub spec fn keeps_out(plan: Plan, lift: Lift, leg: Leg, other: Lift, other_leg: Leg) -> Bool {
  any radius: Int {
    is_inside(plan, other, other_leg, radius) and is_outside(plan, lift, leg, other.crane, radius)
  }
}

spec fn is_inside(plan: Plan, lift: Lift, leg: Leg, radius: Int) -> Bool {
  lift.crane < plan.cranes.size
    and swept_radius(plan.cranes[lift.crane], lift.load, leg) + plan.clearance.horizontal <= radius
}

spec fn is_outside(plan: Plan, lift: Lift, leg: Leg, other: Int, radius: Int) -> Bool {
  lift.crane < plan.cranes.size
    and 0 <= other < plan.cranes.size
    and Int.min_value() <= radius <= Int.max_value()
    and not enters_circle(plan.cranes[lift.crane], lift.load, leg, plan.cranes[other].mast, radius)
}

// Each stage either keeps out of the way of all of another crane's, or needs their shared sector.
pub spec fn are_separated(plan: Plan, routes: [Route]) -> Bool {
  routes.size == plan.lifts.size and every id, lift in plan.lifts {
    every other_id, other in plan.lifts {
      lift.crane == other.crane or is_separated(plan, lift, routes[id], other, routes[other_id])
    }
  }
}

pub spec fn is_separated(
  plan: Plan,
  lift: Lift,
  route: Route,
  other: Lift,
  other_route: Route,
) -> Bool {
  every stage in route.stages {
    stage.sectors.has(shared_sector(lift.crane, other.crane))
      or every other_stage in other_route.stages {
        keeps_out(plan, lift, stage.leg, other, other_stage.leg)
      }
  }
}

pub spec fn shared_sector(a: Size, b: Size) -> Sector {
  if a < b { Sector { first: a, second: b } } else { Sector { first: b, second: a } }
}

// Takes a route for each lift, and fills in the sectors of its stages.
pub fn with_all_sectors(plan: Plan, routes: [Route]) -> List<Route> {
  proved require routes.size == plan.lifts.size,
    plan.lifts.all(lift => lift.crane < plan.cranes.size)

  claim are_separated(plan, result)
  claim every id, route in result { is_same_but_for_sectors(route, routes[id]) }

  circles = circle_radii(plan, routes)
  List.filled_by(routes.size, id => with_sectors(plan, plan.lifts[id], routes[id], circles))
}

spec fn is_same_but_for_sectors(route: Route, other: Route) -> Bool {
  route.refusal == other.refusal
    and route.legs() == other.legs()
    and route.stages.size == other.stages.size
    and every at, stage in route.stages { stage.leg == other.stages[at].leg }
}

// How far each crane reaches today. A wide load can stick out past the tip of the jib.
fn circle_radii(plan: Plan, routes: [Route]) -> List<Int> {
  proved require routes.size == plan.lifts.size,
    plan.lifts.all(lift => lift.crane < plan.cranes.size)

  claim result.size == plan.cranes.size
  claim every id, crane in plan.cranes {
    result[id] >= crane.jib and result[id] >= crane.counter_jib
  }

  claim every id, lift in plan.lifts {
    every stage in routes[id].stages {
      is_inside(plan, lift, stage.leg, result[lift.crane] + plan.clearance.horizontal)
    }
  }

  var radii: List<Int> = plan.cranes.map(crane => max(crane.jib, crane.counter_jib))
  for id, lift in plan.lifts {
    for stage in routes[id].stages {
      swept = swept_radius(plan.cranes[lift.crane], lift.load, stage.leg)
      radii[lift.crane] = max(radii[lift.crane], swept)
    }
  }

  radii
}

fn with_sectors(plan: Plan, lift: Lift, route: Route, circles: [Int]) -> Route {
  claim is_same_but_for_sectors(result, route)
  claim every stage in result.stages { has_sectors(plan, lift, stage.leg, circles, stage.sectors) }

  stages = route.stages.map(stage => Stage {
    ..stage,
    sectors: sectors_entered(plan, lift, stage.leg, circles),
  })

  Route { stages, refusal: route.refusal }
}

// Whether the sectors include one for each other crane whose circle the leg enters.
spec fn has_sectors(plan: Plan, lift: Lift, leg: Leg, circles: [Int], sectors: [Sector]) -> Bool {
  every other in 0..min(circles.size, plan.cranes.size) {
    other == lift.crane
      or sectors.has(shared_sector(lift.crane, other))
      or is_outside(plan, lift, leg, other, circles[other] + plan.clearance.horizontal)
  }
}

fn sectors_entered(plan: Plan, lift: Lift, leg: Leg, circles: [Int]) -> List<Sector> {
  claim has_sectors(plan, lift, leg, circles, result)

  crane = plan.cranes[lift.crane]
  var sectors = List<Sector>()
  for id, other in plan.cranes {
    radius = circles[id] + plan.clearance.horizontal
    if id != lift.crane and enters_circle(crane, lift.load, leg, other.mast, radius) {
      sectors.push(Sector { first: min(id, lift.crane), second: max(id, lift.crane) })
    }
  }

  sectors
}
