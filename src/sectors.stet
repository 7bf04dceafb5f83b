// Routes all of a plan's lifts, and finds the shared sectors that each passes through.

import ./airspace { Sector }
import ./crane { Leg, Phase }
import ./journey { is_journey }
import ./nearby { areas_by_crane, has_nearby_areas }
import ./plan { BadPlan, Lift, Plan }
import ./route { Refusal, duration, find_route, has_no_quicker_choice, has_no_safe_choice, is_safe }
import ./sweep { enters_circle, swept_radius }

// A leg, and the sectors that any part of the crane or its load is in at some time during it.
pub data Stage { leg: Leg, sectors: List<Sector> }

// A refused lift has no stages.
pub data Route { stages: List<Stage>, refusal: Refusal? }

pub spec fn are_safe(plan: Plan, routes: [Route]) -> Bool {
  routes.size == plan.lifts.size and every lift, route in routes {
    every stage in route.stages { is_safe(plan, plan.lifts[lift], stage.leg) }
  }
}

pub spec fn are_whole(plan: Plan, routes: [Route]) -> Bool {
  routes.size == plan.lifts.size
    and every lift, route in routes { is_whole(plan, plan.lifts[lift], route) }
}

// A lift is either refused and given no stages, or carried out from end to end.
spec fn is_whole(plan: Plan, lift: Lift, route: Route) -> Bool {
  if route.refusal is not none { return route.stages.size == 0 }
  lift.crane < plan.cranes.size and is_journey(plan.cranes[lift.crane], lift, route.legs())
}

pub spec fn are_best(plan: Plan, routes: [Route]) -> Bool {
  routes.size == plan.lifts.size and every lift, route in routes {
    if plan.lifts[lift].follows is some(leader) and routes.get(leader)?.refusal is not none {
      route.refusal == :follows_refused(leader)
        or (route.refusal is not none and is_best(plan, plan.lifts[lift], route))
    } else {
      is_best(plan, plan.lifts[lift], route)
    }
  }
}

pub spec fn has_accepted_leaders(plan: Plan, routes: [Route]) -> Bool {
  routes.size == plan.lifts.size and every lift, route in routes {
    if route.refusal is none and plan.lifts[lift].follows is some(leader) {
      routes.get(leader)?.refusal is none
    }
  }
}

// By itself, a lift is only refused if no choice is safe, and otherwise gets the quickest that is.
spec fn is_best(plan: Plan, lift: Lift, route: Route) -> Bool {
  if route.refusal is not none { return has_no_safe_choice(plan, lift) }
  has_no_quicker_choice(plan, lift, duration(route.legs()))
}

pub spec fn Route.seconds(self) -> Int { @seconds_before(@stages.size) }

pub spec fn Route.seconds_before(self, stage: Int) -> Int {
  @stages[..stage.clamp(0, @stages.size)].sum(earlier => earlier.leg.seconds)
}

// The first stage that belongs to a later phase.
pub spec fn Route.stage_after(self, phase: Phase) -> Int {
  opaque

  claim 0 <= result <= @stages.size
  claim every at in 0..result { Int(@stages[at].leg.phase) <= Int(phase) }
  claim result == @stages.size or Int(@stages[result].leg.phase) > Int(phase)

  @stages.find_where(stage => Int(stage.leg.phase) > Int(phase)) else @stages.size
}

// How many seconds of work it takes to get to the end of the phase.
pub spec fn Route.seconds_through(self, phase: Phase) -> Int {
  @seconds_before(@stage_after(phase))
}

spec fn Route.legs(self) -> [Leg] { @stages.map(stage => stage.leg) }

// Whether a leg stays outside a circle round another crane's mast, which is wider by the clearance
// than all that the other crane sweeps in its own leg.
pub spec fn keeps_out(plan: Plan, lift: Lift, leg: Leg, other: Lift, other_leg: Leg) -> Bool {
  any radius: Int {
    is_inside(plan, other, other_leg, radius) and is_outside(plan, lift, leg, other.crane, radius)
  }
}

spec fn is_inside(plan: Plan, lift: Lift, leg: Leg, radius: Int) -> Bool {
  lift.crane < plan.cranes.size
    and swept_radius(plan.cranes[lift.crane], lift.load, leg) + plan.clearance.horizontal <= radius
}

spec fn is_outside(plan: Plan, lift: Lift, leg: Leg, other: Int, radius: Int) -> Bool {
  lift.crane < plan.cranes.size
    and 0 <= other < plan.cranes.size
    and Int.min_value() <= radius <= Int.max_value()
    and not enters_circle(plan.cranes[lift.crane], lift.load, leg, plan.cranes[other].mast, radius)
}

// Each stage either keeps out of the way of all of another crane's, or needs their shared sector.
pub spec fn are_separated(plan: Plan, routes: [Route]) -> Bool {
  routes.size == plan.lifts.size and every id, lift in plan.lifts {
    every other_id, other in plan.lifts {
      lift.crane == other.crane or is_separated(plan, lift, routes[id], other, routes[other_id])
    }
  }
}

pub spec fn is_separated(
  plan: Plan,
  lift: Lift,
  route: Route,
  other: Lift,
  other_route: Route,
) -> Bool {
  every stage in route.stages {
    stage.sectors.has(shared_sector(lift.crane, other.crane))
      or every other_stage in other_route.stages {
        keeps_out(plan, lift, stage.leg, other, other_stage.leg)
      }
  }
}

pub spec fn shared_sector(a: Size, b: Size) -> Sector {
  if a < b { Sector { first: a, second: b } } else { Sector { first: b, second: a } }
}

// Returns a route for each lift.
pub fn route_all(plan: Plan) -> List<Route> fails BadPlan {
  claim succeeds == plan.is_valid()
  claim if fails problem { plan.validate() fails problem }
  claim if succeeds { are_safe(plan, result) }
  claim if succeeds { are_whole(plan, result) }
  claim if succeeds { are_best(plan, result) }
  claim if succeeds { are_separated(plan, result) }

  plan.validate()
  areas = areas_by_crane(plan)
  var routes = plan.lifts.map(lift => route_without_sectors(plan, lift, areas[lift.crane]))
  refuse_followers(plan, edit routes)
  circles = circle_radii(plan, routes)
  List.filled_by(routes.size, id => with_sectors(plan, plan.lifts[id], routes[id], circles))
}

// The sectors that are still needed when the stage begins.
pub fn Route.sectors_from(self, first: Size) -> List<Sector> {
  claim every at in first..@stages.size {
    every sector in @stages[at].sectors { result.has(sector) }
  }

  claim every sector in result {
    any at in first..@stages.size { @stages[at].sectors.has(sector) }
  }

  var needed = List<Sector>()
  for at in first..@stages.size {
    for sector in @stages[at].sectors { needed.push_unique(sector) }
  }

  needed
}

fn route_without_sectors(plan: Plan, lift: Lift, areas: [Size]) -> Route {
  proved require has_nearby_areas(plan, lift.crane, lift.load.radius, areas)

  claim every stage in result.stages { is_safe(plan, lift, stage.leg) }
  claim is_whole(plan, lift, result)
  claim is_best(plan, lift, result)

  legs = find_route(plan, lift, areas) catch refusal { return Route { stages: [], refusal } }
  route = Route { stages: legs.map(leg => Stage { leg, sectors: [] }), refusal: none }
  prove route.legs() == legs
  prove duration(route.legs()) == duration(legs)
  route
}

// What becomes of the route that a lift would have by itself.
spec fn after_leader(lift: Lift, own: Route, routes: [Route]) -> Route {
  leader = lift.follows else return own
  if own.refusal is not none or routes.get(leader)?.refusal is none { return own }
  Route { stages: [], refusal: :follows_refused(leader) }
}

// A lift only follows an earlier one, so one pass takes a refusal all the way down a chain.
fn refuse_followers(plan: Plan, edit routes: List<Route>) {
  proved require plan.is_valid(), routes.size == plan.lifts.size

  claim routes.size == old routes.size
  claim every id, route in routes {
    route == after_leader(plan.lifts[id], (old routes)[id], routes)
  }

  for id, lift in plan.lifts {
    leader = lift.follows else continue
    if routes[leader].refusal is not none and routes[id].refusal is none {
      routes[id] = Route { stages: [], refusal: :follows_refused(leader) }
    }
  }
}

// How far each crane reaches today. A wide load can stick out past the tip of the jib.
fn circle_radii(plan: Plan, routes: [Route]) -> List<Int> {
  proved require routes.size == plan.lifts.size,
    plan.lifts.all(lift => lift.crane < plan.cranes.size)

  claim result.size == plan.cranes.size
  claim every id, crane in plan.cranes {
    result[id] >= crane.jib and result[id] >= crane.counter_jib
  }

  claim every id, lift in plan.lifts {
    every stage in routes[id].stages {
      is_inside(plan, lift, stage.leg, result[lift.crane] + plan.clearance.horizontal)
    }
  }

  var radii: List<Int> = plan.cranes.map(crane => max(crane.jib, crane.counter_jib))
  for id, lift in plan.lifts {
    for stage in routes[id].stages {
      swept = swept_radius(plan.cranes[lift.crane], lift.load, stage.leg)
      radii[lift.crane] = max(radii[lift.crane], swept)
    }
  }

  radii
}

fn with_sectors(plan: Plan, lift: Lift, route: Route, circles: [Int]) -> Route {
  claim result.stages.size == route.stages.size
  claim every at, stage in result.stages { stage.leg == route.stages[at].leg }
  claim result.legs() == route.legs() and result.refusal == route.refusal
  claim every stage in result.stages { has_sectors(plan, lift, stage.leg, circles, stage.sectors) }

  stages = route.stages.map(stage => Stage {
    ..stage,
    sectors: sectors_entered(plan, lift, stage.leg, circles),
  })

  Route { stages, refusal: route.refusal }
}

// Whether the sectors include one for each other crane whose circle the leg enters.
spec fn has_sectors(plan: Plan, lift: Lift, leg: Leg, circles: [Int], sectors: [Sector]) -> Bool {
  every other in 0..min(circles.size, plan.cranes.size) {
    other == lift.crane
      or sectors.has(shared_sector(lift.crane, other))
      or is_outside(plan, lift, leg, other, circles[other] + plan.clearance.horizontal)
  }
}

fn sectors_entered(plan: Plan, lift: Lift, leg: Leg, circles: [Int]) -> List<Sector> {
  claim has_sectors(plan, lift, leg, circles, result)

  crane = plan.cranes[lift.crane]
  var sectors = List<Sector>()
  for id, other in plan.cranes {
    radius = circles[id] + plan.clearance.horizontal
    if id != lift.crane and enters_circle(crane, lift.load, leg, other.mast, radius) {
      sectors.push(Sector { first: min(id, lift.crane), second: max(id, lift.crane) })
    }
  }

  sectors
}
