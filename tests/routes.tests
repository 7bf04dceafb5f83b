// Compares routes, refusals and sectors with a plain search, which is written from NOTES.md and
// uses only the tests' own geometry.

import /src/airspace { Sector }
import /src/crane { Crane, Pose }
import /src/plan { Lift, Load, Place, Plan }
import /src/route { Refusal, Route }
import /src/routing { route_all }
import ./measures { Motion, gap, motion_of, nearest, spot, standing }
import ./random_sites { random_plan }

data Move { start: Pose, end: Pose, turn: Int = 0 }
data Way { moves: List<Move>, load: Load?, seconds: Int }

// A refusal lists each reason that would be right.
type Outcome = takes(Int) | refused(List<Refusal>)

fn searched(plan: Plan, lift: Lift) -> Outcome {
  crane = plan.cranes[lift.crane]
  (pickup, landing) = (pose_at(crane, lift, lift.pickup), pose_at(crane, lift, lift.landing))
  limit = crane.reach[crane.reach.size - 1].radius
  for pose in [pickup, landing] {
    if pose.radius < crane.min_radius or pose.radius > limit { return :refused([:out_of_reach]) }
    if pose.height > crane.height { return :refused([:too_high]) }
  }

  steps = List<Int>.filled_by((limit - crane.min_radius) / 250 + 1, n => crane.min_radius + 250 * n)
  parked = standing(crane).start
  parts = [
    stop_at(pickup, lift.load, lift.rigging_seconds),
    stop_at(landing, lift.load, lift.unrigging_seconds),
    ways_between(crane, lift.load, pickup, landing, steps + [pickup.radius, landing.radius, limit]),
    ways_between(crane, none, parked, pickup, [crane.min_radius]),
    ways_between(crane, none, landing, parked, [crane.min_radius]),
  ]

  var seconds = 0
  for ways in parts {
    best = ways.first_where(way => faults(plan, lift, way).is_empty()) else {
      quickest = ways.filter(way => way.seconds == ways[0].seconds)
      return :refused(quickest.flat_map(way => faults(plan, lift, way)))
    }

    seconds += best.seconds
  }

  :takes(seconds)
}

fn pose_at(crane: Crane, lift: Lift, place: Place) -> Pose {
  offset = spot(place.point.x - crane.mast.x, place.point.y - crane.mast.y)
  Pose {
    bearing: (450_000 - nearest(offset.y.atan2(offset.x).to_degrees() * 1000.0)) % 360_000,
    radius: nearest(gap(spot(0, 0), offset)),
    height: place.height + lift.load.depth,
  }
}

fn stop_at(pose: Pose, load: Load, seconds: Int) -> List<Way> {
  [Way { moves: [Move { start: pose, end: pose }], load, seconds }]
}

// The quickest comes first.
fn ways_between(crane: Crane, load: Load?, from: Pose, to: Pose, radii: [Int]) -> List<Way> {
  (up, over) = (Pose { ..from, height: crane.height }, Pose { ..to, height: crane.height })
  clockwise = (to.bearing - from.bearing + 360_000) % 360_000
  var ways = List<Way>()
  for radius in radii {
    for turn in [clockwise, (clockwise - 360_000) % 360_000] {
      slew = Move { start: Pose { ..up, radius }, end: Pose { ..over, radius }, turn }
      moves = [
        Move { start: from, end: up },
        Move { start: up, end: slew.start },
        slew,
        Move { start: slew.end, end: over },
        Move { start: over, end: to },
      ].filter(move => move.start != move.end)
      ways.push(Way { moves, load, seconds: moves.sum(move => seconds_for(crane, move)) })
    }
  }

  ways.sorted_by(way => way.seconds)
}

fn seconds_for(crane: Crane, move: Move) -> Int {
  move.turn.abs().ceil_div(crane.slew_speed)
    + (move.end.radius - move.start.radius).abs().ceil_div(crane.trolley_speed)
    + (move.end.height - move.start.height).abs().ceil_div(crane.hoist_speed)
}

fn faults(plan: Plan, lift: Lift, way: Way) -> List<Refusal> {
  crane = plan.cranes[lift.crane]
  var found = List<Refusal>()
  for move in way.moves {
    motion = Motion { crane, load: way.load, start: move.start, end: move.end, turn: move.turn }
    if way.load is some(load) {
      if overloaded_at(crane, load, move) is some(radius) { found.push(:too_heavy(radius)) }
      if load.radius > min(move.start.radius, move.end.radius) {
        found.push(:obstructed(lift.crane))
      }
    }

    for id, area in plan.forbidden_areas {
      if not motion.avoids(area, 1.0) { found.push(:forbidden_area(id)) }
    }

    for id, other in plan.cranes {
      if id != lift.crane and not motion.clears(standing(other), plan.clearance, 1.0) {
        found.push(:obstructed(id))
      }
    }
  }

  found
}

// The capacity only changes just past a row, so those are the radii to look at.
fn overloaded_at(crane: Crane, load: Load, move: Move) -> Int? {
  (inner, outer) =
    (min(move.start.radius, move.end.radius), max(move.start.radius, move.end.radius))
  var radii = crane.reach.map(row => row.radius + 1).filter(radius => inner < radius <= outer)
  radii.push(inner)
  radii
    .filter(radius => crane.reach.filter(row => row.radius >= radius)[0].capacity < load.weight)
    .min()
}

test "a lift takes as long as the quickest safe route, or is refused for a true reason" {
  set_time_limit(300s)
  var detours = 0, refusals = List<Refusal>()
  for seed in 0..200 {
    plan = random_plan(u32(seed))
    for id, route in route_all(plan) {
      match searched(plan, plan.lifts[id]) {
        :takes(seconds) => {
          expect route.refusal is none and route.stages.sum(stage => stage.leg.seconds) == seconds
          if route.stages.count(stage => stage.leg.phase is :carrying) == 5 { detours += 1 }
        }
        :refused(reasons) => {
          expect route.refusal is some(reason) and reasons.has(reason)
          refusals.push(reasons[0])
        }
      }
    }
  }

  // The sites have to be hard enough to need detours, and each kind of refusal.
  expect detours > 100 and refusals.has(:out_of_reach) and refusals.has(:too_high)
  expect refusals.count(refusal => refusal is :too_heavy(_)) > 50
  expect refusals.count(refusal => refusal is :forbidden_area(_)) > 100
  expect refusals.count(refusal => refusal is :obstructed(_)) > 100
}

// How far a crane's jib, its counter-jib or any load that it carries gets from its mast.
fn circle_of(plan: Plan, routes: [Route], crane: Size) -> Int {
  var radius: Int = max(plan.cranes[crane].jib, plan.cranes[crane].counter_jib)
  for id, lift in plan.lifts {
    for stage in routes[id].stages {
      if lift.crane != crane or stage.leg.phase is :fetching | :returning { continue }
      radius = max(radius, stage.leg.end.radius + lift.load.radius)
    }
  }

  radius
}

test "a stage needs a sector exactly when it comes within the clearance of the other's circle" {
  set_time_limit(120s)
  for seed in 0..200 {
    plan = random_plan(u32(seed))
    routes = route_all(plan)
    for other, neighbour in plan.cranes {
      centre = spot(neighbour.mast.x, neighbour.mast.y)
      radius = F64(circle_of(plan, routes, other) + plan.clearance.horizontal + 1)
      for id, lift in plan.lifts {
        sector = Sector { first: min(other, lift.crane), second: max(other, lift.crane) }
        for stage in routes[id].stages {
          motion = motion_of(plan.cranes[lift.crane], lift.load, stage.leg)
          is_needed = other != lift.crane and not motion.stays_outside(centre, radius)
          expect stage.sectors.has(sector) == is_needed
        }
      }
    }
  }
}
