// Watches random days a second at a time, as a banksman would. It sees only what the planner does,
// and has its own geometry, so that it doesn't share the library's mistakes.

import /cranes { Day }
import /src/crane { Crane }
import /src/fleet { Position }
import /src/plan { Area, Load, Plan }
import ./random_sites { random_plan }

data Spot { x: F64, y: F64 }

// A jib, a mast, or a rope and its load: what's within `radius` of a line, between two heights.
data Body { from: Spot, to: Spot, radius: Int, bottom: Int, top: Int }

fn spot(x: Int, y: Int) -> Spot { Spot { x: F64(x), y: F64(y) } }

fn side(a: Spot, b: Spot, c: Spot) -> F64 { (b.x - a.x) * (c.y - a.y) - (b.y - a.y) * (c.x - a.x) }

fn gap(a: Spot, b: Spot) -> F64 { (a.x - b.x).hypot(a.y - b.y) }

fn gap_to_line(point: Spot, from: Spot, to: Spot) -> F64 {
  (a, b, length) = (gap(point, from), gap(point, to), gap(from, to))
  is_beside = (a * a - b * b).abs() < length * length
  if is_beside { side(from, to, point).abs() / length } else { min(a, b) }
}

fn gap_between(a: Body, b: Body) -> F64 {
  a_is_cut = side(b.from, b.to, a.from) * side(b.from, b.to, a.to) < 0.0
  b_is_cut = side(a.from, a.to, b.from) * side(a.from, a.to, b.to) < 0.0
  if a_is_cut and b_is_cut { return 0.0 }
  from_a = min(gap_to_line(a.from, b.from, b.to), gap_to_line(a.to, b.from, b.to))
  from_b = min(gap_to_line(b.from, a.from, a.to), gap_to_line(b.to, a.from, a.to))
  min(from_a, from_b) - F64(a.radius + b.radius)
}

fn gap_to_triangle(point: Spot, area: Area) -> F64 {
  corners = area.corners.map(corner => spot(corner.x, corner.y))
  [a, b, c] = corners else panic("not a triangle")
  sides = [side(a, b, point), side(b, c, point), side(c, a, point)]
  if sides.all(s => s > 0.0) or sides.all(s => s < 0.0) { return 0.0 }
  min(gap_to_line(point, a, b), min(gap_to_line(point, b, c), gap_to_line(point, c, a)))
}

fn on_hook(plan: Plan, position: Position) -> Load? {
  work = try position.work
  if work.phase is :fetching | :returning { none } else { plan.lifts[work.lift].load }
}

fn along_jib(crane: Crane, position: Position, distance: Int) -> Spot {
  angle = (90.0 - F64(position.pose.bearing) / 1000.0).to_radians()
  Spot {
    x: F64(crane.mast.x) + F64(distance) * angle.cos(),
    y: F64(crane.mast.y) + F64(distance) * angle.sin(),
  }
}

fn bodies(plan: Plan, crane: Crane, position: Position) -> [Body; 3] {
  mast = spot(crane.mast.x, crane.mast.y)
  tail = along_jib(crane, position, -crane.counter_jib)
  tip = along_jib(crane, position, crane.jib)
  hook = spot(position.hook_x, position.hook_y)
  load = on_hook(plan, position) else Load { weight: 0, radius: 0, depth: 0 }
  top = crane.height
  [
    Body { from: mast, to: mast, radius: 0, bottom: -1_000_000, top },
    Body { from: tail, to: tip, radius: 0, bottom: top, top },
    Body {
      from: hook,
      to: hook,
      radius: load.radius,
      bottom: position.pose.height - load.depth,
      top,
    },
  ]
}

fn expect_safe_load(plan: Plan, crane: Crane, position: Position) {
  load = on_hook(plan, position) else return
  row = crane.reach.first_where(row => row.radius >= position.pose.radius)
  expect row is some(limit) and load.weight <= limit.capacity
  for area in plan.forbidden_areas {
    expect gap_to_triangle(spot(position.hook_x, position.hook_y), area) > F64(load.radius)
  }
}

fn expect_right_place(plan: Plan, position: Position) {
  work = position.work else return
  lift = plan.lifts[work.lift]
  place = match work.phase {
    :rigging => lift.pickup
    :unrigging => lift.landing
    else => return
  }

  expect gap(spot(position.hook_x, position.hook_y), spot(place.point.x, place.point.y)) < 2.0
  expect position.pose.height - lift.load.depth == place.height
}

fn expect_no_jump(crane: Crane, before: Position, after: Position) {
  slewed = (after.pose.bearing - before.pose.bearing).abs()
  expect min(slewed, 360_000 - slewed) <= crane.slew_speed
  expect (after.pose.radius - before.pose.radius).abs() <= crane.trolley_speed
  expect (after.pose.height - before.pose.height).abs() <= crane.hoist_speed
}

fn expect_apart(plan: Plan, positions: [Position], one: Size, other: Size) {
  expect not positions[one].holds.any(sector => positions[other].holds.has(sector))

  holds_overlap =
    positions[one].holds.any(sector => sector.first == other or sector.second == other)
  others = bodies(plan, plan.cranes[other], positions[other])
  for a in bodies(plan, plan.cranes[one], positions[one]) {
    is_in_circle = gap_between(a, others[0]) <= F64(plan.cranes[other].jib)
    if is_in_circle and positions[one].work is not none { expect holds_overlap }

    for b in others {
      is_above_or_below = max(a.bottom - b.top, b.bottom - a.top) > plan.clearance.vertical
      expect is_above_or_below or gap_between(a, b) > F64(plan.clearance.horizontal)
    }
  }
}

test "every second of a random day is safe" {
  set_time_limit(120s)
  var done = 0, refused = 0, waits = 0
  for seed in 0..150 {
    plan = random_plan(u32(seed))
    var day = Day.new(plan)
    while not day.is_finished() {
      before = day.positions()
      day.advance_to(day.now() + 1)
      positions = day.positions()
      for id, crane in plan.cranes {
        expect_safe_load(plan, crane, positions[id])
        expect_right_place(plan, positions[id])
        expect_no_jump(crane, before[id], positions[id])
        for other in 0..plan.cranes.size {
          if other != id { expect_apart(plan, positions, id, other) }
        }
      }
    }

    done += day.lifts().count(lift => lift.completed_at is not none)
    refused += day.lifts().count(lift => lift.refusal is not none)
    waits += day.waits().count(wait => wait.cause is :held_by(_))
  }

  // Refusing everything would be safe too, so the days have to be shown to be busy.
  expect done + refused == 150 * 20 and done > refused > 0 and waits > 150
}
