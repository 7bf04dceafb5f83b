// Watches random days, as a banksman would. It sees only the positions that the planner does, and
// follows each crane from one second to the next with the tests' own geometry.

import /cranes { Day }
import /src/airspace { Sector }
import /src/fleet { Position }
import /src/plan { Load, Plan }
import ./measures { Motion, gap, spot }
import ./random_sites { random_plan }

// The library leaves a millimetre to spare, which covers the rounding of a hook's place.
const spare = 0.99

fn on_hook(plan: Plan, position: Position) -> Load? {
  work = try position.work
  if work.phase is :fetching | :returning { none } else { plan.lifts[work.lift].load }
}

// What a crane did in one second. None of these cranes can slew half a turn in that time.
fn motion_between(plan: Plan, crane: Size, before: Position, after: Position) -> Motion {
  Motion {
    crane: plan.cranes[crane],
    load: on_hook(plan, before),
    start: before.pose,
    end: after.pose,
    turn: (after.pose.bearing - before.pose.bearing + 180_000).floor_mod(360_000) - 180_000,
  }
}

fn expect_safe_load(plan: Plan, motion: Motion) {
  load = motion.load else return
  row = motion.crane.reach.first_where(row => row.radius >= motion.start.radius)
  expect row is some(limit) and load.weight <= limit.capacity
  expect load.radius <= motion.start.radius
  for area in plan.forbidden_areas { expect motion.avoids(area, spare) }
}

fn expect_right_place(plan: Plan, position: Position) {
  work = position.work else return
  lift = plan.lifts[work.lift]
  place = match work.phase {
    :rigging => lift.pickup
    :unrigging => lift.landing
    else => return
  }

  expect gap(spot(position.hook_x, position.hook_y), spot(place.point.x, place.point.y)) < 2.0
  expect position.pose.height - lift.load.depth == place.height
}

fn expect_one_steady_movement(motion: Motion) {
  trolleyed = motion.end.radius - motion.start.radius
  hoisted = motion.end.height - motion.start.height
  expect motion.turn.abs() <= motion.crane.slew_speed
  expect trolleyed.abs() <= motion.crane.trolley_speed
  expect hoisted.abs() <= motion.crane.hoist_speed

  expect [motion.turn, trolleyed, hoisted].count(distance => distance != 0) <= 1
  if motion.turn != 0 or trolleyed != 0 { expect motion.start.height == motion.crane.height }
}

fn expect_own_air(plan: Plan, positions: [Position], motion: Motion, one: Size, other: Size) {
  expect not positions[one].holds.any(sector => positions[other].holds.has(sector))
  if positions[one].work is none {
    expect positions[one].holds.is_empty()
    return
  }

  neighbour = plan.cranes[other]
  radius = max(neighbour.jib, neighbour.counter_jib) + plan.clearance.horizontal
  if not motion.stays_outside(spot(neighbour.mast.x, neighbour.mast.y), F64(radius) + spare) {
    sector = Sector { first: min(one, other), second: max(one, other) }
    expect positions[one].inside.has(sector) and positions[one].holds.has(sector)
  }
}

fn watch_one_second(plan: Plan, edit day: Day) {
  is_stopped = plan.weather.any(stoppage => stoppage.from <= day.now() < stoppage.until)
  expect day.is_paused() == is_stopped

  before = day.positions()
  day.advance_to(day.now() + 1)
  after = day.positions()
  for id, position in before {
    motion = motion_between(plan, id, position, after[id])
    if is_stopped { expect motion.start == motion.end }
    expect gap(spot(position.hook_x, position.hook_y), motion.hook(0.0)) < 0.71
    expect_safe_load(plan, motion)
    expect_right_place(plan, position)
    expect_one_steady_movement(motion)
    for other in 0..before.size {
      if other != id { expect_own_air(plan, before, motion, id, other) }
    }

    for other in 0..id {
      other_motion = motion_between(plan, other, before[other], after[other])
      expect motion.clears(other_motion, plan.clearance, spare)
    }
  }
}

test "every moment of a random day is safe" {
  set_time_limit(120s)
  var done = 0, refused = 0, waits = 0
  for seed in 0..150 {
    plan = random_plan(u32(seed))
    var day = Day.of(plan)
    while not day.is_finished() { watch_one_second(plan, edit day) }
    watch_one_second(plan, edit day)

    done += day.lifts().count(lift => lift.completed_at is not none)
    refused += day.lifts().count(lift => lift.refusal is not none)
    waits += day.waits().count(wait => wait.cause is :held_by(_))
  }

  // Refusing everything would be safe too, so the days have to be shown to be busy.
  expect done + refused == 150 * 20 and done > refused > 0 and waits > 150
}
