// Which random days are rejected as never ending, and which lift is then named.

import /cranes { Day }
import /src/plan { Lift, Plan }
import /src/route { Route }
import /src/routing { route_all }
import ./bay_model { trucks_needed_for }
import ./days { rehearsed }
import ./model { modelled }
import ./random_sites { random_deliveries, random_mixed_deliveries, random_plan_with_followers }

// Whether every lift can be done, if the trucks that are outside use one berth in some order.
fn has_working_order(plan: Plan, outside: [Size], berthed: Size?, take done: Set<Size>) -> Bool {
  for id, lift in plan.lifts {
    is_on_site = plan.berth_of(id) is none or lift.truck == berthed
    is_held_back = lift.follows is some(leader) and not done.has(leader)
    if is_on_site and not is_held_back { done.add(id) }
    if berthed is not none and lift.truck == berthed and is_held_back { return false }
  }

  done.size == plan.lifts.size
    or outside.any(
      next => has_working_order(plan, outside.filter(other => other != next), next, done)
    )
}

test "with one berth, a plan is rejected just if no order of its trucks would work" {
  set_time_limit(120s)
  var rejected = 0
  for seed in 0..1000 {
    plan = random_deliveries(u32(seed), berths: 1)
    if has_working_order(plan, List<Size>.filled_by(plan.trucks.size, id => id), none, Set()) {
      expect rehearsed(plan).lifts().all(lift => lift.completed_at is not none)
    } else {
      expect Day.of(plan) fails :deadlock(_)
      rejected += 1
    }
  }

  // The random days have to include plenty of both kinds.
  expect 200 < rejected < 800
}

// Whether the lift makes its truck need one that needs it in turn, directly or through others.
fn closes_ring(plan: Plan, routes: [Route], lift: Lift) -> Bool {
  var needed = Set.of(trucks_needed_for(plan, lift))
  for _ in plan.trucks {
    for id, load in plan.lifts {
      if routes[id].refusal is none and load.truck is some(truck) and needed.has(truck) {
        needed.extend(trucks_needed_for(plan, load))
      }
    }
  }

  lift.truck is some(own) and needed.has(own)
}

test "a deadlock names a follower whose truck is in a ring of needs, or is stuck in its berth" {
  set_time_limit(120s)
  plans = List.filled_by(100, seed => random_plan_with_followers(u32(seed)))
    + List.filled_by(200, seed => random_deliveries(u32(seed), berths: 2))
    + List.filled_by(2000, seed => random_mixed_deliveries(u32(seed)))
  var rings = 0, stuck = 0
  for plan in plans {
    _ = Day.of(plan) catch :deadlock(id) {
      (routes, lift) = (route_all(plan), plan.lifts[id])
      model = modelled(plan, routes)
      expect lift.follows is some(leader) and not model.started.has(leader)
      if closes_ring(plan, routes, lift) {
        rings += 1
        continue
      }

      expect lift.truck is some(truck)
        and model.bay.steps[truck].has(:berthed)
        and not model.bay.steps[truck].has(:emptied)
      stuck += 1
      continue
    }
  }

  // The random days have to include plenty of each kind.
  expect rings > 30 and stuck > 30 and rings + stuck < plans.size / 2
}
