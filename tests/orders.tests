// Compares the order that trucks are given with every other that they could have had.

import /cranes { Day }
import /src/plan { Plan }
import ./days { rehearsed }
import ./random_sites { random_deliveries }

// Whether every lift can be done, if the trucks that are outside use one berth in some order.
fn has_working_order(plan: Plan, outside: [Size], berthed: Size?, take done: Set<Size>) -> Bool {
  for id, lift in plan.lifts {
    is_on_site = not plan.needs_berth(lift) or lift.truck == berthed
    is_held_back = lift.follows is some(leader) and not done.has(leader)
    if is_on_site and not is_held_back { done.add(id) }
    if berthed is not none and lift.truck == berthed and is_held_back { return false }
  }

  done.size == plan.lifts.size
    or outside.any(
      next => has_working_order(plan, outside.filter(other => other != next), next, done)
    )
}

test "with one berth, a plan is rejected just if no order of its trucks would work" {
  set_time_limit(120s)
  var rejected = 0
  for seed in 0..1000 {
    plan = random_deliveries(u32(seed), berths: 1)
    if has_working_order(plan, List<Size>.filled_by(plan.trucks.size, id => id), none, Set()) {
      expect rehearsed(plan).lifts().all(lift => lift.completed_at is not none)
    } else {
      expect Day.of(plan) fails :deadlock(_)
      rejected += 1
    }
  }

  // The random days have to include plenty of both kinds.
  expect 200 < rejected < 800
}
