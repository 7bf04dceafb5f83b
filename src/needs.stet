// Which trucks have to use their berth before which others, as a column's does before its beam's.

import ./bookings { is_load_of }
import ./plan { Plan }
import ./sectors { Route }

pub spec fn needs(plan: Plan, routes: [Route], truck: Int, other: Int) -> Bool {
  opaque

  truck != other
    and plan.trucks.get(truck)?.berth is some(berth)
    and plan.trucks.get(other)?.berth == berth
    and any lift in 0..plan.lifts.size {
      is_load_of(plan, routes, truck, lift) and follows_load_of(plan, lift, other)
    }
}

// Whether the lift follows one of the truck's, directly or through a chain of followers.
spec fn follows_load_of(plan: Plan, lift: Int, truck: Int) -> Bool {
  decreases max(lift, 0)

  leader = plan.lifts.get(lift)?.follows else return false
  leader < lift and (plan.brings(truck, leader) or follows_load_of(plan, leader, truck))
}

// Whether these times put each truck after all those that it needs.
pub spec fn meets_needs(plan: Plan, routes: [Route], times: [Int]) -> Bool {
  times.size == plan.trucks.size and every truck, time in times {
    every other, earlier in times {
      if needs(plan, routes, truck, other) { earlier < time }
    }
  }
}

// This is false just when some trucks need each other in a ring.
pub spec fn has_order(plan: Plan, routes: [Route]) -> Bool {
  opaque

  any times: List<Int> { meets_needs(plan, routes, times) }
}
