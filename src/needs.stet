// Which trucks have to use their berth before which others, as a column's does before its beam's.

import ./bookings { is_load_of }
import ./followers { followers_of }
import ./plan { BadPlan, Plan }
import ./sectors { Route }

pub spec fn needs(plan: Plan, routes: [Route], truck: Int, other: Int) -> Bool {
  opaque

  truck != other
    and plan.trucks.get(truck)?.berth is some(berth)
    and plan.trucks.get(other)?.berth == berth
    and any lift in 0..plan.lifts.size {
      is_load_of(plan, routes, truck, lift) and follows_load_of(plan, lift, other)
    }
}

// Whether the lift follows one of the truck's, directly or through a chain of followers.
spec fn follows_load_of(plan: Plan, lift: Int, truck: Int) -> Bool {
  decreases max(lift, 0)

  leader = plan.lifts.get(lift)?.follows else return false
  leader < lift and (plan.brings(truck, leader) or follows_load_of(plan, leader, truck))
}

// Whether these times put each truck after all those that it needs.
pub spec fn meets_needs(plan: Plan, routes: [Route], times: [Int]) -> Bool {
  times.size == plan.trucks.size and every truck, time in times {
    every other, earlier in times {
      if needs(plan, routes, truck, other) { earlier < time }
    }
  }
}

// This is false just when some trucks need each other in a ring.
pub spec fn has_order(plan: Plan, routes: [Route]) -> Bool {
  opaque

  any times: List<Int> { meets_needs(plan, routes, times) }
}

// Takes the time at which each truck is first wanted, and returns when it joins the queue.
pub fn joining_times(plan: Plan, routes: [Route], loads: [List<Size>], wanted: [Int]) -> List<Int>
    fails BadPlan {
  before = trucks_before(plan, routes)
  var times = copy wanted, path = List<Size>()
  var is_seen = List.filled(times.size, false)

  // For each truck, how many of its loads its time allows for.
  var counted = List<Size>.filled(times.size, 0)
  for first in 0..times.size {
    path.push(first)
    while path.last() is some(truck) {
      is_seen[truck] = true
      lift = loads[truck].get(counted[truck]) else {
        _ = path.pop()
        continue
      }

      // The truck before it needs the rest of the chain's, so only that one has to be counted.
      if before[lift] is some(other) and other != truck {
        if counted[other] < loads[other].size {
          if is_seen[other] { fail :deadlock(latest_in_ring(loads, counted, path, other)) }
          path.push(other)
          continue
        }

        times[truck] = max(times[truck], times[other] + 1)
      }

      counted[truck] += 1
    }
  }

  times
}

// The path has come back to `first`. Each truck from there on is held up by its next uncounted
// load.
fn latest_in_ring(loads: [List<Size>], counted: [Size], path: [Size], first: Size) -> Size {
  start = path.find(first) else panic("a truck stays on the path until its loads are counted")
  path[start..].map(truck => loads[truck][counted[truck]]).max() else panic("a ring isn't empty")
}

// Looking back along each lift's chain would be slow for a long one, so this walks down the chains
// once, depth first.
fn trucks_before(plan: Plan, routes: [Route]) -> List<Size?> {
  followers = followers_of(plan, routes)
  var before = List<Size?>.filled(plan.lifts.size, none)
  var pending = List<Size>.filled_by(plan.lifts.size, lift => lift)
  pending.retain(lift => plan.lifts[lift].follows is none)

  // For each berth, its last truck in the chain that ends with `tip`.
  var latest = List<Size?>.filled(plan.berths.size, none)
  var tip: Size? = none
  while pending.pop() is some(lift) {
    while tip != plan.lifts[lift].follows {
      left = tip else panic("a pending lift follows one of the chain's")
      if plan.berth_of(left) is some(berth) { latest[berth] = before[left] }
      tip = plan.lifts[left].follows
    }

    if plan.berth_of(lift) is some(berth) {
      before[lift] = replace(edit latest[berth], plan.lifts[lift].truck)
    }

    tip = lift
    pending.extend(followers[lift])
  }

  before
}
