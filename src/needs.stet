// Which trucks have to use their berth before which others, as a column's does before its beam's.

part needs_proofs

import ./bookings { are_loads_of, is_load_of }
import ./followers { are_followers, has_accepted_leaders }
import ./plan { Plan }
import ./route { Route }
import ./walk { Walk }

// Some trucks that each need the next, and the last the first.
pub data Ring {
  // For each of those trucks, the lift that makes it need the next.
  followers: List<Size>,
}

pub spec fn needs(plan: Plan, routes: [Route], truck: Int, other: Int) -> Bool {
  opaque

  truck != other
    and plan.trucks.get(truck)?.berth is some(berth)
    and plan.trucks.get(other)?.berth == berth
    and any lift in 0..plan.lifts.size {
      is_load_of(plan, routes, truck, lift) and follows_load_of(plan, lift, other)
    }
}

// Whether the lift follows one of the truck's, directly or through a chain of followers.
pub spec fn follows_load_of(plan: Plan, lift: Int, truck: Int) -> Bool {
  decreases max(lift, 0)

  leader = plan.lifts.get(lift)?.follows else return false
  leader < lift and (plan.brings(truck, leader) or follows_load_of(plan, leader, truck))
}

// Whether these times put each truck after all those that it needs.
pub spec fn meets_needs(plan: Plan, routes: [Route], times: [Int]) -> Bool {
  times.size == plan.trucks.size and every truck, time in times {
    every other, earlier in times {
      if needs(plan, routes, truck, other) { earlier < time }
    }
  }
}

// This is false just when some trucks need each other in a ring.
pub spec fn has_order(plan: Plan, routes: [Route]) -> Bool {
  opaque

  any times: List<Int> { meets_needs(plan, routes, times) }
}

// Takes the time at which each truck is first wanted, and returns when it joins the queue.
pub fn joining_times(
  plan: Plan,
  routes: [Route],
  followers: [List<Size>],
  loads: [List<Size>],
  wanted: [Int],
) -> List<Int> fails Ring {
  proved require plan.is_valid(), has_accepted_leaders(plan, routes)
  proved require are_followers(plan, routes, followers)
  proved require loads.size == plan.trucks.size, wanted.size == plan.trucks.size
  proved require every truck, own in loads { are_loads_of(plan, routes, truck, own) }

  claim succeeds == has_order(plan, routes)
  claim if succeeds { meets_needs(plan, routes, result) }
  claim if succeeds {
    every truck, time in result {
      time == wanted[truck]
        or (time > wanted[truck] and any other, earlier in result {
          needs(plan, routes, truck, other) and time == earlier + 1
        })
    }
  }

  before = trucks_before(plan, routes, followers)
  var times = copy wanted, walk = Walk.new(wanted.size)

  // For each truck, how many of its loads its time allows for.
  var counted = List<Size>.filled(times.size, 0)
  while walk.current() is some(truck) {
    invariant allows_for_counted(plan, loads, counted, times)
    invariant has_no_needless_wait(plan, routes, loads, wanted, counted, times)
    invariant every id, is_finished in walk.is_finished {
      if is_finished { counted[id] == loads[id].size }
    }

    invariant every at in 1..walk.path.size {
      needs(plan, routes, walk.path[at - 1], walk.path[at])
    }

    lift = loads[truck].get(counted[truck]) else {
      walk.finish_current()
      continue
    }

    // The truck before it needs the rest of the chain's, so only that one has to be counted.
    if before[lift] is some(other) and other != truck {
      proof truck_before_is_needed(plan, routes, truck, lift, other)
      if not walk.is_finished[other] {
        ring = walk.step_to(other) else continue
        proof ring_has_no_order(plan, routes, ring)
        fail Ring { followers: ring.map(member => loads[member][counted[member]]) }
      }

      times[truck] = max(times[truck], times[other] + 1)
    }

    counted[truck] += 1
  }

  prove every id, own in loads {
    every lift in own { is_after_truck_before(plan, times, id, lift) }
  }

  proof nearest_needs_are_enough(plan, routes, times)
  times
}

// For each accepted lift, returns the last truck before it in its chain that's for the same berth.
// Looking back along each lift's chain would be slow for a long one, so this walks down the chains
// once, depth first.
fn trucks_before(plan: Plan, routes: [Route], followers: [List<Size>]) -> List<Size?> {
  proved require plan.is_valid(), has_accepted_leaders(plan, routes)
  proved require are_followers(plan, routes, followers)

  claim result.size == plan.lifts.size
  claim every lift, truck in result {
    if routes[lift].refusal is none { truck == truck_before(plan, lift) }
  }

  var before = List<Size?>.filled(plan.lifts.size, none)
  var pending = List<Size>.filled_by(plan.lifts.size, lift => lift)
  pending.retain(lift => plan.lifts[lift].follows is none)

  var chain = Chain { end: none, last_trucks: List<Size?>.filled(plan.berths.size, none) }
  spec var is_visited = plan.lifts.map(_ => false)
  while pending.pop() is some(lift) {
    invariant chain.is_true(plan) and if chain.end is some(id) { is_visited.get(id) == true }
    invariant every id, request in plan.lifts {
      if is_visited[id] {
        before[id] == truck_before(plan, id)
          and if request.follows is some(leader) { is_visited[leader] }
      } else {
        before[id] is none
      }
    }

    invariant every id, request in plan.lifts {
      is_visited[id]
        or pending.has(id)
        or routes[id].refusal is not none
        or (request.follows is some(leader) and not is_visited[leader])
    }

    // The walk may have been down another branch, so it backs up to where this one starts.
    while chain.end != plan.lifts[lift].follows {
      invariant chain.is_true(plan) and if chain.end is some(id) { is_visited.get(id) == true }

      chain.undo_add(plan, before)
    }

    before[lift] = chain.add(plan, lift)
    spec is_visited = is_visited.with_item_at(lift, true)
    pending.extend(followers[lift])
  }

  prove every id in 0..plan.lifts.size { is_visited[id] or routes[id].refusal is not none }
  before
}

// Lifts that each follow the one before, as far as `end`.
type Chain {
  end: Size?,
  // For each berth, the last of the chain's trucks that's for it.
  last_trucks: List<Size?>,
}

// Adds a lift that follows the chain's end, and returns the truck that its own displaces.
fn Chain.add(edit self, plan: Plan, lift: Size) -> Size? {
  @end = lift
  berth = try plan.berth_of(lift)
  replace(edit @last_trucks[berth], plan.lifts[lift].truck)
}

// Takes the last lift off again. `displaced` has what `add` returned for each lift.
fn Chain.undo_add(edit self, plan: Plan, displaced: [Size?]) {
  lift = @end else panic("a pending lift follows one of the chain's")
  if plan.berth_of(lift) is some(berth) { @last_trucks[berth] = displaced[lift] }
  @end = plan.lifts[lift].follows
}
