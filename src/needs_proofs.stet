// Why it's enough for each lift to look back to just one truck.

part of needs

// The first truck for the berth that's met on the way back along a chain, from this lift's own.
spec fn last_truck_for(plan: Plan, berth: Int, lift: Size?) -> Size? {
  decreases if lift is some(id) { id + 1 } else { 0 }

  id = try lift
  request = try plan.lifts.get(id)
  if request.truck is some(truck) and plan.trucks.get(truck)?.berth is some(own) and own == berth {
    return truck
  }

  if (try request.follows) < id { last_truck_for(plan, berth, request.follows) } else { none }
}

spec fn Chain.is_true(self, plan: Plan) -> Bool {
  @last_trucks.size == plan.berths.size
    and every berth, truck in @last_trucks { truck == last_truck_for(plan, berth, @end) }
}

// The last truck before this lift in its chain that's for the same berth. It may be its own.
spec fn truck_before(plan: Plan, lift: Int) -> Size? {
  request = try plan.lifts.get(lift)
  last_truck_for(plan, try plan.trucks.get(try request.truck)?.berth, request.follows)
}

spec fn is_after_truck_before(plan: Plan, times: [Int], truck: Int, lift: Int) -> Bool {
  if truck_before(plan, lift) is some(other) and other != truck {
    other < times.size and 0 <= truck < times.size and times[other] < times[truck]
  }
}

// Each counted load's truck is after the truck before it, whose own time can't change any more.
spec fn allows_for_counted(plan: Plan, loads: [List<Size>], counted: [Size], times: [Int]) -> Bool {
  counted.size == loads.size and times.size == loads.size and every truck, count in counted {
    count <= loads[truck].size and every at in 0..count {
      if truck_before(plan, loads[truck][at]) is some(other) and other != truck {
        other < times.size and counted[other] == loads[other].size and times[other] < times[truck]
      }
    }
  }
}

spec fn has_no_needless_wait(
  plan: Plan,
  routes: [Route],
  loads: [List<Size>],
  wanted: [Int],
  counted: [Size],
  times: [Int],
) -> Bool {
  wanted.size == times.size
    and counted.size == times.size
    and loads.size == times.size
    and every truck, time in times {
      time == wanted[truck]
        or (time > wanted[truck] and any other, earlier in times {
          counted[other] == loads[other].size
            and needs(plan, routes, truck, other)
            and time == earlier + 1
        })
    }
}

proof fn last_truck_is_followed(plan: Plan, berth: Size, lift: Size, other: Size) {
  require plan.is_valid(), lift < plan.lifts.size
  require last_truck_for(plan, berth, plan.lifts[lift].follows) == other
  decreases lift

  claim follows_load_of(plan, lift, other) and plan.trucks.get(other)?.berth == berth

  if plan.lifts[lift].follows is some(leader) and plan.berth_of(leader) != berth {
    last_truck_is_followed(plan, berth, leader, other)
  }
}

proof fn truck_before_is_needed(plan: Plan, routes: [Route], truck: Size, lift: Size, other: Size) {
  require plan.is_valid(), is_load_of(plan, routes, truck, lift)
  require truck_before(plan, lift) == other, other != truck

  claim needs(plan, routes, truck, other)

  if plan.trucks[truck].berth is some(berth) { last_truck_is_followed(plan, berth, lift, other) }
}

spec fn meets_nearest_needs(plan: Plan, routes: [Route], times: [Int]) -> Bool {
  times.size == plan.trucks.size and every id, lift in plan.lifts {
    if lift.truck is some(truck) and is_load_of(plan, routes, truck, id) {
      is_after_truck_before(plan, times, truck, id)
    }
  }
}

proof fn last_truck_is_latest(
  plan: Plan,
  routes: [Route],
  times: [Int],
  berth: Size,
  lift: Size,
  other: Size,
) {
  require plan.is_valid(),
    has_accepted_leaders(plan, routes),
    meets_nearest_needs(plan, routes, times)
  require lift < plan.lifts.size, routes[lift].refusal is none
  require follows_load_of(plan, lift, other), plan.trucks.get(other)?.berth == berth
  decreases lift

  claim last_truck_for(plan, berth, plan.lifts[lift].follows) is some(last)
    and last < times.size
    and (last == other or times[other] < times[last])

  if plan.lifts[lift].follows is some(leader) and not plan.brings(other, leader) {
    last_truck_is_latest(plan, routes, times, berth, leader, other)
  }
}

proof fn need_is_met(plan: Plan, routes: [Route], times: [Int], truck: Size, other: Size) {
  require plan.is_valid(),
    has_accepted_leaders(plan, routes),
    meets_nearest_needs(plan, routes, times)
  require needs(plan, routes, truck, other)

  claim times[other] < times[truck]

  if plan.trucks[truck].berth is some(berth) {
    prove every lift in 0..plan.lifts.size {
      if is_load_of(plan, routes, truck, lift) and follows_load_of(plan, lift, other) {
        times[other] < times[truck]
      }
    } by {
      last_truck_is_latest(plan, routes, times, berth, lift, other)
    }
  }
}

proof fn nearest_needs_are_enough(plan: Plan, routes: [Route], times: [Int]) {
  require plan.is_valid(),
    has_accepted_leaders(plan, routes),
    meets_nearest_needs(plan, routes, times)

  claim meets_needs(plan, routes, times)

  prove every truck in 0..times.size {
    every other in 0..times.size {
      if needs(plan, routes, truck, other) { times[other] < times[truck] }
    }
  } by {
    need_is_met(plan, routes, times, truck, other)
  }
}

proof fn ring_has_no_order(plan: Plan, routes: [Route], ring: [Size]) {
  require ring.size > 0, needs(plan, routes, ring[ring.size - 1], ring[0])
  require every at in 1..ring.size { needs(plan, routes, ring[at - 1], ring[at]) }

  claim not has_order(plan, routes)
}

pub proof fn needed_truck_has_load(plan: Plan, routes: [Route], truck: Size, other: Size) {
  require has_accepted_leaders(plan, routes), needs(plan, routes, truck, other)

  claim any load in 0..plan.lifts.size { is_load_of(plan, routes, other, load) }

  prove every lift in 0..plan.lifts.size {
    if routes[lift].refusal is none and follows_load_of(plan, lift, other) {
      any load in 0..plan.lifts.size { is_load_of(plan, routes, other, load) }
    }
  }
}
