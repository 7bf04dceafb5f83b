// Which trucks need a berth, and from when.

import ./followers { are_followers, has_accepted_leaders }
import ./needs { Ring, has_order, joining_times, needed_truck_has_load, needs }
import ./plan { Plan, Truck }
import ./route { Route }
import ./units { Time }

pub data Booking {
  berth: Size,
  // When the truck joins the queue.
  queued_at: Int,
  // Its lifts that weren't refused.
  loads: List<Size>,
}

pub spec fn are_true_bookings(plan: Plan, routes: [Route], bookings: [Booking?]) -> Bool {
  bookings.size == plan.trucks.size
    and every truck, entry in bookings { is_true_booking(plan, routes, truck, entry) }
    and are_queued_after_needs(plan, routes, bookings)
    and are_queued_on_time(plan, routes, bookings)
}

// The latest `not_before` or truck's arrival, of the lift and of all those that it comes after.
spec fn soonest(plan: Plan, lift: Int) -> Int {
  decreases max(lift, 0)

  request = plan.lifts.get(lift) else return 0
  arrival = if request.truck is some(truck) { plan.trucks.get(truck)?.arrives_at else 0 } else { 0 }
  own = max(request.not_before, arrival)
  if request.follows is some(leader) and leader < lift {
    max(own, soonest(plan, leader))
  } else {
    own
  }
}

spec fn is_true_booking(plan: Plan, routes: [Route], truck: Int, entry: Booking?) -> Bool {
  given = plan.trucks.get(truck) else return false
  booking = entry else return given.berth is none or are_loads_of(plan, routes, truck, [])
  given.berth == booking.berth
    and are_loads_of(plan, routes, truck, booking.loads)
    and given.arrives_at <= booking.queued_at
}

// A truck queues at the earliest soonest time of its accepted lifts, or one second after the last
// truck that it needs, whichever is later.
spec fn are_queued_on_time(plan: Plan, routes: [Route], bookings: [Booking?]) -> Bool {
  opaque

  every truck, entry in bookings {
    if entry is some(Booking { queued_at, loads, .. }) {
      any lift in loads { soonest(plan, lift) <= queued_at }
        and (every lift in loads { queued_at <= soonest(plan, lift) }
          or any other, needed in bookings {
            needs(plan, routes, truck, other)
              and needed is some(ahead)
              and queued_at == ahead.queued_at + 1
          })
    }
  }
}

pub spec fn are_queued_after_needs(plan: Plan, routes: [Route], bookings: [Booking?]) -> Bool {
  every truck, entry in bookings {
    every other, needed in bookings {
      if needs(plan, routes, truck, other) {
        entry is some(own)
          and needed is some(ahead)
          and ahead.berth == own.berth
          and ahead.queued_at < own.queued_at
      }
    }
  }
}

// Whether these are just the truck's accepted lifts, with none twice.
pub spec fn are_loads_of(plan: Plan, routes: [Route], truck: Int, loads: [Size]) -> Bool {
  every at, lift in loads {
    is_load_of(plan, routes, truck, lift) and every earlier in 0..at { loads[earlier] != lift }
  }
    and every lift in 0..plan.lifts.size {
      if is_load_of(plan, routes, truck, lift) {
        any load in loads { load == lift }
      }
    }
}

pub spec fn is_load_of(plan: Plan, routes: [Route], truck: Int, lift: Int) -> Bool {
  plan.brings(truck, lift) and routes.get(lift) is some(route) and route.refusal is none
}

// Whether the trucks want the same berth, and the first of them has the earlier place in the queue.
pub spec fn is_ahead(bookings: [Booking?], first: Int, second: Int) -> Bool {
  bookings.get(first) is some(some(one))
    and bookings.get(second) is some(some(other))
    and one.berth == other.berth
    and (one.queued_at, first) < (other.queued_at, second)
}

// Returns each truck's booking. One that's unloaded at the kerb, or has no accepted load, has none.
pub fn bookings_of(plan: Plan, routes: [Route], followers: [List<Size>]) -> List<Booking?>
    fails Ring {
  proved require plan.is_valid(), has_accepted_leaders(plan, routes)
  proved require are_followers(plan, routes, followers)

  claim succeeds == has_order(plan, routes)
  claim if succeeds { are_true_bookings(plan, routes, result) }

  var loads = List.filled(plan.trucks.size, List<Size>())
  for id, lift in plan.lifts {
    invariant every truck, own in loads {
      every at, load in own {
        load < id
          and is_load_of(plan, routes, truck, load)
          and every earlier in 0..at { own[earlier] != load }
      }
    }

    invariant every truck, own in loads {
      every done in 0..id {
        if is_load_of(plan, routes, truck, done) {
          any load in own { load == done }
        }
      }
    }

    if lift.truck is some(truck) and routes[id].refusal is none { loads[truck].push(id) }
  }

  prove every truck in 0..loads.size {
    every other in 0..loads.size {
      if needs(plan, routes, truck, other) { loads[other].size > 0 }
    }
  } by {
    needed_truck_has_load(plan, routes, truck, other)
  }

  times = soonest_times(plan)
  wanted = List<Int>.filled_by(loads.size, truck => {
    loads[truck].map(lift => times[lift]).min() else plan.trucks[truck].arrives_at
  })

  joining = joining_times(plan, routes, followers, loads, wanted)
  List.filled_by(loads.size, truck => booking_of(plan.trucks[truck], joining[truck], loads[truck]))
}

// A lift only follows an earlier one, so one pass takes a time all the way down a chain.
fn soonest_times(plan: Plan) -> List<Time> {
  proved require plan.is_valid()

  claim result.size == plan.lifts.size
  claim every lift, time in result { time == soonest(plan, lift) }

  var times = List<Time>()
  for id, lift in plan.lifts {
    own = plan.ready_at(id)
    times.push(if lift.follows is some(leader) { max(own, times[leader]) } else { own })
  }

  times
}

fn booking_of(truck: Truck, queued_at: Int, loads: [Size]) -> Booking? {
  if loads.is_empty() { none } else { Booking { berth: try truck.berth, queued_at, loads } }
}
