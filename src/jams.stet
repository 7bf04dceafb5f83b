// Finds a jam, which is some lifts that wait for each other. A follower's truck holds its berth
// while it waits, and the lift that it follows may be on a truck that's kept from another berth in
// the same way. Each berth's line is fixed by the bookings, so this is known before the day begins.

part jams_proofs

import ./bookings { Booking, are_true_bookings, is_ahead }
import ./needs { follows_load_of, needs }
import ./plan { Plan }
import ./route { Route }
import ./walk { Walk }

// An accepted load, with its truck's place in the queue. The least goes first.
data Queued { since: Int, truck: Size, lift: Size }

Queued is Ordered

// For each berth, its loads in order. Those that will get their turn are dropped from the front.
type Search { lines: List<Deque<Queued>> }

// A lift waits for the one that it follows, and for each load that's ahead of it for a berth.
spec fn waits_for(plan: Plan, bookings: [Booking?], lift: Size, other: Size) -> Bool {
  request = plan.lifts.get(lift) else return false
  request.follows == other
    or (request.truck is some(truck) and any ahead, entry in bookings {
      is_ahead(bookings, ahead, truck) and entry is some(booking) and booking.loads.has(other)
    })
}

// Each of the lifts waits for another of them, so none can ever start.
spec fn is_jam(plan: Plan, bookings: [Booking?], lifts: [Size]) -> Bool {
  lifts.size > 0 and every lift in lifts {
    any other in lifts { waits_for(plan, bookings, lift, other) }
  }
}

pub spec fn has_jam(plan: Plan, bookings: [Booking?]) -> Bool {
  opaque

  any lifts: List<Size> { is_jam(plan, bookings, lifts) }
}

// The lines are in order, and have every load that isn't clear.
spec fn Search.is_for(self, plan: Plan, bookings: [Booking?], is_clear: [Bool]) -> Bool {
  is_clear.size == plan.lifts.size
    and every berth, line in @lines { is_line(bookings, berth, line.items()) }
    and every truck, entry in bookings {
      if entry is some(booking) {
        every lift in booking.loads {
          is_clear.get(lift) == true
            or (booking.berth < @lines.size and @lines[booking.berth].items()
              .has(Queued { since: booking.queued_at, truck, lift }))
        }
      }
    }
}

spec fn is_line(bookings: [Booking?], berth: Int, loads: [Queued]) -> Bool {
  every at, load in loads {
    load.is_booked_for(berth, bookings) and every earlier in 0..at { loads[earlier] <= load }
  }
}

spec fn Queued.is_booked_for(self, berth: Int, bookings: [Booking?]) -> Bool {
  bookings.get(@truck) is some(some(booking))
    and booking.berth == berth
    and booking.queued_at == @since
    and booking.loads.has(@lift)
}

spec fn has_cleared_no_jam(plan: Plan, bookings: [Booking?], is_clear: [Bool]) -> Bool {
  every jam: List<Size> {
    if is_jam(plan, bookings, jam) {
      every lift in jam { is_clear.get(lift) != true }
    }
  }
}

// Returns some lifts that each wait for the next, and the last for the first, if there are any.
pub fn find_jam(plan: Plan, bookings: [Booking?]) -> List<Size>? {
  claim if result is some(jam) { is_jam(plan, bookings, jam) }
  claim (result is not none) == has_jam(plan, bookings)

  // A lift is finished once it's known that it will get its turn.
  var search = Search.new(plan, bookings), walk = Walk.new(plan.lifts.size)
  while walk.current() is some(lift) {
    invariant search.is_for(plan, bookings, walk.is_finished)
    invariant has_cleared_no_jam(plan, bookings, walk.is_finished)
    invariant every at in 1..walk.path.size {
      waits_for(plan, bookings, walk.path[at - 1], walk.path[at])
    }

    if search.lift_in_the_way(plan, bookings, walk.is_finished, lift) is some(other) {
      if walk.step_to(other) is some(jam) { return jam }
    } else {
      walk.finish_current()
    }
  }

  none
}

fn Search.new(plan: Plan, bookings: [Booking?]) -> Search {
  claim result.is_for(plan, bookings, plan.lifts.map(_ => false))

  var loads = List.filled(plan.berths.size, List<Queued>())
  for truck, entry in bookings {
    invariant every berth, line in loads {
      every load in line { load.is_booked_for(berth, bookings) }
    }

    invariant every done in 0..truck {
      if bookings[done] is some(earlier) {
        earlier.berth < loads.size and every lift in earlier.loads {
          loads[earlier.berth].has(Queued { since: earlier.queued_at, truck: done, lift })
        }
      }
    }

    booking = entry else continue
    loads[booking.berth] += booking.loads.map(lift => Queued {
      since: booking.queued_at,
      truck,
      lift,
    })
  }

  Search { lines: loads.map(line => Deque.of(line.sorted())) }
}

// Returns one that the lift waits for, and that isn't known to be clear.
fn Search.lift_in_the_way(
  edit self,
  plan: Plan,
  bookings: [Booking?],
  is_clear: [Bool],
  lift: Size,
) -> Size? {
  proved require @is_for(plan, bookings, is_clear)

  claim @is_for(plan, bookings, is_clear)
  claim if result is some(other) { waits_for(plan, bookings, lift, other) }
  claim if result is none {
    every other: Size {
      if waits_for(plan, bookings, lift, other) { is_clear.get(other) == true }
    }
  }

  if plan.lifts[lift].follows is some(leader) and not is_clear[leader] { return leader }
  truck = try plan.lifts[lift].truck
  booking = try bookings[truck]
  edit line = @lines[booking.berth]
  while line.first() is some(load) and is_clear[load.lift] { _ = line.pop_front() }
  front = try line.first()
  if (front.since, front.truck) < (booking.queued_at, truck) { front.lift } else { none }
}
