// Finds a jam, which is some lifts that wait for each other. A follower's truck holds its berth
// while it waits, and the lift that it follows may be on a truck that's kept from another berth in
// the same way. Each berth's line is fixed by the bookings, so this is known before the day begins.

part jams_proofs

import ./bookings { Booking, are_true_bookings, is_ahead }
import ./lines { Line, Queued, are_whole_lines, is_line_for }
import ./needs { follows_load_of, needs }
import ./plan { Plan }
import ./route { Route }
import ./walk { Walk }

// How far along each berth's line the loads are known to be clear, or sure to get their turn.
type Search {
  // A truck is dropped from the front once all of its loads are clear.
  lines: List<Line>,
  // For each truck, how many of its first loads are clear.
  cleared: List<Size>,
}

// A lift waits for the one that it follows, and for each load that's ahead of it for a berth.
spec fn waits_for(plan: Plan, bookings: [Booking?], lift: Size, other: Size) -> Bool {
  request = plan.lifts.get(lift) else return false
  request.follows == other
    or (request.truck is some(truck) and any ahead, entry in bookings {
      is_ahead(bookings, ahead, truck) and entry is some(booking) and booking.loads.has(other)
    })
}

// Each of the lifts waits for another of them, so none can ever start.
spec fn is_jam(plan: Plan, bookings: [Booking?], lifts: [Size]) -> Bool {
  lifts.size > 0 and every lift in lifts {
    any other in lifts { waits_for(plan, bookings, lift, other) }
  }
}

pub spec fn has_jam(plan: Plan, bookings: [Booking?]) -> Bool {
  opaque

  any lifts: List<Size> { is_jam(plan, bookings, lifts) }
}

// The lines are in order, and have every truck with a load that isn't clear.
spec fn Search.is_for(self, bookings: [Booking?], is_clear: [Bool]) -> Bool {
  @cleared.size == bookings.size
    and every berth, line in @lines { is_line_for(berth, bookings, line.items()) }
    and every truck, entry in bookings {
      if entry is some(booking) {
        booking.berth < @lines.size and every at, lift in booking.loads {
          is_clear.get(lift) == true
            or (at >= @cleared[truck]
              and any place in @lines[booking.berth].items() { place.truck == truck })
        }
      }
    }
}

spec fn has_cleared_no_jam(plan: Plan, bookings: [Booking?], is_clear: [Bool]) -> Bool {
  every jam: List<Size> {
    if is_jam(plan, bookings, jam) {
      every lift in jam { is_clear.get(lift) != true }
    }
  }
}

// Returns some lifts that each wait for the next, and the last for the first, if there are any.
pub fn find_jam(plan: Plan, bookings: [Booking?], lines: [Line]) -> List<Size>? {
  proved require are_whole_lines(bookings, lines)

  claim if result is some(jam) { is_jam(plan, bookings, jam) }
  claim (result is not none) == has_jam(plan, bookings)

  var search = Search { lines, cleared: List<Size>.filled(bookings.size, 0) }

  // The walk finishes a lift once it's known to be clear.
  var walk = Walk.new(plan.lifts.size)
  while walk.current() is some(lift) {
    invariant has_cleared_no_jam(plan, bookings, walk.is_finished)
    invariant every at in 1..walk.path.size {
      waits_for(plan, bookings, walk.path[at - 1], walk.path[at])
    }

    if search.lift_in_the_way(plan, bookings, walk.is_finished, lift) is some(other) {
      if walk.step_to(other) is some(jam) { return jam }
    } else {
      walk.finish_current()
    }
  }

  none
}

// Returns one that the lift waits for, and that isn't known to be clear.
fn Search.lift_in_the_way(
  edit self,
  plan: Plan,
  bookings: [Booking?],
  is_clear: [Bool],
  lift: Size,
) -> Size? {
  proved require @is_for(bookings, is_clear)

  claim @is_for(bookings, is_clear)
  claim if result is some(other) { waits_for(plan, bookings, lift, other) }
  claim if result is none {
    every other: Size {
      if waits_for(plan, bookings, lift, other) { is_clear.get(other) == true }
    }
  }

  if plan.lifts[lift].follows is some(leader) and not is_clear[leader] { return leader }
  truck = try plan.lifts[lift].truck
  booking = try bookings[truck]
  edit line = @lines[booking.berth]
  while line.first() is some(front) and front < (Queued { since: booking.queued_at, truck }) {
    ahead = bookings[front.truck] else panic("only a truck with a booking is in a line")
    match ahead.loads.get(@cleared[front.truck]) {
      none => _ = line.pop_front()
      some(load) if is_clear[load] => @cleared[front.truck] += 1
      some(load) => return load
    }
  }

  none
}
