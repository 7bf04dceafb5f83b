// Finds out whether a day could never end. A follower's truck holds its berth while it waits, and
// the lift that it follows may be on a truck that's queuing behind it. The order of each berth's
// trucks is fixed by their bookings, so this is known before the day begins.

import ./bookings { Booking }
import ./plan { Plan }

// An accepted load, with its truck's place in the queue. The least goes first.
data Queued { since: Int, truck: Size, lift: Size }

Queued is Ordered

type Search {
  // For each lift, whether it's known that it will get its turn.
  is_clear: List<Bool>,
  // For each berth, its loads in order. Those that are clear are dropped from the front.
  lines: List<Deque<Queued>>,
}

// Returns some lifts that each wait for the next, and the last for the first, if there are any.
pub fn find_ring(plan: Plan, bookings: [Booking?]) -> List<Size>? {
  var search = Search.new(plan, bookings)
  var is_seen = List.filled(plan.lifts.size, false), path = List<Size>()
  for first in 0..plan.lifts.size {
    path.push(first)
    while path.last() is some(lift) {
      is_seen[lift] = true
      other = search.lift_in_the_way(plan, bookings, lift) else {
        search.is_clear[lift] = true
        _ = path.pop()
        continue
      }

      if is_seen[other] {
        start = path.find(other) else panic("a lift stays on the path until it's clear")
        return copy path[start..]
      }

      path.push(other)
    }
  }

  none
}

fn Search.new(plan: Plan, bookings: [Booking?]) -> Search {
  var loads = List.filled(plan.berths.size, List<Queued>())
  for truck, entry in bookings {
    booking = entry else continue
    for lift in booking.loads {
      loads[booking.berth].push(Queued { since: booking.queued_at, truck, lift })
    }
  }

  Search {
    is_clear: List.filled(plan.lifts.size, false),
    lines: loads.map(line => Deque.of(line.sorted())),
  }
}

// Returns one that the lift waits for, and that isn't known to be clear.
fn Search.lift_in_the_way(edit self, plan: Plan, bookings: [Booking?], lift: Size) -> Size? {
  if plan.lifts[lift].follows is some(leader) and not @is_clear[leader] { return leader }
  truck = try plan.lifts[lift].truck
  booking = try bookings[truck]
  edit line = @lines[booking.berth]
  while line.first() is some(load) and @is_clear[load.lift] { _ = line.pop_front() }
  front = try line.first()
  if (front.since, front.truck) < (booking.queued_at, truck) { front.lift } else { none }
}
