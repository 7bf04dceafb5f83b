// The order in which trucks use each berth.

import ./bookings { Booking }

// A truck's place in the queue. The least goes first.
pub data Queued { since: Int, truck: Size }

Queued is Ordered

// The trucks for one berth, in order.
pub type Line = Deque<Queued>

// It has only trucks that are booked for the berth, in order.
pub spec fn is_line_for(berth: Int, bookings: [Booking?], line: [Queued]) -> Bool {
  every at, place in line {
    place.is_booked_for(berth, bookings) and every earlier in 0..at { line[earlier] < place }
  }
}

spec fn Queued.is_booked_for(self, berth: Int, bookings: [Booking?]) -> Bool {
  bookings.get(@truck) is some(some(booking))
    and booking.berth == berth
    and booking.queued_at == @since
}

// The lines are in order, and no truck that has a booking is left out.
pub spec fn are_whole_lines(bookings: [Booking?], lines: [Line]) -> Bool {
  every berth, line in lines { is_line_for(berth, bookings, line.items()) }
    and every truck, entry in bookings {
      if entry is some(booking) {
        booking.berth < lines.size
          and any place in lines[booking.berth].items() { place.truck == truck }
      }
    }
}

// Returns each berth's line.
pub fn lines_of(berth_count: Size, bookings: [Booking?]) -> List<Line> {
  proved require every entry in bookings {
    if entry is some(booking) { booking.berth < berth_count }
  }

  claim result.size == berth_count and are_whole_lines(bookings, result)

  var places = List.filled(berth_count, List<Queued>())
  for truck, entry in bookings {
    invariant every id, own in places {
      every at, place in own {
        place.is_booked_for(id, bookings)
          and place.truck < truck
          and every earlier in 0..at { own[earlier].truck != place.truck }
      }
    }

    invariant every done in 0..truck {
      if bookings[done] is some(booking) {
        any place in places[booking.berth] { place.truck == done }
      }
    }

    Booking { berth, queued_at, .. } = entry else continue
    places[berth].push(Queued { since: queued_at, truck })
  }

  places.map(own => Deque.of(own.sorted()))
}
