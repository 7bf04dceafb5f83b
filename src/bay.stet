// Lets trucks through the gate, along the lane and into their berths, in turn.

import ./bookings { Booking, is_ahead }
import ./lines { Line, Queued, are_whole_lines, is_line_for }
import ./plan { Berth }
import ./stoppages { Stoppage, is_in_stoppage }
import ./visit { Visit, has_come }

pub data Drive { truck: Size, berth: Size, ends_at: Int }

// Which trucks are in the bay, and which are waiting to go in.
pub data BayReport {
  // For each berth, the truck that holds it, from the start of its drive in until it has left.
  berths: List<Size?>,
  // The truck that's driving in or out.
  lane: Size?,
  // Earliest queued first, and then in the plan's order. A truck may pass one whose berth is taken.
  queue: List<Size>,
}

// A truck's place in the order for the lane. The least goes first.
data Turn { is_going_in: Bool, since: Int, truck: Size, berth: Size }

Turn is Ordered

pub type Bay {
  pub readonly berths: List<Berth>,
  pub readonly closures: List<Stoppage>,
  // For each truck.
  pub readonly bookings: List<Booking?>,
  pub readonly visits: List<Visit>,
  // For each berth, the truck that holds it.
  pub readonly holders: List<Size?>,
  // For each berth, the trucks that have yet to drive in, in order. Some may not be queuing yet.
  lines: List<Line>,
  pub readonly lane: Drive?,
}
  claim every method {
    @berths == old @berths and @closures == old @closures and identical(@bookings, old @bookings)
  }
  claim @visits.size == @bookings.size
  claim @holders.size == @berths.size and @lines.size == @berths.size
  claim every closure in @closures { closure.from <= closure.until }
  claim every truck in 0..@visits.size { @is_tracked(truck) }
  claim every berth, holder in @holders {
    if holder is some(truck) { @is_booked(truck, berth) and @visits[truck].holds_berth() }
  }
  claim if @lane is some(drive) {
    @is_booked(drive.truck, drive.berth)
      and @visits[drive.truck].drive_ends_at(@berths[drive.berth]) == drive.ends_at
  }
  claim every berth, line in @lines {
    is_line_for(berth, @bookings, line.items())
      and every place in line.items() { @visits[place.truck].drive_in_at is none }
  }
  // Nobody drives in until everyone who was ahead of it for that berth has left.
  claim every truck, visit in @visits {
    every other, earlier in @visits {
      if is_ahead(@bookings, other, truck) and visit.drive_in_at is some(time) {
        has_come(earlier.left_at, time)
      }
    }
  }
  // No two trucks have ever been in the lane together.
  claim every truck, visit in @visits {
    every other, passing in @visits { other == truck or visit.never_shares_lane(passing) }
  }

spec fn Bay.is_booked(self, truck: Int, berth: Int) -> Bool {
  @bookings.get(truck) is some(some(booking)) and booking.berth == berth and berth < @berths.size
}

// The truck's visit is orderly, and the bay has it wherever that says it is.
spec fn Bay.is_tracked(self, truck: Int) -> Bool {
  visit = @visits.get(truck) else return false
  some(some(booking)) = @bookings.get(truck) else return visit == Visit {}
  berth = @berths.get(booking.berth) else return false
  visit.is_orderly(booking.queued_at, berth, @closures)
    and (if visit.holds_berth() { @holders[booking.berth] is some(holder) and holder == truck })
    and (if visit.drive_ends_at(berth) is not none {
      @lane is some(drive) and drive.truck == truck
    })
    and if visit.drive_in_at is none {
      any place in @lines[booking.berth].items() { place.truck == truck }
    }
}

// The truck's place in the order for the lane, if only that or the gate could keep it from driving.
spec fn Bay.rank(self, truck: Int, now: Int) -> (Int, Int, Int)? {
  (booking, visit) = (try try @bookings.get(truck), try @visits.get(truck))
  if visit.emptied_at is some(time) and visit.drive_out_at is none { return (0, time, truck) }
  is_queuing = booking.queued_at <= now and visit.drive_in_at is none
  if is_queuing and @holders.get(booking.berth) is some(none) {
    (1, booking.queued_at, truck)
  } else {
    none
  }
}

// Nothing has happened in the bay after this time, and no drive should have ended before it.
pub spec fn Bay.is_at(self, now: Int) -> Bool {
  every visit in @visits { visit.has_nothing_after(now) }
    and if @lane is some(drive) { now <= drive.ends_at }
}

pub fn Bay.new(
  berths: [Berth],
  closures: [Stoppage],
  take bookings: List<Booking?>,
  take lines: List<Line>,
) -> Bay {
  proved require every closure in closures { closure.from <= closure.until }
  proved require lines.size == berths.size, are_whole_lines(bookings, lines)

  claim result.berths == berths and result.closures == closures
  claim identical(result.bookings, old bookings)
  claim result.lane is none and every visit in result.visits { visit == Visit {} }

  Bay {
    berths,
    closures,
    visits: List.filled(bookings.size, Visit {}),
    bookings,
    holders: List<Size?>.filled(berths.size, none),
    lines,
    lane: none,
  }
}

// Records that the truck's last load has been lifted off.
pub fn Bay.mark_emptied(edit self, truck: Size, now: Int) {
  proved require @is_at(now), truck < @visits.size
  proved require @visits[truck].berthed_at is not none, @visits[truck].emptied_at is none

  claim @is_at(now)
  claim @visits
    == (old @visits).with_item_at(truck, Visit { ..(old @visits)[truck], emptied_at: now })

  @visits[truck].emptied_at = now
}

// Ends the drive that's under way, if its time is up. Returns its truck if that's now berthed.
pub fn Bay.end_drive(edit self, now: Int) -> Size? {
  proved require @is_at(now)

  claim @is_at(now)
  claim if result is some(truck) {
    truck < @visits.size and (old @visits)[truck].berthed_at is none
  }

  claim every truck, visit in @visits {
    visit.berthed_at == (if result == truck { now } else { (old @visits)[truck].berthed_at })
      and visit.emptied_at == (old @visits)[truck].emptied_at
  }

  drive = try @lane
  if now < drive.ends_at { return none }
  @lane = none
  if @visits[drive.truck].berthed_at is none {
    @visits[drive.truck].berthed_at = drive.ends_at
    return drive.truck
  }

  @visits[drive.truck].left_at = drive.ends_at
  @holders[drive.berth] = none
  none
}

// Gives the lane to the truck whose turn it is, if any can drive now.
pub fn Bay.start_drive(edit self, now: Int) {
  proved require @is_at(now)

  claim @is_at(now)
  claim every truck, visit in @visits {
    visit.berthed_at == (old @visits)[truck].berthed_at
      and visit.emptied_at == (old @visits)[truck].emptied_at
  }

  // If the lane is free and the gate is open, the first of those that could drive does.
  claim if old @lane is none and not is_in_stoppage(@closures, now) {
    every other in 0..@visits.size {
      if (old self).rank(other, now) is some(rank) {
        @lane is some(drive) and (old self).rank(drive.truck, now) is some(first) and first <= rank
      }
    }
  }

  if @lane is not none { return }
  Turn { is_going_in, since, truck, berth } = @next_turn() else return
  if now < since or @is_gate_shut(now) { return }
  if is_going_in {
    _ = @lines[berth].pop_front()
    @holders[berth] = truck
    @visits[truck].drive_in_at = now
    @lane = Drive { truck, berth, ends_at: now + @berths[berth].drive_in_seconds }
  } else {
    @visits[truck].drive_out_at = now
    @lane = Drive { truck, berth, ends_at: now + @berths[berth].drive_out_seconds }
  }
}

fn Bay.is_gate_shut(self, now: Int) -> Bool { stoppages.is_stopped(@closures, now) }

// The next time at which a drive may start or end, unless a truck is emptied before then.
pub fn Bay.next_event(self, now: Int) -> Int? {
  require if @lane is some(drive) { now < drive.ends_at }

  claim if result is some(time) { time > now }
  claim if @lane is some(drive) { result == drive.ends_at }

  if @lane is some(drive) { return drive.ends_at }
  turn = try @next_turn()
  if turn.since > now { turn.since } else { try stoppages.next_change(@closures, now) }
}

pub fn Bay.is_finished(self) -> Bool {
  claim result
    == every truck, visit in @visits { @bookings[truck] is none or visit.left_at is not none }

  @holders.all(holder => holder is none) and @lines.all(line => line.is_empty())
}

pub fn Bay.report(self, now: Int) -> BayReport {
  var queue = List<Queued>()
  for line in @lines {
    for place in line {
      if place.since > now { break }
      queue.push(place)
    }
  }

  queue.sort()
  BayReport { berths: @holders, lane: @lane?.truck, queue: queue.map(place => place.truck) }
}

// Each berth has at most one truck that could be the next to use the free lane.
fn Bay.next_turn(self) -> Turn? {
  claim if result is some(turn) { turn.berth < @berths.size and @turn_at(turn.berth) == turn }
  claim every berth in 0..@berths.size {
    if @turn_at(berth) is some(other) { result is some(turn) and turn <= other }
  }

  var first: Turn? = none
  for berth in 0..@berths.size {
    turn = @turn_at(berth) else continue
    if turn <= (first else turn) { first = turn }
  }

  first
}

fn Bay.turn_at(self, berth: Size) -> Turn? {
  truck = @holders[berth] else {
    first = try @lines[berth].first()
    return Turn { is_going_in: true, since: first.since, truck: first.truck, berth }
  }

  Turn { is_going_in: false, since: try @visits[truck].emptied_at, truck, berth }
}
