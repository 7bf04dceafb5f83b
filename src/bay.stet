// Lets trucks through the gate, along the lane and into their berths, in turn.

import ./bookings { Booking }
import ./plan { Berth }
import ./weather { Stoppage }

// How far a truck has got. A time is none until it has come.
pub data Visit {
  drive_in_at: Int? = none,
  berthed_at: Int? = none,
  emptied_at: Int? = none,
  drive_out_at: Int? = none,
  left_at: Int? = none,
}

pub data Drive { truck: Size, berth: Size, ends_at: Int }

// Which trucks are in the bay, and which are waiting to go in.
pub data BayReport {
  // For each berth, the truck that holds it, from the start of its drive in until it has left.
  berths: List<Size?>,
  // The truck that's driving in or out.
  lane: Size?,
  // Earliest queued first, and then in the plan's order. A truck may pass one whose berth is taken.
  queue: List<Size>,
}

// A truck's place in the order for the lane. The least goes first.
data Turn { is_going_in: Bool, since: Int, truck: Size, berth: Size }

Turn is Ordered

pub type Bay {
  pub readonly berths: List<Berth>,
  pub readonly closures: List<Stoppage>,
  // For each truck.
  pub readonly bookings: List<Booking?>,
  pub readonly visits: List<Visit>,
  // For each berth, the truck that holds it.
  pub readonly holders: List<Size?>,
  // For each berth, the trucks that have yet to drive in, in order. Some may not be queuing yet.
  expected: List<Deque<Turn>>,
  pub readonly lane: Drive?,
}

pub fn Bay.new(berths: [Berth], closures: [Stoppage], take bookings: List<Booking?>) -> Bay {
  var turns = List.filled(berths.size, List<Turn>())
  for truck, entry in bookings {
    Booking { berth, queued_at, .. } = entry else continue
    turns[berth].push(Turn { is_going_in: true, since: queued_at, truck, berth })
  }

  Bay {
    berths,
    closures,
    visits: List.filled(bookings.size, Visit {}),
    bookings,
    holders: List<Size?>.filled(berths.size, none),
    expected: turns.map(own => Deque.of(own.sorted())),
    lane: none,
  }
}

// Records that the truck's last load has been lifted off.
pub fn Bay.mark_emptied(edit self, truck: Size, now: Int) { @visits[truck].emptied_at = now }

// Ends the drive that's under way, if its time is up. Returns its truck if that's now berthed.
pub fn Bay.end_drive(edit self, now: Int) -> Size? {
  drive = try @lane
  if now < drive.ends_at { return none }
  @lane = none
  if @visits[drive.truck].berthed_at is none {
    @visits[drive.truck].berthed_at = drive.ends_at
    return drive.truck
  }

  @visits[drive.truck].left_at = drive.ends_at
  @holders[drive.berth] = none
  none
}

// Gives the lane to the truck whose turn it is, if any can drive now.
pub fn Bay.start_drive(edit self, now: Int) {
  if @lane is not none { return }
  Turn { is_going_in, since, truck, berth } = @next_turn() else return
  if now < since or weather.is_stopped(@closures, now) { return }
  if is_going_in {
    _ = @expected[berth].pop_front()
    @holders[berth] = truck
    @visits[truck].drive_in_at = now
    @lane = Drive { truck, berth, ends_at: now + @berths[berth].drive_in_seconds }
  } else {
    @visits[truck].drive_out_at = now
    @lane = Drive { truck, berth, ends_at: now + @berths[berth].drive_out_seconds }
  }
}

// The next time at which a drive may start or end, unless a truck is emptied before then.
pub fn Bay.next_event(self, now: Int) -> Int? {
  if @lane is some(drive) { return drive.ends_at }
  turn = try @next_turn()
  if turn.since > now { turn.since } else { try weather.next_change(@closures, now) }
}

pub fn Bay.is_finished(self) -> Bool {
  @holders.all(holder => holder is none) and @expected.all(turns => turns.is_empty())
}

pub fn Bay.report(self, now: Int) -> BayReport {
  var queue = List<Turn>()
  for turns in @expected {
    for turn in turns {
      if turn.since > now { break }
      queue.push(turn)
    }
  }

  queue.sort()
  BayReport { berths: @holders, lane: @lane?.truck, queue: queue.map(turn => turn.truck) }
}

// Each berth has at most one truck that could be the next to use the free lane.
fn Bay.next_turn(self) -> Turn? {
  var first: Turn? = none
  for berth in 0..@berths.size {
    turn = @turn_at(berth) else continue
    if turn <= (first else turn) { first = turn }
  }

  first
}

fn Bay.turn_at(self, berth: Size) -> Turn? {
  truck = @holders[berth] else return @expected[berth].first()
  Turn { is_going_in: false, since: try @visits[truck].emptied_at, truck, berth }
}
