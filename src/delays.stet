// Works out what held each truck up. Everyone in a queue gets a new delay each time that its berth
// changes hands, which can be millions. So they're found from the bay's times when they're asked
// for, and aren't logged as the day runs, as cranes' waits are.

import ./bay { Bay }

// A stretch of time in which a truck was queuing to go in, or was emptied and couldn't drive out.
pub data Delay { truck: Size, cause: DelayCause, from: Int, until: Int }

// If several apply, it's the first of them.
pub type DelayCause =
  | gate_shut
  // This truck held its berth.
  | berth_held_by(Size)
  // This truck had the lane.
  | lane_held_by(Size)

type Change =
  | gate_shuts
  | gate_opens
  | berthed
  | left(Visitor)
  | starts_waiting(Visitor)
  | starts_driving(Visitor)

data Visitor { truck: Size, berth: Size }

// `latest` is the position of its last delay, once this wait has one.
data Waiter { visitor: Visitor, latest: Size? }

// The bay as it was at some time in the past.
type Replay {
  closures_in_force: Size = 0,
  holders: List<Size?>,
  lane: Size? = none,
  // In the plan's order.
  waiters: List<Waiter> = [],
}

// Returns the delays up to now, by start and then by truck.
pub fn delays_in(bay: Bay, now: Int) -> List<Delay> {
  var replay = Replay { holders: List<Size?>.filled(bay.berths.size, none) }
  var delays = List<Delay>(), from = 0
  for (time, change) in changes_in(bay) {
    if time >= now { break }
    if from < time { replay.add_delays(edit delays, from, time) }
    replay.apply(change)
    from = time
  }

  replay.add_delays(edit delays, from, now)
  delays
}

// Returns each change with its time, in order.
fn changes_in(bay: Bay) -> List<(Int, Change)> {
  var changes = List<(Int, Change)>()
  for closure in bay.closures {
    changes.push((closure.from, :gate_shuts))
    changes.push((closure.until, :gate_opens))
  }

  for truck, visit in bay.visits {
    booking = bay.bookings[truck] else continue
    visitor = Visitor { truck, berth: booking.berth }
    changes.push((booking.queued_at, :starts_waiting(visitor)))
    if visit.drive_in_at is some(time) { changes.push((time, :starts_driving(visitor))) }
    if visit.berthed_at is some(time) { changes.push((time, :berthed)) }
    if visit.emptied_at is some(time) { changes.push((time, :starts_waiting(visitor))) }
    if visit.drive_out_at is some(time) { changes.push((time, :starts_driving(visitor))) }
    if visit.left_at is some(time) { changes.push((time, :left(visitor))) }
  }

  // A drive comes last in its second, since it can take what was freed in that second.
  changes.sorted_by(((time, change)) => (time, change is :starts_driving(_)))
}

fn Replay.apply(edit self, change: Change) {
  match change {
    :gate_shuts => @closures_in_force += 1
    :gate_opens => @closures_in_force -= 1
    :berthed => @lane = none
    :left(visitor) => {
      @lane = none
      @holders[visitor.berth] = none
    }
    :starts_waiting(visitor) =>
      @waiters.insert(@place_of(visitor), Waiter { visitor, latest: none })
    :starts_driving(visitor) => {
      _ = @waiters.remove(@place_of(visitor))
      @lane = visitor.truck
      @holders[visitor.berth] = visitor.truck
    }
  }
}

fn Replay.place_of(self, visitor: Visitor) -> Size {
  @waiters.partition_point(waiter => waiter.visitor.truck < visitor.truck)
}

// Gives each waiting truck a delay, or lengthens the one that it continues.
fn Replay.add_delays(edit self, edit delays: List<Delay>, from: Int, until: Int) {
  for place in 0..@waiters.size {
    Waiter { visitor, latest } = @waiters[place]
    cause = @cause_for(visitor)
    if latest is some(at) and delays[at].cause == cause {
      delays[at].until = until
    } else {
      @waiters[place].latest = delays.size
      delays.push(Delay { truck: visitor.truck, cause, from, until })
    }
  }
}

fn Replay.cause_for(self, visitor: Visitor) -> DelayCause {
  if @closures_in_force > 0 { return :gate_shut }
  if @holders[visitor.berth] is some(holder) and holder != visitor.truck {
    return :berth_held_by(holder)
  }

  :lane_held_by(@lane else panic("a truck drives as soon as nothing is in its way"))
}
