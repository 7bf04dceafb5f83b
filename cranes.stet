// Rehearses a day of lifts for tower cranes that share airspace.

import ./src/backlogs { are_true_backlogs, backlogs_of, release_hold }
import ./src/bay { Bay, BayReport }
import ./src/bookings { are_true_bookings, bookings_of }
import ./src/delays { Delay, delays_in }
import ./src/draft
import ./src/fleet { Fleet, Position, cranes_are_apart }
import ./src/followers { are_followers, followers_of }
import ./src/jams { find_jam, has_jam, one_berth_has_no_jam }
import ./src/lines { lines_of }
import ./src/needs { has_order, needs }
import ./src/plan { BadPlan, Plan }
import ./src/reach { is_rated }
import ./src/readiness { have_true_ready_times, turn_order }
import ./src/reports {
  LiftReport, TruckReport, is_emptied_on_time, is_true_truck_report, truck_reports,
}
import ./src/routing { route_all }
import ./src/stoppages { steady_weather_adds_up }
import ./src/timekeeping {
  are_true_reports, has_true_times, is_partly_moved, keeps_time, lifts_off_only_at,
}
import ./src/visit { Visit, has_come }
import ./src/waits { Cause, Wait, WaitLog, cranes_in_the_way }

// A rehearsal in progress. Its clock starts at 0, and counts seconds.
pub type Day {
  fleet: Fleet,
  bay: Bay,
  clock: Int,
  last_arrival: Int,
  // For each crane.
  backlogs: List<Deque<Size>>,
  // For each lift, the accepted lifts that follow it.
  followers: List<List<Size>>,
  reports: List<LiftReport>,
  log: WaitLog,
  given_plan: ProofOnly<Plan>,
}
  // So the rules below are about the plan that the planner gave.
  claim @fleet.plan == @given_plan
  claim @backlogs.size == @fleet.plan.cranes.size and @reports.size == @fleet.plan.lifts.size
  claim every truck in @fleet.plan.trucks { truck.arrives_at <= @last_arrival }
  // Cranes work through each second of good weather, and no other, however the clock is stepped.
  claim every crane in 0..@backlogs.size { keeps_time(@fleet, @reports, crane, @clock) }
  // Each of a lift's times is right.
  claim are_true_reports(@fleet, @reports)
  // Lifts wait for their trucks, and for the lifts that they follow.
  claim have_true_ready_times(@fleet.plan, @bay.visits, @reports)
  // No lift is lost, or started twice.
  claim are_true_backlogs(@fleet, @bay.visits, @reports, @backlogs)
  // The bay is the plan's, and keeps up with the clock.
  claim @bay.berths == @fleet.plan.berths and @bay.closures == @fleet.plan.gate_closures
  claim are_true_bookings(@fleet.plan, @fleet.routes, @bay.bookings)
  claim @bay.is_at(@clock)
  claim are_followers(@fleet.plan, @fleet.routes, @followers)
  // Trucks wait for their lifts.
  claim every report in @reports { (report.lifted_at else @clock) <= @clock }
  claim every truck, visit in @bay.visits {
    is_emptied_on_time(@fleet.plan, @reports, truck, visit.emptied_at)
  }

// The clock can't be turned back.
pub data AlreadyPast { now: Int }

// Checks the plan, routes or refuses each of its lifts, and starts those that are ready at time 0.
export fn Day.new(plan: draft.Plan) -> Day fails BadPlan {
  // It's accepted exactly when its numbers are in range, it makes sense as a whole, no trucks need
  // each other in a ring, and no lifts wait for each other in a jam.
  claim if succeeds {
    plan.matches(result.fleet.plan) and result.fleet.plan.is_valid()
  }

  claim succeeds
    == (plan.checked() returns checked
      and checked.is_valid()
      and bookings_of(
        checked,
        route_all(checked),
        followers_of(checked, route_all(checked)),
      ) returns booked
      and not has_jam(checked, booked))
  claim fails :out_of_range(_) == plan.checked() fails

  checked = plan.checked() catch number { fail :out_of_range(number) }
  Day.of(checked)
}

// A plan whose numbers are in range is rejected for the first of these that it has: a mistake, a
// ring of trucks that need each other, or a jam of lifts that wait for each other.
pub fn Day.of(plan: Plan) -> Day fails BadPlan {
  claim succeeds
    == (plan.is_valid()
      and bookings_of(plan, route_all(plan), followers_of(plan, route_all(plan))) returns booked
      and not has_jam(plan, booked))
  claim if fails problem {
    if plan.is_valid() { problem is :deadlock(_) } else { plan.validate() fails problem }
  }

  // With one berth, any order that puts each truck after those that it needs is enough.
  claim if plan.is_valid() and plan.uses_one_berth() {
    succeeds == has_order(plan, route_all(plan))
  }

  claim if succeeds { result.fleet.plan == plan }

  plan.validate()
  fleet = Fleet.new(plan)
  followers = followers_of(plan, fleet.routes)
  bookings = bookings_of(plan, fleet.routes, followers) catch ring {
    fail deadlock_among(ring.followers)
  }

  prove if plan.uses_one_berth() { not has_jam(plan, bookings) } by {
    one_berth_has_no_jam(plan, fleet.routes, bookings)
  }

  lines = lines_of(plan.berths.size, bookings)
  if find_jam(plan, bookings, lines) is some(jam) { fail deadlock_among(jam) }

  reports = List.filled_by(plan.lifts.size, lift => {
    LiftReport { refusal: fleet.routes[lift].refusal, ready_at: plan.ready_at(lift) }
  })

  bay = Bay.new(plan.berths, plan.gate_closures, bookings, lines)
  backlogs = backlogs_of(fleet, bay.visits, reports)
  last_arrival = plan.trucks.map(truck => truck.arrives_at).max() else 0
  var day = Day {
    fleet,
    bay,
    clock: 0,
    last_arrival,
    backlogs,
    followers,
    reports,
    log: WaitLog.new(),
    given_plan: proof_only(plan),
  }

  day.move_trucks()
  day.start_lifts()
  day
}

// Names the latest of the lifts. In a ring they're all followers on trucks. In a jam, nothing
// follows the latest, so what's waited for is its berth.
fn deadlock_among(lifts: [Size]) -> BadPlan {
  :deadlock(lifts.max() else panic("a ring or a jam isn't empty"))
}

// Runs the day up to a time. The outcome is the same whether that's done in one call or in many.
export fn Day.advance_to(edit self, time: Int) fails AlreadyPast {
  claim fails == (time < old @clock)
  claim if succeeds { @clock == time }
  claim @fleet.plan == (old @fleet).plan

  // No crane moves, no lift starts and no sector changes hands during a stoppage.
  claim every stoppage in (old @fleet).plan.weather {
    if stoppage.from <= old @clock and time < stoppage.until { identical(@fleet, old @fleet) }
  }

  if time < @clock { fail AlreadyPast { now: @clock } }
  while @clock < time {
    invariant old @clock <= @clock <= time

    @step_to(min(@next_event() else time, time))
  }
}

// Runs the day until every truck has come and gone, every lift that wasn't refused is done, and
// every crane is parked.
export fn Day.finish(edit self) {
  claim @fleet.plan == (old @fleet).plan
  claim every report in @lifts() {
    report.refusal is not none or report.completed_at is not none
  }

  claim every truck in @trucks() { truck.left_at is not none }

  while not @is_finished() {
    @step_to(@next_event() else panic("cranes never wait in a ring"))
  }
}

export fn Day.is_finished(self) -> Bool {
  @clock >= @last_arrival
    and @bay.is_finished()
    and @backlogs.all(backlog => backlog.is_empty())
    and @fleet.progress.all(progress => progress is none)
}

export fn Day.now(self) -> Int { @clock }

// Whether work is stopped for weather now.
export fn Day.is_paused(self) -> Bool { stoppages.is_stopped(@fleet.plan.weather, @clock) }

// Returns where each crane is now.
export fn Day.positions(self) -> List<Position> {
  spec plan = @fleet.plan

  claim result.size == plan.cranes.size

  // A sector belongs to at most one crane, and no crane works in one that isn't its own.
  claim every crane, position in result {
    every other in 0..crane {
      every sector in position.holds { not result[other].holds.has(sector) }
    }
  }

  claim every position in result {
    every sector in position.inside { position.holds.has(sector) }
  }

  // No crane ever has more on its hook than it may at that radius.
  claim every crane, position in result {
    if position.work is some(work) and work.phase is :rigging | :carrying | :unrigging {
      is_rated(plan.cranes[crane].reach, plan.lifts[work.lift].load.weight, position.pose.radius)
    }
  }

  // Each crane is parked, or on a leg that passed the check against forbidden areas. Each pair has
  // passed a check against collisions. The geometry of those checks is only tested.
  claim every crane, position in result {
    @fleet.is_at(crane, position) and every other in 0..crane { @fleet.are_apart(crane, other) }
  }

  prove every crane in 0..plan.cranes.size {
    every other in 0..crane { @fleet.are_apart(crane, other) }
  } by {
    cranes_are_apart(@fleet, crane, other)
  }

  List.filled_by(@fleet.plan.cranes.size, crane => @fleet.position(crane))
}

// Returns what has become of each lift so far.
export fn Day.lifts(self) -> List<LiftReport> {
  // No lift starts before the one that it follows is done.
  claim every id, lift in @fleet.plan.lifts {
    if lift.follows is some(leader) and result[id].started_at is some(time) {
      has_come(result[leader].completed_at, time)
    }
  }

  @reports
}

// Returns how long each truck has waited so far.
export fn Day.trucks(self) -> List<TruckReport> {
  claim result.size == @fleet.plan.trucks.size
  claim every truck, report in result {
    is_true_truck_report(@fleet.plan, @lifts(), @bay, truck, report, @clock)
  }

  // No berth, nor the lane, has ever held two trucks.
  claim every truck, one in result {
    every id, other in result[..truck] {
      one.visit().never_shares_lane(other.visit())
        and if @fleet.plan.trucks[truck].berth == @fleet.plan.trucks[id].berth {
          one.visit().never_overlaps(other.visit())
        }
    }
  }

  // No truck drives in until each one that it needs has left.
  claim every truck, report in result {
    every other, needed in result {
      if needs(@fleet.plan, @fleet.routes, truck, other) and report.drive_in_at is some(time) {
        has_come(needed.left_at, time)
      }
    }
  }

  // No lift starts before its truck is berthed, and no truck drives out with an accepted load.
  claim every id, lift in @lifts() {
    if @fleet.plan.lifts[id].truck is some(truck) and @fleet.plan.trucks[truck].berth is not none {
      (if lift.started_at is some(time) { has_come(result[truck].berthed_at, time) })
        and if lift.refusal is none and result[truck].drive_out_at is some(time) {
          has_come(lift.lifted_at, time)
        }
    }
  }

  truck_reports(@fleet.plan, @reports, @bay, @clock)
}

// Returns which truck holds each berth and the lane now, and the queue to go in.
export fn Day.bay(self) -> BayReport { @bay.report(@clock) }

// Returns who has waited for whom, in order. A wait that's still going on is reported up to now.
export fn Day.waits(self) -> List<Wait> { @log.waits }

// Returns what has held trucks up, by start and then by truck. A delay that's still going on is
// reported up to now.
export fn Day.delays(self) -> List<Delay> { delays_in(@bay, @clock) }

// Whether the weather stays as it is until this time, no crane passes the end of its stage, and no
// truck the end of its drive.
spec fn Day.can_step_to(self, time: Int) -> Bool {
  time > @clock
    and stoppages.is_steady(@fleet.plan.weather, @clock, time)
    and (if @bay.lane is some(drive) { time <= drive.ends_at })
    and every crane in 0..@fleet.progress.size {
      if not @is_paused() and @fleet.seconds_left_in_stage(crane) is some(left) {
        time <= @clock + left
      }
    }
}

// The next time at which a crane or a truck may start to do something else, or the day may end.
fn Day.next_event(self) -> Int? {
  claim if result is some(time) { @can_step_to(time) }
  claim if result is none and @clock < Int.max_value() { @can_step_to(Int.max_value()) }

  var times = List<Int>()
  if @last_arrival > @clock { times.push(@last_arrival) }
  if stoppages.next_change(@fleet.plan.weather, @clock) is some(time) { times.push(time) }
  if @bay.next_event(@clock) is some(time) { times.push(time) }

  // A paused crane gets no nearer to the end of its stage, so that isn't an event.
  is_paused = @is_paused()
  for crane, backlog in @backlogs {
    invariant every time in times { time > @clock }
    invariant if stoppages.next_change(@fleet.plan.weather, @clock) is some(change) {
      times.has(change)
    }

    invariant every done in 0..crane {
      if not is_paused and @fleet.seconds_left_in_stage(done) is some(seconds) {
        any time in times { time == @clock + seconds }
      }
    }

    if @fleet.seconds_left_in_stage(crane) is some(left) {
      if not is_paused { times.push(@clock + left) }
    } else if backlog.first() is some(lift) and @reports[lift].ready_at > @clock {
      times.push(@reports[lift].ready_at)
    }
  }

  times.min()
}

fn Day.step_to(edit self, time: Int) {
  require time > @clock
  proved require @can_step_to(time)

  claim @clock == time
  claim if (old self).is_paused() and stoppages.is_stopped((old @fleet).plan.weather, time) {
    identical(@fleet, old @fleet)
  }

  for wait in @waits_until(time) { @log.add(wait) }
  @run_until(time)
  @move_trucks()
  @start_lifts()
}

fn Day.waits_until(self, until: Int) -> List<Wait> {
  is_paused = @is_paused()
  var waits = List<Wait>()
  for crane in 0..@backlogs.size {
    if is_paused {
      lift = (@fleet.work(crane)?.lift else @waiting_lift(crane)) else continue
      waits.push(Wait { crane, lift, cause: :weather, from: @clock, until })
    } else if @waiting_lift(crane) is some(lift) {
      for cause in cranes_in_the_way(@fleet, lift) {
        waits.push(Wait { crane, lift, cause, from: @clock, until })
      }
    }
  }

  waits
}

// Moves the working cranes, unless they're paused, and brings their lifts' reports up to the time.
fn Day.run_until(edit self, time: Int) {
  proved require @can_step_to(time)

  claim @clock == time
  claim if (old self).is_paused() { identical(@fleet, old @fleet) }

  is_paused = @is_paused()
  ends_paused = stoppages.is_stopped(@fleet.plan.weather, time)
  for crane in 0..@backlogs.size {
    invariant if is_paused { identical(@fleet, old @fleet) }
    invariant is_partly_moved(old @fleet, @fleet, @reports, crane, @clock, time)
    invariant are_true_reports(@fleet, @reports)
    invariant have_true_ready_times(@fleet.plan, @bay.visits, @reports)
    invariant are_true_backlogs(@fleet, @bay.visits, @reports, @backlogs)
    invariant lifts_off_only_at(old @reports, @reports, time)

    lift = @fleet.work(crane)?.lift else continue
    spec start = @reports[lift].started_at else @clock
    proof steady_weather_adds_up(@fleet.plan.weather, start, @clock, time)
    prove @fleet.routes[lift].stage_after(:rigging) < @fleet.routes[lift].stages.size

    if not is_paused { @fleet.move(crane, time - @clock) }
    @reports[lift].record(@fleet.work(crane)?.phase, time, is_paused: ends_paused)
    prove has_true_times(@fleet, lift, @reports[lift])
    if @reports[lift].completed_at == time {
      release_hold(@fleet, @bay.visits, edit @reports, edit @backlogs, @followers[lift], time)
    }
  }

  @clock = time
}

// The lane is given out last, since what's freed or ready in a second can be taken in that second.
fn Day.move_trucks(edit self) {
  for crane in 0..@backlogs.size {
    if @truck_just_emptied_by(crane) is some(truck) { @bay.mark_emptied(truck, @clock) }
  }

  @end_drive()
  @bay.start_drive(@clock)
}

fn Day.truck_just_emptied_by(self, crane: Size) -> Size? {
  lift = try @fleet.progress[crane]?.lift
  if @reports[lift].lifted_at != @clock { return none }
  truck = try @fleet.plan.lifts[lift].truck
  booking = try @bay.bookings[truck]

  // Two cranes may lift its last loads in the same second.
  if @bay.visits[truck].emptied_at is not none { return none }
  if booking.loads.all(load => @reports[load].lifted_at is not none) { truck } else { none }
}

// Ends a drive whose time is up. If that berths a truck, its lifts stop waiting for it.
fn Day.end_drive(edit self) {
  truck = @bay.end_drive(@clock) else return
  booking = @bay.bookings[truck] else panic("only a truck with a booking drives in")
  release_hold(@fleet, @bay.visits, edit @reports, edit @backlogs, booking.loads, @clock)
}

fn Day.start_lifts(edit self) {
  claim if (old self).is_paused() { identical(@fleet, old @fleet) }

  if @is_paused() { return }
  var waiting = List<Size>()
  for crane in 0..@backlogs.size {
    if @waiting_lift(crane) is some(lift) { waiting.push(lift) }
  }

  waiting.sort_by(lift => turn_order(@reports, lift))
  for lift in waiting {
    invariant every other in waiting { @is_next_if_parked(other) }

    @try_start(lift)
  }
}

spec fn Day.is_next_if_parked(self, lift: Size) -> Bool {
  if lift >= @reports.size { return false }
  crane = @fleet.plan.lifts[lift].crane
  @fleet.progress[crane] is not none or @waiting_lift(crane) == lift
}

fn Day.try_start(edit self, lift: Size) {
  proved require @is_next_if_parked(lift), not @is_paused()

  claim not @is_paused()
  claim every other: Size {
    if (old self).is_next_if_parked(other) { @is_next_if_parked(other) }
  }

  if not @fleet.try_start(lift) { return }
  crane = @fleet.plan.lifts[lift].crane
  _ = @backlogs[crane].pop_front()
  @reports[lift].record(@fleet.work(crane)?.phase, @clock, is_paused: false)
}

// The crane's next lift, if that's ready and the crane is parked.
fn Day.waiting_lift(self, crane: Size) -> Size? {
  lift = try @backlogs[crane].first()
  if @fleet.progress[crane] is none and @reports[lift].ready_at <= @clock { lift } else { none }
}
