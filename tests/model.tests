// Compares the schedule with a slow, plain model that ticks once a second. The model is given the
// library's routes, which safety.tests checks, and shares nothing else with it.

import /cranes { Day }
import /src/airspace { Sector }
import /src/crane { Phase }
import /src/delays { Delay }
import /src/plan { Lift, Plan }
import /src/sectors { Route, route_all }
import /src/waits { Cause }
import /src/weather { Stoppage }
import ./bay_model { BayModel, trucks_needed_for }
import ./days { ready_times, rehearsed, waited }
import ./random_sites {
  random_deliveries, random_mixed_deliveries, random_plan, random_plan_with_berths,
  random_plan_with_followers,
}

// A lift that isn't over, with an entry for each second of work that's left.
data Job { lift: Size, crane: Size, left: List<Tick> }
data Tick { phase: Phase, sectors: List<Sector> }

type Model {
  // In order of readiness.
  jobs: List<Job>,
  // The jobs that are waiting for their trucks to be berthed, or for the lifts that they follow.
  held: List<Job>,
  ready_at: List<Int>,
  // What those were at each second.
  ready_at_by_second: List<List<Int>> = [],
  bay: BayModel,
  // The lifts that have asked for airspace, oldest first.
  queue: List<Size> = [],
  now: Int = 0,
  started: Map<Size, Int> = Map(),
  hooked: Map<Size, Int> = Map(),
  lifted: Map<Size, Int> = Map(),
  completed: Map<Size, Int> = Map(),
  parked: Map<Size, Int> = Map(),
  // Each second of waiting, with its lift and cause.
  waits: Set<(Int, Size, Cause)> = Set(),
  truck_seconds: List<Int>,
}

fn modelled(plan: Plan, routes: [Route]) -> Model {
  var held = List<Job>(), ready_at = List<Int>()
  for id, lift in plan.lifts {
    arrival = if lift.truck is some(truck) { plan.trucks[truck].arrives_at } else { 0 }
    ready_at.push(max(arrival, lift.not_before))
    left = routes[id].stages.flat_map(stage => {
      List.filled(stage.leg.seconds, Tick { phase: stage.leg.phase, sectors: stage.sectors })
    })

    if not left.is_empty() { held.push(Job { lift: id, crane: lift.crane, left }) }
  }

  var model = Model {
    jobs: [],
    held,
    ready_at,
    bay: BayModel.new(plan),
    truck_seconds: List.filled(plan.trucks.size, 0),
  }

  limit = latest_end(plan, held)
  while not model.is_finished() and model.now <= limit { model.tick(plan) }
  model
}

fn Model.is_finished(self) -> Bool { @jobs.is_empty() and @held.is_empty() and @bay.is_empty() }

// When the day would end if it began at the plan's latest time, and did one thing at a time.
fn latest_end(plan: Plan, jobs: [Job]) -> Int {
  times = plan.trucks.map(truck => truck.arrives_at)
    + plan.lifts.map(lift => lift.not_before)
    + (plan.weather + plan.gate_closures).map(stoppage => stoppage.until)
  drives = plan.berths.sum(berth => berth.drive_in_seconds + berth.drive_out_seconds)
  (times.max() else 0) + jobs.sum(job => job.left.size) + plan.trucks.size * drives
}

fn Model.tick(edit self, plan: Plan) {
  @bay.end_drives(@now)
  @release_jobs(plan)

  var current = List<Size>()
  for at, job in @jobs {
    is_next = @jobs[..at].all(earlier => earlier.crane != job.crane)
    if is_next and @ready_at[job.lift] <= @now { current.push(job.lift) }
  }

  if plan.weather.any(stoppage => stoppage.from <= @now < stoppage.until) {
    for lift in current { @waits.add((@now, lift, :weather)) }
  } else {
    for lift in current {
      if not @started.has(lift) { @queue.push_unique(lift) }
    }

    @grant()
    @work()
  }

  unfinished = @jobs.map(job => job.lift) + @held.map(job => job.lift)
  unlifted = unfinished.filter(lift => not @lifted.has(lift))
  @bay.tick(@now, unlifted)
  for id, truck in plan.trucks {
    has_load = unlifted.any(lift => plan.lifts[lift].truck == id)
    if (has_load and truck.arrives_at <= @now) or @bay.is_visiting(id) { @truck_seconds[id] += 1 }
  }

  @now += 1
}

fn Model.release_jobs(edit self, plan: Plan) {
  for job in take replace(edit @held, []) {
    lift = plan.lifts[job.lift]
    var awaited = List<Int?>()
    if lift.follows is some(leader) { awaited.push(@completed.get(leader)) }
    if lift.truck is some(truck) and plan.trucks[truck].berth is not none {
      awaited.push(@bay.steps[truck].get(:berthed))
    }

    for time in awaited { @ready_at[job.lift] = max(@ready_at[job.lift], time else 0) }
    if awaited.has(none) { @held.push(job) } else { @jobs.push(job) }
  }

  @ready_at_by_second.push(@ready_at)
  @jobs.sort_by(job => (@ready_at[job.lift], job.lift))
}

fn Model.grant(edit self) {
  var taken = Map<Sector, Cause>()
  for job in @jobs {
    if not @started.has(job.lift) { continue }
    for sector in job.sectors() { taken[sector] = :held_by(job.crane) }
  }

  for lift in replace(edit @queue, []) {
    job = @jobs.first_where(other => other.lift == lift) else panic("it hasn't started")
    causes = job.sectors().filter_map(sector => taken.get(sector))
    if causes.is_empty() { @started[lift] = @now } else { @queue.push(lift) }
    for cause in causes { @waits.add((@now, lift, cause)) }

    own: Cause = if causes.is_empty() { :held_by(job.crane) } else { :queued_behind(job.crane) }
    for sector in job.sectors() {
      if not taken.has(sector) { taken[sector] = own }
    }
  }
}

fn Model.work(edit self) {
  for edit job in @jobs {
    if not @started.has(job.lift) { continue }
    tick = job.left.remove(0)
    if not @hooked.has(job.lift) { @hooked[job.lift] = @now }
    if tick.phase is :fetching { @hooked[job.lift] = @now + 1 }
    if tick.phase is :carrying | :unrigging and not @lifted.has(job.lift) {
      @lifted[job.lift] = @now
    }

    if tick.phase is :unrigging and job.left.first()?.phase != :unrigging {
      @completed[job.lift] = @now + 1
    }

    if job.left.is_empty() { @parked[job.lift] = @now + 1 }
  }

  @jobs.retain(job => not job.left.is_empty())
}

fn Job.sectors(self) -> List<Sector> { Set.of(@left.flat_map(tick => tick.sectors)).keys() }

fn expect_agreement(plan: Plan) {
  model = modelled(plan, route_all(plan))
  day = rehearsed(plan)
  expect model.is_finished()

  for id, lift in day.lifts() {
    expect lift.ready_at == model.ready_at[id]
    expect lift.started_at == model.started.get(id)
    expect lift.hooked_at == model.hooked.get(id)
    expect lift.lifted_at == model.lifted.get(id)
    expect lift.completed_at == model.completed.get(id)
    expect lift.parked_at == model.parked.get(id)
  }

  expect waited(day) == model.truck_seconds
  for id, truck in day.trucks() {
    loads = List<Size>
      .filled_by(plan.lifts.size, lift => lift)
      .filter(lift => plan.lifts[lift].truck == id)
    expect truck.first_hooked_at == loads.filter_map(lift => model.hooked.get(lift)).min()
    expect truck.refused_loads == loads.count(lift => not model.started.has(lift))

    steps = model.bay.steps[id]
    expect truck.drive_in_at == steps.get(:driving_in) and truck.berthed_at == steps.get(:berthed)
    expect truck.emptied_at == steps.get(:emptied) and truck.drive_out_at == steps.get(:driving_out)
    expect truck.left_at == plan.trucks[id].arrives_at + model.truck_seconds[id]
  }

  var seconds = List<(Int, Size, Cause)>()
  for wait in day.waits() {
    expect wait.crane == plan.lifts[wait.lift].crane
    for second in wait.from..wait.until { seconds.push((second, wait.lift, wait.cause)) }
  }

  expect Set.of(seconds) == model.waits and seconds.size == model.waits.size
  expect day.delays() == model.bay.delays
}

test "each lift's times, and the waits, agree with the model" (seed: u32) {
  set_time_limit(120s)
  expect_agreement(random_plan(seed))
  expect_agreement(random_plan_with_berths(seed))
}

fn expect_agreement_in_each_second(plan: Plan) {
  var day = Day.of(plan)
  model = modelled(plan, route_all(plan))
  for second, report in model.bay.reports {
    day.advance_to(second)
    expect day.bay() == report
    expect ready_times(day) == model.ready_at_by_second[second]

    begun = model.bay.delays.filter(delay => delay.from < second)
    expect day.delays() == begun.map(delay => Delay { ..delay, until: min(delay.until, second) })
  }
}

test "in each second, the bay, the delays and the ready times agree with the model" (seed: u32) {
  set_time_limit(120s)
  expect_agreement_in_each_second(random_plan_with_berths(seed))
}

fn stopped_at_each_phase(take plan: Plan) -> Plan {
  plan.weather = []
  var times = Set<Int>()
  for lift in rehearsed(plan).lifts() {
    for time in [
      lift.started_at,
      lift.hooked_at,
      lift.lifted_at,
      lift.completed_at,
      lift.parked_at,
    ] {
      if time is some(second) { times.add(second) }
    }
  }

  // Each stoppage delays what follows it by its two seconds.
  for earlier, time in times.keys().sorted() {
    plan.weather.push(Stoppage { from: time + 2 * earlier, until: time + 2 * earlier + 2 })
  }

  plan
}

test "they agree when stoppages begin just as one phase of a lift gives way to the next" (
  seed: u32,
) {
  set_time_limit(120s)
  expect_agreement(stopped_at_each_phase(random_plan(seed)))
  expect_agreement(stopped_at_each_phase(random_plan_with_berths(seed)))
}

fn expect_same_in_one_step(plan: Plan, steps: [u8]) {
  var stepped = Day.of(plan)
  var jumped = copy stepped
  for step in steps { stepped.advance_to(stepped.now() + step) }
  jumped.advance_to(stepped.now())

  expect stepped.positions() == jumped.positions() and stepped.lifts() == jumped.lifts()
  expect stepped.waits() == jumped.waits() and stepped.trucks() == jumped.trucks()
  expect stepped.bay() == jumped.bay() and stepped.delays() == jumped.delays()
}

test "the size of the planner's steps makes no difference" (seed: u32, steps: List<u8>) {
  set_time_limit(120s)
  expect_same_in_one_step(random_plan(seed), steps)
  expect_same_in_one_step(random_plan_with_berths(seed), steps)
}

test "a day with followers agrees with the model, or is rejected if the model never finishes" (
  seed: u32,
  steps: List<u8>,
) {
  set_time_limit(120s)
  plan = random_plan_with_followers(seed)
  if not modelled(plan, route_all(plan)).is_finished() {
    expect Day.of(plan) fails :deadlock(_)
    return
  }

  expect_agreement(plan)
  expect_agreement_in_each_second(plan)
  expect_agreement(stopped_at_each_phase(plan))
  expect_same_in_one_step(plan, steps)
}

test "so does a day on which many trucks need others" (seed: u32) {
  set_time_limit(120s)
  plan = random_deliveries(seed, berths: each(1, 2))
  if modelled(plan, route_all(plan)).is_finished() {
    expect_agreement(plan)
  } else {
    expect Day.of(plan) fails :deadlock(_)
  }
}

// Whether the lift makes its truck need one that needs it in turn, directly or through others.
fn closes_ring(plan: Plan, routes: [Route], lift: Lift) -> Bool {
  var needed = Set.of(trucks_needed_for(plan, lift))
  for _ in plan.trucks {
    for id, load in plan.lifts {
      if routes[id].refusal is none and load.truck is some(truck) and needed.has(truck) {
        needed.extend(trucks_needed_for(plan, load))
      }
    }
  }

  lift.truck is some(own) and needed.has(own)
}

test "a deadlock names a follower whose truck is in a ring of needs, or is stuck in its berth" {
  set_time_limit(120s)
  plans = List.filled_by(100, seed => random_plan_with_followers(u32(seed)))
    + List.filled_by(200, seed => random_deliveries(u32(seed), berths: 2))
    + List.filled_by(2000, seed => random_mixed_deliveries(u32(seed)))
  var rings = 0, stuck = 0
  for plan in plans {
    _ = Day.of(plan) catch :deadlock(id) {
      (routes, lift) = (route_all(plan), plan.lifts[id])
      model = modelled(plan, routes)
      expect lift.follows is some(leader) and not model.started.has(leader)
      if closes_ring(plan, routes, lift) {
        rings += 1
        continue
      }

      expect lift.truck is some(truck)
        and model.bay.steps[truck].has(:berthed)
        and not model.bay.steps[truck].has(:emptied)
      stuck += 1
      continue
    }
  }

  // The random days have to include plenty of each kind.
  expect rings > 30 and stuck > 30 and rings + stuck < plans.size / 2
}
