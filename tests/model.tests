// A slow, plain model of a day, which ticks once a second. It's given the library's routes, which
// safety.tests checks, and shares nothing else with it.

import /src/airspace { Sector }
import /src/crane { Phase }
import /src/plan { Plan }
import /src/route { Route }
import /src/waits { Cause }
import ./bay_model { BayModel }

// A lift that isn't over, with an entry for each second of work that's left.
data Job { lift: Size, crane: Size, left: List<Tick> }
data Tick { phase: Phase, sectors: List<Sector> }

pub type Model {
  // In order of readiness.
  jobs: List<Job>,
  // The jobs that are waiting for their trucks to be berthed, or for the lifts that they follow.
  held: List<Job>,
  pub readonly ready_at: List<Int>,
  // What those were at each second.
  pub readonly ready_at_by_second: List<List<Int>> = [],
  pub readonly bay: BayModel,
  // The lifts that have asked for airspace, oldest first.
  queue: List<Size> = [],
  now: Int = 0,
  pub readonly started: Map<Size, Int> = Map(),
  pub readonly hooked: Map<Size, Int> = Map(),
  pub readonly lifted: Map<Size, Int> = Map(),
  pub readonly completed: Map<Size, Int> = Map(),
  pub readonly parked: Map<Size, Int> = Map(),
  // Each second of waiting, with its lift and cause.
  pub readonly waits: Set<(Int, Size, Cause)> = Set(),
  pub readonly truck_seconds: List<Int>,
}

pub fn modelled(plan: Plan, routes: [Route]) -> Model {
  var held = List<Job>(), ready_at = List<Int>()
  for id, lift in plan.lifts {
    arrival = if lift.truck is some(truck) { plan.trucks[truck].arrives_at } else { 0 }
    ready_at.push(max(arrival, lift.not_before))
    left = routes[id].stages.flat_map(stage => {
      List.filled(stage.leg.seconds, Tick { phase: stage.leg.phase, sectors: stage.sectors })
    })

    if not left.is_empty() { held.push(Job { lift: id, crane: lift.crane, left }) }
  }

  var model = Model {
    jobs: [],
    held,
    ready_at,
    bay: BayModel.new(plan),
    truck_seconds: List.filled(plan.trucks.size, 0),
  }

  limit = latest_end(plan, held)
  while not model.is_finished() and model.now <= limit { model.tick(plan) }
  model
}

pub fn Model.is_finished(self) -> Bool { @jobs.is_empty() and @held.is_empty() and @bay.is_empty() }

// When the day would end if it began at the plan's latest time, and did one thing at a time.
fn latest_end(plan: Plan, jobs: [Job]) -> Int {
  times = plan.trucks.map(truck => truck.arrives_at)
    + plan.lifts.map(lift => lift.not_before)
    + (plan.weather + plan.gate_closures).map(stoppage => stoppage.until)
  drives = plan.berths.sum(berth => berth.drive_in_seconds + berth.drive_out_seconds)
  (times.max() else 0) + jobs.sum(job => job.left.size) + plan.trucks.size * drives
}

fn Model.tick(edit self, plan: Plan) {
  @bay.end_drives(@now)
  @release_jobs(plan)

  var current = List<Size>()
  for at, job in @jobs {
    is_next = @jobs[..at].all(earlier => earlier.crane != job.crane)
    if is_next and @ready_at[job.lift] <= @now { current.push(job.lift) }
  }

  if plan.weather.any(stoppage => stoppage.from <= @now < stoppage.until) {
    for lift in current { @waits.add((@now, lift, :weather)) }
  } else {
    for lift in current {
      if not @started.has(lift) { @queue.push_unique(lift) }
    }

    @grant()
    @work()
  }

  unfinished = @jobs.map(job => job.lift) + @held.map(job => job.lift)
  unlifted = unfinished.filter(lift => not @lifted.has(lift))
  @bay.tick(@now, unlifted)
  for id, truck in plan.trucks {
    has_load = unlifted.any(lift => plan.lifts[lift].truck == id)
    if (has_load and truck.arrives_at <= @now) or @bay.is_visiting(id) { @truck_seconds[id] += 1 }
  }

  @now += 1
}

fn Model.release_jobs(edit self, plan: Plan) {
  for job in take replace(edit @held, []) {
    lift = plan.lifts[job.lift]
    var awaited = List<Int?>()
    if lift.follows is some(leader) { awaited.push(@completed.get(leader)) }
    if lift.truck is some(truck) and plan.trucks[truck].berth is not none {
      awaited.push(@bay.steps[truck].get(:berthed))
    }

    for time in awaited { @ready_at[job.lift] = max(@ready_at[job.lift], time else 0) }
    if awaited.has(none) { @held.push(job) } else { @jobs.push(job) }
  }

  @ready_at_by_second.push(@ready_at)
  @jobs.sort_by(job => (@ready_at[job.lift], job.lift))
}

fn Model.grant(edit self) {
  var taken = Map<Sector, Cause>()
  for job in @jobs {
    if not @started.has(job.lift) { continue }
    for sector in job.sectors() { taken[sector] = :held_by(job.crane) }
  }

  for lift in replace(edit @queue, []) {
    job = @jobs.first_where(other => other.lift == lift) else panic("it hasn't started")
    causes = job.sectors().filter_map(sector => taken.get(sector))
    if causes.is_empty() { @started[lift] = @now } else { @queue.push(lift) }
    for cause in causes { @waits.add((@now, lift, cause)) }

    own: Cause = if causes.is_empty() { :held_by(job.crane) } else { :queued_behind(job.crane) }
    for sector in job.sectors() {
      if not taken.has(sector) { taken[sector] = own }
    }
  }
}

fn Model.work(edit self) {
  for edit job in @jobs {
    if not @started.has(job.lift) { continue }
    tick = job.left.remove(0)
    if not @hooked.has(job.lift) { @hooked[job.lift] = @now }
    if tick.phase is :fetching { @hooked[job.lift] = @now + 1 }
    if tick.phase is :carrying | :unrigging and not @lifted.has(job.lift) {
      @lifted[job.lift] = @now
    }

    if tick.phase is :unrigging and job.left.first()?.phase != :unrigging {
      @completed[job.lift] = @now + 1
    }

    if job.left.is_empty() { @parked[job.lift] = @now + 1 }
  }

  @jobs.retain(job => not job.left.is_empty())
}

fn Job.sectors(self) -> List<Sector> { Set.of(@left.flat_map(tick => tick.sectors)).keys() }
