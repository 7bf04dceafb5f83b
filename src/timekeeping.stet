// What a day's reports have to say about its cranes.

import ./fleet { Fleet, seconds_done }
import ./reports { LiftReport }
import ./stoppages { Stoppage, is_in_stoppage, working_seconds }

pub spec fn keeps_time(fleet: Fleet, reports: [LiftReport], crane: Int, now: Int) -> Bool {
  is_on_time(fleet, reports, crane, now) and is_up_to_date(fleet, reports, crane, now)
}

// A working crane has done a second of its lift for each second of good weather since it started.
spec fn is_on_time(fleet: Fleet, reports: [LiftReport], crane: Int, now: Int) -> Bool {
  if 0 <= crane < fleet.progress.size and fleet.progress[crane] is some(progress) {
    progress.lift < reports.size
      and reports[progress.lift].parked_at is none
      and reports[progress.lift].started_at is some(start)
      and start <= now
      and seconds_done(fleet.routes, progress) == working_seconds(fleet.plan.weather, start, now)
  }
}

pub spec fn are_true_reports(fleet: Fleet, reports: [LiftReport]) -> Bool {
  every lift, report in reports { is_true_report(fleet, lift, report) }
    and every lift, report in reports { has_true_times(fleet, lift, report) }
}

// A lift only starts once its ready time has come, and in good weather. It then takes as long as
// its route does, not counting stoppages.
spec fn is_true_report(fleet: Fleet, lift: Int, report: LiftReport) -> Bool {
  if not 0 <= lift < fleet.routes.size or report.refusal != fleet.routes[lift].refusal {
    return false
  }

  start = report.started_at else return report.parked_at is none
  if start < report.ready_at or is_in_stoppage(fleet.plan.weather, start) { return false }
  end = report.parked_at else return true
  report.completed_at is not none
    and working_seconds(fleet.plan.weather, start, end) == fleet.routes[lift].seconds()
}

// The hook reaches a load, and the lift is done, just when the work up to then has been. The load
// leaves its pickup with the first second of work after rigging, so never during a stoppage.
pub spec fn has_true_times(fleet: Fleet, lift: Int, report: LiftReport) -> Bool {
  opaque

  route = fleet.routes.get(lift) else return false
  start = report.started_at
    else return report.hooked_at is none
      and report.lifted_at is none
      and report.completed_at is none

  stoppages = fleet.plan.weather
  ends_at(stoppages, start, route.seconds_through(:fetching), report.hooked_at)
    and goes_on_at(stoppages, start, route.seconds_through(:rigging), report.lifted_at)
    and ends_at(stoppages, start, route.seconds_through(:unrigging), report.completed_at)
    and ends_at(stoppages, start, route.seconds(), report.parked_at)
    and if report.parked_at is not none {
      report.hooked_at is not none and report.lifted_at is not none
    }
}

// Whether this many seconds of work, from `start`, end at the reported time, if there is one.
spec fn ends_at(stoppages: [Stoppage], start: Int, seconds: Int, reported: Int?) -> Bool {
  time = reported else return true
  start <= time
    and working_seconds(stoppages, start, time) == seconds
    and (time == start or not is_in_stoppage(stoppages, time - 1))
}

// Whether the next second of work after those begins then.
spec fn goes_on_at(stoppages: [Stoppage], start: Int, seconds: Int, reported: Int?) -> Bool {
  time = reported else return true
  start <= time
    and working_seconds(stoppages, start, time) == seconds
    and not is_in_stoppage(stoppages, time)
}

// The lift that a crane is on has reported just the times that have come.
spec fn is_up_to_date(fleet: Fleet, reports: [LiftReport], crane: Int, now: Int) -> Bool {
  some(some(progress)) = fleet.progress.get(crane) else return true
  route = fleet.routes.get(progress.lift) else return false
  report = reports.get(progress.lift) else return false
  hoist = route.stage_after(:rigging)
  has_begun_stage = progress.elapsed > 0 or not is_in_stoppage(fleet.plan.weather, now)
  (report.hooked_at is not none) == (progress.stage >= route.stage_after(:fetching))
    and (report.lifted_at is not none)
      == (progress.stage > hoist or (progress.stage == hoist and has_begun_stage))
    and (report.completed_at is not none) == (progress.stage >= route.stage_after(:unrigging))
    and (report.completed_at else now) <= now
}

// Partway through a step, the cranes before `next` have got to its end, and the rest haven't moved.
pub spec fn is_partly_moved(
  before: Fleet,
  fleet: Fleet,
  reports: [LiftReport],
  next: Size,
  from: Int,
  until: Int,
) -> Bool {
  identical(fleet.plan, before.plan)
    and identical(fleet.routes, before.routes)
    and every done in 0..next { keeps_time(fleet, reports, done, until) }
    and every later in next..fleet.progress.size {
      fleet.progress[later] == before.progress[later] and keeps_time(fleet, reports, later, from)
    }
}

// Any load that has been lifted off since the earlier reports was lifted off at this time.
pub spec fn lifts_off_only_at(earlier: [LiftReport], reports: [LiftReport], time: Int) -> Bool {
  reports.size == earlier.size and every lift, report in reports {
    if earlier[lift].lifted_at is some(lifted) {
      report.lifted_at == lifted
    } else {
      (report.lifted_at else time) == time
    }
  }
}
