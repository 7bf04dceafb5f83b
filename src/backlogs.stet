// Each crane's backlog: the lifts that it has yet to start, in the order that it will take them. A
// lift isn't added while it's held back.

import ./fleet { Fleet }
import ./readiness { is_held, is_held_back, turn_order }
import ./reports { LiftReport }
import ./visit { Visit }

pub spec fn are_true_backlogs(
  fleet: Fleet,
  visits: [Visit],
  reports: [LiftReport],
  backlogs: [Deque<Size>],
) -> Bool {
  every lift in 0..reports.size { is_accounted_for(fleet, visits, reports, backlogs, lift) }
    and every crane, backlog in backlogs {
      is_backlog(fleet, visits, reports, crane, backlog.items())
    }
}

// A backlog has only the crane's own accepted lifts that haven't started, and has none twice. None
// of them is held.
spec fn is_backlog(
  fleet: Fleet,
  visits: [Visit],
  reports: [LiftReport],
  crane: Int,
  lifts: [Size],
) -> Bool {
  every at, lift in lifts {
    lift < reports.size
      and lift < fleet.plan.lifts.size
      and fleet.plan.lifts[lift].crane == crane
      and reports[lift].started_at is none
      and reports[lift].refusal is none
      and not is_held(fleet.plan, visits, reports, lift)
      and every earlier in 0..at { lifts[earlier] != lift }
  }
}

// A lift is refused, over, under way, in its crane's backlog or held.
spec fn is_accounted_for(
  fleet: Fleet,
  visits: [Visit],
  reports: [LiftReport],
  backlogs: [Deque<Size>],
  lift: Int,
) -> Bool {
  report = reports.get(lift) else return false
  if report.refusal is not none or report.parked_at is not none { return true }
  if not 0 <= lift < fleet.plan.lifts.size { return false }
  if is_held(fleet.plan, visits, reports, lift) { return true }
  crane = fleet.plan.lifts[lift].crane
  (crane < fleet.progress.size
      and fleet.progress[crane] is some(progress)
      and progress.lift == lift)
    or (crane < backlogs.size and any waiting in backlogs[crane].items() { waiting == lift })
}

// Returns each crane's backlog at the start of the day.
pub fn backlogs_of(fleet: Fleet, visits: [Visit], reports: [LiftReport]) -> List<Deque<Size>> {
  proved require reports.size == fleet.plan.lifts.size
  proved require reports.all(report => report.started_at is none)

  claim result.size == fleet.plan.cranes.size
  claim are_true_backlogs(fleet, visits, reports, result)

  var in_turn = List<Size>.filled_by(reports.size, lift => lift)
  in_turn.sort_by(lift => turn_order(reports, lift))

  var backlogs = List.filled(fleet.plan.cranes.size, Deque<Size>())
  for at, lift in in_turn {
    invariant every done in 0..at {
      is_accounted_for(fleet, visits, reports, backlogs, in_turn[done])
    }

    invariant every backlog in backlogs {
      every added in backlog.items() {
        every later in at..in_turn.size { in_turn[later] != added }
      }
    }

    if reports[lift].refusal is none and not is_held_back(fleet.plan, visits, reports, lift) {
      backlogs[fleet.plan.lifts[lift].crane].push_back(lift)
    }
  }

  backlogs
}

// Records that one thing that held these lifts back has just happened. That moves their ready
// times, and each joins its crane's backlog unless it's still held back by the other.
pub fn release_hold(
  fleet: Fleet,
  visits: [Visit],
  edit reports: List<LiftReport>,
  edit backlogs: List<Deque<Size>>,
  lifts: [Size],
  now: Int,
) {
  proved require reports.size == fleet.plan.lifts.size, visits.size == fleet.plan.trucks.size
  proved require backlogs.size == fleet.plan.cranes.size
  proved require every crane, backlog in backlogs {
    is_backlog(fleet, visits, reports, crane, backlog.items())
  }

  proved require every at, lift in lifts {
    lift < reports.size
      and reports[lift].started_at is none
      and reports[lift].refusal is none
      and every earlier in 0..at { lifts[earlier] != lift }
      and every backlog in backlogs { not backlog.items().has(lift) }
  }

  claim reports.size == old reports.size and backlogs.size == old backlogs.size
  claim every id, report in reports {
    spec was = (old reports)[id]
    report == LiftReport {
      ..was,
      ready_at: if any lift in lifts { lift == id } {
        max(was.ready_at, now)
      } else {
        was.ready_at
      },
    }
  }

  claim every crane, backlog in backlogs {
    is_backlog(fleet, visits, reports, crane, backlog.items())
  }

  claim every crane, backlog in backlogs {
    every kept in (old backlogs)[crane].items() { backlog.items().has(kept) }
  }

  claim every lift in lifts {
    is_held(fleet.plan, visits, reports, lift)
      or backlogs[fleet.plan.lifts[lift].crane].items().has(lift)
  }

  for at, lift in lifts {
    invariant every backlog in backlogs {
      every added in backlog.items() {
        every later in at..lifts.size { lifts[later] != added }
      }
    }

    reports[lift].ready_at = max(reports[lift].ready_at, now)
    if not is_held_back(fleet.plan, visits, reports, lift) {
      insert_in_turn(edit backlogs[fleet.plan.lifts[lift].crane], reports, lift)
    }
  }
}

fn insert_in_turn(edit backlog: Deque<Size>, reports: [LiftReport], lift: Size) {
  turn = turn_order(reports, lift)
  ahead = backlog.size.partition_point(at => turn_order(reports, backlog[at]) < turn)
  backlog.insert(ahead, lift)
}
