// When a lift is ready. Its ready time starts as the plan's. Two things can hold it back: its truck
// may have yet to be berthed, and the lift that it follows may have yet to be done.

import ./plan { Plan }
import ./reports { LiftReport }
import ./visit { Visit }

pub spec fn have_true_ready_times(plan: Plan, visits: [Visit], reports: [LiftReport]) -> Bool {
  every lift, report in reports {
    has_true_ready_time(plan, visits, lift, report, leader_done_at(plan, reports, lift))
  }
}

// A lift doesn't start while its truck has yet to be berthed, or the lift that it follows to be
// done. Only those two things move its ready time, and neither does if it's refused.
spec fn has_true_ready_time(
  plan: Plan,
  visits: [Visit],
  lift: Int,
  report: LiftReport,
  leader_done: Int?,
) -> Bool {
  request = plan.lifts.get(lift) else return false
  arrival = (if request.truck is some(truck) { plan.trucks.get(truck)?.arrives_at } else { 0 })
    else return false
  planned = max(request.not_before, arrival)
  if report.refusal is not none {
    return report.ready_at == planned and report.started_at is none
  }

  berthed_at = visit_for(plan, visits, lift)?.berthed_at
  report.ready_at == max(planned, max(berthed_at else planned, leader_done else planned))
    and if report.started_at is not none {
      not awaits_berth(plan, visits, lift) and (request.follows is none or leader_done is not none)
    }
}

// Whether the lift's truck has yet to be berthed, or the lift that it follows to be done.
pub spec fn is_held(plan: Plan, visits: [Visit], reports: [LiftReport], lift: Int) -> Bool {
  awaits_berth(plan, visits, lift) or awaits_leader(plan, reports, lift)
}

// The visit of the lift's truck, if it has one that names a berth.
spec fn visit_for(plan: Plan, visits: [Visit], lift: Int) -> Visit? {
  truck = try (try plan.lifts.get(lift)).truck
  if (try plan.trucks.get(truck)).berth is none { none } else { try visits.get(truck) }
}

spec fn awaits_berth(plan: Plan, visits: [Visit], lift: Int) -> Bool {
  visit_for(plan, visits, lift) is some(visit) and visit.berthed_at is none
}

spec fn awaits_leader(plan: Plan, reports: [LiftReport], lift: Int) -> Bool {
  plan.lifts.get(lift)?.follows is not none and leader_done_at(plan, reports, lift) is none
}

// When the lift that it follows was done, if there is one and it has been.
spec fn leader_done_at(plan: Plan, reports: [LiftReport], lift: Int) -> Int? {
  reports.get(try plan.lifts.get(lift)?.follows)?.completed_at
}

pub fn is_held_back(plan: Plan, visits: [Visit], reports: [LiftReport], lift: Size) -> Bool {
  claim result == is_held(plan, visits, reports, lift)

  request = plan.lifts[lift]
  (request.follows is some(leader) and reports[leader].completed_at is none)
    or (request.truck is some(truck)
      and plan.berth_of(lift) is not none
      and visits[truck].berthed_at is none)
}

// Lifts that could start together go in the order that they became ready, and then the plan's.
pub fn turn_order(reports: [LiftReport], lift: Size) -> (Int, Int) {
  (reports[lift].ready_at, lift)
}
