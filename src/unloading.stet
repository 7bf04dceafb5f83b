// What a truck's visit and the reports of its lifts have to say about each other.

import ./plan { Plan }
import ./reports { LiftReport }
import ./visit { Visit, has_come }

// The visit of the lift's truck, if it has one that names a berth.
spec fn visit_for(plan: Plan, visits: [Visit], lift: Int) -> Visit? {
  truck = try (try plan.lifts.get(lift)).truck
  if (try plan.trucks.get(truck)).berth is none { none } else { try visits.get(truck) }
}

pub spec fn awaits_berth(plan: Plan, visits: [Visit], lift: Int) -> Bool {
  visit_for(plan, visits, lift) is some(visit) and visit.berthed_at is none
}

// A lift doesn't start while its truck has yet to be berthed, or the lift that it follows to be
// done. Only those two things move its ready time, and neither does if it's refused.
pub spec fn has_true_ready_time(
  plan: Plan,
  visits: [Visit],
  lift: Int,
  report: LiftReport,
  leader_done_at: Int?,
) -> Bool {
  request = plan.lifts.get(lift) else return false
  arrival = (if request.truck is some(truck) { plan.trucks.get(truck)?.arrives_at } else { 0 })
    else return false
  planned = max(request.not_before, arrival)
  if report.refusal is not none {
    return report.ready_at == planned and report.started_at is none
  }

  berthed_at = visit_for(plan, visits, lift)?.berthed_at
  report.ready_at == max(planned, max(berthed_at else planned, leader_done_at else planned))
    and if report.started_at is not none {
      not awaits_berth(plan, visits, lift)
        and (request.follows is none or leader_done_at is not none)
    }
}

// If the truck has been emptied, that was just when its last accepted load was lifted off.
pub spec fn is_emptied_on_time(
  plan: Plan,
  reports: [LiftReport],
  truck: Int,
  emptied_at: Int?,
) -> Bool {
  time = emptied_at else return true
  every lift, report in reports {
    if plan.brings(truck, lift) and report.refusal is none { has_come(report.lifted_at, time) }
  } and any lift, report in reports { plan.brings(truck, lift) and report.lifted_at == time }
}
