// What a truck's visit and the reports of its lifts have to say about each other.

import ./plan { Plan }
import ./reports { LiftReport }
import ./visit { Visit, has_come }

// The visit of the lift's truck, if it has one that names a berth.
spec fn visit_for(plan: Plan, visits: [Visit], lift: Int) -> Visit? {
  truck = try (try plan.lifts.get(lift)).truck
  if (try plan.trucks.get(truck)).berth is none { none } else { try visits.get(truck) }
}

pub spec fn awaits_berth(plan: Plan, visits: [Visit], lift: Int) -> Bool {
  visit_for(plan, visits, lift) is some(visit) and visit.berthed_at is none
}

// A lift doesn't start while its truck has yet to be berthed, and only that moves its ready time.
pub spec fn is_ready_when_berthed(
  plan: Plan,
  visits: [Visit],
  lift: Int,
  report: LiftReport,
) -> Bool {
  request = plan.lifts.get(lift) else return false
  if report.refusal is none and visit_for(plan, visits, lift)?.berthed_at is some(berthed) {
    return report.ready_at == max(request.not_before, berthed)
  }

  arrival = if request.truck is some(truck) { plan.trucks.get(truck)?.arrives_at } else { 0 }
  arrival is some(time)
    and report.ready_at == max(request.not_before, time)
    and if report.started_at is not none { visit_for(plan, visits, lift) is none }
}

// If the truck has been emptied, that was just when its last accepted load was lifted off.
pub spec fn is_emptied_on_time(
  plan: Plan,
  reports: [LiftReport],
  truck: Int,
  emptied_at: Int?,
) -> Bool {
  time = emptied_at else return true
  every lift, report in reports {
    if plan.brings(truck, lift) and report.refusal is none { has_come(report.lifted_at, time) }
  } and any lift, report in reports { plan.brings(truck, lift) and report.lifted_at == time }
}
