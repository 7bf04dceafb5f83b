// What a rehearsal tells the planner. A time is none until it has come.

import ./bay { Bay }
import ./crane { Phase }
import ./plan { Plan }
import ./route { Refusal }
import ./units { Time }
import ./visit { Visit, has_come }

pub data LiftReport {
  // A refused lift is never started.
  refusal: Refusal?,
  // The earliest that it could start. Unless it's refused, that may move when its truck is berthed,
  // and when the lift that it follows is done.
  ready_at: Int,
  // When it was granted its sectors, and the crane left its parking place.
  started_at: Int? = none,
  // When the hook reached the load.
  hooked_at: Int? = none,
  // When the load left its pickup.
  lifted_at: Int? = none,
  // When the load had been landed and unrigged.
  completed_at: Int? = none,
  // When the crane was back at its parking place.
  parked_at: Int? = none,
}

// Records that the lift is in this phase, or is over if there's none. A phase that needs no
// movement is skipped, so several times may be recorded at once. A rigged load stays where it
// is while work is paused.
pub fn LiftReport.record(edit self, phase: Phase?, now: Int, is_paused: Bool) {
  claim @refusal == old @refusal and @ready_at == old @ready_at
  claim @started_at == ((old @started_at) else now)
  claim if phase is none {
    @parked_at == now and @completed_at is not none
  } else {
    @parked_at == old @parked_at
  }

  @started_at = @started_at else now
  if is_past(phase, :fetching) { @hooked_at = @hooked_at else now }
  if is_past(phase, :rigging) and not is_paused { @lifted_at = @lifted_at else now }
  if is_past(phase, :unrigging) { @completed_at = @completed_at else now }
  if is_past(phase, :returning) { @parked_at = now }
}

fn is_past(phase: Phase?, earlier: Phase) -> Bool {
  current = phase else return true
  Int(current) > Int(earlier)
}

pub data TruckReport {
  // The seconds from its arrival until it left, or until now if it's still on the site.
  waited: Int,
  // When a hook first reached one of its loads.
  first_hooked_at: Int?,
  // When its drive out ended or, at the kerb, when its last load was lifted off. It doesn't stay
  // for a load whose lift was refused.
  left_at: Int?,
  // How many loads it has to take away again.
  refused_loads: Size,
  // When it began to drive in. This time and those below stay none for a truck that uses no berth.
  drive_in_at: Int? = none,
  berthed_at: Int? = none,
  // When its last accepted load was lifted off.
  emptied_at: Int? = none,
  // When it began to drive out.
  drive_out_at: Int? = none,
}

// A truck at the kerb stays until each of its loads is lifted off or refused, and no longer. It
// waits for all of its stay.
spec fn is_true_stay(
  plan: Plan,
  lifts: [LiftReport],
  truck: Int,
  report: TruckReport,
  now: Int,
) -> Bool {
  arrival = plan.trucks.get(truck)?.arrives_at else return false
  match report.left_at {
    none => report.waited == max(now - arrival, 0)
      and (now < arrival or any id, lift in lifts { plan.brings(truck, id) and is_aboard(lift) })
    some(departure) => now >= arrival
      and report.waited == departure - arrival
      and (departure == arrival
        or any id, lift in lifts { plan.brings(truck, id) and lift.lifted_at == departure })
      and every id, lift in lifts {
        if plan.brings(truck, id) {
          not is_aboard(lift) and (lift.lifted_at else departure) <= departure
        }
      }
  }
}

// A truck that has a booking waits until it has driven out. Any other stays as it would at the
// kerb.
pub spec fn is_true_truck_report(
  plan: Plan,
  lifts: [LiftReport],
  bay: Bay,
  truck: Int,
  report: TruckReport,
  now: Int,
) -> Bool {
  arrival = plan.trucks.get(truck)?.arrives_at else return false
  if bay.bookings.get(truck) is some(some(_)) {
    report.visit() == bay.visits[truck]
      and report.waited == max((report.left_at else now) - arrival, 0)
  } else {
    report.visit() == Visit { left_at: report.left_at }
      and is_true_stay(plan, lifts, truck, report, now)
  }
}

// If the truck has been emptied, that was just when its last accepted load was lifted off.
pub spec fn is_emptied_on_time(
  plan: Plan,
  reports: [LiftReport],
  truck: Int,
  emptied_at: Int?,
) -> Bool {
  time = emptied_at else return true
  every lift, report in reports {
    if plan.brings(truck, lift) and report.refusal is none { has_come(report.lifted_at, time) }
  } and any lift, report in reports { plan.brings(truck, lift) and report.lifted_at == time }
}

pub spec fn TruckReport.visit(self) -> Visit {
  TruckReport { drive_in_at, berthed_at, emptied_at, drive_out_at, left_at, .. } = self
  Visit { drive_in_at, berthed_at, emptied_at, drive_out_at, left_at }
}

spec fn is_aboard(load: LiftReport) -> Bool { load.refusal is none and load.lifted_at is none }

pub fn truck_reports(plan: Plan, lifts: [LiftReport], bay: Bay, now: Int) -> List<TruckReport> {
  proved require lifts.size == plan.lifts.size,
    bay.bookings.size == plan.trucks.size,
    bay.is_at(now)
  proved require every id, truck in plan.trucks {
    if bay.bookings[id] is some(booking) { truck.arrives_at <= booking.queued_at }
  }

  claim result.size == plan.trucks.size
  claim every truck, report in result { is_true_truck_report(plan, lifts, bay, truck, report, now) }

  var loads = List.filled(plan.trucks.size, List<LiftReport>())
  for id, lift in plan.lifts {
    invariant loads.size == plan.trucks.size
    invariant every truck, own in loads {
      every done in 0..id {
        if plan.brings(truck, done) { own.has(lifts[done]) }
      }
    }

    invariant every truck, own in loads {
      every load in own {
        any done in 0..id { plan.brings(truck, done) and lifts[done] == load }
      }
    }

    if lift.truck is some(truck) { loads[truck].push(lifts[id]) }
  }

  List.filled_by(loads.size, truck => {
    arrives_at = plan.trucks[truck].arrives_at
    visit = if bay.bookings[truck] is none {
      Visit { left_at: left_kerb_at(arrives_at, loads[truck], now) }
    } else {
      bay.visits[truck]
    }

    truck_report(arrives_at, loads[truck], visit, now)
  })
}

fn left_kerb_at(arrives_at: Time, loads: [LiftReport], now: Int) -> Int? {
  is_unloaded = loads.all(load => load.refusal is not none or load.lifted_at is not none)
  if now < arrives_at or not is_unloaded { return none }
  loads.filter_map(load => load.lifted_at).max() else arrives_at
}

fn truck_report(arrives_at: Time, loads: [LiftReport], visit: Visit, now: Int) -> TruckReport {
  TruckReport {
    waited: if now < arrives_at { 0 } else { (visit.left_at else now) - arrives_at },
    first_hooked_at: loads.filter_map(load => load.hooked_at).min(),
    left_at: visit.left_at,
    refused_loads: loads.count(load => load.refusal is not none),
    drive_in_at: visit.drive_in_at,
    berthed_at: visit.berthed_at,
    emptied_at: visit.emptied_at,
    drive_out_at: visit.drive_out_at,
  }
}
