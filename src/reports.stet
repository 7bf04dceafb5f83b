// What a rehearsal tells the planner. A time is none until it has come.

import ./crane { Phase }
import ./route { Refusal }
import ./units { Time }

pub data LiftReport {
  // A refused lift is never started.
  refusal: Refusal?,
  // The earliest that it could start.
  ready_at: Time,
  // When it was granted its sectors, and the crane left its parking place.
  started_at: Int? = none,
  // When the hook reached the load.
  hooked_at: Int? = none,
  // When the load left its pickup.
  lifted_at: Int? = none,
  // When the load had been landed and unrigged.
  completed_at: Int? = none,
  // When the crane was back at its parking place.
  parked_at: Int? = none,
}

// Records that the lift is in this phase, or is over if there's none. A phase that needs no
// movement is skipped, so several times may be recorded at once.
pub fn LiftReport.record(edit self, phase: Phase?, now: Int) {
  @started_at = @started_at else now
  if is_past(phase, :fetching) { @hooked_at = @hooked_at else now }
  if is_past(phase, :rigging) { @lifted_at = @lifted_at else now }
  if is_past(phase, :unrigging) { @completed_at = @completed_at else now }
  if is_past(phase, :returning) { @parked_at = now }
}

fn is_past(phase: Phase?, earlier: Phase) -> Bool {
  current = phase else return true
  Int(current) > Int(earlier)
}
