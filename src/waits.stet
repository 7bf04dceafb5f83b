// The record of who waited for whom.

import ./fleet { Fleet }

// A stretch of time in which a crane couldn't get on with a lift. If several cranes were in its way
// there's a wait for each, and those overlap.
pub data Wait { crane: Size, lift: Size, cause: Cause, from: Int, until: Int }

pub type Cause =
  // This crane held a sector that the lift needs.
  | held_by(Size)
  // A sector was free, but this crane had asked for it first.
  | queued_behind(Size)
  | weather

pub type WaitLog {
  // In the order that they began.
  pub readonly waits: List<Wait>,
  // The position of the last wait for each lift and cause.
  latest: Map<(Size, Cause), Size>,
}

pub fn WaitLog.new() -> WaitLog { WaitLog { waits: [], latest: Map() } }

// Adds a wait, or lengthens the one that it continues.
pub fn WaitLog.add(edit self, wait: Wait) {
  if @latest.get((wait.lift, wait.cause)) is some(at) and @waits[at].until == wait.from {
    @waits[at].until = wait.until
  } else {
    @latest[(wait.lift, wait.cause)] = @waits.size
    @waits.push(wait)
  }
}

// The cranes that keep a lift from having its sectors.
pub fn cranes_in_the_way(fleet: Fleet, lift: Size) -> List<Cause> {
  var causes = List<Cause>()
  for sector in fleet.routes[lift].sectors_from(0) {
    if fleet.airspace.holders.get(sector) is some(holder) {
      causes.push(:held_by(holder))
    } else if fleet.airspace.crane_ahead(fleet.plan.lifts[lift].crane, sector) is some(ahead) {
      causes.push(:queued_behind(ahead))
    }
  }

  causes
}
