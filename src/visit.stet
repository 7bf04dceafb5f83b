// A truck's visit to its berth, and what has to be true of its times.

import ./plan { Berth }
import ./stoppages { Stoppage, is_in_stoppage }

// A time is none until it has come.
pub data Visit {
  drive_in_at: Int? = none,
  berthed_at: Int? = none,
  emptied_at: Int? = none,
  drive_out_at: Int? = none,
  left_at: Int? = none,
}

// Its steps come in order. Each drive starts with the gate open, and takes the berth's time.
pub spec fn Visit.is_orderly(self, queued_at: Int, berth: Berth, closures: [Stoppage]) -> Bool {
  starts_after(queued_at, @drive_in_at, closures)
    and ends_after(@drive_in_at, berth.drive_in_seconds, @berthed_at)
    and (if @emptied_at is some(time) { has_come(@berthed_at, time) })
    and starts_after(@emptied_at, @drive_out_at, closures)
    and ends_after(@drive_out_at, berth.drive_out_seconds, @left_at)
}

spec fn starts_after(ready: Int?, start: Int?, closures: [Stoppage]) -> Bool {
  if start is some(time) { has_come(ready, time) and not is_in_stoppage(closures, time) }
}

spec fn ends_after(start: Int?, seconds: Int, end: Int?) -> Bool {
  if end is some(until) { start is some(from) and until == from + seconds }
}

pub spec fn Visit.has_nothing_after(self, now: Int) -> Bool {
  (@drive_in_at else now) <= now
    and (@berthed_at else now) <= now
    and (@emptied_at else now) <= now
    and (@drive_out_at else now) <= now
    and (@left_at else now) <= now
}

pub spec fn Visit.holds_berth(self) -> Bool { @drive_in_at is not none and @left_at is none }

// When the drive that's under way will end, if there is one.
pub spec fn Visit.drive_ends_at(self, berth: Berth) -> Int? {
  if @drive_in_at is some(start) and @berthed_at is none { return start + berth.drive_in_seconds }
  if @drive_out_at is some(start) and @left_at is none { return start + berth.drive_out_seconds }
  none
}

pub spec fn Visit.never_overlaps(self, other: Visit) -> Bool {
  every time: Int { not (@held_berth_at(time) and other.held_berth_at(time)) }
}

spec fn Visit.held_berth_at(self, time: Int) -> Bool {
  has_come(@drive_in_at, time) and not has_come(@left_at, time)
}

pub spec fn Visit.never_shares_lane(self, other: Visit) -> Bool {
  every time: Int { not (@held_lane_at(time) and other.held_lane_at(time)) }
}

spec fn Visit.held_lane_at(self, time: Int) -> Bool {
  (has_come(@drive_in_at, time) and not has_come(@berthed_at, time))
    or (has_come(@drive_out_at, time) and not has_come(@left_at, time))
}

pub spec fn has_come(step: Int?, now: Int) -> Bool { step is some(time) and time <= now }
