// Runs a day for a test, and reads its reports.

import /cranes { Day }
import /src/plan { Plan }

pub fn rehearsed(plan: Plan) -> Day {
  var day = Day.of(plan)
  day.finish()
  day
}

pub fn starts(day: Day) -> List<Int?> { day.lifts().map(lift => lift.started_at) }
pub fn completions(day: Day) -> List<Int?> { day.lifts().map(lift => lift.completed_at) }
pub fn ready_times(day: Day) -> List<Int> { day.lifts().map(lift => lift.ready_at) }
pub fn drives_in(day: Day) -> List<Int?> { day.trucks().map(truck => truck.drive_in_at) }
pub fn waited(day: Day) -> List<Int> { day.trucks().map(truck => truck.waited) }
