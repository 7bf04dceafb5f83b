import ./src/fixtures { bay_cranes, bay_point, crane_at, lift_between, plan_of, point }
import ./src/plan { Lift, Truck }
import ./src/stoppages { Stoppage }
import ./tests/days { rehearsed, starts }

// For cranes 0 and 1, the hook reaches the bay after 237 s, and the load leaves it at 297. The jib
// is out of the shared air at 507, the load is unrigged at 577, and the crane is parked at 634.
fn from_bay(crane: Size, not_before: Int = 0) -> Lift {
  landing = [point(-60, 0), point(60, 0), point(0, 80)][crane]
  Lift { ..lift_between(crane, bay_point, landing), not_before }
}

test "a day with nothing to do is finished, though its clock still runs" {
  var day = Day.of(plan_of([]))
  expect day.is_finished()
  day.advance_to(Int.max_value())
  expect day.now() == Int.max_value()
}

test "the clock can't be turned back" {
  var day = Day.of(plan_of(bay_cranes))
  day.advance_to(10)
  day.advance_to(10)
  expect day.advance_to(9) fails AlreadyPast { now: 10 }
}

test "a lift's times are reported as they come" {
  var day = Day.of(plan_of(bay_cranes, [from_bay(0, 1000)]))
  day.advance_to(1296)
  so_far = LiftReport { refusal: none, ready_at: 1000, started_at: 1000, hooked_at: 1237 }
  expect day.lifts() == [so_far]

  day.finish()
  expect day.lifts()
    == [LiftReport { ..so_far, lifted_at: 1297, completed_at: 1577, parked_at: 1634 }]
  expect day.now() == 1634
}

test "a lift that needs no movement still has all of its times" {
  var lift = lift_between(0, point(0, 3), point(0, 3))
  (lift.pickup.height, lift.landing.height) = (30_000, 30_000)
  report = rehearsed(plan_of([crane_at(0, 0)], [lift])).lifts()[0]
  expect report.hooked_at == 0 and report.lifted_at == 60
  expect report.completed_at == 100 and report.parked_at == 100
}

test "three cranes get the bay in the order that they asked" {
  day = rehearsed(plan_of(bay_cranes, [from_bay(2, 20), from_bay(0, 10), from_bay(1, 0)]))
  expect starts(day) == [1014, 507, 0]
}

test "a tie goes to the lift that's first in the plan, and a busy crane can't keep the bay" {
  day = rehearsed(plan_of(bay_cranes, [from_bay(1), from_bay(1), from_bay(0)]))
  expect starts(day) == [0, 1014, 507]
}

test "a crane on its own side works while another has the bay" {
  own_side = lift_between(0, point(-50, 10), point(-50, 0))
  expect starts(rehearsed(plan_of(bay_cranes, [from_bay(1), own_side]))) == [0, 0]
}

test "a refused lift holds nobody up" {
  var heavy = from_bay(0)
  heavy.load.weight = 3001
  day = rehearsed(plan_of(bay_cranes, [heavy, from_bay(0)]))
  expect day.lifts()[0] == LiftReport { refusal: :too_heavy(30_000), ready_at: 0 }
  expect starts(day) == [none, 0]
}

fn stormy(lifts: [Lift], spans: [(Int, Int)]) -> Plan {
  Plan {
    ..plan_of(bay_cranes, lifts),
    weather: spans.map(((from, until)) => Stoppage { from, until }),
  }
}

test "weather stops a crane where it is, and it keeps its sectors" {
  var day = Day.of(stormy([from_bay(0), from_bay(1)], [(400, 900)]))
  day.advance_to(400)
  stopped = day.positions()
  expect day.is_paused() and stopped[0].holds.size == 2

  day.advance_to(900)
  expect not day.is_paused() and day.positions() == stopped

  day.finish()
  expect day.lifts()[0].completed_at == 577 + 500 and starts(day) == [0, 507 + 500]
}

test "stoppages that overlap or touch count once, and one after the work doesn't count" {
  day = rehearsed(
    stormy([from_bay(0)], [(5000, 6000), (150, 300), (100, 200), (300, 310), (50, 50)])
  )
  expect day.now() == 634 + 210
}

test "the longest stoppage is passed at once, though a movement had only a second left" {
  day = rehearsed(stormy([from_bay(0)], [(296, 10_000_000_000)]))
  expect day.lifts()[0].lifted_at == 10_000_000_001
}

test "after a stoppage, the lift that was ready first goes first" {
  day = rehearsed(stormy([from_bay(0, 60), from_bay(1, 0)], [(0, 100)]))
  expect starts(day) == [607, 100]
}

test "waits say who waited for whom, up to now" {
  var day = Day.of(plan_of(bay_cranes, [from_bay(0), from_bay(1, 10), from_bay(2, 20)]))
  day.advance_to(15)
  expect day.waits() == [Wait { crane: 1, lift: 1, cause: :held_by(0), from: 10, until: 15 }]

  day.finish()
  expect day.waits() == [
    Wait { crane: 1, lift: 1, cause: :held_by(0), from: 10, until: 507 },
    Wait { crane: 2, lift: 2, cause: :held_by(0), from: 20, until: 507 },
    Wait { crane: 2, lift: 2, cause: :queued_behind(1), from: 20, until: 507 },
    Wait { crane: 2, lift: 2, cause: :held_by(1), from: 507, until: 1014 },
  ]
}

test "time that's lost to weather isn't blamed on another crane" {
  expect rehearsed(stormy([from_bay(0), from_bay(1)], [(400, 900)])).waits() == [
    Wait { crane: 1, lift: 1, cause: :held_by(0), from: 0, until: 400 },
    Wait { crane: 0, lift: 0, cause: :weather, from: 400, until: 900 },
    Wait { crane: 1, lift: 1, cause: :weather, from: 400, until: 900 },
    Wait { crane: 1, lift: 1, cause: :held_by(0), from: 900, until: 1007 },
  ]
}

fn delivery(lifts: [Lift]) -> Plan {
  on_truck = lifts.map(lift => Lift { ..lift, truck: 0 })
  Plan { ..plan_of(bay_cranes, on_truck), trucks: [Truck { arrives_at: 1000 }] }
}

test "a truck waits from its arrival until its last load is lifted off" {
  var day = Day.of(delivery([from_bay(1, 1001), from_bay(0)]))
  not_here = TruckReport { waited: 0, first_hooked_at: none, left_at: none, refused_loads: 0 }
  day.advance_to(999)
  expect day.trucks() == [not_here] and starts(day) == [none, none]

  day.advance_to(1400)
  expect day.trucks() == [TruckReport { ..not_here, waited: 400, first_hooked_at: 1237 }]

  day.finish()
  expect starts(day) == [1507, 1000]
  expect day.trucks()
    == [TruckReport { ..not_here, waited: 804, first_hooked_at: 1237, left_at: 1804 }]
}

test "a truck waits out a stoppage that begins just as its load has been rigged" {
  weather = [Stoppage { from: 1297, until: 3097 }]
  var day = Day.of(Plan { ..delivery([from_bay(0)]), weather })
  day.advance_to(3096)
  expect day.positions()[0].pose.height == 0
  expect day.trucks()[0].left_at is none and day.lifts()[0].lifted_at is none

  day.finish()
  expect day.trucks()[0].waited == 297 + 1800 and day.lifts()[0].lifted_at == 3097
}

test "the second half of a split lift follows the first, and doesn't keep the truck" {
  var plan = delivery([from_bay(0)])
  plan.lifts.push(Lift { ..lift_between(0, point(-60, 0), point(-30, -20)), follows: 0 })
  day = rehearsed(plan)
  expect starts(day) == [1000, 1634] and day.trucks()[0].waited == 297
}

test "a crane takes lifts in the plan's order if one's not_before ties with another's truck" {
  var plan = delivery([from_bay(0)])
  plan.lifts.push(Lift { ..lift_between(0, point(-60, 0), point(-30, -20)), not_before: 1000 })
  day = rehearsed(plan)
  expect starts(day) == [1000, 1634] and day.trucks()[0].waited == 297
}

test "a truck doesn't stay for a load that's refused" {
  var heavy = from_bay(0)
  heavy.load.weight = 3001
  expect rehearsed(delivery([heavy, from_bay(0)])).trucks()
    is [TruckReport { waited: 297, refused_loads: 1, .. }]

  // The day isn't finished until even a truck that's turned away has come.
  turned_away = TruckReport { waited: 0, first_hooked_at: none, left_at: 1000, refused_loads: 1 }
  expect rehearsed(delivery([heavy])).trucks() == [turned_away]
}
