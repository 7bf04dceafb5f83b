// Days on which trucks queue for berths.

import /cranes { Day }
import /src/bay { BayReport }
import /src/delays { Delay }
import /src/fixtures { for_berth, lift_on, readme_plan, site, two_berths }
import /src/plan { Lift, Plan, Truck }
import /src/reports { TruckReport }
import /src/stoppages { Stoppage }
import ./days { ready_times, rehearsed, starts, waited }
import ./random_sites { random_plan, random_plan_with_berths }

// Takes each truck's arrival and berth. Truck n brings lift n, which is the one in README.md.
fn deliveries(trucks: [(Int, Size)]) -> Plan {
  plan = readme_plan()
  Plan {
    ..plan,
    berths: two_berths,
    trucks: trucks.map(((arrives_at, berth)) => Truck { arrives_at, berth }),
    lifts: List.filled_by(trucks.size, truck => Lift { ..plan.lifts[0], truck }),
  }
}

test "two trucks take turns at one berth" {
  var day = Day.of(deliveries([(1000, 0), (1000, 0)]))
  day.advance_to(1030)
  queuing = TruckReport { waited: 30, first_hooked_at: none, left_at: none, refused_loads: 0 }
  expect day.trucks() == [TruckReport { ..queuing, drive_in_at: 1000 }, queuing]
  expect ready_times(day) == [1000, 1000]
  expect day.bay() == BayReport { berths: [0, none], lane: 0, queue: [1] }
  expect day.delays() == [Delay { truck: 1, cause: :berth_held_by(0), from: 1000, until: 1030 }]

  day.finish()
  [first, second] = day.trucks() else panic("there are two trucks")
  expect first.berthed_at == 1060 and first.emptied_at == 1258
  expect first.drive_out_at == 1258 and first.left_at == 1298
  expect second.drive_in_at == 1298 and second.berthed_at == 1358 and second.left_at == 1694
  expect ready_times(day) == [1060, 1358] and starts(day) == [1060, 1456]
  expect waited(day) == [298, 694]
  expect day.delays() == [Delay { truck: 1, cause: :berth_held_by(0), from: 1000, until: 1298 }]
}

test "a truck passes one whose berth is taken" {
  day = rehearsed(deliveries([(1000, 0), (1010, 0), (1200, 1)]))
  expect day.trucks()[2].drive_in_at == 1200 and day.trucks()[2].berthed_at == 1300
  expect starts(day) == [1060, 1852, 1456] and waited(day) == [340, 1080, 504]
  expect day.delays() == [
    Delay { truck: 1, cause: :berth_held_by(0), from: 1010, until: 1340 },
    Delay { truck: 0, cause: :lane_held_by(2), from: 1258, until: 1300 },
  ]
}

test "a truck that's emptied just as another arrives gets the lane first" {
  day = rehearsed(deliveries([(1000, 0), (1258, 1)]))
  expect day.trucks()[1].berthed_at == 1398 and waited(day) == [298, 446]
  expect day.delays() == [Delay { truck: 1, cause: :lane_held_by(0), from: 1258, until: 1298 }]
}

const shut_until_2000 = Stoppage { from: 1030, until: 2000 }

test "a shut gate stops neither a crane nor a drive that's under way" {
  day = rehearsed(Plan { ..deliveries([(1000, 0), (1100, 0)]), gate_closures: [shut_until_2000] })
  expect day.trucks()[0].berthed_at == 1060 and day.lifts()[0].completed_at == 1429
  expect waited(day) == [1040, 1238]
  expect day.delays() == [
    Delay { truck: 1, cause: :gate_shut, from: 1100, until: 2000 },
    Delay { truck: 0, cause: :gate_shut, from: 1258, until: 2000 },
    Delay { truck: 1, cause: :berth_held_by(0), from: 2000, until: 2040 },
  ]
}

test "the day finishes when the last truck has left, whatever the gate does later" {
  gate_closures = [shut_until_2000, Stoppage { from: 5000, until: 6000 }]
  expect rehearsed(Plan { ..deliveries([(1000, 0)]), gate_closures }).now() == 2040
}

test "weather keeps a load on its truck, but stops no drive" {
  weather = [Stoppage { from: 1258, until: 1500 }]
  day = rehearsed(Plan { ..deliveries([(1000, 0), (1300, 1)]), weather })
  expect day.trucks()[1].berthed_at == 1400
  expect day.trucks()[0].emptied_at == 1500 and day.trucks()[0].left_at == 1540
  expect waited(day) == [540, 646] and day.delays().is_empty()
}

test "neither an early truck nor one with no accepted load blocks anybody" {
  var plan = deliveries([(900, 0), (950, 0), (1000, 0)])
  plan.lifts[0].not_before = 2000
  plan.lifts[1].load.weight = 3001
  plan.lifts.push(Lift { ..plan.lifts[1], truck: 0 })
  day = rehearsed(plan)
  expect day.trucks()[1]
    == TruckReport { waited: 0, first_hooked_at: none, left_at: 950, refused_loads: 1 }
  expect day.trucks()[2].drive_in_at == 1000 and day.trucks()[0].drive_in_at == 2000
  expect waited(day) == [1398, 0, 298] and ready_times(day) == [2060, 950, 1060, 900]
  expect day.delays().is_empty()
}

test "a truck at the kerb ignores the gate, and its lift doesn't wait for one that's driving in" {
  var plan = deliveries([(1000, 0), (1030, 0)])
  plan.trucks[1].berth = none
  plan.lifts.push(plan.lifts[0])
  plan.gate_closures = [Stoppage { from: 1020, until: 1040 }]
  day = rehearsed(plan)
  expect starts(day) == [1426, 1030, 1822] and waited(day) == [1060, 198]
  expect day.trucks().map(truck => truck.emptied_at) == [2020, none] and day.delays().is_empty()
}

test "two cranes may lift a truck's last loads in the same second" {
  day = rehearsed(site([lift_on(0, truck: 0), lift_on(1, truck: 0)], [for_berth(0, 1000)]))
  expect starts(day) == [1060, 1060] and waited(day) == [298]
}

test "a truck that's there at time 0 drives in at once" {
  expect Day.of(deliveries([(0, 0)])).trucks()[0].drive_in_at == 0
}

test "a truck may be berthed long after the latest time that a plan can give" {
  far = 10_000_000_000
  var plan = deliveries([(far, 0), (far, 0)])
  (plan.berths[0].drive_in_seconds, plan.berths[0].drive_out_seconds) = (far, far)
  day = rehearsed(plan)
  expect ready_times(day) == [2 * far, 4 * far + 198] and day.now() == 5 * far + 2 * 198
}

test "berths and closures make no difference unless a truck names a berth" (seed: u32) {
  set_time_limit(120s)
  plan = random_plan(seed)
  Plan { berths, gate_closures, .. } = random_plan_with_berths(seed)
  (plain, gated) = (rehearsed(plan), rehearsed(Plan { ..plan, berths, gate_closures }))
  expect gated.lifts() == plain.lifts() and gated.trucks() == plain.trucks()
  expect gated.waits() == plain.waits() and gated.now() == plain.now()
  expect gated.delays().is_empty()
}
