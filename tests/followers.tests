// Days on which lifts follow others.

import /cranes { Day }
import /src/delays { Delay }
import /src/fixtures { at_kerb, for_berth, lift_on, point, site, tall_crane_at }
import /src/plan { Lift, Place, Plan }
import /src/reports { TruckReport }
import /src/stoppages { Stoppage }
import /src/waits { Wait }
import ./days { completions, drives_in, rehearsed, starts, waited }

// The lift's ready time, as it's reported at each of the times.
fn ready_time_as_of(plan: Plan, lift: Size, times: [Int]) -> List<Int> {
  var day = Day.of(plan)
  times.map(time => {
    day.advance_to(time)
    day.lifts()[lift].ready_at
  })
}

// When each truck is first seen in the queue, or driving straight in.
fn joining_times(plan: Plan) -> List<Int?> {
  var day = Day.of(plan), times = List<Int?>.filled(plan.trucks.size, none)
  while not day.is_finished() {
    for truck, drive in drives_in(day) {
      has_joined = drive is not none or day.bay().queue.has(truck)
      if has_joined and times[truck] is none { times[truck] = day.now() }
    }

    day.advance_to(day.now() + 1)
  }

  times
}

test "a follower is ready in the second that the lift it follows is done" {
  plan = site(
    [lift_on(0, truck: 0), lift_on(1, follows: 0), lift_on(0, follows: 1), lift_on(0, follows: 1)],
    [at_kerb(1000)],
  )
  day = rehearsed(plan)
  expect starts(day) == [1000, 1369, 1738, 2134] and day.waits().is_empty()
  expect ready_time_as_of(plan, 1, [1368, 1369]) == [0, 1369]
}

test "a load is handed over once the first crane has left the shared air" {
  var plan = site([lift_on(0, truck: 0), lift_on(1, follows: 0)], [for_berth(0, 1000)])
  plan.cranes[1] = tall_crane_at(0, -50, 180)
  deck = Place { point: point(0, -15), height: 12_000 }
  (plan.lifts[0].landing, plan.lifts[1].pickup) = (deck, deck)
  plan.lifts[1].landing.point = point(15, -50)
  day = rehearsed(plan)
  expect completions(day) == [1429, 1958] and starts(day)[1] == 1516
  expect day.waits() == [Wait { crane: 1, lift: 1, cause: :held_by(0), from: 1429, until: 1516 }]
}

test "a crane does other lifts meanwhile, and takes a follower by its ready time" {
  others = [1100, 1368, 1369].map(not_before => lift_on(1, not_before: not_before))
  lifts = [lift_on(0, truck: 0), lift_on(1, follows: 0, truck: 1)] + others
  day = rehearsed(site(lifts, [at_kerb(1000), at_kerb(500)]))
  expect starts(day) == [1000, 1892, 1100, 1496, 2288] and day.trucks()[1].waited == 1590
}

test "a follower that's ready just as a stoppage begins waits for the weather" {
  var plan = site([lift_on(0, truck: 0), lift_on(1, follows: 0)], [at_kerb(1000)])
  plan.weather = [Stoppage { from: 1100, until: 1200 }, Stoppage { from: 1469, until: 1600 }]
  day = rehearsed(plan)
  expect day.lifts()[0].completed_at == 1469 and day.lifts()[1].ready_at == 1469
  expect starts(day) == [1000, 1600]
  expect day.waits().filter(wait => wait.crane == 1)
    == [Wait { crane: 1, lift: 1, cause: :weather, from: 1469, until: 1600 }]
}

test "a berthed truck stays for a follower" {
  plan = site([lift_on(0, truck: 0), lift_on(1, follows: 0, truck: 0)], [for_berth(0, 1000)])
  day = rehearsed(plan)
  expect starts(day) == [1060, 1429] and day.delays().is_empty()
  expect day.trucks()[0].emptied_at == 1627 and day.trucks()[0].waited == 667
  expect ready_time_as_of(plan, 1, [1059, 1428, 1429]) == [1000, 1060, 1429]
}

test "a follower still waits for its truck to be berthed, and for its not_before" {
  plan = site(
    [lift_on(0), lift_on(1, follows: 0, truck: 0), lift_on(0, follows: 0, not_before: 2000)],
    [for_berth(0, 340)],
  )
  expect starts(rehearsed(plan)) == [0, 400, 2000]
  expect ready_time_as_of(plan, 1, [368, 369, 399, 400]) == [340, 369, 369, 400]
}

test "a follower is made once, though its truck is berthed just as the lift it follows is done" {
  day = rehearsed(site([lift_on(0), lift_on(1, follows: 0, truck: 0)], [for_berth(0, 309)]))
  expect starts(day) == [0, 369] and day.now() == 369 + 396
}

test "a lift may follow one that's done and parked in the same second" {
  parking_place = Place { point: point(0, 3), height: 27_000 }
  still = Lift { ..lift_on(0), pickup: parking_place, landing: parking_place }
  expect starts(rehearsed(site([still, lift_on(each(0, 1), follows: 0)]))) == [0, 120 + 90]
}

test "a refused follower's ready time never counts the lift that it follows" {
  var plan = site([lift_on(0), lift_on(1, follows: 0, not_before: 10)])
  plan.lifts[1].load.weight = 3001
  expect ready_time_as_of(plan, 1, [0, 1000]) == [10, 10]
}

test "a lift that follows a refused one is refused, for its own fault if it has one" {
  var plan = site(
    [lift_on(0), lift_on(0, follows: 0), lift_on(0, follows: 1, truck: 0), lift_on(0, follows: 0)],
    [for_berth(0, 1000)],
  )
  for heavy in [0, 3] { plan.lifts[heavy].load.weight = 3001 }
  day = rehearsed(plan)
  expect day.lifts().map(lift => lift.refusal)
    == [:too_heavy(25_000), :follows_refused(0), :follows_refused(1), :too_heavy(25_000)]
  expect day.trucks()
    == [TruckReport { waited: 0, first_hooked_at: none, left_at: 1000, refused_loads: 1 }]
}

test "a follower's early truck blocks nobody until the lift that it follows could be wanted" {
  var plan = site(
    [lift_on(0, not_before: 20_000), lift_on(1, follows: 0, truck: 0), lift_on(1, truck: 1)],
    [for_berth(0, 1000), for_berth(0, 1100)],
  )
  if each(false, true) {
    plan.lifts[0] = lift_on(0, truck: 2)
    plan.trucks.push(at_kerb(20_000))
  }

  day = rehearsed(plan)
  expect drives_in(day)[..2] == [20_000, 1100] and waited(day)[..2] == [19_607, 298]
  expect day.delays().is_empty()
}

test "a truck that drives in for another load holds its berth while a follower waits" {
  lifts = [lift_on(0, not_before: 2000), lift_on(1, follows: 0, truck: 0), lift_on(1, truck: 0)]
  day = rehearsed(site(lifts, [for_berth(0, 1000)]))
  expect drives_in(day) == [1000] and starts(day) == [2000, 2369, 1060] and waited(day) == [1607]
}

test "a beam's truck joins the queue a second after its column's" {
  plan = site(
    [lift_on(0, truck: 0, not_before: 2000), lift_on(1, follows: 0, truck: 1)],
    [for_berth(0, 1000), for_berth(0, 1100)],
  )
  day = rehearsed(plan)
  expect joining_times(plan) == [2000, 2001]
  expect starts(day) == [2060, 2429] and waited(day) == [1298, 1567]
  expect day.delays() == [Delay { truck: 1, cause: :berth_held_by(0), from: 2001, until: 2298 }]
}

test "the column's truck goes in first, though the beam's is listed first or arrives first" {
  early = each(0, 1)
  plan = site(
    [lift_on(0, truck: 1), lift_on(1, follows: 0, truck: 0)],
    [for_berth(0, 1000 - early), for_berth(0, 1000)],
  )
  day = rehearsed(plan)
  expect joining_times(plan) == [1001, 1000] and drives_in(day) == [1298, 1000]
  expect starts(day) == [1060, 1429] and waited(day) == [667 + early, 298]
}

test "a column's truck stays ahead of its beam's through a closure and a stoppage" {
  var plan = site(
    [lift_on(0, truck: 0), lift_on(1, follows: 0, truck: 1)],
    [for_berth(0, 1100), for_berth(0, 1000)],
  )
  plan.gate_closures = [Stoppage { from: 1050, until: 1200 }]
  plan.weather = [Stoppage { from: 1500, until: 1600 }]
  day = rehearsed(plan)
  expect drives_in(day) == [1200, 1498] and waited(day) == [398, 967]
  expect starts(day) == [1260, 1729]
  expect day.delays() == [
    Delay { truck: 0, cause: :gate_shut, from: 1100, until: 1200 },
    Delay { truck: 1, cause: :gate_shut, from: 1101, until: 1200 },
    Delay { truck: 1, cause: :berth_held_by(0), from: 1200, until: 1498 },
  ]
}

test "a truck needs another through a chain of followers, and passes its wait on" {
  lifts = [
    lift_on(0, truck: 2),
    lift_on(0, follows: 0),
    lift_on(0, follows: 1, truck: 1),
    lift_on(0, truck: 1),
    lift_on(0, follows: 3, truck: 0),
  ]
  plan = site(lifts, [for_berth(0, 900), for_berth(0, 1000), for_berth(0, 1100)])
  day = rehearsed(plan)
  expect joining_times(plan) == [1102, 1101, 1100] and drives_in(day) == [2586, 1398, 1100]
  expect starts(day) == [1160, 1952, 2348, 1556, 2744]
}

test "a truck needs another though the chain between them passes through the kerb or another berth" {
  lifts = [lift_on(0, truck: 2), lift_on(0, follows: 0, truck: 1), lift_on(0, follows: 1, truck: 0)]
  trucks = [for_berth(0, 0), each(at_kerb(0), for_berth(1, 0)), for_berth(0, 0)]
  expect joining_times(site(lifts, trucks))[0] == 1
}

test "a truck doesn't need one that's for another berth" {
  lifts = [
    lift_on(0, truck: 0),
    lift_on(0, truck: 1),
    lift_on(0, follows: 0, truck: 2),
    lift_on(0, follows: 1, truck: 3),
  ]
  plan =
    site(lifts, [for_berth(0, 1100), for_berth(1, 1100), for_berth(1, 1000), for_berth(0, 1000)])
  day = rehearsed(plan)
  expect joining_times(plan) == [1100, 1100, 1100, 1100]
  expect drives_in(day) == [1100, 1160, 1804, 1398] and waited(day) == [298, 704, 1200, 1586]
}

test "a truck may join the queue after the latest time that a plan can give" {
  far = 10_000_000_000
  lifts = [lift_on(0, truck: 1), lift_on(1, follows: 0, truck: 0)]
  expect rehearsed(site(lifts, [for_berth(0, far), for_berth(0, far)])).delays()
    == [Delay { truck: 0, cause: :berth_held_by(1), from: far + 1, until: far + 298 }]
}

test "trucks that need each other are a bad plan, until one is sent to another berth" {
  lifts = [lift_on(0, truck: 0), lift_on(0, follows: 0, truck: 1), lift_on(0, follows: 1, truck: 0)]
  var plan = site(lifts, [for_berth(0, 1000), for_berth(0, 1000)])
  expect Day.of(plan) fails :deadlock(2)

  plan.trucks[1].berth = 1
  expect joining_times(plan) == [1000, 1000] and starts(rehearsed(plan)) == [1060, 1456, 1852]
}

test "a follower's truck may come first if it has another berth, or the follower is refused" {
  var plan = site(
    [lift_on(0, truck: 0), lift_on(1, follows: 0, truck: 1), lift_on(1, truck: 1)],
    [for_berth(0, 1000), for_berth(1, 0)],
  )
  expect starts(rehearsed(plan)) == [1060, 1429, 100]

  (plan.trucks[1].berth, plan.lifts[1].load.weight) = (0, 3001)
  expect starts(rehearsed(plan)) == [1060, none, 60]
}

test "trucks at two berths can block each other, through a lift that has no truck" {
  lifts = [
    lift_on(0, truck: 2),
    lift_on(0, truck: 3),
    lift_on(0, follows: 1),
    lift_on(1, follows: 2, truck: 0),
    lift_on(1, follows: 0, truck: 1),
  ]
  trucks = [for_berth(0, 0), for_berth(1, 0), for_berth(0, 10), for_berth(1, 10)]
  expect Day.of(site(lifts, trucks)) fails :deadlock(4)
  expect rehearsed(site(lifts[..4], trucks)).lifts().all(lift => lift.completed_at is not none)

  // These are the remedies in README.md.
  var plan = site(lifts, trucks)
  if each(false, true) { plan.trucks[1].berth = none } else { plan.lifts[4].not_before = 11 }
  expect rehearsed(plan).lifts().all(lift => lift.completed_at is not none)
}

test "the lift that's named causes the deadlock, and isn't just stuck behind it" {
  lifts = [
    lift_on(0, truck: 1),
    lift_on(0, follows: 0, truck: 2),
    lift_on(0, follows: 1, truck: 0),
    lift_on(0, follows: 1, truck: 1),
    lift_on(0, follows: 1, truck: 0),
  ]
  trucks = [for_berth(each(0, 1), 0), for_berth(0, 0), for_berth(0, 10)]
  expect Day.of(site(lifts, trucks)) fails :deadlock(3)
}

test "a ring of needs is reported before trucks that block each other's berths" {
  lifts = [
    lift_on(0, truck: 0),
    lift_on(0, truck: 1),
    lift_on(0, truck: 2),
    lift_on(0, truck: 3),
    lift_on(0, follows: 0, truck: 2),
    lift_on(0, follows: 1, truck: 3),
    lift_on(0, truck: 4),
    lift_on(0, follows: 6, truck: 5),
    lift_on(0, follows: 7, truck: 4),
  ]
  blocking = [for_berth(0, 1100), for_berth(1, 1100), for_berth(1, 1000), for_berth(0, 1000)]
  trucks = blocking + List.filled(2, for_berth(0, 5000))
  expect Day.of(site(lifts, trucks)) fails :deadlock(8)
  expect Day.of(site(lifts[..8], trucks)) fails :deadlock(5)
  expect starts(rehearsed(site(lifts[..5], trucks))) == [1892, 2684, 1100, 1496, 2288]
}
