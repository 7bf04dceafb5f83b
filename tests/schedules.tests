// Compares the library's random days with those of the model in model.tests.

import /cranes { Day }
import /src/delays { Delay }
import /src/plan { Plan }
import /src/routing { route_all }
import /src/stoppages { Stoppage }
import /src/waits { Cause }
import ./days { ready_times, rehearsed, waited }
import ./model { modelled }
import ./random_sites {
  random_deliveries, random_plan, random_plan_with_berths, random_plan_with_followers,
}

fn expect_agreement(plan: Plan) {
  model = modelled(plan, route_all(plan))
  day = rehearsed(plan)
  expect model.is_finished()

  for id, lift in day.lifts() {
    expect lift.ready_at == model.ready_at[id]
    expect lift.started_at == model.started.get(id)
    expect lift.hooked_at == model.hooked.get(id)
    expect lift.lifted_at == model.lifted.get(id)
    expect lift.completed_at == model.completed.get(id)
    expect lift.parked_at == model.parked.get(id)
  }

  expect waited(day) == model.truck_seconds
  for id, truck in day.trucks() {
    loads = List<Size>
      .filled_by(plan.lifts.size, lift => lift)
      .filter(lift => plan.lifts[lift].truck == id)
    expect truck.first_hooked_at == loads.filter_map(lift => model.hooked.get(lift)).min()
    expect truck.refused_loads == loads.count(lift => not model.started.has(lift))

    steps = model.bay.steps[id]
    expect truck.drive_in_at == steps.get(:driving_in) and truck.berthed_at == steps.get(:berthed)
    expect truck.emptied_at == steps.get(:emptied) and truck.drive_out_at == steps.get(:driving_out)
    expect truck.left_at == plan.trucks[id].arrives_at + model.truck_seconds[id]
  }

  var seconds = List<(Int, Size, Cause)>()
  for wait in day.waits() {
    expect wait.crane == plan.lifts[wait.lift].crane
    for second in wait.from..wait.until { seconds.push((second, wait.lift, wait.cause)) }
  }

  expect Set.of(seconds) == model.waits and seconds.size == model.waits.size
  expect day.delays() == model.bay.delays
}

test "each lift's times, and the waits, agree with the model" (seed: u32) {
  set_time_limit(120s)
  expect_agreement(random_plan(seed))
  expect_agreement(random_plan_with_berths(seed))
}

fn expect_agreement_in_each_second(plan: Plan) {
  var day = Day.of(plan)
  model = modelled(plan, route_all(plan))
  for second, report in model.bay.reports {
    day.advance_to(second)
    expect day.bay() == report
    expect ready_times(day) == model.ready_at_by_second[second]

    begun = model.bay.delays.filter(delay => delay.from < second)
    expect day.delays() == begun.map(delay => Delay { ..delay, until: min(delay.until, second) })
  }
}

test "in each second, the bay, the delays and the ready times agree with the model" (seed: u32) {
  set_time_limit(120s)
  expect_agreement_in_each_second(random_plan_with_berths(seed))
}

fn stopped_at_each_phase(take plan: Plan) -> Plan {
  plan.weather = []
  var times = Set<Int>()
  for lift in rehearsed(plan).lifts() {
    for time in [
      lift.started_at,
      lift.hooked_at,
      lift.lifted_at,
      lift.completed_at,
      lift.parked_at,
    ] {
      if time is some(second) { times.add(second) }
    }
  }

  // Each stoppage delays what follows it by its two seconds.
  for earlier, time in times.keys().sorted() {
    plan.weather.push(Stoppage { from: time + 2 * earlier, until: time + 2 * earlier + 2 })
  }

  plan
}

test "a day agrees with the model when a stoppage begins at each change of phase" (seed: u32) {
  set_time_limit(120s)
  expect_agreement(stopped_at_each_phase(random_plan(seed)))
  expect_agreement(stopped_at_each_phase(random_plan_with_berths(seed)))
}

fn expect_same_in_one_step(plan: Plan, steps: [u8]) {
  var stepped = Day.of(plan)
  var jumped = copy stepped
  for step in steps { stepped.advance_to(stepped.now() + step) }
  jumped.advance_to(stepped.now())

  expect stepped.positions() == jumped.positions() and stepped.lifts() == jumped.lifts()
  expect stepped.waits() == jumped.waits() and stepped.trucks() == jumped.trucks()
  expect stepped.bay() == jumped.bay() and stepped.delays() == jumped.delays()
}

test "the size of the planner's steps makes no difference" (seed: u32, steps: List<u8>) {
  set_time_limit(120s)
  expect_same_in_one_step(random_plan(seed), steps)
  expect_same_in_one_step(random_plan_with_berths(seed), steps)
}

test "a day with followers agrees with the model, or is rejected if the model never finishes" (
  seed: u32,
  steps: List<u8>,
) {
  set_time_limit(120s)
  plan = random_plan_with_followers(seed)
  if not modelled(plan, route_all(plan)).is_finished() {
    expect Day.of(plan) fails :deadlock(_)
    return
  }

  expect_agreement(plan)
  expect_agreement_in_each_second(plan)
  expect_agreement(stopped_at_each_phase(plan))
  expect_same_in_one_step(plan, steps)
}

test "a day on which many trucks need others agrees with the model, or is rejected if that never ends" (
  seed: u32,
) {
  set_time_limit(120s)
  plan = random_deliveries(seed, berths: each(1, 2))
  if modelled(plan, route_all(plan)).is_finished() {
    expect_agreement(plan)
  } else {
    expect Day.of(plan) fails :deadlock(_)
  }
}
