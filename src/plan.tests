import ./fixtures { crane_at, lift_between, plan_of, point }

test "an empty plan is valid" { plan_of([]).validate() }

test "a reach table has to rise, and end on the jib" {
  good = crane_at(0, 0)
  bad = each(
    Crane { ..good, reach: [] },
    Crane { ..good, reach: good.reach.reversed() },
    Crane { ..good, reach: [good.reach[0], good.reach[0]] },
    Crane { ..good, jib: 39_999 },
    Crane { ..good, min_radius: 40_001 },
  )

  expect plan_of([crane_at(100, 0), bad]).validate() fails :bad_reach_table(1)
}

test "a lift has to name one of the cranes" {
  lift = lift_between(1, point(0, 10), point(10, 0))
  expect plan_of([crane_at(0, 0)], [lift]).validate() fails :unknown_crane(0)
}

test "a forbidden area needs three corners" {
  line = Area { corners: [point(0, 0), point(1, 1)] }
  expect Plan { ..plan_of([]), forbidden_areas: [line] }.validate() fails :too_few_corners(0)
}

test "a parked jib may be over a lower crane, but not through a mast or a level jib" {
  plan_of([crane_at(0, 0, 90, 40), crane_at(30, 0, 0, 30)]).validate()

  cranes = each(
    [crane_at(0, 0, 90, 30), crane_at(30, 0, 0, 40)],
    [crane_at(30, 0, 0, 40), crane_at(0, 0, 90, 30)],
    [crane_at(0, 0, 90, 33), crane_at(30, -20, 0, 30)],
  )

  expect plan_of(cranes).validate() fails :parked_too_close(CranePair { first: 0, second: 1 })
}

test "a stoppage may be empty, but can't end before it begins" {
  weather = [Stoppage { from: 5, until: 5 }, Stoppage { from: 5, until: 4 }]
  expect Plan { ..plan_of([]), weather }.validate() fails :backwards_stoppage(1)
}

test "a lift's truck has to be in the plan" {
  lift = Lift { ..lift_between(0, point(0, 10), point(10, 0)), truck: 0 }
  expect plan_of([crane_at(0, 0)], [lift]).validate() fails :unknown_truck(0)
}

test "a truck's berth has to be in the plan, even if it brings nothing" {
  berths = [Berth { drive_in_seconds: 60, drive_out_seconds: 40 }]
  trucks = [Truck { arrives_at: 0, berth: 0 }, Truck { arrives_at: 0, berth: 1 }]
  expect Plan { ..plan_of([]), berths, trucks }.validate() fails :unknown_berth(1)
}

test "a gate closure may be empty, but can't end before it begins" {
  gate_closures = [Stoppage { from: 5, until: 5 }, Stoppage { from: 5, until: 4 }]
  expect Plan { ..plan_of([]), gate_closures }.validate() fails :backwards_closure(1)
}

test "a lift may only follow an earlier one" {
  lift = lift_between(0, point(0, 10), point(10, 0))
  var plan = plan_of([crane_at(0, 0)], [lift, Lift { ..lift, follows: 0 }, lift])
  plan.validate()

  plan.lifts[1].follows = each(1, 2, 3)
  expect plan.validate() fails :follows_no_earlier_lift(1)
}
