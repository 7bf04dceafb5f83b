import ./fixtures { bay_cranes, bay_point, lift_between, plan_of, point }

fn two_lifts_from_the_bay() -> Fleet {
  Fleet.new(plan_of(bay_cranes, [
    lift_between(0, bay_point, point(-60, 0)),
    lift_between(1, bay_point, point(60, 0)),
  ]))
}

fn Fleet.move_until(edit self, crane: Size, phase: Phase?) {
  while @work(crane)?.phase != phase {
    @move(crane, @seconds_left_in_stage(crane) else panic("it parked first"))
  }
}

test "a crane follows its route to the bay and back to its parking place" {
  var fleet = two_lifts_from_the_bay()
  parked = fleet.position(0)
  expect fleet.try_start(0)

  fleet.move(0, 90)
  expect fleet.position(0) is Position { hook_x: -30_000, hook_y: 3000, .. }

  fleet.move_until(0, :rigging)
  expect fleet.position(0) is Position { hook_x: 0, hook_y: 0, .. }
  expect fleet.position(0).pose == Pose { bearing: 90_000, radius: 30_000, height: 0 }
  expect fleet.position(0).inside.size == 2

  fleet.move_until(0, none)
  expect fleet.position(0) == parked
}

test "the bay is handed on once the first crane has swung clear, before it lands its load" {
  var fleet = two_lifts_from_the_bay()
  expect fleet.try_start(0)

  fleet.move_until(0, :carrying)
  expect not fleet.try_start(1)
  expect fleet.position(1).holds.is_empty()

  fleet.move_until(0, :unrigging)
  expect fleet.try_start(1)
  expect fleet.position(0).holds.is_empty() and fleet.position(1).holds.size == 2
}
