// Plans at the ends of what the types allow.

import /cranes { Day }
import /src/crane { Crane }
import /src/fixtures { crane_at, lift_between, plan_of }
import /src/geometry { Point }
import /src/plan { Area, Lift, Plan }
import /src/reach { ReachRow }
import /src/stoppages { Stoppage }
import ./days { rehearsed }
import ./random_sites { random_plan }

const far = 10_000_000_000

fn forwards(span: Stoppage) -> Stoppage {
  Stoppage { from: min(span.from, span.until), until: max(span.from, span.until) }
}

// Hardly any generated plan makes sense, so this mends the commonest mistakes.
fn mended(take plan: Plan) -> Plan {
  plan.cranes = [crane_at(0, 0)]
  plan.forbidden_areas.retain(area => area.corners.size == 3)
  plan.weather = plan.weather.map(forwards)
  plan.gate_closures = plan.gate_closures.map(forwards)
  for edit truck in plan.trucks { truck.berth = one_of(plan.berths.size, truck.berth) }
  for id, edit lift in plan.lifts {
    lift.crane = 0
    lift.truck = one_of(plan.trucks.size, lift.truck)
    lift.follows = one_of(id, lift.follows)
  }

  plan
}

fn one_of(count: Size, position: Size?) -> Size? {
  if count == 0 { none } else { (try position) % count }
}

test "any plan is either rejected or rehearsed to its end" (plan: Plan) {
  var day = Day.of(each(plan, mended(plan))) catch _ { return }
  day.finish()
  expect day.lifts().all(lift => (lift.refusal is none) != (lift.completed_at is none))
}

test "the largest and slowest crane works at the edge of the drawing, at the latest time" {
  crane = Crane {
    mast: Point { x: far, y: far },
    height: 1_000_000,
    jib: 1_000_000,
    counter_jib: 1_000_000,
    min_radius: 1,
    reach: [ReachRow { radius: 1_000_000, capacity: Int.max_value() }],
    hoist_speed: 1,
    trolley_speed: 1,
    slew_speed: 1,
    parking_bearing: 0,
  }

  (west, south) = (Point { x: far - 1_000_000, y: far }, Point { x: far, y: far - 1_000_000 })
  var lift = Lift { ..lift_between(0, west, south), rigging_seconds: far, not_before: far }
  lift.load.weight = Int.max_value()
  lift.pickup.height = -1_000_000
  half_the_world = Area {
    corners: [Point { x: -far, y: far }, Point { x: -far, y: -far }, Point { x: far, y: -far }],
  }

  weather = [Stoppage { from: 0, until: far }]
  var day = Day.of(Plan { ..plan_of([crane], [lift]), forbidden_areas: [half_the_world], weather })

  day.advance_to(2 * far)
  expect day.positions()[0].hook_x == west.x
  day.finish()
  expect day.lifts()[0].lifted_at == 2 * far + 90_000 + 999_999 + 2_000_000
  expect day.positions()[0].hook_y == far + 1
}

fn shift(edit point: Point) {
  point.x += far - 1_000_000
  point.y -= far - 1_000_000
}

test "a site's day is the same wherever it is on the drawing" (seed: u32) {
  var plan = random_plan(seed)
  here = rehearsed(plan)
  for edit crane in plan.cranes { shift(edit crane.mast) }
  for edit area in plan.forbidden_areas {
    for edit corner in area.corners { shift(edit corner) }
  }

  for edit lift in plan.lifts {
    shift(edit lift.pickup.point)
    shift(edit lift.landing.point)
  }

  there = rehearsed(plan)
  expect here.lifts() == there.lifts()
}
