// Drawings that go far beyond the cranes' reach. hosts/cpp/far_areas.cpp times them.

import /cranes { Day }
import /src/crane { Crane }
import /src/fixtures { point, readme_plan, rectangle }
import /src/geometry { Point }
import /src/plan { Area, Plan }
import /src/reports { LiftReport }

// The lift in README.md is made twice, the long way round a neighbour's mast.
fn neighbourhood() -> Plan {
  var plan = readme_plan()
  plan.cranes.push(Crane {
    ..plan.cranes[0],
    mast: point(25, 25),
    height: 45_000,
    parking_bearing: 45_000,
  })

  plan.lifts[0].truck = none
  plan.lifts.push(plan.lifts[0])
  for x in 250..1250 by 10 {
    for y in 0..1000 by 10 { plan.forbidden_areas.push(rectangle(x, y, x + 5, y + 5)) }
  }

  plan
}

fn rehearsed(plan: Plan) -> List<LiftReport> {
  var day = Day.of(plan)
  day.finish()
  day.lifts()
}

test "ten thousand areas that are out of reach change nothing" {
  plan = neighbourhood()
  lifts = rehearsed(plan)
  expect lifts.map(lift => lift.completed_at) == [489, 1005]
  expect lifts == rehearsed(Plan { ..plan, forbidden_areas: [] })
}

test "an area that's beyond the jib's tip but under the load counts, and keeps its number" {
  var plan = neighbourhood()
  plan.lifts[0].pickup.point = point(0, -40)
  y = each(-41_400, -41_501, -41_502, -41_600)
  plan.forbidden_areas.push(Area {
    corners: [Point { x: -1000, y }, Point { x: 1000, y }, point(0, -45)],
  })

  lift = rehearsed(plan)[0]
  expect if y >= -41_501 {
    lift.refusal == :forbidden_area(10_000)
  } else {
    lift.completed_at == 459
  }
}

test "an area counts if it goes round the whole site, though its outline is out of reach" {
  var plan = neighbourhood()
  plan.forbidden_areas.push(rectangle(-200, -200, 200, 200))
  expect rehearsed(plan)[0].refusal == :forbidden_area(10_000)
}

test "a far outline that crosses itself is rejected" {
  var plan = neighbourhood()
  plan.forbidden_areas[9999].corners.swap(0, 1)
  expect Day.of(plan) fails :tangled_outline(tangle) and tangle.area == 9999
}
