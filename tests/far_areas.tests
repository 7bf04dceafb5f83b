// Drawings that go far beyond the cranes' reach. hosts/cpp/far_areas.cpp times them.

import /cranes { Day }
import /src/fixtures { plan_of, point, readme_crane, readme_lift, rectangle, tall_crane_at }
import /src/geometry { Point }
import /src/plan { Area, Plan }
import ./days { completions, rehearsed }

// The lift in README.md is made twice, the long way round a neighbour's mast.
fn neighbourhood() -> Plan {
  var plan = plan_of([readme_crane, tall_crane_at(25, 25, 45)], [readme_lift, readme_lift])
  for x in 250..1250 by 10 {
    for y in 0..1000 by 10 { plan.forbidden_areas.push(rectangle(x, y, x + 5, y + 5)) }
  }

  plan
}

test "ten thousand areas that are out of reach change nothing" {
  plan = neighbourhood()
  day = rehearsed(plan)
  expect completions(day) == [489, 1005]
  expect day.lifts() == rehearsed(Plan { ..plan, forbidden_areas: [] }).lifts()
}

test "an area that's beyond the jib's tip but under the load counts, and keeps its number" {
  var plan = neighbourhood()
  plan.lifts[0].pickup.point = point(0, -40)
  y = each(-41_400, -41_501, -41_502, -41_600)
  plan.forbidden_areas.push(Area {
    corners: [Point { x: -1000, y }, Point { x: 1000, y }, point(0, -45)],
  })

  lift = rehearsed(plan).lifts()[0]
  expect if y >= -41_501 {
    lift.refusal == :forbidden_area(10_000)
  } else {
    lift.completed_at == 459
  }
}

test "an area counts if it goes round the whole site, though its outline is out of reach" {
  var plan = neighbourhood()
  plan.forbidden_areas.push(rectangle(-200, -200, 200, 200))
  expect rehearsed(plan).lifts()[0].refusal == :forbidden_area(10_000)
}

test "a far outline that crosses itself is rejected" {
  var plan = neighbourhood()
  plan.forbidden_areas[9999].corners.swap(0, 1)
  expect Day.of(plan) fails :tangled_outline(tangle) and tangle.area == 9999
}
