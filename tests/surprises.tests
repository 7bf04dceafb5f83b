// Days whose answers could surprise a planner, though they follow the rules.

import /cranes { Day }
import /src/fixtures { plan_of, point, readme_crane, readme_lift, tall_crane_at }
import /src/geometry { Point }
import /src/plan { Area, Lift }
import /src/waits { Wait }
import ./days { completions, rehearsed, starts }

// The lift in README.md, between other points.
fn moving(crane: Size, from: Point, to: Point) -> Lift {
  var lift = Lift { ..readme_lift, crane }
  (lift.pickup.point, lift.landing.point) = (from, to)
  lift
}

test "a half turn goes clockwise, though only that way needs a sector" {
  slow = Lift { ..moving(1, point(35, 0), point(60, 15)), rigging_seconds: 1800 }
  half_turn = moving(0, point(0, 25), point(0, -15))
  var plan = plan_of([readme_crane, tall_crane_at(60, 0, 90)], [slow, half_turn])
  clockwise = rehearsed(plan)
  expect clockwise.waits() == [Wait { crane: 0, lift: 1, cause: :held_by(1), from: 0, until: 2004 }]
  expect completions(clockwise)[1] == 2373

  plan.lifts[1].landing.point.x = -100
  anticlockwise = rehearsed(plan)
  expect anticlockwise.waits().is_empty() and completions(anticlockwise)[1] == 369
}

test "wide loads late in the day make an earlier lift wait" {
  lifts = [readme_lift, moving(1, point(58, 0), point(83, -15))]
  var plan = plan_of([readme_crane, tall_crane_at(83, 0, 180)], lifts)
  expect starts(rehearsed(plan)) == [0, 0]

  plan.lifts += [moving(0, point(38, 0), point(0, 15)), moving(1, point(45, 0), point(83, -15))]
  for edit lift in plan.lifts[2..] { (lift.load.radius, lift.not_before) = (6000, 50_000) }
  expect starts(rehearsed(plan)) == [0, 264, 50_000, 50_290]
}

// Forbids the line x = 0, apart from a gap. Takes millimetres.
fn fence_with_gap(from: Int, to: Int) -> List<Area> {
  [
    Area { corners: [point(0, -50), point(0, 0), Point { x: 0, y: from }] },
    Area { corners: [Point { x: 0, y: to }, point(0, 30), point(0, 50)] },
  ]
}

test "a gap that's barely wider than its load is only used if one of the radii tried fits it" {
  var plan = plan_of([readme_crane], [moving(0, point(25, 0), point(-25, 0))])
  plan.forbidden_areas = fence_with_gap(18_550, 21_700)
  expect rehearsed(plan).lifts()[0].refusal == :forbidden_area(0)

  plan.forbidden_areas = fence_with_gap(18_450, 21_600)
  expect completions(rehearsed(plan)) == [399]
}

test "a pickup at the very centre of the mast counts as north of it" {
  var plan = plan_of([readme_crane], [moving(0, point(0, 0), point(0, 15))])
  (plan.cranes[0].min_radius, plan.cranes[0].parking_bearing) = (0, 90_000)
  plan.lifts[0].load.radius = 0
  var day = Day.of(plan)
  day.advance_to(60)
  expect day.lifts()[0].hooked_at == 56 and day.positions()[0].pose.bearing == 0

  day.finish()
  expect completions(day) == [322]
}
