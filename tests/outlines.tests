// Which outlines a plan may have, and what the planner is told about the others.

import /cranes { Day }
import /src/crane { Crane }
import /src/fixtures { crane_at, plan_of, point, rectangle }
import /src/plan { Area, Lift, Load, Place, Plan, Truck }

// Takes metres.
fn outline(corners: [(Int, Int)]) -> Area { Area { corners: corners.map(((x, y)) => point(x, y)) } }

// The plan in README.md, with these areas forbidden.
fn forbidding(areas: [Area]) -> Plan {
  lift = Lift {
    crane: 0,
    load: Load { weight: 2500, radius: 1500, depth: 3000 },
    pickup: Place { point: point(25, 0), height: 1000 },
    landing: Place { point: point(0, 15), height: 12_000 },
    rigging_seconds: 120,
    unrigging_seconds: 90,
    not_before: 0,
    truck: 0,
  }

  Plan {
    ..plan_of([Crane { ..crane_at(0, 0), slew_speed: 3000 }], [lift]),
    forbidden_areas: areas,
    trucks: [Truck { arrives_at: 8 * 3600 }],
  }
}

fn complaint(areas: [Area]) -> Text? {
  _ = Day.new(forbidding(areas)) catch problem { return problem.message() }
  none
}

fn tangled(area: Size, first: Size, second: Size) -> Text {
  "forbidden area {area} crosses or touches itself, at edges {first} and {second}"
}

fn expect_refusal(area: Area) {
  expect Day.new(forbidding([area])).lifts()[0].refusal == :forbidden_area(0)
}

test "a rectangle with two corners exchanged is a bad plan" {
  expect complaint([outline([(-10, 13), (10, 33), (10, 13), (-10, 33)])]) == tangled(0, 0, 2)
  expect_refusal(outline([(-10, 13), (10, 13), (10, 33), (-10, 33)]))
}

test "an outline that's traced there and back is a bad plan, and the first such area is named" {
  triangle = outline([(100, 0), (120, 0), (120, 20)])
  retraced = outline([(-10, 13), (10, 13), (10, 33), (-10, 33), (10, 33), (10, 13)])
  expect complaint([triangle, retraced]) == tangled(1, 0, 4)
  expect complaint([triangle, retraced, retraced]) == tangled(1, 0, 4)
}

test "a corner may be on a straight side, be given twice running, or close the outline" {
  expect_refusal(outline([(-10, 13), (0, 13), (10, 13), (10, 13), (10, 33), (-10, 33), (-10, 13)]))
}

test "an outline that's all on one line, or on one point, forbids that" {
  expect_refusal(outline([(-10, 15), (10, 15), (0, 15)]))
  expect_refusal(outline([(0, 15), (0, 15), (0, 15)]))
}

test "a corner may be a millimetre from an edge but not on it, even out of every crane's reach" {
  var area = outline([(100, 0), (120, 0), (120, 20), (110, 0), (100, 20)])
  expect complaint([area]) == tangled(0, 0, 2)

  area.corners[3].y += 1
  var day = Day.new(forbidding([area]))
  day.finish()
  expect day.trucks()[0].waited == 198
}

test "that millimetre counts in an outline as large as the drawing" {
  far = 10_000_000
  var area = outline([(-far, -far), (far, far), (0, far), (far / 2, far / 2), (-far, 0)])
  expect complaint([area]) == tangled(0, 0, 2)

  area.corners[3].y += 1
  expect_refusal(area)
}

test "separate areas may touch or overlap" {
  areas = [rectangle(50, 0, 60, 10), rectangle(60, 10, 70, 20), rectangle(55, 5, 65, 15)]
  expect complaint(areas) is none
}
