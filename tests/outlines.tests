// Which outlines a plan may have, and what the planner is told about the others.

import random
import /cranes { Day }
import /src/fixtures { plan_of, point, readme_plan, rectangle }
import /src/geometry { Point }
import /src/plan { Area, Plan }
import ./days { rehearsed, waited }

// Takes metres.
fn outline(corners: [(Int, Int)]) -> Area { Area { corners: corners.map(((x, y)) => point(x, y)) } }

fn forbidding(areas: [Area]) -> Plan { Plan { ..readme_plan(), forbidden_areas: areas } }

fn complaint(areas: [Area]) -> Text? {
  _ = Day.of(forbidding(areas)) catch problem { return problem.message() }
  none
}

fn tangled(area: Size, first: Size, second: Size) -> Text {
  "forbidden area {area} crosses or touches itself, at edges {first} and {second}"
}

fn expect_refusal(area: Area) {
  expect Day.of(forbidding([area])).lifts()[0].refusal == :forbidden_area(0)
}

test "a rectangle with two corners exchanged is a bad plan" {
  expect complaint([outline([(-10, 13), (10, 33), (10, 13), (-10, 33)])]) == tangled(0, 0, 2)
  expect_refusal(outline([(-10, 13), (10, 13), (10, 33), (-10, 33)]))
}

test "an outline that's traced there and back is a bad plan, and the first such area is named" {
  triangle = outline([(100, 0), (120, 0), (120, 20)])
  retraced = outline([(-10, 13), (10, 13), (10, 33), (-10, 33), (10, 33), (10, 13)])
  expect complaint([triangle, retraced]) == tangled(1, 0, 4)
  expect complaint([triangle, retraced, retraced]) == tangled(1, 0, 4)
}

test "a corner may be on a straight side, be given twice running, or close the outline" {
  expect_refusal(outline([(-10, 13), (0, 13), (10, 13), (10, 13), (10, 33), (-10, 33), (-10, 13)]))
}

test "an outline that's all on one line, or on one point, forbids that" {
  expect_refusal(outline([(-10, 15), (10, 15), (0, 15)]))
  expect_refusal(outline([(0, 15), (0, 15), (0, 15)]))
}

test "a corner may be a millimetre from an edge but not on it, even out of every crane's reach" {
  var area = outline([(100, 0), (120, 0), (120, 20), (110, 0), (100, 20)])
  expect complaint([area]) == tangled(0, 0, 2)

  area.corners[3].y += 1
  expect waited(rehearsed(forbidding([area]))) == [198]
}

test "a millimetre between a corner and an edge counts in an outline as large as the drawing" {
  far = 10_000_000
  var area = outline([(-far, -far), (far, far), (0, far), (far / 2, far / 2), (-far, 0)])
  expect complaint([area]) == tangled(0, 0, 2)

  area.corners[3].y += 1
  expect_refusal(area)
}

test "separate areas may touch or overlap" {
  areas = [rectangle(50, 0, 60, 10), rectangle(60, 10, 70, 20), rectangle(55, 5, 65, 15)]
  expect complaint(areas) is none
}

// A plain model, for small coordinates. It solves for where two edges meet, which the library never
// does.
data Side { number: Size, from: Point, to: Point }

type Contact = apart | at_a_point | along_a_stretch

fn way(from: Point, to: Point) -> Point { Point { x: to.x - from.x, y: to.y - from.y } }
fn cross(a: Point, b: Point) -> Int { a.x * b.y - a.y * b.x }
fn dot(a: Point, b: Point) -> Int { a.x * b.x + a.y * b.y }

fn contact(a: Side, b: Side) -> Contact {
  (along_a, along_b, between) = (way(a.from, a.to), way(b.from, b.to), way(a.from, b.from))
  whole = cross(along_a, along_b)
  if whole != 0 {
    parts = [cross(between, along_a), cross(between, along_b)]
    is_on_both = parts.all(part => 0 <= part * whole.sign() <= whole.abs())
    return if is_on_both { :at_a_point } else { :apart }
  }

  if cross(between, along_a) != 0 { return :apart }
  (from, to) = (dot(between, along_a), dot(way(a.from, b.to), along_a))
  overlap = min(max(from, to), dot(along_a, along_a)) - max(min(from, to), 0)
  if overlap > 0 { :along_a_stretch } else if overlap == 0 { :at_a_point } else { :apart }
}

fn model_complaint(corners: [Point]) -> Text? {
  var sides = List<Side>()
  for number, from in corners {
    to = corners[(number + 1) % corners.size]
    if from != to { sides.push(Side { number, from, to }) }
  }

  line = try sides.first()
  if sides.all(side => cross(way(line.from, line.to), way(side.from, side.to)) == 0) { return none }
  for at, side in sides {
    for later in at + 1..sides.size {
      are_neighbours = later == at + 1 or (at == 0 and later == sides.size - 1)
      allowed: Contact = if are_neighbours { :at_a_point } else { :apart }
      if contact(side, sides[later]) != allowed {
        return tangled(0, side.number, sides[later].number)
      }
    }
  }

  none
}

fn complaint_of_outline(corners: [Point]) -> Text? {
  plan = Plan { ..plan_of([]), forbidden_areas: [Area { corners }] }
  plan.validate() catch problem { return problem.message() }
  none
}

test "every outline of up to five corners, on a grid of nine points, agrees with the model" {
  for count in 3..=5 {
    for choice in 0..9.pow(count) {
      digits = List.filled_by(count, at => choice / 9.pow(at) % 9)
      corners = digits.map(digit => Point { x: digit % 3, y: digit / 3 })
      expect complaint_of_outline(corners) == model_complaint(corners)
    }
  }
}

// Draws a small grid out across most of the drawing, without changing its area or what touches
// what. Edges that miss each other then do so by less than a millionth of a millimetre.
fn stretched(corner: Point) -> Point {
  Point {
    x: corner.x * 1_836_311_903 + corner.y * 1_134_903_170,
    y: corner.x * 1_134_903_170 + corner.y * 701_408_733,
  }
}

fn enlarged(corner: Point) -> Point {
  Point { x: corner.x * 3_333_333_333, y: corner.y * 3_333_333_333 }
}

test "an outline that grows a corner at a time agrees with the model, at any scale" (seed: u32) {
  var rng = random.new(seed), good = List.filled(2, point(0, 0))
  for _ in 0..100 {
    var corners = copy good
    corners.insert(rng.below(good.size + 1), Point { x: rng.below(7) - 3, y: rng.below(7) - 3 })
    expected = model_complaint(corners)
    expect complaint_of_outline(corners) == expected
    expect complaint_of_outline(corners.map(stretched)) == expected
    expect complaint_of_outline(corners.map(enlarged)) == expected
    if expected is none { good = corners }
  }
}

// The library takes a long outline 256 edges at a time, so this moves corners on both sides of
// that.
test "a long outline with one corner out of place agrees with the model" {
  var corners = List.filled_by(515, at => Point { x: at * 2, y: 2 + at % 2 * 2 })
  corners += [Point { x: 1028, y: 0 }, Point { x: 0, y: 0 }]
  expect complaint_of_outline(corners) is none

  moved = each(1, 255, 256, 257, 511, 512)
  (east, y) = each((0, 0), (5, 2), (-5, 2), (600, 3), (-600, 3))
  corners[moved] = Point { x: corners[moved].x + east, y }
  expect complaint_of_outline(corners) == model_complaint(corners)
}
