fn point_mm(x: Coordinate, y: Coordinate) -> Point { Point { x, y } }

fn square(x: Int, y: Int, half: Int) -> List<Point> {
  [
    point_mm(x - half, y - half),
    point_mm(x + half, y - half),
    point_mm(x + half, y + half),
    point_mm(x - half, y + half),
  ]
}

fn arc(bearing: Int, turn: Int) -> Fan {
  Fan { centre: point_mm(0, 0), inner: 10_000, outer: 10_000, bearing, turn }
}

test "bearings run clockwise from north" {
  expect point_mm(5, 5).bearing_to(point_mm(5, 9)) == 0
  expect point_mm(5, 5).bearing_to(point_mm(9, 5)) == 90_000
  expect point_mm(5, 5).bearing_to(point_mm(1, 9)) == 315_000
  expect point_mm(5, 5).distance_to(point_mm(8, 9)) == 5
}

test "an arc covers only the way that it turns, even through north" {
  north = square(0, 10_000, 100)
  expect arc(270_000, 180_000).is_near_polygon(north, 0)
  expect arc(90_000, -180_000).is_near_polygon(north, 0)
  expect not arc(270_000, -180_000).is_near_polygon(north, 0)
}

test "a sliver is hit, though its corners are far away" {
  sliver = [point_mm(0, 0), point_mm(10_000_000_000, 0), point_mm(10_000_000_000, 1)]
  expect arc(10_000, 160_000).is_near_polygon(sliver, 0)
}

test "a fan is near a polygon if either lies wholly inside the other" {
  expect arc(0, 90_000).is_near_polygon(square(0, 0, 50_000), 0)
  expect arc(0, 90_000).is_near_polygon(square(0, 0, 50_000).reversed(), 0)
  expect Fan { ..arc(0, 90_000), inner: 0 }.is_near_polygon(square(4000, 4000, 10), 0)
  expect not arc(0, 90_000).is_near_polygon(square(4000, 4000, 10), 0)
}

test "the yard of a concave area isn't part of it" {
  corners = [(-12, 12), (-12, -12), (12, -12), (12, 12), (11, 12), (11, -11), (-11, -11), (-11, 12)]
  building = corners.map(((x, y)) => point_mm(x * 1000, y * 1000))
  expect not arc(0, 359_999).is_near_polygon(building, 998)
  expect arc(0, 359_999).is_near_polygon(building, 1000)
}

test "an outline covers what it goes round twice, but not what it goes round and back" {
  (outer, inner) = (square(0, 0, 50_000), square(0, 0, 20_000))
  lap = outer + [outer[0]]
  second_lap = inner + [inner[0]]
  expect arc(0, 90_000).is_near_polygon(lap + second_lap, 0)
  expect arc(0, 90_000).is_near_polygon((lap + second_lap).reversed(), 0)
  expect not arc(0, 90_000).is_near_polygon(lap + second_lap.reversed(), 0)
}

test "a figure of eight covers both of its loops" {
  eight = [
    point_mm(-20_000, 20_000),
    point_mm(20_000, 20_000),
    point_mm(-20_000, -20_000),
    point_mm(20_000, -20_000),
  ]
  expect arc(each(0, 180_000), 0).is_near_polygon(eight, 0)
  expect not arc(each(90_000, 270_000), 0).is_near_polygon(eight, 0)
}

test "a corner that's exactly east or west of the hook isn't miscounted" {
  (east, north) = (each(-5000, 0, 5000), each(-1000, 0, 1000))
  (x, y) = (east, 10_000 + north)
  diamond = [
    point_mm(x - 1000, y),
    point_mm(x, y - 1000),
    point_mm(x + 1000, y),
    point_mm(x, y + 1000),
  ]
  expect arc(0, 0).is_near_polygon(diamond, 0) == (east == 0)
  expect arc(0, 0).is_near_polygon(diamond.reversed(), 0) == (east == 0)
}

test "touching the margin counts as near" {
  expect arc(45_000, 90_000).is_near_polygon(square(13_000, 0, 1000), 2000)
  expect not arc(45_000, 90_000).is_near_polygon(square(13_000, 0, 1000), 1998)
  expect arc(0, 90_000).is_near_point(point_mm(10_000, -500), 500)
  expect not arc(0, 90_000).is_near_point(point_mm(10_000, -500), 498)
}

test "two stretches of one line are as far apart as their ends" {
  jib = Fan { ..arc(45_000, 0), inner: 0 }
  expect not jib.is_near_line(point_mm(20_000, 20_000), 45_000, 8000, 30_000, 10_200)
  expect jib.is_near_line(point_mm(20_000, 20_000), 45_000, 8000, 30_000, 10_300)
}

type Metres = Int where -20 <= it <= 20
type Degrees = Int where -360 <= it <= 360

test "the distance to a segment agrees with sampling the fan" (
  radii: (Metres, Metres),
  bearing: Degrees,
  turn: Degrees,
  ends: [Metres; 4],
) {
  inner = min(radii.0.abs(), radii.1.abs())
  outer = max(radii.0.abs(), radii.1.abs())
  fan = Fan { centre: point_mm(0, 0), inner, outer, bearing: bearing * 1000, turn: turn * 1000 }
  segment = Segment {
    start: Offset { x: F64(ends[0]), y: F64(ends[1]) },
    end: Offset { x: F64(ends[2]), y: F64(ends[3]) },
  }

  var sampled = F64.infinity()
  for degrees in min(bearing, bearing + turn)..=max(bearing, bearing + turn) {
    unit = Offset { x: F64(degrees).to_radians().sin(), y: F64(degrees).to_radians().cos() }
    for quarters in inner * 4..=outer * 4 {
      sampled = min(sampled, segment.distance_to(unit.times(F64(quarters) / 4.0)))
    }
  }

  // No point of the fan is more than 0.22 from a sample.
  expect sampled - 0.22 <= fan.distance_to_segment(segment) <= sampled + 1e-6
}
