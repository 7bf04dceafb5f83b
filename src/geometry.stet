// Measures how near the air that a crane sweeps comes to other things, as seen from above.
// Distances are worked out and not sampled, so nothing is thin enough to slip between two steps.

import ./units { Bearing, Coordinate, full_turn }

// A point on the site drawing, in millimetres. x runs east, and y runs north.
pub data Point { x: Coordinate, y: Coordinate }

// What's covered by the stretch of a ray from `inner` to `outer`, as the ray turns from `bearing`
// by `turn`, which is clockwise if positive. It may be as thin as an arc, a line or a point.
pub data Fan { centre: Point, inner: Int, outer: Int, bearing: Int, turn: Int }

// Millimetres east and north of a fan's centre.
data Offset { x: F64, y: F64 }

data Segment { start: Offset, end: Offset }

// Every margin is widened by a millimetre, so that rounding errs on the side of caution.
const tolerance = 1.0

pub fn Point.distance_to(self, other: Point) -> Int { rounded(@offset_to(other).length()) }

pub fn Point.bearing_to(self, other: Point) -> Bearing {
  rounded(@offset_to(other).bearing()).floor_mod(full_turn)
}

// Returns the x and y that lie this far from the point, along the bearing.
pub fn Point.moved(self, bearing: Bearing, distance: Int) -> (Int, Int) {
  offset = polar(bearing, distance)
  (@x + rounded(offset.x), @y + rounded(offset.y))
}

// Whether a disc round the point touches the polygon's outline, or lies inside it.
pub fn Point.disc_meets(self, corners: [Point], radius: Int) -> Bool {
  claim never panics
  claim result
    == (@is_enclosed(origin, corners)
      or any at in 0..corners.size { @edge_of(corners, at).meets_disc(radius) })

  for at in 0..corners.size {
    if @edge_of(corners, at).meets_disc(radius) { return true }
  }

  @is_enclosed(origin, corners)
}

// The radii are compared as floats. Every u32 fits an F64 exactly, and not every Int does.
pub proof fn wider_disc_meets(centre: Point, corners: List<Point>, radius: u32, wider: u32) {
  require radius <= wider

  claim if centre.disc_meets(corners, radius) { centre.disc_meets(corners, wider) }

  prove F64(Int(radius)) + tolerance <= F64(Int(wider)) + tolerance
}

// Whether the polygon goes round the place that's at this offset from the point.
fn Point.is_enclosed(self, offset: Offset, corners: [Point]) -> Bool {
  claim never panics

  var winding = 0
  for at in 0..corners.size { winding += @edge_of(corners, at).winding_around(offset) }
  winding != 0
}

pub fn Fan.is_near_point(self, point: Point, margin: Int) -> Bool {
  is_within(@distance_to(@centre.offset_to(point)), margin)
}

// The line runs along `bearing`, from `behind` its pivot to `ahead` of it.
pub fn Fan.is_near_line(
  self,
  pivot: Point,
  bearing: Bearing,
  behind: Int,
  ahead: Int,
  margin: Int,
) -> Bool {
  middle = @centre.offset_to(pivot)
  line = Segment {
    start: middle.plus(polar(bearing, -behind)),
    end: middle.plus(polar(bearing, ahead)),
  }

  line.meets_disc(@outer + margin) and @is_near_segment(line, margin)
}

pub fn Fan.is_near_polygon(self, corners: [Point], margin: Int) -> Bool {
  // This is what makes it safe to set far areas aside.
  claim if result { @centre.disc_meets(corners, @outer + margin) }

  var is_disc_cut = false
  for at in 0..corners.size {
    edge = @centre.edge_of(corners, at)
    if not edge.meets_disc(@outer + margin) { continue }
    if @is_near_segment(edge, margin) { return true }
    is_disc_cut = true
  }

  // A fan that's clear of every edge is wholly inside or outside, so any one of its points tells.
  // If its whole disc is clear, so does the centre, and no rounding can set the two at odds.
  @centre.is_enclosed(if is_disc_cut { polar(@bearing, @inner) } else { origin }, corners)
}

// The exact distance is slow to work out. So callers first rule out a segment that misses the fan's
// disc, and this rules out one that's wholly within its inner radius.
fn Fan.is_near_segment(self, segment: Segment, margin: Int) -> Bool {
  is_within(F64(@inner) - max(segment.start.length(), segment.end.length()), margin)
    and is_within(@distance_to_segment(segment), margin)
}

fn Segment.meets_disc(self, radius: Int) -> Bool { is_within(@distance_to(origin), radius) }

fn is_within(distance: F64, margin: Int) -> Bool { distance <= F64(margin) + tolerance }

fn Fan.distance_to(self, point: Offset) -> F64 {
  first_bearing = @bearing + min(@turn, 0)
  if (point.bearing() - F64(first_bearing)).floor_mod(F64(full_turn)) <= F64(@turn.abs()) {
    radius = point.length()
    return max(max(F64(@inner) - radius, radius - F64(@outer)), 0.0)
  }

  min(@side(0).distance_to(point), @side(@turn).distance_to(point))
}

// Unless the segment is nearest to a straight side, its nearest point is one of its ends, the point
// that's nearest to the centre, or one where it crosses the circle of an arc.
fn Fan.distance_to_segment(self, segment: Segment) -> F64 {
  var nearest =
    min(@side(0).distance_to_segment(segment), @side(@turn).distance_to_segment(segment))
  (inner_entry, inner_exit) = segment.circle_crossings(F64(@inner))
  (outer_entry, outer_exit) = segment.circle_crossings(F64(@outer))
  foot = segment.fraction_at(origin)
  for fraction in [0.0, 1.0, foot, inner_entry, inner_exit, outer_entry, outer_exit] {
    if 0.0 <= fraction <= 1.0 { nearest = min(nearest, @distance_to(segment.at(fraction))) }
  }

  nearest
}

fn Fan.side(self, turned: Int) -> Segment {
  unit = polar(@bearing + turned, 1)
  Segment { start: unit.times(F64(@inner)), end: unit.times(F64(@outer)) }
}

fn Segment.direction(self) -> Offset { @end.minus(@start) }

fn Segment.at(self, fraction: F64) -> Offset { @start.plus(@direction().times(fraction)) }

// How far along the segment's line its nearest point to `point` is: 0 at the start, 1 at the end.
fn Segment.fraction_at(self, point: Offset) -> F64 {
  direction = @direction()
  length_squared = direction.dot(direction)
  if length_squared == 0.0 { 0.0 } else { point.minus(@start).dot(direction) / length_squared }
}

// The fractions at which the segment's line enters and leaves a circle about the origin. If it
// misses, both are where it comes nearest.
fn Segment.circle_crossings(self, radius: F64) -> (F64, F64) {
  foot = @fraction_at(origin)
  miss = @at(foot).length()
  length = @direction().length()
  if miss >= radius or length == 0.0 { return (foot, foot) }
  half_chord = (radius * radius - miss * miss).sqrt() / length
  (foot - half_chord, foot + half_chord)
}

fn Segment.distance_to(self, point: Offset) -> F64 {
  @at(@fraction_at(point).clamp(0.0, 1.0)).minus(point).length()
}

fn Segment.distance_to_segment(self, other: Segment) -> F64 {
  between_ends = min(
    min(@distance_to(other.start), @distance_to(other.end)),
    min(other.distance_to(@start), other.distance_to(@end)),
  )

  // Where `other` crosses this line is measured and not taken to be a hit, since rounding decides
  // the signs when the two lie along one line.
  before = @leftness(other.start)
  after = @leftness(other.end)
  if before * after >= 0.0 { return between_ends }
  min(between_ends, @distance_to(other.at(before / (before - after))))
}

// Positive for a point to the left of the segment's line, and negative for one to the right.
fn Segment.leftness(self, point: Offset) -> F64 { @direction().cross(point.minus(@start)) }

// What this edge adds to the number of times that its polygon winds around the point.
fn Segment.winding_around(self, point: Offset) -> Int {
  if @start.y <= point.y < @end.y and @leftness(point) > 0.0 { return 1 }
  if @end.y <= point.y < @start.y and @leftness(point) < 0.0 { -1 } else { 0 }
}

const origin = Offset { x: 0.0, y: 0.0 }

fn Point.offset_to(self, other: Point) -> Offset {
  Offset { x: F64(other.x - @x), y: F64(other.y - @y) }
}

fn Point.edge_of(self, corners: [Point], at: Size) -> Segment {
  next = if at + 1 < corners.size { at + 1 } else { 0 }
  Segment { start: @offset_to(corners[at]), end: @offset_to(corners[next]) }
}

fn polar(bearing: Int, radius: Int) -> Offset {
  angle = (F64(bearing) / 1000.0).to_radians()
  Offset { x: angle.sin(), y: angle.cos() }.times(F64(radius))
}

fn Offset.plus(self, other: Offset) -> Offset { Offset { x: @x + other.x, y: @y + other.y } }
fn Offset.minus(self, other: Offset) -> Offset { Offset { x: @x - other.x, y: @y - other.y } }
fn Offset.times(self, factor: F64) -> Offset { Offset { x: @x * factor, y: @y * factor } }
fn Offset.dot(self, other: Offset) -> F64 { @x * other.x + @y * other.y }
fn Offset.cross(self, other: Offset) -> F64 { @x * other.y - @y * other.x }
fn Offset.length(self) -> F64 { @dot(self).sqrt() }
fn Offset.bearing(self) -> F64 { @x.atan2(@y).to_degrees() * 1000.0 }

fn rounded(value: F64) -> Int {
  value.round().to_int() else panic("the units' ranges keep it small")
}
