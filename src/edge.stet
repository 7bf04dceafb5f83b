// Whether two edges of an outline touch. Unlike the geometry of a moving crane, this is exact.

import ./geometry { Point }

pub data Edge { start: Point, end: Point }

// The fractions `first / whole` of the way along one edge, and `second / whole` along another.
spec data Fractions { first: Int, second: Int, whole: Int }

pub spec fn share_a_point(a: Edge, b: Edge) -> Bool {
  any at: Fractions { coincide(a, b, at) }
}

// Whether they share a point other than the end of `a`.
pub spec fn share_more_than_a_corner(a: Edge, b: Edge) -> Bool {
  any at: Fractions { coincide(a, b, at) and at.first < at.whole }
}

spec fn coincide(a: Edge, b: Edge, at: Fractions) -> Bool {
  Fractions { first, second, whole } = at
  whole > 0
    and 0 <= first <= whole
    and 0 <= second <= whole
    and blend(a.start.x, a.end.x, first, whole) == blend(b.start.x, b.end.x, second, whole)
    and blend(a.start.y, a.end.y, first, whole) == blend(b.start.y, b.end.y, second, whole)
}

// What lies `part / whole` of the way from one number to another, times `whole` to keep it exact.
spec fn blend(from: Int, to: Int, part: Int, whole: Int) -> Int {
  claim if 0 <= part <= whole { min(from, to) * whole <= result <= max(from, to) * whole }

  from * (whole - part) + to * part
}

pub spec fn are_in_line(a: Point, b: Point, c: Point) -> Bool {
  (b.x - a.x) * (c.y - a.y) == (b.y - a.y) * (c.x - a.x)
}

pub fn Edge.has_length(self) -> Bool { @start != @end }

pub fn Edge.meets(self, other: Edge) -> Bool {
  claim result == share_a_point(self, other) by { sides_decide(self, other) }

  @passes_sides_test(other)
}

// The bounds tell apart two edges that lie along one line, and are the cheapest thing to compare.
fn Edge.passes_sides_test(self, other: Edge) -> Bool {
  @bounds().overlap(other.bounds()) and @reaches_line_of(other) and other.reaches_line_of(self)
}

// Whether the next edge runs back along this one.
pub fn Edge.is_retraced_by(self, next: Edge) -> Bool {
  proved require @end == next.start, @has_length(), next.has_length()

  claim result == share_more_than_a_corner(self, next) by { headings_decide(self, next) }

  @is_opposite_to(next)
}

fn Edge.is_opposite_to(self, next: Edge) -> Bool {
  @is_in_line_with(next.end)
    and (@start.x - @end.x).sign() == (next.end.x - @end.x).sign()
    and (@start.y - @end.y).sign() == (next.end.y - @end.y).sign()
}

pub fn Edge.is_in_line_with(self, point: Point) -> Bool { @leftness(point) == 0 }

// Positive for a point to the left of the edge's line, and negative for one to the right.
fn Edge.leftness(self, point: Point) -> i128 {
  i128(@end.x - @start.x) * (point.y - @start.y) - i128(@end.y - @start.y) * (point.x - @start.x)
}

fn Edge.reaches_line_of(self, other: Edge) -> Bool {
  (before, after) = (other.leftness(@start), other.leftness(@end))
  min(before, after) <= 0 <= max(before, after)
}

pub data Bounds { west: Int, south: Int, east: Int, north: Int }

pub fn Edge.bounds(self) -> Bounds {
  Bounds { west: @start.x, south: @start.y, east: @start.x, north: @start.y }.including(@end)
}

pub fn Bounds.including(self, point: Point) -> Bounds {
  Bounds {
    west: min(@west, point.x),
    south: min(@south, point.y),
    east: max(@east, point.x),
    north: max(@north, point.y),
  }
}

pub fn Bounds.overlap(self, other: Bounds) -> Bool {
  @west <= other.east and other.west <= @east and @south <= other.north and other.south <= @north
}

pub spec fn Bounds.hold(self, point: Point) -> Bool {
  @west <= point.x <= @east and @south <= point.y <= @north
}

// The rest of this file shows that those tests agree with the definitions at the top.

spec fn Edge.has(self, point: Point) -> Bool { @is_in_line_with(point) and @bounds().hold(point) }

// How far a point is from the edge's start, going only east or west, and north or south.
spec fn Edge.steps_to(self, point: Point) -> Int {
  spec whole = (@end.x - @start.x).abs() + (@end.y - @start.y).abs()
  claim if @has(point) { blend(@start.x, @end.x, result, whole) == point.x * whole }
  claim if @has(point) { blend(@start.y, @end.y, result, whole) == point.y * whole }

  (point.x - @start.x).abs() + (point.y - @start.y).abs()
}

proof fn shared_point_is_found(a: Edge, b: Edge, at: Fractions) {
  require coincide(a, b, at)

  claim a.passes_sides_test(b)

  // The shared point is on a's line, so b's ends can't both be on one side of that.
  prove blend(a.leftness(b.start), a.leftness(b.end), at.second, at.whole) == 0

  // A blend of two numbers with the same sign couldn't be zero.
  zero_is_between(a.leftness(b.start), a.leftness(b.end), at.second, at.whole)

  // The point is on b's line too.
  prove blend(b.leftness(a.start), b.leftness(a.end), at.first, at.whole) == 0
  zero_is_between(b.leftness(a.start), b.leftness(a.end), at.first, at.whole)  // Nor can a's.
}

proof fn zero_is_between(from: Int, to: Int, part: Int, whole: Int) {
  require whole > 0, 0 <= part <= whole, blend(from, to, part, whole) == 0

  claim min(from, to) <= 0 <= max(from, to)
}

proof fn sides_decide(a: Edge, b: Edge) {
  claim a.passes_sides_test(b) == share_a_point(a, b)

  prove every at: Fractions {
    if coincide(a, b, at) { a.passes_sides_test(b) }
  } by {
    shared_point_is_found(a, b, at)
  }

  if not a.passes_sides_test(b) { return }

  (before, after) = (a.leftness(b.start), a.leftness(b.end))
  if before > after {
    prove coincide(a, b, Fractions {
      first: -b.leftness(a.start),
      second: before,
      whole: before - after,
    })
  } else if before < after {
    prove coincide(a, b, Fractions {
      first: b.leftness(a.start),
      second: -before,
      whole: after - before,
    })
  } else {
    parallel_edges_meet_at_an_end(a, b)
  }
}

proof fn parallel_edges_meet_at_an_end(a: Edge, b: Edge) {
  require a.passes_sides_test(b), a.leftness(b.start) == a.leftness(b.end)

  claim share_a_point(a, b)

  prove a.has(b.start) or a.has(b.end) or b.has(a.start)

  whole = a.steps_to(a.end)
  if a.start == b.start {
    prove coincide(a, b, Fractions { first: 0, second: 0, whole: 1 })
  } else if b.has(a.start) {
    prove coincide(a, b, Fractions {
      first: 0,
      second: b.steps_to(a.start),
      whole: b.steps_to(b.end),
    })
  } else if a.has(b.start) {
    prove coincide(a, b, Fractions { first: a.steps_to(b.start), second: 0, whole })
  } else {
    prove coincide(a, b, Fractions { first: a.steps_to(b.end), second: whole, whole })
  }
}

proof fn headings_decide(a: Edge, b: Edge) {
  require a.end == b.start, a.has_length(), b.has_length()

  claim a.is_opposite_to(b) == share_more_than_a_corner(a, b)

  prove every at: Fractions {
    if coincide(a, b, at) and at.first < at.whole { a.is_opposite_to(b) }
  } by {
    overlap_is_found(a, b, at)
  }

  steps = a.steps_to(a.end)
  prove if a.is_opposite_to(b) {
    coincide(a, b, Fractions { first: steps, second: steps, whole: steps + b.steps_to(b.end) })
  }
}

proof fn overlap_is_found(a: Edge, b: Edge, at: Fractions) {
  require a.end == b.start, a.has_length(), coincide(a, b, at), at.first < at.whole

  claim a.is_opposite_to(b)

  prove (a.start.x - a.end.x) * (at.whole - at.first) == (b.end.x - a.end.x) * at.second
  prove (a.start.y - a.end.y) * (at.whole - at.first) == (b.end.y - a.end.y) * at.second
  prove at.second > 0
}
