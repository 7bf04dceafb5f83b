// Whether two edges of an outline touch. Unlike the geometry of a moving crane, this is exact.

import ./geometry { Point }

pub data Edge { start: Point, end: Point }

// The fractions `first / whole` of the way along one edge, and `second / whole` along another.
spec data Fractions { first: Int, second: Int, whole: Int }

pub spec fn share_a_point(a: Edge, b: Edge) -> Bool { any at: Fractions { coincide(a, b, at) } }

// Whether they share a point other than the end of `a`.
pub spec fn share_more_than_a_corner(a: Edge, b: Edge) -> Bool {
  any at: Fractions { coincide(a, b, at) and at.first < at.whole }
}

spec fn coincide(a: Edge, b: Edge, at: Fractions) -> Bool {
  Fractions { first, second, whole } = at
  whole > 0 and 0 <= first <= whole and 0 <= second <= whole
    and blend(a.start.x, a.end.x, first, whole) == blend(b.start.x, b.end.x, second, whole)
    and blend(a.start.y, a.end.y, first, whole) == blend(b.start.y, b.end.y, second, whole)
}

// What lies `part / whole` of the way from one number to another, times `whole` to keep it exact.
spec fn blend(from: Int, to: Int, part: Int, whole: Int) -> Int {
  from * (whole - part) + to * part
}

pub spec fn are_in_line(a: Point, b: Point, c: Point) -> Bool {
  (b.x - a.x) * (c.y - a.y) == (b.y - a.y) * (c.x - a.x)
}
