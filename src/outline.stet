// Whether an outline crosses or touches itself, so that nobody can tell which ground it means.

import ./edge { Edge, are_in_line, share_a_point, share_more_than_a_corner }
import ./geometry { Point }

pub spec fn is_tangled(corners: [Point]) -> Bool {
  not lies_on_one_line(corners) and any first in 0..corners.size {
    any second in 0..corners.size { offends(corners, first, second) }
  }
}

spec fn lies_on_one_line(corners: [Point]) -> Bool {
  every a in corners { every b in corners { every c in corners { are_in_line(a, b, c) } } }
}

// Edges of no length are skipped. Of the rest, neighbours may share only the corner between them,
// and others may share no point at all.
spec fn offends(corners: [Point], first: Int, second: Int) -> Bool {
  if not 0 <= first < second < corners.size { return false }
  a = Edge { start: corners[first], end: corners[first + 1] }
  b = Edge { start: corners[second], end: corners.get(second + 1) else corners[0] }
  if a.start == a.end or b.start == b.end { return false }

  b_follows_a = every at in first + 1..second { corners[at] == b.start }
  a_follows_b = every at, corner in corners { first <= at <= second or corner == a.start }
  if b_follows_a { return share_more_than_a_corner(a, b) }
  if a_follows_b { return share_more_than_a_corner(b, a) }
  share_a_point(a, b)
}
