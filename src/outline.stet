// Whether an outline crosses or touches itself, so that nobody can tell which ground it means.

import ./edge { Bounds, Edge, are_in_line, share_a_point, share_more_than_a_corner }
import ./geometry { Point }

// Edge n runs from corner n to the next, and the last edge returns to corner 0.
pub data EdgePair { first: Size, second: Size }

pub spec fn is_tangled(corners: [Point]) -> Bool {
  not lies_on_one_line(corners) and any first in 0..corners.size {
    any second in 0..corners.size { offends(corners, first, second) }
  }
}

spec fn lies_on_one_line(corners: [Point]) -> Bool {
  every a in corners {
    every b in corners {
      every c in corners { are_in_line(a, b, c) }
    }
  }
}

// Edges of no length are skipped. Of the rest, neighbours may share only the corner between them,
// and others may share no point at all.
spec fn offends(corners: [Point], first: Int, second: Int) -> Bool {
  if not 0 <= first < second < corners.size { return false }
  a = Edge { start: corners[first], end: corners[first + 1] }
  b = Edge { start: corners[second], end: corners.get(second + 1) else corners[0] }
  if a.start == a.end or b.start == b.end { return false }

  b_follows_a = every at in first + 1..second { corners[at] == b.start }
  a_follows_b = every at, corner in corners { first <= at <= second or corner == a.start }
  if b_follows_a { return share_more_than_a_corner(a, b) }
  if a_follows_b { return share_more_than_a_corner(b, a) }
  share_a_point(a, b)
}

// Of the pairs that offend, it has the lowest first edge, and then the lowest second.
pub spec fn is_first_offence(corners: [Point], pair: EdgePair) -> Bool {
  offends(corners, pair.first, pair.second)
    and every second in 0..pair.second { not offends(corners, pair.first, second) }
    and none_offend_before(corners, pair.first)
}

spec fn none_offend_before(corners: [Point], until: Int) -> Bool {
  every first in 0..until {
    every second in 0..corners.size { not offends(corners, first, second) }
  }
}

const batch_size = 256

pub fn first_tangle(corners: [Point]) -> EdgePair? {
  claim never panics
  claim (result is not none) == is_tangled(corners)
  claim if result is some(pair) { is_first_offence(corners, pair) }

  if is_straight(corners) { return none }
  var from = 0
  while from < corners.size {
    until = min(from + batch_size, corners.size)
    nearby = edges_near(corners, from, until)
    for first in from..until {
      invariant none_offend_before(corners, first)

      for second in nearby {
        if first < second and clash(corners, first, second) { return EdgePair { first, second } }
      }
    }

    from = until
  }

  none
}

// Returns the edges from `from` on that come near a batch of edges. In a long outline few do, which
// saves comparing every pair.
fn edges_near(corners: [Point], from: Size, until: Size) -> List<Size> {
  require from < until <= corners.size

  claim every at, second in result {
    second < corners.size and every earlier in 0..at { result[earlier] < second }
  }

  claim every first in from..until {
    every second in 0..corners.size {
      if offends(corners, first, second) { result.has(second) }
    }
  }

  bounds = bounds_of(corners, from, until)
  var nearby = List<Size>()
  for second in from..corners.size {
    invariant every first in from..until {
      every done in 0..second {
        if offends(corners, first, done) { nearby.has(done) }
      }
    }

    prove every first in from..until {
      if offends(corners, first, second) { edge_of(corners, first).meets(edge_of(corners, second)) }
    }

    if bounds.overlap(edge_of(corners, second).bounds()) { nearby.push(second) }
  }

  nearby
}

fn bounds_of(corners: [Point], from: Size, until: Size) -> Bounds {
  require from < until <= corners.size

  claim every number in from..until {
    result.hold(edge_of(corners, number).start) and result.hold(edge_of(corners, number).end)
  }

  var bounds = edge_of(corners, from).bounds()
  for number in from + 1..until { bounds = bounds.including(edge_of(corners, number).end) }
  bounds
}

fn is_straight(corners: [Point]) -> Bool {
  claim result == lies_on_one_line(corners)

  start = corners.first() else return true
  end = corners.first_where(corner => corner != start) else return true
  corners.all(corner => Edge { start, end }.is_in_line_with(corner))
}

fn clash(corners: [Point], first: Size, second: Size) -> Bool {
  require first < second < corners.size

  claim result == offends(corners, first, second)

  (a, b) = (edge_of(corners, first), edge_of(corners, second))
  if not (a.has_length() and b.has_length() and a.meets(b)) { return false }
  if are_all(corners[first + 1..second], b.start) { return a.is_retraced_by(b) }
  if are_all(corners[second + 1..], a.start) and are_all(corners[..first], a.start) {
    return b.is_retraced_by(a)
  }

  true
}

fn are_all(corners: [Point], point: Point) -> Bool { corners.all(corner => corner == point) }

fn edge_of(corners: [Point], number: Size) -> Edge {
  Edge {
    start: corners[number],
    end: corners[if number + 1 < corners.size { number + 1 } else { 0 }],
  }
}
