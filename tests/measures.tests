// The tests' own geometry. It shares nothing with the library's, and works another way: it measures
// cranes where they stand, and creeps along a movement in steps too short to pass through anything.

import math { pi }
import /src/crane { Crane, Leg, Pose }
import /src/plan { Area, Clearance, Load }

pub data Spot { x: F64, y: F64 }

// One steady movement of a crane, or a stop.
pub data Motion { crane: read Crane, load: Load?, start: Pose, end: Pose, turn: Int }

// A jib, a mast, or a rope and its load: what's within `radius` of a line, between two heights.
data Body { from: Spot, to: Spot, radius: F64, bottom: F64, top: F64 }

pub fn spot(x: Int, y: Int) -> Spot { Spot { x: F64(x), y: F64(y) } }

pub fn nearest(value: F64) -> Int { value.round().to_int() else panic("sites are small") }

pub fn gap(a: Spot, b: Spot) -> F64 {
  ((a.x - b.x) * (a.x - b.x) + (a.y - b.y) * (a.y - b.y)).sqrt()
}

pub fn motion_of(crane: Crane, load: Load, leg: Leg) -> Motion {
  on_hook: Load? = if leg.phase is :fetching | :returning { none } else { load }
  Motion { crane, load: on_hook, start: leg.start, end: leg.end, turn: leg.turn }
}

// A crane that stays at its parking place.
pub fn standing(crane: Crane) -> Motion {
  pose = Pose { bearing: crane.parking_bearing, radius: crane.min_radius, height: crane.height }
  Motion { crane, load: none, start: pose, end: pose, turn: 0 }
}

pub fn Motion.hook(self, fraction: F64) -> Spot {
  @along_jib(fraction, blend(@start.radius, @end.radius, fraction))
}

// Whether any load stays more than `spare` millimetres from the area.
pub fn Motion.avoids(self, area: Area, spare: F64) -> Bool {
  load = @load else return true
  corners = area.corners.map(corner => spot(corner.x, corner.y))
  not surrounds(corners, @hook(0.0)) and always_has_room(@travel(), fraction => {
    gap_to_outline(@hook(fraction), corners) - F64(load.radius) - spare
  })
}

// Whether two cranes that move at the same time keep their clearance, with `spare` more sideways.
pub fn Motion.clears(self, other: Motion, clearance: Clearance, spare: F64) -> Bool {
  always_has_room(@travel() + other.travel(), fraction => {
    var room = F64.infinity()
    others = other.bodies(fraction)
    for a in @bodies(fraction) {
      for b in others {
        vertical = max(a.bottom - b.top, b.bottom - a.top) - F64(clearance.vertical)
        room = min(room, max(vertical, gap_between(a, b) - F64(clearance.horizontal) - spare))
      }
    }

    room
  })
}

// Whether all of the crane and its load stay outside a circle, at any height.
pub fn Motion.stays_outside(self, centre: Spot, radius: F64) -> Bool {
  circle = Body { from: centre, to: centre, radius, bottom: 0.0, top: 0.0 }
  always_has_room(@travel(), fraction => {
    [_, jib, load] = @bodies(fraction)
    min(gap_between(jib, circle), gap_between(load, circle))
  })
}

// The room can't shrink by more than the distance that's moved, so each step can be that long.
fn always_has_room(travel: F64, room_at: fn(F64) -> F64) -> Bool {
  var fraction = 0.0
  loop {
    room = room_at(fraction)
    if room <= 0.0 { return false }
    if room > travel * (1.0 - fraction) { return true }
    fraction = min(fraction + max(room, 0.01) / travel, 1.0)
  }
}

// No part of the crane moves farther than this.
fn Motion.travel(self) -> F64 {
  slewed = (F64(@turn.abs()) / 1000.0).to_radians() * F64(max(@crane.jib, @crane.counter_jib))
  slewed + F64((@end.radius - @start.radius).abs() + (@end.height - @start.height).abs())
}

fn Motion.bodies(self, fraction: F64) -> [Body; 3] {
  mast = spot(@crane.mast.x, @crane.mast.y)
  tail = @along_jib(fraction, -F64(@crane.counter_jib))
  tip = @along_jib(fraction, F64(@crane.jib))
  hook = @hook(fraction)
  load = @load else Load { weight: 0, radius: 0, depth: 0 }
  underside = blend(@start.height, @end.height, fraction) - F64(load.depth)
  top = F64(@crane.height)
  [
    Body { from: mast, to: mast, radius: 0.0, bottom: -F64.infinity(), top },
    Body { from: tail, to: tip, radius: 0.0, bottom: top, top },
    Body { from: hook, to: hook, radius: F64(load.radius), bottom: underside, top },
  ]
}

fn Motion.along_jib(self, fraction: F64, distance: F64) -> Spot {
  angle = (90.0 - blend(@start.bearing, @start.bearing + @turn, fraction) / 1000.0).to_radians()
  Spot {
    x: F64(@crane.mast.x) + distance * angle.cos(),
    y: F64(@crane.mast.y) + distance * angle.sin(),
  }
}

fn blend(from: Int, to: Int, fraction: F64) -> F64 { F64(from) + F64(to - from) * fraction }

fn side(a: Spot, b: Spot, c: Spot) -> F64 { (b.x - a.x) * (c.y - a.y) - (b.y - a.y) * (c.x - a.x) }

fn gap_to_line(point: Spot, from: Spot, to: Spot) -> F64 {
  (a, b, length) = (gap(point, from), gap(point, to), gap(from, to))
  is_beside = (a * a - b * b).abs() < length * length
  if is_beside { side(from, to, point).abs() / length } else { min(a, b) }
}

fn gap_between(a: Body, b: Body) -> F64 {
  a_is_cut = side(b.from, b.to, a.from) * side(b.from, b.to, a.to) < 0.0
  b_is_cut = side(a.from, a.to, b.from) * side(a.from, a.to, b.to) < 0.0
  if a_is_cut and b_is_cut { return 0.0 }
  from_a = min(gap_to_line(a.from, b.from, b.to), gap_to_line(a.to, b.from, b.to))
  from_b = min(gap_to_line(b.from, a.from, a.to), gap_to_line(b.to, a.from, a.to))
  min(from_a, from_b) - a.radius - b.radius
}

fn gap_to_outline(point: Spot, corners: [Spot]) -> F64 {
  var nearest = F64.infinity()
  for at, corner in corners {
    nearest = min(nearest, gap_to_line(point, corner, corners[(at + 1) % corners.size]))
  }

  nearest
}

// Whether someone at the point, who watches the outline being walked, ends up having turned round.
fn surrounds(corners: [Spot], point: Spot) -> Bool {
  var turned = 0.0
  for at, a in corners {
    b = corners[(at + 1) % corners.size]
    ahead = (a.x - point.x) * (b.x - point.x) + (a.y - point.y) * (b.y - point.y)
    turned += side(point, a, b).atan2(ahead)
  }

  turned.abs() > pi
}
