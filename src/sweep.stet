// The air that a crane passes through during a leg.

import ./crane { Crane, Leg }
import ./geometry { Fan, Point }
import ./plan { Area, Clearance, Load }
import ./units { full_turn }

// What one moving part sweeps: everything within `margin` of the fan, from `bottom` up to the jib.
data Part { fan: Fan, margin: Int, bottom: Int }

pub const no_load = Load { weight: 0, radius: 0, depth: 0 }

pub fn passes_over(crane: Crane, load: Load, leg: Leg, area: Area) -> Bool {
  claim never panics
  claim if result {
    crane.mast.disc_meets(area.corners, leg.outer() + load.radius)
  }

  hook_path(crane, leg).is_near_polygon(area.corners, load.radius)
}

// Whether the crane comes too near to another one that's parked.
pub fn fouls_parked(
  crane: Crane,
  load: Load,
  leg: Leg,
  other: Crane,
  clearance: Clearance,
) -> Bool {
  claim never panics

  is_under_jib = other.height - crane.height > clearance.vertical
  for part in moving_parts(crane, load, leg) {
    if part.bottom - other.height > clearance.vertical { continue }

    margin = part.margin + clearance.horizontal
    is_near = if is_under_jib {
      part.fan.is_near_point(other.mast, margin)
    } else {
      part.fan.is_near_line(other.mast, other.parking_bearing, other.counter_jib, other.jib, margin)
    }

    if is_near { return true }
  }

  false
}

// Whether any part of the crane or its load comes within the circle, at any height.
pub fn enters_circle(crane: Crane, load: Load, leg: Leg, centre: Point, radius: Int) -> Bool {
  moving_parts(crane, load, leg).any(part => part.fan.is_near_point(centre, radius + part.margin))
}

pub fn swept_radius(crane: Crane, load: Load, leg: Leg) -> Int {
  claim result >= crane.jib and result >= crane.counter_jib
  claim result >= leg.outer() + if leg.phase.is_loaded { load.radius } else { 0 }

  var radius = 0
  for part in moving_parts(crane, load, leg) { radius = max(radius, part.fan.outer + part.margin) }
  radius
}

// The jib, the counter-jib, and the rope with whatever hangs from it.
fn moving_parts(crane: Crane, load: Load, leg: Leg) -> [Part; 3] {
  hook = hook_path(crane, leg)
  jib = Fan { ..hook, inner: 0, outer: crane.jib }
  counter_jib = Fan { ..jib, outer: crane.counter_jib, bearing: jib.bearing + full_turn / 2 }
  hanging = if leg.phase.is_loaded { load } else { no_load }
  bottom = min(leg.start.height, leg.end.height) - hanging.depth
  [
    Part { fan: jib, margin: 0, bottom: crane.height },
    Part { fan: counter_jib, margin: 0, bottom: crane.height },
    Part { fan: hook, margin: hanging.radius, bottom },
  ]
}

fn hook_path(crane: Crane, leg: Leg) -> Fan {
  Fan {
    centre: crane.mast,
    inner: leg.inner(),
    outer: leg.outer(),
    bearing: leg.start.bearing,
    turn: leg.turn,
  }
}
