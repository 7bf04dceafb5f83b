// The air that a crane passes through during a leg.

import ./crane { Crane, Leg }
import ./geometry { Fan }
import ./plan { Area, Load }

pub fn passes_over(crane: Crane, load: Load, leg: Leg, area: Area) -> Bool {
  hook_path(crane, leg).is_near_polygon(area.corners, load.radius)
}

fn hook_path(crane: Crane, leg: Leg) -> Fan {
  Fan {
    centre: crane.mast,
    inner: leg.inner(),
    outer: leg.outer(),
    bearing: leg.start.bearing,
    turn: leg.turn,
  }
}
