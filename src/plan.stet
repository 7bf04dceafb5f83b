// What the planner supplies. Everything in a plan is known by its position in its list.

import ./crane { Crane }
import ./geometry { Point }
import ./units { Height, Kilograms, Length, Seconds, Time }

pub data Plan {
  cranes: List<Crane>,
  // No part of a suspended load may pass over these. A jib or an empty hook may.
  forbidden_areas: List<Area>,
  lifts: List<Lift>,
}

// A polygon, with its corners in order, either way round.
pub data Area { corners: List<Point> }

// A request for a crane to move one load.
pub data Lift {
  crane: Size,
  load: Load,
  pickup: Place,
  landing: Place,
  // How long it takes to attach the load to the hook.
  rigging_seconds: Seconds,
  unrigging_seconds: Seconds,
  // The crane doesn't start on the lift before this time.
  not_before: Time,
}

pub data Load {
  // Kilograms, including the slings.
  weight: Kilograms,
  // How many millimetres it sticks out from the hook, however it spins.
  radius: Length,
  // How many millimetres its underside hangs below the hook.
  depth: Length,
}

// Somewhere that a load rests, with the height of the surface in millimetres.
pub data Place { point: Point, height: Height }

// Why a plan makes no sense as a whole.
pub type BadPlan = bad_reach_table(Size) | too_few_corners(Size) | unknown_crane(Size)

BadPlan is Shown {
  fn text(self) -> Text {
    match self {
      :bad_reach_table(crane) =>
        "crane {crane}'s reach table has to rise, and end between min_radius and the jib's tip"
      :too_few_corners(area) => "forbidden area {area} has fewer than three corners"
      :unknown_crane(lift) => "lift {lift} names a crane that isn't in the plan"
    }
  }
}

pub fn Plan.validate(self) fails BadPlan {
  for id, crane in @cranes {
    if not has_usable_reach(crane) { fail :bad_reach_table(id) }
  }

  for id, area in @forbidden_areas {
    if area.corners.size < 3 { fail :too_few_corners(id) }
  }

  for id, lift in @lifts {
    if lift.crane >= @cranes.size { fail :unknown_crane(id) }
  }
}

fn has_usable_reach(crane: Crane) -> Bool {
  last = crane.reach.last() else return false
  for at in 1..crane.reach.size {
    if crane.reach[at - 1].radius >= crane.reach[at].radius { return false }
  }

  crane.min_radius <= last.radius <= crane.jib
}
