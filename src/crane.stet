// A tower crane, and how it moves.

import ./geometry { Point }
import ./reach { ReachRow }
import ./units { Bearing, Height, Length, Seconds, Speed, full_turn }

// A crane with a level jib and a trolley. Lengths are in millimetres.
pub data Crane {
  mast: Point,
  // The height of the jib, which is as high as the hook goes.
  height: Height,
  jib: Length,
  counter_jib: Length,
  // As near to the mast as the trolley goes.
  min_radius: Length,
  // In order of rising radius. The last row is as far out as the trolley goes.
  reach: List<ReachRow>,
  // Millimetres in a second.
  hoist_speed: Speed,
  // Millimetres in a second.
  trolley_speed: Speed,
  // Thousandths of a degree in a second.
  slew_speed: Speed,
  // Where the jib points between lifts, in thousandths of a degree clockwise from north.
  parking_bearing: Bearing,
}

// Where a hook is: the jib's bearing, the trolley's distance from the mast, and the hook's height.
pub data Pose { bearing: Bearing, radius: Length, height: Height }

// The stages of a lift, in order. A load counts as suspended for as long as it's on the hook.
pub table Phase | is_loaded: Bool {
  fetching      | false
  rigging       | true
  carrying      | true
  unrigging     | true
  returning     | false
}

pub type Direction = clockwise | anticlockwise

// One steady movement, or a stop. `turn` is how far the jib slews, clockwise if positive.
pub data Leg { phase: Phase, start: Pose, end: Pose, turn: Int, seconds: Seconds }

pub fn Crane.max_radius(self) -> Length {
  @reach.last()?.radius else panic("a valid plan has no empty reach table")
}

pub fn Crane.parked(self) -> Pose {
  Pose { bearing: @parking_bearing, radius: @min_radius, height: @height }
}

// Returns a leg from each pose to the next one that differs from it.
pub fn Crane.legs_through(self, poses: [Pose], phase: Phase, direction: Direction) -> List<Leg> {
  var legs = List<Leg>()
  for at in 1..poses.size {
    (start, end) = (poses[at - 1], poses[at])
    if start == end { continue }

    turn = match direction {
      :clockwise => (end.bearing - start.bearing).floor_mod(full_turn)
      :anticlockwise => -(start.bearing - end.bearing).floor_mod(full_turn)
    }

    slewing = turn.abs().ceil_div(@slew_speed)
    trolleying = (end.radius - start.radius).abs().ceil_div(@trolley_speed)
    hoisting = (end.height - start.height).abs().ceil_div(@hoist_speed)
    legs.push(Leg { phase, start, end, turn, seconds: max(slewing, max(trolleying, hoisting)) })
  }

  legs
}

pub fn Leg.stop(phase: Phase, pose: Pose, seconds: Seconds) -> Leg {
  Leg { phase, start: pose, end: pose, turn: 0, seconds }
}

pub fn Leg.inner(self) -> Length { min(@start.radius, @end.radius) }
pub fn Leg.outer(self) -> Length { max(@start.radius, @end.radius) }

pub fn Leg.pose_after(self, elapsed: Int) -> Pose {
  require 0 <= elapsed <= @seconds

  claim @inner() <= result.radius <= @outer()

  Pose {
    bearing: (@start.bearing + share(@turn, elapsed, @seconds)).floor_mod(full_turn),
    radius: @start.radius + share(@end.radius - @start.radius, elapsed, @seconds),
    height: @start.height + share(@end.height - @start.height, elapsed, @seconds),
  }
}

fn share(distance: Int, elapsed: Int, seconds: Seconds) -> Int {
  require 0 <= elapsed <= seconds

  claim min(distance, 0) <= result <= max(distance, 0)

  distance * elapsed / seconds
}
