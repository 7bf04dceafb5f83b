// A tower crane, and how it moves.

import ./geometry { Point }
import ./reach { ReachRow }
import ./units { Bearing, Height, Length, Seconds, Speed, Turn, full_turn }

// A crane with a level jib and a trolley. Lengths are in millimetres.
pub data Crane {
  mast: Point,
  // The height of the jib, which is as high as the hook goes.
  height: Height,
  jib: Length,
  counter_jib: Length,
  // As near to the mast as the trolley goes.
  min_radius: Length,
  // In order of rising radius. The last row is as far out as the trolley goes.
  reach: List<ReachRow>,
  // Millimetres in a second.
  hoist_speed: Speed,
  // Millimetres in a second.
  trolley_speed: Speed,
  // Thousandths of a degree in a second.
  slew_speed: Speed,
  // Where the jib points between lifts, in thousandths of a degree clockwise from north.
  parking_bearing: Bearing,
}

// Where a hook is: the jib's bearing, the trolley's distance from the mast, and the hook's height.
pub data Pose { bearing: Bearing, radius: Length, height: Height }

// The stages of a lift, in order. A load counts as suspended for as long as it's on the hook.
pub table Phase | is_loaded: Bool {
  fetching      | false
  rigging       | true
  carrying      | true
  unrigging     | true
  returning     | false
}

pub type Direction = clockwise | anticlockwise

// One steady movement, or a stop. `turn` is how far the jib slews, clockwise if positive.
pub data Leg { phase: Phase, start: Pose, end: Pose, turn: Turn, seconds: Seconds }

pub fn Crane.max_radius(self) -> Length {
  @reach.last()?.radius else panic("a valid plan has no empty reach table")
}

pub fn Crane.parked(self) -> Pose {
  Pose { bearing: @parking_bearing, radius: @min_radius, height: @height }
}

// Each leg starts where the one before it ended.
pub spec fn leads(legs: [Leg], from: Pose, to: Pose) -> Bool {
  if legs.size == 0 { return from == to }
  legs[0].start == from
    and legs[legs.size - 1].end == to
    and every at in 1..legs.size { legs[at - 1].end == legs[at].start }
}

// The leg is within the crane's travel and speeds, and its turn brings the jib to where it ends.
pub spec fn Crane.can_make(self, leg: Leg) -> Bool {
  @can_reach(leg.start) and @can_reach(leg.end) and @is_fast_enough(leg) and leg.turns_to_end()
}

pub spec fn Crane.can_reach(self, pose: Pose) -> Bool {
  pose.height <= @height and @has_radius(pose.radius)
}

pub spec fn Crane.has_radius(self, radius: Int) -> Bool {
  @reach.size > 0 and @min_radius <= radius <= @reach[@reach.size - 1].radius
}

spec fn Crane.is_fast_enough(self, leg: Leg) -> Bool {
  leg.turn.abs() <= @slew_speed * leg.seconds
    and (leg.end.radius - leg.start.radius).abs() <= @trolley_speed * leg.seconds
    and (leg.end.height - leg.start.height).abs() <= @hoist_speed * leg.seconds
}

spec fn Leg.turns_to_end(self) -> Bool {
  (@start.bearing + @turn).floor_mod(full_turn) == @end.bearing
}

// Returns a leg from each pose to the next one that differs from it.
pub fn Crane.legs_through(self, poses: [Pose], phase: Phase, direction: Direction) -> List<Leg> {
  claim if poses.size > 0 { leads(result, poses[0], poses[poses.size - 1]) }
  claim every leg in result { leg.phase == phase }
  claim if poses.all(pose => @can_reach(pose)) { result.all(leg => @can_make(leg)) }

  var legs = List<Leg>()
  for at in 1..poses.size {
    (start, end) = (poses[at - 1], poses[at])
    if start == end { continue }

    turn = match direction {
      :clockwise => (end.bearing - start.bearing).floor_mod(full_turn)
      :anticlockwise => -(start.bearing - end.bearing).floor_mod(full_turn)
    }

    slewing = turn.abs().ceil_div(@slew_speed)
    trolleying = (end.radius - start.radius).abs().ceil_div(@trolley_speed)
    hoisting = (end.height - start.height).abs().ceil_div(@hoist_speed)
    legs.push(Leg { phase, start, end, turn, seconds: max(slewing, max(trolleying, hoisting)) })
  }

  legs
}

pub fn Leg.stop(phase: Phase, pose: Pose, seconds: Seconds) -> Leg {
  Leg { phase, start: pose, end: pose, turn: 0, seconds }
}

pub fn Leg.inner(self) -> Length { min(@start.radius, @end.radius) }
pub fn Leg.outer(self) -> Length { max(@start.radius, @end.radius) }

// Whether the pose is in the air that the leg sweeps, which is what routes are checked by.
pub spec fn Leg.covers(self, pose: Pose) -> Bool {
  turned = if @turn < 0 { @start.bearing - pose.bearing } else { pose.bearing - @start.bearing }
  turned.floor_mod(full_turn) <= @turn.abs()
    and min(@start.radius, @end.radius) <= pose.radius <= max(@start.radius, @end.radius)
    and min(@start.height, @end.height) <= pose.height <= max(@start.height, @end.height)
}

pub fn Leg.pose_after(self, elapsed: Int) -> Pose {
  require 0 <= elapsed <= @seconds

  claim @inner() <= result.radius <= @outer()
  claim @covers(result)
  claim if elapsed == 0 { result == @start }
  claim if elapsed == @seconds and @turns_to_end() { result == @end }

  Pose {
    bearing: (@start.bearing + share(@turn, elapsed, @seconds)).floor_mod(full_turn),
    radius: @start.radius + share(@end.radius - @start.radius, elapsed, @seconds),
    height: @start.height + share(@end.height - @start.height, elapsed, @seconds),
  }
}

fn share(distance: Int, elapsed: Int, seconds: Seconds) -> Int {
  require 0 <= elapsed <= seconds

  claim min(distance, 0) <= result <= max(distance, 0)
  claim if elapsed == 0 { result == 0 }
  claim if elapsed == seconds { result == distance }

  distance * elapsed / seconds
}
