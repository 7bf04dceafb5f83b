// What it means for a list of legs to carry out a lift. The rules about single legs, such as those
// on weight, would also hold of a route that had one missing.

import ./crane { Crane, Leg, Phase, Pose, leads }
import ./plan { Lift, Place }

// The legs lead from the parking place and back to it with no gap, and take the load from its
// pickup to its landing on the way.
pub spec fn is_journey(crane: Crane, lift: Lift, legs: [Leg]) -> Bool {
  leads(legs, crane.parked(), crane.parked())
    and legs.all(leg => crane.can_make(leg))
    and any first in 0..legs.size {
      any last in first + 1..legs.size { is_loaded_during(crane, lift, legs, first, last) }
    }
}

// The load is rigged in one leg, unrigged in another, and on the hook in just those between.
spec fn is_loaded_during(crane: Crane, lift: Lift, legs: [Leg], first: Int, last: Int) -> Bool {
  0 <= first < last < legs.size
    and stops_at(crane, lift, legs[first], lift.pickup, lift.rigging_seconds)
    and stops_at(crane, lift, legs[last], lift.landing, lift.unrigging_seconds)
    and every at, leg in legs { leg.phase == phase_at(at, first, last) }
}

spec fn phase_at(at: Int, first: Int, last: Int) -> Phase {
  if at < first { return :fetching }
  if at == first { return :rigging }
  if at < last { return :carrying }
  if at == last { :unrigging } else { :returning }
}

// The hook stands still for this long, with the load resting at the place.
spec fn stops_at(crane: Crane, lift: Lift, leg: Leg, place: Place, seconds: Int) -> Bool {
  leg.start == leg.end
    and leg.turn == 0
    and leg.seconds == seconds
    and is_over(crane, lift, leg.start, place)
}

// Whether the load rests at the place when the hook has this pose.
pub spec fn is_over(crane: Crane, lift: Lift, pose: Pose, place: Place) -> Bool {
  pose.bearing == crane.mast.bearing_to(place.point)
    and pose.radius == crane.mast.distance_to(place.point)
    and pose.height - lift.load.depth == place.height
}

// The legs take the hook from one pose to another, within one phase.
pub spec fn is_way(crane: Crane, phase: Phase, from: Pose, to: Pose, legs: [Leg]) -> Bool {
  leads(legs, from, to) and every leg in legs { leg.phase == phase and crane.can_make(leg) }
}

pub proof fn parts_make_journey(
  crane: Crane,
  lift: Lift,
  fetching: [Leg],
  rigging: Leg,
  carrying: [Leg],
  unrigging: Leg,
  returning: [Leg],
) {
  require is_way(crane, :fetching, crane.parked(), rigging.start, fetching)
  require rigging.phase is :rigging, crane.can_make(rigging)
  require stops_at(crane, lift, rigging, lift.pickup, lift.rigging_seconds)
  require is_way(crane, :carrying, rigging.end, unrigging.start, carrying)
  require unrigging.phase is :unrigging, crane.can_make(unrigging)
  require stops_at(crane, lift, unrigging, lift.landing, lift.unrigging_seconds)
  require is_way(crane, :returning, unrigging.end, crane.parked(), returning)

  spec legs = fetching + [rigging] + carrying + [unrigging] + returning

  claim is_journey(crane, lift, legs)

  prove is_loaded_during(crane, lift, legs, fetching.size, fetching.size + 1 + carrying.size)
}
