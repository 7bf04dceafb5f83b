// Every route that a lift could be given, for the claim that it gets the quickest safe one.

part of route

// The choices that a route is made from.
data Choice {
  pickup: Pose,
  landing: Pose,
  radius: Length,
  fetching: Direction,
  carrying: Direction,
  returning: Direction,
}

pub spec fn has_no_safe_choice(plan: Plan, lift: Lift) -> Bool {
  opaque

  every choice: Choice { choice.safe_seconds(plan, lift) is none }
}

pub spec fn has_no_quicker_choice(plan: Plan, lift: Lift, taken: Int) -> Bool {
  opaque

  every choice: Choice {
    if choice.safe_seconds(plan, lift) is some(seconds) { taken <= seconds }
  }
}

// How long the whole lift would take, or none if the choice isn't a safe one for it.
spec fn Choice.safe_seconds(self, plan: Plan, lift: Lift) -> Int? {
  if lift.crane >= plan.cranes.size { return none }
  crane = plan.cranes[lift.crane]
  is_allowed = is_over(crane, lift, @pickup, lift.pickup)
    and crane.can_reach(@pickup)
    and is_over(crane, lift, @landing, lift.landing)
    and crane.can_reach(@landing)
    and is_slewing_radius(crane, @pickup, @landing, @radius)
    and is_safe(plan, lift, Leg.stop(:rigging, @pickup, lift.rigging_seconds))
    and is_safe(plan, lift, Leg.stop(:unrigging, @landing, lift.unrigging_seconds))
  if not is_allowed { return none }

  (parked, trolley_in) = (crane.parked(), crane.min_radius)
  fetching =
    try seconds_if_safe(plan, lift, way(crane, :fetching, parked, @pickup, trolley_in, @fetching))
  carrying =
    try seconds_if_safe(plan, lift, way(crane, :carrying, @pickup, @landing, @radius, @carrying))
  returning = try seconds_if_safe(
    plan,
    lift,
    way(crane, :returning, @landing, parked, trolley_in, @returning),
  )
  fetching + lift.rigging_seconds + carrying + lift.unrigging_seconds + returning
}

// How long the legs take, or none if one of them isn't safe.
spec fn seconds_if_safe(plan: Plan, lift: Lift, legs: [Leg]) -> Int? {
  opaque

  if are_all_safe(plan, lift, legs) { duration(legs) } else { none }
}

// The pickup's radius, the landing's, the trolley's limits, and each 250 mm from the inner limit.
spec fn is_slewing_radius(crane: Crane, pickup: Pose, landing: Pose, radius: Int) -> Bool {
  if radius == pickup.radius or radius == landing.radius { return true }
  crane.has_radius(radius)
    and ((radius - crane.min_radius) % 250 == 0 or not crane.has_radius(radius + 1))
}
