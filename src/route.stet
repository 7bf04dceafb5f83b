// A lift's route, from the crane's parking place and back to it, and the search for the quickest
// safe one.

part route_choices

import ./airspace { Sector }
import ./crane { Crane, Direction, Leg, Phase, Pose }
import ./hazards { Hazards, are_all_safe, is_safe }
import ./journey { is_journey, is_over, is_way, parts_make_journey }
import ./plan { Lift, Place, Plan }
import ./units { Length }

// A leg, and the sectors that any part of the crane or its load is in at some time during it.
pub data Stage { leg: Leg, sectors: List<Sector> }

// A refused lift has no stages.
pub data Route { stages: List<Stage>, refusal: Refusal? }

// Why a lift won't be made.
pub type Refusal =
  // The pickup or the landing is nearer to the mast, or farther from it, than the trolley goes.
  | out_of_reach
  // The hook would have to be above the jib.
  | too_high
  // The reach table doesn't allow the load at this radius.
  | too_heavy(Length)
  // The load would pass over this forbidden area.
  | forbidden_area(Size)
  // This crane's mast or parked jib is in the way.
  | obstructed(Size)
  // It has no fault of its own, but it follows this lift, which was refused.
  | follows_refused(Size)

pub spec fn Route.seconds(self) -> Int { @seconds_before(@stages.size) }

pub spec fn Route.seconds_before(self, stage: Int) -> Int {
  @stages[..stage.clamp(0, @stages.size)].sum(earlier => earlier.leg.seconds)
}

// The first stage that belongs to a later phase.
pub spec fn Route.stage_after(self, phase: Phase) -> Int {
  opaque

  claim 0 <= result <= @stages.size
  claim every at in 0..result { Int(@stages[at].leg.phase) <= Int(phase) }
  claim result == @stages.size or Int(@stages[result].leg.phase) > Int(phase)

  @stages.find_where(stage => Int(stage.leg.phase) > Int(phase)) else @stages.size
}

// How many seconds of work it takes to get to the end of the phase.
pub spec fn Route.seconds_through(self, phase: Phase) -> Int {
  @seconds_before(@stage_after(phase))
}

pub spec fn Route.legs(self) -> [Leg] { @stages.map(stage => stage.leg) }

// The sectors that are still needed when the stage begins.
pub fn Route.sectors_from(self, first: Size) -> List<Sector> {
  claim every at in first..@stages.size {
    every sector in @stages[at].sectors { result.has(sector) }
  }

  claim every sector in result {
    any at in first..@stages.size { @stages[at].sectors.has(sector) }
  }

  var needed = List<Sector>()
  for at in first..@stages.size {
    for sector in @stages[at].sectors { needed.push_unique(sector) }
  }

  needed
}

// How many millimetres apart the radii are at which a load is tried, to get it round an obstacle.
const detour_spacing = 250

pub spec fn duration(legs: [Leg]) -> Int { legs.sum(leg => leg.seconds) }

pub fn find_route(hazards: Hazards) -> List<Leg> fails Refusal {
  spec plan = hazards.plan

  claim if succeeds {
    every leg in result { is_safe(plan, hazards.lift, leg) }
  }

  claim if succeeds {
    hazards.lift.crane < plan.cranes.size
      and is_journey(plan.cranes[hazards.lift.crane], hazards.lift, result)
  }

  // A lift is only refused if no choice is safe, and no safe choice is quicker than the one taken.
  claim if fails { has_no_safe_choice(plan, hazards.lift) }
  claim if succeeds { has_no_quicker_choice(plan, hazards.lift, duration(result)) }

  lift = hazards.lift
  crane = hazards.plan.cranes[lift.crane]
  pickup = hook_pose(crane, lift.pickup, lift.load.depth)
  landing = hook_pose(crane, lift.landing, lift.load.depth)

  // No detour can mend a fault at either end, so those are reported first.
  rigging = quickest_safe(hazards, [[Leg.stop(:rigging, pickup, lift.rigging_seconds)]])
  unrigging = quickest_safe(hazards, [[Leg.stop(:unrigging, landing, lift.unrigging_seconds)]])

  radii = slewing_radii(crane, pickup, landing)
  carrying = quickest_way(hazards, :carrying, pickup, landing, radii)

  trolley_in = [crane.min_radius]
  fetching = quickest_way(hazards, :fetching, crane.parked(), pickup, trolley_in)
  returning = quickest_way(hazards, :returning, landing, crane.parked(), trolley_in)

  proof parts_make_journey(crane, lift, fetching, rigging[0], carrying, unrigging[0], returning)
  prove rigging == [rigging[0]] and unrigging == [unrigging[0]]

  // The parts don't affect each other, so the quickest of each makes the quickest whole.
  spec total = duration(fetching)
    + lift.rigging_seconds
    + duration(carrying)
    + lift.unrigging_seconds
    + duration(returning)
  prove duration(fetching + rigging + carrying + unrigging + returning) == total
  prove every choice: Choice {
    if choice.safe_seconds(plan, lift) is some(seconds) { total <= seconds }
  }

  fetching + rigging + carrying + unrigging + returning
}

// Where the hook is when a load of this depth rests at the place.
fn hook_pose(crane: Crane, place: Place, depth: Length) -> Pose fails Refusal {
  claim if succeeds { crane.can_reach(result) }

  radius = crane.mast.distance_to(place.point)
  if not crane.min_radius <= radius <= crane.max_radius() { fail :out_of_reach }
  if place.height + depth > crane.height { fail :too_high }
  Pose { bearing: crane.mast.bearing_to(place.point), radius, height: place.height + depth }
}

// The radii at which a load might be slewed. Of two that are as quick, the earlier is used.
fn slewing_radii(crane: Crane, pickup: Pose, landing: Pose) -> List<Length> {
  proved require crane.can_reach(pickup)

  claim every radius: Length {
    result.has(radius) == is_slewing_radius(crane, pickup, landing, radius)
  }

  var radii: List<Length> = [min(pickup.radius, landing.radius), max(pickup.radius, landing.radius)]
  for radius in crane.min_radius..crane.max_radius() by detour_spacing { radii.push(radius) }
  radii.push(crane.max_radius())
  radii
}

// Gets a hook from one pose to another, slewing either way round at any of the radii.
fn quickest_way(hazards: Hazards, phase: Phase, from: Pose, to: Pose, radii: [Length]) -> List<Leg>
    fails Refusal {
  spec own = hazards.plan.cranes[hazards.lift.crane]

  proved require own.can_reach(from), own.can_reach(to), radii.all(radius => own.has_radius(radius))

  claim if succeeds {
    is_way(own, phase, from, to, result) and are_all_safe(hazards.plan, hazards.lift, result)
  }

  claim every radius in radii {
    every direction: Direction {
      if seconds_if_safe(hazards.plan, hazards.lift, way(own, phase, from, to, radius, direction))
          is some(seconds) {
        succeeds and duration(result) <= seconds
      }
    }
  }

  crane = hazards.plan.cranes[hazards.lift.crane]
  var ways = List<List<Leg>>()
  for radius in radii {
    for direction in Direction.all { ways.push(way(crane, phase, from, to, radius, direction)) }
  }

  prove every legs in ways { is_way(crane, phase, from, to, legs) }
  prove every radius in radii {
    every direction: Direction { ways.has(way(crane, phase, from, to, radius, direction)) }
  }

  quickest_safe(hazards, ways)
}

// The hook travels at its full height, since the library doesn't know what stands on the site.
fn way(
  crane: Crane,
  phase: Phase,
  from: Pose,
  to: Pose,
  radius: Length,
  direction: Direction,
) -> List<Leg> {
  claim never panics
  claim if crane.can_reach(from) and crane.can_reach(to) and crane.has_radius(radius) {
    is_way(crane, phase, from, to, result)
  }

  height = crane.height
  poses = [
    from,
    Pose { ..from, height },
    Pose { ..from, height, radius },
    Pose { ..to, height, radius },
    Pose { ..to, height },
    to,
  ]

  crane.legs_through(poses, phase, direction)
}

// If no choice is safe, this fails with what's wrong with the quickest.
fn quickest_safe(hazards: Hazards, take choices: List<List<Leg>>) -> List<Leg> fails Refusal {
  proved require every legs in choices {
    every leg in legs {
      hazards.plan.cranes[hazards.lift.crane].has_radius(leg.outer())
    }
  }

  claim if succeeds {
    choices.has(result) and are_all_safe(hazards.plan, hazards.lift, result)
  }

  claim every legs in choices {
    if seconds_if_safe(hazards.plan, hazards.lift, legs) is some(seconds) {
      succeeds and duration(result) <= seconds
    }
  }

  spec given = choices
  var timed = List<(Int, List<Leg>)>()
  for at, legs in take choices {
    invariant timed.size == at
    invariant every done in 0..at {
      timed[done].0 == duration(given[done]) and identical(timed[done].1, given[done])
    }

    timed.push((legs.sum(leg => leg.seconds), legs))
  }

  timed.sort_by_int(((seconds, _)) => seconds)

  var refusals = List<Refusal>()
  for at, (_, legs) in timed {
    invariant every earlier in 0..at {
      seconds_if_safe(hazards.plan, hazards.lift, timed[earlier].1) is none
    }

    if refusals.any(known => hazards.crosses_same_area(legs, known)) { continue }
    refusal = hazards.first_fault(legs) else return legs
    refusals.push_unique(refusal)
  }

  fail refusals.first() else panic("there's always a choice to try")
}
