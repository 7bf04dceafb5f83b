// A lift's route, from the crane's parking place and back to it, and the search for the quickest
// safe one.

part route_choices

import ./airspace { Sector }
import ./crane { Crane, Direction, Leg, Phase, Pose }
import ./journey { is_journey, is_over, is_way, parts_make_journey }
import ./nearby { has_nearby_areas, nearby_areas }
import ./plan { Lift, Place, Plan }
import ./reach { first_overload, is_rated }
import ./sweep { fouls_parked, passes_over }
import ./units { Length }

// A leg, and the sectors that any part of the crane or its load is in at some time during it.
pub data Stage { leg: Leg, sectors: List<Sector> }

// A refused lift has no stages.
pub data Route { stages: List<Stage>, refusal: Refusal? }

// Why a lift won't be made.
pub type Refusal =
  // The pickup or the landing is nearer to the mast, or farther from it, than the trolley goes.
  | out_of_reach
  // The hook would have to be above the jib.
  | too_high
  // The reach table doesn't allow the load at this radius.
  | too_heavy(Length)
  // The load would pass over this forbidden area.
  | forbidden_area(Size)
  // This crane's mast or parked jib is in the way.
  | obstructed(Size)
  // It has no fault of its own, but it follows this lift, which was refused.
  | follows_refused(Size)

pub spec fn Route.seconds(self) -> Int { @seconds_before(@stages.size) }

pub spec fn Route.seconds_before(self, stage: Int) -> Int {
  @stages[..stage.clamp(0, @stages.size)].sum(earlier => earlier.leg.seconds)
}

// The first stage that belongs to a later phase.
pub spec fn Route.stage_after(self, phase: Phase) -> Int {
  opaque

  claim 0 <= result <= @stages.size
  claim every at in 0..result { Int(@stages[at].leg.phase) <= Int(phase) }
  claim result == @stages.size or Int(@stages[result].leg.phase) > Int(phase)

  @stages.find_where(stage => Int(stage.leg.phase) > Int(phase)) else @stages.size
}

// How many seconds of work it takes to get to the end of the phase.
pub spec fn Route.seconds_through(self, phase: Phase) -> Int {
  @seconds_before(@stage_after(phase))
}

pub spec fn Route.legs(self) -> [Leg] { @stages.map(stage => stage.leg) }

// The sectors that are still needed when the stage begins.
pub fn Route.sectors_from(self, first: Size) -> List<Sector> {
  claim every at in first..@stages.size {
    every sector in @stages[at].sectors { result.has(sector) }
  }

  claim every sector in result {
    any at in first..@stages.size { @stages[at].sectors.has(sector) }
  }

  var needed = List<Sector>()
  for at in first..@stages.size {
    for sector in @stages[at].sectors { needed.push_unique(sector) }
  }

  needed
}

// How many millimetres apart the radii are at which a load is tried, to get it round an obstacle.
const detour_spacing = 250

// Whether the reach table allows the load at every radius that this leg takes it through.
pub spec fn is_within_capacity(plan: Plan, lift: Lift, leg: Leg) -> Bool {
  lift.crane < plan.cranes.size and every radius in leg.inner()..=leg.outer() {
    is_rated(plan.cranes[lift.crane].reach, lift.load.weight, radius)
  }
}

pub spec fn avoids_forbidden_areas(plan: Plan, lift: Lift, leg: Leg) -> Bool {
  lift.crane < plan.cranes.size and every area in plan.forbidden_areas {
    not passes_over(plan.cranes[lift.crane], lift.load, leg, area)
  }
}

// Whether the leg keeps its distance from each other crane's mast, and from its jib when parked.
pub spec fn clears_parked_cranes(plan: Plan, lift: Lift, leg: Leg) -> Bool {
  lift.crane < plan.cranes.size and every id, other in plan.cranes {
    id == lift.crane
      or not fouls_parked(plan.cranes[lift.crane], lift.load, leg, other, plan.clearance)
  }
}

pub spec fn is_safe(plan: Plan, lift: Lift, leg: Leg) -> Bool {
  clears_parked_cranes(plan, lift, leg)
    and if leg.phase.is_loaded {
      is_within_capacity(plan, lift, leg)
        and avoids_forbidden_areas(plan, lift, leg)
        and lift.load.radius <= leg.inner()
    }
}

spec fn are_all_safe(plan: Plan, lift: Lift, legs: [Leg]) -> Bool {
  every leg in legs { is_safe(plan, lift, leg) }
}

pub spec fn duration(legs: [Leg]) -> Int { legs.sum(leg => leg.seconds) }

// `crane_areas` are the forbidden areas that are near the lift's crane, in the plan's order.
pub fn find_route(plan: Plan, lift: Lift, crane_areas: [Size]) -> List<Leg> fails Refusal {
  proved require has_nearby_areas(plan, lift.crane, lift.load.radius, crane_areas)

  claim if succeeds {
    every leg in result { is_safe(plan, lift, leg) }
  }

  claim if succeeds {
    lift.crane < plan.cranes.size and is_journey(plan.cranes[lift.crane], lift, result)
  }

  // A lift is only refused if no choice is safe, and no safe choice is quicker than the one taken.
  claim if fails { has_no_safe_choice(plan, lift) }
  claim if succeeds { has_no_quicker_choice(plan, lift, duration(result)) }

  crane = plan.cranes[lift.crane]
  pickup = hook_pose(crane, lift.pickup, lift.load.depth)
  landing = hook_pose(crane, lift.landing, lift.load.depth)
  areas = nearby_areas(plan, lift.crane, lift.load.radius, crane_areas)

  // No detour can mend a fault at either end, so those are reported first.
  rigging = quickest_safe(plan, lift, areas, [[Leg.stop(:rigging, pickup, lift.rigging_seconds)]])
  unrigging =
    quickest_safe(plan, lift, areas, [[Leg.stop(:unrigging, landing, lift.unrigging_seconds)]])

  radii = slewing_radii(crane, pickup, landing)
  carrying = quickest_way(plan, lift, areas, :carrying, pickup, landing, radii)

  trolley_in = [crane.min_radius]
  fetching = quickest_way(plan, lift, areas, :fetching, crane.parked(), pickup, trolley_in)
  returning = quickest_way(plan, lift, areas, :returning, landing, crane.parked(), trolley_in)

  proof parts_make_journey(crane, lift, fetching, rigging[0], carrying, unrigging[0], returning)
  prove rigging == [rigging[0]] and unrigging == [unrigging[0]]

  // The parts don't affect each other, so the quickest of each makes the quickest whole.
  spec total = duration(fetching)
    + lift.rigging_seconds
    + duration(carrying)
    + lift.unrigging_seconds
    + duration(returning)
  prove duration(fetching + rigging + carrying + unrigging + returning) == total
  prove every choice: Choice {
    if choice.safe_seconds(plan, lift) is some(seconds) { total <= seconds }
  }

  fetching + rigging + carrying + unrigging + returning
}

// Where the hook is when a load of this depth rests at the place.
fn hook_pose(crane: Crane, place: Place, depth: Length) -> Pose fails Refusal {
  claim if succeeds { crane.can_reach(result) }

  radius = crane.mast.distance_to(place.point)
  if not crane.min_radius <= radius <= crane.max_radius() { fail :out_of_reach }
  if place.height + depth > crane.height { fail :too_high }
  Pose { bearing: crane.mast.bearing_to(place.point), radius, height: place.height + depth }
}

// The radii at which a load might be slewed. Of two that are as quick, the earlier is used.
fn slewing_radii(crane: Crane, pickup: Pose, landing: Pose) -> List<Length> {
  proved require crane.can_reach(pickup)

  claim every radius: Length {
    result.has(radius) == is_slewing_radius(crane, pickup, landing, radius)
  }

  var radii: List<Length> = [min(pickup.radius, landing.radius), max(pickup.radius, landing.radius)]
  for radius in crane.min_radius..crane.max_radius() by detour_spacing { radii.push(radius) }
  radii.push(crane.max_radius())
  radii
}

// Gets a hook from one pose to another, slewing either way round at any of the radii.
fn quickest_way(
  plan: Plan,
  lift: Lift,
  areas: [Size],
  phase: Phase,
  from: Pose,
  to: Pose,
  radii: [Length],
) -> List<Leg> fails Refusal {
  proved require has_nearby_areas(plan, lift.crane, lift.load.radius, areas)

  spec own = plan.cranes[lift.crane]

  proved require own.can_reach(from), own.can_reach(to), radii.all(radius => own.has_radius(radius))

  claim if succeeds {
    is_way(own, phase, from, to, result) and are_all_safe(plan, lift, result)
  }

  claim every radius in radii {
    every direction: Direction {
      if seconds_if_safe(plan, lift, way(own, phase, from, to, radius, direction))
          is some(seconds) {
        succeeds and duration(result) <= seconds
      }
    }
  }

  crane = plan.cranes[lift.crane]
  var ways = List<List<Leg>>()
  for radius in radii {
    for direction in Direction.all { ways.push(way(crane, phase, from, to, radius, direction)) }
  }

  prove every legs in ways { is_way(crane, phase, from, to, legs) }
  prove every radius in radii {
    every direction: Direction { ways.has(way(crane, phase, from, to, radius, direction)) }
  }

  quickest_safe(plan, lift, areas, ways)
}

// The hook travels at its full height, since the library doesn't know what stands on the site.
fn way(
  crane: Crane,
  phase: Phase,
  from: Pose,
  to: Pose,
  radius: Length,
  direction: Direction,
) -> List<Leg> {
  claim never panics
  claim if crane.can_reach(from) and crane.can_reach(to) and crane.has_radius(radius) {
    is_way(crane, phase, from, to, result)
  }

  height = crane.height
  poses = [
    from,
    Pose { ..from, height },
    Pose { ..from, height, radius },
    Pose { ..to, height, radius },
    Pose { ..to, height },
    to,
  ]

  crane.legs_through(poses, phase, direction)
}

// If no choice is safe, this fails with what's wrong with the quickest.
fn quickest_safe(plan: Plan, lift: Lift, areas: [Size], take choices: List<List<Leg>>) -> List<Leg>
    fails Refusal {
  proved require has_nearby_areas(plan, lift.crane, lift.load.radius, areas)
  proved require every legs in choices {
    every leg in legs { plan.cranes[lift.crane].has_radius(leg.outer()) }
  }

  claim if succeeds { choices.has(result) and are_all_safe(plan, lift, result) }
  claim every legs in choices {
    if seconds_if_safe(plan, lift, legs) is some(seconds) {
      succeeds and duration(result) <= seconds
    }
  }

  spec given = choices
  var timed = List<(Int, List<Leg>)>()
  for at, legs in take choices {
    invariant timed.size == at
    invariant every done in 0..at {
      timed[done].0 == duration(given[done]) and identical(timed[done].1, given[done])
    }

    timed.push((legs.sum(leg => leg.seconds), legs))
  }

  timed.sort_by_int(((seconds, _)) => seconds)
  prove every legs in given {
    any entry in timed { entry.0 == duration(legs) and identical(entry.1, legs) }
  }

  var refusals = List<Refusal>()
  for at, (_, legs) in timed {
    invariant every earlier in 0..at { seconds_if_safe(plan, lift, timed[earlier].1) is none }

    if refusals.any(known => crosses_same_area(plan, lift, legs, known)) { continue }
    refusal = first_hazard(plan, lift, areas, legs) else return legs
    refusals.push_unique(refusal)
  }

  fail refusals.first() else panic("there's always a choice to try")
}

// An area that ruled out one choice usually rules out many, so it's tried before the whole site is.
fn crosses_same_area(plan: Plan, lift: Lift, legs: [Leg], known: Refusal) -> Bool {
  claim if result { not are_all_safe(plan, lift, legs) }

  :forbidden_area(id) = known else return false
  legs.any(
    leg => leg.phase.is_loaded
      and passes_over(plan.cranes[lift.crane], lift.load, leg, plan.forbidden_areas[id])
  )
}

fn first_hazard(plan: Plan, lift: Lift, areas: [Size], legs: [Leg]) -> Refusal? {
  proved require has_nearby_areas(plan, lift.crane, lift.load.radius, areas)
  proved require every leg in legs { plan.cranes[lift.crane].has_radius(leg.outer()) }

  claim (result is none) == are_all_safe(plan, lift, legs)

  for leg in legs {
    if hazard(plan, lift, areas, leg) is some(refusal) { return refusal }
  }

  none
}

fn hazard(plan: Plan, lift: Lift, areas: [Size], leg: Leg) -> Refusal? {
  proved require has_nearby_areas(plan, lift.crane, lift.load.radius, areas)
  proved require plan.cranes[lift.crane].has_radius(leg.outer())

  claim (result is none) == is_safe(plan, lift, leg)

  crane = plan.cranes[lift.crane]
  if leg.phase.is_loaded {
    overload = first_overload(crane.reach, lift.load.weight, leg.inner(), leg.outer())
    if overload is some(radius) { return :too_heavy(radius) }

    crossed = areas.first_where(id => passes_over(crane, lift.load, leg, plan.forbidden_areas[id]))
    if crossed is some(area) { return :forbidden_area(area) }

    // A wide load could swing into its own crane's mast.
    if leg.inner() < lift.load.radius { return :obstructed(lift.crane) }
  }

  // Sectors keep working cranes apart. A parked one holds none, so it's an obstacle all day.
  for id, other in plan.cranes {
    if id != lift.crane and fouls_parked(crane, lift.load, leg, other, plan.clearance) {
      return :obstructed(id)
    }
  }

  none
}
