// Checks a lift's legs against its reach table, the forbidden areas and the other cranes.

import ./crane { Leg }
import ./nearby { has_nearby_areas, nearby_areas }
import ./plan { Lift, Plan }
import ./reach { first_overload, is_rated }
import ./route { Refusal }
import ./sweep { fouls_parked, passes_over }

// All that one lift's legs have to be checked against.
pub type Hazards {
  pub readonly plan: read Plan,
  pub readonly lift: Lift,
  // The forbidden areas that its load could get to, in the plan's order.
  areas: List<Size>,
}
  claim has_nearby_areas(@plan, @lift.crane, @lift.load.radius, @areas)

// Whether the reach table allows the load at every radius that this leg takes it through.
pub spec fn is_within_capacity(plan: Plan, lift: Lift, leg: Leg) -> Bool {
  lift.crane < plan.cranes.size and every radius in leg.inner()..=leg.outer() {
    is_rated(plan.cranes[lift.crane].reach, lift.load.weight, radius)
  }
}

pub spec fn avoids_forbidden_areas(plan: Plan, lift: Lift, leg: Leg) -> Bool {
  lift.crane < plan.cranes.size and every area in plan.forbidden_areas {
    not passes_over(plan.cranes[lift.crane], lift.load, leg, area)
  }
}

// Whether the leg keeps its distance from each other crane's mast, and from its jib when parked.
pub spec fn clears_parked_cranes(plan: Plan, lift: Lift, leg: Leg) -> Bool {
  lift.crane < plan.cranes.size and every id, other in plan.cranes {
    id == lift.crane
      or not fouls_parked(plan.cranes[lift.crane], lift.load, leg, other, plan.clearance)
  }
}

pub spec fn is_safe(plan: Plan, lift: Lift, leg: Leg) -> Bool {
  clears_parked_cranes(plan, lift, leg)
    and if leg.phase.is_loaded {
      is_within_capacity(plan, lift, leg)
        and avoids_forbidden_areas(plan, lift, leg)
        and lift.load.radius <= leg.inner()
    }
}

pub spec fn are_all_safe(plan: Plan, lift: Lift, legs: [Leg]) -> Bool {
  every leg in legs { is_safe(plan, lift, leg) }
}

// `crane_areas` are the forbidden areas that are near the lift's crane, in the plan's order.
pub fn Hazards.new(plan: Plan, lift: Lift, crane_areas: [Size]) -> Hazards {
  proved require has_nearby_areas(plan, lift.crane, lift.load.radius, crane_areas)

  Hazards { plan, lift, areas: nearby_areas(plan, lift.crane, lift.load.radius, crane_areas) }
}

// An area that ruled out one choice usually rules out many, so it's tried before the whole site is.
pub fn Hazards.crosses_same_area(self, legs: [Leg], known: Refusal) -> Bool {
  claim if result { not are_all_safe(@plan, @lift, legs) }

  :forbidden_area(id) = known else return false
  legs.any(
    leg => leg.phase.is_loaded
      and passes_over(@plan.cranes[@lift.crane], @lift.load, leg, @plan.forbidden_areas[id])
  )
}

pub fn Hazards.first_fault(self, legs: [Leg]) -> Refusal? {
  proved require every leg in legs { @plan.cranes[@lift.crane].has_radius(leg.outer()) }

  claim (result is none) == are_all_safe(@plan, @lift, legs)

  for leg in legs {
    if @fault_in(leg) is some(refusal) { return refusal }
  }

  none
}

fn Hazards.fault_in(self, leg: Leg) -> Refusal? {
  proved require @plan.cranes[@lift.crane].has_radius(leg.outer())

  claim (result is none) == is_safe(@plan, @lift, leg)

  crane = @plan.cranes[@lift.crane]
  if leg.phase.is_loaded {
    overload = first_overload(crane.reach, @lift.load.weight, leg.inner(), leg.outer())
    if overload is some(radius) { return :too_heavy(radius) }

    crossed =
      @areas.first_where(id => passes_over(crane, @lift.load, leg, @plan.forbidden_areas[id]))
    if crossed is some(area) { return :forbidden_area(area) }

    // A wide load could swing into its own crane's mast.
    if leg.inner() < @lift.load.radius { return :obstructed(@lift.crane) }
  }

  // Sectors keep working cranes apart. A parked one holds none, so it's an obstacle all day.
  for id, other in @plan.cranes {
    if id != @lift.crane and fouls_parked(crane, @lift.load, leg, other, @plan.clearance) {
      return :obstructed(id)
    }
  }

  none
}
