// Compares the library's checks on one movement with the tests' own geometry. The proofs take those
// checks on trust. A false alarm counts as a fault too, since it would refuse or delay a good lift.

import random
import /src/crane { Crane, Leg, Phase, Pose }
import /src/plan { Load }
import /src/sweep { enters_circle, fouls_parked, passes_over }
import ./measures { motion_of, spot, standing }
import ./random_sites { random_area, random_plan }

const trials = 4000

// A stop, a hoist, a run of the trolley or a slew.
fn random_leg(edit rng: random.Rng, crane: Crane, phase: Phase) -> Leg {
  start = Pose {
    bearing: rng.below(360_000),
    radius: rng.below(crane.jib + 1),
    height: crane.height - rng.below(5000),
  }

  var leg = Leg.stop(phase, start, 1)
  match rng.below(5) {
    0 => {}
    1 => leg.end.height = rng.below(crane.height + 1)
    2 => leg.end.radius = rng.below(crane.jib + 1)
    else => leg.turn = rng.below(719_999) - 359_999
  }

  leg.end.bearing = (start.bearing + leg.turn).floor_mod(360_000)
  leg
}

test "a load passes over an area exactly when it comes within a millimetre of it" {
  set_time_limit(120s)
  var rng = random.new(1), hits = 0
  for seed in 0..trials {
    plan = random_plan(u32(seed))
    var crane = copy plan.cranes[0]
    (crane.mast.x, crane.mast.y) = (1000, -2000)
    load = Load { ..plan.lifts[0].load, radius: rng.below(2) * rng.below(3000) }
    (leg, area) = (random_leg(edit rng, crane, :carrying), random_area(edit rng, 15_000))
    is_hit = passes_over(crane, load, leg, area)
    expect is_hit != motion_of(crane, load, leg).avoids(area, 1.0)
    if is_hit { hits += 1 }
  }

  expect trials / 4 < hits < trials * 3 / 4
}

test "a crane fouls a parked one exactly when it comes within the clearance both ways" {
  set_time_limit(120s)
  var rng = random.new(2), hits = 0
  for seed in 0..trials {
    plan = random_plan(u32(seed))
    (crane, other, load) = (plan.cranes[0], plan.cranes[1], plan.lifts[0].load)
    for phase in Phase.all {
      leg = random_leg(edit rng, crane, phase)
      is_hit = fouls_parked(crane, load, leg, other, plan.clearance)
      expect is_hit != motion_of(crane, load, leg).clears(standing(other), plan.clearance, 1.0)
      if is_hit { hits += 1 }
    }
  }

  expect hits > trials / 4
}

test "a crane enters a circle exactly when it comes within a millimetre of it" {
  set_time_limit(120s)
  var rng = random.new(3), hits = 0
  for seed in 0..trials {
    plan = random_plan(u32(seed))
    (crane, centre, load) = (plan.cranes[0], plan.cranes[1].mast, plan.lifts[0].load)
    (leg, radius) = (random_leg(edit rng, crane, Phase.all[seed % 5]), rng.below(90_000))
    is_hit = enters_circle(crane, load, leg, centre, radius)
    expect is_hit
      != motion_of(crane, load, leg).stays_outside(spot(centre.x, centre.y), F64(radius + 1))
    if is_hit { hits += 1 }
  }

  expect trials / 4 < hits < trials * 3 / 4
}
