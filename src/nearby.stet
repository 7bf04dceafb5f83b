// Narrows a drawing down to the forbidden areas that a load could get to. That's done twice. The
// first pass is for each crane, so that its lifts needn't each look at the whole drawing. The
// second is for each lift, so that one very wide load doesn't leave far areas in the way of all the
// others.

import ./geometry { wider_disc_meets }
import ./plan { Plan }
import ./units { Length }

// Whether the ids are of areas, and include each one that a load of this radius could get to on the
// crane.
pub spec fn has_nearby_areas(plan: Plan, crane: Size, load_radius: Length, ids: [Size]) -> Bool {
  own = plan.cranes.get(crane) else return false
  last_row = own.reach.last() else return false
  ids.all(id => id < plan.forbidden_areas.size) and every id, area in plan.forbidden_areas {
    ids.has(id) or every distance in 0..=last_row.radius + load_radius {
      not own.mast.disc_meets(area.corners, distance)
    }
  }
}

// For each crane, returns the areas that its widest load could get to, in the plan's order.
pub fn areas_by_crane(plan: Plan) -> List<List<Size>> {
  proved require plan.is_valid()

  claim result.size == plan.cranes.size
  claim every lift in plan.lifts {
    lift.crane < result.size
      and has_nearby_areas(plan, lift.crane, lift.load.radius, result[lift.crane])
  }

  var widest = List<Length?>.filled(plan.cranes.size, none)
  for id, lift in plan.lifts {
    invariant every done in plan.lifts[..id] {
      widest[done.crane] is some(radius) and done.load.radius <= radius
    }

    widest[lift.crane] = max(widest[lift.crane] else 0, lift.load.radius)
  }

  all = List<Size>.filled_by(plan.forbidden_areas.size, id => id)
  List.filled_by(plan.cranes.size, crane => {
    if widest[crane] is some(radius) { nearby_areas(plan, crane, radius, all) } else { [] }
  })
}

// Keeps those of the areas that a load of this radius could get to on the crane.
pub fn nearby_areas(plan: Plan, crane: Size, load_radius: Length, ids: [Size]) -> List<Size> {
  proved require has_nearby_areas(plan, crane, load_radius, ids)

  claim never panics
  claim has_nearby_areas(plan, crane, load_radius, result)

  (mast, farthest) = (plan.cranes[crane].mast, plan.cranes[crane].max_radius() + load_radius)
  prove every area in plan.forbidden_areas {
    every distance in 0..=farthest {
      if mast.disc_meets(area.corners, distance) { mast.disc_meets(area.corners, farthest) }
    }
  } by {
    wider_disc_meets(mast, area.corners, u32(distance), u32(farthest))
  }

  ids.filter(id => mast.disc_meets(plan.forbidden_areas[id].corners, farthest))
}
