// Routes or refuses all of a plan's lifts.

import ./followers { refuse_followers }
import ./hazards { Hazards, is_safe }
import ./journey { is_journey }
import ./nearby { areas_by_crane }
import ./plan { Lift, Plan }
import ./route { Route, Stage, duration, find_route, has_no_quicker_choice, has_no_safe_choice }
import ./sectors { are_separated, with_all_sectors }

pub spec fn are_safe(plan: Plan, routes: [Route]) -> Bool {
  routes.size == plan.lifts.size and every lift, route in routes {
    every stage in route.stages { is_safe(plan, plan.lifts[lift], stage.leg) }
  }
}

pub spec fn are_whole(plan: Plan, routes: [Route]) -> Bool {
  routes.size == plan.lifts.size
    and every lift, route in routes { is_whole(plan, plan.lifts[lift], route) }
}

// A lift is either refused and given no stages, or carried out from end to end.
spec fn is_whole(plan: Plan, lift: Lift, route: Route) -> Bool {
  if route.refusal is not none { return route.stages.size == 0 }
  lift.crane < plan.cranes.size and is_journey(plan.cranes[lift.crane], lift, route.legs())
}

pub spec fn are_best(plan: Plan, routes: [Route]) -> Bool {
  routes.size == plan.lifts.size and every lift, route in routes {
    if plan.lifts[lift].follows is some(leader) and routes.get(leader)?.refusal is not none {
      route.refusal == :follows_refused(leader)
        or (route.refusal is not none and is_best(plan, plan.lifts[lift], route))
    } else {
      is_best(plan, plan.lifts[lift], route)
    }
  }
}

// By itself, a lift is only refused if no choice is safe, and otherwise gets the quickest that is.
spec fn is_best(plan: Plan, lift: Lift, route: Route) -> Bool {
  if route.refusal is not none { return has_no_safe_choice(plan, lift) }
  has_no_quicker_choice(plan, lift, duration(route.legs()))
}

// Returns a route for each lift.
pub fn route_all(plan: Plan) -> List<Route> {
  proved require plan.is_valid()

  claim are_safe(plan, result)
  claim are_whole(plan, result)
  claim are_best(plan, result)
  claim are_separated(plan, result)

  areas = areas_by_crane(plan)
  var routes =
    plan.lifts.map(lift => route_without_sectors(Hazards.new(plan, lift, areas[lift.crane])))
  refuse_followers(plan, edit routes)
  with_all_sectors(plan, routes)
}

fn route_without_sectors(hazards: Hazards) -> Route {
  claim every stage in result.stages { is_safe(hazards.plan, hazards.lift, stage.leg) }
  claim is_whole(hazards.plan, hazards.lift, result)
  claim is_best(hazards.plan, hazards.lift, result)

  legs = find_route(hazards) catch refusal { return Route { stages: [], refusal } }
  route = Route { stages: legs.map(leg => Stage { leg, sectors: [] }), refusal: none }
  prove route.legs() == legs
  prove duration(route.legs()) == duration(legs)
  route
}
