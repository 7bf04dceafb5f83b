// Which lifts follow which others, and which are refused because of that.

import ./plan { Lift, Plan }
import ./route { Route }

// Each lift's list has just its accepted followers, with none twice.
pub spec fn are_followers(plan: Plan, routes: [Route], followers: [List<Size>]) -> Bool {
  followers.size == plan.lifts.size and every leader, own in followers {
    every at, lift in own {
      is_follower(plan, routes, leader, lift) and every earlier in 0..at { own[earlier] != lift }
    }
      and every lift in 0..plan.lifts.size {
        if is_follower(plan, routes, leader, lift) {
          any listed in own { listed == lift }
        }
      }
  }
}

spec fn is_follower(plan: Plan, routes: [Route], leader: Int, lift: Int) -> Bool {
  plan.lifts.get(lift)?.follows is some(own)
    and own == leader
    and routes.get(lift) is some(route)
    and route.refusal is none
}

// For each lift, returns the accepted lifts that follow it.
pub fn followers_of(plan: Plan, routes: [Route]) -> List<List<Size>> {
  claim are_followers(plan, routes, result)

  var followers = List.filled(plan.lifts.size, List<Size>())
  for id, lift in plan.lifts {
    invariant every leader, own in followers {
      every at, listed in own {
        listed < id
          and is_follower(plan, routes, leader, listed)
          and every earlier in 0..at { own[earlier] != listed }
      }
    }

    if lift.follows is some(leader) and routes[id].refusal is none { followers[leader].push(id) }
  }

  followers
}

pub spec fn has_accepted_leaders(plan: Plan, routes: [Route]) -> Bool {
  routes.size == plan.lifts.size and every lift, route in routes {
    if route.refusal is none and plan.lifts[lift].follows is some(leader) {
      routes.get(leader)?.refusal is none
    }
  }
}

// What becomes of the route that a lift would have by itself.
spec fn after_leader(lift: Lift, own: Route, routes: [Route]) -> Route {
  leader = lift.follows else return own
  if own.refusal is not none or routes.get(leader)?.refusal is none { return own }
  Route { stages: [], refusal: :follows_refused(leader) }
}

// A lift only follows an earlier one, so one pass takes a refusal all the way down a chain.
pub fn refuse_followers(plan: Plan, edit routes: List<Route>) {
  proved require plan.is_valid(), routes.size == plan.lifts.size

  claim routes.size == old routes.size
  claim every id, route in routes {
    route == after_leader(plan.lifts[id], (old routes)[id], routes)
  }

  for id, lift in plan.lifts {
    leader = lift.follows else continue
    if routes[leader].refusal is not none and routes[id].refusal is none {
      routes[id] = Route { stages: [], refusal: :follows_refused(leader) }
    }
  }
}
