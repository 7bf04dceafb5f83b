// Which lifts wait for which others to be done.

import ./plan { Plan }
import ./reports { LiftReport }
import ./sectors { Route }

pub spec fn awaits_leader(plan: Plan, reports: [LiftReport], lift: Int) -> Bool {
  plan.lifts.get(lift)?.follows is not none and leader_done_at(plan, reports, lift) is none
}

// When the lift that it follows was done, if there is one and it has been.
pub spec fn leader_done_at(plan: Plan, reports: [LiftReport], lift: Int) -> Int? {
  reports.get(try plan.lifts.get(lift)?.follows)?.completed_at
}

// Each lift's list has just its accepted followers, with none twice.
pub spec fn are_followers(plan: Plan, routes: [Route], followers: [List<Size>]) -> Bool {
  followers.size == plan.lifts.size and every leader, own in followers {
    every at, lift in own {
      is_follower(plan, routes, leader, lift) and every earlier in 0..at { own[earlier] != lift }
    }
      and every lift in 0..plan.lifts.size {
        if is_follower(plan, routes, leader, lift) {
          any listed in own { listed == lift }
        }
      }
  }
}

spec fn is_follower(plan: Plan, routes: [Route], leader: Int, lift: Int) -> Bool {
  plan.lifts.get(lift)?.follows is some(own)
    and own == leader
    and routes.get(lift) is some(route)
    and route.refusal is none
}

// For each lift, returns the accepted lifts that follow it.
pub fn followers_of(plan: Plan, routes: [Route]) -> List<List<Size>> {
  claim are_followers(plan, routes, result)

  var followers = List.filled(plan.lifts.size, List<Size>())
  for id, lift in plan.lifts {
    invariant every leader, own in followers {
      every at, listed in own {
        listed < id
          and is_follower(plan, routes, leader, listed)
          and every earlier in 0..at { own[earlier] != listed }
      }
    }

    if lift.follows is some(leader) and routes[id].refusal is none { followers[leader].push(id) }
  }

  followers
}
