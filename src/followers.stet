// Which lifts wait for which others to be done.

import ./plan { Plan }
import ./sectors { Route }

// For each lift, returns the accepted lifts that follow it.
pub fn followers_of(plan: Plan, routes: [Route]) -> List<List<Size>> {
  var followers = List.filled(plan.lifts.size, List<Size>())
  for id, lift in plan.lifts {
    if lift.follows is some(leader) and routes[id].refusal is none { followers[leader].push(id) }
  }

  followers
}
