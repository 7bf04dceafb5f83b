// Days on which lifts follow others.

import /cranes { Day }
import /src/crane { Crane }
import /src/fixtures { point, readme_plan, two_berths }
import /src/plan { Lift, Plan, Truck }
import /src/reports { TruckReport }

// The lift in README.md, on the crane there or on its copy.
fn lift_on(crane: Size, follows: Size? = none, truck: Size? = none, not_before: Int = 0) -> Lift {
  var lift = Lift { ..readme_plan().lifts[0], crane, follows, truck, not_before }
  lift.pickup.point.x += 200_000 * crane
  lift.landing.point.x += 200_000 * crane
  lift
}

fn site(lifts: [Lift], trucks: [Truck] = []) -> Plan {
  plan = readme_plan()
  cranes = [plan.cranes[0], Crane { ..plan.cranes[0], mast: point(200, 0) }]
  Plan { ..plan, cranes, lifts, trucks, berths: two_berths }
}

fn for_berth(berth: Size, arrives_at: Int) -> Truck { Truck { arrives_at, berth } }

fn rehearsed(plan: Plan) -> Day {
  var day = Day.of(plan)
  day.finish()
  day
}

test "a lift that follows a refused one is refused, for its own fault if it has one" {
  var plan = site(
    [lift_on(0), lift_on(0, follows: 0), lift_on(0, follows: 1, truck: 0), lift_on(0, follows: 0)],
    [for_berth(0, 1000)],
  )
  for heavy in [0, 3] { plan.lifts[heavy].load.weight = 3001 }
  day = rehearsed(plan)
  expect day.lifts().map(lift => lift.refusal)
    == [:too_heavy(25_000), :follows_refused(0), :follows_refused(1), :too_heavy(25_000)]
  expect day.trucks()
    == [TruckReport { waited: 0, first_hooked_at: none, left_at: 1000, refused_loads: 1 }]
}
