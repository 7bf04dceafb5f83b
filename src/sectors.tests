import ./fixtures { bay_cranes, bay_point, crane_at, lift_between, plan_of, point }
import ./routing { route_all }

const ab = Sector { first: 0, second: 1 }
const ac = Sector { first: 0, second: 2 }

test "a lift from the bay needs the sector that's shared with each neighbour" {
  route = route_all(plan_of(bay_cranes, [lift_between(0, bay_point, point(-50, 0))]))[0]
  expect Set.of(route.sectors_from(0)) == Set.of([ab, ac])
  expect route.sectors_from(route.stages.size - 1).is_empty()
}

test "a lift on a crane's own side needs no sector" {
  lift = lift_between(0, point(-50, 10), point(-50, 0))
  expect route_all(plan_of(bay_cranes, [lift]))[0].sectors_from(0).is_empty()
}

test "circles share a sector if they're within the clearance of each other" {
  lifts = [lift_between(0, point(10, 0), point(0, 10))]
  expect route_all(plan_of([crane_at(0, 0), crane_at(82, 0)], lifts))[0].sectors_from(0) == [ab]
  expect route_all(plan_of([crane_at(0, 0), crane_at(83, 0)], lifts))[0].sectors_from(0).is_empty()
}

test "a load that sticks out past the jib widens its crane's circle, unless it's refused" {
  lifts = [
    lift_between(0, point(40, 0), point(0, 10)),
    lift_between(1, point(70, 0), point(85, 10)),
  ]
  var plan = plan_of([crane_at(0, 0), crane_at(85, 0)], lifts)
  plan.lifts[0].load.radius = 4000
  expect route_all(plan).all(route => route.sectors_from(0) == [ab])

  plan.lifts[0].load.weight = 9000
  expect route_all(plan).all(route => route.sectors_from(0).is_empty())
  expect route_all(plan)[0].refusal == :too_heavy(40_000)
}

test "a wide load doesn't widen its crane's circle if it follows a refused lift" {
  lifts = [
    lift_between(0, point(41, 0), point(0, 10)),
    Lift { ..lift_between(0, point(40, 0), point(0, 10)), follows: 0 },
    lift_between(1, point(70, 0), point(85, 10)),
  ]
  var plan = plan_of([crane_at(0, 0), crane_at(85, 0)], lifts)
  plan.lifts[1].load.radius = 4000
  routes = route_all(plan)
  expect routes[1] == Route { stages: [], refusal: :follows_refused(0) }
  expect routes[2].refusal is none and routes[2].sectors_from(0).is_empty()
}

test "a counter-jib that swings into a neighbour's circle needs the sector" {
  cranes = [crane_at(0, 0, 270), crane_at(50, 0, 90)]
  lift = lift_between(0, point(-10, 0), point(-20, 0))
  expect route_all(plan_of(cranes, [lift]))[0].sectors_from(0) == [ab]
}

test "a counter-jib that's longer than the jib sets the circle, even of a crane with no lifts" {
  lifts = [lift_between(0, point(10, 0), point(0, 10))]
  var plan = plan_of([crane_at(0, 0), crane_at(92, 0)], lifts)
  plan.cranes[1].counter_jib = 50_000
  expect route_all(plan)[0].sectors_from(0) == [ab]

  plan.cranes[1].counter_jib = 49_998
  expect route_all(plan)[0].sectors_from(0).is_empty()
}
