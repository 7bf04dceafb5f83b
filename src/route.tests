import ./fixtures { crane_at, lift_between, plan_of, point }
import ./reach { ReachRow }

const open_site = plan_of([crane_at(0, 0)])

test "a lift is fetched, hoisted, turned and lowered, and the crane parks again" {
  route = find_route(open_site, lift_between(0, point(20, 0), point(0, -10)))
  expect route.map(leg => (leg.phase, leg.seconds)) == [
    (:fetching, 90),
    (:fetching, 17),
    (:fetching, 30),
    (:rigging, 60),
    (:carrying, 30),
    (:carrying, 10),
    (:carrying, 90),
    (:carrying, 30),
    (:unrigging, 40),
    (:returning, 30),
    (:returning, 7),
    (:returning, 180),
  ]
}

test "a place that the trolley can't get over is refused" {
  place = each(point(41, 0), point(2, 0), point(10_000_000, -10_000_000))
  expect find_route(open_site, lift_between(0, place, point(0, 10))) fails :out_of_reach
  expect find_route(open_site, lift_between(0, point(0, 10), place)) fails :out_of_reach
}

test "a load has to fit between its landing and the jib" {
  var lift = lift_between(0, point(40, 0), point(0, 3))
  lift.landing.height = 26_000
  lift.load.depth = 4000
  _ = find_route(open_site, lift)
  lift.load.depth = 4001
  expect find_route(open_site, lift) fails :too_high
}

test "a load that's too heavy at either end is refused" {
  (near, far) = (point(10, 0), point(0, 25))
  var lift = each(lift_between(0, near, far), lift_between(0, far, near))
  lift.load.weight = 3000
  _ = find_route(open_site, lift)
  lift.load.weight = 3001
  expect find_route(open_site, lift) fails :too_heavy(25_000)
}

test "a load that's too heavy only on the way is refused" {
  var crane = crane_at(0, 0)
  crane.reach.insert(1, ReachRow { radius: 21_000, capacity: 999 })
  lift = lift_between(0, point(10, 0), point(0, 25))
  expect find_route(plan_of([crane]), lift) fails :too_heavy(20_001)
}
