import ./fixtures { crane_at, lift_between, plan_of, point, rectangle }
import ./reach { ReachRow }

const open_site = plan_of([crane_at(0, 0)])

fn route_of(plan: Plan, lift: Lift) -> List<Leg> {
  find_route(Hazards.new(plan, lift, List<Size>.filled_by(plan.forbidden_areas.size, id => id)))
}

test "a lift is fetched, hoisted, turned and lowered, and the crane parks again" {
  route = route_of(open_site, lift_between(0, point(20, 0), point(0, -10)))
  expect route.map(leg => (leg.phase, leg.seconds)) == [
    (:fetching, 90),
    (:fetching, 17),
    (:fetching, 30),
    (:rigging, 60),
    (:carrying, 30),
    (:carrying, 10),
    (:carrying, 90),
    (:carrying, 30),
    (:unrigging, 40),
    (:returning, 30),
    (:returning, 7),
    (:returning, 180),
  ]
}

test "a place that the trolley can't get over is refused" {
  place = each(point(41, 0), point(2, 0), point(10_000_000, -10_000_000))
  expect route_of(open_site, lift_between(0, place, point(0, 10))) fails :out_of_reach
  expect route_of(open_site, lift_between(0, point(0, 10), place)) fails :out_of_reach
}

test "a load has to fit between its landing and the jib" {
  var lift = lift_between(0, point(40, 0), point(0, 3))
  lift.landing.height = 26_000
  lift.load.depth = 4000
  _ = route_of(open_site, lift)
  lift.load.depth = 4001
  expect route_of(open_site, lift) fails :too_high
}

test "a load that's too heavy at either end is refused" {
  (near, far) = (point(10, 0), point(0, 25))
  var lift = each(lift_between(0, near, far), lift_between(0, far, near))
  lift.load.weight = 3000
  _ = route_of(open_site, lift)
  lift.load.weight = 3001
  expect route_of(open_site, lift) fails :too_heavy(25_000)
}

test "a load that's too heavy only on the way is refused" {
  var crane = crane_at(0, 0)
  crane.reach.insert(1, ReachRow { radius: 21_000, capacity: 999 })
  lift = lift_between(0, point(10, 0), point(0, 25))
  expect route_of(plan_of([crane]), lift) fails :too_heavy(20_001)
}

const north_to_east = lift_between(0, point(0, 30), point(30, 0))

// The radius at which the load is slewed, and by how much.
fn loaded_slew(route: [Leg]) -> (Int, Int) {
  leg = route.first_where(leg => leg.phase.is_loaded and leg.turn != 0) else panic("no slew")
  (leg.start.radius, leg.turn)
}

test "a load is trolleyed in to pass a forbidden area, and a wide one farther" {
  // Its nearest corner is 25.46 m from the mast. In whole seconds, 25 m is as quick as 25.25 m.
  plan = Plan { ..open_site, forbidden_areas: [rectangle(18, 18, 60, 60)] }
  var lift = north_to_east
  expect loaded_slew(route_of(plan, lift)) == (25_000, 90_000)
  lift.load.radius = 3000
  expect loaded_slew(route_of(plan, lift)) == (22_000, 90_000)
}

test "a load goes the long way round if the short way is shut, but an empty hook needn't" {
  plan = Plan { ..open_site, forbidden_areas: [rectangle(1, 1, 60, 60)] }
  route = route_of(plan, north_to_east)
  expect loaded_slew(route) == (30_000, -270_000)
  expect route.last()?.turn == -90_000
}

test "a detour isn't taken where the load would be too heavy" {
  // Its farthest corner is 21.21 m from the mast.
  plan = Plan { ..open_site, forbidden_areas: [rectangle(1, 1, 15, 15)] }
  var lift = lift_between(0, point(0, 18), point(18, 0))
  expect loaded_slew(route_of(plan, lift)) == (21_250, 90_000)
  lift.load.weight = 5000
  expect loaded_slew(route_of(plan, lift)) == (18_000, -270_000)
}

test "a load is slewed at either limit of the trolley, if that's the only way through" {
  // The outer limit isn't a whole number of 250 mm steps from the inner one.
  var plan = open_site
  plan.cranes[0].min_radius = 3100
  var lift = north_to_east
  lift.load.radius = 990

  // The first ends 38.90 m from the mast, and the second shuts the long way round.
  plan.forbidden_areas = [rectangle(2, 2, 27, 28), rectangle(-60, -60, 0, 0)]
  expect loaded_slew(route_of(plan, lift)) == (40_000, 90_000)

  // This begins 4.24 m from the mast.
  plan.forbidden_areas[0] = rectangle(3, 3, 60, 60)
  expect loaded_slew(route_of(plan, lift)) == (3100, 90_000)
}

test "a lift is refused if it starts or ends in a forbidden area, or can't get round one" {
  area = each(rectangle(-1, 29, 1, 31), rectangle(29, -1, 31, 1), rectangle(-60, 10, 60, 11))
  plan = Plan { ..open_site, forbidden_areas: [rectangle(90, 90, 99, 99), area] }
  expect route_of(plan, north_to_east) fails :forbidden_area(1)
}

test "a jib passes over a lower crane, and goes the long way round a mast" {
  lift = lift_between(0, point(0, 10), point(10, 0))
  over = plan_of([crane_at(0, 0, 0, 34), crane_at(25, 25, 45, 30)])
  expect loaded_slew(route_of(over, lift)) == (10_000, 90_000)

  round = plan_of([crane_at(0, 0, 0, each(33, 20)), crane_at(25, 25, 45, 30)])
  expect loaded_slew(route_of(round, lift)) == (10_000, -270_000)
  expect route_of(round, lift).last()?.turn == 270_000
}

test "a jib passes under a parked jib only with room to spare" {
  lift = lift_between(0, point(0, 10), point(10, 0))
  _ = route_of(plan_of([crane_at(0, 0), crane_at(60, 0, 270, 34)]), lift)
  level = plan_of([crane_at(0, 0), crane_at(60, 0, 270, 33)])
  expect route_of(level, lift) fails :obstructed(1)
}

test "a deep load can't cross a parked jib that a shallow one can" {
  plan = plan_of([crane_at(0, 0, 0, 40), crane_at(25, 25, 45, 30)])
  var lift = north_to_east
  lift.load.depth = 6999
  expect loaded_slew(route_of(plan, lift)) == (30_000, 90_000)

  // The other counter-jib ends 25.36 m from this mast, and the clearance is 2 m.
  lift.load.depth = 7000
  expect loaded_slew(route_of(plan, lift)) == (23_000, 90_000)
}

test "a lift is refused if the counter-jib can't clear a neighbour's mast" {
  plan = plan_of([crane_at(0, 0), crane_at(-11, 0, 180, 50)])
  expect route_of(plan, north_to_east) fails :obstructed(1)
}

test "a load has to clear its own mast" {
  var lift = lift_between(0, point(0, 30), point(5, 0))
  lift.load.radius = 5000
  _ = route_of(open_site, lift)
  lift.load.radius = each(5001, 6000)
  expect route_of(open_site, lift) fails :obstructed(0)
}
