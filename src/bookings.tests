import ./fixtures { crane_at, lift_between, plan_of, point, two_berths }
import ./followers { followers_of }
import ./plan { Lift, Truck }
import ./routing { route_all }

fn load(not_before: Time, weight: Int = 1000) -> Lift {
  var lift = Lift { ..lift_between(0, point(30, 0), point(0, 30)), not_before, truck: 0 }
  lift.load.weight = weight
  lift
}

fn booking_for(berth: Size?, lifts: [Lift]) -> Booking? {
  trucks = [Truck { arrives_at: 1000, berth }]
  plan = Plan { ..plan_of([crane_at(0, 0)], lifts), trucks, berths: two_berths }
  routes = route_all(plan)
  bookings_of(plan, routes, followers_of(plan, routes))[0]
}

test "a truck queues once it has arrived, and the first of its accepted loads is wanted" {
  expect booking_for(1, [load(999)]) == Booking { berth: 1, queued_at: 1000, loads: [0] }
  expect booking_for(1, [load(3000), load(0, weight: 3001), load(2000)])
    == Booking { berth: 1, queued_at: 2000, loads: [0, 2] }
}

test "a truck needs no berth if it names none, or has no accepted load" {
  expect booking_for(none, [load(0)]) is none
  expect booking_for(0, []) is none
  expect booking_for(0, [load(0, weight: 3001)]) is none
}
