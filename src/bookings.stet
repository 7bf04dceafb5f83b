// Which trucks need a berth, and from when.

import ./plan { Plan }
import ./sectors { Route }
import ./units { Time }

pub data Booking {
  berth: Size,
  // When the truck joins the queue.
  queued_at: Time,
  // Its lifts that weren't refused.
  loads: List<Size>,
}

// Returns each truck's booking. One that's unloaded at the kerb, or has no accepted load, has none.
pub fn bookings_of(plan: Plan, routes: [Route]) -> List<Booking?> {
  var loads = List.filled(plan.trucks.size, List<Size>())
  for id, lift in plan.lifts {
    if lift.truck is some(truck) and routes[id].refusal is none { loads[truck].push(id) }
  }

  List.filled_by(loads.size, truck => booking_of(plan, truck, loads[truck]))
}

fn booking_of(plan: Plan, truck: Size, loads: [Size]) -> Booking? {
  berth = try plan.trucks[truck].berth
  first_wanted = try loads.map(lift => plan.lifts[lift].not_before).min()
  Booking { berth, queued_at: max(plan.trucks[truck].arrives_at, first_wanted), loads }
}
