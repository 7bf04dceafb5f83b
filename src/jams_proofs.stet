// Why a day with one berth always ends, once its trucks queue after those that they need.

part of jams

pub proof fn one_berth_has_no_jam(plan: Plan, routes: [Route], bookings: [Booking?]) {
  require plan.is_valid(), plan.uses_one_berth(), are_true_bookings(plan, routes, bookings)

  claim not has_jam(plan, bookings)

  prove every jam: List<Size> {
    if is_jam(plan, bookings, jam) { not jam.has(jam[0]) }
  } by {
    lift_is_in_no_jam(plan, routes, bookings, jam, jam[0])
  }
}

proof fn lift_is_in_no_jam(
  plan: Plan,
  routes: [Route],
  bookings: [Booking?],
  jam: [Size],
  lift: Size,
) {
  require plan.is_valid(), plan.uses_one_berth(), are_true_bookings(plan, routes, bookings)
  require is_jam(plan, bookings, jam)
  decreases lift

  claim not jam.has(lift)

  if plan.lifts.get(lift)?.follows is some(leader) {
    lift_is_in_no_jam(plan, routes, bookings, jam, leader)
  }

  prove every truck in 0..bookings.size {
    every load in 0..plan.lifts.size {
      if is_booked_load(bookings, truck, load) { not jam.has(load) }
    }
  } by {
    chain_is_in_no_jam(plan, routes, bookings, jam, truck, load, load)
  }
}

spec fn is_booked_load(bookings: [Booking?], truck: Int, load: Size) -> Bool {
  bookings.get(truck) is some(some(booking)) and booking.loads.has(load)
}

// `lift` is the load, or one that comes before it in its chain. So it only waits for the lift that
// it follows, and for trucks that are ahead of the load's.
proof fn chain_is_in_no_jam(
  plan: Plan,
  routes: [Route],
  bookings: [Booking?],
  jam: [Size],
  truck: Size,
  load: Size,
  lift: Size,
) {
  require plan.is_valid(), plan.uses_one_berth(), are_true_bookings(plan, routes, bookings)
  require is_jam(plan, bookings, jam), is_booked_load(bookings, truck, load), lift < plan.lifts.size
  require every other in 0..bookings.size {
    if plan.brings(other, lift) or follows_load_of(plan, lift, other) {
      other == truck or follows_load_of(plan, load, other)
    }
  }

  decreases (max(bookings[truck]?.queued_at else 0, 0), truck, lift)

  claim not jam.has(lift)

  if plan.lifts[lift].follows is some(leader) {
    chain_is_in_no_jam(plan, routes, bookings, jam, truck, load, leader)
  }

  if plan.lifts[lift].truck is some(own) and own != truck and bookings[own] is not none {
    prove needs(plan, routes, truck, own)
  }

  prove every ahead in 0..bookings.size {
    every other in 0..plan.lifts.size {
      if is_ahead(bookings, ahead, truck) and is_booked_load(bookings, ahead, other) {
        not jam.has(other)
      }
    }
  } by {
    chain_is_in_no_jam(plan, routes, bookings, jam, ahead, other, other)
  }
}
