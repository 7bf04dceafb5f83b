// Why a day with one berth always ends, once its trucks queue after those that they need.

part of deadlock

pub proof fn one_berth_has_no_ring(plan: Plan, routes: [Route], bookings: [Booking?]) {
  require plan.is_valid(), plan.uses_one_berth(), are_true_bookings(plan, routes, bookings)

  claim not has_ring(plan, bookings)

  prove every ring: List<Size> {
    if is_ring(plan, bookings, ring) { not ring.has(ring[0]) }
  } by {
    lift_is_in_no_ring(plan, routes, bookings, ring, ring[0])
  }
}

proof fn lift_is_in_no_ring(
  plan: Plan,
  routes: [Route],
  bookings: [Booking?],
  ring: [Size],
  lift: Size,
) {
  require plan.is_valid(), plan.uses_one_berth(), are_true_bookings(plan, routes, bookings)
  require is_ring(plan, bookings, ring)
  decreases lift

  claim not ring.has(lift)

  if plan.lifts.get(lift)?.follows is some(leader) {
    lift_is_in_no_ring(plan, routes, bookings, ring, leader)
  }

  prove every truck in 0..bookings.size {
    every load in 0..plan.lifts.size {
      if is_booked_load(bookings, truck, load) { not ring.has(load) }
    }
  } by {
    chain_is_in_no_ring(plan, routes, bookings, ring, truck, load, load)
  }
}

spec fn is_booked_load(bookings: [Booking?], truck: Int, load: Size) -> Bool {
  bookings.get(truck) is some(some(booking)) and booking.loads.has(load)
}

// `lift` is the load, or one that comes before it in its chain. So it only waits for the lift that
// it follows, and for trucks that are ahead of the load's.
proof fn chain_is_in_no_ring(
  plan: Plan,
  routes: [Route],
  bookings: [Booking?],
  ring: [Size],
  truck: Size,
  load: Size,
  lift: Size,
) {
  require plan.is_valid(), plan.uses_one_berth(), are_true_bookings(plan, routes, bookings)
  require is_ring(plan, bookings, ring),
    is_booked_load(bookings, truck, load),
    lift < plan.lifts.size
  require every other in 0..bookings.size {
    if plan.brings(other, lift) or follows_load_of(plan, lift, other) {
      other == truck or follows_load_of(plan, load, other)
    }
  }

  decreases (max(bookings[truck]?.queued_at else 0, 0), truck, lift)

  claim not ring.has(lift)

  if plan.lifts[lift].follows is some(leader) {
    chain_is_in_no_ring(plan, routes, bookings, ring, truck, load, leader)
  }

  if plan.lifts[lift].truck is some(own) and own != truck and bookings[own] is not none {
    prove needs(plan, routes, truck, own)
  }

  prove every ahead in 0..bookings.size {
    every other in 0..plan.lifts.size {
      if is_ahead(bookings, ahead, truck) and is_booked_load(bookings, ahead, other) {
        not ring.has(other)
      }
    }
  } by {
    chain_is_in_no_ring(plan, routes, bookings, ring, ahead, other, other)
  }
}
