// A plan whose numbers are all in range. Everything in it is known by its position in its list.

import ./crane { Crane, Leg }
import ./geometry { Point }
import ./outline { EdgePair, first_tangle, is_first_offence, is_tangled }
import ./ranges { OutOfRange }
import ./stoppages { Stoppage }
import ./sweep { fouls_parked, no_load }
import ./units { Height, Kilograms, Length, Seconds, Time }

pub data Plan {
  cranes: List<Crane>,
  clearance: Clearance,
  // No part of a suspended load may pass over these. A jib or an empty hook may.
  forbidden_areas: List<Area>,
  trucks: List<Truck>,
  lifts: List<Lift>,
  // These may overlap, and be in any order.
  weather: List<Stoppage>,
  berths: List<Berth> = [],
  // These may overlap too.
  gate_closures: List<Stoppage> = [],
}

// Two cranes always stay more than this many millimetres apart, one way or the other. Masts, jibs
// and ropes are taken to be lines, so allow for their thickness here.
pub data Clearance { horizontal: Length, vertical: Length }

// A polygon, with its corners in order, either way round. It may be concave. It may not cross or
// touch itself, unless its corners are all on one line.
pub data Area { corners: List<Point> }

// A delivery, which may bring the loads of several lifts.
pub data Truck {
  arrives_at: Time,
  // None if it's unloaded at the kerb.
  berth: Size? = none,
}

// Room for one truck, and how long the drive along the lane takes each way.
pub data Berth { drive_in_seconds: Seconds, drive_out_seconds: Seconds }

// A request for a crane to move one load.
pub data Lift {
  crane: Size,
  load: Load,
  pickup: Place,
  landing: Place,
  // How long it takes to attach the load to the hook.
  rigging_seconds: Seconds,
  unrigging_seconds: Seconds,
  // The crane doesn't start on the lift before this time.
  not_before: Time,
  // The truck that brings the load, or none if it's already on the site.
  truck: Size?,
  // An earlier lift, which has to be done before this one starts.
  follows: Size? = none,
}

pub data Load {
  // Kilograms, including the slings.
  weight: Kilograms,
  // How many millimetres it sticks out from the hook, however it spins.
  radius: Length,
  // How many millimetres its underside hangs below the hook.
  depth: Length,
}

// Somewhere that a load rests, with the height of the surface in millimetres.
pub data Place { point: Point, height: Height }

// Why a plan is rejected.
pub type BadPlan =
  | bad_reach_table(Size)
  | parked_too_close(CranePair)
  | too_few_corners(Size)
  | unknown_crane(Size)
  | unknown_truck(Size)
  | backwards_stoppage(Size)
  | tangled_outline(Tangle)
  | out_of_range(OutOfRange)
  | unknown_berth(Size)
  | backwards_closure(Size)
  | follows_no_earlier_lift(Size)
  // This lift's truck would hold its berth for ever, if it drove in.
  | deadlock(Size)

pub data CranePair { first: Size, second: Size }

pub data Tangle { area: Size, edges: EdgePair }

BadPlan is Shown {
  fn text(self) -> Text {
    match self {
      :bad_reach_table(crane) =>
        "crane {crane}'s reach table has to rise, and end between min_radius and the jib's tip"
      :parked_too_close(pair) => "cranes {pair.first} and {pair.second} are too close when parked"
      :too_few_corners(area) => "forbidden area {area} has fewer than three corners"
      :unknown_crane(lift) => "lift {lift} names a crane that isn't in the plan"
      :unknown_truck(lift) => "lift {lift} names a truck that isn't in the plan"
      :backwards_stoppage(stoppage) => "stoppage {stoppage} ends before it begins"
      :tangled_outline(Tangle { area, edges }) =>
        "forbidden area {area} crosses or touches itself, at edges {edges.first} and {edges.second}"
      :out_of_range(number) => "{number}"
      :unknown_berth(truck) => "truck {truck} names a berth that isn't in the plan"
      :backwards_closure(closure) => "gate closure {closure} ends before it begins"
      :follows_no_earlier_lift(lift) => "lift {lift} has to follow an earlier lift"
      :deadlock(lift) =>
        "lift {lift} follows a lift that can't be done until lift {lift}'s truck has left its berth"
    }
  }
}

// Says what's wrong, in words.
export fn BadPlan.message(self) -> Text { "{self}" }

// The earliest that the lift can start, if it waits for no berth and no other lift.
pub fn Plan.ready_at(self, lift: Size) -> Time {
  truck = @lifts[lift].truck else return @lifts[lift].not_before
  max(@lifts[lift].not_before, @trucks[truck].arrives_at)
}

// The berth that the lift's truck is for. It's none if there's no truck, or that's at the kerb.
pub fn Plan.berth_of(self, lift: Size) -> Size? { @trucks[try @lifts[lift].truck].berth }

pub spec fn Plan.brings(self, truck: Int, lift: Int) -> Bool {
  0 <= lift < @lifts.size and @lifts[lift].truck is some(own) and own == truck
}

// Whether all the trucks that name a berth name the same one.
pub spec fn Plan.uses_one_berth(self) -> Bool {
  every truck in @trucks {
    every other in @trucks {
      truck.berth is none or other.berth is none or truck.berth == other.berth
    }
  }
}

pub spec fn Plan.is_valid(self) -> Bool {
  @cranes.all(crane => has_usable_reach(crane))
    and @are_parked_apart()
    and @forbidden_areas.all(area => area.corners.size >= 3 and not is_tangled(area.corners))
    and @lifts.all(lift => lift.crane < @cranes.size)
    and @lifts.all(lift => if lift.truck is some(truck) { truck < @trucks.size })
    and every id, lift in @lifts {
      if lift.follows is some(leader) { leader < id }
    }
    and @weather.all(stoppage => stoppage.from <= stoppage.until)
    and @trucks.all(truck => if truck.berth is some(berth) { berth < @berths.size })
    and @gate_closures.all(closure => closure.from <= closure.until)
}

spec fn Plan.are_parked_apart(self) -> Bool {
  every id, crane in @cranes {
    every other in 0..id { not are_parked_too_close(crane, @cranes[other], @clearance) }
  }
}

spec fn is_first_tangle(areas: [Area], tangle: Tangle) -> Bool {
  areas.get(tangle.area) is some(area)
    and is_tangled(area.corners)
    and is_first_offence(area.corners, tangle.edges)
    and every earlier in 0..tangle.area { not is_tangled(areas[earlier].corners) }
}

pub fn Plan.validate(self) fails BadPlan {
  claim succeeds == @is_valid()
  claim never fails :out_of_range(_)
  claim if fails :tangled_outline(tangle) { is_first_tangle(@forbidden_areas, tangle) }

  for id, crane in @cranes {
    if not has_usable_reach(crane) { fail :bad_reach_table(id) }
    clash = @cranes[..id].find_where(other => are_parked_too_close(crane, other, @clearance))
    if clash is some(first) { fail :parked_too_close(CranePair { first, second: id }) }
  }

  for id, area in @forbidden_areas {
    if area.corners.size < 3 { fail :too_few_corners(id) }
    if first_tangle(area.corners) is some(edges) {
      fail :tangled_outline(Tangle { area: id, edges })
    }
  }

  for id, lift in @lifts {
    if lift.crane >= @cranes.size { fail :unknown_crane(id) }
    if lift.truck is some(truck) and truck >= @trucks.size { fail :unknown_truck(id) }
    if lift.follows is some(leader) and leader >= id { fail :follows_no_earlier_lift(id) }
  }

  for id, stoppage in @weather {
    if stoppage.until < stoppage.from { fail :backwards_stoppage(id) }
  }

  for id, truck in @trucks {
    if truck.berth is some(berth) and berth >= @berths.size { fail :unknown_berth(id) }
  }

  for id, closure in @gate_closures {
    if closure.until < closure.from { fail :backwards_closure(id) }
  }
}

fn has_usable_reach(crane: Crane) -> Bool {
  last = crane.reach.last() else return false
  for at in 1..crane.reach.size {
    if crane.reach[at - 1].radius >= crane.reach[at].radius { return false }
  }

  crane.min_radius <= last.radius <= crane.jib
}

// The lower jib is the one that could touch the other crane.
pub fn are_parked_too_close(a: Crane, b: Crane, clearance: Clearance) -> Bool {
  (lower, higher) = if a.height <= b.height { (a, b) } else { (b, a) }
  fouls_parked(lower, no_load, Leg.stop(:fetching, lower.parked(), 1), higher, clearance)
}
