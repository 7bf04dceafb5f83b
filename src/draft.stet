// A plan as the planner writes it, before its numbers are checked. Its fields are plain Ints, since
// a value that broke its type's range would stop the call from C without saying where it was. These
// types become the structs in cranes.h, so their comments are for the planner.

import ./crane as cranes
import ./geometry
import ./plan as plans
import ./ranges { AreaCorner, CraneRow, Item, OutOfRange }
import ./reach
import ./stoppages

// Unless a field says otherwise, lengths are millimetres from 0 to 1,000,000, and heights are
// millimetres from -1,000,000 to 1,000,000. Times are seconds from 0 to 10,000,000,000.
pub data Plan {
  cranes: List<Crane>,
  clearance: Clearance,
  // No part of a suspended load may pass over these. A jib or an empty hook may.
  forbidden_areas: List<Area>,
  trucks: List<Truck>,
  lifts: List<Lift>,
  // These may overlap, and be in any order.
  weather: List<Stoppage>,
  // They share one lane, behind one gate.
  berths: List<Berth>,
  // No truck starts to drive in or out during these. They may overlap, and be in any order.
  gate_closures: List<Stoppage>,
}

// A point on the site drawing, in millimetres. x runs east, and y runs north. Each is from
// -10,000,000,000 to 10,000,000,000.
pub data Point { x: Int, y: Int }

// A crane with a level jib and a trolley. Lengths are in millimetres.
pub data Crane {
  mast: Point,
  // The height of the jib, which is as high as the hook goes.
  height: Int,
  jib: Int,
  counter_jib: Int,
  // As near to the mast as the trolley goes.
  min_radius: Int,
  // In order of rising radius. The last row is as far out as the trolley goes.
  reach: List<ReachRow>,
  // Millimetres in a second, from 1 to 1,000,000.
  hoist_speed: Int,
  // Millimetres in a second, from 1 to 1,000,000.
  trolley_speed: Int,
  // Thousandths of a degree in a second, from 1 to 1,000,000.
  slew_speed: Int,
  // Where the jib points between lifts: 0 to 359,999 thousandths of a degree, clockwise from north.
  parking_bearing: Int,
}

// A row of a reach table. It gives the capacity, of 0 kilograms or more, at each radius past the
// row before it, up to and including `radius`. Nothing is interpolated.
pub data ReachRow { radius: Int, capacity: Int }

// Two cranes always stay more than this many millimetres apart, one way or the other. Masts, jibs
// and ropes are taken to be lines, so allow for their thickness here.
pub data Clearance { horizontal: Int, vertical: Int }

// A polygon, with its corners in order, either way round. It may be concave. It may not cross or
// touch itself, unless its corners are all on one line.
pub data Area { corners: List<Point> }

// A delivery, which may bring the loads of several lifts.
pub data Truck {
  arrives_at: Int,
  // The position of its berth, from 0, or none if it's unloaded at the kerb.
  berth: Int?,
}

// Room for one truck. Its drive along the lane takes from 1 to 10,000,000,000 seconds each way.
pub data Berth { drive_in_seconds: Int, drive_out_seconds: Int }

// A request for a crane to move one load.
pub data Lift {
  // The crane's position in the plan, from 0.
  crane: Int,
  load: Load,
  pickup: Place,
  landing: Place,
  // How long it takes to attach the load to the hook, from 1 to 10,000,000,000.
  rigging_seconds: Int,
  // How long it takes to release the load, from 1 to 10,000,000,000.
  unrigging_seconds: Int,
  // The crane doesn't start on the lift before this time.
  not_before: Int,
  // The position of the truck that brings the load, from 0, or none if it's already on the site.
  truck: Int?,
  // The position of an earlier lift that has to be landed and unrigged first, from 0, or none.
  follows: Int?,
}

pub data Load {
  // 0 kilograms or more, including the slings.
  weight: Int,
  // How many millimetres it sticks out from the hook, however it spins.
  radius: Int,
  // How many millimetres its underside hangs below the hook.
  depth: Int,
}

// Somewhere that a load rests, with the height of the surface in millimetres.
pub data Place { point: Point, height: Int }

// Lightning or high wind stops the cranes at the time `from`, and they resume at `until`. As a gate
// closure, it shuts the gate for that time instead.
pub data Stoppage { from: Int, until: Int }

pub fn Plan.checked(self) -> plans.Plan fails OutOfRange {
  claim never panics
  claim if succeeds { @matches(result) }

  // A checked plan can hold any number that's in range, so this only fails for one that isn't.
  claim if fails {
    every plan: plans.Plan { not @matches(plan) }
  }

  claim if fails number { not number.least <= number.value <= number.most }

  plans.Plan {
    cranes: check_each(@cranes, (id, crane) => crane.checked(id)),
    clearance: @clearance.checked(:clearance),
    forbidden_areas: check_each(@forbidden_areas, (id, area) => area.checked(id)),
    trucks: check_each(@trucks, (id, truck) => truck.checked(:truck(id))),
    lifts: check_each(@lifts, (id, lift) => lift.checked(:lift(id))),
    weather: check_each(@weather, (id, stoppage) => stoppage.checked(:stoppage(id))),
    berths: check_each(@berths, (id, berth) => berth.checked(:berth(id))),
    gate_closures: check_each(@gate_closures, (id, closure) => closure.checked(:gate_closure(id))),
  }
}

// List.filled_by would do, but it claims nothing about its items if the closure can fail.
fn check_each<T, U>(items: [T], checked: fn(Size, T) -> U fails OutOfRange) -> List<U> {
  claim if succeeds {
    result.size == items.size and every at, item in items {
      checked(at, item) returns made and identical(made, result[at])
    }
  }

  var results = List<U>()
  for at, item in items { results.push(checked(at, item)) }
  results
}

fn Crane.checked(self, crane: Size) -> cranes.Crane {
  item = Item.crane(crane)
  cranes.Crane {
    mast: @mast.checked(item, "mast."),
    height: item.height("height", @height),
    jib: item.length("jib", @jib),
    counter_jib: item.length("counter_jib", @counter_jib),
    min_radius: item.length("min_radius", @min_radius),
    reach: check_each(@reach, (row, given) => given.checked(:reach_row(CraneRow { crane, row }))),
    hoist_speed: item.speed("hoist_speed", @hoist_speed),
    trolley_speed: item.speed("trolley_speed", @trolley_speed),
    slew_speed: item.speed("slew_speed", @slew_speed),
    parking_bearing: item.bearing("parking_bearing", @parking_bearing),
  }
}

fn ReachRow.checked(self, item: Item) -> reach.ReachRow {
  reach.ReachRow {
    radius: item.length("radius", @radius),
    capacity: item.kilograms("capacity", @capacity),
  }
}

fn Clearance.checked(self, item: Item) -> plans.Clearance {
  plans.Clearance {
    horizontal: item.length("horizontal", @horizontal),
    vertical: item.length("vertical", @vertical),
  }
}

fn Area.checked(self, area: Size) -> plans.Area {
  corners = check_each(@corners, (corner, given) => {
    given.checked(:corner(AreaCorner { area, corner }), "")
  })

  plans.Area { corners }
}

fn Truck.checked(self, item: Item) -> plans.Truck {
  plans.Truck {
    arrives_at: item.time("arrives_at", @arrives_at),
    berth: if @berth is some(berth) { item.position("berth.value", berth) } else { none },
  }
}

fn Berth.checked(self, item: Item) -> plans.Berth {
  plans.Berth {
    drive_in_seconds: item.seconds("drive_in_seconds", @drive_in_seconds),
    drive_out_seconds: item.seconds("drive_out_seconds", @drive_out_seconds),
  }
}

fn Lift.checked(self, item: Item) -> plans.Lift {
  plans.Lift {
    crane: item.position("crane", @crane),
    load: plans.Load {
      weight: item.kilograms("load.weight", @load.weight),
      radius: item.length("load.radius", @load.radius),
      depth: item.length("load.depth", @load.depth),
    },
    pickup: @pickup.checked(item, "pickup."),
    landing: @landing.checked(item, "landing."),
    rigging_seconds: item.seconds("rigging_seconds", @rigging_seconds),
    unrigging_seconds: item.seconds("unrigging_seconds", @unrigging_seconds),
    not_before: item.time("not_before", @not_before),
    truck: if @truck is some(truck) { item.position("truck.value", truck) } else { none },
    follows: if @follows is some(leader) { item.position("follows.value", leader) } else { none },
  }
}

fn Place.checked(self, item: Item, prefix: Str) -> plans.Place {
  plans.Place {
    point: @point.checked(item, "{prefix}point."),
    height: item.height("{prefix}height", @height),
  }
}

fn Point.checked(self, item: Item, prefix: Str) -> geometry.Point {
  geometry.Point { x: item.coordinate("{prefix}x", @x), y: item.coordinate("{prefix}y", @y) }
}

fn Stoppage.checked(self, item: Item) -> stoppages.Stoppage {
  stoppages.Stoppage { from: item.time("from", @from), until: item.time("until", @until) }
}

// Whether the two have the same numbers, in the same places.
pub spec fn Plan.matches(self, plan: plans.Plan) -> Bool {
  (@clearance.horizontal, @clearance.vertical)
      == (plan.clearance.horizontal, plan.clearance.vertical)
    and @cranes.size == plan.cranes.size
    and every id, crane in @cranes { crane.matches(plan.cranes[id]) }
    and @forbidden_areas.size == plan.forbidden_areas.size
    and every id, area in @forbidden_areas { area.matches(plan.forbidden_areas[id]) }
    and @trucks.size == plan.trucks.size
    and every id, truck in @trucks { truck.matches(plan.trucks[id]) }
    and @lifts.size == plan.lifts.size
    and every id, lift in @lifts { lift.matches(plan.lifts[id]) }
    and @weather.size == plan.weather.size
    and every id, stoppage in @weather { stoppage.matches(plan.weather[id]) }
    and @berths.size == plan.berths.size
    and every id, berth in @berths { berth.matches(plan.berths[id]) }
    and @gate_closures.size == plan.gate_closures.size
    and every id, closure in @gate_closures { closure.matches(plan.gate_closures[id]) }
}

spec fn Crane.matches(self, crane: cranes.Crane) -> Bool {
  @mast.matches(crane.mast)
    and (@height, @parking_bearing) == (crane.height, crane.parking_bearing)
    and (@jib, @counter_jib, @min_radius) == (crane.jib, crane.counter_jib, crane.min_radius)
    and (@hoist_speed, @trolley_speed) == (crane.hoist_speed, crane.trolley_speed)
    and @slew_speed == crane.slew_speed
    and @reach.size == crane.reach.size
    and every at, row in crane.reach {
      @reach[at].radius == row.radius and @reach[at].capacity == row.capacity
    }
}

spec fn Area.matches(self, area: plans.Area) -> Bool {
  @corners.size == area.corners.size
    and every at, corner in @corners { corner.matches(area.corners[at]) }
}

spec fn Truck.matches(self, truck: plans.Truck) -> Bool {
  (@arrives_at, @berth) == (truck.arrives_at, truck.berth)
}

spec fn Berth.matches(self, berth: plans.Berth) -> Bool {
  @drive_in_seconds == berth.drive_in_seconds and @drive_out_seconds == berth.drive_out_seconds
}

spec fn Lift.matches(self, lift: plans.Lift) -> Bool {
  (@crane, @not_before, @truck, @follows) == (lift.crane, lift.not_before, lift.truck, lift.follows)
    and @load == Load { weight: lift.load.weight, radius: lift.load.radius, depth: lift.load.depth }
    and @pickup.matches(lift.pickup)
    and @landing.matches(lift.landing)
    and (@rigging_seconds, @unrigging_seconds) == (lift.rigging_seconds, lift.unrigging_seconds)
}

spec fn Place.matches(self, place: plans.Place) -> Bool {
  @point.matches(place.point) and @height == place.height
}

spec fn Point.matches(self, point: geometry.Point) -> Bool { @x == point.x and @y == point.y }

spec fn Stoppage.matches(self, stoppage: stoppages.Stoppage) -> Bool {
  @from == stoppage.from and @until == stoppage.until
}
