// Moves the cranes along their routes. Whoever decides when they move, they can't break the rules
// that are claimed here.

import ./airspace { Airspace, Sector }
import ./crane { Leg, Phase, Pose }
import ./hazards { is_safe }
import ./plan { Plan, are_parked_too_close }
import ./reach { is_rated }
import ./route { Route, Stage }
import ./routing { are_best, are_safe, are_whole, route_all }
import ./sectors { are_separated, keeps_out, shared_sector }
import ./sweep { fouls_parked }

// How far a crane has got with a lift.
pub data Progress { lift: Size, stage: Size, elapsed: Size }

pub data Work { lift: Size, phase: Phase }

// Where a crane is, and what it's doing.
pub data Position {
  pose: Pose,
  // The hook's place on the site drawing.
  hook_x: Int,
  hook_y: Int,
  // None while the crane is parked.
  work: Work?,
  // The sectors that its present movement passes through.
  inside: List<Sector>,
  // The sectors that belong to it.
  holds: List<Sector>,
}

pub type Fleet {
  pub readonly plan: Plan,
  pub readonly routes: List<Route>,
  pub readonly airspace: Airspace,
  // For each crane. It's none for one that's parked.
  pub readonly progress: List<Progress?>,
}
  claim every method {
    identical(@plan, old @plan) and identical(@routes, old @routes)
  }
  claim @plan.is_valid()
  claim are_safe(@plan, @routes)
  claim are_whole(@plan, @routes)
  claim are_best(@plan, @routes)
  claim are_separated(@plan, @routes)
  claim @progress.size == @plan.cranes.size
  // A crane works on its own lift, and holds every sector on the rest of its route.
  claim every crane, entry in @progress {
    if entry is some(progress) {
      progress.lift < @routes.size
        and @plan.lifts[progress.lift].crane == crane
        and progress.stage < @routes[progress.lift].stages.size
        and progress.elapsed < @routes[progress.lift].stages[progress.stage].leg.seconds
        and holds_rest(@airspace, crane, @routes[progress.lift], progress.stage)
    }
  }

spec fn holds_rest(airspace: Airspace, crane: Int, route: Route, first: Size) -> Bool {
  every at in first..route.stages.size {
    every sector in route.stages[at].sectors {
      airspace.holders.get(sector) is some(holder) and holder == crane
    }
  }
}

// How many seconds of its route a crane has done.
pub spec fn seconds_done(routes: [Route], progress: Progress) -> Int {
  if progress.lift >= routes.size { return 0 }
  routes[progress.lift].seconds_before(progress.stage) + progress.elapsed
}

// The lift and the leg that a crane is on, or none if it's parked.
spec fn Fleet.movement(self, crane: Int) -> (Size, Leg)? {
  progress = try try @progress.get(crane)
  (progress.lift, @routes[progress.lift].stages[progress.stage].leg)
}

// Whether what two cranes are doing now has passed a check against each other.
pub spec fn Fleet.are_apart(self, a: Int, b: Int) -> Bool {
  0 <= b < a < @plan.cranes.size and match (@movement(a), @movement(b)) {
    (none, none) => not are_parked_too_close(@plan.cranes[a], @plan.cranes[b], @plan.clearance)
    (some((lift, leg)), none) => not fouls_parked(
      @plan.cranes[a],
      @plan.lifts[lift].load,
      leg,
      @plan.cranes[b],
      @plan.clearance,
    )
    (none, some((lift, leg))) => not fouls_parked(
      @plan.cranes[b],
      @plan.lifts[lift].load,
      leg,
      @plan.cranes[a],
      @plan.clearance,
    )
    (some((lift, leg)), some((other, other_leg))) => keeps_out(
      @plan,
      @plan.lifts[lift],
      leg,
      @plan.lifts[other],
      other_leg,
    ) or keeps_out(@plan, @plan.lifts[other], other_leg, @plan.lifts[lift], leg)
  }
}

// Two working cranes can't both hold the sector that they share, so one of them is keeping out.
pub proof fn cranes_are_apart(fleet: Fleet, a: Int, b: Int) {
  require 0 <= b < a < fleet.plan.cranes.size

  claim fleet.are_apart(a, b)

  if fleet.progress[a] is some(one) and fleet.progress[b] is some(other) {
    prove not (fleet.stage(one).sectors.has(shared_sector(a, b))
      and fleet.stage(other).sectors.has(shared_sector(b, a)))
  }
}

// Whether the position is the crane's parking place, or else is on its present leg, which is safe.
pub spec fn Fleet.is_at(self, crane: Int, position: Position) -> Bool {
  0 <= crane < @plan.cranes.size and match @movement(crane) {
    none => position.work is none and position.pose == @plan.cranes[crane].parked()
    some((lift, leg)) => position.work == Work { lift, phase: leg.phase }
      and leg.covers(position.pose)
      and is_safe(@plan, @plan.lifts[lift], leg)
  }
}

pub fn Fleet.new(plan: Plan) -> Fleet {
  proved require plan.is_valid()

  claim result.plan == plan

  progress = List<Progress?>.filled(plan.cranes.size, none)
  Fleet { plan, routes: route_all(plan), airspace: Airspace.new(), progress }
}

// Starts the lift if it can have all of its sectors. Otherwise its crane stays parked, in the
// queue.
pub fn Fleet.try_start(edit self, lift: Size) -> Bool {
  require @progress[@plan.lifts[lift].crane] is none, @routes[lift].refusal is none

  spec own = (old @plan).lifts[lift].crane

  // It starts exactly when all of its sectors are free, and it's this crane's turn for them.
  claim result == every stage in @routes[lift].stages {
    every sector in stage.sectors { (old @airspace).is_open_to(own, sector) }
  }

  claim if result {
    @progress == (old @progress).with_item_at(own, Progress { lift, stage: 0, elapsed: 0 })
  }

  claim if not result {
    @progress == old @progress and every sector: Sector {
      @airspace.holders.get(sector) == (old @airspace).holders.get(sector)
    }
  }

  crane = @plan.lifts[lift].crane
  if not @airspace.reserve(crane, @routes[lift].sectors_from(0)) { return false }
  @progress[crane] = Progress { lift, stage: 0, elapsed: 0 }
  true
}

// Moves a working crane on, at most to the end of its stage.
pub fn Fleet.move(edit self, crane: Size, seconds: Size) {
  proved require crane < @progress.size
    and @seconds_left_in_stage(crane) is some(left)
    and seconds <= left

  claim every other in 0..@progress.size {
    other == crane or @progress[other] == (old @progress)[other]
  }

  // It does just that many seconds of its lift, and only parks at the end of it.
  claim (old @progress)[crane] is some(was) and match @progress[crane] {
    some(now) =>
      now.lift == was.lift and seconds_done(@routes, now) == seconds_done(@routes, was) + seconds
    none => @routes[was.lift].seconds() == seconds_done(@routes, was) + seconds
  }

  progress = @progress[crane] else panic("only a working crane is moved")
  if progress.elapsed + seconds < @stage(progress).leg.seconds {
    @progress[crane] = Progress { ..progress, elapsed: progress.elapsed + seconds }
    return
  }

  route = @routes[progress.lift]
  next = Progress { lift: progress.lift, stage: progress.stage + 1, elapsed: 0 }
  @airspace.release(crane, route.sectors_from(next.stage))
  @progress[crane] = if next.stage < route.stages.size { next } else { none }
}

pub fn Fleet.seconds_left_in_stage(self, crane: Size) -> Size? {
  progress = try @progress[crane]
  @stage(progress).leg.seconds - progress.elapsed
}

pub fn Fleet.work(self, crane: Size) -> Work? {
  progress = try @progress[crane]
  Work { lift: progress.lift, phase: @stage(progress).leg.phase }
}

pub fn Fleet.position(self, crane: Size) -> Position {
  claim @is_at(crane, result)
  claim every sector: Sector {
    result.holds.has(sector) == (@airspace.holders.get(sector) == crane)
  }

  claim if @progress[crane] is some(progress) { result.inside == @stage(progress).sectors }
  claim every sector in result.inside { result.holds.has(sector) }

  claim if result.work is some(work) and work.phase.is_loaded {
    is_rated(@plan.cranes[crane].reach, @plan.lifts[work.lift].load.weight, result.pose.radius)
  }

  var pose = @plan.cranes[crane].parked(), inside = List<Sector>()
  if @progress[crane] is some(progress) {
    pose = @stage(progress).leg.pose_after(progress.elapsed)
    inside = @stage(progress).sectors
  }

  (hook_x, hook_y) = @plan.cranes[crane].mast.moved(pose.bearing, pose.radius)
  holds = @airspace.held_by(crane)
  Position { pose, hook_x, hook_y, work: @work(crane), inside, holds }
}

fn Fleet.stage(self, progress: Progress) -> read Stage {
  @routes[progress.lift].stages[progress.stage]
}
