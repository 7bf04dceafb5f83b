// Moves the cranes along their routes. Whoever decides when they move, they can't break the rules
// that are claimed here.

import ./airspace { Airspace, Sector }
import ./crane { Phase, Pose }
import ./plan { BadPlan, Plan }
import ./reach { is_rated }
import ./sectors { Route, Stage, are_safe, are_whole, route_all }

// How far a crane has got with a lift.
pub data Progress { lift: Size, stage: Size, elapsed: Size }

pub data Work { lift: Size, phase: Phase }

// Where a crane is, and what it's doing.
pub data Position {
  pose: Pose,
  // The hook's place on the site drawing.
  hook_x: Int,
  hook_y: Int,
  // None while the crane is parked.
  work: Work?,
  // The sectors that its present movement passes through.
  inside: List<Sector>,
  // The sectors that belong to it.
  holds: List<Sector>,
}

pub type Fleet {
  pub readonly plan: Plan,
  pub readonly routes: List<Route>,
  pub readonly airspace: Airspace,
  // For each crane. It's none for one that's parked.
  pub readonly progress: List<Progress?>,
}
  claim every method { @plan == old @plan }
  claim @plan.is_valid()
  claim are_safe(@plan, @routes)
  claim are_whole(@plan, @routes)
  // A crane works on its own lift, and holds every sector on the rest of its route.
  claim every crane, entry in @progress {
    if entry is some(progress) {
      progress.lift < @routes.size
        and @plan.lifts[progress.lift].crane == crane
        and holds_rest(@airspace, crane, @routes[progress.lift], progress.stage)
    }
  }

spec fn holds_rest(airspace: Airspace, crane: Int, route: Route, first: Size) -> Bool {
  every at in first..route.stages.size {
    every sector in route.stages[at].sectors {
      airspace.holders.get(sector) is some(holder) and holder == crane
    }
  }
}

pub fn Fleet.new(plan: Plan) -> Fleet fails BadPlan {
  claim succeeds == plan.is_valid()
  claim if succeeds { result.plan == plan }

  progress = List<Progress?>.filled(plan.cranes.size, none)
  Fleet { plan, routes: route_all(plan), airspace: Airspace.new(), progress }
}

// Starts the lift if it can have all of its sectors. Otherwise its crane stays parked, in the
// queue.
pub fn Fleet.try_start(edit self, lift: Size) -> Bool {
  require @progress[@plan.lifts[lift].crane] is none, @routes[lift].refusal is none

  claim if not result {
    @progress == old @progress and every sector: Sector {
      @airspace.holders.get(sector) == (old @airspace).holders.get(sector)
    }
  }

  crane = @plan.lifts[lift].crane
  if not @airspace.reserve(crane, @routes[lift].sectors_from(0)) { return false }
  @progress[crane] = Progress { lift, stage: 0, elapsed: 0 }
  true
}

// Moves a working crane on, at most to the end of its stage.
pub fn Fleet.move(edit self, crane: Size, seconds: Size) {
  progress = @progress[crane] else panic("only a working crane is moved")
  if progress.elapsed + seconds < @stage(progress).leg.seconds {
    @progress[crane] = Progress { ..progress, elapsed: progress.elapsed + seconds }
    return
  }

  route = @routes[progress.lift]
  next = Progress { lift: progress.lift, stage: progress.stage + 1, elapsed: 0 }
  @airspace.release(crane, route.sectors_from(next.stage))
  @progress[crane] = if next.stage < route.stages.size { next } else { none }
}

pub fn Fleet.seconds_left_in_stage(self, crane: Size) -> Size? {
  progress = try @progress[crane]
  @stage(progress).leg.seconds - progress.elapsed
}

pub fn Fleet.work(self, crane: Size) -> Work? {
  progress = try @progress[crane]
  Work { lift: progress.lift, phase: @stage(progress).leg.phase }
}

pub fn Fleet.position(self, crane: Size) -> Position {
  claim every sector in result.holds { @airspace.holders.get(sector) == crane }
  claim every sector in result.inside { result.holds.has(sector) }

  claim if result.work is some(work) and work.phase.is_loaded {
    is_rated(@plan.cranes[crane].reach, @plan.lifts[work.lift].load.weight, result.pose.radius)
  }

  var pose = @plan.cranes[crane].parked(), inside = List<Sector>()
  if @progress[crane] is some(progress) {
    pose = @stage(progress).leg.pose_after(progress.elapsed)
    inside = @stage(progress).sectors
  }

  (hook_x, hook_y) = @plan.cranes[crane].mast.moved(pose.bearing, pose.radius)
  holds = @airspace.held_by(crane)
  Position { pose, hook_x, hook_y, work: @work(crane), inside, holds }
}

fn Fleet.stage(self, progress: Progress) -> read Stage {
  @routes[progress.lift].stages[progress.stage]
}
