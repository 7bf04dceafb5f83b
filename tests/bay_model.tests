// A slow, plain model of the bay, which looks at every truck in every second.

import /src/bay { BayReport }
import /src/delays { Delay, DelayCause }
import /src/plan { Lift, Plan }

pub type Step = queued | driving_in | berthed | emptied | driving_out | left

pub type BayModel {
  plan: Plan,
  // For each truck, when it took each step so far.
  pub readonly steps: List<Map<Step, Int>>,
  // One for each second.
  pub readonly reports: List<BayReport> = [],
  pub readonly delays: List<Delay> = [],
}

pub fn BayModel.new(plan: Plan) -> BayModel {
  BayModel { plan, steps: List.filled(plan.trucks.size, Map<Step, Int>()) }
}

// The trucks whose latest step is this one, earliest first, and then in the plan's order.
fn BayModel.trucks_at(self, step: Step) -> List<Size> {
  List<Size>
    .filled_by(@steps.size, truck => truck)
    .filter(truck => @steps[truck].size == Int(step) + 1)
    .sorted_by(truck => @time_of(truck, step))
}

fn BayModel.time_of(self, truck: Size, step: Step) -> Int {
  @steps[truck].get(step) else panic("it has taken that step")
}

fn BayModel.berth_of(self, truck: Size) -> Size {
  @plan.trucks[truck].berth else panic("it isn't at the kerb")
}

fn BayModel.lane(self) -> Size? { (@trucks_at(:driving_in) + @trucks_at(:driving_out)).first() }

fn BayModel.holder(self, berth: Size) -> Size? {
  for truck, taken in @steps {
    if taken.has(:driving_in) and not taken.has(:left) and @berth_of(truck) == berth {
      return truck
    }
  }

  none
}

pub fn BayModel.end_drives(edit self, now: Int) {
  for truck in @trucks_at(:driving_in) {
    seconds = @plan.berths[@berth_of(truck)].drive_in_seconds
    if now == @time_of(truck, :driving_in) + seconds { @steps[truck][:berthed] = now }
  }

  for truck in @trucks_at(:driving_out) {
    seconds = @plan.berths[@berth_of(truck)].drive_out_seconds
    if now == @time_of(truck, :driving_out) + seconds { @steps[truck][:left] = now }
  }
}

// Takes the accepted lifts whose loads haven't been lifted off.
pub fn BayModel.tick(edit self, now: Int, unlifted: [Size]) {
  for id, truck in @plan.trucks {
    loads = unlifted.map(lift => @plan.lifts[lift]).filter(lift => lift.truck == id)
    is_due = loads.any(lift => @could_be_wanted(lift, now))
      and loads
        .flat_map(lift => trucks_needed_for(@plan, lift))
        .all(other => @steps[other].get(:queued) is some(time) and time < now)
    if truck.berth is not none and is_due and @steps[id].is_empty() { @steps[id][:queued] = now }
    if loads.is_empty() and @trucks_at(:berthed).has(id) { @steps[id][:emptied] = now }
  }

  is_shut = @plan.gate_closures.any(closure => closure.from <= now < closure.until)
  if not is_shut { @start_drives(now) }
  for truck in (@trucks_at(:queued) + @trucks_at(:emptied)).sorted() {
    @add_second(truck, @cause(truck, is_shut), now)
  }

  berths = List.filled_by(@plan.berths.size, berth => @holder(berth))
  @reports.push(BayReport { berths, lane: @lane(), queue: @trucks_at(:queued) })
}

// Whether the lift's soonest time has come.
fn BayModel.could_be_wanted(self, lift: Lift, now: Int) -> Bool {
  if lift.truck is some(truck) and now < @plan.trucks[truck].arrives_at { return false }
  if lift.follows is some(leader) and not @could_be_wanted(@plan.lifts[leader], now) {
    return false
  }

  lift.not_before <= now
}

// The trucks that this lift makes its own truck need.
pub fn trucks_needed_for(plan: Plan, lift: Lift) -> List<Size> {
  own = lift.truck else return []
  berth = plan.trucks[own].berth else return []
  var chain = List<Size>(), next = lift.follows
  while next is some(leader) {
    if plan.lifts[leader].truck is some(truck) { chain.push(truck) }
    next = plan.lifts[leader].follows
  }

  chain.filter(truck => truck != own and plan.trucks[truck].berth == berth)
}

fn BayModel.start_drives(edit self, now: Int) {
  for truck in @trucks_at(:emptied) {
    if @lane() is none { @steps[truck][:driving_out] = now }
  }

  for truck in @trucks_at(:queued) {
    if @lane() is none and @holder(@berth_of(truck)) is none { @steps[truck][:driving_in] = now }
  }
}

fn BayModel.cause(self, truck: Size, is_shut: Bool) -> DelayCause {
  match (is_shut, @holder(@berth_of(truck)), @lane()) {
    (true, _, _) => :gate_shut
    (_, some(holder), _) if holder != truck => :berth_held_by(holder)
    (_, _, some(driver)) => :lane_held_by(driver)
    else => panic("it would have driven")
  }
}

fn BayModel.add_second(edit self, truck: Size, cause: DelayCause, now: Int) {
  run = @delays.find_last_where(
    delay => (delay.truck, delay.cause, delay.until) == (truck, cause, now)
  )
  match run {
    some(at) => @delays[at].until += 1
    none => @delays.push(Delay { truck, cause, from: now, until: now + 1 })
  }
}

pub fn BayModel.is_visiting(self, truck: Size) -> Bool {
  @steps[truck].has(:queued) and not @steps[truck].has(:left)
}

pub fn BayModel.is_empty(self) -> Bool { @steps.all(taken => taken.is_empty() or taken.has(:left)) }
