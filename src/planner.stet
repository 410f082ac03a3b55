// Decides which steps to take, from what the caller wishes for.
//
// Each component has a target, which is the height that it's heading for. A change only visits the
// components that it could affect, so reporting one step doesn't cost a pass over the whole tree.
import ./contenders { Contenders, Rank }
import ./positions { Direction, Height, Outcome, Positions, Seat, Serial, Top }

// The number tells this step from any other attempt at the same rung.
pub data Step { number: Int, serial: Serial, direction: Direction, height: Height }

pub data Plan {
  desired: Height = 0,
  // When the desired height was last set, or 0 if it never was.
  rank: Rank = 0,
  cap: Height,
  target: Height = 0,
  running: Step? = none,
  // The last step to end, if it failed and hasn't been retried.
  failed: Step? = none,
  // The components whose targets depend on this one's.
  dependents: Set<Serial> = Set(),
}

// How high a component would go if no other were in its way.
fn Plan.own_limit(self) -> Height {
  wished = min(@desired, @cap)
  if @failed is some(step) and step.direction == :enter {
    min(wished, step.height - 1)
  } else {
    wished
  }
}

pub type Planner {
  pub readonly positions: Positions,
  pub readonly plans: Map<Serial, Plan> = Map(),
  contenders: Contenders = Contenders.new(),
  // The components whose plans may be out of date. It's empty between calls.
  stale: Deque<Serial> = Deque(),
  // The components that may have become ready for a step since the last were handed out.
  maybe_ready: Set<Serial> = Set(),
  attached_count: Int = 0,
  wish_count: Int = 0,
  step_count: Int = 0,
}

pub fn Planner.new(top: Top) -> Planner { Planner { positions: Positions.new(top) } }

pub fn Planner.attach(edit self, parent: Serial?, group: Text?) -> Serial {
  @attached_count += 1
  serial = @attached_count
  @positions.add(serial, parent, group)
  @plans[serial] = Plan { cap: @positions.top }
  if parent is some(above) { @plans[above].dependents.add(serial) }
  serial
}

pub fn Planner.set_desired(edit self, serial: Serial, desired: Height) {
  @wish_count += 1
  rank = @wish_count
  @revise(serial, (edit plan) => {
    plan.desired = desired
    plan.rank = rank
  })
}

pub fn Planner.set_cap(edit self, serial: Serial, cap: Height) {
  @revise(serial, (edit plan) => plan.cap = cap)
}

pub fn Planner.retry(edit self, serial: Serial) {
  @revise(serial, (edit plan) => plan.failed = none)
}

// Starts every step that's wanted and safe, in the order that the components were attached.
pub fn Planner.next_steps(edit self) -> List<Step> {
  // Clearing the set would keep its memory, and make each later call pay for the largest batch.
  serials = replace(edit @maybe_ready, Set()).keys().sorted()
  var steps = List<Step>()
  for serial in serials {
    if @start_step(serial) is some(step) { steps.push(step) }
  }

  steps
}

fn Planner.start_step(edit self, serial: Serial) -> Step? {
  height = @positions.all[serial].height
  target = @plans[serial].target
  if height == target { return none }

  direction: Direction = if height < target { :enter } else { :exit }
  if @plans[serial].failed?.direction == direction { return none }
  if not @positions.begin(serial, direction) { return none }

  @step_count += 1
  crossed = if direction == :enter { height + 1 } else { height }
  step = Step { number: @step_count, serial, direction, height: crossed }
  @plans[serial].running = step
  step
}

pub fn Planner.is_running(self, step: Step) -> Bool {
  @plans.get(step.serial) is some(plan) and plan.running == step
}

pub fn Planner.finish(edit self, step: Step, outcome: Outcome) {
  require @is_running(step)

  serial = step.serial
  @positions.finish(serial, outcome)

  // Ending up on the step's rung lets children follow, and ending up below it lets the parent down.
  if @positions.all[serial].height == step.height {
    @mark_dependents(serial)
  } else if @positions.all[serial].parent is some(parent) {
    @stale.push_back(parent)
  }

  @revise(serial, (edit plan) => {
    plan.running = none
    plan.failed = if outcome == :failed { step } else { none }
  })
}

// Changes a component's plan, which may bring it into the contest for the top or take it out.
fn Planner.revise(edit self, serial: Serial, change: fn(edit Plan)) {
  @withdraw(serial)
  change(edit @plans[serial])
  @contend(serial)
  @reconsider(serial)
}

fn Planner.withdraw(edit self, serial: Serial) {
  seat = @seat_of(serial) else return
  @contenders.remove(seat, @plans[serial].rank)
  @mark_favorite(seat)
}

fn Planner.contend(edit self, serial: Serial) {
  if @plans[serial].own_limit() < @positions.top { return }
  seat = @seat_of(serial) else return
  @mark_favorite(seat)
  @contenders.add(seat, @plans[serial].rank, serial)
}

fn Planner.seat_of(self, serial: Serial) -> Seat? {
  position = @positions.all[serial]
  (position.parent, try position.group)
}

// Brings a component's plan up to date, and then every plan that depends on it.
fn Planner.reconsider(edit self, changed: Serial) {
  @stale.push_back(changed)
  while @stale.pop_front() is some(serial) {
    @maybe_ready.add(serial)
    target = @target_of(serial)
    if target != @plans[serial].target {
      @plans[serial].target = target
      @mark_dependents(serial)
    }
  }
}

fn Planner.mark_dependents(edit self, serial: Serial) {
  for dependent in @plans[serial].dependents { @stale.push_back(dependent) }
}

// Only a seat's favorite can be waiting for it, so no other sibling has to hear of a change.
fn Planner.mark_favorite(edit self, seat: Seat) {
  if @contenders.favorite(seat) is some(favorite) { @stale.push_back(favorite) }
}

fn Planner.target_of(self, serial: Serial) -> Height {
  min(@plans[serial].own_limit(), @limit_under(serial, @positions.all[serial].parent))
}

// How high a parent and its other children let a component go.
fn Planner.limit_under(self, serial: Serial, parent: Serial?) -> Height {
  limit = if parent is some(above) { @plans[above].target } else { @positions.top }
  group = @positions.all[serial].group else return limit
  if @contenders.favorite((parent, group)) == serial {
    limit
  } else {
    min(limit, @positions.top - 1)
  }
}
