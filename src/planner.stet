// Decides which steps to take, from what the caller wishes for.
//
// Each component has a target, which is the height that it's heading for. A change only visits the
// components that it could affect, so reporting one step doesn't cost a pass over the whole tree.
import ./contenders { Contenders, Rank }
import ./positions { Direction, Height, Outcome, Positions, Seat, Serial, Top }

// The number tells this step from any other attempt at the same rung.
pub data Step { number: Int, serial: Serial, direction: Direction, height: Height }

// A move that's waiting for room under its new parent. With none, the component becomes a root.
pub data Move { to: Serial? }

pub data Plan {
  desired: Height = 0,
  // When the desired height was last set, or 0 if it never was.
  rank: Rank = 0,
  cap: Height,
  target: Height = 0,
  running: Step? = none,
  // The last step to end, if it failed and hasn't been retried.
  failed: Step? = none,
  move: Move? = none,
  is_detaching: Bool = false,
  // Its children, and the components that are moving to it. These links never form a cycle.
  dependents: Set<Serial> = Set(),
}

// How high a component would go if no other were in its way.
fn Plan.own_limit(self) -> Height {
  if @is_detaching { return 0 }
  wished = min(@desired, @cap)
  if @failed is some(step) and step.direction == :enter {
    min(wished, step.height - 1)
  } else {
    wished
  }
}

pub type Planner {
  pub readonly positions: Positions,
  pub readonly plans: Map<Serial, Plan> = Map(),
  contenders: Contenders = Contenders.new(),
  // The components whose plans may be out of date. It's empty between calls.
  stale: Deque<Serial> = Deque(),
  // The components that may have become ready for a step since the last were handed out.
  maybe_ready: Set<Serial> = Set(),
  removed: List<Serial> = [],
  attached_count: Int = 0,
  wish_count: Int = 0,
  step_count: Int = 0,
}

pub fn Planner.new(top: Top) -> Planner { Planner { positions: Positions.new(top) } }

pub fn Planner.attach(edit self, parent: Serial?, group: Text?) -> Serial {
  @attached_count += 1
  serial = @attached_count
  @positions.add(serial, parent, group)
  @plans[serial] = Plan { cap: @positions.top }
  if parent is some(above) { @plans[above].dependents.add(serial) }
  serial
}

pub fn Planner.set_desired(edit self, serial: Serial, desired: Height) {
  @wish_count += 1
  rank = @wish_count
  @revise(serial, (edit plan) => {
    plan.desired = desired
    plan.rank = rank
  })
}

pub fn Planner.set_cap(edit self, serial: Serial, cap: Height) {
  @revise(serial, (edit plan) => plan.cap = cap)
}

pub fn Planner.retry(edit self, serial: Serial) {
  @revise(serial, (edit plan) => plan.failed = none)
}

// Whether a component is another, or is inside it, counting both parents of any that's moving.
pub fn Planner.is_within(self, inner: Serial, outer: Serial) -> Bool {
  var pending: List<Serial> = [inner], seen = Set<Serial>()
  while pending.pop() is some(serial) {
    if serial == outer { return true }
    if seen.has(serial) { continue }
    seen.add(serial)
    for parent in @parents_of(serial) {
      if parent is some(above) { pending.push(above) }
    }
  }

  false
}

// Replaces any move that's waiting. The new parent mustn't be within the component.
pub fn Planner.move(edit self, serial: Serial, parent: Serial?) {
  @cancel_move(serial)
  if parent != @positions.all[serial].parent {
    @withdraw(serial)
    @plans[serial].move = Move { to: parent }
    if parent is some(above) { @plans[above].dependents.add(serial) }
    @contend(serial)
  }

  @reconsider(serial)
}

fn Planner.cancel_move(edit self, serial: Serial) {
  move = @plans[serial].move.take() else return
  @withdraw_under(serial, move.to)
  if move.to is some(parent) { @plans[parent].dependents.swap_remove(serial) }
}

// Brings down a component and all that's inside it, and removes each of them once it's off. One
// that's moving shares the fate of its new parent, as it would if it had moved at once.
pub fn Planner.detach(edit self, root: Serial) {
  var pending: List<Serial> = [root]
  while pending.pop() is some(serial) {
    if @plans[serial].is_detaching { continue }
    for dependent in @plans[serial].dependents {
      if @destination_of(dependent) == serial { pending.push(dependent) }
    }

    @cancel_move(serial)
    @withdraw(serial)
    @plans[serial].is_detaching = true
    @stale.push_back(serial)
  }

  @reconsider(root)
}

// Returns the components that have been removed since the last call, children before parents.
pub fn Planner.take_removed(edit self) -> List<Serial> { replace(edit @removed, []) }

// Starts every step that's wanted and safe, in the order that the components were attached.
pub fn Planner.next_steps(edit self) -> List<Step> {
  // Clearing the set would keep its memory, and make each later call pay for the largest batch.
  serials = replace(edit @maybe_ready, Set()).keys().sorted()
  var steps = List<Step>()
  for serial in serials {
    if @start_step(serial) is some(step) { steps.push(step) }
  }

  steps
}

fn Planner.start_step(edit self, serial: Serial) -> Step? {
  height = @positions.all[serial].height
  target = @plans[serial].target
  if height == target { return none }

  direction: Direction = if height < target { :enter } else { :exit }
  if @plans[serial].failed?.direction == direction { return none }
  if not @positions.begin(serial, direction) { return none }

  @step_count += 1
  crossed = if direction == :enter { height + 1 } else { height }
  step = Step { number: @step_count, serial, direction, height: crossed }
  @plans[serial].running = step
  step
}

pub fn Planner.is_running(self, step: Step) -> Bool {
  @plans.get(step.serial) is some(plan) and plan.running == step
}

pub fn Planner.finish(edit self, step: Step, outcome: Outcome) {
  require @is_running(step)

  serial = step.serial
  @positions.finish(serial, outcome)

  // Ending up on the step's rung lets children follow, and ending up below it lets the parent down.
  if @positions.all[serial].height == step.height {
    @mark_dependents(serial)
  } else if @positions.all[serial].parent is some(parent) {
    @stale.push_back(parent)
  }

  @revise(serial, (edit plan) => {
    plan.running = none
    plan.failed = if outcome == :failed { step } else { none }
  })
}

// Changes a component's plan, which may bring it into the contest for the top or take it out.
fn Planner.revise(edit self, serial: Serial, change: fn(edit Plan)) {
  @withdraw(serial)
  change(edit @plans[serial])
  @contend(serial)
  @reconsider(serial)
}

fn Planner.withdraw(edit self, serial: Serial) {
  for parent in @parents_of(serial) { @withdraw_under(serial, parent) }
}

fn Planner.withdraw_under(edit self, serial: Serial, parent: Serial?) {
  seat = @seat_under(serial, parent) else return
  @contenders.remove(seat, @plans[serial].rank)
  @mark_favorite(seat)
}

fn Planner.contend(edit self, serial: Serial) {
  if @plans[serial].own_limit() < @positions.top { return }
  for parent in @parents_of(serial) {
    seat = @seat_under(serial, parent) else return
    @mark_favorite(seat)
    @contenders.add(seat, @plans[serial].rank, serial)
  }
}

// A moving component is bound by both parents, and contends under both. If it ignored the old one,
// it could hold the top there while it waits for a new parent that's waiting for the same seat.
fn Planner.parents_of(self, serial: Serial) -> List<Serial?> {
  parent = @positions.all[serial].parent
  if @plans[serial].move is some(move) { [parent, move.to] } else { [parent] }
}

fn Planner.destination_of(self, serial: Serial) -> Serial? {
  if @plans[serial].move is some(move) { move.to } else { @positions.all[serial].parent }
}

fn Planner.seat_under(self, serial: Serial, parent: Serial?) -> Seat? {
  (parent, try @positions.all[serial].group)
}

// Whether the top is left to this component by the exclusive siblings that it has under a parent.
fn Planner.is_favored_under(self, serial: Serial, parent: Serial?) -> Bool {
  seat = @seat_under(serial, parent) else return true
  @contenders.favorite(seat) == serial
}

// Brings a component's plan up to date, and then every plan that depends on it.
fn Planner.reconsider(edit self, changed: Serial) {
  @stale.push_back(changed)
  while @stale.pop_front() is some(serial) {
    // A component may be queued more than once, and have been removed on an earlier turn.
    if not @plans.has(serial) or @try_remove(serial) { continue }

    @try_move(serial)
    @maybe_ready.add(serial)
    target = @target_of(serial)
    if target != @plans[serial].target {
      @plans[serial].target = target
      @mark_dependents(serial)
    }
  }
}

fn Planner.mark_dependents(edit self, serial: Serial) {
  for dependent in @plans[serial].dependents { @stale.push_back(dependent) }
}

// Only a seat's favorite can be waiting for it, so no other sibling has to hear of a change.
fn Planner.mark_favorite(edit self, seat: Seat) {
  if @contenders.favorite(seat) is some(favorite) { @stale.push_back(favorite) }
}

fn Planner.target_of(self, serial: Serial) -> Height {
  var target = @plans[serial].own_limit()
  for parent in @parents_of(serial) {
    if parent is some(above) { target = min(target, @plans[above].target) }
    if not @is_favored_under(serial, parent) { target = min(target, @positions.top - 1) }
  }

  target
}

// Carries out a component's move, if it has one and there's room under the new parent by now.
fn Planner.try_move(edit self, serial: Serial) {
  move = @plans[serial].move else return
  position = @positions.all[serial]

  // A seat that's free is being kept for its favorite.
  if position.highest() == @positions.top and not @is_favored_under(serial, move.to) { return }
  if not @positions.reparent(serial, move.to) { return }

  @plans[serial].move = none
  @withdraw_under(serial, position.parent)
  @leave_parent(serial, position.parent)
}

fn Planner.try_remove(edit self, serial: Serial) -> Bool {
  if not @plans[serial].is_detaching { return false }
  parent = @positions.all[serial].parent
  if not @positions.remove(serial) { return false }

  @plans.swap_remove(serial)
  @maybe_ready.swap_remove(serial)
  @removed.push(serial)
  @leave_parent(serial, parent)
  true
}

fn Planner.leave_parent(edit self, serial: Serial, parent: Serial?) {
  above = parent else return
  @plans[above].dependents.swap_remove(serial)
  @stale.push_back(above)
}
