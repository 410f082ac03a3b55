// Decides which steps to take, from what the caller wishes for.
//
// Each component has a target, which is the height that it's heading for. A change only visits the
// components that it could affect, so reporting one step doesn't cost a pass over the whole tree.

must only panic explicitly

part planner_terms

import ./bids { Bid, Bids, Rank }
import ./dependents { Dependents }
import ./layers { Layers }
import ./positions { Direction, Group, Height, Outcome, Position, Positions, Seat, Serial, Top }

// The number tells this step from any other attempt at the same rung.
pub data Step { number: Int, serial: Serial, direction: Direction, height: Height }

// A component's last failed step in each direction, until it's forgotten.
pub data Failures { entry: Step? = none, exit: Step? = none }

pub fn Failures.including(self, step: Step) -> Failures {
  match step.direction {
    :enter => Failures { ..self, entry: step }
    :exit => Failures { ..self, exit: step }
  }
}

// A move that's waiting for room under its new parent. With none, the component becomes a root.
pub data Move { to: Serial? }

pub data Plan {
  desired: Height = 0,
  // When the desired height was last set, or 0 if it never was.
  rank: Rank = 0,
  cap: Height,
  target: Height = 0,
  running: Step? = none,
  failed: Failures = Failures {},
  move: Move? = none,
  is_detaching: Bool = false,
  // Its children, and the components that are moving to it.
  dependents: Dependents = Dependents.new(),
}

// A change to a plan.
type Revision = wish(Height, Rank) | cap(Height) | failures(Failures)

// How high a component would go if no other were in its way.
fn Plan.own_limit(self) -> Height {
  proved require if @failed.entry is some(step) { step.height > 0 }

  if @is_detaching { return 0 }
  wished = min(@desired, @cap)
  if @failed.entry is some(step) { min(wished, step.height - 1) } else { wished }
}

// The highest stage at which a component has to hear of a parent's changes. It never heads above
// its own limit, but one that's moving also waits for room in every stage that it's still in.
fn Plan.reach(self, position: Position) -> Int {
  proved require if @failed.entry is some(step) { step.height > 0 }

  if @move is none { @own_limit() } else { max(@own_limit(), position.highest()) }
}

// Forgets a failed entry into a stage that the component no longer wishes for, and a failed exit
// from one that it's now meant to stay in. Neither changes its own limit, so no target changes.
fn Plan.forget_lapsed_failures(edit self) {
  if @failed.entry is some(step) and @desired < step.height { @failed.entry = none }
  if @failed.exit is some(step) and @target >= step.height { @failed.exit = none }
}

pub type Planner {
  pub readonly positions: Positions,
  pub readonly plans: Map<Serial, Plan> = Map(),
  bids: Bids = Bids.new(),
  // The components whose plans may be out of date. It's empty between calls.
  queue: Deque<Serial> = Deque(),
  // The components that may have become ready for a step, or to forget a failed one, since steps
  // were last asked for.
  maybe_ready: Set<Serial> = Set(),
  pub readonly removed: List<Serial> = [],
  attached_count: Int = 0,
  wish_count: Int = 0,
  step_count: Int = 0,
  layers: Layers = Layers.new(),
}
  // Each component has both a position and a plan, and its serial is never used again.
  claim every serial: Serial { @plans.has(serial) == @positions.all.has(serial) }
  claim every serial, _ in @plans { serial <= @attached_count }
  claim every serial in @removed { not @plans.has(serial) and serial <= @attached_count }
  claim every j in 0..@removed.size {
    every i in 0..j { @removed[i] != @removed[j] }
  }
  claim every serial in @maybe_ready { @plans.has(serial) }
  claim every serial, plan in @plans { plan.failures_stand() or @maybe_ready.has(serial) }
  // A plan's running step is the one that was begun at its position.
  claim every serial, plan in @plans {
    @positions.all.get(serial) is some(position)
      and plan.running?.direction == position.running
      and if plan.running is some(step) {
        step.serial == serial and step.height == position.highest()
      }
  }
  claim every serial, plan in @plans { plan.failed.are_steps_of(serial, @positions.top) }
  claim every _, plan in @plans {
    plan.desired <= @positions.top and plan.target <= @positions.top
  }
  // A component's dependents are just its children and those that are moving to it.
  claim every serial, plan in @plans {
    every dependent, _ in plan.dependents.all { depends_on(@positions, @plans, dependent, serial) }
  }
  claim every serial, position in @positions.all {
    if position.parent is some(above) {
      @plans.get(above) is some(parent) and parent.dependents.has(serial)
    }
  }
  claim every serial, plan in @plans {
    if plan.move is some(move) and move.to is some(above) {
      above != serial and @plans.get(above) is some(parent) and parent.dependents.has(serial)
    }
  }
  // Those links never form a cycle.
  claim every serial, plan in @plans {
    every dependent, _ in plan.dependents.all { @layers.depth(serial) < @layers.depth(dependent) }
  }
  // A move leads somewhere new, and a detach cancels it.
  claim every serial, plan in @plans {
    if plan.move is some(move) {
      not plan.is_detaching
        and @positions.all.get(serial) is some(position)
        and move.to != position.parent
    }
  }

pub fn Planner.new(top: Top) -> Planner {
  claim result.is_settled() and result.positions.top == top
  claim every serial: Serial { not result.knows(serial) }

  Planner { positions: Positions.new(top) }
}

pub fn Planner.plan(self, serial: Serial) -> read Plan {
  proved require @plans.has(serial)

  @plans[serial]
}

pub fn Planner.position(self, serial: Serial) -> read Position {
  proved require @plans.has(serial)

  @positions.all[serial]
}

// Replaces the group of that name, unless that would leave two siblings in its exclusive stages.
// Returns whether it did.
pub fn Planner.declare(edit self, group: Group) -> Bool {
  proved require @is_settled() and group.first_exclusive <= @positions.top
  claim result == not (old @positions).has_two_in(group.name, group.first_exclusive)
  claim @is_settled() and @has_same_facts(old self)
  claim if not result or group == (old @positions).group_named(group.name) {
    identical(self, old self)
  }

  claim if result { @positions.group_named(group.name) == group }
  claim every other: Text {
    other == group.name or @positions.declared.get(other) == (old @positions).declared.get(other)
  }

  if group == @positions.group_named(group.name) { return true }
  if not @positions.can_declare(group) { return false }

  // Every bid has to be in before any member moves.
  members = @positions.members_of(group.name)
  for serial in members { @clear_bids(serial) }

  @positions.declare(group)
  for serial in members { @place_bids(serial) }

  // Bidding has only queued members, and most of them many times over.
  @queue.clear()
  for serial in members {
    invariant @is_settled() and @has_same_facts(old self)

    @reconsider(serial)
  }

  true
}

pub fn Planner.attach(edit self, parent: Serial?, group: Text?) -> Serial {
  proved require @is_settled() and if parent is some(above) { @is_staying(above) }
  claim @is_settled() and @changed_only(result, old self)
  claim not (old self).knows(result)
  claim @facts(result) == Facts { destination: parent, group, cap: @positions.top }

  @attached_count += 1
  serial = @attached_count
  @layers.raise(proof_only(SpecSet.of(@plans.keys())))
  @positions.add(serial, parent, group)
  @plans[serial] = Plan { cap: @positions.top }
  if parent is some(above) { @plans[above].dependents.put(serial, 0) }
  serial
}

pub fn Planner.set_desired(edit self, serial: Serial, desired: Height) {
  proved require @is_settled() and @plans.has(serial) and desired <= @positions.top
  claim @is_settled() and @changed_only(serial, old self)
  claim (old self).facts(serial) is some(before) and @facts(serial) == Facts { ..before, desired }

  @wish_count += 1
  @revise(serial, :wish(desired, @wish_count))
}

pub fn Planner.set_cap(edit self, serial: Serial, cap: Height) {
  proved require @is_settled() and @plans.has(serial)
  claim @is_settled() and @changed_only(serial, old self)
  claim (old self).facts(serial) is some(before) and @facts(serial) == Facts { ..before, cap }

  @revise(serial, :cap(cap))
}

pub fn Planner.retry(edit self, serial: Serial) {
  proved require @is_settled() and @plans.has(serial)
  claim @is_settled() and @changed_only(serial, old self)
  claim (old self).facts(serial) is some(before)
    and @facts(serial) == Facts { ..before, failed: Failures {} }

  @revise(serial, :failures(Failures {}))
}

// A component and all that it's inside, counting both parents of any that's moving.
fn Planner.lineage(self, inner: Serial?) -> Set<Serial> {
  proved require if inner is some(serial) { @plans.has(serial) }
  claim if inner is some(serial) { result.has(serial) } else { result.is_empty() }
  claim every above, plan in @plans {
    every serial, _ in plan.dependents.all { result.has(above) or not result.has(serial) }
  }

  claim terminates

  var seen = Set<Serial>()
  var pending: List<Serial> = [inner else return seen]
  spec var unseen = SpecSet.of(@plans.keys())
  while pending.pop() is some(serial) {
    invariant every waiting in pending { @plans.has(waiting) }
    invariant inner is some(first) and (seen.has(first) or pending.has(first))
    invariant every above, plan in @plans {
      every below, _ in plan.dependents.all {
        seen.has(above) or pending.has(above) or not seen.has(below)
      }
    }

    invariant every other, _ in @plans { seen.has(other) or unseen.has(other) }
    decreases (unseen.size(), pending.size)

    if seen.has(serial) { continue }
    seen.add(serial)
    spec unseen = unseen.without(serial)
    if @positions.all[serial].parent is some(above) { pending.push(above) }
    if @plans[serial].move?.to is some(above) { pending.push(above) }
  }

  seen
}

// Replaces any move that's waiting, unless the new parent is within the component. Returns whether
// it did.
pub fn Planner.move(edit self, serial: Serial, parent: Serial?) -> Bool {
  proved require @is_settled() and @is_staying(serial)
  proved require if parent is some(above) { @is_staying(above) }
  claim @is_settled() and @changed_only(serial, old self)
  claim if result {
    (old self).facts(serial) is some(before)
      and @facts(serial) == Facts { ..before, destination: parent }
  } else {
    parent is not none and identical(self, old self)
  }

  lineage = @lineage(parent)
  if lineage.has(serial) { return false }
  @layers.raise(proof_only(SpecSet.of(lineage.keys())))
  prove if parent is some(above) { @layers.depth(above) < @layers.depth(serial) }

  @cancel_move(serial)
  @withdraw_bids(serial)
  if parent != @positions.all[serial].parent {
    @plans[serial].move = Move { to: parent }
    reach = @plans[serial].reach(@positions.all[serial])
    if parent is some(above) { @plans[above].dependents.put(serial, reach) }
  }

  @place_bids(serial)

  // These steps keep the search short, which matters to importers (see slow/importer.sh).
  prove every other: Serial { @is_staying(other) == (old self).is_staying(other) }
  prove @changed_only(serial, old self)
  prove @detaches_whole_subtrees()
  @reconsider(serial)
  true
}

fn Planner.cancel_move(edit self, serial: Serial) {
  proved require @plans.has(serial)
  claim identical(@positions, old @positions)
  claim every other: Serial { @plans.has(other) == (old @plans).has(other) }
  claim every other, plan in @plans {
    (old @plans).get(other) is some(before)
      and plan.has_same_state(before)
      and plan.target == before.target
      and plan.move == if other == serial { none } else { before.move }
  }

  claim @has_kept_the_queue(old self)

  move = @plans[serial].move.take() else return
  unlink(edit @plans, serial, move.to)
  @withdraw_bid(serial, move.to)
}

// Brings down a component and all that's inside it, and removes each of them once it's off. One
// that's moving shares the fate of its new parent, as it would if it had moved at once.
pub fn Planner.detach(edit self, root: Serial) {
  proved require @is_settled() and @plans.has(root)
  claim @is_settled() and not @is_staying(root)
  claim @only_detached(root, old self)
  claim terminates

  var pending: List<Serial> = [root]
  spec var staying = SpecSet.of(@plans.keys())
  while pending.pop() is some(serial) {
    invariant every waiting in pending {
      @plans.has(waiting) and @goes_with(root, waiting, old self)
    }

    invariant @plans.has(root) and (pending.has(root) or not @is_staying(root))
    invariant @only_detached(root, old self)
    invariant every other, plan in @plans { @shares_fate(other, plan) or pending.has(other) }
    invariant every other, plan in @plans { @is_at_rest(other, plan) or @queue.items().has(other) }
    invariant every other, plan in @plans { plan.is_detaching or staying.has(other) }
    decreases (staying.size(), pending.size)

    if @plans[serial].is_detaching { continue }
    spec staying = staying.without(serial)
    pending.append(@bound_for(serial))
    prove every other, plan in @plans {
      other == serial
        or pending.has(other)
        or (@shares_fate(other, plan) and @facts(other)?.destination != serial)
    }

    spec earlier = self
    @begin_detach(serial)

    // These steps keep the search short, which matters to importers (see slow/importer.sh).
    prove every other: Serial {
      other == serial or @is_staying(other) == earlier.is_staying(other)
    }

    prove every other, plan in @plans {
      other == serial or pending.has(other) or @shares_fate(other, plan)
    }

    prove @shares_fate(serial, @plans[serial])
  }

  @reconsider(root)
}

// The components that will be a parent's children once every move has happened.
fn Planner.bound_for(self, parent: Serial) -> List<Serial> {
  proved require @plans.has(parent)
  claim every serial in result { @facts(serial)?.destination == parent }
  claim every serial, _ in @plans { @facts(serial)?.destination != parent or result.has(serial) }

  dependents = @plans[parent].dependents.all
  var bound = List<Serial>()
  for dependent, _ in dependents {
    invariant every serial in bound { @facts(serial)?.destination == parent }
    invariant every serial, _ in dependents {
      _rest.has(serial) or @facts(serial)?.destination != parent or bound.has(serial)
    }

    if @destination_of(dependent) == parent { bound.push(dependent) }
  }

  bound
}

// Begins a component's detach, which no earlier failure of its own may hold up.
fn Planner.begin_detach(edit self, serial: Serial) {
  proved require @plans.has(serial)
  claim identical(@positions, old @positions)
  claim every other: Serial { @plans.has(other) == (old @plans).has(other) }
  claim every other, plan in @plans {
    (old @plans).get(other) is some(before)
      and plan.target == before.target
      and if other == serial {
        plan.move is none
          and plan.has_same_state(Plan { ..before, is_detaching: true, failed: Failures {} })
      } else {
        plan.move == before.move and plan.has_same_state(before)
      }
  }

  claim @queue.items().has(serial) and @has_kept_the_queue(old self)

  @cancel_move(serial)
  @withdraw_bids(serial)
  @plans[serial].is_detaching = true
  @plans[serial].failed = Failures {}
  @queue.push_back(serial)
}

// Returns the components that have been removed since the last call, children before parents.
pub fn Planner.take_removed(edit self) -> List<Serial> { replace(edit @removed, []) }

// Forgets the failures that have lapsed, and starts every step that's wanted and safe, in the order
// that the components were attached.
pub fn Planner.next_steps(edit self) -> List<Step> {
  proved require @is_settled()
  claim @is_settled() and @only_began(result, old self)

  @forget_lapsed_failures()

  // Clearing the set would keep its memory, and make each later call pay for the largest batch.
  serials = replace(edit @maybe_ready, Set()).keys().sorted()
  var steps = List<Step>()
  for serial in serials {
    invariant @is_settled() and @only_began(steps, old self)

    if @start_step(serial) is some(step) { steps.push(step) }
  }

  steps
}

fn Planner.forget_lapsed_failures(edit self) {
  proved require @is_settled()
  claim @is_settled() and @only_began([], old self)
  claim every _, plan in @plans { plan.failures_stand() }

  for serial in @maybe_ready {
    invariant every other: Serial { @plans.has(other) == (old @plans).has(other) }
    invariant every other, plan in @plans {
      (old @plans).get(other) is some(before)
        and identical(plan, Plan { ..before, failed: plan.failed })
        and plan.failed == if _rest.has(other) { before.failed } else { before.standing_failures() }
    }

    @plans[serial].forget_lapsed_failures()
  }
}

fn Planner.start_step(edit self, serial: Serial) -> Step? {
  proved require @is_settled() and @plans.has(serial)
  proved require every _, plan in @plans { plan.failures_stand() }
  claim @is_settled() and @changed_only(serial, old self)
  claim every _, plan in @plans { plan.failures_stand() }
  claim if result is some(step) {
    step.serial == serial and @began(step, old self)
  } else {
    @facts(serial) == (old self).facts(serial)
  }

  height = @positions.all[serial].height
  target = @plans[serial].target
  if height == target { return none }

  direction: Direction = if height < target { :enter } else { :exit }
  if direction == :exit and @plans[serial].failed.exit is not none { return none }
  if not @positions.begin(serial, direction) { return none }

  @step_count += 1
  crossed = if direction == :enter { height + 1 } else { height }
  step = Step { number: @step_count, serial, direction, height: crossed }
  @plans[serial].running = step
  step
}

pub fn Planner.is_running(self, step: Step) -> Bool {
  @plans.get(step.serial) is some(plan) and plan.running == step
}

pub fn Planner.finish(edit self, step: Step, outcome: Outcome) {
  proved require @is_settled() and @is_running(step)
  spec height = if (outcome == :completed) == (step.direction == :enter) {
    step.height
  } else {
    step.height - 1
  }

  claim @is_settled() and @changed_only(step.serial, old self) and @knows(step.serial)
  claim (old self).facts(step.serial) is some(before) and match @facts(step.serial) {
    none => before.is_detaching and height == 0
    some(after) => after.height == height
      and after.running is none
      and after.failed
        == (if outcome == :failed { before.failed.including(step) } else { before.failed })
      and after.has_same_wishes(before)
  }

  serial = step.serial
  @positions.finish(serial, outcome)
  @plans[serial].running = none
  prove @changed_only(serial, old self) and @positions.all[serial].height == height
  prove @detaches_whole_subtrees()
  prove every other, plan in @plans { other == serial or @is_at_rest(other, plan) }

  // Ending up on the step's rung lets children follow, and ending up below it lets the parent down.
  if @positions.all[serial].height == step.height {
    @queue_dependents(serial, above: step.height - 1)
  } else if @positions.all[serial].parent is some(parent) {
    @queue.push_back(parent)
  }

  failed = @plans[serial].failed
  @revise(serial, :failures(if outcome == :failed { failed.including(step) } else { failed }))
}

// Changes a component's plan, which may bring it into the contest for its seat or take it out.
fn Planner.revise(edit self, serial: Serial, revision: Revision) {
  proved require @plans.has(serial) and @detaches_whole_subtrees()
  proved require every other, plan in @plans { other == serial or @is_at_rest(other, plan) }
  proved require if revision is :wish(desired, _) { desired <= @positions.top }
  proved require if revision is :failures(failed) { failed.are_steps_of(serial, @positions.top) }

  claim @is_settled() and @changed_only(serial, old self) and @knows(serial)
  claim if @plans.has(serial) {
    (old self).facts(serial) is some(before) and @facts(serial) == before.revised(revision)
  } else {
    (old self).is_removable(serial)
  }

  @withdraw_bids(serial)
  edit plan = @plans[serial]
  match revision {
    :wish(desired, rank) => {
      plan.desired = desired
      plan.rank = rank
    }
    :cap(cap) => plan.cap = cap
    :failures(failed) => plan.failed = failed
  }

  @maybe_ready.add(serial)
  @update_reach(serial)
  @place_bids(serial)
  prove (old self).facts(serial) is some(before) and @facts(serial) == before.revised(revision)
  prove every other, kept in @plans { other == serial or @is_at_rest(other, kept) }
  @reconsider(serial)
}

// Tells a component's parents its reach. A detach or the end of a move can leave that too high
// until its next revision, which is harmless.
fn Planner.update_reach(edit self, serial: Serial) {
  proved require @plans.has(serial)
  claim identical(@positions, old @positions) and identical(@queue, old @queue)
  claim every other: Serial { @plans.has(other) == (old @plans).has(other) }
  claim every other, plan in @plans {
    (old @plans).get(other) is some(before)
      and plan.has_same_state(before)
      and plan.target == before.target
      and plan.move == before.move
  }

  position = @positions.all[serial]
  reach = @plans[serial].reach(position)
  if position.parent is some(above) { @plans[above].dependents.put(serial, reach) }
  if @plans[serial].move?.to is some(above) { @plans[above].dependents.put(serial, reach) }
}

fn Planner.withdraw_bids(edit self, serial: Serial) {
  proved require @plans.has(serial)
  claim @has_same_components(old self)

  for parent in @parents_of(serial) { @withdraw_bid(serial, parent) }
}

// Withdraws a component's bids and all its rivals', which is quicker than one by one.
fn Planner.clear_bids(edit self, serial: Serial) {
  proved require @plans.has(serial)
  claim @has_same_components(old self)

  for parent in @parents_of(serial) { @bids.clear(@seat_under(serial, parent) else return) }
}

fn Planner.withdraw_bid(edit self, serial: Serial, parent: Serial?) {
  proved require @plans.has(serial)
  claim @has_same_components(old self)

  seat = @seat_under(serial, parent) else return
  @bids.remove(seat, @bid_of(serial))
  @queue_for_seat(seat)
}

// A component bids if it competes, or is still a holder. Under a parent that it's moving away from,
// it only bids while it's the holder, and so can't take the seat there.
fn Planner.place_bids(edit self, serial: Serial) {
  proved require @plans.has(serial)
  claim @has_same_components(old self)

  is_holder = @positions.all[serial].is_holder()
  if not is_holder and not @competes(serial) { return }
  parents = if is_holder { @parents_of(serial) } else { [@destination_of(serial)] }
  for parent in parents {
    seat = @seat_under(serial, parent) else return
    @queue_for_seat(seat)
    @bids.add(seat, @bid_of(serial), serial)
  }
}

fn Planner.bid_of(self, serial: Serial) -> Bid {
  proved require @plans.has(serial)

  (@competes(serial), @plans[serial].rank)
}

// Whether a component would be in an exclusive stage if no other were in its way.
fn Planner.competes(self, serial: Serial) -> Bool {
  proved require @plans.has(serial)

  @positions.all[serial].group is some(group)
    and @plans[serial].own_limit() >= group.first_exclusive
}

// A moving component is bound by both parents, and needs the seat under both to head for an
// exclusive stage. If it ignored the old one, it could hold the seat there while it waits for a new
// parent that's waiting for the same seat.
fn Planner.parents_of(self, serial: Serial) -> List<Serial?> {
  proved require @plans.has(serial)

  parent = @positions.all[serial].parent
  if @plans[serial].move is some(move) { [parent, move.to] } else { [parent] }
}

fn Planner.destination_of(self, serial: Serial) -> Serial? {
  proved require @plans.has(serial)

  if @plans[serial].move is some(move) { move.to } else { @positions.all[serial].parent }
}

fn Planner.seat_under(self, serial: Serial, parent: Serial?) -> Seat? {
  proved require @plans.has(serial)

  Seat { parent, group: try @positions.all[serial].group }
}

// Brings a component's plan up to date, and then every plan that depends on it.
fn Planner.reconsider(edit self, changed: Serial) {
  proved require @detaches_whole_subtrees()
    and @has_queued_the_outdated(changed)
    and @plans.has(changed)
  claim @is_settled() and @follows(old self) and @knows(changed)
  claim if every serial, plan in old @plans {
    serial == changed or (old self).is_at_rest(serial, plan)
  } {
    @changed_only(changed, old self)
  }

  claim terminates

  @queue.push_back(changed)

  // This ends, since a component is removed or moved at most once, and in between each round of the
  // queue is deeper than the last.
  spec var present = SpecSet.of(@plans.keys()), unmoved = present, depth = 0, round = @queue.size
  while @queue.pop_front() is some(serial) {
    invariant @detaches_whole_subtrees() and @has_queued_the_outdated(none)
    invariant @follows(old self)
    invariant every other, plan in @plans {
      present.has(other) and (plan.move is none or unmoved.has(other))
    }

    invariant 0 <= round <= @queue.size and depth < @layers.count()
    invariant @is_queued_in_rounds(depth, round)
    decreases (present.size(), unmoved.size(), @layers.count() - depth, round)

    spec depth += if round == 0 { 1 } else { 0 }
    spec round = if round == 0 { @queue.size } else { round - 1 }

    // A component may be queued more than once, and have been removed on an earlier turn.
    if not @plans.has(serial) { continue }
    if @try_remove(serial) {
      spec present = present.without(serial)
      spec depth = 0
      spec round = @queue.size
      continue
    }

    spec was_moving = @plans[serial].move is not none
    @try_move(serial)
    spec has_moved = was_moving and @plans[serial].move is none
    spec unmoved = if has_moved { unmoved.without(serial) } else { unmoved }
    spec depth = if has_moved { 0 } else { depth }
    spec round = if has_moved { @queue.size } else { round }
    prove @layers.depth(serial) >= depth and @is_queued_in_rounds(depth, round)

    @maybe_ready.add(serial)
    target = @target_of(serial)
    if target != @plans[serial].target {
      lower = min(target, @plans[serial].target)
      @plans[serial].target = target

      // These steps keep the search short, which matters to importers (see slow/importer.sh).
      prove @detaches_whole_subtrees() and @follows(old self)
      prove every dependent, _ in @plans[serial].dependents.all { @layers.depth(dependent) > depth }

      @queue_dependents(serial, above: lower)
    }
  }

  prove every serial, plan in @plans { @is_at_rest(serial, plan) } by {
    nothing_lingers(self, serial)
  }
}

// Queues the dependents that could be affected by a change in the stages above a height.
fn Planner.queue_dependents(edit self, serial: Serial, above: Height) {
  proved require @plans.has(serial)
  claim @has_same_components(old self)
  claim @queue.items() == (old @queue).items() + @plans[serial].dependents.reaching_above(above)

  for dependent in @plans[serial].dependents.reaching_above(above) { @queue.push_back(dependent) }
}

// Queues the siblings that a change of bids could affect. Only a seat's top bidder can be waiting
// for it, and only its holder for the top bidder.
fn Planner.queue_for_seat(edit self, seat: Seat) {
  claim @has_same_components(old self)

  if @bids.top_bidder(seat) is some(top_bidder) { @queue.push_back(top_bidder) }
  if seat.group.waits and @positions.holder(seat) is some(holder) { @queue.push_back(holder) }
}

fn Planner.target_of(self, serial: Serial) -> Height {
  proved require @plans.has(serial)
  claim 0 <= result <= @plans[serial].own_limit()

  var target = @plans[serial].own_limit()
  for parent in @parents_of(serial) {
    if parent is some(above) { target = min(target, @plans[above].target) }
    if @seat_under(serial, parent) is some(seat) and not @may_use(serial, seat) {
      target = min(target, seat.group.first_exclusive - 1)
    }
  }

  target
}

// Whether a component may head for a seat's stages. The top bidder may, and in a group that waits,
// so may the holder until the top bidder is firmly in the stage below them.
//
// Beginning to leave that stage queues nobody. While a seat has a holder, its top bidder only does
// so for their parent, which brings the holder down as well.
fn Planner.may_use(self, serial: Serial, seat: Seat) -> Bool {
  top_bidder = @bids.top_bidder(seat) else return false
  if top_bidder == serial { return true }
  seat.group.waits
    and @positions.holder(seat) == serial
    and @positions.all.get(top_bidder) is some(next)
    and next.lowest() < seat.group.first_exclusive - 1
}

// Carries out a component's move, if it has one and there's room under the new parent by now.
fn Planner.try_move(edit self, serial: Serial) {
  proved require @plans.has(serial)
    and @detaches_whole_subtrees()
    and @has_queued_the_outdated(serial)
  claim @detaches_whole_subtrees() and @plans.has(serial) and @has_queued_the_outdated(serial)
  claim identical(self, old self)
    or ((old @plans)[serial].move is not none and @plans[serial].move is none)
  claim @plans[serial].move is none or @is_on_ladder(serial)
  claim @follows(old self)

  move = @plans[serial].move else return
  position = @positions.all[serial]

  // Even a seat that's free is kept for its top bidder.
  if position.is_holder()
      and @seat_under(serial, move.to) is some(seat)
      and @bids.top_bidder(seat) != serial {
    return
  }

  if not @positions.reparent(serial, move.to) { return }

  @plans[serial].move = none
  unlink(edit @plans, serial, position.parent)

  // These steps keep the search short, which matters to importers (see slow/importer.sh).
  prove @only_unlinked(serial, position.parent, old self)
  prove every other: Serial { @facts(other) == (old self).facts(other) }
  prove every other: Serial { @is_staying(other) == (old self).is_staying(other) }
  prove @detaches_whole_subtrees() and @follows(old self)
  @withdraw_bid(serial, position.parent)
  if position.parent is some(left) { @queue.push_back(left) }
}

fn Planner.try_remove(edit self, serial: Serial) -> Bool {
  proved require @plans.has(serial)
    and @detaches_whole_subtrees()
    and @has_queued_the_outdated(serial)
  claim @detaches_whole_subtrees() and result == not @plans.has(serial)
  claim if result { @has_queued_the_outdated(none) } else { identical(self, old self) }
  claim if not result and @plans[serial].is_detaching {
    @is_on_ladder(serial) or not @plans[serial].dependents.all.is_empty()
  }

  claim @follows(old self)

  if not @plans[serial].is_detaching { return false }
  parent = @positions.all[serial].parent
  prove every _, plan in @plans { plan.move?.to != serial }
  if not @positions.remove(serial) { return false }

  @plans.swap_remove(serial)
  @maybe_ready.swap_remove(serial)
  @removed.push(serial)
  unlink(edit @plans, serial, parent)

  // These steps keep the search short, which matters to importers (see slow/importer.sh).
  prove @only_unlinked(serial, parent, old self)
  prove every other: Serial { other == serial or @facts(other) == (old self).facts(other) }
  prove every other: Serial { @is_staying(other) == (old self).is_staying(other) }
  if parent is some(left) { @queue.push_back(left) }
  true
}

fn unlink(edit plans: Map<Serial, Plan>, serial: Serial, parent: Serial?) {
  proved require if parent is some(above) { plans.has(above) }

  if parent is some(above) { plans[above].dependents.remove(serial) }
}
