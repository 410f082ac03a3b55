// Decides which steps to take, from what the caller wishes for.
//
// Each component has a target, which is the height that it's heading for. A change is passed on
// through a queue, so that reporting one step doesn't cost a pass over the whole tree. Some calls
// do visit components that end up unchanged, and README.md lists those under "What a call visits".
//
// This file has the state, what always holds of it, and the calls that change one component's plan.
// Each other job has a part in planner/.

must only panic explicitly

part planner/steps, planner/seats, planner/moves, planner/detaches, planner/queue, planner/terms

import ./bids { Bid, Bids, Rank }
import ./dependents { Dependents }
import ./layers { Layers }
import ./positions { Direction, Group, Height, Outcome, Position, Positions, Seat, Serial, Top }

pub data Plan {
  desired: Height = 0,
  // When the desired height was last set, or 0 if it never was.
  rank: Rank = 0,
  cap: Height,
  target: Height = 0,
  running: Step? = none,
  failed: Failures = Failures {},
  move: Move? = none,
  is_detaching: Bool = false,
  // Its children, and the components that are moving to it.
  dependents: Dependents = Dependents.new(),
}

// A change to a plan.
type Revision = wish(Height, Rank) | cap(Height) | failures(Failures)

// How high a component would go if no other were in its way.
fn Plan.own_limit(self) -> Height {
  proved require if @failed.entry is some(step) { step.height > 0 }

  if @is_detaching { return 0 }
  wished = min(@desired, @cap)
  if @failed.entry is some(step) { min(wished, step.height - 1) } else { wished }
}

pub type Planner {
  pub readonly positions: Positions,
  pub readonly plans: Map<Serial, Plan> = Map(),
  bids: Bids = Bids.new(),
  // The components whose plans may be out of date. It's empty between calls.
  queue: Deque<Serial> = Deque(),
  // The components that may have become ready for a step, or to forget a failed one, since steps
  // were last asked for.
  maybe_ready: Set<Serial> = Set(),
  pub readonly removed: List<Serial> = [],
  attached_count: Int = 0,
  wish_count: Int = 0,
  step_count: Int = 0,
  layers: Layers = Layers.new(),
}
  // Each component has both a position and a plan, and its serial is never used again.
  claim every serial: Serial { @plans.has(serial) == @positions.all.has(serial) }
  claim every serial, _ in @plans { serial <= @attached_count }
  claim every serial in @removed { not @plans.has(serial) and serial <= @attached_count }
  claim every j in 0..@removed.size {
    every i in 0..j { @removed[i] != @removed[j] }
  }
  claim every serial in @maybe_ready { @plans.has(serial) }
  claim every serial, plan in @plans { plan.failures_stand() or @maybe_ready.has(serial) }
  // A plan's running step is the one that was begun at its position.
  claim every serial, plan in @plans {
    @positions.all.get(serial) is some(position)
      and plan.running?.direction == position.running
      and if plan.running is some(step) {
        step.serial == serial and step.height == position.highest()
      }
  }
  claim every serial, plan in @plans { plan.failed.are_steps_of(serial, @positions.top) }
  claim every _, plan in @plans {
    plan.desired <= @positions.top and plan.target <= @positions.top
  }
  // A component's dependents are just its children and those that are moving to it.
  claim every serial, plan in @plans {
    every dependent, _ in plan.dependents.all { depends_on(@positions, @plans, dependent, serial) }
  }
  claim every serial, position in @positions.all {
    if position.parent is some(above) {
      @plans.get(above) is some(parent) and parent.dependents.has(serial)
    }
  }
  claim every serial, plan in @plans {
    if plan.move is some(move) and move.to is some(above) {
      above != serial and @plans.get(above) is some(parent) and parent.dependents.has(serial)
    }
  }
  // Those links never form a cycle.
  claim every serial, plan in @plans {
    every dependent, _ in plan.dependents.all { @layers.depth(serial) < @layers.depth(dependent) }
  }
  // A move leads somewhere new, and a detach cancels it.
  claim every serial, plan in @plans {
    if plan.move is some(move) {
      not plan.is_detaching
        and @positions.all.get(serial) is some(position)
        and move.to != position.parent
    }
  }

pub fn Planner.new(top: Top) -> Planner {
  claim result.is_settled() and result.positions.top == top
  claim every serial: Serial { not result.knows(serial) }

  Planner { positions: Positions.new(top) }
}

pub fn Planner.plan(self, serial: Serial) -> read Plan {
  proved require @plans.has(serial)

  @plans[serial]
}

pub fn Planner.position(self, serial: Serial) -> read Position {
  proved require @plans.has(serial)

  @positions.all[serial]
}

pub fn Planner.attach(edit self, parent: Serial?, group: Text?) -> Serial {
  proved require @is_settled() and if parent is some(above) { @is_staying(above) }
  claim @is_settled() and @changed_only(result, old self)
  claim not (old self).knows(result)
  claim @facts(result) == Facts { destination: parent, group, cap: @positions.top }

  @attached_count += 1
  serial = @attached_count

  // For the proofs, a new component is deeper than all the others, and so than its parent.
  @layers.raise(proof_only(SpecSet.of(@plans.keys())))
  @positions.add(serial, parent, group)
  @plans[serial] = Plan { cap: @positions.top }
  if parent is some(above) { @plans[above].dependents.put(serial, 0) }
  serial
}

pub fn Planner.set_desired(edit self, serial: Serial, desired: Height) {
  proved require @is_settled() and @plans.has(serial) and desired <= @positions.top
  claim @is_settled() and @changed_only(serial, old self)
  claim (old self).facts(serial) is some(before) and @facts(serial) == Facts { ..before, desired }

  @wish_count += 1
  @revise(serial, :wish(desired, @wish_count))
}

pub fn Planner.set_cap(edit self, serial: Serial, cap: Height) {
  proved require @is_settled() and @plans.has(serial)
  claim @is_settled() and @changed_only(serial, old self)
  claim (old self).facts(serial) is some(before) and @facts(serial) == Facts { ..before, cap }

  @revise(serial, :cap(cap))
}

pub fn Planner.retry(edit self, serial: Serial) {
  proved require @is_settled() and @plans.has(serial)
  claim @is_settled() and @changed_only(serial, old self)
  claim (old self).facts(serial) is some(before)
    and @facts(serial) == Facts { ..before, failed: Failures {} }

  @revise(serial, :failures(Failures {}))
}

// Changes a component's plan, which may make it compete or stop it.
fn Planner.revise(edit self, serial: Serial, revision: Revision) {
  proved require @plans.has(serial) and @detaches_whole_subtrees()
  proved require every other, plan in @plans { other == serial or @is_at_rest(other, plan) }
  proved require if revision is :wish(desired, _) { desired <= @positions.top }
  proved require if revision is :failures(failed) { failed.are_steps_of(serial, @positions.top) }

  claim @is_settled() and @changed_only(serial, old self) and @knows(serial)
  claim if @plans.has(serial) {
    (old self).facts(serial) is some(before) and @facts(serial) == before.revised(revision)
  } else {
    (old self).is_removable(serial)
  }

  @withdraw_bids(serial)
  edit plan = @plans[serial]
  match revision {
    :wish(desired, rank) => {
      plan.desired = desired
      plan.rank = rank
    }
    :cap(cap) => plan.cap = cap
    :failures(failed) => plan.failed = failed
  }

  @maybe_ready.add(serial)
  prove (old self).facts(serial) is some(before) and @facts(serial) == before.revised(revision)
  prove every other, kept in @plans { other == serial or @is_at_rest(other, kept) }
  @announce(serial)
}

// Tells a component's parents and siblings where it now stands, and passes the change on. Its old
// bids have to be withdrawn first.
fn Planner.announce(edit self, serial: Serial) {
  proved require @plans.has(serial) and @detaches_whole_subtrees()
  proved require every other, plan in @plans { other == serial or @is_at_rest(other, plan) }
  claim @is_settled() and @changed_only(serial, old self) and @knows(serial)
  claim if @plans.has(serial) {
    @facts(serial) == (old self).facts(serial)
  } else {
    (old self).is_removable(serial)
  }

  @update_reach(serial)
  @place_bids(serial)
  prove @facts(serial) == (old self).facts(serial)
  prove every other, plan in @plans { other == serial or @is_at_rest(other, plan) }
  @reconsider(serial)
}
