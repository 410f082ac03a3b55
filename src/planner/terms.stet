// The terms that the planner's claims are written in. None of this runs.

part of planner

// What a call changes.

// All that the caller has said of a component, and where its steps have brought it.
pub data Facts {
  // The parent that it has, or will have once it has moved.
  destination: Serial?,
  group: Text?,
  desired: Height = 0,
  cap: Height,
  is_detaching: Bool = false,
  height: Height = 0,
  running: Step? = none,
  failed: Failures = Failures {},
}

pub spec fn Planner.facts(self, serial: Serial) -> Facts? {
  plan = try @plans.get(serial)
  position = try @positions.all.get(serial)
  Facts {
    destination: if plan.move is some(move) { move.to } else { position.parent },
    group: position.group?.name,
    desired: plan.desired,
    cap: plan.cap,
    is_detaching: plan.is_detaching,
    height: position.height,
    running: plan.running,
    failed: plan.failed,
  }
}

// What asking for steps leaves of a component's facts, before any step begins.
pub spec fn Planner.standing_facts(self, serial: Serial) -> Facts? {
  facts = try @facts(serial)
  plan = try @plans.get(serial)
  Facts { ..facts, failed: plan.standing_failures() }
}

// A failed entry stands while the component's own wish reaches its stage, and a failed exit while
// the target is below its stage.
spec fn Plan.standing_failures(self) -> Failures {
  Failures {
    entry: if @failed.entry is some(step) and step.height <= @desired { step } else { none },
    exit: if @failed.exit is some(step) and @target < step.height { step } else { none },
  }
}

spec fn Plan.failures_stand(self) -> Bool { @failed == @standing_failures() }

// Whether a component is attached, or has been removed but not yet returned by take_removed.
pub spec fn Planner.knows(self, serial: Serial) -> Bool {
  @plans.has(serial) or @removed.has(serial)
}

pub spec fn Planner.is_staying(self, serial: Serial) -> Bool {
  @plans.get(serial) is some(plan) and not plan.is_detaching
}

spec fn Planner.is_on_ladder(self, serial: Serial) -> Bool {
  @positions.all.get(serial) is some(position)
    and (position.height > 0 or position.running is not none)
}

spec fn Planner.is_removable(self, serial: Serial) -> Bool {
  @facts(serial) is some(facts)
    and facts.is_detaching
    and facts.height == 0
    and facts.running is none
}

pub spec fn Facts.has_same_wishes(self, other: Facts) -> Bool {
  self == Facts { ..other, height: @height, running: @running, failed: @failed }
}

spec fn Facts.revised(self, revision: Revision) -> Facts {
  match revision {
    :wish(desired, _) => Facts { ..self, desired }
    :cap(cap) => Facts { ..self, cap }
    :failures(failed) => Facts { ..self, failed }
  }
}

pub spec fn Planner.changed_only(self, serial: Serial, before: Planner) -> Bool {
  @positions.top == before.positions.top and every other: Serial {
    other == serial
      or (@facts(other) == before.facts(other) and @knows(other) == before.knows(other))
  }
}

pub spec fn Planner.has_same_facts(self, before: Planner) -> Bool {
  @positions.top == before.positions.top and every serial: Serial {
    @facts(serial) == before.facts(serial) and @knows(serial) == before.knows(serial)
  }
}

// Whether a step is now running for a component that had none, and is one that it may take.
pub spec fn Planner.began(self, step: Step, before: Planner) -> Bool {
  before.standing_facts(step.serial) is some(idle)
    and idle.running is none
    and @facts(step.serial) == Facts { ..idle, running: step }
    and if step.direction == :enter {
      step.height <= idle.desired
        and step.height <= idle.cap
        and not idle.is_detaching
        and if idle.failed.entry is some(failure) { step.height < failure.height }
    } else {
      idle.failed.exit is none
    }
}

// Whether these steps have begun, each for another component, and nothing else has happened except
// that lapsed failures were forgotten.
pub spec fn Planner.only_began(self, steps: [Step], before: Planner) -> Bool {
  @positions.top == before.positions.top
    and (every step in steps { @began(step, before) })
    and (every j in 0..steps.size {
      every i in 0..j { steps[i].serial != steps[j].serial }
    })
    and every serial: Serial {
      @knows(serial) == before.knows(serial)
        and (@facts(serial) == before.standing_facts(serial)
          or any step in steps { step.serial == serial })
    }
}

// Whether nothing has happened since, except to a component and what's inside it. Those keep their
// heights and their running steps, and are only gone if they were off the ladder. They only keep
// failed steps if they were being detached already.
pub spec fn Planner.only_detached(self, root: Serial, before: Planner) -> Bool {
  @positions.top == before.positions.top
    and (every serial: Serial { @knows(serial) == before.knows(serial) })
    and every serial: Serial {
      @facts(serial) == before.facts(serial)
        or (before.facts(serial) is some(earlier)
          and not @is_staying(serial)
          and @goes_with(root, serial, before)
          and match @facts(serial) {
            none => earlier.height == 0 and earlier.running is none
            some(now) => now.height == earlier.height
              and now.running == earlier.running
              and now.failed == if earlier.is_detaching { earlier.failed } else { Failures {} }
          })
    }
}

// Whether a component is the root of a detach, is bound for a parent that's being detached, or was
// being detached already.
spec fn Planner.goes_with(self, root: Serial, serial: Serial, before: Planner) -> Bool {
  serial == root
    or not before.is_staying(serial)
    or (before.facts(serial)?.destination is some(above) and not @is_staying(above))
}

// What holds between calls.

spec fn Failures.are_steps_of(self, serial: Serial, top: Top) -> Bool {
  (if @entry is some(step) { step.serial == serial and 1 <= step.height <= top })
    and (if @exit is some(step) { step.serial == serial and 1 <= step.height <= top })
}

pub spec fn Planner.is_settled(self) -> Bool {
  @detaches_whole_subtrees() and every serial, plan in @plans { @is_at_rest(serial, plan) }
}

// A move or a detach only waits for a component that's on the ladder.
spec fn Planner.is_at_rest(self, serial: Serial, plan: Plan) -> Bool {
  plan.respects_limits()
    and (@is_on_ladder(serial) or (plan.move is none and not plan.is_detaching))
}

spec fn Plan.respects_limits(self) -> Bool {
  @target <= @desired
    and @target <= @cap
    and (@target == 0 or not @is_detaching)
    and if @failed.entry is some(step) { @target < step.height }
}

// Whatever is in a component that's being detached, or is moving to one, is being detached too.
spec fn Planner.detaches_whole_subtrees(self) -> Bool {
  every serial, plan in @plans { @shares_fate(serial, plan) }
}

spec fn Planner.shares_fate(self, serial: Serial, plan: Plan) -> Bool {
  if plan.move is some(move) {
    if move.to is some(above) { @is_staying(above) }
  } else {
    if not plan.is_detaching and @positions.all.get(serial)?.parent is some(above) {
      @is_staying(above)
    }
  }
}

spec fn depends_on(
  positions: Positions,
  plans: Map<Serial, Plan>,
  serial: Serial,
  above: Serial,
) -> Bool {
  positions.all.get(serial) is some(position)
    and plans.get(serial) is some(plan)
    and (position.parent == above or (plan.move is some(move) and move.to == above))
}

// What holds partway through one.

// Like is_at_rest, except that a detach may also be waiting for what's inside the component.
spec fn Planner.is_up_to_date(self, serial: Serial, plan: Plan) -> Bool {
  plan.respects_limits()
    and (@is_on_ladder(serial)
      or (plan.move is none and (not plan.is_detaching or not plan.dependents.all.is_empty())))
}

spec fn Planner.has_queued_the_outdated(self, except: Serial?) -> Bool {
  every serial, plan in @plans {
    serial == except or @is_up_to_date(serial, plan) or @queue.items().has(serial)
  }
}

// A component that's off the ladder has only such children, so it can't be waiting for them.
proof fn nothing_lingers(planner: Planner, serial: Serial) {
  require planner.detaches_whole_subtrees()
  require every other, plan in planner.plans { planner.is_up_to_date(other, plan) }
  claim if planner.plans.get(serial) is some(plan) { planner.is_at_rest(serial, plan) }
  decreases planner.layers.count() - planner.layers.depth(serial)

  if planner.plans.get(serial) is some(plan) and plan.dependents.all.keys().first() is some(child) {
    prove plan.dependents.has(child)
    nothing_lingers(planner, child)
  }
}

// Whether nothing has happened since, except for moves and removals that were waiting.
spec fn Planner.follows(self, before: Planner) -> Bool {
  @positions.top == before.positions.top
    and (every serial: Serial { @knows(serial) == before.knows(serial) })
    and (every serial: Serial {
      @facts(serial) == before.facts(serial)
        or (not @plans.has(serial) and before.is_removable(serial))
    })
    and every serial, plan in @plans {
      plan.move is none or before.plans.get(serial)?.move is not none
    }
}

// Whether two plans differ in nothing but their targets and their links to other components.
spec fn Plan.has_same_state(self, other: Plan) -> Bool {
  @desired == other.desired
    and @cap == other.cap
    and @running == other.running
    and @failed == other.failed
    and @is_detaching == other.is_detaching
}

// Whether one component now has this plan, and every other plan and position is as it was. This
// says nothing of ranks or dependents.
spec fn Planner.only_replaced(self, serial: Serial, replacement: Plan, before: Planner) -> Bool {
  identical(@positions, before.positions)
    and (every other: Serial { @plans.has(other) == before.plans.has(other) })
    and every other, plan in @plans {
      before.plans.get(other) is some(earlier)
        and plan.is_like(if other == serial { replacement } else { earlier })
    }
}

spec fn Plan.is_like(self, other: Plan) -> Bool {
  @has_same_state(other) and @target == other.target and @move == other.move
}

// Whether a parent has lost one dependent, and nothing else has happened except to that one.
spec fn Planner.only_unlinked(self, serial: Serial, parent: Serial?, before: Planner) -> Bool {
  (every other: Serial {
    other == serial
      or (@plans.has(other) == before.plans.has(other)
        and @positions.all.get(other) == before.positions.all.get(other))
  })
    and (every other, plan in @plans {
      before.plans.get(other) is some(earlier)
        and plan.has_same_state(earlier)
        and plan.target == earlier.target
        and (other == serial or plan.move == earlier.move)
        and (other == parent or identical(plan.dependents, earlier.dependents))
    })
    and every other, plan in @plans {
      every dependent: Serial {
        plan.dependents.has(dependent)
          == (before.plans.get(other) is some(earlier)
            and earlier.dependents.has(dependent)
            and (dependent != serial or other != parent))
      }
    }
}

spec fn Planner.has_same_components(self, before: Planner) -> Bool {
  identical(@plans, before.plans)
    and identical(@positions, before.positions)
    and @has_kept_the_queue(before)
}

spec fn Planner.has_kept_the_queue(self, before: Planner) -> Bool {
  every serial in before.queue.items() { @queue.items().has(serial) }
}

// Why the queue empties.

// A limit on what's left to do. A visit may end a move or a detach, which happens once at most for
// each component. Any other visit only queues deeper components, so each round of the queue is
// deeper than the last.
spec data Work {
  // This has every component that's moving or being detached.
  in_transit: SpecSet<Serial>,
  // The first `round` entries of the queue are at least this deep, and the rest are deeper.
  depth: Int,
  round: Int,
}

spec fn Planner.work_ahead(self) -> Work {
  Work { in_transit: SpecSet.of(@plans.keys()), depth: 0, round: @queue.size }
}

spec fn Planner.has_no_more_than(self, work: Work) -> Bool {
  (every serial, _ in @plans { work.in_transit.has(serial) or not @is_in_transit(serial) })
    and 0 <= work.round <= @queue.size
    and work.depth < @layers.count()
    and every i, serial in @queue.items() {
      @layers.depth(serial) >= work.depth and (i < work.round or @layers.depth(serial) > work.depth)
    }
}

// The visited component had already been taken off the queue in `before`.
spec fn Work.after_visit(self, serial: Serial, before: Planner, after: Planner) -> Work {
  if after.has_ended_transit(serial, before) {
    Work { in_transit: @in_transit.without(serial), depth: 0, round: after.queue.size }
  } else if @round == 0 {
    Work { ..self, depth: @depth + 1, round: before.queue.size }
  } else {
    Work { ..self, round: @round - 1 }
  }
}

spec fn Planner.is_in_transit(self, serial: Serial) -> Bool {
  @plans.get(serial) is some(plan) and (plan.move is not none or plan.is_detaching)
}

spec fn Planner.has_ended_transit(self, serial: Serial, before: Planner) -> Bool {
  before.is_in_transit(serial) and not @is_in_transit(serial)
}

// Whether the queue has only grown since, by components that are deeper than this one.
spec fn Planner.only_queued_below(self, serial: Serial, before: Planner) -> Bool {
  @queue.size >= before.queue.size and every i, queued in @queue.items() {
    if i < before.queue.size {
      queued == before.queue.items()[i]
    } else {
      @layers.depth(queued) > @layers.depth(serial)
    }
  }
}
