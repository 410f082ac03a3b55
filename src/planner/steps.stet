// Handing out steps, ending them, and remembering those that failed.

part of planner

// The number tells this step from any other attempt at the same rung.
pub data Step { number: Int, serial: Serial, direction: Direction, height: Height }

// A component's last failed step in each direction, until it's forgotten.
pub data Failures { entry: Step? = none, exit: Step? = none }

pub fn Failures.including(self, step: Step) -> Failures {
  match step.direction {
    :enter => Failures { ..self, entry: step }
    :exit => Failures { ..self, exit: step }
  }
}

// Forgets the failures that have lapsed, and starts every step that's wanted and safe, in the order
// that the components were attached.
pub fn Planner.next_steps(edit self) -> List<Step> {
  proved require @is_settled()
  claim @is_settled() and @only_began(result, old self)

  @forget_lapsed_failures()

  // Clearing the set would keep its memory, and make each later call pay for the largest batch.
  serials = replace(edit @maybe_ready, Set()).keys().sorted()
  var steps = List<Step>()
  for serial in serials {
    invariant @is_settled() and @only_began(steps, old self)

    if @start_step(serial) is some(step) { steps.push(step) }
  }

  steps
}

fn Planner.forget_lapsed_failures(edit self) {
  proved require @is_settled()
  claim @is_settled() and @only_began([], old self)
  claim every _, plan in @plans { plan.failures_stand() }

  for serial in @maybe_ready {
    invariant every other: Serial { @plans.has(other) == (old @plans).has(other) }
    invariant every other, plan in @plans {
      (old @plans).get(other) is some(before)
        and identical(plan, Plan { ..before, failed: plan.failed })
        and plan.failed == if _rest.has(other) { before.failed } else { before.standing_failures() }
    }

    @plans[serial].forget_lapsed_failures()
  }
}

// Forgets a failed entry into a stage that the component no longer wishes for, and a failed exit
// from one that it's now meant to stay in. Neither changes its own limit, so no target changes.
fn Plan.forget_lapsed_failures(edit self) {
  if @failed.entry is some(step) and @desired < step.height { @failed.entry = none }
  if @failed.exit is some(step) and @target >= step.height { @failed.exit = none }
}

fn Planner.start_step(edit self, serial: Serial) -> Step? {
  proved require @is_settled() and @plans.has(serial)
  proved require every _, plan in @plans { plan.failures_stand() }
  claim @is_settled() and @changed_only(serial, old self)
  claim every _, plan in @plans { plan.failures_stand() }
  claim if result is some(step) {
    step.serial == serial and @began(step, old self)
  } else {
    @facts(serial) == (old self).facts(serial)
  }

  height = @positions.all[serial].height
  target = @plans[serial].target
  if height == target { return none }

  direction: Direction = if height < target { :enter } else { :exit }
  if direction == :exit and @plans[serial].failed.exit is not none { return none }
  if not @positions.begin(serial, direction) { return none }

  @step_count += 1
  crossed = if direction == :enter { height + 1 } else { height }
  step = Step { number: @step_count, serial, direction, height: crossed }
  @plans[serial].running = step
  step
}

pub fn Planner.is_running(self, step: Step) -> Bool {
  @plans.get(step.serial) is some(plan) and plan.running == step
}

pub fn Planner.finish(edit self, step: Step, outcome: Outcome) {
  proved require @is_settled() and @is_running(step)
  spec height = if (outcome == :completed) == (step.direction == :enter) {
    step.height
  } else {
    step.height - 1
  }

  claim @is_settled() and @changed_only(step.serial, old self) and @knows(step.serial)
  claim (old self).facts(step.serial) is some(before) and match @facts(step.serial) {
    none => before.is_detaching and height == 0
    some(after) => after.height == height
      and after.running is none
      and after.failed
        == (if outcome == :failed { before.failed.including(step) } else { before.failed })
      and after.has_same_wishes(before)
  }

  serial = step.serial
  @positions.finish(serial, outcome)
  @plans[serial].running = none
  prove @changed_only(serial, old self) and @positions.all[serial].height == height
  prove @detaches_whole_subtrees()
  prove every other, plan in @plans { other == serial or @is_at_rest(other, plan) }

  // Ending up on the step's rung lets children follow, and ending up below it lets the parent down.
  if @positions.all[serial].height == step.height {
    @queue_dependents(serial, above: step.height - 1)
  } else if @positions.all[serial].parent is some(parent) {
    @queue.push_back(parent)
  }

  match outcome {
    :failed => @revise(serial, :failures(@plans[serial].failed.including(step)))
    :completed => {
      // Its plan is the same, but its bids and its reach also depend on the stages that it's in.
      @withdraw_bids(serial)
      @announce(serial)
    }
  }
}
