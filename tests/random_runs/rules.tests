// The rules that every random run has to keep, with one function for each. They repeat the code and
// the model on purpose, since those two could share a mistake. So those that check_call lists read
// the caller's wishes from the model, and none of its decisions.
import lifecycle { Step, Tree }
import ./calls { Call }
import ./history { Stage }
import ./model { Id }
import ./trial { TreeAnswer, Trial }

// The trial has just made the call, and `before` is its tree as it was.
pub fn check_call(trial: Trial, before: Tree<Id, Stage>, call: Call, answer: TreeAnswer) {
  a_refused_call_changes_nothing(trial, before, answer)
  a_repeated_declaration_changes_nothing(trial, call)
  children_are_gone_before_their_parents(before, answer.gone)

  for step in answer.steps {
    a_step_is_new_and_runs_alone(trial, step)
    entries_and_exits_alternate(trial, step)
    a_failed_entry_does_not_come_again(trial, step)
    a_waiting_holder_leaves_for_a_reason(trial, step)
  }

  if call == :next_steps { only_a_standing_failure_withholds_an_exit(trial) }

  every_stage_has_something_to_stand_on(trial)
  siblings_never_share_the_exclusive_stages(trial)
  a_move_only_waits_while_it_is_blocked(trial)
  nobody_stops_short_for_nothing(trial)
}

// This holds once every step has been completed, and no more come.
pub fn everything_has_arrived(trial: Trial) {
  for id, component in trial.model.components {
    expect component.level == trial.model.target(id) and component.parent == component.destination
    expect not component.is_detaching
  }
}

fn a_refused_call_changes_nothing(trial: Trial, before: Tree<Id, Stage>, answer: TreeAnswer) {
  expect answer.refusal is none or trial.tree == before
}

fn a_repeated_declaration_changes_nothing(trial: Trial, call: Call) {
  :declare_group(group, height, waits) = call else return
  var again = copy trial.tree
  again.declare_group(group.name, trial.stages[height - 1], waits) catch _ {}
  expect again == trial.tree
}

fn children_are_gone_before_their_parents(before: Tree<Id, Stage>, gone: [Id]) {
  for index, id in gone {
    if before.status(id).parent is some(parent) { expect not gone[..index].has(parent) }
  }
}

fn a_step_is_new_and_runs_alone(trial: Trial, step: Step<Id, Stage>) {
  expect not trial.history.reported.has(step)
  expect trial.history.running.count(other => other.component == step.component) == 1
}

fn entries_and_exits_alternate(trial: Trial, step: Step<Id, Stage>) {
  expect trial.history.entered.has((step.component, step.stage)) == (step.direction == :exit)
}

fn a_failed_entry_does_not_come_again(trial: Trial, step: Step<Id, Stage>) {
  expect step.direction == :exit or trial.history.barred_from.get(step.component) != step.stage
}

fn a_waiting_holder_leaves_for_a_reason(trial: Trial, step: Step<Id, Stage>) {
  expect step.direction == :enter or not leaves_for_nothing(trial, step)
}

// Whether an exit takes down a holder that isn't moving, in a group that waits, though its wishes
// and its parent would let it stay, and the last sibling to want its place isn't ready.
fn leaves_for_nothing(trial: Trial, exit: Step<Id, Stage>) -> Bool {
  id = exit.component
  leaver = trial.model.components[id]
  height = trial.height_of(exit.stage)
  first = trial.model.first_exclusive(id)
  if not trial.model.waits(id) or height < first or leaver.destination != leaver.parent {
    return false
  }

  if own_limit(trial, id) < height { return false }
  if leaver.parent is some(parent) and trial.target_height(parent) < height { return false }

  next = trial.model.wishers.last_where(other => {
    rival = trial.model.components[other]
    rival.group == leaver.group
      and rival.destination == leaver.parent
      and wants_exclusive(trial, other)
  }) else return true

  if next == id { return true }
  if first == 1 { return false }
  below = trial.stages[first - 2]
  not trial.history.entered.has((next, below)) or trial.tree.status(next).running?.stage == below
}

fn only_a_standing_failure_withholds_an_exit(trial: Trial) {
  for id, _ in trial.model.components {
    if withheld_exit(trial, id) is some(stage) { expect trial.history.stuck_in.get(id) == stage }
  }
}

// The stage that a component is meant to leave, if no step of its own or child keeps it there.
fn withheld_exit(trial: Trial, id: Id) -> Stage? {
  status = trial.tree.status(id)
  :at(stage) = status.level else return none
  if status.running is not none or trial.target_height(id) >= trial.height_of(stage) { return none }
  for other, _ in trial.model.components {
    child = trial.tree.status(other)
    is_in_stage = trial.history.entered.has((other, stage)) or child.running?.stage == stage
    if child.parent == id and is_in_stage { return none }
  }

  stage
}

// Whatever is in a stage, even partly, has to be firmly in the stage below, and to have its parent
// firmly in this one.
fn every_stage_has_something_to_stand_on(trial: Trial) {
  firm = trial.history.firm()
  for (id, stage) in trial.history.touched() {
    expect trial.tree.has(id)
    if trial.level_at(trial.height_of(stage) - 1) is :at(below) { expect firm.has((id, below)) }
    if trial.model.components[id].parent is some(parent) { expect firm.has((parent, stage)) }
  }
}

fn siblings_never_share_the_exclusive_stages(trial: Trial) {
  touched = trial.history.touched()
  var seats = Set<(Id?, Text)>()
  for id, component in trial.model.components {
    if component.group is some(group) and is_in_exclusive(trial, id, touched) {
      expect not seats.has((component.parent, group))
      seats.add((component.parent, group))
    }
  }
}

fn a_move_only_waits_while_it_is_blocked(trial: Trial) {
  for id, _ in trial.model.components {
    if trial.tree.status(id).is_moving { expect is_move_blocked(trial, id) }
  }
}

// A move may only wait for a stage that the new parent lacks, or for exclusive stages that a
// sibling there is in, or wants and isn't moving away from.
fn is_move_blocked(trial: Trial, id: Id) -> Bool {
  firm = trial.history.firm()
  touched = trial.history.touched()
  mover = trial.model.components[id]
  if mover.destination is some(parent)
      and trial.stages.any(stage => touched.has((id, stage)) and not firm.has((parent, stage))) {
    return true
  }

  if mover.group is none or not is_in_exclusive(trial, id, touched) { return false }
  trial.model.components.any((other, rival) => {
    has_seat = rival.parent == mover.destination and is_in_exclusive(trial, other, touched)
    wants_seat = rival.destination == mover.destination and wants_exclusive(trial, other)
    other != id and rival.group == mover.group and (has_seat or wants_seat)
  })
}

fn nobody_stops_short_for_nothing(trial: Trial) {
  for id, _ in trial.model.components {
    if is_held_short(trial, id) { expect has_reason_to_stop_short(trial, id) }
  }
}

// Whether a component is heading lower than its own wishes and its parents allow.
fn is_held_short(trial: Trial, id: Id) -> Bool {
  component = trial.model.components[id]
  target = trial.target_height(id)
  target < own_limit(trial, id)
    and [component.parent, component.destination]
      .filter_map(parent => parent)
      .all(parent => target < trial.target_height(parent))
}

// Nobody goes without a stage that isn't exclusive, or for a sibling that won't use one that is. So
// a rival that wants one has to be in one already, or to be there once every move has happened. The
// only other reason is that the component is itself on its way to another parent, and isn't the
// holder where it is.
fn has_reason_to_stop_short(trial: Trial, id: Id) -> Bool {
  touched = trial.history.touched()
  held = trial.model.components[id]
  if held.group is none or trial.target_height(id) != trial.model.first_exclusive(id) - 1 {
    return false
  }

  if held.destination != held.parent and not is_in_exclusive(trial, id, touched) { return true }

  parents = [held.parent, held.destination]
  trial.model.components.any((other, rival) => {
    will_use_seat = parents.has(rival.destination)
      or (parents.has(rival.parent) and is_in_exclusive(trial, other, touched))
    other != id and rival.group == held.group and wants_exclusive(trial, other) and will_use_seat
  })
}

fn is_in_exclusive(trial: Trial, id: Id, touched: Set<(Id, Stage)>) -> Bool {
  trial.stages[trial.model.first_exclusive(id) - 1..].any(stage => touched.has((id, stage)))
}

fn wants_exclusive(trial: Trial, id: Id) -> Bool {
  own_limit(trial, id) >= trial.model.first_exclusive(id)
}

// How high a component's wish, its cap, any failed entry and any detach let it go.
fn own_limit(trial: Trial, id: Id) -> Int {
  component = trial.model.components[id]
  if component.is_detaching { return 0 }
  wished = min(component.desired, component.cap else trial.model.top)
  if trial.history.barred_from.get(id) is some(stage) {
    min(wished, trial.height_of(stage) - 1)
  } else {
    wished
  }
}
