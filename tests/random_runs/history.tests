// What a caller could know from the steps that it was handed and has reported. The rules are
// checked against this, so that they don't take the tree's or the model's word for it.
import lifecycle { Outcome, Step }
import ./model { Id }

pub type Stage = Int

pub data History {
  running: List<Step<Id, Stage>> = [],
  reported: List<Step<Id, Stage>> = [],
  // Which component has entered which stage and not left it.
  entered: Set<(Id, Stage)> = Set(),
  // The components that have had a step fail since their detach began.
  failed_while_detaching: Set<Id> = Set(),
  // The stage that a component failed to exit, if it has been meant to leave each time that steps
  // were asked for since, and hasn't been retried.
  stuck_in: Map<Id, Stage> = Map(),
  // The stage that a component last failed to enter, if its own wish has reached that stage each
  // time that steps were asked for since, and it hasn't been retried.
  barred_from: Map<Id, Stage> = Map(),
}

pub fn History.end(edit self, step: Step<Id, Stage>, outcome: Outcome, is_detaching: Bool) {
  id = step.component
  @running.retain(other => other != step)
  @reported.push(step)
  match (outcome, step.direction) {
    (:completed, :enter) => @entered.add((id, step.stage))
    (:completed, :exit) => @entered.swap_remove((id, step.stage))
    (:failed, :enter) => @barred_from[id] = step.stage
    (:failed, :exit) => @stuck_in[id] = step.stage
  }

  if outcome == :failed and is_detaching { @failed_while_detaching.add(id) }
}

pub fn History.forget_failures(edit self, id: Id) {
  @stuck_in.swap_remove(id)
  @barred_from.swap_remove(id)
}

pub fn History.forget_component(edit self, id: Id) {
  @failed_while_detaching.swap_remove(id)
  @forget_failures(id)
}

// The stages that each component has finished entering, and hasn't begun to leave.
pub fn History.firm(self) -> Set<(Id, Stage)> { @entered.difference(@crossing()) }

// The stages that each component is in, even partly.
pub fn History.touched(self) -> Set<(Id, Stage)> { @entered.union(@crossing()) }

fn History.crossing(self) -> Set<(Id, Stage)> {
  Set.of(@running.map(step => (step.component, step.stage)))
}
