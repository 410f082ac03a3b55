// The harness of the random runs. It makes each call on a tree and on the model, which have to
// agree, and then has the rules checked.
import lifecycle { Level, Refusal, Step, Tree }
import random { Rng }
import ./calls { Call, Top, stage_count }
import ./history { History, Stage }
import ./model { Action, Id, Model, id_count }
import ./rules

pub data Trial {
  tree: Tree<Id, Stage>,
  model: Model,
  // The stage at each height from 1 up. Those above the top aren't on the tree's ladder.
  stages: List<Stage>,
  history: History = History {},
}

// What a call gave back. The tree's steps are Steps, and the model's are Actions.
pub data Answer<S> { refusal: Refusal? = none, steps: List<S> = [], gone: List<Id> = [] }

pub type TreeAnswer = Answer<Step<Id, Stage>>

// The stages are shuffled numbers, so one that's mistaken for its height or its index names
// another.
pub fn Trial.new(top: Top, edit rng: Rng) -> Trial {
  var stages = List.filled_by(stage_count, index => index)
  rng.shuffle(edit stages)
  Trial { tree: Tree<Id, Stage>.new(stages[..top]), model: Model { top }, stages }
}

pub fn Trial.make(edit self, call: Call) {
  before = @tree
  answer = @call_tree(call) catch refusal { TreeAnswer { refusal } }
  expected = @call_model(call) catch refusal { Answer<Action> { refusal } }
  @compare_answers(answer, expected)
  @compare_statuses()
  @record(call, answer)
  rules.check_call(self, before, call, answer)
}

// Retries and completes every step, and expects everything to have arrived. A detach has to end
// with no retry of a step that failed before it began.
pub fn Trial.drain(edit self) {
  for id in 0..id_count {
    is_detaching = @model.components.get(id)?.is_detaching else false
    if not is_detaching or @history.failed_while_detaching.has(id) { @make(:retry(id)) }
  }

  @make(:next_steps)
  while not @history.running.is_empty() {
    @make(:report(0, :completed))
    @make(:next_steps)
  }

  rules.everything_has_arrived(self)
}

fn Trial.call_tree(edit self, call: Call) -> TreeAnswer fails Refusal {
  var answer = TreeAnswer {}
  match call {
    :declare_group(group, height, waits) =>
      @tree.declare_group(group.name, @stages[height - 1], waits)
    :attach(id, parent, group) => @tree.attach(id, parent, group?.name)
    :set_desired(id, height) => @tree.set_desired(id, @level_at(height))
    :set_cap(id, height) => @tree.set_cap(id, @level_at(height))
    :remove_cap(id) => @tree.remove_cap(id)
    :move(id, parent) => @tree.move(id, parent)
    :detach(id) => answer.gone = @tree.detach(id)
    :next_steps => answer.steps = @tree.next_steps()
    :retry(id) => @tree.retry(id)
    :report(pick, outcome) => if picked(@history.running, pick) is some(step) {
      answer.gone = @tree.report(step, outcome)
    }
    :report_again(pick) => if picked(@history.reported, pick) is some(step) {
      answer.gone = @tree.report(step, :completed)
    }
  }

  answer
}

fn Trial.call_model(edit self, call: Call) -> Answer<Action> fails Refusal {
  var steps = List<Action>()
  match call {
    :declare_group(group, height, waits) => @model.declare_group(group.name, height, waits)
    :attach(id, parent, group) => @model.attach(id, parent, group?.name)
    :set_desired(id, height) => @model.set_desired(id, height)
    :set_cap(id, height) => @model.set_cap(id, height)
    :remove_cap(id) => @model.set_cap(id, none)
    :move(id, parent) => @model.move(id, parent)
    :detach(id) => @model.detach(id)
    :next_steps => steps = @model.next_steps()
    :retry(id) => @model.retry(id)
    :report(pick, outcome) => if picked(@history.running, pick) is some(step) {
      @model.report(@action_of(step), outcome)
    }
    :report_again(_) => if not @history.reported.is_empty() { fail :not_running }
  }

  ids = @model.components.keys()
  @model.settle()
  Answer { steps, gone: ids.filter(id => not @model.components.has(id)) }
}

fn picked(steps: [Step<Id, Stage>], pick: u8) -> Step<Id, Stage>? {
  if steps.is_empty() { none } else { steps[Int(pick) % steps.size] }
}

fn Trial.compare_answers(self, answer: TreeAnswer, expected: Answer<Action>) {
  expect answer.refusal == expected.refusal
  expect answer.steps.map(step => @action_of(step)) == expected.steps
  expect answer.gone.sorted() == expected.gone.sorted()
}

fn Trial.compare_statuses(self) {
  for id in 0..id_count { expect @tree.has(id) == @model.components.has(id) }
  for id, component in @model.components {
    status = @tree.status(id)
    expect @tree.level(id) == @level_at(component.level) and status.level == @tree.level(id)
    expect status.parent == component.parent and status.target == @level_at(@model.target(id))
    expect status.is_moving == (component.destination != component.parent)
    expect status.is_detaching == component.is_detaching
    expect status.running.map(step => @action_of(step)) == component.running
    expect status.failed.map(step => @action_of(step))
      == (component.failed_exit else component.failed_entry)
    if component.group is some(group) {
      expect @tree.holder(component.parent, group) == @model.holder(component.parent, group)
    }
  }
}

fn Trial.record(edit self, call: Call, answer: TreeAnswer) {
  match call {
    :next_steps => @forget_lapsed_failures()
    :retry(id) => @history.forget_failures(id)
    :report(pick, outcome) => if picked(@history.running, pick) is some(step) {
      is_detaching = @tree.has(step.component) and @tree.status(step.component).is_detaching
      @history.end(step, outcome, is_detaching)
    }
    else => {}
  }

  @history.running.extend(answer.steps)
  for id in answer.gone { @history.forget_component(id) }
}

fn Trial.forget_lapsed_failures(edit self) {
  for id, stage in copy @history.stuck_in {
    if @target_height(id) >= @height_of(stage) { @history.stuck_in.swap_remove(id) }
  }

  for id, stage in copy @history.barred_from {
    if @model.components[id].desired < @height_of(stage) { @history.barred_from.swap_remove(id) }
  }
}

pub fn Trial.target_height(self, id: Id) -> Int {
  if @tree.status(id).target is :at(stage) { @height_of(stage) } else { 0 }
}

pub fn Trial.level_at(self, height: Int) -> Level<Stage> {
  if height == 0 { :off } else { :at(@stages[height - 1]) }
}

pub fn Trial.height_of(self, stage: Stage) -> Int {
  1 + (@stages.find(stage) else panic("the tree made up a stage"))
}

pub fn Trial.action_of(self, step: Step<Id, Stage>) -> Action {
  Action { id: step.component, direction: step.direction, stage: @height_of(step.stage) }
}
