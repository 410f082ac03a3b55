// Makes random calls on a tree and on the model, with many steps running at once and reported in
// any order. The two have to agree, and the steps that come out have to keep the rules.
import lifecycle { Level, Outcome, Refusal, Step, Tree }
import random { Rng }
import ./calls {
  Call, Group, Top, busy_calls, declaration, declarations_of_every_group, interleave, moving_tabs,
  stage_count, waiting_pages,
}
import ./model { Action, Id, Model, id_count }

type Stage = Int

type Trial {
  tree: Tree<Id, Stage>,
  model: Model,
  // The stage at each height from 1 up. Those above the top aren't on the tree's ladder.
  stages: List<Stage>,
  running: List<Step<Id, Stage>> = [],
  reported: List<Step<Id, Stage>> = [],
  // Which component has entered which stage and not left it, going by the reported steps alone.
  entered: Set<(Id, Stage)> = Set(),
  // The components that have had a step fail since their detach began.
  failed_while_detaching: Set<Id> = Set(),
  // The stage that a component failed to exit, if it has been meant to leave each time that steps
  // were asked for since, and hasn't been retried.
  stuck_in: Map<Id, Stage> = Map(),
  // The stage that a component last failed to enter, if its own wish has reached that stage each
  // time that steps were asked for since, and it hasn't been retried.
  barred_from: Map<Id, Stage> = Map(),
}

// The stages are shuffled numbers, so one that's mistaken for its height or its index names
// another.
fn Trial.new(top: Top, edit rng: Rng) -> Trial {
  var stages = List.filled_by(stage_count, index => index)
  rng.shuffle(edit stages)
  Trial { tree: Tree<Id, Stage>.new(stages[..top]), model: Model { top }, stages }
}

fn Trial.make(edit self, call: Call) {
  var gone = List<Id>()
  match call {
    :declare_group(group, height, waits) => @declare_group(group, height, waits)
    :attach(id, parent, group) => {
      name: Text? = group?.name
      @both(
        (edit tree) => tree.attach(id, parent, name),
        (edit model) => model.attach(id, parent, name),
      )
    }
    :set_desired(id, height) => {
      level = @level_at(height)
      @both(
        (edit tree) => tree.set_desired(id, level),
        (edit model) => model.set_desired(id, height),
      )
    }
    :set_cap(id, height) => {
      level = @level_at(height)
      @both((edit tree) => tree.set_cap(id, level), (edit model) => model.set_cap(id, height))
    }
    :remove_cap(id) =>
      @both((edit tree) => tree.remove_cap(id), (edit model) => model.set_cap(id, none))
    :move(id, parent) =>
      @both((edit tree) => tree.move(id, parent), (edit model) => model.move(id, parent))
    :detach(id) => @both((edit tree) => gone = tree.detach(id), (edit model) => model.detach(id))
    :next_steps => @start_steps()
    :retry(id) => {
      @both((edit tree) => tree.retry(id), (edit model) => model.retry(id))
      @forget_failures(id)
    }
    :report(pick, outcome) => if not @running.is_empty() {
      gone = @report(Int(pick) % @running.size, outcome)
    }
    :report_again(pick) => if not @reported.is_empty() {
      before = @tree
      expect @tree.report(@reported[Int(pick) % @reported.size], :completed) fails :not_running
      expect @tree == before
    }
  }

  before = @model.components
  @model.settle()
  expect gone.sorted() == before.keys().filter(id => not @model.components.has(id)).sorted()

  for id in gone {
    @failed_while_detaching.swap_remove(id)
    @forget_failures(id)
  }

  // Children are gone before their parents.
  for index, id in gone {
    if before[id].parent is some(parent) { expect not gone[..index].has(parent) }
  }

  @check_statuses()
  @check_rules()
}

fn Trial.forget_failures(edit self, id: Id) {
  @stuck_in.swap_remove(id)
  @barred_from.swap_remove(id)
}

// The tree has to refuse a call just when the model does, and then stay as it was.
fn Trial.both(
  edit self,
  on_tree: fn(edit Tree<Id, Stage>) fails Refusal,
  on_model: fn(edit Model) fails Refusal,
) {
  before = @tree
  reason = refusal(() => on_tree(edit @tree))
  expect reason == refusal(() => on_model(edit @model))
  expect reason is none or @tree == before
}

// Declaring a group a second time has to change nothing.
fn Trial.declare_group(edit self, group: Group, height: Top, waits: Bool) {
  from = @stages[height - 1]
  @both(
    (edit tree) => tree.declare_group(group.name, from, waits),
    (edit model) => model.declare_group(group.name, height, waits),
  )

  before = @tree
  _ = refusal(() => @tree.declare_group(group.name, from, waits))
  expect @tree == before
}

fn Trial.start_steps(edit self) {
  for id, stage in copy @stuck_in {
    if @target_height(id) >= @height_of(stage) { @stuck_in.swap_remove(id) }
  }

  for id, stage in copy @barred_from {
    if @model.components[id].desired < @height_of(stage) { @barred_from.swap_remove(id) }
  }

  steps = @tree.next_steps()
  for step in steps {
    match step.direction {
      :enter => expect @barred_from.get(step.component) != step.stage
      :exit => expect not @leaves_for_nothing(step)
    }
  }

  expect steps.map(step => @action_of(step)) == @model.next_steps()
  for step in steps {
    expect not @running.any(other => other.component == step.component)
    expect not @reported.has(step)
    expect @entered.has((step.component, step.stage)) == (step.direction == :exit)
    @running.push(step)
  }

  for id, _ in @model.components {
    if @withheld_exit(id) is some(stage) { expect @stuck_in.get(id) == stage }
  }
}

// The stage that a component is meant to leave, if no step of its own or child keeps it there.
fn Trial.withheld_exit(self, id: Id) -> Stage? {
  status = @tree.status(id)
  :at(stage) = status.level else return none
  if status.running is not none or @target_height(id) >= @height_of(stage) { return none }
  for other, _ in @model.components {
    child = @tree.status(other)
    is_in_stage = @entered.has((other, stage)) or child.running?.stage == stage
    if child.parent == id and is_in_stage { return none }
  }

  stage
}

// Whether an exit takes down a holder that isn't moving, in a group that waits, though its wishes
// and its parent would let it stay, and the last sibling to want its place isn't ready. This reads
// the caller's wishes from the model, and none of its decisions.
fn Trial.leaves_for_nothing(self, exit: Step<Id, Stage>) -> Bool {
  id = exit.component
  leaver = @model.components[id]
  height = @height_of(exit.stage)
  first = @model.first_exclusive(id)
  if not @model.waits(id) or height < first or leaver.destination != leaver.parent { return false }
  if @own_limit(id) < height { return false }
  if leaver.parent is some(parent) and @target_height(parent) < height { return false }

  next = @model.wishers.last_where(other => {
    rival = @model.components[other]
    rival.group == leaver.group and rival.destination == leaver.parent and @wants_exclusive(other)
  }) else return true

  if next == id { return true }
  if first == 1 { return false }
  below = @stages[first - 2]
  not @entered.has((next, below)) or @tree.status(next).running?.stage == below
}

fn Trial.report(edit self, index: Int, outcome: Outcome) -> List<Id> {
  step = @running.remove(index)
  @model.report(@action_of(step), outcome)
  @reported.push(step)
  if outcome == :completed {
    match step.direction {
      :enter => @entered.add((step.component, step.stage))
      :exit => @entered.swap_remove((step.component, step.stage))
    }
  } else {
    if @tree.status(step.component).is_detaching { @failed_while_detaching.add(step.component) }
    match step.direction {
      :enter => @barred_from[step.component] = step.stage
      :exit => @stuck_in[step.component] = step.stage
    }
  }

  @tree.report(step, outcome)
}

fn Trial.check_statuses(self) {
  for id in 0..id_count { expect @tree.has(id) == @model.components.has(id) }
  for id, component in @model.components {
    status = @tree.status(id)
    expect @tree.level(id) == @level_at(component.level) and status.level == @tree.level(id)
    expect status.parent == component.parent and status.target == @level_at(@model.target(id))
    expect status.is_moving == (component.destination != component.parent)
    expect status.is_detaching == component.is_detaching
    expect status.running.map(step => @action_of(step)) == component.running
    expect status.failed.map(step => @action_of(step))
      == (component.failed_exit else component.failed_entry)
    if component.group is some(group) {
      expect @tree.holder(component.parent, group) == @model.holder(component.parent, group)
    }
  }
}

// Whatever is in a stage, even partly, has to have the stage below and its parent's to stand on.
fn Trial.check_rules(self) {
  stepping = @running.map(step => (step.component, step.stage))
  firm = @entered.difference(Set.of(stepping))
  touched = @entered.union(Set.of(stepping))
  for (id, stage) in touched {
    expect @tree.has(id)
    if @level_at(@height_of(stage) - 1) is :at(below) { expect firm.has((id, below)) }
    if @model.components[id].parent is some(parent) { expect firm.has((parent, stage)) }
  }

  // Nor may two exclusive siblings be in their group's exclusive stages together.
  var seats = Set<(Id?, Text)>()
  for id, component in @model.components {
    if component.group is some(group) and @is_in_exclusive(id, touched) {
      expect not seats.has((component.parent, group))
      seats.add((component.parent, group))
    }
  }

  for id, _ in @model.components {
    if @tree.status(id).is_moving { expect @is_move_blocked(id, firm, touched) }
    if @is_held_short(id) { expect @has_reason_to_stop_short(id, touched) }
  }
}

fn Trial.is_in_exclusive(self, id: Id, touched: Set<(Id, Stage)>) -> Bool {
  @stages[@model.first_exclusive(id) - 1..].any(stage => touched.has((id, stage)))
}

// Whether a component is heading lower than its own wishes and its parents allow.
fn Trial.is_held_short(self, id: Id) -> Bool {
  component = @model.components[id]
  target = @target_height(id)
  target < @own_limit(id)
    and [component.parent, component.destination]
      .filter_map(parent => parent)
      .all(parent => target < @target_height(parent))
}

fn Trial.target_height(self, id: Id) -> Int {
  if @tree.status(id).target is :at(stage) { @height_of(stage) } else { 0 }
}

// Nobody goes without a stage that isn't exclusive, or for a sibling that won't use one that is. So
// a rival that wants one has to be in one already, or to be there once every move has happened. The
// only other reason is that the component is itself on its way to another parent, and isn't the
// holder where it is.
fn Trial.has_reason_to_stop_short(self, id: Id, touched: Set<(Id, Stage)>) -> Bool {
  held = @model.components[id]
  if held.group is none or @target_height(id) != @model.first_exclusive(id) - 1 { return false }
  if held.destination != held.parent and not @is_in_exclusive(id, touched) { return true }

  parents = [held.parent, held.destination]
  @model.components.any((other, rival) => {
    will_use_seat = parents.has(rival.destination)
      or (parents.has(rival.parent) and @is_in_exclusive(other, touched))
    other != id and rival.group == held.group and @wants_exclusive(other) and will_use_seat
  })
}

fn Trial.wants_exclusive(self, id: Id) -> Bool { @own_limit(id) >= @model.first_exclusive(id) }

// How high a component's wish, its cap, any failed entry and any detach let it go.
fn Trial.own_limit(self, id: Id) -> Int {
  component = @model.components[id]
  if component.is_detaching { return 0 }
  wished = min(component.desired, component.cap else @model.top)
  if @barred_from.get(id) is some(stage) { min(wished, @height_of(stage) - 1) } else { wished }
}

// A move may only wait for a stage that the new parent lacks, or for exclusive stages that a
// sibling there is in, or wants and isn't moving away from. This reads the caller's wishes from the
// model, and none of its decisions.
fn Trial.is_move_blocked(self, id: Id, firm: Set<(Id, Stage)>, touched: Set<(Id, Stage)>) -> Bool {
  mover = @model.components[id]
  if mover.destination is some(parent)
      and @stages.any(stage => touched.has((id, stage)) and not firm.has((parent, stage))) {
    return true
  }

  if mover.group is none or not @is_in_exclusive(id, touched) { return false }
  @model.components.any((other, rival) => {
    has_seat = rival.parent == mover.destination and @is_in_exclusive(other, touched)
    wants_seat = rival.destination == mover.destination and @wants_exclusive(other)
    other != id and rival.group == mover.group and (has_seat or wants_seat)
  })
}

// Retries and completes every step, and expects everything to have arrived. A detach has to end
// with no retry of a step that failed before it began.
fn Trial.drain(edit self) {
  for id in 0..id_count {
    is_detaching = @model.components.get(id)?.is_detaching else false
    if not is_detaching or @failed_while_detaching.has(id) { @make(:retry(id)) }
  }

  @make(:next_steps)
  while not @running.is_empty() {
    @make(:report(0, :completed))
    @make(:next_steps)
  }

  for id, component in @model.components {
    expect component.level == @model.target(id) and component.parent == component.destination
    expect not component.is_detaching
  }
}

fn refusal(call: fn() fails Refusal) -> Refusal? {
  call() catch reason { return reason }
  none
}

fn Trial.level_at(self, height: Int) -> Level<Stage> {
  if height == 0 { :off } else { :at(@stages[height - 1]) }
}

fn Trial.height_of(self, stage: Stage) -> Int {
  1 + (@stages.find(stage) else panic("the tree made up a stage"))
}

fn Trial.action_of(self, step: Step<Id, Stage>) -> Action {
  Action { id: step.component, direction: step.direction, stage: @height_of(step.stage) }
}

// Each round makes the calls that are drawn for it, and then lets everything arrive.
fn play(top: Top, seed: u64, rounds: Int, draw: fn(edit Rng) -> List<Call>) {
  var rng = random.new(seed), trial = Trial(top, edit rng)
  for _ in 0..rounds {
    for call in draw(edit rng) { trial.make(call) }
    trial.drain()
  }
}

test "any calls agree with the model and keep the rules" (top: Top, seed: u64, calls: List<Call>) {
  play(top, seed, rounds: 1, (edit _rng) => calls)
}

test "a long, busy run agrees with the model and keeps the rules" (seed: u64) {
  top = Top(each(1..=stage_count))
  play(top, seed, rounds: 4, (edit rng) => busy_calls(edit rng, top))
}

test "a long, busy run with declared groups agrees with the model and keeps the rules" (seed: u64) {
  top = Top(each(1..=stage_count))
  play(top, seed, rounds: 4, (edit rng) => {
    declarations_of_every_group(edit rng, top) + busy_calls(edit rng, top)
  })
}

test "a busy run whose groups keep being declared agrees with the model and keeps the rules" (
  seed: u64,
) {
  top = Top(each(1..=stage_count))
  play(top, seed, rounds: 3, (edit rng) => {
    calls = busy_calls(edit rng, top)
    interleave(edit rng, calls, one_in: 5, (edit inner) => {
      group = if inner.below(4) == 0 { Group.dialogs } else { Group.tabs }
      declaration(edit inner, group, top)
    })
  })
}

test "tabs that move between windows agree with the model and keep the rules" (seed: u64) {
  top = Top(each(1..=3))
  windows = each(2..=3)
  play(top, seed, rounds: 1, (edit rng) => moving_tabs(edit rng, top, windows))
}

test "moving tabs of a declared group agree with the model and keep the rules" (seed: u64) {
  top = Top(each(2..=4))
  windows = each(2..=3)
  play(top, seed, rounds: 1, (edit rng) => {
    [declaration(edit rng, :tabs, top)] + moving_tabs(edit rng, top, windows)
  })
}

test "moving tabs whose group keeps being declared agree with the model and keep the rules" (
  seed: u64,
) {
  top = Top(each(2..=4))
  windows = each(2..=3)
  play(top, seed, rounds: 1, (edit rng) => {
    calls = moving_tabs(edit rng, top, windows)
    interleave(edit rng, calls, one_in: 6, (edit inner) => declaration(edit inner, :tabs, top))
  })
}

test "pages that wait for each other agree with the model and keep the rules" (seed: u64) {
  top = Top(each(2..=4))
  play(top, seed, rounds: 1, (edit rng) => waiting_pages(edit rng, top))
}

// Asking for steps forgets some failures, which mustn't let a run go round in circles.
test "a run ends even if some steps fail every time" (top: Top, seed: u64) {
  var rng = random.new(seed), trial = Trial(top, edit rng)
  for call in declarations_of_every_group(edit rng, top) { trial.make(call) }
  for _ in 0..4 {
    for call in busy_calls(edit rng, top) { trial.make(call) }

    var outcomes = Map<Action, Outcome>(), count = 0
    trial.make(:next_steps)
    while not trial.running.is_empty() {
      index = rng.below(trial.running.size)
      drawn: Outcome = if rng.below(4) == 0 { :failed } else { :completed }
      outcome = outcomes.get_or_insert(trial.action_of(trial.running[index]), drawn)
      trial.make(:report(u8(index), outcome))
      trial.make(:next_steps)
      count += 1
      expect count < 1000
    }
  }

  trial.drain()
}

// The two get the same calls, so their steps have the same numbers, and only the names can differ.
test "a tree refuses the steps of one with another ladder" (top: Top, seed: u64) {
  var rng = random.new(seed), ours = Trial(top, edit rng), theirs = Trial(top, edit rng)
  for call in busy_calls(edit rng, top) {
    ours.make(call)
    theirs.make(call)
    for step in theirs.running.filter(step => not ours.running.has(step)) {
      before = ours.tree
      expect ours.tree.report(step, :completed) fails :not_running
      expect ours.tree == before
    }
  }
}
