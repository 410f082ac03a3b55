// A slow, plain version of the package, which works everything out afresh for each question.
// A stage is its own number, counted from 1, and level 0 is off.
import lifecycle { Direction, Outcome, Refusal }

pub type Id = Int where 0 <= it < 7

pub data Action { id: Id, direction: Direction, stage: Int }

pub data Component {
  parent: Id?,
  group: Text?,
  level: Int = 0,
  desired: Int = 0,
  cap: Int? = none,
  running: Action? = none,
  failed: Action? = none,
}

pub data Model {
  top: Int,
  components: Map<Id, Component> = Map(),
  // Whose desired level was set, in order.
  wishers: List<Id> = [],
}

pub fn Model.attach(edit self, id: Id, parent: Id?, group: Text?) fails Refusal {
  if @components.has(id) { fail :already_attached }
  @check_parent(parent)
  @components[id] = Component { parent, group }
}

pub fn Model.set_desired(edit self, id: Id, level: Int) fails Refusal {
  @check_component(id)
  if level > @top { fail :unknown_stage }
  @components[id].desired = level
  @wishers.retain(wisher => wisher != id)
  @wishers.push(id)
}

pub fn Model.set_cap(edit self, id: Id, cap: Int?) fails Refusal {
  @check_component(id)
  if cap is some(level) and level > @top { fail :unknown_stage }
  @components[id].cap = cap
}

pub fn Model.next_steps(edit self) -> List<Action> {
  actions = @components.keys().filter_map(id => @next_action(id))
  for action in actions { @components[action.id].running = action }
  actions
}

pub fn Model.report(edit self, action: Action, outcome: Outcome) {
  edit component = @components[action.id]
  component.running = none
  match outcome {
    :failed => component.failed = action
    :completed => {
      component.failed = none
      component.level += if action.direction == :enter { 1 } else { -1 }
    }
  }
}

pub fn Model.retry(edit self, id: Id) fails Refusal {
  @check_component(id)
  @components[id].failed = none
}

fn Model.check_component(self, id: Id) fails Refusal {
  if not @components.has(id) { fail :unknown_component }
}

fn Model.check_parent(self, parent: Id?) fails Refusal {
  id = parent else return
  if not @components.has(id) { fail :unknown_parent }
}

fn Component.would_reach(self) -> Int {
  var level = @desired
  if @cap is some(cap) { level = min(level, cap) }
  if @failed?.direction == :enter { level = min(level, @level) }
  level
}

fn Model.are_rivals(self, id: Id, other: Id) -> Bool {
  (a, b) = (@components[id], @components[other])
  id != other and a.group is not none and a.group == b.group and a.parent == b.parent
}

// Whether an exclusive sibling that could reach the top has asked for it since this one did.
fn Model.is_outbid(self, id: Id) -> Bool {
  asked = @wishers.find(id) else return false
  @wishers[asked..].any(
    other => @are_rivals(id, other) and @components[other].would_reach() == @top
  )
}

pub fn Model.target(self, id: Id) -> Int {
  component = @components[id]
  var target = component.would_reach()
  if @is_outbid(id) { target = min(target, @top - 1) }
  if component.parent is some(parent) { target = min(target, @target(parent)) }
  target
}

fn Model.next_action(self, id: Id) -> Action? {
  component = @components[id]
  level = component.level
  if component.running is not none { return none }
  is_top_taken = @components.any((other, rival) => @are_rivals(id, other) and rival.touches(@top))
  has_room = @supports(component.parent, level + 1) and not (level + 1 == @top and is_top_taken)
  if level < @target(id) and has_room { return Action { id, direction: :enter, stage: level + 1 } }

  if component.failed?.direction == :exit { return none }
  is_needed = @components.any((_, child) => child.parent == id and child.touches(level))
  if level > @target(id) and not is_needed { return Action { id, direction: :exit, stage: level } }
  none
}

// Whether the parent is in a stage, and hasn't begun to leave it.
fn Model.supports(self, parent: Id?, stage: Int) -> Bool {
  component = @components[parent else return true]
  component.level >= stage and component.running?.stage != stage
}

fn Component.touches(self, stage: Int) -> Bool { @level >= stage or @running?.stage == stage }
