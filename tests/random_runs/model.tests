// A slow, plain version of the package, which works everything out afresh for each question.
// A stage is its own number, counted from 1, and level 0 is off.
import lifecycle { Direction, Outcome, Refusal }

// With so few ids, random calls often name the same component.
pub const id_count = 7

pub type Id = Int where 0 <= it < id_count

pub data Action { id: Id, direction: Direction, stage: Int }

pub data Component {
  parent: Id?,
  // The parent that it was last given, which differs from the one it has while it's moving.
  destination: Id?,
  group: Text?,
  level: Int = 0,
  desired: Int = 0,
  cap: Int? = none,
  running: Action? = none,
  failed_entry: Action? = none,
  failed_exit: Action? = none,
  is_detaching: Bool = false,
}

pub data Declaration { from: Int, waits: Bool }

pub data Model {
  top: Int,
  declared: Map<Text, Declaration> = Map(),
  components: Map<Id, Component> = Map(),
  // Whose desired level was set, in order.
  wishers: List<Id> = [],
}

pub fn Model.declare_group(edit self, name: Text, from: Int, waits: Bool) fails Refusal {
  if from > @top { fail :unknown_stage }
  inside = @components.values()
    .filter(member => member.group == name and member.touches(from))
    .map(member => member.parent)
  if Set.of(inside).size < inside.size { fail :group_in_use }
  @declared[name] = Declaration { from, waits }
}

pub fn Model.attach(edit self, id: Id, parent: Id?, group: Text?) fails Refusal {
  if @components.has(id) { fail :already_attached }
  @check_parent(parent)
  @components[id] = Component { parent, destination: parent, group }
}

pub fn Model.set_desired(edit self, id: Id, level: Int) fails Refusal {
  @check_staying(id)
  if level > @top { fail :unknown_stage }
  @components[id].desired = level
  @wishers.retain(wisher => wisher != id)
  @wishers.push(id)
}

pub fn Model.set_cap(edit self, id: Id, cap: Int?) fails Refusal {
  @check_staying(id)
  if cap is some(level) and level > @top { fail :unknown_stage }
  @components[id].cap = cap
}

pub fn Model.move(edit self, id: Id, parent: Id?) fails Refusal {
  @check_staying(id)
  @check_parent(parent)
  if @is_within(parent, id) { fail :cycle }
  @components[id].destination = parent
}

pub fn Model.detach(edit self, id: Id) fails Refusal {
  @check_staying(id)
  for inner in @components.keys().filter(other => @will_be_within(other, id)) {
    edit component = @components[inner]
    if not component.is_detaching { component.forget_failures() }
    component.is_detaching = true
    component.destination = component.parent
  }
}

// Does what takes no step. This has to follow every change.
pub fn Model.settle(edit self) {
  while @components.keys().first_where(id => @can_move(id)) is some(id) {
    @components[id].parent = @components[id].destination
  }

  while @components.keys().first_where(id => @can_forget(id)) is some(id) {
    @components.retain((other, _) => other != id)
    @wishers.retain(wisher => wisher != id)
  }
}

pub fn Model.next_steps(edit self) -> List<Action> {
  for id in @components.keys() {
    target = @target(id)
    edit component = @components[id]
    if component.failed_exit is some(exit) and target >= exit.stage { component.failed_exit = none }
    if component.failed_entry is some(entry) and component.desired < entry.stage {
      component.failed_entry = none
    }
  }

  actions = @components.keys().filter_map(id => @next_action(id))
  for action in actions { @components[action.id].running = action }
  actions
}

pub fn Model.report(edit self, action: Action, outcome: Outcome) {
  edit component = @components[action.id]
  component.running = none
  match outcome {
    :failed if action.direction == :enter => component.failed_entry = action
    :failed => component.failed_exit = action
    :completed => component.level += if action.direction == :enter { 1 } else { -1 }
  }
}

pub fn Model.retry(edit self, id: Id) fails Refusal {
  @check_component(id)
  @components[id].forget_failures()
}

fn Component.forget_failures(edit self) {
  @failed_entry = none
  @failed_exit = none
}

pub fn Model.holder(self, parent: Id?, group: Text) -> Id? {
  @components.keys().first_where(id => {
    component = @components[id]
    component.parent == parent and component.group == group and @is_holder(id)
  })
}

// The first exclusive stage of a component's group, or the top if it has none.
pub fn Model.first_exclusive(self, id: Id) -> Int { @declaration(id)?.from else @top }

pub fn Model.waits(self, id: Id) -> Bool { @declaration(id)?.waits else false }

fn Model.declaration(self, id: Id) -> Declaration? { @declared.get(try @components[id].group) }

fn Model.is_holder(self, id: Id) -> Bool {
  @components[id].group is not none and @components[id].touches(@first_exclusive(id))
}

fn Model.wants_exclusive(self, id: Id) -> Bool {
  @components[id].would_reach() >= @first_exclusive(id)
}

fn Model.check_component(self, id: Id) fails Refusal {
  if not @components.has(id) { fail :unknown_component }
}

fn Model.check_staying(self, id: Id) fails Refusal {
  @check_component(id)
  if @components[id].is_detaching { fail :detaching }
}

fn Model.check_parent(self, parent: Id?) fails Refusal {
  id = parent else return
  if not @components.has(id) { fail :unknown_parent }
  if @components[id].is_detaching { fail :parent_detaching }
}

fn Model.is_within(self, inner: Id?, outer: Id) -> Bool {
  id = inner else return false
  id == outer or @components[id].parents().any(parent => @is_within(parent, outer))
}

fn Model.will_be_within(self, inner: Id, outer: Id) -> Bool {
  inner == outer
    or (@components[inner].destination is some(parent) and @will_be_within(parent, outer))
}

fn Model.can_forget(self, id: Id) -> Bool {
  component = @components[id]
  has_children = @components.any((_, child) => child.parent == id)
  component.is_detaching and not component.touches(1) and not has_children
}

fn Model.can_move(self, id: Id) -> Bool {
  component = @components[id]
  if component.destination == component.parent { return false }
  for stage in 1..=@top {
    if component.touches(stage) and not @has_room(id, component.destination, stage) { return false }
  }

  if not @is_holder(id) { return true }
  if @wants_exclusive(id) { return not @is_outbid(id, component.destination) }

  // One that's on its way down gives way to any that wants an exclusive stage, or is in one and
  // wished later.
  not @components.any(
    (other, _) => @share_group(id, other)
      and @competes_under(other, component.destination)
      and (@wants_exclusive(other) or (@is_holder(other) and @wished_later(other, id)))
  )
}

fn Model.wished_later(self, id: Id, other: Id) -> Bool {
  @wishers.find(id) is some(later) and @wishers.find(other) is some(earlier) and later > earlier
}

fn Component.parents(self) -> List<Id?> { [@parent, @destination] }

fn Component.would_reach(self) -> Int {
  var level = if @is_detaching { 0 } else { @desired }
  if @cap is some(cap) { level = min(level, cap) }
  if @failed_entry is some(entry) { level = min(level, entry.stage - 1) }
  level
}

fn Model.share_group(self, id: Id, other: Id) -> Bool {
  (a, b) = (@components[id], @components[other])
  id != other and a.group is not none and a.group == b.group
}

// One that's waiting to move competes under its old parent only while it's the holder.
fn Model.competes_under(self, id: Id, parent: Id?) -> Bool {
  component = @components[id]
  parent == component.destination or (parent == component.parent and @is_holder(id))
}

// Whether an exclusive sibling that could reach an exclusive stage has asked since this one did.
fn Model.is_outbid(self, id: Id, parent: Id?) -> Bool {
  asked = @wishers.find(id) else return false
  @wishers[asked..].any(
    other => @share_group(id, other) and @competes_under(other, parent) and @wants_exclusive(other)
  )
}

// The last to ask, of the siblings that compete in a component's group under a parent.
fn Model.winner(self, id: Id, parent: Id?) -> Id? {
  @wishers.last_where(
    other => (other == id or @share_group(id, other))
      and @competes_under(other, parent)
      and @wants_exclusive(other)
  )
}

fn Model.is_ready(self, id: Id) -> Bool {
  below = @first_exclusive(id) - 1
  below == 0 or @supports(id, below)
}

// Whether a component is the holder under this parent, in a group that's waiting for its winner.
fn Model.carries_on(self, id: Id, parent: Id?) -> Bool {
  @waits(id)
    and @is_holder(id)
    and @components[id].parent == parent
    and @winner(id, parent) is some(winner)
    and not @is_ready(winner)
}

pub fn Model.target(self, id: Id) -> Int {
  component = @components[id]
  var target = component.would_reach()
  for parent in component.parents() {
    has_stood_aside = component.group is not none and not @competes_under(id, parent)
    gives_way = @is_outbid(id, parent) and not @carries_on(id, parent)
    if has_stood_aside or gives_way { target = min(target, @first_exclusive(id) - 1) }
    if parent is some(above) { target = min(target, @target(above)) }
  }

  target
}

fn Model.next_action(self, id: Id) -> Action? {
  component = @components[id]
  level = component.level
  if component.running is not none { return none }
  if level < @target(id) and @has_room(id, component.parent, level + 1) {
    return Action { id, direction: :enter, stage: level + 1 }
  }

  if component.failed_exit is not none { return none }
  is_needed = @components.any((_, child) => child.parent == id and child.touches(level))
  if level > @target(id) and not is_needed { return Action { id, direction: :exit, stage: level } }
  none
}

fn Model.has_room(self, id: Id, parent: Id?, stage: Int) -> Bool {
  has_other_holder = @components.any(
    (other, rival) => @share_group(id, other) and rival.parent == parent and @is_holder(other)
  )
  @supports(parent, stage) and not (stage >= @first_exclusive(id) and has_other_holder)
}

// Whether the parent is in a stage, and hasn't begun to leave it.
fn Model.supports(self, parent: Id?, stage: Int) -> Bool {
  component = @components[parent else return true]
  component.level >= stage and component.running?.stage != stage
}

fn Component.touches(self, stage: Int) -> Bool { @level >= stage or @running?.stage == stage }
