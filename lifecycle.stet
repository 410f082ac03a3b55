// Moves a tree of components up and down a ladder of stages, such as created, visible and active.
//
// Say where you'd like each component to be, and ask for the next steps. Carry those out in any
// order and at any speed, report each one when it ends, and ask again.

pub module

// The guards here are proved by the `must` line in proved.stet, which says why it isn't in this
// file.
must terminate

import ./src/names { Names }
import ./src/planner { Facts, Failures, Planner }
import ./src/positions { Group, Height, Seat, Serial }

// A component at a stage is in every stage below it too. One that's off is in none.
pub type Level<Stage> = off | at(Stage)

// Either :enter or :exit.
pub type Direction = positions.Direction

// Either :completed or :failed.
pub type Outcome = positions.Outcome

// One component's entry into, or exit from, one stage. Keep it until you've reported how it ended,
// to the tree that it came from.
pub type Step<Id, Stage> {
  pub readonly component: Id,
  pub readonly direction: Direction,
  pub readonly stage: Stage,
  planned: planner.Step,
}

// Copies of one step are equal, and two steps that a tree handed out separately never are, even if
// one is a retry of the other.
Step is Equal

// Where a component is, and what it's waiting for.
pub data Status<Id, Stage> {
  parent: Id?,
  // Whether it's still waiting to move from that parent to another.
  is_moving: Bool,
  is_detaching: Bool,
  level: Level<Stage>,
  // The level that it's heading for, given all that holds it down.
  target: Level<Stage>,
  running: Step<Id, Stage>?,
  // A step that failed, and won't be handed out again until it's retried or forgotten. If both an
  // entry and an exit have failed, this is the exit.
  failed: Step<Id, Stage>?,
}

// Why a call was refused. A refused call changes nothing.
pub table Refusal   | message: Str {
  empty_ladder      | "the ladder has no stages"
  repeated_stage    | "the ladder has the same stage twice"
  unknown_stage     | "the stage isn't on the ladder"
  unknown_component | "the component isn't attached"
  unknown_parent    | "the parent isn't attached"
  already_attached  | "a component with that id is already attached"
  cycle             | "the new parent is the component itself, is inside it, or is moving in or out of it"
  detaching         | "the component is being detached"
  parent_detaching  | "the parent is being detached"
  not_running       | "the step isn't running, so it may have been reported already, or be another tree's"
  group_in_use      | "two siblings of the group are in the stages that would be exclusive"
}

Refusal is Shown {
  fn text(self) -> Text { @message }
}

// Components, known by ids of your choice, and the ladder that they share.
pub type Tree<Id: Key + Copy + Owned, Stage: Key + Copy + Owned> {
  pub readonly ladder: List<Stage>,
  heights: Map<Stage, Height>,
  names: Names<Id>,
  planner: Planner,
}
  claim @planner.is_settled()
  claim every pub method { identical(@ladder, old @ladder) }
  claim every pub method except [declare_group] {
    every name: Text { @first_exclusive(name) == (old self).first_exclusive(name) }
  }
  // Each stage's height is its place on the ladder, counted from 1.
  claim @ladder.size == @planner.positions.top
  claim every index, stage in @ladder { @heights.get(stage) == index + 1 }
  claim every stage, height in @heights { @ladder.get(height - 1) == stage }
  // Just the attached components have ids, so none is removed without the caller being told.
  claim every serial: Serial {
    @names.ids.has(serial) == @planner.plans.has(serial) and not @planner.removed.has(serial)
  }

// Makes an empty tree. The ladder lists the stages from the lowest to the top.
pub fn Tree.new(ladder: [Stage]) -> Tree<Id, Stage> fails Refusal {
  claim fails
    == (ladder.is_empty() or any j in 0..ladder.size {
      any i in 0..j { ladder[i] == ladder[j] }
    })

  claim if succeeds {
    result.ladder == ladder and every id: Id { not result.has(id) }
  }

  claim if succeeds {
    every name: Text { result.first_exclusive(name) == ladder.last() }
  }

  if ladder.is_empty() { fail :empty_ladder }
  var heights = Map<Stage, Height>()
  for index, stage in ladder {
    invariant every i in 0..index { heights.get(ladder[i]) == i + 1 }
    invariant every earlier, height in heights {
      height <= index and ladder.get(height - 1) == earlier
    }

    if heights.put(stage, index + 1) is not none { fail :repeated_stage }
  }

  Tree { ladder, heights, names: Names<Id>.new(), planner: Planner.new(ladder.size) }
}

// Makes a stage and all above it exclusive for the group of this name, under every parent and among
// roots. A group that isn't declared is exclusive from the top. This replaces any earlier
// declaration, and applies at once to the members that are attached. It's refused while two
// siblings of the group are in the stages that would be exclusive, even partly, so lower all but
// one first.
//
// In a group that waits, the sibling that's in those stages carries on until the one that's to
// replace it has finished entering the stage below them.
pub fn Tree.declare_group(edit self, name: Text, from: Stage, waits: Bool = false) fails Refusal {
  claim succeeds == (@ladder.has(from) and not (old self).has_two_in(name, from))
  claim if fails { identical(self, old self) }
  claim if succeeds { @first_exclusive(name) == from }
  claim every other: Text {
    other == name or @first_exclusive(other) == (old self).first_exclusive(other)
  }

  // No component's level, wish, cap, running step or failed step changes.
  claim every id: Id { @facts(id) == (old self).facts(id) }

  group = Group { name, first_exclusive: @height_of(:at(from)), waits }
  if not @planner.declare(group) { fail :group_in_use }
}

// Adds a component, which stays off until you set its desired level. With no parent it's a root,
// and a tree can have any number of those. Siblings that name the same group are exclusive: only
// one of them at a time is in the group's exclusive stages. Roots count as siblings.
pub fn Tree.attach(edit self, id: Id, parent: Id? = none, group: Text? = none) fails Refusal {
  claim succeeds == (not (old self).has(id) and (old self).can_hold(parent))
  claim if fails { identical(self, old self) }
  claim if succeeds {
    @changed_only(id, old self)
      and @facts(id) is some(facts)
      and @is_named(facts.destination, parent)
      and facts == Facts { destination: facts.destination, group, cap: @ladder.size }
  }

  if @has(id) { fail :already_attached }
  serial = @planner.attach(@staying_parent_serial(parent), group)
  @names.add(id, serial)
}

// Sets the level that a component heads for, as far as its parent allows. A step that's running
// isn't interrupted: the component turns round once that has been reported.
//
// A group's exclusive stages go to the last sibling to ask for any of them, so asking again takes
// them back. One that a cap or a failed entry keeps below them all is passed over.
pub fn Tree.set_desired(edit self, id: Id, level: Level<Stage>) fails Refusal {
  claim succeeds == ((old self).is_staying(id) and (old self).is_on_ladder(level))
  claim if fails { identical(self, old self) }
  claim if succeeds {
    @changed_only(id, old self)
      and (old self).facts(id) is some(before)
      and @facts(id) is some(after)
      and after == Facts { ..before, desired: after.desired }
      and @is_level(after.desired, level)
  }

  @planner.set_desired(@staying_serial(id), @height_of(level))
}

// Keeps a component, and so everything inside it, at or below a level. Their desired levels are
// remembered, and apply again when the cap is raised.
pub fn Tree.set_cap(edit self, id: Id, level: Level<Stage>) fails Refusal {
  claim succeeds == ((old self).is_staying(id) and (old self).is_on_ladder(level))
  claim if fails { identical(self, old self) }
  claim if succeeds {
    @changed_only(id, old self)
      and (old self).facts(id) is some(before)
      and @facts(id) is some(after)
      and after == Facts { ..before, cap: after.cap }
      and @is_level(after.cap, level)
  }

  @planner.set_cap(@staying_serial(id), @height_of(level))
}

pub fn Tree.remove_cap(edit self, id: Id) fails Refusal {
  claim succeeds == (old self).is_staying(id)
  claim if fails { identical(self, old self) }
  claim if succeeds {
    @changed_only(id, old self)
      and (old self).facts(id) is some(before)
      and @facts(id) == Facts { ..before, cap: @ladder.size }
  }

  @planner.set_cap(@staying_serial(id), @ladder.size)
}

// Moves a component, with everything inside it, to another parent, or with none makes it a root. It
// keeps its desired level, its cap and its group. It comes down if the new parent is lower, or if
// it's outbid there, even by a holder that's about to move out.
//
// The move happens as soon as there's room, which may be at once. Until then the component stays
// with its old parent, and heads no higher than both parents allow. If it's exclusive and isn't in
// an exclusive stage, it leaves those to its old siblings, and stops below them until it has moved.
// A second move replaces the first, and a detach of the new parent takes it along.
pub fn Tree.move(edit self, id: Id, parent: Id?) fails Refusal {
  claim if succeeds { (old self).is_staying(id) and (old self).can_hold(parent) }
  claim if (old self).is_staying(id) and (old self).can_hold(parent) {
    succeeds or (fails :cycle and parent is not none)
  }

  claim if fails { identical(self, old self) }
  claim if succeeds {
    @changed_only(id, old self)
      and (old self).facts(id) is some(before)
      and @facts(id) is some(after)
      and after == Facts { ..before, destination: after.destination }
      and @is_named(after.destination, parent)
  }

  if not @planner.move(@staying_serial(id), @staying_parent_serial(parent)) { fail :cycle }
}

// Brings a component and everything inside it down and off the ladder, and then forgets them. This
// can't be undone, so for a component that may come back, set its desired level to off instead.
//
// Each component that it begins to detach has its failed steps forgotten, as by retry.
//
// Returns the components that are gone at once, children first. The rest are returned by report.
pub fn Tree.detach(edit self, id: Id) -> ignorable List<Id> fails Refusal {
  claim succeeds == (old self).is_staying(id)
  claim if fails { identical(self, old self) }
  claim if succeeds { not @is_staying(id) and @forgot_just(result, old self) }

  // It takes no step, and only forgets a component that's off the ladder.
  claim every other: Id {
    if (old self).facts(other) is some(before) {
      match @facts(other) {
        none => before.height == 0 and before.running is none
        some(after) => after.height == before.height and after.running == before.running
      }
    }
  }

  // A component begins its detach with no failed step to hold it up. Every other keeps its own.
  claim every other: Id {
    if (old self).facts(other) is some(before) and @facts(other) is some(after) {
      after.failed
        == if after.is_detaching and not before.is_detaching { Failures {} } else { before.failed }
    }
  }

  // It spares whatever isn't inside the component.
  claim every other: Id {
    if other != id and (old self).facts(other) is some(before) and not before.is_detaching {
      @facts(other) == before
        or (before.destination is some(above) and not @planner.is_staying(above))
    }
  }

  @planner.detach(@staying_serial(id))
  @names.forget(@planner.take_removed())
}

// Returns the steps to perform now, which count as running from here on and aren't returned again.
// None of them depends on another. Call this again after each change or report.
//
// It first forgets each failed exit whose component's target is no longer below that stage, and
// each failed entry whose component's own desired level no longer reaches that stage.
pub fn Tree.next_steps(edit self) -> List<Step<Id, Stage>> {
  // Each step names the component, direction and stage that were begun, and is that component's
  // only one.
  claim every step in result { @is_performing(step) }
  claim every step in result {
    (old self).standing_facts(step.component) is some(before)
      and before.running is none
      and @facts(step.component) == Facts { ..before, running: step.planned }
  }

  claim every j in 0..result.size {
    every i in 0..j { result[i].component != result[j].component }
  }

  // No step is begun without being returned, and just the failures that no longer stand are
  // forgotten.
  claim every id: Id {
    @facts(id) == (old self).standing_facts(id) or any step in result { step.component == id }
  }

  // Nothing is raised above its wish or its cap, or while it's being detached.
  claim every step in result {
    if step.direction == :enter {
      @facts(step.component) is some(facts)
        and facts.height < min(facts.desired, facts.cap)
        and not facts.is_detaching
    }
  }

  // While a failed entry is remembered, nothing enters that stage or any above it. While a failed
  // exit is, the component is handed no exit.
  claim every step in result {
    @facts(step.component) is some(facts) and match step.direction {
      :enter => if facts.failed.entry is some(failure) { facts.height + 1 < failure.height }
      :exit => facts.failed.exit is none
    }
  }

  planned = @planner.next_steps()
  var steps = List<Step<Id, Stage>>()
  for done, step in planned {
    invariant steps.size == done
    invariant every i, named in steps {
      named.planned == planned[i]
        and @is_performing(named)
        and @names.ids.get(planned[i].serial) == named.component
    }

    steps.push(@named_step(step))
  }

  steps
}

// Reports how a step ended. One that failed leaves its component where it was, and isn't handed
// out again until you call retry, next_steps forgets it, or the component begins to be detached.
// After a failed entry the component can come down and climb again, but stays below that stage.
// After a failed exit it's still in that stage, so whatever needs it out of the way waits.
//
// Returns the detached components that are gone now, children first. Their ids can be used again.
pub fn Tree.report(edit self, step: Step<Id, Stage>, outcome: Outcome) -> ignorable List<Id>
    fails Refusal {
  spec change = if outcome == :failed { 0 } else if step.direction == :enter { 1 } else { -1 }

  claim succeeds == (old self).is_performing(step)
  claim if fails { identical(self, old self) }

  // It ends that step and no other.
  claim if succeeds {
    @changed_only(step.component, old self) and @forgot_just(result, old self)
  }

  claim if succeeds and (old self).facts(step.component) is some(before) {
    match @facts(step.component) {
      none => before.is_detaching and before.height + change == 0
      some(after) => after.height == before.height + change
        and after.running is none
        and after.failed == match (outcome, step.direction) {
          (:completed, _) => before.failed
          (:failed, :enter) => Failures { entry: step.planned, exit: before.failed.exit }
          (:failed, :exit) => Failures { entry: before.failed.entry, exit: step.planned }
        }
        and after.has_same_wishes(before)
    }
  }

  if not @is_running(step) { fail :not_running }
  @planner.finish(step.planned, outcome)
  @names.forget(@planner.take_removed())
}

// Forgets a component's failed entry and failed exit, so that each is handed out again if it's
// wanted.
pub fn Tree.retry(edit self, id: Id) fails Refusal {
  claim succeeds == (old self).has(id)
  claim if fails { identical(self, old self) }
  claim if succeeds {
    @changed_only(id, old self)
      and (old self).facts(id) is some(before)
      and @facts(id) == Facts { ..before, failed: Failures {} }
  }

  @planner.retry(@serial_of(id))
}

pub fn Tree.has(self, id: Id) -> Bool {
  claim result == (@facts(id) is not none)

  @names.serials.has(id)
}

// Returns the level that a component's completed steps have brought it to.
pub fn Tree.level(self, id: Id) -> Level<Stage> fails Refusal {
  claim succeeds == @has(id)
  claim if succeeds {
    @facts(id) is some(facts) and @is_level(facts.height, result)
  }

  @level_at(@planner.position(@serial_of(id)).height)
}

pub fn Tree.status(self, id: Id) -> Status<Id, Stage> fails Refusal {
  claim succeeds == @has(id)
  claim if succeeds and @facts(id) is some(facts) {
    @is_level(facts.height, result.level)
      and result.is_detaching == facts.is_detaching
      and result.failed?.planned == (facts.failed.exit else facts.failed.entry)
      and (result.is_moving or @is_named(facts.destination, result.parent))
      and match result.running {
        none => facts.running is none
        some(step) => step.component == id and @is_performing(step)
      }
  }

  serial = @serial_of(id)
  position = @planner.position(serial)
  plan = @planner.plan(serial)
  Status {
    parent: position.parent.map(parent => @names.id_of(parent)),
    is_moving: plan.move is not none,
    is_detaching: plan.is_detaching,
    level: @level_at(position.height),
    target: @level_at(plan.target),
    running: plan.running.map(step => @named_step(step)),
    failed: (plan.failed.exit else plan.failed.entry).map(step => @named_step(step)),
  }
}

// Returns the child of a parent, or with none the root, that's in any of a group's exclusive
// stages, counting one that's entering or leaving. One that's waiting to move is still its old
// parent's child.
pub fn Tree.holder(self, parent: Id?, group: Text) -> Id? fails Refusal {
  claim succeeds == if parent is some(id) { @has(id) }
  claim if succeeds and result is some(holder) { @group(holder) == group }

  seat = Seat { parent: @parent_serial(parent), group: @planner.positions.group_named(group) }
  @names.id_of(try @planner.positions.holder(seat))
}

// Every tree numbers its components and steps alike, so the numbers alone would let in a step from
// another tree.
fn Tree.is_running(self, step: Step<Id, Stage>) -> Bool {
  @planner.is_running(step.planned) and @named_step(step.planned) == step
}

fn Tree.serial_of(self, id: Id) -> Serial fails Refusal {
  @names.serials.get(id) else fail :unknown_component
}

fn Tree.staying_serial(self, id: Id) -> Serial fails Refusal {
  serial = @serial_of(id)
  if @planner.plan(serial).is_detaching { fail :detaching }
  serial
}

fn Tree.parent_serial(self, parent: Id?) -> Serial? fails Refusal {
  id = try parent
  @names.serials.get(id) else fail :unknown_parent
}

fn Tree.staying_parent_serial(self, parent: Id?) -> Serial? fails Refusal {
  serial = try @parent_serial(parent)
  if @planner.plan(serial).is_detaching { fail :parent_detaching }
  serial
}

fn Tree.height_of(self, level: Level<Stage>) -> Height fails Refusal {
  match level {
    :off => 0
    :at(stage) => @heights.get(stage) else fail :unknown_stage
  }
}

fn Tree.level_at(self, height: Height) -> Level<Stage> {
  proved require height <= @ladder.size

  if height == 0 { :off } else { :at(@stage_at(height)) }
}

fn Tree.stage_at(self, height: Height) -> Stage {
  proved require 1 <= height <= @ladder.size

  @ladder[height - 1]
}

fn Tree.named_step(self, planned: planner.Step) -> Step<Id, Stage> {
  proved require @names.ids.has(planned.serial) and 1 <= planned.height <= @ladder.size

  Step {
    component: @names.id_of(planned.serial),
    direction: planned.direction,
    stage: @stage_at(planned.height),
    planned,
  }
}

// The claims above are written in terms of these definitions, which share no helper with the code.

// All that the caller has said of a component, and where its steps have brought it.
spec fn Tree.facts(self, id: Id) -> Facts? { @planner.facts(try @names.serials.get(id)) }

// The same, without the failed steps that asking for steps would now forget.
spec fn Tree.standing_facts(self, id: Id) -> Facts? {
  @planner.standing_facts(try @names.serials.get(id))
}

// The group that a component was attached with.
pub spec fn Tree.group(self, id: Id) -> Text? { @facts(id)?.group }

// The lowest of a group's exclusive stages.
pub spec fn Tree.first_exclusive(self, name: Text) -> Stage? {
  if @planner.positions.declared.get(name) is some(group) {
    @ladder.get(group.first_exclusive - 1)
  } else {
    @ladder.last()
  }
}

// Whether two siblings of a group are both in a stage or in any above it, even partly.
spec fn Tree.has_two_in(self, name: Text, stage: Stage) -> Bool {
  @ladder.find(stage) is some(index) and @planner.positions.has_two_in(name, index + 1)
}

// Whether this step is running. It enters the stage just above its component, or exits the one that
// the component is at.
spec fn Tree.is_performing(self, step: Step<Id, Stage>) -> Bool {
  @facts(step.component) is some(facts)
    and facts.running == step.planned
    and step.direction == step.planned.direction
    and @ladder.get(if step.direction == :enter { facts.height } else { facts.height - 1 })
      == step.stage
}

// Whether a component that's in this many stages is at this level.
spec fn Tree.is_level(self, height: Int, level: Level<Stage>) -> Bool {
  match level {
    :off => height == 0
    :at(stage) => @ladder.get(height - 1) == stage
  }
}

spec fn Tree.is_on_ladder(self, level: Level<Stage>) -> Bool {
  if level is :at(stage) { @ladder.has(stage) }
}

spec fn Tree.is_named(self, serial: Serial?, id: Id?) -> Bool {
  if id is some(known) {
    @has(known) and @names.serials.get(known) == serial
  } else {
    serial is none
  }
}

spec fn Tree.is_staying(self, id: Id) -> Bool {
  @facts(id) is some(facts) and not facts.is_detaching
}

spec fn Tree.can_hold(self, parent: Id?) -> Bool {
  if parent is some(id) { @is_staying(id) }
}

spec fn Tree.changed_only(self, id: Id, before: Tree<Id, Stage>) -> Bool {
  every other: Id { other == id or @facts(other) == before.facts(other) }
}

spec fn Tree.forgot_just(self, gone: [Id], before: Tree<Id, Stage>) -> Bool {
  every id: Id {
    if gone.has(id) { before.has(id) and not @has(id) } else { @has(id) == before.has(id) }
  }
}
