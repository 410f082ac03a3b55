// Where each component stands on the ladder, and which steps are safe from there.
//
// This module knows nothing of wishes. The planner proposes each change, and it's refused here if
// it would break a rule, so no mistake in the planner can put a child above its parent.

must only panic explicitly

// Identifies a component.
pub type Serial = Int

// How many stages a component is in. At 0 it's off the ladder, and at 1 it's in the first stage.
pub type Height = Size

// The height of the top stage.
pub type Top = Height where it > 0

pub type Direction = enter | exit
pub type Outcome = completed | failed

// The siblings of a group share the stages from its first exclusive one up, one at a time. In a
// group that waits, the one that's in them only gives way once the next is ready.
pub data Group { name: Text, first_exclusive: Height, waits: Bool = false }
  where first_exclusive > 0

// A step that's running isn't counted in the height until it completes.
pub data Position { parent: Serial?, group: Group?, height: Height = 0, running: Direction? = none }

// The stages that a component is sure to be in, however its running step ends.
pub fn Position.lowest(self) -> Int {
  if @running == :exit { @height - 1 } else { @height }
}

// The stages that a component may be in, at least in part.
pub fn Position.highest(self) -> Int {
  if @running == :enter { @height + 1 } else { @height }
}

// What a child stands on: its parent, and the highest stage that it's in, even partly.
type Footing = (Serial?, Int)

fn Position.footing(self) -> Footing { (@parent, @highest()) }

// A group's exclusive stages, as its members under one parent share them.
pub data Seat { parent: Serial?, group: Group }

// Whether it's in any of its group's exclusive stages, even partly.
pub fn Position.is_holder(self) -> Bool {
  @group is some(group) and @highest() >= group.first_exclusive
}

fn Position.held_seat(self) -> Seat? {
  if @is_holder() { Seat { parent: @parent, group: try @group } } else { none }
}

pub type Positions {
  pub readonly top: Top,
  pub readonly all: Map<Serial, Position>,
  pub readonly declared: Map<Text, Group>,
  members: Map<Text, Set<Serial>>,
  index: Index,
}
  // Each component has a copy of its group, which is never out of date.
  claim every name, group in @declared { group.name == name and group.first_exclusive <= @top }
  claim every _, position in @all {
    if position.group is some(group) { group == @group_named(group.name) }
  }
  // Nobody is, or is stepping, off either end of the ladder.
  claim every _, position in @all { 0 <= position.lowest() and position.highest() <= @top }
  // A child is never above its parent, however their running steps end.
  claim every _, child in @all {
    if child.parent is some(serial) {
      @all.get(serial) is some(parent) and child.highest() <= parent.lowest()
    }
  }
  // No two exclusive siblings are in their exclusive stages together, even partly.
  claim every serial, position in @all {
    every other, sibling in @all { other == serial or not clash(position, sibling) }
  }
  // The same two rules for completed steps, without the helpers that the code uses too.
  claim every _, child in @all {
    if child.parent is some(serial) {
      @all.get(serial) is some(parent) and child.height <= parent.height
    }
  }
  claim every serial, a in @all {
    every other, b in @all {
      if other != serial
          and a.parent == b.parent
          and a.group is some(group)
          and b.is_in(group.name) {
        a.height < group.first_exclusive or b.height < group.first_exclusive
      }
    }
  }
  // The index is never out of date.
  claim every serial, position in @all {
    if position.held_seat() is some(seat) { @index.holders.get(seat) == serial }
  }
  claim every seat, serial in @index.holders {
    @all.get(serial) is some(position) and position.held_seat() == seat
  }
  claim every footing: Footing {
    (@index.children_on.get(footing) else 0)
      == @all.values().count(child => child.footing() == footing)
  }
  claim every serial, position in @all {
    if position.group is some(group) {
      @members.get(group.name) is some(serials) and serials.has(serial)
    }
  }
  claim every name, serials in @members {
    every serial in serials { @all.get(serial) is some(position) and position.is_in(name) }
  }

// Lets a component see that its children or its siblings have stepped down without visiting them.
type Index { children_on: Map<Footing, Int> = Map(), holders: Map<Seat, Serial> = Map() }

pub fn Positions.new(top: Top) -> Positions {
  claim result.top == top and result.all.is_empty() and result.declared.is_empty()

  Positions { top, all: Map(), declared: Map(), members: Map(), index: Index {} }
}

// A group that hasn't been declared is exclusive from the top, and doesn't wait.
pub fn Positions.group_named(self, name: Text) -> Group {
  @declared.get(name) else Group { name, first_exclusive: @top }
}

// The components that are in a group, under any parent.
pub fn Positions.members_of(self, name: Text) -> List<Serial> {
  claim every serial in result { @all.get(serial) is some(position) and position.is_in(name) }
  claim every serial, position in @all { result.has(serial) or not position.is_in(name) }
  claim every j in 0..result.size {
    every i in 0..j { result[i] != result[j] }
  }

  @members.get(name)?.keys() else []
}

// Whether a group could be declared without leaving two siblings in its exclusive stages.
pub fn Positions.can_declare(self, group: Group) -> Bool {
  claim result == not @has_two_in(group.name, group.first_exclusive)

  if group.first_exclusive >= @group_named(group.name).first_exclusive { return true }
  members = @members_of(group.name)
  var holders = Map<Serial?, Serial>()
  for done, serial in members {
    invariant every parent, holder in holders {
      members[..done].has(holder)
        and @all[holder].parent == parent
        and @all[holder].highest() >= group.first_exclusive
    }

    invariant every seen in members[..done] {
      @all[seen].highest() < group.first_exclusive or holders.get(@all[seen].parent) == seen
    }

    position = @all[serial]
    if position.highest() < group.first_exclusive { continue }
    if holders.put(position.parent, serial) is not none { return false }
  }

  true
}

// Replaces the group of that name, and its members' copies of it.
pub fn Positions.declare(edit self, group: Group) {
  require group.first_exclusive <= @top
  proved require not @has_two_in(group.name, group.first_exclusive)
  claim @top == old @top and @declared.get(group.name) == group
  claim every other: Text {
    other == group.name or @declared.get(other) == (old @declared).get(other)
  }

  claim every serial: Serial {
    @all.get(serial) == (old @all).get(serial).map(before => before.regrouped(group))
  }

  members = @members_of(group.name)
  for done, serial in members {
    invariant every other: Serial {
      @all.get(other) == (old @all).get(other).map(before => {
        if members[..done].has(other) { Position { ..before, group } } else { before }
      })
    }

    invariant every other, position in @all {
      if position.held_seat() is some(seat) { @index.holders.get(seat) == other }
    }

    invariant every seat, holder in @index.holders {
      @all.get(holder) is some(position) and position.held_seat() == seat
    }

    invariant every footing: Footing {
      (@index.children_on.get(footing) else 0)
        == @all.values().count(child => child.footing() == footing)
    }

    edit position = @all[serial]
    if position.held_seat() is some(seat) { @index.holders.swap_remove(seat) }
    position.group = group
    if position.held_seat() is some(seat) { @index.holders[seat] = serial }
  }

  @declared[group.name] = group
}

// Adds a component, off the ladder.
pub fn Positions.add(edit self, serial: Serial, parent: Serial?, group_name: Text?) {
  require not @all.has(serial)
  require if parent is some(known) { @all.has(known) }
  claim @all.get(serial) == Position { parent, group: group_name.map(name => @group_named(name)) }
  claim @changed_only(serial, old self)

  position = Position { parent, group: group_name.map(name => @group_named(name)) }
  if group_name is some(name) { @members.get_or_insert(name, Set()).add(serial) }
  @index.add(serial, position)
  @all[serial] = position
}

// Removes a component if it's off the ladder and has no children, and returns whether it did.
pub fn Positions.remove(edit self, serial: Serial) -> Bool {
  require @all.has(serial)
  spec before = old @all[serial]

  claim result == (before.highest() == 0 and every _, child in old @all { child.parent != serial })
  claim if result { not @all.has(serial) } else { @all.get(serial) == before }
  claim @changed_only(serial, old self)

  position = @all[serial]
  if position.highest() > 0 or @has_child_at(serial, 0) { return false }
  if position.group is some(group) {
    @members[group.name].swap_remove(serial)
    if @members[group.name].is_empty() { @members.swap_remove(group.name) }
  }

  @index.remove(position)
  @all.swap_remove(serial)
  true
}

// Starts a step if that's safe, and returns whether it did.
pub fn Positions.begin(edit self, serial: Serial, direction: Direction) -> Bool {
  require @all.has(serial)
  spec before = old @all[serial]

  claim result == (old self).is_safe_to_begin(serial, direction)
  claim @all.get(serial) == if result { Position { ..before, running: direction } } else { before }
  claim @changed_only(serial, old self)

  position = @all[serial]
  if position.running is not none { return false }
  stepping = Position { ..position, running: direction }
  is_safe = match direction {
    :enter => @has_room(serial, stepping)
    :exit => position.height > 0 and not @has_child_at(serial, position.height)
  }

  if not is_safe { return false }
  @put(serial, stepping)
  true
}

// Ends a running step. If it completed, the component moves by one rung.
pub fn Positions.finish(edit self, serial: Serial, outcome: Outcome) {
  require @all.get(serial) is some(known) and known.running is not none
  spec before = old @all[serial]
  spec change = if outcome == :failed { 0 } else if before.running == :enter { 1 } else { -1 }

  claim @all.get(serial) == Position { ..before, height: before.height + change, running: none }
  claim @changed_only(serial, old self)

  position = @all[serial]
  height = match outcome {
    :failed => position.height
    :completed => if position.running == :enter { position.highest() } else { position.lowest() }
  }

  @put(serial, Position { ..position, height, running: none })
}

// Gives a component another parent if that's safe, and returns whether it did. It keeps its height.
pub fn Positions.reparent(edit self, serial: Serial, parent: Serial?) -> Bool {
  require @all.has(serial)
  require if parent is some(known) { known != serial and @all.has(known) }
  spec before = old @all[serial]

  claim result == (old self).fits(serial, Position { ..before, parent })
  claim @all.get(serial) == if result { Position { ..before, parent } } else { before }
  claim @changed_only(serial, old self)

  moved = Position { ..@all[serial], parent }
  if not @has_room(serial, moved) { return false }
  @put(serial, moved)
  true
}

// The component that's in a seat, counting one that's entering or leaving it.
pub fn Positions.holder(self, seat: Seat) -> Serial? { @index.holders.get(seat) }

// Whether a component's parent and siblings leave room for it in this position.
fn Positions.has_room(self, serial: Serial, position: Position) -> Bool {
  proved require if position.parent is some(parent) { @all.has(parent) }

  ceiling = if position.parent is some(parent) { @all[parent].lowest() } else { @top }
  if position.highest() > ceiling { return false }
  seat = position.held_seat() else return true
  holder = @holder(seat) else return true
  holder == serial
}

fn Positions.has_child_at(self, serial: Serial, height: Height) -> Bool {
  (@index.children_on.get((serial, height)) else 0) > 0
}

// Every step and move goes through here, which keeps the index up to date.
fn Positions.put(edit self, serial: Serial, position: Position) {
  proved require @all.has(serial) and @fits(serial, position)
  proved require position.group == @all[serial].group
  claim @all.get(serial) == position and @changed_only(serial, old self)

  @index.remove(@all[serial])
  @index.add(serial, position)
  @all[serial] = position
}

fn Index.add(edit self, serial: Serial, position: Position) {
  @children_on.increment(position.footing())
  if position.held_seat() is some(seat) { @holders[seat] = serial }
}

fn Index.remove(edit self, position: Position) {
  proved require @children_on.has(position.footing())

  decrement(edit @children_on, position.footing())
  if position.held_seat() is some(seat) { @holders.swap_remove(seat) }
}

// Drops a count that reaches 0, so that nothing is kept of what's gone.
fn decrement<K: Key>(edit counts: Map<K, Int>, key: K) {
  proved require counts.has(key)

  if counts[key] > 1 { counts[key] -= 1 } else { counts.swap_remove(key) }
}

// The claims above are written in terms of these definitions, which don't use the index.

pub spec fn Position.is_in(self, name: Text) -> Bool {
  @group is some(group) and group.name == name
}

spec fn Position.regrouped(self, group: Group) -> Position {
  if @is_in(group.name) { Position { ..self, group } } else { self }
}

// Whether two siblings of a group are both at or above a height, even partly.
pub spec fn Positions.has_two_in(self, name: Text, height: Int) -> Bool {
  any serial, a in @all {
    any other, b in @all {
      other != serial
        and a.parent == b.parent
        and a.is_in(name)
        and b.is_in(name)
        and a.highest() >= height
        and b.highest() >= height
    }
  }
}

pub spec fn clash(a: Position, b: Position) -> Bool {
  a.parent == b.parent
    and a.group is some(group)
    and b.is_in(group.name)
    and a.highest() >= group.first_exclusive
    and b.highest() >= group.first_exclusive
}

// Whether the rules would still hold if the component took this position.
pub spec fn Positions.fits(self, serial: Serial, position: Position) -> Bool {
  0 <= position.lowest()
    and position.highest() <= @top
    and (if position.parent is some(above) {
      above != serial and @all.get(above) is some(parent) and position.highest() <= parent.lowest()
    })
    and (every other, sibling in @all { other == serial or not clash(position, sibling) })
    and every _, child in @all {
      if child.parent == serial { child.highest() <= position.lowest() }
    }
}

pub spec fn Positions.is_safe_to_begin(self, serial: Serial, direction: Direction) -> Bool {
  @all.get(serial) is some(position)
    and position.running is none
    and @fits(serial, Position { ..position, running: direction })
}

pub spec fn Positions.changed_only(self, serial: Serial, before: Positions) -> Bool {
  @top == before.top
    and identical(@declared, before.declared)
    and every other: Serial { other == serial or @all.get(other) == before.all.get(other) }
}
