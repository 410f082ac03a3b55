// Where each component stands on the ladder, and which steps are safe from there.
//
// This module knows nothing of wishes. The planner proposes each change, and it's refused here if
// it would break a rule, so no mistake in the planner can put a child above its parent.

// Identifies a component.
pub type Serial = Int

// How many stages a component is in. At 0 it's off the ladder, and at 1 it's in the first stage.
pub type Height = Size

pub type Direction = enter | exit
pub type Outcome = completed | failed

// A step that's running isn't counted in the height until it completes.
pub data Position { parent: Serial?, height: Height = 0, running: Direction? = none }

// The stages that a component is sure to be in, however its running step ends.
pub fn Position.lowest(self) -> Int {
  if @running == :exit { @height - 1 } else { @height }
}

// The stages that a component may be in, at least in part.
pub fn Position.highest(self) -> Int {
  if @running == :enter { @height + 1 } else { @height }
}

// A parent, and the highest that a child of it may be.
type Rung = (Serial?, Int)

fn Position.rung(self) -> Rung { (@parent, @highest()) }

pub type Positions {
  pub readonly top: Height,
  pub readonly all: Map<Serial, Position>,
  // Lets a parent see that its children have stepped down without visiting each of them.
  children_on: Map<Rung, Int>,
}
  // Nobody is, or is stepping, off either end of the ladder.
  claim every _, position in @all { 0 <= position.lowest() and position.highest() <= @top }
  // A child is never above its parent, however their running steps end.
  claim every _, child in @all {
    if child.parent is some(serial) {
      @all.get(serial) is some(parent) and child.highest() <= parent.lowest()
    }
  }
  claim every rung: Rung {
    (@children_on.get(rung) else 0) == @all.values().count(child => child.rung() == rung)
  }

pub fn Positions.new(top: Height) -> Positions {
  claim result.top == top and result.all.is_empty()

  Positions { top, all: Map(), children_on: Map() }
}

// Adds a component, off the ladder.
pub fn Positions.add(edit self, serial: Serial, parent: Serial?) {
  require not @all.has(serial)
  require if parent is some(known) { @all.has(known) }
  claim @all.get(serial) == Position { parent }
  claim @changed_only(serial, old self)

  position = Position { parent }
  count_in(edit @children_on, position)
  @all[serial] = position
}

// Starts a step if that's safe, and returns whether it did.
pub fn Positions.begin(edit self, serial: Serial, direction: Direction) -> Bool {
  require @all.has(serial)
  spec before = old @all[serial]

  claim result == (old self).is_safe_to_begin(serial, direction)
  claim @all.get(serial) == if result { Position { ..before, running: direction } } else { before }
  claim @changed_only(serial, old self)

  position = @all[serial]
  if position.running is not none { return false }
  is_safe = match direction {
    :enter => @has_room(position.parent, position.height + 1)
    :exit => position.height > 0 and not @has_child_at(serial, position.height)
  }

  if not is_safe { return false }
  @put(serial, Position { ..position, running: direction })
  true
}

// Ends a running step. If it completed, the component moves by one rung.
pub fn Positions.finish(edit self, serial: Serial, outcome: Outcome) {
  require @all.get(serial) is some(known) and known.running is not none
  spec before = old @all[serial]
  spec change = if outcome == :failed { 0 } else if before.running == :enter { 1 } else { -1 }

  claim @all.get(serial) == Position { ..before, height: before.height + change, running: none }
  claim @changed_only(serial, old self)

  position = @all[serial]
  height = match outcome {
    :failed => position.height
    :completed => if position.running == :enter { position.highest() } else { position.lowest() }
  }

  @put(serial, Position { ..position, height, running: none })
}

fn Positions.has_room(self, parent: Serial?, height: Int) -> Bool {
  height <= if parent is some(serial) { @all[serial].lowest() } else { @top }
}

fn Positions.has_child_at(self, serial: Serial, height: Height) -> Bool {
  (@children_on.get((serial, height)) else 0) > 0
}

// Every change to a component goes through here, which keeps the index up to date.
fn Positions.put(edit self, serial: Serial, position: Position) {
  proved require @all.has(serial) and @fits(serial, position)
  claim @all.get(serial) == position and @changed_only(serial, old self)

  count_out(edit @children_on, @all[serial])
  count_in(edit @children_on, position)
  @all[serial] = position
}

fn count_in(edit children_on: Map<Rung, Int>, position: Position) {
  children_on.increment(position.rung())
}

fn count_out(edit children_on: Map<Rung, Int>, position: Position) {
  rung = position.rung()
  if children_on[rung] == 1 { children_on.swap_remove(rung) } else { children_on[rung] -= 1 }
}

// The claims above are written in terms of these definitions, which don't use the index.

// Whether the rules would still hold if the component took this position.
pub spec fn Positions.fits(self, serial: Serial, position: Position) -> Bool {
  0 <= position.lowest()
    and position.highest() <= @top
    and (if position.parent is some(above) {
      above != serial and @all.get(above) is some(parent) and position.highest() <= parent.lowest()
    })
    and every _, child in @all {
      if child.parent == serial { child.highest() <= position.lowest() }
    }
}

pub spec fn Positions.is_safe_to_begin(self, serial: Serial, direction: Direction) -> Bool {
  @all.get(serial) is some(position)
    and position.running is none
    and @fits(serial, Position { ..position, running: direction })
}

pub spec fn Positions.changed_only(self, serial: Serial, before: Positions) -> Bool {
  @top == before.top
    and every other: Serial { other == serial or @all.get(other) == before.all.get(other) }
}
