// The first four rules that README.md lists as proved, in its order and with one function for each.
// They're about any tree and any sequence of calls, in terms of what a user can read. This file is
// only here for its proofs, and can't be imported.

// This covers the whole package. In lifecycle.stet it would stop an importer's release, which
// doesn't use claims to prove the guards of generic code.
must only panic explicitly

import ./lifecycle { Direction, Level, Outcome, Refusal, Status, Step, Tree }

// Stages are Ints, so that the rules cover ladders of any length and order.
pub type Scene = Tree<Text, Int>

// Rule 1: A child only sets foot in a stage that its parent has finished entering, and hasn't begun
// to leave.
pub fn stands_on_its_parent(tree: Scene, id: Text, stage: Int) -> Bool {
  claim succeeds == tree.has(id)
  claim if succeeds { result }

  child = tree.status(id)
  parent = tree.status(child.parent else return true)
  if not has_entered(tree, child.level, stage) and child.running?.stage != stage { return true }
  has_entered(tree, parent.level, stage) and parent.running?.stage != stage
}

// Rule 2: Two siblings of a group are never in its exclusive stages together, whether the same one
// or different ones, even while one of them enters or leaves.
pub fn are_both_in(tree: Scene, a: Text, b: Text, stage: Int) -> Bool {
  claim succeeds == (tree.has(a) and tree.has(b))
  claim if succeeds and a != b and tree.group(a) is some(name) and tree.group(b) == name {
    if tree.first_exclusive(name) == stage { not result }
  }

  first = tree.status(a)
  second = tree.status(b)
  first.parent == second.parent
    and has_reached(tree, first, stage)
    and has_reached(tree, second, stage)
}

// Rule 3: A group's holder under a parent is just the child that's in the group, and has reached
// its first exclusive stage. This returns whether a component is given as the holder, and whether
// it's a child of that parent that has reached the stage.
pub fn holds_and_has_reached(
  tree: Scene,
  id: Text,
  parent: Text?,
  name: Text,
  stage: Int,
) -> (Bool, Bool) {
  claim succeeds == (tree.has(id) and if parent is some(above) { tree.has(above) })
  claim if succeeds and tree.first_exclusive(name) == stage {
    result.0 == (result.1 and tree.group(id) == name)
  }

  status = tree.status(id)
  (tree.holder(parent, name) == id, status.parent == parent and has_reached(tree, status, stage))
}

// Rule 4: Entries and exits strictly alternate, starting with an entry, even if the id is used
// again. This makes the requests, and returns one id's steps into and out of one stage that the
// tree accepted as completed.
pub fn reported_crossings(
  ladder: [Int],
  requests: [Request],
  watched: Text,
  stage: Int,
) -> List<Direction> {
  claim if succeeds { alternates(result) }

  var tree = Scene.new(ladder), log = List<Direction>()
  for request in requests {
    invariant alternates(log)
    invariant (log.last() == :enter) == is_in(tree, watched, stage)

    send(edit tree, request) catch _ { continue }
    if request is :report(step, :completed) and step.component == watched and step.stage == stage {
      log.push(step.direction)
    }
  }

  log
}

spec fn alternates(log: [Direction]) -> Bool {
  log.first() != :exit and every i in 1..log.size { log[i] != log[i - 1] }
}

// Everything that can change a tree. A report may be of any step at all, from this tree or another.
pub type Request =
  | declare_group(Text, Int, Bool)
  | attach(Text, Text?, Text?)
  | set_desired(Text, Level<Int>)
  | set_cap(Text, Level<Int>)
  | remove_cap(Text)
  | move(Text, Text?)
  | detach(Text)
  | next_steps
  | report(Step<Text, Int>, Outcome)
  | retry(Text)

fn send(edit tree: Scene, request: Request) fails Refusal {
  match request {
    :declare_group(name, from, waits) => tree.declare_group(name, from, waits)
    :attach(id, parent, group) => tree.attach(id, parent, group)
    :set_desired(id, level) => tree.set_desired(id, level)
    :set_cap(id, level) => tree.set_cap(id, level)
    :remove_cap(id) => tree.remove_cap(id)
    :move(id, parent) => tree.move(id, parent)
    :detach(id) => tree.detach(id)
    :next_steps => _ = tree.next_steps()
    :report(step, outcome) => tree.report(step, outcome)
    :retry(id) => tree.retry(id)
  }
}

fn is_in(tree: Scene, id: Text, stage: Int) -> Bool {
  level = tree.level(id) catch _ { return false }
  has_entered(tree, level, stage)
}

// Whether a component is in a stage or in any above it, even partly.
fn has_reached(tree: Scene, status: Status<Text, Int>, stage: Int) -> Bool {
  has_entered(tree, status.level, stage)
    or (status.running is some(step) and has_entered(tree, :at(step.stage), stage))
}

// Whether a stage is at or below a level on the tree's ladder.
fn has_entered(tree: Scene, level: Level<Int>, stage: Int) -> Bool {
  :at(reached) = level else return false
  tree.ladder.find(stage) is some(low) and tree.ladder.find(reached) is some(high) and low <= high
}

test "a failed attempt isn't a crossing" {
  // A twin that gets the same requests hands out the steps that are to be reported.
  var twin = Scene.new([5]), requests: List<Request> = [:attach("a", none, none)]
  twin.attach("a")
  attempts: List<(Request, Outcome)> = [
    (:set_desired("a", :at(5)), :failed),
    (:retry("a"), :completed),
    (:set_desired("a", :off), :completed),
  ]

  for (change, outcome) in attempts {
    send(edit twin, change)
    [step] = twin.next_steps() else panic("only one step is ready")
    twin.report(step, outcome)
    requests.extend([change, :next_steps, :report(step, outcome)])
  }

  expect reported_crossings([5], requests, "a", 5) == [:enter, :exit]
}

test "a step that's reported twice crosses its stage once" {
  var twin = Scene.new([30, 10])
  twin.attach("a")
  twin.set_desired("a", :at(10))
  [step] = twin.next_steps() else panic("only one step is ready")
  requests: List<Request> = [
    :attach("a", none, none),
    :set_desired("a", :at(10)),
    :next_steps,
    :report(step, :completed),
    :report(step, :completed),
  ]

  expect reported_crossings([30, 10], requests, "a", 30) == [:enter]
}

test "siblings of a group can share a stage that isn't exclusive" {
  var tree = Scene.new([5, 3, 4])
  tree.declare_group("pages", from: 3)
  for id in ["a", "b"] {
    tree.attach(id, group: "pages")
    tree.set_desired(id, :at(4))
  }

  expect not are_both_in(tree, "a", "b", 5)
  _ = tree.next_steps()
  expect are_both_in(tree, "a", "b", 5)
}

test "siblings that aren't exclusive can share the top" {
  var tree = Scene.new([5])
  for id in ["a", "b"] {
    tree.attach(id)
    tree.set_desired(id, :at(5))
  }

  expect not are_both_in(tree, "a", "b", 5)
  _ = tree.next_steps()
  expect are_both_in(tree, "a", "b", 5)
}
