// Runs large trees of awkward shapes, asking for the next steps after every single report. That
// would take hours if each call cost a pass over the tree, and a deep one would overflow a
// recursion.
import lifecycle { Step, Tree }

const size = 100_000

type Stage = created | visible | active
type Scene = Tree<Int, Stage>

data WrongCount { job: Text, expected: Int, performed: Int }

// Completes steps until there are none left, and returns how many there were.
fn run(edit scene: Scene) -> Int {
  var running = Deque<Step<Int, Stage>>(), count = 0
  loop {
    for step in take scene.next_steps() { running.push_back(step) }
    step = running.pop_front() else return count
    scene.report(step, :completed)
    count += 1
  }
}

fn measure<E>(job: Str, expected: Int, work: fn() -> Int fails E) {
  started = Clock.monotonic()
  performed = work()
  Console.print("{job}: {performed} steps in {(Clock.monotonic() - started).ms()} ms")
  if performed != expected { fail WrongCount { job, expected, performed } }
}

// Component 0 is the root, and every component would like to be active.
fn scene_of(parent_of: fn(Int) -> Int, group: Text? = none) -> Scene {
  var scene = Scene.new(Stage.all)
  scene.attach(0)
  for id in 1..size { scene.attach(id, parent_of(id), group) }
  for id in 0..size { scene.set_desired(id, :at(:active)) }
  scene
}

fn raise_and_detach(take scene: Scene) -> Int {
  raised = run(edit scene)
  scene.detach(0)
  raised + run(edit scene)
}

fn switch_to_each_tab() -> Int {
  var scene = scene_of(_ => 0, "tabs")
  _ = run(edit scene)
  var count = 0
  for id in 1..size {
    scene.set_desired(id, :at(:active))
    count += run(edit scene)
  }

  count
}

fn move_all_to_a_lower_parent() -> Int {
  var scene = scene_of(_ => 0)
  scene.attach(size)
  scene.set_desired(size, :at(:created))
  _ = run(edit scene)
  for id in 1..size { scene.move(id, size) }
  run(edit scene)
}

// Each window's active tab is lowered and moved to window 0, so they all wait for the same seat.
fn merge_windows() -> Int {
  var scene = scene_of(_ => 0)
  for id in 1..size {
    scene.attach(size + id, id, "tabs")
    scene.set_desired(size + id, :at(:active))
  }

  _ = run(edit scene)
  for id in 1..size {
    scene.set_desired(size + id, :at(:visible))
    scene.move(size + id, 0)
  }

  run(edit scene)
}

// Every tab but the active one is sent to a popup that's off, and asks for the top. The active tab
// takes no step.
fn tear_off_tabs() -> Int {
  var scene = scene_of(_ => 0, "tabs")
  scene.attach(size)
  _ = run(edit scene)
  for id in 1..size - 1 {
    scene.move(id, size)
    scene.set_desired(id, :at(:active))
  }

  run(edit scene)
}

fn detach_after_failed_exits() -> Int {
  var scene = scene_of(_ => 0)
  _ = run(edit scene)
  scene.set_desired(0, :at(:visible))
  for step in scene.next_steps() { scene.report(step, :failed) }
  scene.detach(0)
  run(edit scene)
}

fn main() {
  measure("wide", 6 * size, () => raise_and_detach(scene_of(_ => 0)))
  measure("deep", 6 * size, () => raise_and_detach(scene_of(id => id - 1)))
  measure("bushy", 6 * size, () => raise_and_detach(scene_of(id => (id - 1) / 4)))
  measure("tabs", 2 * (size - 1), () => switch_to_each_tab())
  measure("moves", 2 * (size - 1), () => move_all_to_a_lower_parent())
  measure("merge", size - 1, () => merge_windows())
  measure("tear-offs", 2 * (size - 2), () => tear_off_tabs())
  measure("failed exits", 3 * size, () => detach_after_failed_exits())
}
