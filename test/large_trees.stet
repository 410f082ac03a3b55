// Runs large trees of awkward shapes, asking for the next steps after every single report. That
// would take hours if each call cost a pass over the tree, and a deep one would overflow a
// recursion.
import lifecycle { Step, Tree }

const size = 100_000

type Stage = created | visible | active
type Scene = Tree<Int, Stage>

data WrongCount { job: Text, expected: Int, performed: Int }
data WrongHolder { expected: Int }
data TooSlow { job: Text, took: Duration }

// Completes steps until there are none left, and returns how many there were.
fn run(edit scene: Scene) -> Int {
  var running = Deque<Step<Int, Stage>>(), count = 0
  loop {
    for step in take scene.next_steps() { running.push_back(step) }
    step = running.pop_front() else return count
    scene.report(step, :completed)
    count += 1
  }
}

fn measure<E>(job: Str, expected: Int, work: fn() -> Int fails E) {
  started = Clock.monotonic()
  performed = work()
  Console.print("{job}: {performed} steps in {(Clock.monotonic() - started).ms()} ms")
  if performed != expected { fail WrongCount { job, expected, performed } }
}

// Component 0 is the root, and every component would like to be active.
fn scene_of(parent_of: fn(Int) -> Int, group: Text? = none) -> Scene {
  var scene = Scene.new(Stage.all)
  scene.attach(0)
  for id in 1..size { scene.attach(id, parent_of(id), group) }
  for id in 0..size { scene.set_desired(id, :at(:active)) }
  scene
}

fn raise_and_detach(take scene: Scene) -> Int {
  raised = run(edit scene)
  scene.detach(0)
  raised + run(edit scene)
}

fn switch_to_each_tab() -> Int {
  var scene = scene_of(_ => 0, "tabs")
  _ = run(edit scene)
  var count = 0
  for id in 1..size {
    scene.set_desired(id, :at(:active))
    count += run(edit scene)
  }

  count
}

// Every page starts off, so each switch has to wait for the next one to be created. The pages that
// have been shown go on competing.
fn switch_to_each_page(waits: Bool) -> Int {
  var scene = Scene.new(Stage.all), count = 0
  scene.declare_group("pages", from: :visible, waits)
  for id in 0..size { scene.attach(id, group: "pages") }
  for id in 0..size {
    scene.set_desired(id, :at(:active))
    count += run(edit scene)
    if scene.holder(none, "pages") != id { fail WrongHolder { expected: id } }
  }

  count
}

// The holder has a large tree inside it, which a page that fails to load mustn't cost a pass over.
fn fail_to_load_each_page() -> Int {
  var scene = Scene.new(Stage.all), count = 0
  scene.declare_group("pages", from: :visible, waits: true)
  scene.attach(0, group: "pages")
  for id in 1..size { scene.attach(id, parent: 0) }
  for id in 0..size { scene.set_desired(id, :at(:active)) }
  _ = run(edit scene)
  for id in size..2 * size {
    scene.attach(id, group: "pages")
    scene.set_desired(id, :at(:active))
    for step in scene.next_steps() {
      scene.report(step, :failed)
      count += 1
    }
  }

  count + run(edit scene)
}

// Finding a group's members mustn't cost a pass over the tree.
fn declare_a_group_for_each() -> Int {
  var scene = Scene.new(Stage.all)
  for id in 0..size {
    scene.declare_group("group {id}", from: :created)
    scene.attach(id, group: "group {id}")
    scene.set_desired(id, :at(:created))
    scene.declare_group("group {id}", from: :visible)
  }

  run(edit scene)
}

// Every page is waiting below the exclusive stages, and is shown once those begin higher up.
fn widen_the_screen() -> Int {
  var scene = scene_of(_ => 0, "pages")
  scene.declare_group("pages", from: :visible, waits: true)
  _ = run(edit scene)
  scene.declare_group("pages", from: :active)
  run(edit scene)
}

// Each page is inside the one before it, and loses to a rival that only wants to be visible. So one
// declaration changes every target, each of which depends on all those above it.
fn declare_nested_pages() -> Int {
  var scene = scene_of(id => id - 1, "pages")
  for id in 1..size {
    scene.attach(size + id, id - 1, "pages")
    scene.set_desired(size + id, :at(:visible))
  }

  scene.declare_group("pages", from: :visible)
  run(edit scene)
}

fn move_all_to_a_lower_parent() -> Int {
  var scene = scene_of(_ => 0)
  scene.attach(size)
  scene.set_desired(size, :at(:created))
  _ = run(edit scene)
  for id in 1..size { scene.move(id, size) }
  run(edit scene)
}

// Each window's active tab is lowered and moved to window 0, so they all wait for the same seat.
fn merge_windows() -> Int {
  var scene = scene_of(_ => 0)
  for id in 1..size {
    scene.attach(size + id, id, "tabs")
    scene.set_desired(size + id, :at(:active))
  }

  _ = run(edit scene)
  for id in 1..size {
    scene.set_desired(size + id, :at(:visible))
    scene.move(size + id, 0)
  }

  run(edit scene)
}

// Every tab but the active one is sent to a popup that's off, and asks for the top. The active tab
// takes no step.
fn tear_off_tabs() -> Int {
  var scene = scene_of(_ => 0, "tabs")
  scene.attach(size)
  _ = run(edit scene)
  for id in 1..size - 1 {
    scene.move(id, size)
    scene.set_desired(id, :at(:active))
  }

  run(edit scene)
}

fn detach_after_failed_exits() -> Int {
  var scene = scene_of(_ => 0)
  _ = run(edit scene)
  scene.set_desired(0, :at(:visible))
  for step in scene.next_steps() { scene.report(step, :failed) }
  scene.detach(0)
  run(edit scene)
}

// Half of the window's rows have no wish, and half stay at created, so none of them may cost it any
// time. One that then wakes up still follows it.
fn flicker_over_idle_rows() -> Int {
  var scene = Scene.new(Stage.all)
  scene.attach(0)
  scene.set_desired(0, :at(:active))
  for id in 1..=size {
    scene.attach(id, parent: 0)
    if id % 2 == 0 { scene.set_desired(id, :at(:created)) }
  }

  _ = run(edit scene)
  started = Clock.monotonic()
  var count = 0
  for turn in 0..1000 {
    scene.set_desired(0, :at(if turn % 2 == 0 { :visible } else { :active }))
    count += run(edit scene)
  }

  took = Clock.monotonic() - started
  if took > 500ms { fail TooSlow { job: "1,000 steps over idle rows", took } }

  scene.set_desired(1, :at(:active))
  count += run(edit scene)
  scene.set_desired(0, :at(:visible))
  count + run(edit scene)
}

fn main() {
  measure("wide", 6 * size, () => raise_and_detach(scene_of(_ => 0)))
  measure("deep", 6 * size, () => raise_and_detach(scene_of(id => id - 1)))
  measure("bushy", 6 * size, () => raise_and_detach(scene_of(id => (id - 1) / 4)))
  measure("tabs", 2 * (size - 1), () => switch_to_each_tab())
  measure("pages", 5 * size - 2, () => switch_to_each_page(waits: false))
  measure("pages that wait", 5 * size - 2, () => switch_to_each_page(waits: true))
  measure("failed loads", size, () => fail_to_load_each_page())
  measure("declarations", size, () => declare_a_group_for_each())
  measure("wider screen", size - 2, () => widen_the_screen())
  measure("nested pages", 2 * size + 2, () => declare_nested_pages())
  measure("moves", 2 * (size - 1), () => move_all_to_a_lower_parent())
  measure("merge", size - 1, () => merge_windows())
  measure("tear-offs", 2 * (size - 2), () => tear_off_tabs())
  measure("failed exits", 3 * size, () => detach_after_failed_exits())
  measure("idle rows", 1000 + 3 + 2, () => flicker_over_idle_rows())
}
