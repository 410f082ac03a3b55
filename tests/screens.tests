// Helpers for the example tests, which all use a tree of screens.
import lifecycle { Step, Tree }

pub type Stage = created | visible | active
pub type Screens = Tree<Text, Stage>

pub fn describe(steps: [Step<Text, Stage>]) -> Text {
  steps.map(step => "{step.component} {step.direction} {step.stage}").join(", ")
}

// Completes steps until there are none left, apart from one that's to fail, and describes each
// batch.
pub fn run(edit tree: Screens, failing: Str? = none) -> List<Text> {
  var batches = List<Text>()
  loop {
    steps = tree.next_steps()
    if steps.is_empty() { return batches }
    batches.push(describe(steps))
    for step in steps {
      tree.report(step, if describe([step]) == failing { :failed } else { :completed })
    }
  }
}

// Describes the failed step that a component's status gives.
pub fn failure_of(tree: Screens, id: Text) -> Text? { describe([try tree.status(id).failed]) }

// Returns the next step, which has to be the only one.
pub fn only_step(edit tree: Screens, expected: Str) -> Step<Text, Stage> {
  steps = tree.next_steps()
  expect describe(steps) == expected
  steps[0]
}

// A window with a panel in it, both of them active.
pub fn active_window() -> Screens {
  var tree = Screens.new(Stage.all)
  tree.attach("window")
  tree.attach("panel", parent: "window")
  for id in ["window", "panel"] { tree.set_desired(id, :at(:active)) }
  _ = run(edit tree)
  tree
}

// An active window with three children in the group of pages, which the caller may have declared.
// The inbox is active, and the others are off.
pub fn open_pages(edit tree: Screens) {
  tree.attach("window")
  for id in ["inbox", "search", "help"] { tree.attach(id, parent: "window", group: "pages") }
  for id in ["window", "inbox"] { tree.set_desired(id, :at(:active)) }
  _ = run(edit tree)
}

// Those pages, in a group that hasn't been declared.
pub fn undeclared_pages() -> Screens {
  var tree = Screens.new(Stage.all)
  open_pages(edit tree)
  tree
}

// The same pages, in a group that was declared first.
pub fn paged_window(from: Stage, waits: Bool = false) -> Screens {
  var tree = Screens.new(Stage.all)
  tree.declare_group("pages", from, waits)
  open_pages(edit tree)
  tree
}

// An active window with three exclusive tabs. The inbox is active, and the others are visible.
pub fn tabbed_window() -> Screens {
  var tree = Screens.new(Stage.all)
  tree.attach("window")
  for id in ["inbox", "drafts", "sent"] { tree.attach(id, parent: "window", group: "tabs") }
  for id in ["window", "inbox"] { tree.set_desired(id, :at(:active)) }
  for id in ["drafts", "sent"] { tree.set_desired(id, :at(:visible)) }
  _ = run(edit tree)
  tree
}
