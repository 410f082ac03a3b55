// Detaching, and what it does to moves and failed steps.
import ./screens {
  Screens, active_window, describe, failure_of, only_step, run, tabbed_window, undeclared_pages,
}

test "a detached component leaves every stage, children first, and is then forgotten" {
  var tree = active_window()
  expect tree.detach("window").is_empty()
  expect run(edit tree) == [
    "panel exit active",
    "window exit active, panel exit visible",
    "window exit visible, panel exit created",
    "window exit created",
  ]

  expect not tree.has("window") and not tree.has("panel")
  tree.attach("window")
  expect tree.level("window") == :off
}

test "the call that finishes a detach says which components are gone" {
  var tree = active_window()
  tree.attach("menu", parent: "panel")
  tree.attach("item", parent: "menu")
  tree.set_desired("panel", :at(:created))
  _ = run(edit tree)

  expect tree.detach("panel") == ["item", "menu"]
  expect tree.report(only_step(edit tree, "panel exit created"), :completed) == ["panel"]
}

test "an entry that's running when its component is detached still gets its exit" {
  var tree = active_window()
  tree.attach("menu")
  tree.set_desired("menu", :at(:active))
  step = only_step(edit tree, "menu enter created")
  expect tree.detach("menu").is_empty()
  tree.report(step, :completed)
  expect run(edit tree) == ["menu exit created"]
}

test "a component that's being detached takes no more wishes or children" {
  var tree = active_window()
  tree.attach("tray")
  tree.detach("window")
  expect tree.set_desired("panel", :at(:active)) fails :detaching
  expect tree.move("panel", "tray") fails :detaching
  expect tree.move("tray", "panel") fails :parent_detaching
  expect tree.attach("menu", parent: "panel") fails :parent_detaching
  expect tree.attach("panel") fails :already_attached
}

test "a component that's being detached takes no cap or second detach, but can be retried" {
  var tree = active_window()
  tree.attach("tray")
  tree.detach("window")
  expect tree.set_cap("panel", :at(:created)) fails :detaching
  expect tree.remove_cap("panel") fails :detaching
  for id in ["panel", "window"] { expect tree.detach(id) fails :detaching }
  tree.retry("panel")
  _ = only_step(edit tree, "panel exit active")
}

test "an id that's attached again is a new component, which comes last and takes no old report" {
  var tree = active_window()
  tree.attach("tray")
  tree.attach("menu", parent: "window")
  tree.set_desired("panel", :at(:created))
  _ = run(edit tree)
  tree.detach("panel")
  exit = only_step(edit tree, "panel exit created")
  expect tree.report(exit, :completed) == ["panel"]

  tree.attach("panel", parent: "window")
  for id in ["panel", "menu"] { tree.set_desired(id, :at(:created)) }
  entries = tree.next_steps()
  expect describe(entries) == "menu enter created, panel enter created"
  expect tree.report(exit, :completed) fails :not_running
  expect tree.status("panel").running == entries[1]
}

test "a moving component shares the fate of its new parent" {
  var tree = active_window()
  tree.attach("tray")
  tree.move("panel", "tray")
  detached = each("window", "tray")
  tree.detach(detached)
  _ = run(edit tree)
  expect tree.has("panel") == (detached == "window")
}

test "closing the active tab gives the top back to the previous one" {
  var tree = tabbed_window()
  tree.set_desired("drafts", :at(:active))
  _ = run(edit tree)
  tree.detach("drafts")
  expect run(edit tree)
    == ["drafts exit active", "inbox enter active, drafts exit visible", "drafts exit created"]
}

test "a canceled move leaves no tie to the parent that it was heading for" {
  var tree = active_window()
  tree.attach("tray")
  tree.move("panel", "tray")
  tree.move("panel", "window")
  tree.detach("window")
  _ = run(edit tree)
  expect tree.detach("tray") == ["tray"]
}

// An active window whose panel was set to visible, but is still active because its exit failed.
fn window_with_a_stuck_panel() -> Screens {
  var tree = active_window()
  tree.set_desired("panel", :at(:visible))
  tree.report(only_step(edit tree, "panel exit active"), :failed)
  tree
}

test "an exit that failed long ago doesn't stall a detach" {
  var tree = window_with_a_stuck_panel()
  expect run(edit tree).is_empty()

  // Asking for steps after this would forget the failure, and leave the detach nothing to do.
  tree.set_desired("panel", :at(:active))
  expect failure_of(tree, "panel") == "panel exit active"

  tree.detach("window")
  expect tree.status("panel").failed is none
  expect run(edit tree) == [
    "panel exit active",
    "window exit active, panel exit visible",
    "window exit visible, panel exit created",
    "window exit created",
  ]

  expect not tree.has("window") and not tree.has("panel")
}

test "an exit that fails again during a detach waits to be retried" {
  var tree = window_with_a_stuck_panel()
  tree.detach("window")
  tree.report(only_step(edit tree, "panel exit active"), :failed)
  expect run(edit tree).is_empty()

  tree.retry("panel")
  _ = only_step(edit tree, "panel exit active")
}

test "a component that was already being detached keeps its failed step" {
  var tree = active_window()
  tree.detach("panel")
  tree.report(only_step(edit tree, "panel exit active"), :failed)
  tree.detach("window")
  expect run(edit tree).is_empty()

  tree.retry("panel")
  _ = only_step(edit tree, "panel exit active")
}

test "an exit that began before a detach and fails after it waits to be retried" {
  var tree = active_window()
  tree.set_desired("panel", :at(:visible))
  step = only_step(edit tree, "panel exit active")
  tree.detach("window")
  tree.report(step, :failed)
  expect run(edit tree).is_empty()
}

test "a moving component's failed step is forgotten only if it's detached with its new parent" {
  var tree = window_with_a_stuck_panel()
  tree.attach("tray")
  tree.move("panel", "tray")
  tree.detach("window")
  expect tree.status("panel").failed is not none and run(edit tree).is_empty()

  tree.detach("tray")
  _ = only_step(edit tree, "panel exit active")
}

test "a detach forgets a failed entry too" {
  var tree = active_window()
  tree.set_desired("panel", :at(:visible))
  _ = run(edit tree)
  tree.set_desired("panel", :at(:active))
  tree.report(only_step(edit tree, "panel enter active"), :failed)
  tree.detach("panel")
  expect tree.status("panel").failed is none
}

test "an entry that fails during a detach is remembered, and holds nothing up" {
  var tree = undeclared_pages()
  tree.set_desired("search", :at(:created))
  _ = run(edit tree)
  tree.set_desired("search", :at(:visible))
  entry = only_step(edit tree, "search enter visible")
  tree.detach("search")
  tree.report(entry, :failed)

  exit = only_step(edit tree, "search exit created")
  expect tree.status("search").failed == entry
  expect tree.report(exit, :completed) == ["search"]
}
