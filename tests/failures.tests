// What a failed step holds up, and when it's forgotten.
import ./screens {
  Screens, active_window, failure_of, only_step, paged_window, run, undeclared_pages,
}

test "a failed entry holds a component and its children down until it's retried" {
  var tree = active_window()
  tree.set_cap("window", :at(:visible))
  _ = run(edit tree)
  tree.remove_cap("window")
  step = only_step(edit tree, "window enter active")
  tree.report(step, :failed)
  tree.set_desired("window", :at(:active))
  expect run(edit tree).is_empty()
  expect tree.status("window").failed == step
  expect tree.status("panel").target == :at(:visible)

  tree.retry("window")
  expect run(edit tree) == ["window enter active", "panel enter active"]
}

test "a failed exit keeps the parent up until it's retried" {
  var tree = active_window()
  tree.set_desired("window", :at(:visible))
  tree.report(only_step(edit tree, "panel exit active"), :failed)
  expect run(edit tree).is_empty()
  expect tree.level("window") == :at(:active)

  tree.retry("panel")
  expect run(edit tree) == ["panel exit active", "window exit active"]
}

test "a component climbs again after a failed entry, but stays below that stage" {
  var tree = active_window()
  tree.set_desired("panel", :at(:visible))
  _ = run(edit tree)
  tree.set_desired("panel", :at(:active))
  tree.report(only_step(edit tree, "panel enter active"), :failed)

  tree.set_cap("panel", :at(:created))
  expect run(edit tree) == ["panel exit visible"]
  tree.remove_cap("panel")
  expect run(edit tree) == ["panel enter visible"]
  expect failure_of(tree, "panel") == "panel enter active"
}

test "an exit that failed long ago doesn't stall a switch" {
  var tree = undeclared_pages()
  tree.set_desired("inbox", :at(:visible))
  tree.report(only_step(edit tree, "inbox exit active"), :failed)
  tree.set_desired("inbox", :at(:active))
  expect failure_of(tree, "inbox") == "inbox exit active"
  expect run(edit tree).is_empty()
  expect failure_of(tree, "inbox") is none

  tree.set_desired("search", :at(:active))
  expect run(edit tree)
    == ["inbox exit active, search enter created", "search enter visible", "search enter active"]
}

test "a failed exit is only forgotten if steps are asked for while it isn't wanted" {
  var tree = undeclared_pages()
  tree.set_desired("search", :at(:active))
  _ = run(edit tree, failing: "inbox exit active")
  expect tree.level("search") == :at(:visible)
  tree.set_desired("search", :at(:active))
  expect run(edit tree).is_empty()

  for id in ["inbox", "search"] { tree.set_desired(id, :at(:active)) }
  expect run(edit tree).is_empty()
  expect failure_of(tree, "inbox") == "inbox exit active"

  tree.set_desired("inbox", :at(:active))
  expect run(edit tree).is_empty()
  tree.set_desired("search", :at(:active))
  expect run(edit tree) == ["inbox exit active", "search enter active"]
}

test "a failed exit is forgotten once the parent no longer needs it" {
  var tree = undeclared_pages()
  tree.set_cap("window", :at(:visible))
  tree.report(only_step(edit tree, "inbox exit active"), :failed)
  tree.remove_cap("window")
  expect run(edit tree).is_empty()

  tree.set_cap("window", :at(:visible))
  expect run(edit tree) == ["inbox exit active", "window exit active"]
}

test "a failed entry is only forgotten if steps are asked for while the wish is below it" {
  var tree = undeclared_pages()
  tree.set_desired("search", :at(:created))
  tree.report(only_step(edit tree, "search enter created"), :failed)
  tree.set_desired("search", :off)
  tree.set_desired("search", :at(:created))
  expect run(edit tree).is_empty()

  tree.set_desired("search", :off)
  expect run(edit tree).is_empty()
  tree.set_desired("search", :at(:created))
  expect run(edit tree) == ["search enter created"]
}

// Search asked last, but failed to become visible, so the inbox is active again.
fn window_with_a_failed_search() -> Screens {
  var tree = paged_window(from: :visible, waits: true)
  tree.set_desired("search", :at(:active))
  expect run(edit tree, failing: "search enter visible") == [
    "search enter created",
    "inbox exit active",
    "inbox exit visible",
    "search enter visible",
    "inbox enter visible",
    "inbox enter active",
  ]

  tree
}

const switch_to_search: List<Text> = [
  "inbox exit active",
  "inbox exit visible",
  "search enter visible",
  "search enter active",
]

test "a page that failed to load doesn't take the screen when its window comes back" {
  var tree = window_with_a_failed_search()
  tree.set_cap("window", :off)
  _ = run(edit tree)
  tree.remove_cap("window")
  expect run(edit tree) == [
    "window enter created",
    "window enter visible, inbox enter created, search enter created",
    "window enter active, inbox enter visible",
    "inbox enter active",
  ]

  expect tree.level("search") == :at(:created) and tree.status("search").target == :at(:created)
  expect failure_of(tree, "search") == "search enter visible"
  tree.set_desired("search", :at(:active))
  expect run(edit tree).is_empty()

  tree.retry("search")
  expect run(edit tree) == switch_to_search
}

test "a page's own cap doesn't forget its failed entry, but its own wish does" {
  var tree = window_with_a_failed_search()
  tree.set_cap("search", :off)
  expect run(edit tree) == ["search exit created"]
  tree.remove_cap("search")
  expect run(edit tree) == ["search enter created"]

  tree.set_desired("search", :at(:created))
  expect failure_of(tree, "search") == "search enter visible"
  expect run(edit tree).is_empty()
  expect failure_of(tree, "search") is none

  tree.set_desired("search", :at(:active))
  expect run(edit tree) == switch_to_search
}

// The window is capped at off, and search has failed to exit created as well.
fn window_with_a_twice_failed_search() -> Screens {
  var tree = window_with_a_failed_search()
  tree.set_cap("window", :off)
  expect run(edit tree, failing: "search exit created") == [
    "inbox exit active, search exit created",
    "window exit active, inbox exit visible",
    "window exit visible, inbox exit created",
  ]

  tree
}

test "a failed exit only hides a failed entry while it lasts" {
  var tree = window_with_a_twice_failed_search()
  expect failure_of(tree, "search") == "search exit created"
  tree.remove_cap("window")
  expect run(edit tree) == [
    "window enter visible, inbox enter created",
    "window enter active, inbox enter visible",
    "inbox enter active",
  ]

  expect tree.level("search") == :at(:created)
  expect failure_of(tree, "search") == "search enter visible"
}

test "a retry or a detach forgets a failed entry and a failed exit at once" {
  var tree = window_with_a_twice_failed_search()
  if each(true, false) { tree.retry("search") } else { tree.detach("search") }
  expect failure_of(tree, "search") is none
  _ = only_step(edit tree, "search exit created")
}

test "a failed entry into a lower stage replaces the first" {
  var tree = window_with_a_failed_search()
  tree.set_cap("search", :off)
  _ = run(edit tree)
  tree.remove_cap("search")
  tree.report(only_step(edit tree, "search enter created"), :failed)

  tree.set_desired("search", :at(:created))
  expect run(edit tree).is_empty()
  expect failure_of(tree, "search") == "search enter created"

  tree.set_desired("search", :off)
  expect run(edit tree).is_empty()
  tree.set_desired("search", :at(:active))
  expect run(edit tree) == ["search enter created"] + switch_to_search
}
