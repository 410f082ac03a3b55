import ./screens { Screens, Stage, active_window, failure_of, only_step, open_pages, run }

test "a failed entry holds a component and its children down until it's retried" {
  var tree = active_window()
  tree.set_cap("window", :at(:visible))
  _ = run(edit tree)
  tree.remove_cap("window")
  step = only_step(edit tree, "window enter active")
  tree.report(step, :failed)
  tree.set_desired("window", :at(:active))
  expect run(edit tree).is_empty()
  expect tree.status("window").failed == step
  expect tree.status("panel").target == :at(:visible)

  tree.retry("window")
  expect run(edit tree) == ["window enter active", "panel enter active"]
}

test "a failed exit keeps the parent up until it's retried" {
  var tree = active_window()
  tree.set_desired("window", :at(:visible))
  tree.report(only_step(edit tree, "panel exit active"), :failed)
  expect run(edit tree).is_empty()
  expect tree.level("window") == :at(:active)

  tree.retry("panel")
  expect run(edit tree) == ["panel exit active", "window exit active"]
}

test "a failure is forgotten once the component has gone the other way" {
  var tree = active_window()
  tree.set_desired("panel", :at(:visible))
  _ = run(edit tree)
  tree.set_desired("panel", :at(:active))
  tree.report(only_step(edit tree, "panel enter active"), :failed)

  tree.set_cap("panel", :at(:created))
  expect run(edit tree) == ["panel exit visible"]
  tree.remove_cap("panel")
  expect run(edit tree) == ["panel enter visible", "panel enter active"]
}

test "a step that has failed can't be reported as completed" {
  var tree = active_window()
  tree.set_desired("panel", :off)
  step = only_step(edit tree, "panel exit active")
  tree.report(step, :failed)
  expect tree.report(step, :completed) fails :not_running
}

fn undeclared_pages() -> Screens {
  var tree = Screens.new(Stage.all)
  open_pages(edit tree)
  tree
}

test "an exit that failed long ago doesn't stall a switch" {
  var tree = undeclared_pages()
  tree.set_desired("inbox", :at(:visible))
  tree.report(only_step(edit tree, "inbox exit active"), :failed)
  tree.set_desired("inbox", :at(:active))
  expect failure_of(tree, "inbox") == "inbox exit active"
  expect run(edit tree).is_empty()
  expect failure_of(tree, "inbox") is none

  tree.set_desired("search", :at(:active))
  expect run(edit tree)
    == ["inbox exit active, search enter created", "search enter visible", "search enter active"]
}

test "a failed exit is only forgotten if steps are asked for while it isn't wanted" {
  var tree = undeclared_pages()
  tree.set_desired("search", :at(:active))
  _ = run(edit tree, failing: "inbox exit active")
  expect tree.level("search") == :at(:visible)
  tree.set_desired("search", :at(:active))
  expect run(edit tree).is_empty()

  for id in ["inbox", "search"] { tree.set_desired(id, :at(:active)) }
  expect run(edit tree).is_empty()
  expect failure_of(tree, "inbox") == "inbox exit active"

  tree.set_desired("inbox", :at(:active))
  expect run(edit tree).is_empty()
  tree.set_desired("search", :at(:active))
  expect run(edit tree) == ["inbox exit active", "search enter active"]
}

test "a failed exit is forgotten once the parent no longer needs it" {
  var tree = undeclared_pages()
  tree.set_cap("window", :at(:visible))
  tree.report(only_step(edit tree, "inbox exit active"), :failed)
  tree.remove_cap("window")
  expect run(edit tree).is_empty()

  tree.set_cap("window", :at(:visible))
  expect run(edit tree) == ["inbox exit active", "window exit active"]
}
