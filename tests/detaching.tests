import ./screens { active_window, only_step, run, tabbed_window }

test "a detached component leaves every stage, children first, and is then forgotten" {
  var tree = active_window()
  expect tree.detach("window").is_empty()
  expect run(edit tree) == [
    "panel exit active",
    "window exit active, panel exit visible",
    "window exit visible, panel exit created",
    "window exit created",
  ]

  expect not tree.has("window") and not tree.has("panel")
  tree.attach("window")
  expect tree.level("window") == :off
}

test "the call that finishes a detach says which components are gone" {
  var tree = active_window()
  tree.attach("menu", parent: "panel")
  tree.attach("item", parent: "menu")
  tree.set_desired("panel", :at(:created))
  _ = run(edit tree)

  expect tree.detach("panel") == ["item", "menu"]
  expect tree.report(only_step(edit tree, "panel exit created"), :completed) == ["panel"]
}

test "an entry that's running when its component is detached still gets its exit" {
  var tree = active_window()
  tree.attach("menu")
  tree.set_desired("menu", :at(:active))
  step = only_step(edit tree, "menu enter created")
  expect tree.detach("menu").is_empty()
  tree.report(step, :completed)
  expect run(edit tree) == ["menu exit created"]
}

test "a component that's being detached takes no more wishes or children" {
  var tree = active_window()
  tree.attach("tray")
  tree.detach("window")
  expect tree.set_desired("panel", :at(:active)) fails :detaching
  expect tree.move("panel", "tray") fails :detaching
  expect tree.move("tray", "panel") fails :parent_detaching
  expect tree.attach("menu", parent: "panel") fails :parent_detaching
  expect tree.attach("panel") fails :already_attached
}

test "a moving component shares the fate of its new parent" {
  var tree = active_window()
  tree.attach("tray")
  tree.move("panel", "tray")
  detached = each("window", "tray")
  tree.detach(detached)
  _ = run(edit tree)
  expect tree.has("panel") == (detached == "window")
}

test "closing the active tab gives the top back to the previous one" {
  var tree = tabbed_window()
  tree.set_desired("drafts", :at(:active))
  _ = run(edit tree)
  tree.detach("drafts")
  expect run(edit tree)
    == ["drafts exit active", "inbox enter active, drafts exit visible", "drafts exit created"]
}

test "a canceled move leaves no tie to the parent that it was heading for" {
  var tree = active_window()
  tree.attach("tray")
  tree.move("panel", "tray")
  tree.move("panel", "window")
  tree.detach("window")
  _ = run(edit tree)
  expect tree.detach("tray") == ["tray"]
}
