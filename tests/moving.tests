// Moves to another parent.
import ./screens {
  Screens, Stage, active_window, failure_of, only_step, paged_window, run, tabbed_window,
}

test "a move to a parent that's high enough takes no steps" {
  var tree = tabbed_window()
  tree.move("sent", "inbox")
  expect tree.status("sent").parent == "inbox"
  tree.move("inbox", none)
  expect tree.status("inbox").parent is none
  expect run(edit tree).is_empty()
}

test "a component comes down to its new parent's level before it moves, children first" {
  var tree = active_window()
  tree.attach("tray")
  tree.set_desired("tray", :at(:visible))
  _ = run(edit tree)

  tree.move("window", "tray")
  tree.report(only_step(edit tree, "panel exit active"), :completed)
  step = only_step(edit tree, "window exit active")
  expect tree.status("window").is_moving and tree.status("window").parent is none
  tree.report(step, :completed)
  expect not tree.status("window").is_moving and tree.status("window").parent == "tray"
  expect run(edit tree).is_empty()
}

test "a component keeps its stages while its new parent climbs" {
  var tree = active_window()
  tree.attach("popup")
  tree.set_desired("popup", :at(:active))
  tree.move("panel", "popup")
  expect run(edit tree) == ["popup enter created", "popup enter visible", "popup enter active"]
  expect tree.status("panel").parent == "popup"
}

test "moving back cancels a move that's waiting" {
  var tree = active_window()
  tree.attach("tray")
  tree.move("panel", "tray")
  step = only_step(edit tree, "panel exit active")
  tree.move("panel", "window")
  tree.report(step, :completed)
  expect run(edit tree) == ["panel enter active"]
}

test "a second move replaces the first, whose parent can then be detached alone" {
  var tree = active_window()
  for id in ["tray", "dock"] { tree.attach(id) }
  tree.set_desired("dock", :at(:visible))
  _ = run(edit tree)

  for parent in ["tray", "dock"] { tree.move("panel", parent) }
  expect tree.detach("tray") == ["tray"]
  expect run(edit tree) == ["panel exit active"]
  expect tree.level("panel") == :at(:visible)
  expect tree.status("panel").parent == "dock" and not tree.status("panel").is_moving
}

test "an exit that failed for a move that was then canceled doesn't stall the next move" {
  var tree = active_window()
  tree.attach("tray")
  tree.move("panel", "tray")
  tree.report(only_step(edit tree, "panel exit active"), :failed)
  tree.move("panel", "window")
  expect not tree.status("panel").is_moving and failure_of(tree, "panel") == "panel exit active"
  expect tree.next_steps().is_empty()
  expect failure_of(tree, "panel") is none

  tree.move("panel", "tray")
  expect run(edit tree) == ["panel exit active", "panel exit visible", "panel exit created"]
  expect tree.level("panel") == :off and tree.status("panel").parent == "tray"
}

test "a component can follow the top from one tab to the next" {
  var tree = tabbed_window()
  tree.attach("player", parent: "inbox")
  tree.set_desired("player", :at(:active))
  _ = run(edit tree)

  tree.set_desired("drafts", :at(:active))
  tree.move("player", "drafts")
  expect run(edit tree)
    == ["player exit active", "inbox exit active", "drafts enter active", "player enter active"]
}

test "an active tab that moves in waits for the one that's there to step down" {
  var tree = tabbed_window()
  tree.attach("search", group: "tabs")
  tree.set_desired("search", :at(:active))
  _ = run(edit tree)

  tree.move("search", "window")
  expect tree.status("search").is_moving
  expect run(edit tree) == ["inbox exit active"]
  expect tree.status("search").parent == "window"
}

test "a move that could put a component inside itself is refused" {
  var tree = active_window()
  expect tree.move("window", each("window", "panel")) fails :cycle

  tree.attach("tray")
  tree.move("panel", "tray")
  expect tree.move("tray", "panel") fails :cycle
  expect tree.move("window", "panel") fails :cycle

  _ = run(edit tree)
  tree.move("window", "panel")
}

test "a tab that's still entering the top doesn't move into a seat that's kept for another" {
  var tree = tabbed_window()
  tree.attach("search", group: "tabs")
  tree.set_desired("search", :at(:visible))
  _ = run(edit tree)
  tree.set_desired("search", :at(:active))
  entry = only_step(edit tree, "search enter active")
  tree.set_desired("drafts", :at(:active))
  tree.report(only_step(edit tree, "inbox exit active"), :completed)

  tree.move("search", "window")
  expect tree.status("search").is_moving
  expect run(edit tree) == ["drafts enter active"]
  tree.report(entry, :completed)
  expect run(edit tree) == ["search exit active"]
  expect tree.status("search").parent == "window"
}

test "a tab that's about to leave the top moves at once if nobody has or wants the top there" {
  var tree = tabbed_window()
  tree.attach("player", parent: "inbox")
  tree.attach("popup")
  for id in ["player", "popup"] { tree.set_desired(id, :at(:active)) }
  _ = run(edit tree)

  tree.set_cap("inbox", :at(:visible))
  tree.move("inbox", "popup")
  tree.detach("window")
  steps = run(edit tree).join(", ")
  expect not steps.contains("player exit visible")
  expect tree.status("inbox").parent == "popup" and tree.level("player") == :at(:visible)
}

test "a tab that failed to leave the top can be moved out of its window's way" {
  var tree = tabbed_window()
  tree.attach("popup")
  tree.set_desired("popup", :at(:active))
  _ = run(edit tree)
  tree.set_desired("inbox", :at(:visible))
  tree.report(only_step(edit tree, "inbox exit active"), :failed)

  tree.move("inbox", "popup")
  tree.detach("window")
  _ = run(edit tree)
  expect not tree.has("window")
}

// An active window whose inbox tab is active and whose search tab is visible, and a popup that's
// off.
fn tabs_and_an_empty_popup() -> Screens {
  var tree = Screens.new(Stage.all)
  tree.attach("window")
  for id in ["inbox", "search"] { tree.attach(id, parent: "window", group: "tabs") }
  tree.attach("popup")
  tree.set_desired("window", :at(:active))
  tree.set_desired("search", :at(:visible))
  tree.set_desired("inbox", :at(:active))
  _ = run(edit tree)
  tree
}

test "a tab that's torn off to a popup that's off leaves the active tab alone" {
  var tree = tabs_and_an_empty_popup()
  tree.move("search", "popup")
  tree.set_desired("search", :at(:active))
  expect run(edit tree) == ["search exit visible", "search exit created"]
  expect tree.level("search") == :off and tree.status("search").parent == "popup"
  expect tree.level("inbox") == :at(:active)
}

test "a tab that's torn off waits a stage short of the top until it has moved" {
  var tree = tabs_and_an_empty_popup()
  tree.set_desired("popup", :at(:active))
  tree.move("search", "popup")
  tree.set_desired("search", :at(:active))
  expect tree.status("search").is_moving and tree.status("search").target == :at(:visible)
  expect run(edit tree)
    == ["popup enter created", "popup enter visible", "popup enter active", "search enter active"]
  expect tree.level("inbox") == :at(:active) and tree.level("search") == :at(:active)
}

test "a page that's moving away and isn't the holder stops below the exclusive stages" {
  var tree = paged_window(from: :visible)
  tree.attach("popup")
  tree.set_desired("search", :at(:created))
  _ = run(edit tree)

  tree.move("search", "popup")
  for id in ["popup", "search"] { tree.set_desired(id, :at(:visible)) }
  expect tree.status("search").is_moving and tree.status("search").target == :at(:created)
  expect run(edit tree) == ["popup enter created", "popup enter visible", "search enter visible"]
  expect tree.holder("window", "pages") == "inbox" and tree.holder("popup", "pages") == "search"
}

test "a tab whose move is canceled competes in its window again" {
  var tree = tabs_and_an_empty_popup()
  tree.set_desired("popup", :at(:active))
  tree.move("search", "popup")
  tree.set_desired("search", :at(:active))
  _ = only_step(edit tree, "popup enter created")

  tree.move("search", "window")
  tree.report(only_step(edit tree, "inbox exit active"), :completed)
  _ = only_step(edit tree, "search enter active")
}

test "a tab whose move is canceled stays behind one that asked for the top after it" {
  var tree = tabs_and_an_empty_popup()
  tree.move("search", "popup")
  for id in ["search", "inbox"] { tree.set_desired(id, :at(:active)) }
  tree.move("search", "window")
  expect run(edit tree).is_empty()

  tree.set_desired("inbox", :at(:visible))
  expect run(edit tree) == ["inbox exit active", "search enter active"]
}

test "an active tab keeps the top in its window until it has moved" {
  var tree = tabs_and_an_empty_popup()
  tree.set_desired("search", :at(:active))
  _ = run(edit tree)

  tree.set_desired("popup", :at(:active))
  tree.move("search", "popup")
  expect run(edit tree)
    == ["popup enter created", "popup enter visible", "popup enter active", "inbox enter active"]
  expect tree.level("search") == :at(:active) and tree.status("search").parent == "popup"
}

test "two tabs that are moving to the same popup compete for the top there" {
  var tree = tabs_and_an_empty_popup()
  tree.set_desired("popup", :at(:active))
  for id in ["inbox", "search"] { tree.move(id, "popup") }
  tree.set_desired("search", :at(:active))
  expect run(edit tree) == [
    "inbox exit active, popup enter created",
    "popup enter visible",
    "popup enter active",
    "search enter active",
  ]
}

test "a tab that's moving away gives the top back as soon as it has left it" {
  var tree = tabs_and_an_empty_popup()
  tree.set_desired("search", :at(:active))
  _ = run(edit tree)

  tree.move("search", "popup")
  expect run(edit tree)
    == ["search exit active", "inbox enter active, search exit visible", "search exit created"]
}

test "a component that's entering a stage it no longer wishes for moves once there's room" {
  var tree = active_window()
  tree.attach("tray")
  tree.attach("clock", parent: "window")
  tree.set_desired("clock", :at(:created))
  _ = only_step(edit tree, "clock enter created")
  tree.set_desired("clock", :off)
  tree.move("clock", "tray")
  expect tree.status("clock").is_moving

  tree.set_desired("tray", :at(:created))
  tree.report(only_step(edit tree, "tray enter created"), :completed)
  expect tree.status("clock").parent == "tray"
}
