// Holders and winners, in a group that's exclusive from the top.
import ./screens { only_step, run, tabbed_window }

test "a tab rises only after the previous one and its children have stepped down" {
  var tree = tabbed_window()
  tree.attach("player", parent: "inbox")
  tree.set_desired("player", :at(:active))
  _ = run(edit tree)

  tree.set_desired("drafts", :at(:active))
  expect run(edit tree) == ["player exit active", "inbox exit active", "drafts enter active"]
}

test "the top goes back to the previous tab when the last one withdraws" {
  var tree = tabbed_window()
  tree.set_desired("drafts", :at(:active))
  _ = run(edit tree)
  match each(0..2) {
    0 => tree.set_desired("drafts", :at(:visible))
    else => tree.set_cap("drafts", :at(:visible))
  }

  expect run(edit tree) == ["drafts exit active", "inbox enter active"]
}

test "asking again takes the top back" {
  var tree = tabbed_window()
  tree.set_desired("drafts", :at(:active))
  _ = run(edit tree)
  tree.set_desired("inbox", :at(:active))
  expect run(edit tree) == ["drafts exit active", "inbox enter active"]
}

test "a tab that's overtaken while it waits never reaches the top" {
  var tree = tabbed_window()
  tree.set_desired("drafts", :at(:active))
  step = only_step(edit tree, "inbox exit active")
  tree.set_desired("sent", :at(:active))
  tree.report(step, :completed)
  expect run(edit tree) == ["sent enter active"]
}

test "the previous tab returns if the next one fails to enter" {
  var tree = tabbed_window()
  tree.set_desired("drafts", :at(:active))
  tree.report(only_step(edit tree, "inbox exit active"), :completed)
  tree.report(only_step(edit tree, "drafts enter active"), :failed)
  expect run(edit tree) == ["inbox enter active"]
}

test "the next tab waits if the previous one fails to leave" {
  var tree = tabbed_window()
  tree.set_desired("drafts", :at(:active))
  tree.report(only_step(edit tree, "inbox exit active"), :failed)
  expect run(edit tree).is_empty()

  tree.retry("inbox")
  expect run(edit tree) == ["inbox exit active", "drafts enter active"]
}

test "only siblings in the same group exclude each other" {
  var tree = tabbed_window()
  tree.attach("toolbar", parent: "window")
  tree.attach("dialog", parent: "window", group: "dialogs")
  tree.attach("unread", parent: "inbox", group: "tabs")
  others = ["toolbar", "dialog", "unread"]
  for id in others { tree.set_desired(id, :at(:active)) }
  _ = run(edit tree)
  for id in others { expect tree.level(id) == :at(:active) }
  expect tree.level("inbox") == :at(:active)
}

test "a tab is the holder from the start of its entry to the end of its exit" {
  var tree = tabbed_window()
  tree.set_desired("drafts", :at(:active))
  exit = only_step(edit tree, "inbox exit active")
  expect tree.holder("window", "tabs") == "inbox"
  tree.report(exit, :completed)
  expect tree.holder("window", "tabs") is none
  _ = only_step(edit tree, "drafts enter active")
  expect tree.holder("window", "tabs") == "drafts"
}

test "each parent has its own holder, and so do the roots" {
  var tree = tabbed_window()
  expect tree.holder(none, "tabs") is none
  tree.attach("search", group: "tabs")
  tree.set_desired("search", :at(:active))
  _ = run(edit tree)
  expect tree.holder(none, "tabs") == "search" and tree.holder("window", "tabs") == "inbox"
}

test "an unused name has no holder, and an unknown parent is refused" {
  tree = tabbed_window()
  expect tree.holder("window", "dialogs") is none
  expect tree.holder("door", "tabs") fails :unknown_parent
}

test "a window that's being detached still has its holder" {
  var tree = tabbed_window()
  tree.detach("window")
  expect tree.holder("window", "tabs") == "inbox"
}
