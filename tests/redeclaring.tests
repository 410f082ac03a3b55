// Declares a group while it has members.
import lifecycle { Tree }
import ./screens { Screens, Stage, describe, only_step, paged_window, run, undeclared_pages }

test "a page that lost is shown again once that stage isn't exclusive" {
  var tree = paged_window(from: :visible)
  tree.set_desired("search", :at(:active))
  _ = run(edit tree)
  expect tree.level("inbox") == :at(:created)

  tree.declare_group("pages", from: :active)
  expect tree.status("inbox").target == :at(:visible)
  expect run(edit tree) == ["inbox enter visible"]
  expect tree.level("search") == :at(:active) and tree.holder("window", "pages") == "search"
  expect tree.level("help") == :off
}

test "a winner whose wish no longer reaches an exclusive stage stops competing" {
  var tree = paged_window(from: :visible)
  tree.set_desired("search", :at(:visible))
  _ = run(edit tree)
  expect tree.level("search") == :at(:visible) and tree.level("inbox") == :at(:created)

  tree.declare_group("pages", from: :active)
  expect tree.holder("window", "pages") is none
  expect run(edit tree) == ["inbox enter visible", "inbox enter active"]
  expect tree.level("search") == :at(:visible) and tree.holder("window", "pages") == "inbox"
}

test "a holder steps down at once when waiting is turned off" {
  var tree = paged_window(from: :visible, waits: true)
  tree.set_desired("search", :at(:active))
  loading = only_step(edit tree, "search enter created")

  tree.declare_group("pages", from: :visible)
  leaving = only_step(edit tree, "inbox exit active")
  for step in [loading, leaving] { tree.report(step, :completed) }
  expect run(edit tree) == ["inbox exit visible", "search enter visible", "search enter active"]
}

test "a holder climbs back when waiting is turned on, and a failed step outlives a declaration" {
  var tree = paged_window(from: :visible)
  tree.set_desired("search", :at(:active))
  steps = tree.next_steps()
  expect describe(steps) == "inbox exit active, search enter created"

  tree.declare_group("pages", from: :visible, waits: true)
  tree.report(steps[0], :completed)
  tree.report(only_step(edit tree, "inbox enter active"), :completed)
  tree.report(steps[1], :failed)

  tree.declare_group("pages", from: :active)
  expect run(edit tree).is_empty()
  expect tree.level("search") == :off and tree.status("search").failed == steps[1]
}

test "a group can be declared for the first time while it has members" {
  var tree = undeclared_pages()
  tree.declare_group("pages", from: :visible, waits: true)
  expect run(edit tree).is_empty() and tree.holder("window", "pages") == "inbox"

  tree.set_desired("search", :at(:active))
  expect run(edit tree) == [
    "search enter created",
    "inbox exit active",
    "inbox exit visible",
    "search enter visible",
    "search enter active",
  ]
}

test "a waiting move happens as soon as a declaration makes room for it" {
  var tree = paged_window(from: :visible)
  tree.attach("popup")
  tree.attach("clock", parent: "popup", group: "pages")
  tree.set_desired("popup", :at(:active))
  tree.set_desired("clock", :at(:visible))
  _ = run(edit tree)
  tree.move("inbox", "popup")
  expect tree.status("inbox").is_moving and tree.status("inbox").target == :at(:created)

  tree.declare_group("pages", from: :active)
  expect tree.status("inbox").parent == "popup" and tree.level("inbox") == :at(:active)
  expect tree.holder("popup", "pages") == "inbox" and tree.holder("window", "pages") is none
  expect run(edit tree).is_empty() and tree.level("clock") == :at(:visible)
}

test "a declaration applies to a page that's being detached" {
  var tree = paged_window(from: :visible)
  tree.set_desired("search", :at(:active))
  _ = run(edit tree)
  tree.declare_group("pages", from: :visible)
  expect run(edit tree).is_empty()

  tree.detach("search")
  tree.declare_group("pages", from: :active)
  expect run(edit tree) == [
    "inbox enter visible, search exit active",
    "inbox enter active, search exit visible",
    "search exit created",
  ]
  expect not tree.has("search")
}

test "a group can be declared again while its members are going, and once they've gone" {
  var tree = paged_window(from: :visible, waits: each(false, true))
  tree.declare_group("pages", from: :visible)
  for id in ["search", "help", "inbox"] { tree.detach(id) }
  tree.declare_group("pages", from: :active)
  _ = run(edit tree)
  tree.declare_group("pages", from: :created)

  for id in ["inbox", "search"] {
    tree.attach(id, parent: "window", group: "pages")
    tree.set_desired(id, :at(:active))
  }

  _ = run(edit tree)
  expect tree.level("inbox") == :off
}

test "declaring a group as it stands, or from a stage that isn't on the ladder, changes nothing" {
  var tree = Tree<Text, Text>.new(["created", "visible", "active"])
  tree.declare_group("pages", from: "visible")
  tree.attach("window")
  for id in ["inbox", "search", "help"] { tree.attach(id, parent: "window", group: "pages") }
  for id in ["window", "inbox", "search"] {
    tree.set_desired(id, :at("active"))
    for _ in 0..6 {
      for step in tree.next_steps() { tree.report(step, :completed) }
    }
  }

  before = tree
  tree.declare_group("pages", from: "visible")
  tree.declare_group("dialogs", from: "active")
  expect tree.declare_group("pages", from: "focused") fails :unknown_stage
  expect tree == before and tree.next_steps().is_empty()
  expect tree.holder("window", "pages") == "search"
}

test "a page whose wish now reaches an exclusive stage wins by when it asked" {
  var tree = paged_window(from: :active)
  tree.set_desired("search", :at(:visible))
  tree.declare_group("pages", from: :visible)
  expect run(edit tree)
    == ["inbox exit active, search enter created", "inbox exit visible", "search enter visible"]
}

// Inbox is active, and search asked for that before it did, and so is visible.
fn wide_window() -> Screens {
  var tree = paged_window(from: :active)
  for id in ["search", "inbox"] { tree.set_desired(id, :at(:active)) }
  _ = run(edit tree)
  tree
}

test "a declaration that would leave two siblings in the exclusive stages is refused" {
  var tree = wide_window()
  before = tree
  expect tree.declare_group("pages", from: each(Stage.created, :visible)) fails :group_in_use
  expect tree == before
}

test "caps make room for a narrow screen, and can be lifted once it's declared" {
  var tree = wide_window()
  tree.set_cap("search", :at(:created))
  expect run(edit tree) == ["search exit visible"]
  tree.declare_group("pages", from: :visible)
  tree.remove_cap("search")
  expect run(edit tree).is_empty() and tree.holder("window", "pages") == "inbox"

  tree.declare_group("pages", from: :active)
  expect run(edit tree) == ["search enter visible"]
}

test "a sibling that's entering, leaving, being detached or waiting to move is in the way too" {
  var tree = wide_window()
  tree.attach("popup")
  tree.move("search", "popup")
  expect tree.declare_group("pages", from: :visible) fails :group_in_use
  tree.detach("search")
  expect tree.declare_group("pages", from: :visible) fails :group_in_use
  leaving = only_step(edit tree, "search exit visible")
  expect tree.declare_group("pages", from: :visible) fails :group_in_use
  tree.report(leaving, :completed)

  tree.set_desired("help", :at(:created))
  _ = run(edit tree)
  tree.set_desired("help", :at(:visible))
  entering = only_step(edit tree, "help enter visible")
  expect tree.declare_group("pages", from: :visible) fails :group_in_use
  tree.report(entering, :failed)
  tree.declare_group("pages", from: :visible)
}

test "pages of other parents and siblings of other groups aren't in the way" {
  var tree = paged_window(from: :active)
  tree.attach("clock", group: "pages")
  for id in ["find", "save"] { tree.attach(id, parent: "window", group: "dialogs") }
  for id in ["clock", "find", "save"] { tree.set_desired(id, :at(:visible)) }
  _ = run(edit tree)

  tree.declare_group("pages", from: :visible)
  expect run(edit tree).is_empty() and tree.holder("window", "dialogs") is none
  expect tree.holder(none, "pages") == "clock" and tree.holder("window", "pages") == "inbox"
}

test "a holder counts under its old parent, even if the declaration would let it move" {
  var tree = wide_window()
  tree.attach("clock", group: "pages")
  tree.set_desired("clock", :at(:active))
  tree.set_desired("inbox", :at(:visible))
  tree.move("inbox", none)
  expect tree.status("inbox").is_moving
  expect tree.declare_group("pages", from: :visible) fails :group_in_use
}

test "once the caps are lifted, the last page to ask wins, even if it was the one that was capped" {
  var tree = Screens.new(Stage.all)
  tree.attach("window")
  for id in ["inbox", "search"] { tree.attach(id, parent: "window", group: "pages") }
  for id in ["window", "inbox"] { tree.set_desired(id, :at(:active)) }
  tree.set_desired("search", :at(:visible))
  _ = run(edit tree)
  expect tree.declare_group("pages", from: :visible) fails :group_in_use

  tree.set_cap("search", :at(:created))
  expect run(edit tree) == ["search exit visible"]
  tree.declare_group("pages", from: :visible)
  tree.remove_cap("search")
  expect run(edit tree) == ["inbox exit active", "inbox exit visible", "search enter visible"]
  expect tree.level("inbox") == :at(:created) and tree.holder("window", "pages") == "search"
}
