import ./screens { Screens, Stage, only_step, open_pages, paged_window, run }

test "a page is shown only once the last is hidden, and that one returns when it's detached" {
  var tree = paged_window(from: :visible)
  tree.set_desired("search", :at(:active))
  expect run(edit tree) == [
    "inbox exit active, search enter created",
    "inbox exit visible",
    "search enter visible",
    "search enter active",
  ]
  expect tree.level("inbox") == :at(:created) and tree.holder("window", "pages") == "search"

  tree.detach("search")
  expect run(edit tree) == [
    "search exit active",
    "search exit visible",
    "inbox enter visible, search exit created",
    "inbox enter active",
  ]
}

test "a page that asks for less than the top wins, until it's capped below the exclusive stages" {
  var tree = paged_window(from: :visible)
  tree.set_desired("search", :at(:visible))
  expect run(edit tree)
    == ["inbox exit active, search enter created", "inbox exit visible", "search enter visible"]
  expect tree.level("inbox") == :at(:created) and tree.level("search") == :at(:visible)

  tree.set_cap("search", :at(:created))
  expect run(edit tree) == ["search exit visible", "inbox enter visible", "inbox enter active"]
}

test "a page that a cap or a failed entry stops within the exclusive stages still wins" {
  var tree = paged_window(from: :visible)
  tree.set_desired("search", :at(:active))
  tree.set_cap("search", :at(:visible))
  _ = run(edit tree)
  expect tree.holder("window", "pages") == "search"

  tree.remove_cap("search")
  tree.report(only_step(edit tree, "search enter active"), :failed)
  expect run(edit tree).is_empty() and tree.level("search") == :at(:visible)
}

test "of twenty pages that are opened in turn, only the last stays visible" {
  var tree = Screens.new(Stage.all)
  tree.declare_group("pages", from: :visible)
  for number in 1..=20 {
    tree.attach("page {number}", group: "pages")
    tree.set_desired("page {number}", :at(:active))
    _ = run(edit tree)
  }

  for number in 1..20 { expect tree.level("page {number}") == :at(:created) }
  expect tree.level("page 20") == :at(:active) and tree.holder(none, "pages") == "page 20"
}

test "a group that isn't declared is exclusive from the top" {
  var tree = Screens.new(Stage.all)
  tree.declare_group("dialogs", from: :created)
  open_pages(edit tree)
  tree.set_desired("search", :at(:active))
  expect run(edit tree)
    == ["inbox exit active, search enter created", "search enter visible", "search enter active"]
}

test "a group can be declared again while its members are going, and once they've gone" {
  var tree = paged_window(from: :visible, waits: each(false, true))
  tree.declare_group("pages", from: :visible)
  for id in ["search", "help", "inbox"] { tree.detach(id) }
  tree.declare_group("pages", from: :active)
  _ = run(edit tree)
  tree.declare_group("pages", from: :created)

  for id in ["inbox", "search"] {
    tree.attach(id, parent: "window", group: "pages")
    tree.set_desired(id, :at(:active))
  }

  _ = run(edit tree)
  expect tree.level("inbox") == :off
}

test "a group can't be declared from a stage that isn't on the ladder" {
  var tree = Screens.new([:created, :active])
  expect tree.declare_group("pages", from: :visible) fails :unknown_stage
}

test "a page that's moving away and isn't the holder stops below the exclusive stages" {
  var tree = paged_window(from: :visible)
  tree.attach("popup")
  tree.set_desired("search", :at(:created))
  _ = run(edit tree)

  tree.move("search", "popup")
  for id in ["popup", "search"] { tree.set_desired(id, :at(:visible)) }
  expect tree.status("search").is_moving and tree.status("search").target == :at(:created)
  expect run(edit tree) == ["popup enter created", "popup enter visible", "search enter visible"]
  expect tree.holder("window", "pages") == "inbox" and tree.holder("popup", "pages") == "search"
}
