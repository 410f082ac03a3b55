// Groups that are exclusive from a lower stage.
import ./screens { Screens, Stage, only_step, open_pages, paged_window, run }

test "a page is shown only once the last is hidden, and that one returns when it's detached" {
  var tree = paged_window(from: :visible)
  tree.set_desired("search", :at(:active))
  expect run(edit tree) == [
    "inbox exit active, search enter created",
    "inbox exit visible",
    "search enter visible",
    "search enter active",
  ]
  expect tree.level("inbox") == :at(:created) and tree.holder("window", "pages") == "search"

  tree.detach("search")
  expect run(edit tree) == [
    "search exit active",
    "search exit visible",
    "inbox enter visible, search exit created",
    "inbox enter active",
  ]
}

test "a page that asks for less than the top wins, until it's capped below the exclusive stages" {
  var tree = paged_window(from: :visible)
  tree.set_desired("search", :at(:visible))
  expect run(edit tree)
    == ["inbox exit active, search enter created", "inbox exit visible", "search enter visible"]
  expect tree.level("inbox") == :at(:created) and tree.level("search") == :at(:visible)

  tree.set_cap("search", :at(:created))
  expect run(edit tree) == ["search exit visible", "inbox enter visible", "inbox enter active"]
}

test "a page that a cap or a failed entry stops within the exclusive stages still wins" {
  var tree = paged_window(from: :visible)
  tree.set_desired("search", :at(:active))
  tree.set_cap("search", :at(:visible))
  _ = run(edit tree)
  expect tree.holder("window", "pages") == "search"

  tree.remove_cap("search")
  tree.report(only_step(edit tree, "search enter active"), :failed)
  expect run(edit tree).is_empty() and tree.level("search") == :at(:visible)
}

test "of twenty pages that are opened in turn, only the last stays visible" {
  var tree = Screens.new(Stage.all)
  tree.declare_group("pages", from: :visible)
  for number in 1..=20 {
    tree.attach("page {number}", group: "pages")
    tree.set_desired("page {number}", :at(:active))
    _ = run(edit tree)
  }

  for number in 1..20 { expect tree.level("page {number}") == :at(:created) }
  expect tree.level("page 20") == :at(:active) and tree.holder(none, "pages") == "page 20"
}

test "a group that isn't declared is exclusive from the top" {
  var tree = Screens.new(Stage.all)
  tree.declare_group("dialogs", from: :created)
  open_pages(edit tree)
  tree.set_desired("search", :at(:active))
  expect run(edit tree)
    == ["inbox exit active, search enter created", "search enter visible", "search enter active"]
}
