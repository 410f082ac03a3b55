// Groups whose holder waits until the winner is ready.
import ./screens { Screens, Stage, only_step, paged_window, run }

test "a page stays active while the next one loads, and if the load fails" {
  var tree = paged_window(from: :visible, waits: true)
  tree.set_desired("search", :at(:active))
  load = only_step(edit tree, "search enter created")
  expect tree.holder("window", "pages") == "inbox"
  for id in ["inbox", "search"] { expect tree.status(id).target == :at(:active) }

  tree.report(load, :failed)
  expect tree.next_steps().is_empty() and tree.level("inbox") == :at(:active)

  tree.retry("search")
  expect run(edit tree) == [
    "search enter created",
    "inbox exit active",
    "inbox exit visible",
    "search enter visible",
    "search enter active",
  ]
}

test "a holder that has begun to step down climbs back for a winner that isn't ready" {
  var tree = paged_window(from: :visible, waits: true)
  tree.set_desired("search", :at(:created))
  _ = run(edit tree)
  tree.set_desired("search", :at(:active))
  exit = only_step(edit tree, "inbox exit active")
  tree.set_desired("help", :at(:active))
  load = only_step(edit tree, "help enter created")
  tree.report(exit, :completed)
  tree.report(only_step(edit tree, "inbox enter active"), :completed)
  expect tree.next_steps().is_empty()

  tree.report(load, :completed)
  expect run(edit tree)
    == ["inbox exit active", "inbox exit visible", "help enter visible", "help enter active"]
  expect tree.level("search") == :at(:created)
}

test "a winner is always ready if the whole ladder is exclusive, and waits for a failed exit" {
  var tree = paged_window(from: :created, waits: true)
  tree.set_desired("search", :at(:active))
  tree.report(only_step(edit tree, "inbox exit active"), :completed)
  tree.report(only_step(edit tree, "inbox exit visible"), :completed)
  tree.report(only_step(edit tree, "inbox exit created"), :failed)
  expect tree.next_steps().is_empty() and tree.level("search") == :off
  expect tree.holder("window", "pages") == "inbox"

  tree.retry("inbox")
  tree.report(only_step(edit tree, "inbox exit created"), :completed)
  expect tree.holder("window", "pages") is none
  expect run(edit tree) == ["search enter created", "search enter visible", "search enter active"]
}

test "a group can wait with only the top exclusive" {
  var tree = paged_window(from: :active, waits: true)
  tree.set_desired("search", :at(:active))
  expect run(edit tree)
    == ["search enter created", "search enter visible", "inbox exit active", "search enter active"]
}

test "a holder that's waiting still comes down at once for its own reasons" {
  var tree = paged_window(from: :visible, waits: true)
  tree.set_desired("search", :at(:active))
  _ = only_step(edit tree, "search enter created")
  match each(0..4) {
    0 => tree.set_desired("inbox", :at(:created))
    1 => tree.set_cap("inbox", :at(:visible))
    2 => tree.set_desired("window", :at(:visible))
    else => tree.detach("inbox")
  }

  _ = only_step(edit tree, "inbox exit active")
}

test "no third page is shown while the winner loads, even once the holder has left" {
  var tree = paged_window(from: :visible, waits: true)
  tree.set_desired("search", :at(:active))
  tree.report(only_step(edit tree, "search enter created"), :completed)
  tree.report(only_step(edit tree, "inbox exit active"), :completed)
  exit = only_step(edit tree, "inbox exit visible")
  tree.set_desired("help", :at(:active))
  load = only_step(edit tree, "help enter created")
  tree.report(exit, :completed)
  expect tree.next_steps().is_empty() and tree.holder("window", "pages") is none

  tree.report(load, :completed)
  expect run(edit tree) == ["help enter visible", "help enter active"]
}

test "a winner that has begun to leave the stage below isn't ready" {
  var tree = paged_window(from: :visible, waits: true)
  tree.set_desired("search", :at(:created))
  _ = run(edit tree)
  tree.set_desired("search", :off)
  exit = only_step(edit tree, "search exit created")
  tree.set_desired("search", :at(:active))
  expect tree.next_steps().is_empty()

  tree.report(exit, :completed)
  tree.report(only_step(edit tree, "search enter created"), :completed)
  _ = only_step(edit tree, "inbox exit active")
}

test "what's inside the holder stays up with it, and what's inside the winner isn't waited for" {
  var tree = paged_window(from: :visible, waits: true)
  tree.attach("player", parent: "inbox")
  tree.attach("results", parent: "search")
  for id in ["player", "results"] { tree.set_desired(id, :at(:active)) }
  _ = run(edit tree)

  tree.set_desired("search", :at(:active))
  tree.report(only_step(edit tree, "search enter created"), :completed)
  expect run(edit tree)[0] == "player exit active, results enter created"
}

// The window's inbox is active, and the popup's clock asked to be visible after that.
fn pages_and_a_popup_with_a_clock() -> Screens {
  var tree = paged_window(from: :visible, waits: true)
  tree.attach("popup")
  tree.attach("clock", parent: "popup", group: "pages")
  tree.set_desired("popup", :at(:active))
  tree.set_desired("clock", :at(:visible))
  _ = run(edit tree)
  tree
}

test "a holder that moves in as the winner takes no step" {
  var tree = pages_and_a_popup_with_a_clock()
  tree.move("clock", "window")
  expect run(edit tree) == ["inbox exit active", "inbox exit visible"]
  expect tree.level("clock") == :at(:visible) and tree.holder("window", "pages") == "clock"
  expect tree.holder("popup", "pages") is none
}

test "a holder that's outbid under its new parent comes down before it moves" {
  var tree = pages_and_a_popup_with_a_clock()
  tree.move("inbox", "popup")
  expect run(edit tree) == ["inbox exit active", "inbox exit visible"]
  expect tree.level("inbox") == :at(:created) and tree.status("inbox").parent == "popup"
  expect tree.holder("popup", "pages") == "clock" and tree.holder("window", "pages") is none
}

test "waiting doesn't protect a holder under its new parent" {
  var tree = pages_and_a_popup_with_a_clock()
  tree.set_desired("search", :at(:active))
  _ = only_step(edit tree, "search enter created")
  tree.move("clock", "window")
  expect run(edit tree) == ["clock exit visible"]
  expect tree.status("clock").parent == "window" and tree.level("inbox") == :at(:active)
}

test "waiting protects a holder that's moving under its old parent" {
  var tree = paged_window(from: :visible, waits: true)
  tree.attach("popup")
  tree.set_desired("popup", :at(:active))
  _ = only_step(edit tree, "popup enter created")
  tree.move("inbox", "popup")
  tree.set_desired("search", :at(:active))
  tree.report(only_step(edit tree, "search enter created"), :completed)
  _ = only_step(edit tree, "inbox exit active")
}

test "a holder that's outbid under its new parent comes down, even for one that's moving out" {
  var tree = Screens.new(Stage.all)
  tree.declare_group("pages", from: :visible, waits: true)
  for id in ["left", "right", "popup"] { tree.attach(id) }
  tree.attach("inbox", parent: "left", group: "pages")
  tree.attach("player", parent: "right", group: "pages")
  for id in ["left", "right", "player", "inbox"] { tree.set_desired(id, :at(:active)) }
  _ = run(edit tree)

  tree.set_desired("popup", :at(:active))
  tree.move("inbox", "popup")
  tree.move("player", "left")
  expect run(edit tree) == [
    "popup enter created, player exit active",
    "popup enter visible, player exit visible",
    "popup enter active",
    "player enter visible",
    "player enter active",
  ]

  expect tree.level("inbox") == :at(:active) and tree.status("inbox").parent == "popup"
  expect tree.level("player") == :at(:active) and tree.status("player").parent == "left"
}
