// Caps hold a component down without changing its wish.
import ./screens { active_window, run }

test "a cap brings a component and its children down until it's removed" {
  var tree = active_window()
  tree.set_cap("window", :at(:visible))
  expect run(edit tree) == ["panel exit active", "window exit active"]

  tree.remove_cap("window")
  expect run(edit tree) == ["window enter active", "panel enter active"]
}

test "a wish made under a cap waits for it to be raised" {
  var tree = active_window()
  tree.set_cap("panel", :off)
  _ = run(edit tree)
  tree.set_desired("panel", :at(:created))
  expect run(edit tree).is_empty()

  tree.set_cap("panel", :at(:visible))
  expect run(edit tree) == ["panel enter created"]
}

test "a child whose cap is removed climbs as far as its parent, and follows it from there" {
  var tree = active_window()
  tree.attach("tray")
  tree.set_cap("panel", :at(:created))
  expect run(edit tree) == ["panel exit active", "panel exit visible"]
  tree.set_desired("window", :at(:visible))
  expect run(edit tree) == ["window exit active"]

  tree.remove_cap("panel")
  expect run(edit tree) == ["panel enter visible"]
  tree.set_desired("window", :at(:active))
  expect run(edit tree) == ["window enter active", "panel enter active"]
}
