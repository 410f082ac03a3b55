import ./screens { active_window, run }

test "a cap brings a component and its children down until it's removed" {
  var tree = active_window()
  tree.set_cap("window", :at(:visible))
  expect run(edit tree) == ["panel exit active", "window exit active"]

  tree.remove_cap("window")
  expect run(edit tree) == ["window enter active", "panel enter active"]
}

test "a wish made under a cap waits for it to be raised" {
  var tree = active_window()
  tree.set_cap("panel", :off)
  _ = run(edit tree)
  tree.set_desired("panel", :at(:created))
  expect run(edit tree).is_empty()

  tree.set_cap("panel", :at(:visible))
  expect run(edit tree) == ["panel enter created"]
}
