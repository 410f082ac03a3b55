// Parents and children follow their wishes up and down the ladder.
import ./screens { Screens, Stage, active_window, only_step, run }

test "parents rise first" {
  var tree = Screens.new(Stage.all)
  tree.attach("window")
  tree.attach("panel", parent: "window")
  tree.set_desired("panel", :at(:active))
  expect run(edit tree).is_empty()

  tree.set_desired("window", :at(:visible))
  expect run(edit tree)
    == ["window enter created", "window enter visible, panel enter created", "panel enter visible"]

  expect tree.level("panel") == :at(:visible)
}

test "children come down first, and return when their parent does" {
  var tree = active_window()
  tree.set_desired("window", :at(:created))
  expect run(edit tree)
    == ["panel exit active", "window exit active, panel exit visible", "window exit visible"]

  tree.set_desired("window", :at(:active))
  _ = run(edit tree)
  expect tree.level("panel") == :at(:active)
}

test "a component finishes its running step before it turns round" {
  var tree = active_window()
  tree.set_desired("window", :off)
  step = only_step(edit tree, "panel exit active")
  tree.set_desired("window", :at(:active))
  expect tree.next_steps().is_empty()
  expect tree.level("panel") == :at(:active)

  tree.report(step, :completed)
  expect run(edit tree) == ["panel enter active"]
}

test "a wish that's withdrawn before the next steps are asked for costs none" {
  var tree = active_window()
  tree.set_desired("window", :off)
  tree.set_desired("window", :at(:active))
  expect run(edit tree).is_empty()
}

test "a child that was idle while its parent went up and down follows it once it has a wish" {
  var tree = active_window()
  for id in ["idle", "created"] { tree.attach(id, parent: "window") }
  tree.set_desired("panel", :off)
  tree.set_desired("created", :at(:created))
  _ = run(edit tree)
  tree.set_desired("window", :at(:visible))
  expect run(edit tree) == ["window exit active"]
  tree.set_desired("window", :at(:active))
  expect run(edit tree) == ["window enter active"]

  tree.set_desired("idle", :at(:active))
  expect run(edit tree) == ["idle enter created", "idle enter visible", "idle enter active"]
  tree.set_desired("window", :at(:visible))
  expect run(edit tree) == ["idle exit active", "window exit active"]
}
