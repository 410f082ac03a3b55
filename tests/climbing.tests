import lifecycle { Outcome, Tree }
import ./screens { Screens, Stage, active_window, only_step, run }

test "parents rise first" {
  var tree = Screens.new(Stage.all)
  tree.attach("window")
  tree.attach("panel", parent: "window")
  tree.set_desired("panel", :at(:active))
  expect run(edit tree).is_empty()

  tree.set_desired("window", :at(:visible))
  expect run(edit tree)
    == ["window enter created", "window enter visible, panel enter created", "panel enter visible"]

  expect tree.level("panel") == :at(:visible)
}

test "children come down first, and return when their parent does" {
  var tree = active_window()
  tree.set_desired("window", :at(:created))
  expect run(edit tree)
    == ["panel exit active", "window exit active, panel exit visible", "window exit visible"]

  tree.set_desired("window", :at(:active))
  _ = run(edit tree)
  expect tree.level("panel") == :at(:active)
}

test "a component finishes its running step before it turns round" {
  var tree = active_window()
  tree.set_desired("window", :off)
  step = only_step(edit tree, "panel exit active")
  tree.set_desired("window", :at(:active))
  expect tree.next_steps().is_empty()
  expect tree.level("panel") == :at(:active)

  tree.report(step, :completed)
  expect run(edit tree) == ["panel enter active"]
}

test "a wish that's withdrawn before the next steps are asked for costs none" {
  var tree = active_window()
  tree.set_desired("window", :off)
  tree.set_desired("window", :at(:active))
  expect run(edit tree).is_empty()
}

test "an old report isn't mistaken for a later attempt at the same step" {
  var tree = active_window()
  tree.set_desired("panel", :at(:visible))
  first = only_step(edit tree, "panel exit active")
  tree.report(first, :completed)
  expect tree.report(first, :completed) fails :not_running

  tree.set_desired("panel", :at(:active))
  _ = run(edit tree)
  tree.set_desired("panel", :at(:visible))
  second = only_step(edit tree, "panel exit active")
  expect tree.report(first, :completed) fails :not_running
  tree.report(second, :completed)
}

test "a step from another tree is refused" {
  var mailer = Screens.new(Stage.all), host = Screens.new(Stage.all)
  mailer.attach("mail")
  host.attach("plugin")
  mailer.set_desired("mail", :at(:active))
  host.set_desired("plugin", :at(:active))
  mail = only_step(edit mailer, "mail enter created")
  plugin = only_step(edit host, "plugin enter created")

  expect host.report(mail, each(Outcome.all)) fails :not_running
  expect host.level("plugin") == :off and host.status("plugin").running == plugin
  host.report(plugin, :completed)
  mailer.report(mail, :completed)
}

test "a step from another tree is refused if only its stage differs" {
  var whole = Screens.new(Stage.all), short = Screens.new([:visible, :active])
  whole.attach("mail")
  short.attach("mail")
  whole.set_desired("mail", :at(:active))
  short.set_desired("mail", :at(:active))
  step = only_step(edit whole, "mail enter created")
  _ = only_step(edit short, "mail enter visible")
  expect short.report(step, :completed) fails :not_running
}

test "a ladder needs at least one stage, and none twice" {
  expect Tree<Int, Text>.new([]) fails :empty_ladder
  expect Tree<Int, Text>.new(["loaded", "running", "loaded"]) fails :repeated_stage
}

test "unknown names are refused" {
  var tree = Screens.new([:created, :active])
  tree.attach("window")
  expect tree.attach("window") fails :already_attached
  expect tree.attach("panel", parent: "door") fails :unknown_parent
  expect tree.attach("panel", parent: "panel") fails :unknown_parent
  expect tree.level("panel") fails :unknown_component
  expect tree.set_desired("panel", :off) fails :unknown_component
  expect tree.set_desired("window", :at(:visible)) fails :unknown_stage
}

test "a child that was idle while its parent went up and down follows it once it has a wish" {
  var tree = active_window()
  for id in ["idle", "created"] { tree.attach(id, parent: "window") }
  tree.set_desired("panel", :off)
  tree.set_desired("created", :at(:created))
  _ = run(edit tree)
  tree.set_desired("window", :at(:visible))
  expect run(edit tree) == ["window exit active"]
  tree.set_desired("window", :at(:active))
  expect run(edit tree) == ["window enter active"]

  tree.set_desired("idle", :at(:active))
  expect run(edit tree) == ["idle enter created", "idle enter visible", "idle enter active"]
  tree.set_desired("window", :at(:visible))
  expect run(edit tree) == ["idle exit active", "window exit active"]
}
