// Which reports a tree accepts.
import lifecycle { Outcome }
import ./screens { Screens, Stage, active_window, only_step, run }

test "an old report isn't mistaken for a later attempt at the same step" {
  var tree = active_window()
  tree.set_desired("panel", :at(:visible))
  first = only_step(edit tree, "panel exit active")
  tree.report(first, :completed)
  expect tree.report(first, :completed) fails :not_running

  tree.set_desired("panel", :at(:active))
  _ = run(edit tree)
  tree.set_desired("panel", :at(:visible))
  second = only_step(edit tree, "panel exit active")
  expect tree.report(first, :completed) fails :not_running
  tree.report(second, :completed)
}

test "a step that has failed can't be reported as completed" {
  var tree = active_window()
  tree.set_desired("panel", :off)
  step = only_step(edit tree, "panel exit active")
  tree.report(step, :failed)
  expect tree.report(step, :completed) fails :not_running
}

test "a step from another tree is refused" {
  var mailer = Screens.new(Stage.all), host = Screens.new(Stage.all)
  mailer.attach("mail")
  host.attach("plugin")
  mailer.set_desired("mail", :at(:active))
  host.set_desired("plugin", :at(:active))
  mail = only_step(edit mailer, "mail enter created")
  plugin = only_step(edit host, "plugin enter created")

  expect host.report(mail, each(Outcome.all)) fails :not_running
  expect host.level("plugin") == :off and host.status("plugin").running == plugin
  host.report(plugin, :completed)
  mailer.report(mail, :completed)
}

test "a step from another tree is refused if only its stage differs" {
  var whole = Screens.new(Stage.all), short = Screens.new([:visible, :active])
  whole.attach("mail")
  short.attach("mail")
  whole.set_desired("mail", :at(:active))
  short.set_desired("mail", :at(:active))
  step = only_step(edit whole, "mail enter created")
  _ = only_step(edit short, "mail enter visible")
  expect short.report(step, :completed) fails :not_running
}
