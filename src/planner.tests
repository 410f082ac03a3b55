fn Planner.run(edit self) {
  loop {
    steps = @next_steps()
    if steps.is_empty() { return }
    for step in steps { @finish(step, :completed) }
  }
}

test "nothing is kept of a component that has been detached" {
  var planner = Planner.new(2)
  window = planner.attach(none, "windows")
  tray = planner.attach(none, none)
  tab = planner.attach(window, "tabs")
  for serial in [window, tab] { planner.set_desired(serial, 2) }
  planner.run()

  expect planner.move(tab, tray)
  for serial in [tray, window] { planner.detach(serial) }
  planner.run()
  expect planner.take_removed() == [tray, tab, window]
  expect planner == Planner { ..Planner.new(2), attached_count: 3, wish_count: 2, step_count: 8 }
}
