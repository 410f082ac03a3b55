import random

fn Planner.run(edit self) {
  loop {
    steps = @next_steps()
    if steps.is_empty() { return }
    for step in steps { @finish(step, :completed) }
  }
}

test "nothing is kept of a component that has been detached" {
  var planner = Planner.new(2)
  window = planner.attach(none, "windows")
  tray = planner.attach(none, none)
  tab = planner.attach(window, "tabs")
  for serial in [window, tab] { planner.set_desired(serial, 2) }
  planner.run()

  expect planner.move(tab, tray)
  for serial in [tray, window] { planner.detach(serial) }
  planner.run()
  expect planner.take_removed() == [tray, tab, window]
  expect planner == Planner { ..Planner.new(2), attached_count: 3, wish_count: 2, step_count: 8 }
}

// Every component that a call visits is left in maybe_ready. The children have had higher and lower
// wishes before, and some came from another parent.
test "a parent's change of level visits no child that's below the stages it crosses" (seed: u64) {
  top = Top(each(1..=5))
  var rng = random.new(seed), planner = Planner.new(top)
  expect planner.declare(Group { name: "tabs", first_exclusive: 1 + rng.below(top), waits: true })
  window = planner.attach(none, none)
  tray = planner.attach(none, none)
  planner.set_desired(tray, top)
  var children = List<Serial>()
  for _ in 0..20 {
    group: Text? = if rng.below(3) == 0 { "tabs" } else { none }
    child = planner.attach(if rng.below(2) == 0 { window } else { tray }, group)
    children.push(child)
    if rng.below(4) > 0 { planner.set_desired(child, rng.below(top + 1)) }
    planner.run()
    expect planner.move(child, window)
    planner.set_desired(children[rng.below(children.size)], rng.below(top + 1))
    planner.run()

    from = planner.position(window).height
    to = rng.below(top + 1)
    idle = Set.of(children).filter(serial => {
      max(planner.plan(serial).desired, planner.position(serial).height) <= min(from, to)
    })

    planner.set_desired(window, to)
    expect not planner.maybe_ready.has_any(idle)
    loop {
      steps = planner.next_steps()
      if steps.is_empty() { break }
      for step in steps { planner.finish(step, :completed) }

      // A tab's own step visits the one rival that's next in line.
      visited = planner.maybe_ready.intersection(idle)
      expect visited.all(serial => planner.position(serial).group is not none)
      expect visited.size <= steps.count(step => planner.position(step.serial).group is not none)
    }

    expect planner.position(window).height == to
  }
}
