const window = 1
const panel = 2

fn window_with_panel() -> Positions {
  var positions = Positions.new(1)
  positions.add(window, none, none)
  positions.add(panel, window, none)
  positions
}

fn Positions.climb(edit self, serial: Serial) {
  expect @begin(serial, :enter)
  @finish(serial, :completed)
}

test "a child enters a stage only once its parent has finished entering it" {
  var positions = window_with_panel()
  expect not positions.begin(panel, :enter)
  expect positions.begin(window, :enter)
  expect not positions.begin(panel, :enter)
  positions.finish(window, :completed)
  expect positions.begin(panel, :enter)
}

test "a parent leaves a stage only once its children have finished leaving it" {
  var positions = window_with_panel()
  positions.climb(window)
  expect positions.begin(panel, :enter)
  expect not positions.begin(window, :exit)
  positions.finish(panel, :completed)
  expect positions.begin(panel, :exit)
  expect not positions.begin(window, :exit)
  positions.finish(panel, :completed)
  expect positions.begin(window, :exit)
  expect not positions.begin(panel, :enter)
}

test "a step is refused at the ends of the ladder, and while another is running" {
  var positions = window_with_panel()
  expect not positions.begin(window, :exit)
  positions.climb(window)
  expect not positions.begin(window, :enter)
  expect positions.begin(window, :exit)
  expect not positions.begin(window, each(Direction.all))
}

test "a failed step leaves the component where it was" {
  var positions = window_with_panel()
  expect positions.begin(window, :enter)
  positions.finish(window, :failed)
  expect positions.all[window] == Position { parent: none, group: none }
}

test "an exclusive sibling enters the top only once the other has finished leaving it" {
  var positions = Positions.new(1)
  for serial in [window, panel] { positions.add(serial, none, "front") }
  expect positions.begin(window, :enter)
  expect not positions.begin(panel, :enter)
  positions.finish(window, :completed)
  expect positions.begin(window, :exit)
  expect not positions.begin(panel, :enter)
  positions.finish(window, :completed)
  expect positions.begin(panel, :enter)
}

test "a group's members are listed under every parent, until they're removed" {
  var positions = window_with_panel()
  positions.add(3, none, "pages")
  positions.add(4, window, "pages")
  positions.add(5, window, "tabs")
  expect positions.members_of("pages") == [3, 4]
  expect positions.remove(3) and positions.members_of("pages") == [4]
  expect positions.remove(4) and positions.members_of("pages").is_empty()
}
