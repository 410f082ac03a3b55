// Ladders, ids and stages that make no sense. Any other refusal is tested with its own subject.
import lifecycle { Tree }
import ./screens { Screens }

test "a ladder needs at least one stage, and none twice" {
  expect Tree<Int, Text>.new([]) fails :empty_ladder
  expect Tree<Int, Text>.new(["loaded", "running", "loaded"]) fails :repeated_stage
}

test "unknown names are refused" {
  var tree = Screens.new([:created, :active])
  tree.attach("window")
  expect tree.attach("window") fails :already_attached
  expect tree.attach("panel", parent: "door") fails :unknown_parent
  expect tree.attach("panel", parent: "panel") fails :unknown_parent
  expect tree.level("panel") fails :unknown_component
  expect tree.set_desired("panel", :off) fails :unknown_component
  expect tree.set_desired("window", :at(:visible)) fails :unknown_stage
}

test "a group can't be declared from a stage that isn't on the ladder" {
  var tree = Screens.new([:created, :active])
  expect tree.declare_group("pages", from: :visible) fails :unknown_stage
}
