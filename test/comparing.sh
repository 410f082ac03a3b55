#!/bin/sh
# Compares steps and statuses in a program that imports the package. The package's own tests may
# compare its private fields, so they can't tell whether an importer may. A restricted folder is a
# package of its own, and spares the gate the minute and more that `stet add` takes.
set -eu
package=$PWD
user=$(mktemp -d)
trap 'rm -rf "$user"' EXIT
cd "$user"
stet new . tool empty >/dev/null
mkdir lifecycle
cp -R "$package/lifecycle.stet" "$package/src" lifecycle
echo 'folder lifecycle restricted' >>package.stet
cat >src/main.stet <<'END'
import lifecycle { Step, Tree }

type Stage = created | visible | active

fn check(holds: Bool, rule: Str) {
  if not holds { panic("it's not true that {rule}") }
}

fn only_step(edit tree: Tree<Text, Stage>) -> Step<Text, Stage> {
  [step] = tree.next_steps() else panic("just one step is ready")
  step
}

fn main() {
  var tree = Tree<Text, Stage>.new(Stage.all)
  tree.attach("window")
  tree.attach("player", parent: "window")
  for id in ["window", "player"] {
    tree.set_desired(id, :at(:active))
    for _ in Stage.all { tree.report(only_step(edit tree), :completed) }
  }

  tree.set_desired("player", :at(:visible))
  first = only_step(edit tree)
  status = tree.status("player")
  check(status.running == first, "a step equals the one that's running")
  check(status == tree.status("player"), "two statuses in a row are equal")

  tree.report(first, :failed)
  check(tree.status("player").failed == first, "a step equals the one that failed")

  tree.retry("player")
  second = only_step(edit tree)
  check(
    (second.component, second.direction, second.stage)
      == (first.component, first.direction, first.stage),
    "a retried step is for the same rung",
  )
  check(second != first, "a retried step differs from the one that failed")
  check(tree.status("player") != status, "statuses differ if their running steps do")
}
END
stet run src/main.stet
