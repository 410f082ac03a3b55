#!/bin/sh
# A program that imports the package proves its guards again, for its own ids and stages, and without
# proofs/found. If a proof only just passes here, that program can't be released. So run this from the
# project's top after any change to a proof. It takes a few minutes.
set -eu
package=$PWD
user=$(mktemp -d)
trap 'rm -rf "$user"' EXIT
cd "$user"
stet new . tool empty >/dev/null
stet add "$package" local/lifecycle
cat >src/main.stet <<'END'
import local/lifecycle { Tree }

data Name { app: Text, path: List<u8>, n: u8? }

fn exercise<Id: Key + Copy + Owned, Stage: Key + Copy + Owned>(a: Id, b: Id, low: Stage, high: Stage) {
  var tree = Tree<Id, Stage>.new([low, high])
  tree.declare_group("tabs", from: low, waits: true)
  tree.attach(a)
  tree.attach(b, parent: a, group: "tabs")
  tree.set_desired(a, :at(high))
  tree.set_cap(a, :at(low))
  tree.remove_cap(a)
  tree.retry(a)
  tree.move(b, none)
  tree.set_desired(b, :at(low))
  for step in tree.next_steps() {
    status = tree.status(step.component)
    if status.running != step or status != tree.status(step.component) { panic("copies differ") }
    tree.report(step, :completed)
  }

  Console.print("{tree.level(a) == :off} {tree.status(a).is_moving} {tree.has(b)}")
  Console.print("{tree.holder(none, "tabs") == b}")
  tree.detach(a)
}

fn main() {
  exercise(Name { app: "a", path: [1], n: none }, Name { app: "b", path: [], n: 1 }, copy "x", copy "y")
  exercise((1, true), (2, false), u8(1), u8(2))
}
END
stet prove --fresh
stet release
stet run src/main.stet
