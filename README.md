# lifecycle
Moves a tree of components, such as screens, plug-ins or scene objects, up and down a ladder of
stages. You say where you'd like each one to be, and it returns the steps to perform next: parents
rise first, children come down first, and only one of a set of exclusive siblings reaches the top.
It does no work itself and never waits, so a step can take as long as it needs.

Add it to a Stet program with `stet add PATH/TO/THIS/FOLDER local/lifecycle`.

```stet
import local/lifecycle { Tree }

type Stage = created | visible | active

fn main() {
  var tree = Tree<Text, Stage>.new(Stage.all)
  tree.attach("window")
  tree.attach("inbox", parent: "window", group: "tabs")
  tree.set_desired("inbox", :at(:active))
  tree.set_desired("window", :at(:visible))

  loop {
    steps = tree.next_steps()
    if steps.is_empty() { break }
    for step in steps {
      Console.print("{step.component}: {step.direction} {step.stage}")  // Do the real work here.
      tree.report(step, :completed)
    }
  }
}
```
```
window: enter created
window: enter visible
inbox: enter created
inbox: enter visible
```
demo/main.stet goes further, with slow steps that overlap, a failure and a change of mind. Run it
with `stet run demo/main.stet`.

## Calls
Ids and stages are your own types, and can be anything that's a Map's key. A level is `:at(stage)`,
or `:off` for below the first stage, which is where a component starts.

| Call | What it does |
|-|-|
| `Tree<Id, Stage>.new(ladder)` | Makes an empty tree. The ladder lists the stages from the lowest up. |
| `attach(id, parent:, group:)` | Adds a component. Siblings in the same group are exclusive, and roots count as siblings. |
| `set_desired(id, level)` | Sets where it's heading. A running step is never interrupted: the component turns round after it. |
| `set_cap(id, level)`, `remove_cap(id)` | Holds it and all that's inside it down, without forgetting their wishes. |
| `move(id, parent)` | Gives it another parent, or none, lowering it only as far as it has to. |
| `detach(id)` | Brings it and all that's inside it off the ladder, and then forgets them. |
| `next_steps()` | Returns the steps to begin now. Call it after each change or report. |
| `report(step, outcome)` | Says that a step has `:completed` or `:failed`. Report each once, in any order, to the tree that it came from. |
| `retry(id)` | Lets a failed step be handed out again. |
| `has(id)`, `level(id)`, `status(id)` | Say where it is, where it's heading, and which step is running or has failed. |

A call that makes no sense fails with a `Refusal`, and changes nothing.

- **Exclusive siblings.** The top goes to the last one to ask for it, and the others stop a stage
  short. If that one withdraws, is capped or fails an entry, the one before gets the top back.
- **Failures.** A failed step leaves its component where it was, until you call `retry` or it takes a
  step the other way. A failed exit therefore holds up its parent, its exclusive siblings and any
  detach. To abandon such a component, retry it and report its exits as completed.
- **Moves.** A move happens as soon as there's room under the new parent. Until then
  `status(id).is_moving` is true, and the component heads no higher than both parents allow. So to
  keep it running, let the move finish before you lower or detach the old parent.
- **Detaching.** `detach` and `report` return the ids that are gone, so that you can free what you
  keep for them.

A call visits only the components that it could affect, and a move also visits its new ancestors. In
trees of 100,000 components, wide or deep, a step took 1 to 3 microseconds on average.

## What's proved, and what's tested
Every change of stage or parent goes through src/positions.stet. For any calls of it, it's proved
that:
- A child is never at a higher stage than its parent, however their running steps end.
- A component has at most one step running. A completed step moves it by one rung, a failed one
  leaves it where it was, and nothing else changes its level.
- Its completed entries and exits for each stage strictly alternate, starting with an entry, and it's
  only forgotten when it's off the ladder and has no children.
- No two exclusive siblings are in the top stage together, counting one that's still entering or
  leaving it.
- A step or a move is only turned down there if it would break one of those rules, or leave the
  ladder.

The rest is only tested: choosing which steps to take, naming them by your ids and stages, refusing
bad calls and cycles, and that everything arrives in the end without a hang or a panic. Besides
examples, the tests make random calls with many steps running at once, compare each answer with a
plain model, and check the rules above on the steps that come out.
