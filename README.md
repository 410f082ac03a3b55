# lifecycle
This package is for programs whose screens, plug-ins or scene objects can be no more awake than
whatever contains them. It moves a tree of such components up and down a ladder of stages that you
define, such as created, visible and active.

You say where you'd like each component to be, and it returns the steps to perform next. Parents
rise first, children come down first, and siblings such as tabs can take turns at the top. It does
no work itself and never blocks, so a step can take as long as it needs.

## Getting started
Make a program, and add the package to it. Adding it, and the program's first proof, each take a
minute or two.

```sh
stet new mail tool empty
cd mail
stet add PATH/TO/THIS/FOLDER local/lifecycle
```

Put this in src/main.stet, and run it with `stet run src/main.stet`.

```stet
import local/lifecycle { Tree }

type Stage = created | visible | active

fn main() {
  var tree = Tree<Text, Stage>.new(Stage.all)
  tree.attach("window")
  tree.attach("inbox", parent: "window", group: "tabs")
  tree.set_desired("inbox", :at(:active))
  tree.set_desired("window", :at(:visible))

  loop {
    steps = tree.next_steps()
    if steps.is_empty() { break }
    for step in steps {
      Console.print("{step.component}: {step.direction} {step.stage}")  // Do the real work here.
      tree.report(step, :completed)
    }
  }
}
```

The inbox wishes to be active, but stops at visible, because that's as high as its window goes.

```
window: enter created
window: enter visible
inbox: enter created
inbox: enter visible
```

Any program that uses the package needs such a loop. It asks for the next steps, performs them at
any speed and in any order, reports each one when it ends, and asks again.

demo/main.stet goes further, with slow steps that overlap, a failure and a change of mind. Run it
from this folder with `stet run demo/main.stet`.

## Calls
Ids and stages are your own types, and can be anything that's a Map's key. A *level* is
`:at(stage)`, or `:off` for below the first stage, which is where a component starts. A component's
*wish* is the level that you've set as desired. Its *target* is the level that it's heading for,
given all that holds it down.

| Call | What it does |
|-|-|
| `Tree<Id, Stage>.new(ladder)` | Makes an empty tree. The ladder lists the stages from the lowest up. |
| `attach(id, parent:, group:)` | Adds a component. Siblings in the same group are exclusive, and roots count as siblings. |
| `set_desired(id, level)` | Sets where it's heading. A running step is never interrupted: the component turns round after it. |
| `next_steps()` | Returns the steps to begin now. Call it after each change or report. |
| `report(step, outcome)` | Says that a step has `:completed` or `:failed`. Report each once, in any order, to the tree that it came from. |
| `has(id)`, `level(id)`, `status(id)` | Say where it is, where it's heading, and which step is running or has failed. |
| `retry(id)` | Lets its failed steps be handed out again. |
| `set_cap(id, level)`, `remove_cap(id)` | Holds it and all that's inside it down, without forgetting their wishes. |
| `detach(id)` | Brings it and all that's inside it off the ladder, and then forgets them. |
| `move(id, parent)` | Gives it another parent, or none, lowering it first if there's no room for it there. |
| `declare_group(name, from:, waits:)` | Makes a stage and all above it exclusive for a group, and says whether it waits. You can call it again while the group has members. |
| `holder(parent, group)` | Says which child of a parent, or with none which root, is in the group's exclusive stages. |

A call that makes no sense fails with a `Refusal`, and changes nothing.

`==` works on a `Step` and on a `Status`. Copies of one step are equal, and two steps that a tree
handed out separately never are, even if one is a retry of the other. So
`tree.status(id).running == step` says whether the step that you hold is the one that's running.

## Siblings that take turns
Siblings that are attached with the same group share that group's *exclusive stages*, and only one
of them is in those at a time. Unless you declare a group, just the top stage is exclusive. After
`tree.declare_group("pages", from: :visible)`, only one page at a time is visible under each parent,
and among roots.

The sibling that's in any exclusive stage, counting one that's entering or leaving, is the *holder*.
Another enters only after the holder has left them all.

A sibling *competes* if its wish reaches an exclusive stage, unless its cap, a failed entry or a
detach keeps it below them all. The last of those to ask is the *winner*, even if it asked for less
than the top, and the others stop just below the exclusive stages. When the winner stops competing,
the one before it wins again.

The holder steps down as soon as another wins, and the winner climbs the other stages meanwhile.

### Keeping the old page until the new one is ready
If you declare a group with `waits: true`, the holder instead carries on as if nobody else had
asked, until the winner is *ready*. A winner is ready once it has finished entering the stage just
below the exclusive ones, if there is one, and hasn't begun to leave it. What's inside the winner
isn't waited for.

Meanwhile a holder that had begun to step down climbs back, no third sibling enters, and the
winner's target is the level that it will reach after the switch. The holder's own wish, cap, parent
or detach still lowers it at once.

## When a step fails
A failed step leaves its component where it was, and isn't handed out again until it's forgotten.
`retry`, or the start of its detach, forgets a component's failures at once. Otherwise only
`next_steps` does, so restating a wish retries nothing, and nor does a change that's undone before
you next ask for steps.

A failed *exit* holds up the component's parent and its exclusive siblings. `next_steps` forgets it
if the component's target, for whatever reason, is no longer below that stage. To abandon such a
component, retry it and report its exits as completed.

After a failed *entry*, the component can come down and climb again, but stays below that stage.
`next_steps` forgets it if the component's own desired level no longer reaches that stage, and never
because of a cap, a parent or a sibling. If an entry into a lower stage fails meanwhile, it replaces
the first. If an exit fails meanwhile, both are remembered, and `status` gives the exit while that
lasts.

A holder whose entry fails above the first exclusive stage still competes. So if pages is exclusive
from visible, and the new page fails to become active, it stays visible and the old one doesn't
return.

## Detaching
`detach` brings a component and all that's inside it off the ladder, and then forgets them. It and
`report` return the ids that are gone, so that you can free what you keep for them.

A detach forgets the failed steps of each component that it begins to detach, as `retry` would, but
an exit that fails after that holds it up until you retry. A component that was already being
detached keeps its failed steps, and so does one that's moving out.

## Moving to another parent
A move happens as soon as there's room under the new parent. Until then `status(id).is_moving` is
true, and the component heads no higher than both parents allow. If the old one is lowered or
detached meanwhile, the component and all that's inside it come down, and then climb again. So to
keep it running, let the move finish before you lower or detach the old parent. A component that's
still waiting to move outlives its old parent, but is detached along with its new one.

A member of a group competes under its new parent at once, and under the old one only while it's the
holder there. Otherwise its old siblings ignore it, and it stops below the exclusive stages until it
has moved.

If another sibling wins under the new parent, the component comes down, even if the holder there is
about to move out. In a group that's exclusive from the first stage, that takes it off the ladder.

## Declaring a group again
A declaration replaces any earlier one, and applies at once to the members that are attached, even
those that are moving or being detached. They keep their levels, wishes, caps, running and failed
steps, and places in the order of asking. Their targets follow from it, and a waiting move that now
has room happens. Declaring a group as it stands changes nothing, and one that was never declared
stands as exclusive from the top, without waiting.

A declaration is refused, as `group_in_use`, while two siblings of the group are in the stages that
it would make exclusive, counting one that's entering or leaving. So to go from several visible
pages to one:

1. Cap all but one page under each parent at created.
2. Perform the steps.
3. Declare the group from visible.
4. Remove the caps.

No page is destroyed, and no wish has to be restated. But that way round has its limits:
- It replaces your own caps, so set those again afterwards.
- A failed exit holds it up, under every parent, until that exit is retried and completed.
- Once the caps are gone, the last page to ask is the winner. That needn't be the one that you left
  uncapped.
- A refusal also visits the group's members, so declare once the exits are all reported, and not
  after each one.

## What a call visits
- A change or a report visits its component, that one's parents and a few of its rivals. It only
  goes further from one whose target or level changes, or that moves or is forgotten. `next_steps`
  visits just the components that other calls have visited since it was last called.
- A change in a parent's target or level visits no child whose wish and level are both below the
  stages concerned, and the same goes for components that are moving to it. So a window that goes
  between visible and active spends no time on rows that are off or only created. It does visit
  every tab that wishes to be active, even one that's outbid and takes no step.
- A detach visits all that's inside the component.
- A move also visits its new ancestors. Building a chain 10,000 deep by moves took 2 seconds, and
  that grows with the square of the depth, so give `attach` the parent where you can.
- A declaration visits each of the group's members, and for 100,000 of them took 1 to 3 times as
  long as attaching them. One that's refused visits them too.

In trees of 100,000 components, wide or deep, a step took 1 to 3 microseconds on average.

## What's proved, and what's tested
These are proved of `Tree`, for any calls and any ladder. proved.stet has the first four, and
lifecycle.stet has each call's claims. A component is *partly* in a stage while it's entering or
leaving it. Its parent is the one that `status` gives, which is the old one while it waits to move.
- A child is never in a stage, even partly, unless its parent has finished entering that stage and
  hasn't begun to leave it.
- No two siblings of a group are in its exclusive stages together, even partly.
- `holder` gives the parent's child that's in the group's exclusive stages, even partly, or none if
  there's no such child.
- A component's completed entries and exits for each stage strictly alternate, starting with an
  entry.
- Each step from `next_steps` names the component, direction and stage that were begun. It's one
  rung from where the component is, and is its only running step. No step is begun without being
  returned.
- No entry is handed out above a component's own wish or cap, or while it's being detached.
- `report` accepts a step just when it equals one that's running in this tree, and ends that one and
  no other. A completed step moves its component by one rung, a failed one leaves it where it was,
  and nothing else changes a level.
- A component is only forgotten once it's been detached and is off the ladder, and the call that
  forgets it returns its id. A detach also takes what's inside the component, counting what's
  waiting to move in, but not what's waiting to move out.
- While a failed entry is remembered, the component is handed no entry into that stage or any above
  it. While a failed exit is, it's handed no exit. `status` gives the exit, or else the entry.
- A failed step is remembered in place of any earlier one in the same direction. `retry` forgets
  both of a component's failures, and `detach` those of each component that it begins to detach.
  `next_steps` forgets each failed entry that its component's own wish no longer reaches, and each
  failed exit whose component's target is no longer below it. Nothing else forgets the failure of a
  component that remains.
- A group is exclusive from the stage that it was last declared from, or else from the top, and no
  other call changes that. The rules above for siblings and for `holder` go by that stage, even for
  members that were attached before the declaration.
- A declaration changes no component's level, wish, cap, running step or failed step. It's refused
  just when its stage isn't on the ladder, or two siblings of the group are in or above that stage,
  even partly.
- No move ever puts a component inside itself.
- A refused call changes nothing. Apart from the refusals above and a move that's refused as a
  `cycle`, a call is only refused for an unknown id or stage, an id that's already attached, a
  component that's being detached, or a ladder that's empty or repeats a stage.
- Every call ends, and none of the package's lookups or indexes can fail.

### Where the proofs stop
- The proofs say that the steps are safe, and would hold if none were handed out. That the right
  steps come, and that everything arrives in the end, is only tested.
- They're made for the types that this project uses, such as Text ids and Int stages.
- Two trees that share their ids and stages can each have the very same step running. Then either
  accepts the other's as its own, so report each step to the tree that it came from.
- A call could still panic if memory ran out, after 2^63 attachments, wishes or steps, or inside
  Stet's `sorted` library, which holds at most 2^48 entries.

### What's only tested
These things are tested, and aren't proved:
- Each component's target, which sibling wins, all that waiting does, and when a move happens.
- That those follow a new declaration, and that declaring a group as it stands changes nothing.
- That a step is handed out again once its failure is forgotten.
- What a call visits.
- That two steps which were handed out separately are never equal. This is what stops a repeated
  report of an old step from ending a later attempt at the same stage.
- That a move is only refused as a `cycle` if the new parent is the component itself, is inside it,
  or is still moving in or out of it. The proofs would allow any move to a parent to be refused.
- Which `Refusal` a call gets, the order of steps and of gone ids, and what `status` says of a
  waiting move.

Besides examples, the tests make random calls on up to seven components and six stages, with many
steps running at once, and groups that are undeclared or keep being declared. They compare each
answer with a plain model, check the rules on the steps that come out, and check that:
- a move only waits while something is in its way
- nobody goes without an exclusive stage for a sibling that won't use one
- in a group that waits, a holder that isn't moving never leaves for a sibling that isn't ready
- a detach ends with no retry of a step that failed before it began
- a failed exit holds nothing up once steps were asked for while its component was meant to stay
- a failed entry only comes again after a retry, or after steps were asked for while the wish was
  below it
- a run ends even if some steps fail every time.

### The proofs in your own program
`stet add` doesn't run the package's proofs, and so reports 1 call of `panic`, 7 guards and 3 loops.
The panic is the one in `sorted`, and three of the guards are those counters. The other four guards
and the loops are proved here. Even so, a program that says `must terminate` or `must not panic`
can't be released with this package, though `must only panic explicitly` is fine. Your first
`stet prove` or `stet release` repeats some of the package's proofs for your own types, which takes
a minute or two. slow/importer.sh checks that they pass there.
