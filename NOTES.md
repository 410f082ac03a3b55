# Notes

## Rules that must always hold
1. A child is never at a higher stage than its parent, even halfway through a step or a move.
2. A component moves one rung at a time, and has at most one step running. That step names the
   component, direction and stage that were begun, and a report ends that step and no other.
3. A component's completed entries and exits for each stage strictly alternate, starting with an
   entry, and it's never forgotten while it's still in a stage.
4. No two siblings of a group are ever in its exclusive stages together, even halfway through a step
   or a move. The next starts to enter them only after the holder has finished leaving them all.
5. Nothing gets stuck: if every step is completed, each component ends up as high as its wish, its
   cap, its parent and its siblings allow, and no higher.
6. A call that's refused, such as a second report of one step, changes nothing.
7. No call hangs or panics, and no component is ever inside itself.
8. A component that's waiting to move, and isn't in an exclusive stage, never keeps an old sibling
   from the exclusive stages under the old parent, or makes it step down there.
9. In a group that waits, a holder that isn't moving is never handed an exit for the sake of a
   sibling that isn't ready.
10. A declaration applies to the existing members, with no wish restated, and never itself changes a
    component's level, wish, cap, running step or failed step.
11. An old failure holds nothing up. That goes for any step that failed before its component's
    detach began, and for a failed exit once steps have been asked for while its component was meant
    to stay in that stage.
12. After a failed entry, a component isn't handed that entry again unless it's retried, or steps
    are asked for while its own wish is below the stage that it last failed to enter.

## Other rules
- The steps of one batch are in the order that their components were attached, and the ids that are
  gone are listed with each child before its parent.
- A wish that's withdrawn before the next call of `next_steps` causes no step.
- Two siblings in the new exclusive stages refuse a declaration under all parents, not just theirs.
  One that's being detached counts, and so does one that's waiting to move, under its old parent,
  even if the declaration would have let it move.
- In a group that waits, a holder that has finished leaving the exclusive stages doesn't return
  while the winner gets ready, so nobody is in them until then.
- A component keeps its group, and its place in the order of asking, when it moves. A second move
  replaces one that's waiting, and a move to the current parent cancels it, so that the component
  competes there again.
- A holder only moves once its group has no holder under the new parent, and no sibling that
  competes there is ahead of it in the order of asking. One that no longer wants an exclusive stage
  comes after all that do. A sibling that's also moving there counts, and can make it step down
  while both are still waiting. A group that waits only protects it under its old parent.
- A move is refused as a cycle if the new parent is inside the component, or is still moving in or
  out of it.
- A component that's being detached takes no wish, cap, move, child or second detach, and its id
  can't be used again until it's gone. Its failed steps can still be retried, and `holder` can still
  be asked about its children. It keeps its desired level, so an entry that fails after the detach
  began stays in its status, but holds nothing up.
