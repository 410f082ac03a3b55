# Notes

## Open questions
None.

## Rules that must always hold
1. A child is never at a higher stage than its parent, even halfway through a step or a move.
2. A component moves one rung at a time, and has at most one step running.
3. A component's completed entries and exits for each stage strictly alternate, starting with an
   entry, and it's never forgotten while it's still in a stage.
4. No two siblings of a group are ever in its exclusive stages together, even halfway through a step
   or a move. The next starts to enter them only after the holder has finished leaving them all.
5. Nothing gets stuck: if every step is completed, each component ends up as high as its wish, its
   cap, its parent and its siblings allow, and no higher.
6. A call that's refused, such as a second report of one step, changes nothing.
7. A step names the component, direction and stage that were begun, and a report ends that step and
   no other.
8. No call hangs or panics, and no component is ever inside itself.
9. A component that's waiting to move, and isn't in an exclusive stage, never keeps an old sibling
   from the exclusive stages under the old parent, or makes it step down there.
10. A component that's being detached is never held up by a step of its own that failed before its
    detach began.
11. In a group that waits, a holder that isn't moving is never handed an exit for the sake of a
    sibling that isn't ready.
12. A declaration never itself changes a component's level, wish, cap, running step or failed step.
13. A new declaration applies to the existing members, with no wish restated.
14. Once steps have been asked for while a component was meant to stay in a stage, no earlier failed
    exit from that stage holds anything up.
15. After a failed entry, a component isn't handed that entry again unless it's retried, or steps
    are asked for while its own wish is below the stage that it last failed to enter.

## Other rules
- The steps of one batch are in the order that their components were attached.
- The ids that are gone are listed with each child before its parent.
- A wish that's withdrawn before the next call of `next_steps` causes no step.
- A failed exit leaves the component in that stage. Counting it as gone would let a parent be torn
  down around a live child.
- Two siblings in the new exclusive stages refuse a declaration under all parents, not just theirs.
  One that's being detached counts, and so does one that's waiting to move, under its old parent,
  even if the declaration would have let it move.
- Declaring an undeclared group from the top, without waiting, is declaring it as it stands.
- A holder can be asked for under any attached parent, even one that's being detached.
- In a group that doesn't wait, the winner climbs the other stages while the holder is stepping
  down.
- In a group that waits, a holder that has finished leaving the exclusive stages doesn't return
  while the winner gets ready, so nobody is in them until then.
- A component that's waiting to move is held down by both parents. If the old one is lowered or
  detached meanwhile, the component and all that's inside it come down, and then climb again.
- A detach doesn't change a component's desired level, so an entry that fails after the detach began
  stays in its status. It holds nothing up.
- A component keeps its group, and its place in the order of asking, when it moves.
- A holder only moves once its group has no holder under the new parent, and no sibling that
  competes there is ahead of it in the order of asking. One that no longer wants an exclusive stage
  comes after all that do.
- Waiting protects a component only under the parent where it's the holder.
- Two siblings that are moving to the same parent compete there, so one can make the other step down
  while both are still waiting.
- A second move replaces one that's waiting, and a move to the current parent cancels it. The
  component then competes there again, with the place that it had in the order of asking.
- A move is refused as a cycle if the new parent is inside the component, or is still moving in or
  out of it.
- A component that's being detached takes no wish, cap, move, child or second detach, and its id
  can't be used again until it's gone. Its failed steps can still be retried.
