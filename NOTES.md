# Notes

## Open questions
- **May a waiting mover outbid an old sibling under its new parent?** It does. Send an active tab
  and a background tab of one window to the same popup, and ask for the background one to be
  active: the active one steps down while both are still waiting. Rule 9, read to the letter,
  forbids that, but the owner also said that competing under the new parent doesn't change. So rule
  9 is taken to be about the old parent's top.

## Rules that must always hold
1. A child is never at a higher stage than its parent, even halfway through a step or a move.
2. A component moves one rung at a time, and has at most one step running.
3. A component's completed entries and exits for each stage strictly alternate, starting with an
   entry, and it's never forgotten while it's still in a stage.
4. At most one of a set of exclusive siblings is at the top, and the next starts to enter it only
   after the previous one has finished leaving.
5. Nothing gets stuck: if every step is completed, each component ends up as high as its wish, its
   cap, its parent and its siblings allow, and no higher.
6. A call that's refused, such as a second report of one step, changes nothing.
7. A step names the component, direction and stage that were begun, and a report ends that step and
   no other.
8. No call hangs or panics, and no component is ever inside itself.
9. A component that's waiting to move, and isn't in the top stage, never keeps an old sibling from
   the top or makes it step down.
10. A component that's being detached is never held up by a step of its own that failed before its
    detach began.

## Other rules
- The steps of one batch are in the order that their components were attached.
- The ids that are gone are listed with each child before its parent.
- A wish that's withdrawn before the next call of `next_steps` causes no step.
- A failed exit leaves the component in that stage. Counting it as gone would let a parent be torn
  down around a live child.
- Exclusivity covers only the top stage. A newcomer climbs the rest while the previous one is
  stepping down.
- A component that's waiting to move is held down by both parents. If the old one is lowered or
  detached meanwhile, the component and all that's inside it come down, and then climb again.
- Setting a desired level doesn't retry a failed step, so a caller that restates its wishes can't
  fall into a loop of failures.
- A component keeps its group, and its place in the order of asking, when it moves.
- An exclusive component that's in the top stage only moves once no sibling in its new group is
  there, or competes there and is ahead of it in the order of asking. One that no longer wants the
  top comes after all that do.
- A second move replaces one that's waiting, and a move to the current parent cancels it. The
  component then competes there again, with the place that it had in the order of asking.
- A move is refused as a cycle if the new parent is inside the component, or is still moving in or
  out of it.
- A moving component is detached along with its new parent, and outlives its old one.
- A component that's being detached takes no wish, cap, move, child or second detach, and its id
  can't be used again until it's gone. Its failed steps can still be retried.
