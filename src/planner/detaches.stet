// Detaching a component and all that's inside it, and removing each once it's off the ladder.

part of planner

// Brings down a component and all that's inside it, and removes each of them once it's off. One
// that's moving shares the fate of its new parent, as it would if it had moved at once.
pub fn Planner.detach(edit self, root: Serial) {
  proved require @is_settled() and @plans.has(root)
  claim @is_settled() and not @is_staying(root)
  claim @only_detached(root, old self)
  claim terminates

  var pending: List<Serial> = [root]
  spec var staying = SpecSet.of(@plans.keys())
  while pending.pop() is some(serial) {
    invariant every waiting in pending {
      @plans.has(waiting) and @goes_with(root, waiting, old self)
    }

    invariant @plans.has(root) and (pending.has(root) or not @is_staying(root))
    invariant @only_detached(root, old self)
    invariant every other, plan in @plans { @shares_fate(other, plan) or pending.has(other) }
    invariant every other, plan in @plans { @is_at_rest(other, plan) or @queue.items().has(other) }
    invariant every other, plan in @plans { plan.is_detaching or staying.has(other) }
    decreases (staying.size(), pending.size)

    if @plans[serial].is_detaching { continue }
    spec staying = staying.without(serial)
    pending.append(@bound_for(serial))
    prove every other, plan in @plans {
      other == serial
        or pending.has(other)
        or (@shares_fate(other, plan) and @facts(other)?.destination != serial)
    }

    spec earlier = self
    @begin_detach(serial)

    // Hints that speed up the proof: only this component's detach has begun.
    prove every other: Serial {
      other == serial or @is_staying(other) == earlier.is_staying(other)
    }

    prove every other, plan in @plans {
      other == serial or pending.has(other) or @shares_fate(other, plan)
    }

    prove @shares_fate(serial, @plans[serial])
  }

  @reconsider(root)
}

// The components that will be a parent's children once every move has happened.
fn Planner.bound_for(self, parent: Serial) -> List<Serial> {
  proved require @plans.has(parent)
  claim every serial in result { @facts(serial)?.destination == parent }
  claim every serial, _ in @plans { @facts(serial)?.destination != parent or result.has(serial) }

  dependents = @plans[parent].dependents.all
  var bound = List<Serial>()
  for dependent, _ in dependents {
    invariant every serial in bound { @facts(serial)?.destination == parent }
    invariant every serial, _ in dependents {
      _rest.has(serial) or @facts(serial)?.destination != parent or bound.has(serial)
    }

    if @destination_of(dependent) == parent { bound.push(dependent) }
  }

  bound
}

// Begins a component's detach, which no earlier failure of its own may hold up.
fn Planner.begin_detach(edit self, serial: Serial) {
  proved require @plans.has(serial)
  spec detaching = Plan {
    ..(old @plans)[serial],
    move: none,
    is_detaching: true,
    failed: Failures {},
  }

  claim @only_replaced(serial, detaching, old self)
  claim @queue.items().has(serial) and @has_kept_the_queue(old self)

  @cancel_move(serial)
  @withdraw_bids(serial)
  @plans[serial].is_detaching = true
  @plans[serial].failed = Failures {}
  @queue.push_back(serial)
}

// Removes a component if it's being detached, is off the ladder and has no children left. Returns
// whether it did.
fn Planner.try_remove(edit self, serial: Serial) -> Bool {
  proved require @plans.has(serial)
    and @detaches_whole_subtrees()
    and @has_queued_the_outdated(serial)
  claim @detaches_whole_subtrees() and result == not @plans.has(serial)
  claim if result { @has_queued_the_outdated(none) } else { identical(self, old self) }
  claim if not result and @plans[serial].is_detaching {
    @is_on_ladder(serial) or not @plans[serial].dependents.all.is_empty()
  }

  claim @follows(old self)

  if not @plans[serial].is_detaching { return false }
  parent = @positions.all[serial].parent
  prove every _, plan in @plans { plan.move?.to != serial }
  if not @positions.remove(serial) { return false }

  @plans.swap_remove(serial)
  @maybe_ready.swap_remove(serial)
  @removed.push(serial)
  unlink(edit @plans, serial, parent)

  // Hints that speed up the proof: only this component and its link have gone.
  prove @only_unlinked(serial, parent, old self)
  prove every other: Serial { other == serial or @facts(other) == (old self).facts(other) }
  prove every other: Serial { @is_staying(other) == (old self).is_staying(other) }
  if parent is some(left) { @queue.push_back(left) }
  true
}

// Returns the components that have been removed since the last call, children before parents.
pub fn Planner.take_removed(edit self) -> List<Serial> { replace(edit @removed, []) }
