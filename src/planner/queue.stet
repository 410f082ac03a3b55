// Passing a change on. Whatever changes a component queues the others that it could affect, and
// then calls reconsider, which works through them.

part of planner

// Brings a component's plan up to date, and then every plan that depends on it.
fn Planner.reconsider(edit self, changed: Serial) {
  proved require @detaches_whole_subtrees()
    and @has_queued_the_outdated(changed)
    and @plans.has(changed)
  claim @is_settled() and @follows(old self) and @knows(changed)
  claim if every serial, plan in old @plans {
    serial == changed or (old self).is_at_rest(serial, plan)
  } {
    @changed_only(changed, old self)
  }

  claim terminates

  @queue.push_back(changed)

  // This ends, since a component is removed or moved at most once, and in between each round of the
  // queue is deeper than the last.
  spec var present = SpecSet.of(@plans.keys()), unmoved = present, depth = 0, round = @queue.size
  while @queue.pop_front() is some(serial) {
    invariant @detaches_whole_subtrees() and @has_queued_the_outdated(none)
    invariant @follows(old self)
    invariant every other, plan in @plans {
      present.has(other) and (plan.move is none or unmoved.has(other))
    }

    invariant 0 <= round <= @queue.size and depth < @layers.count()
    invariant @is_queued_in_rounds(depth, round)
    decreases (present.size(), unmoved.size(), @layers.count() - depth, round)

    spec depth += if round == 0 { 1 } else { 0 }
    spec round = if round == 0 { @queue.size } else { round - 1 }

    // A component may be queued more than once, and have been removed on an earlier turn.
    if not @plans.has(serial) { continue }
    if @try_remove(serial) {
      spec present = present.without(serial)
      spec depth = 0
      spec round = @queue.size
      continue
    }

    spec was_moving = @plans[serial].move is not none
    @try_move(serial)
    spec has_moved = was_moving and @plans[serial].move is none
    spec unmoved = if has_moved { unmoved.without(serial) } else { unmoved }
    spec depth = if has_moved { 0 } else { depth }
    spec round = if has_moved { @queue.size } else { round }
    prove @layers.depth(serial) >= depth and @is_queued_in_rounds(depth, round)

    @maybe_ready.add(serial)
    target = @target_of(serial)
    if target != @plans[serial].target {
      lower = min(target, @plans[serial].target)
      @plans[serial].target = target

      // These steps keep the search short, which matters to importers (see slow/importer.sh).
      prove @detaches_whole_subtrees() and @follows(old self)
      prove every dependent, _ in @plans[serial].dependents.all { @layers.depth(dependent) > depth }

      @queue_dependents(serial, above: lower)
    }
  }

  prove every serial, plan in @plans { @is_at_rest(serial, plan) } by {
    nothing_lingers(self, serial)
  }
}

fn Planner.target_of(self, serial: Serial) -> Height {
  proved require @plans.has(serial)
  claim 0 <= result <= @plans[serial].own_limit()

  var target = @plans[serial].own_limit()
  for parent in @parents_of(serial) {
    if parent is some(above) { target = min(target, @plans[above].target) }
    if @seat_under(serial, parent) is some(seat) and not @may_use(serial, seat) {
      target = min(target, seat.group.first_exclusive - 1)
    }
  }

  target
}

// Queues the dependents that could be affected by a change in the stages above a height.
fn Planner.queue_dependents(edit self, serial: Serial, above: Height) {
  proved require @plans.has(serial)
  claim @has_same_components(old self)
  claim @queue.items() == (old @queue).items() + @plans[serial].dependents.reaching_above(above)

  for dependent in @plans[serial].dependents.reaching_above(above) { @queue.push_back(dependent) }
}

// Tells a component's parents its reach. A detach or the end of a move can leave that too high
// until its next revision, which is harmless.
fn Planner.update_reach(edit self, serial: Serial) {
  proved require @plans.has(serial)
  claim @only_replaced(serial, (old @plans)[serial], old self) and identical(@queue, old @queue)

  position = @positions.all[serial]
  link(edit @plans, serial, position, position.parent)
  if @plans[serial].move is some(move) { link(edit @plans, serial, position, move.to) }
}

// The highest stage at which a component has to hear of a parent's changes. It never heads above
// its own limit, but one that's moving also waits for room in every stage that it's still in.
fn Plan.reach(self, position: Position) -> Int {
  proved require if @failed.entry is some(step) { step.height > 0 }

  if @move is none { @own_limit() } else { max(@own_limit(), position.highest()) }
}

// Makes a component one of a parent's dependents, or brings its reach there up to date. This and
// unlink aren't methods, because they're called while the planner's claims on links don't hold.
fn link(edit plans: Map<Serial, Plan>, serial: Serial, position: Position, parent: Serial?) {
  proved require plans.has(serial) and if parent is some(above) { plans.has(above) }
  proved require if plans[serial].failed.entry is some(step) { step.height > 0 }
  proved require Height.of(position.highest()) is not none

  if parent is some(above) {
    reach = plans[serial].reach(position)
    plans[above].dependents.put(serial, reach)
  }
}

fn unlink(edit plans: Map<Serial, Plan>, serial: Serial, parent: Serial?) {
  proved require if parent is some(above) { plans.has(above) }

  if parent is some(above) { plans[above].dependents.remove(serial) }
}
