// Passing a change on. Whatever changes a component queues the others that it could affect, and
// then calls reconsider, which works through them.

part of planner

// Brings a component's plan up to date, and then every plan that depends on it.
fn Planner.reconsider(edit self, changed: Serial) {
  proved require @detaches_whole_subtrees()
    and @has_queued_the_outdated(changed)
    and @plans.has(changed)
  claim @is_settled() and @follows(old self) and @knows(changed)
  claim if every serial, plan in old @plans {
    serial == changed or (old self).is_at_rest(serial, plan)
  } {
    @changed_only(changed, old self)
  }

  claim terminates

  @queue.push_back(changed)
  spec var work = @work_ahead()
  while @queue.pop_front() is some(serial) {
    invariant @detaches_whole_subtrees() and @has_queued_the_outdated(none) and @follows(old self)
    invariant @has_no_more_than(work)
    decreases (work.in_transit.size(), @layers.count() - work.depth, work.round)

    spec earlier = self
    @visit(serial)
    spec work = work.after_visit(serial, earlier, self)
  }

  prove every serial, plan in @plans { @is_at_rest(serial, plan) } by {
    nothing_lingers(self, serial)
  }
}

// Removes a component that's ready to go. Otherwise it carries out any move that has room by now,
// and updates the target. This and update_target are inline, so that the loop above can share
// their lookups of one plan.
inline fn Planner.visit(edit self, serial: Serial) {
  proved require @detaches_whole_subtrees() and @has_queued_the_outdated(serial)
  claim @detaches_whole_subtrees() and @has_queued_the_outdated(none) and @follows(old self)
  claim @has_ended_transit(serial, old self) or @only_queued_below(serial, old self)

  // A component may be queued more than once, and have been removed on an earlier turn.
  if not @plans.has(serial) { return }
  if @try_remove(serial) { return }
  @try_move(serial)
  @update_target(serial)
}

inline fn Planner.update_target(edit self, serial: Serial) {
  proved require @plans.has(serial) and @detaches_whole_subtrees()
  proved require @has_queued_the_outdated(serial)
  claim @detaches_whole_subtrees() and @follows(old self) and @only_queued_below(serial, old self)
  claim @has_queued_the_outdated(serial) and @plans[serial].respects_limits()
  claim @plans[serial].move == (old @plans)[serial].move
    and identical(@plans[serial].dependents, (old @plans)[serial].dependents)

  @maybe_ready.add(serial)
  target = @target_of(serial)
  previous = replace(edit @plans[serial].target, target)
  if target != previous { @queue_dependents(serial, above: min(target, previous)) }
}

fn Planner.target_of(self, serial: Serial) -> Height {
  proved require @plans.has(serial)
  claim 0 <= result <= @plans[serial].own_limit()

  var target = @plans[serial].own_limit()
  for parent in @parents_of(serial) {
    if parent is some(above) { target = min(target, @plans[above].target) }
    if @seat_under(serial, parent) is some(seat) and not @may_use(serial, seat) {
      target = min(target, seat.group.first_exclusive - 1)
    }
  }

  target
}

// Queues the dependents that could be affected by a change in the stages above a height.
fn Planner.queue_dependents(edit self, serial: Serial, above: Height) {
  proved require @plans.has(serial)
  claim @has_same_components(old self)
  claim @queue.items() == (old @queue).items() + @plans[serial].dependents.reaching_above(above)

  for dependent in @plans[serial].dependents.reaching_above(above) { @queue.push_back(dependent) }
}

// Tells a component's parents its reach. A detach or the end of a move can leave that too high
// until it's next announced, which is harmless.
fn Planner.update_reach(edit self, serial: Serial) {
  proved require @plans.has(serial)
  claim @only_replaced(serial, (old @plans)[serial], old self) and identical(@queue, old @queue)

  @update_reach_under(serial, @positions.all[serial].parent)
  if @plans[serial].move is some(move) { @update_reach_under(serial, move.to) }
}

fn Planner.update_reach_under(edit self, serial: Serial, parent: Serial?) {
  proved require @plans.has(serial)
  proved require if parent is some(above) { depends_on(@positions, @plans, serial, above) }
  claim @only_replaced(serial, (old @plans)[serial], old self) and identical(@queue, old @queue)

  above = parent else return
  reach = @reach_of(serial)
  @plans[above].dependents.put(serial, reach)
}

// The highest stage at which a component has to hear of a parent's changes. It never heads above
// its own limit, but one that's moving also waits for room in every stage that it's still in.
fn Planner.reach_of(self, serial: Serial) -> Height {
  proved require @plans.has(serial)

  plan = @plans[serial]
  if plan.move is none { return plan.own_limit() }
  max(plan.own_limit(), @positions.all[serial].highest())
}

// This isn't a method, because it's called while the planner's claims on dependents don't hold.
fn unlink(edit plans: Map<Serial, Plan>, serial: Serial, parent: Serial?) {
  proved require if parent is some(above) { plans.has(above) }

  if parent is some(above) { plans[above].dependents.remove(serial) }
}
