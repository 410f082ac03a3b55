// Moving a component to another parent, which waits until there's room for it there.

part of planner

// A move that's waiting for room under its new parent. With none, the component becomes a root.
pub data Move { to: Serial? }

// Replaces any move that's waiting, unless the new parent is within the component. Returns whether
// it did.
pub fn Planner.move(edit self, serial: Serial, parent: Serial?) -> Bool {
  proved require @is_settled() and @is_staying(serial)
  proved require if parent is some(above) { @is_staying(above) }
  claim @is_settled() and @changed_only(serial, old self)
  claim if result {
    (old self).facts(serial) is some(before)
      and @facts(serial) == Facts { ..before, destination: parent }
  } else {
    parent is not none and identical(self, old self)
  }

  lineage = @lineage(parent)
  if lineage.has(serial) { return false }

  // This is only for the proof that the new link makes no cycle, and does nothing at run time.
  @layers.raise(proof_only(SpecSet.of(lineage.keys())))
  prove if parent is some(above) { @layers.depth(above) < @layers.depth(serial) }

  @cancel_move(serial)
  @withdraw_bids(serial)
  if parent != @positions.all[serial].parent { @begin_move(serial, parent) }
  @place_bids(serial)

  // Hints that speed up the proof: no other component has changed, and no detach has begun.
  prove every other: Serial { @is_staying(other) == (old self).is_staying(other) }
  prove @changed_only(serial, old self)
  prove @detaches_whole_subtrees()
  @reconsider(serial)
  true
}

// A component and all that it's inside, counting both parents of any that's moving.
fn Planner.lineage(self, inner: Serial?) -> Set<Serial> {
  proved require if inner is some(serial) { @plans.has(serial) }
  claim if inner is some(serial) { result.has(serial) } else { result.is_empty() }
  claim every above, plan in @plans {
    every serial, _ in plan.dependents.all { result.has(above) or not result.has(serial) }
  }

  claim terminates

  var seen = Set<Serial>()
  var pending: List<Serial> = [inner else return seen]
  spec var unseen = SpecSet.of(@plans.keys())
  while pending.pop() is some(serial) {
    invariant every waiting in pending { @plans.has(waiting) }
    invariant inner is some(first) and (seen.has(first) or pending.has(first))
    invariant every above, plan in @plans {
      every below, _ in plan.dependents.all {
        seen.has(above) or pending.has(above) or not seen.has(below)
      }
    }

    invariant every other, _ in @plans { seen.has(other) or unseen.has(other) }
    decreases (unseen.size(), pending.size)

    if seen.has(serial) { continue }
    seen.add(serial)
    spec unseen = unseen.without(serial)
    if @positions.all[serial].parent is some(above) { pending.push(above) }
    if @plans[serial].move?.to is some(above) { pending.push(above) }
  }

  seen
}

fn Planner.begin_move(edit self, serial: Serial, parent: Serial?) {
  proved require @is_staying(serial) and @plans[serial].move is none
  proved require parent != @positions.all[serial].parent
  proved require if parent is some(above) {
    @plans.has(above) and @layers.depth(above) < @layers.depth(serial)
  }

  claim @only_replaced(serial, Plan { ..(old @plans)[serial], move: Move { to: parent } }, old self)

  @plans[serial].move = Move { to: parent }

  // The planner's claims need it to be a dependent before any method is called.
  if parent is some(above) { @plans[above].dependents.put(serial, 0) }
  @update_reach_under(serial, parent)
}

fn Planner.cancel_move(edit self, serial: Serial) {
  proved require @plans.has(serial)
  claim @only_replaced(serial, Plan { ..(old @plans)[serial], move: none }, old self)
  claim @has_kept_the_queue(old self)

  move = @plans[serial].move.take() else return
  unlink(edit @plans, serial, move.to)
  @withdraw_bid(serial, move.to)
}

// Carries out a component's move, if it has one and there's room under the new parent by now.
fn Planner.try_move(edit self, serial: Serial) {
  proved require @plans.has(serial)
    and @detaches_whole_subtrees()
    and @has_queued_the_outdated(serial)
  claim @detaches_whole_subtrees() and @plans.has(serial) and @has_queued_the_outdated(serial)
  claim identical(self, old self)
    or ((old @plans)[serial].move is not none and @plans[serial].move is none)
  claim @plans[serial].move is none or @is_on_ladder(serial)
  claim @follows(old self)

  move = @plans[serial].move else return
  position = @positions.all[serial]

  // Even a seat that's free is kept for its top bidder.
  if position.is_holder()
      and @seat_under(serial, move.to) is some(seat)
      and @bids.top_bidder(seat) != serial {
    return
  }

  if not @positions.reparent(serial, move.to) { return }

  @plans[serial].move = none
  unlink(edit @plans, serial, position.parent)

  // Hints that speed up the proof: one link has gone, and no component's facts have changed.
  prove @only_unlinked(serial, position.parent, old self)
  prove every other: Serial { @facts(other) == (old self).facts(other) }
  prove every other: Serial { @is_staying(other) == (old self).is_staying(other) }
  prove @detaches_whole_subtrees() and @follows(old self)
  @withdraw_bid(serial, position.parent)
  if position.parent is some(left) { @queue.push_back(left) }
}

// A moving component is bound by both parents, and needs the seat under both to head for an
// exclusive stage. If it ignored the old one, it could hold the seat there while it waits for a new
// parent that's waiting for the same seat.
fn Planner.parents_of(self, serial: Serial) -> List<Serial?> {
  proved require @plans.has(serial)

  parent = @positions.all[serial].parent
  if @plans[serial].move is some(move) { [parent, move.to] } else { [parent] }
}

fn Planner.destination_of(self, serial: Serial) -> Serial? {
  proved require @plans.has(serial)

  if @plans[serial].move is some(move) { move.to } else { @positions.all[serial].parent }
}
