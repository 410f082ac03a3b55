// Which of a group's siblings may use its exclusive stages under a parent, which are their seat.
//
// A bid is found by what it says. So withdraw a component's bids before changing its wish, cap,
// failed entry, move or detach, and place them again afterwards.

part of planner

// Replaces the group of that name, unless that would leave two siblings in its exclusive stages.
// Returns whether it did.
pub fn Planner.declare(edit self, group: Group) -> Bool {
  proved require @is_settled() and group.first_exclusive <= @positions.top
  claim result == not (old @positions).has_two_in(group.name, group.first_exclusive)
  claim @is_settled() and @has_same_facts(old self)
  claim if not result or group == (old @positions).group_named(group.name) {
    identical(self, old self)
  }

  claim if result { @positions.group_named(group.name) == group }
  claim every other: Text {
    other == group.name or @positions.declared.get(other) == (old @positions).declared.get(other)
  }

  if group == @positions.group_named(group.name) { return true }
  if not @positions.can_declare(group) { return false }

  // Every bid has to be in before any member moves.
  members = @positions.members_of(group.name)
  for serial in members { @clear_bids(serial) }

  @positions.declare(group)
  for serial in members { @place_bids(serial) }

  // Bidding has only queued members, and most of them many times over.
  @queue.clear()
  for serial in members {
    invariant @is_settled() and @has_same_facts(old self)

    @reconsider(serial)
  }

  true
}

// Whether a component may head for a seat's stages. The top bidder may, and in a group that waits,
// so may the holder until the top bidder is firmly in the stage below them.
//
// Beginning to leave that stage queues nobody. While a seat has a holder, its top bidder only does
// so for their parent, which brings the holder down as well.
fn Planner.may_use(self, serial: Serial, seat: Seat) -> Bool {
  top_bidder = @bids.top_bidder(seat) else return false
  if top_bidder == serial { return true }
  seat.group.waits
    and @positions.holder(seat) == serial
    and @positions.all.get(top_bidder) is some(next)
    and next.lowest() < seat.group.first_exclusive - 1
}

// A component bids if it competes, or is still a holder. Under a parent that it's moving away from,
// it only bids while it's the holder, and so can't take the seat there.
fn Planner.place_bids(edit self, serial: Serial) {
  proved require @plans.has(serial)
  claim @has_same_components(old self)

  is_holder = @positions.all[serial].is_holder()
  if not is_holder and not @competes(serial) { return }
  parents = if is_holder { @parents_of(serial) } else { [@destination_of(serial)] }
  for parent in parents {
    seat = @seat_under(serial, parent) else return
    @queue_for_seat(seat)
    @bids.add(seat, @bid_of(serial), serial)
  }
}

fn Planner.withdraw_bids(edit self, serial: Serial) {
  proved require @plans.has(serial)
  claim @has_same_components(old self)

  for parent in @parents_of(serial) { @withdraw_bid(serial, parent) }
}

fn Planner.withdraw_bid(edit self, serial: Serial, parent: Serial?) {
  proved require @plans.has(serial)
  claim @has_same_components(old self)

  seat = @seat_under(serial, parent) else return
  @bids.remove(seat, @bid_of(serial))
  @queue_for_seat(seat)
}

// Withdraws a component's bids and all its rivals', which is quicker than one by one.
fn Planner.clear_bids(edit self, serial: Serial) {
  proved require @plans.has(serial)
  claim @has_same_components(old self)

  for parent in @parents_of(serial) { @bids.clear(@seat_under(serial, parent) else return) }
}

// Queues the siblings that a change of bids could affect. Only a seat's top bidder can be waiting
// for it, and only its holder for the top bidder.
fn Planner.queue_for_seat(edit self, seat: Seat) {
  claim @has_same_components(old self)

  if @bids.top_bidder(seat) is some(top_bidder) { @queue.push_back(top_bidder) }
  if seat.group.waits and @positions.holder(seat) is some(holder) { @queue.push_back(holder) }
}

fn Planner.bid_of(self, serial: Serial) -> Bid {
  proved require @plans.has(serial)

  (@competes(serial), @plans[serial].rank)
}

// Whether a component would be in an exclusive stage if no other were in its way.
fn Planner.competes(self, serial: Serial) -> Bool {
  proved require @plans.has(serial)

  @positions.all[serial].group is some(group)
    and @plans[serial].own_limit() >= group.first_exclusive
}

fn Planner.seat_under(self, serial: Serial, parent: Serial?) -> Seat? {
  proved require @plans.has(serial)

  Seat { parent, group: try @positions.all[serial].group }
}
