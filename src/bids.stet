// The bids for each seat, in the order that the bidders will get it.
//
// Each sibling that competes has a bid, so whenever there's a winner, it's the top bidder. But a
// holder that no longer competes has one too, since it needs a seat to move into while it's on its
// way down. So if nobody competes, the top bidder may be such a holder, which isn't a winner.
import sorted { SortedMap }
import ./positions { Seat, Serial }

// Numbers the wishes, so a later wish has a higher rank, and no two components have the same.
pub type Rank = Int

// Whether the bidder competes, and its rank. One that doesn't comes after all that do.
pub type Bid = (Bool, Rank)

pub type Bids { by_seat: Map<Seat, SortedMap<Bid, Serial>> }

pub fn Bids.new() -> Bids { Bids { by_seat: Map() } }

pub fn Bids.add(edit self, seat: Seat, bid: Bid, serial: Serial) {
  _ = @by_seat.get_or_insert(seat, SortedMap.new()).put(bid, serial)
}

pub fn Bids.remove(edit self, seat: Seat, bid: Bid) {
  edit ranked = @by_seat.get(seat) else return
  _ = ranked.remove(bid)
  if ranked.is_empty() { @by_seat.swap_remove(seat) }
}

pub fn Bids.clear(edit self, seat: Seat) { @by_seat.swap_remove(seat) }

pub fn Bids.top_bidder(self, seat: Seat) -> Serial? {
  ranked = try @by_seat.get(seat)
  ranked.last()?.value
}
