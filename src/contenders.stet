// For each set of exclusive siblings, those that need their seat, in the order that they'll get it.
import sorted { SortedMap }
import ./positions { Seat, Serial }

// Numbers the wishes, so a later wish has a higher rank, and no two components have the same.
pub type Rank = Int

// Whether a contender would like an exclusive stage, and its rank. One that wouldn't is on its way
// down, and only needs the seat to move into, so it comes after all that do.
pub type Bid = (Bool, Rank)

pub type Contenders { by_seat: Map<Seat, SortedMap<Bid, Serial>> }

pub fn Contenders.new() -> Contenders { Contenders { by_seat: Map() } }

pub fn Contenders.add(edit self, seat: Seat, bid: Bid, serial: Serial) {
  _ = @by_seat.get_or_insert(seat, SortedMap.new()).put(bid, serial)
}

pub fn Contenders.remove(edit self, seat: Seat, bid: Bid) {
  edit ranked = @by_seat.get(seat) else return
  _ = ranked.remove(bid)
  if ranked.is_empty() { @by_seat.swap_remove(seat) }
}

pub fn Contenders.clear(edit self, seat: Seat) { @by_seat.swap_remove(seat) }

// The contender with the highest bid.
pub fn Contenders.favorite(self, seat: Seat) -> Serial? {
  ranked = try @by_seat.get(seat)
  ranked.last()?.value
}
