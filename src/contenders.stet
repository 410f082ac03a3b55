// For each set of exclusive siblings, those that would like the top, in the order that they asked.
import sorted { SortedMap }
import ./positions { Seat, Serial }

// Numbers the wishes, so a later wish has a higher rank, and no two components have the same.
pub type Rank = Int

pub type Contenders { by_seat: Map<Seat, SortedMap<Rank, Serial>> }

pub fn Contenders.new() -> Contenders { Contenders { by_seat: Map() } }

pub fn Contenders.add(edit self, seat: Seat, rank: Rank, serial: Serial) {
  _ = @by_seat.get_or_insert(seat, SortedMap.new()).put(rank, serial)
}

pub fn Contenders.remove(edit self, seat: Seat, rank: Rank) {
  edit ranked = @by_seat.get(seat) else return
  _ = ranked.remove(rank)
  if ranked.is_empty() { @by_seat.swap_remove(seat) }
}

// The contender that asked last.
pub fn Contenders.favorite(self, seat: Seat) -> Serial? {
  ranked = try @by_seat.get(seat)
  ranked.last()?.value
}
