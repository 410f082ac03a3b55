// A component's children and those that are moving to it, kept so that a change at one stage can
// find those that it concerns without visiting the rest.
import sorted { SortedMap }
import ./positions { Height, Serial }

pub type Dependents {
  // A dependent's reach is the highest stage that matters to it.
  pub readonly reaches: Map<Serial, Height>,
  // Those whose reach isn't 0, as (reach, serial).
  by_reach: SortedMap<(Int, Serial), ()>,
}
  claim @by_reach.is_valid()
  claim every serial, reach in @reaches { reach == 0 or @by_reach.has((reach, serial)) }
  claim every entry in @by_reach.entries() {
    entry.key.0 > 0 and @reaches.get(entry.key.1) == entry.key.0
  }

pub fn Dependents.new() -> Dependents {
  claim result.reaches.is_empty()

  Dependents { reaches: Map(), by_reach: SortedMap.new() }
}

pub spec fn Dependents.has(self, serial: Serial) -> Bool { @reaches.has(serial) }

// Adds a dependent, or changes its reach.
pub fn Dependents.put(edit self, serial: Serial, reach: Height) {
  claim every other: Serial {
    @reaches.get(other) == if other == serial { reach } else { (old @reaches).get(other) }
  }

  before = @reaches.put(serial, reach) else 0
  if before == reach { return }
  if reach > 0 { _ = @by_reach.put((reach, serial), ()) }
  if before > 0 { _ = @by_reach.remove((before, serial)) }
}

pub fn Dependents.remove(edit self, serial: Serial) {
  claim every other: Serial {
    @reaches.get(other) == if other == serial { none } else { (old @reaches).get(other) }
  }

  reach = @reaches.swap_remove(serial) else return
  _ = @by_reach.remove((reach, serial))
}

// The dependents whose reach is above a height.
pub fn Dependents.reaching_above(self, height: Height) -> List<Serial> {
  claim every serial in result { @reaches.get(serial) is some(reach) and reach > height }
  claim every serial, reach in @reaches { reach <= height or result.has(serial) }

  @by_reach.iter().at_least((height + 1, Int.min_value())).map((key, _) => key.1)
}
