// A component's children and those that are moving to it, kept so that a change at one stage can
// find those that it concerns without visiting the rest.
import sorted { SortedMap }
import ./positions { Height, Serial }

pub type Dependents {
  // Every dependent, with its reach, which is the highest stage that matters to it.
  pub readonly all: Map<Serial, Height>,
  // Those whose reach isn't 0, as (reach, serial).
  by_reach: SortedMap<(Int, Serial), ()>,
}
  claim @by_reach.is_valid()
  claim every serial, reach in @all { reach == 0 or @by_reach.has((reach, serial)) }
  claim every entry in @by_reach.entries() {
    entry.key.0 > 0 and @all.get(entry.key.1) == entry.key.0
  }

pub fn Dependents.new() -> Dependents {
  claim result.all.is_empty()

  Dependents { all: Map(), by_reach: SortedMap.new() }
}

pub spec fn Dependents.has(self, serial: Serial) -> Bool { @all.has(serial) }

// Adds a dependent, or changes its reach.
pub fn Dependents.put(edit self, serial: Serial, reach: Height) {
  claim every other: Serial {
    @all.get(other) == if other == serial { reach } else { (old @all).get(other) }
  }

  before = @all.put(serial, reach) else 0
  if before == reach { return }
  if reach > 0 { _ = @by_reach.put((reach, serial), ()) }
  if before > 0 { _ = @by_reach.remove((before, serial)) }
}

pub fn Dependents.remove(edit self, serial: Serial) {
  claim every other: Serial {
    @all.get(other) == if other == serial { none } else { (old @all).get(other) }
  }

  reach = @all.swap_remove(serial) else return
  _ = @by_reach.remove((reach, serial))
}

// The dependents whose reach is above a height.
pub fn Dependents.reaching_above(self, height: Height) -> List<Serial> {
  claim every serial in result { @all.get(serial) is some(reach) and reach > height }
  claim every serial, reach in @all { reach <= height or result.has(serial) }

  @by_reach.iter().at_least((height + 1, Int.min_value())).map((key, _) => key.1)
}
