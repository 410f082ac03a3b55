// A rule about any sequence of calls. This file is only here for its proof, and can't be imported.
import ./src/positions { Direction, Height, Outcome, Positions, Serial, Top }

// Everything that can change a position.
pub type Call =
  | add(Serial, Serial?, Text?)
  | remove(Serial)
  | begin(Serial, Direction)
  | finish(Serial, Outcome)
  | reparent(Serial, Serial?)

// Makes the calls, and returns one component's completed steps into and out of one stage.
pub fn crossings(top: Top, calls: [Call], watched: Serial, stage: Height) -> List<Direction> {
  require stage > 0

  // Entries and exits strictly alternate, starting with an entry.
  claim alternates(result)

  var positions = Positions.new(top), log = List<Direction>()
  for call in calls {
    invariant (log.last() == :enter) == is_in_stage(positions, watched, stage)

    if call == :finish(watched, :completed)
        and positions.all.get(watched) is some(position)
        and position.running is some(direction)
        and position.highest() == stage {
      log.push(direction)
    }

    make(edit positions, call)
  }

  log
}

fn make(edit positions: Positions, call: Call) {
  match call {
    :add(serial, parent, group) => positions.add(serial, parent, group)
    :remove(serial) => _ = positions.remove(serial)
    :begin(serial, direction) => _ = positions.begin(serial, direction)
    :finish(serial, outcome) => positions.finish(serial, outcome)
    :reparent(serial, parent) => _ = positions.reparent(serial, parent)
  }
}

spec fn alternates(log: [Direction]) -> Bool {
  log.first() != :exit and every i in 1..log.size { log[i] != log[i - 1] }
}

spec fn is_in_stage(positions: Positions, serial: Serial, stage: Height) -> Bool {
  positions.all.get(serial) is some(position) and position.height >= stage
}

test "a failed attempt isn't a crossing" {
  calls: List<Call> = [
    :add(7, none, none),
    :begin(7, :enter),
    :finish(7, :failed),
    :begin(7, :enter),
    :finish(7, :completed),
    :begin(7, :exit),
    :finish(7, :completed),
  ]

  expect crossings(1, calls, 7, 1) == [:enter, :exit]
}
