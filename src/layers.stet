// Gives each component a depth, which only proofs can read and which costs nothing at run time. If
// every link leads deeper, the links can't form a cycle, and a walk along them has to end.
import ./positions { Serial }

pub type Layers { splits: ProofOnly<Splits> = proof_only(:start) }

// Nothing is stored, so this lets what holds one be compared.
pub Layers is Equal {
  fn equals(self, _other: Layers) -> Bool { true }
}

pub fn Layers.new() -> Layers { Layers {} }

// Puts a set of components above all the others, and keeps the order within both parts.
pub fn Layers.raise(edit self, upper: ProofOnly<SpecSet<Serial>>) {
  claim every serial: Serial {
    @depth(serial)
      == (old self).depth(serial) + if upper.has(serial) { 0 } else { (old self).count() }
  }

  @splits = proof_only(:split(@splits, upper))
}

pub spec fn Layers.count(self) -> Int { @splits.count() }

pub spec fn Layers.depth(self, serial: Serial) -> Int {
  opaque

  claim 0 <= result < @count()

  @splits.depth(serial)
}

spec type Splits = start | split(Splits, SpecSet<Serial>)

spec fn Splits.count(self) -> Int {
  claim result > 0

  if self is :split(earlier, _) { 2 * earlier.count() } else { 1 }
}

spec fn Splits.depth(self, serial: Serial) -> Int {
  claim 0 <= result < @count()

  match self {
    :start => 0
    :split(earlier, upper) => earlier.depth(serial)
      + if upper.has(serial) { 0 } else { earlier.count() }
  }
}
