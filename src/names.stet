// Pairs the caller's ids with the serials that the other modules use.
import ./positions { Serial }

pub type Names<Id: Key + Copy + Owned> {
  pub readonly serials: Map<Id, Serial>,
  pub readonly ids: Map<Serial, Id>,
}
  claim every id, serial in @serials { @ids.get(serial) == id }
  claim every serial, id in @ids { @serials.get(id) == serial }

pub fn Names.new() -> Names<Id> { Names { serials: Map(), ids: Map() } }

pub fn Names.add(edit self, id: Id, serial: Serial) {
  proved require not @serials.has(id) and not @ids.has(serial)

  @serials[id] = serial
  @ids[serial] = id
}

pub fn Names.id_of(self, serial: Serial) -> Id {
  proved require @ids.has(serial)

  @ids[serial]
}

// Forgets some components, and returns their ids in the same order.
pub fn Names.forget(edit self, gone: [Serial]) -> List<Id> {
  proved require every serial in gone { @ids.has(serial) }
  proved require every j in 0..gone.size {
    every i in 0..j { gone[i] != gone[j] }
  }

  claim result.size == gone.size and every i, id in result { (old @ids).get(gone[i]) == id }
  claim every serial: Serial {
    @ids.get(serial) == if gone.has(serial) { none } else { (old @ids).get(serial) }
  }

  claim every id: Id {
    @serials.get(id) == if result.has(id) { none } else { (old @serials).get(id) }
  }

  var ids = List<Id>()
  for done, serial in gone {
    invariant ids.size == done and every i, id in ids { (old @ids).get(gone[i]) == id }
    invariant every other: Serial {
      @ids.get(other) == if gone[..done].has(other) { none } else { (old @ids).get(other) }
    }

    invariant every id: Id {
      @serials.get(id) == if ids.has(id) { none } else { (old @serials).get(id) }
    }

    id = @ids.swap_remove(serial) else never
    @serials.swap_remove(id)
    ids.push(id)
  }

  ids
}
