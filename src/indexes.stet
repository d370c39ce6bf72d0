// The indexes that find units by their parts, and the terms in which claims describe them.
part of state

// A kind of part, a unit's market and that part's batch.
type BatchKey = (Name, Name, Name)

// The excluded units all share one key, so a walk finds them in order of serial number.
const excluded_key = 0

// `uncounted_batch` has the units that are excluded, or have had no reading. No figure comes from
// it, but FITTED lists its units, and a batch that's only there can still be approved. It also
// keeps excluded units' reports about as slow as others, since indexing is most of the work.
data UnitIndexes {
  batch: store.Index<BatchKey>,
  uncounted_batch: store.Index<BatchKey>,
  excluded: store.Index<Int>,
}

UnitIndexes is store.Indexes<Name, Unit> {
  fn add_keys(edit self, _serial: Name, unit: Unit) {
    // A unit is found under each part that it has ever had, in one index, and under nothing else.
    claim every key: BatchKey {
      @batch.has(key) == ((old @batch).has(key) or is_indexed(unit, :counted, key))
    }

    claim every key: BatchKey {
      @uncounted_batch.has(key)
        == ((old @uncounted_batch).has(key) or is_indexed(unit, :uncounted, key))
    }

    claim every key: Int {
      @excluded.has(key)
        == ((old @excluded).has(key) or (key == excluded_key and unit.is_excluded()))
    }

    if unit.is_excluded() { @excluded.add(excluded_key) }
    if unit.counts() {
      add_batch_keys(edit @batch, unit)
    } else {
      add_batch_keys(edit @uncounted_batch, unit)
    }
  }
}

fn add_batch_keys(edit index: store.Index<BatchKey>, unit: Unit) {
  claim every key: BatchKey {
    index.has(key) == ((old index).has(key) or is_key_of(key, unit.market, unit.slots))
  }

  for done, slot in unit.slots {
    // The index has gained the keys of the slots so far, and then those of this one's parts so far.
    invariant every key: BatchKey {
      index.has(key) == ((old index).has(key) or is_key_of(key, unit.market, unit.slots[..done]))
    }

    spec earlier = index
    for added, part in slot.parts {
      invariant every key: BatchKey {
        is_added = any each in slot.parts[..added] { key == (slot.kind, unit.market, each.batch) }
        index.has(key) == (earlier.has(key) or is_added)
      }

      index.add((slot.kind, unit.market, part.batch))
    }
  }
}

spec fn is_key_of(key: BatchKey, market: Name, slots: [Slot]) -> Bool {
  key.1 == market and any slot in slots { slot.has_held(key.0, key.2) }
}

// Whether this unit, whether or not it counts, has ever had a part with this key.
spec fn State.has_had(self, serial: Name, key: BatchKey) -> Bool {
  @row(serial) is some(unit) and is_key_of(key, unit.market, unit.slots)
}

// This names `batch` or `uncounted_batch`.
type BatchIndex = counted | uncounted

spec fn is_indexed(unit: Unit, index: BatchIndex, key: BatchKey) -> Bool {
  is_key_of(key, unit.market, unit.slots) and match index {
    :counted => unit.counts()
    :uncounted => not unit.counts()
  }
}

// Whether this index has any unit under this key.
spec fn State.has_key(self, index: BatchIndex, key: BatchKey) -> Bool {
  opaque
  any serial: Name { @row(serial) is some(unit) and is_indexed(unit, index, key) }
}

fn State.finds_key(self, index: BatchIndex, key: BatchKey) -> Bool {
  claim result == @has_key(index, key)

  var rows = match index {
    :counted => @units.all_with_key(it => it.batch, key)
    :uncounted => @units.all_with_key(it => it.uncounted_batch, key)
  }

  rows.next() is not none
}
