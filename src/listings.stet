// Lists the groups and their batches by jumping through the index from one to the next, without
// visiting the units between. A proof can't tell where a jump lands, so each is checked to have
// gone forward and to have skipped nothing.
part of state

// The first parts of the key that the last jump landed on.
type Position = store.Prefix<BatchKey>

// In order of name.
pub fn State.batches(self, group: Group) -> List<Name> {
  // Each batch that has parts is listed, and just once.
  claim result.all_distinct(batch => batch)
  claim every batch: Name { result.has(batch) or @lives_of(group, batch).is_empty() }

  prove every batch: Name {
    @lives_of(group, batch).is_empty() or @has_key((group.kind, group.market, batch))
  }

  var batches = List<Name>(), last: Position? = none
  loop {
    invariant every i in 0..batches.size {
      every j in 0..i { batches[j] < batches[i] }
    }

    invariant every batch: Name {
      key = (group.kind, group.market, batch)
      if @has_key(key) { batches.has(batch) or is_between(key, last, none) }
    }

    batch = @first_batch_between(group, last, none) else return batches
    next: Position = (group.kind, group.market, batch)
    went_back = batches.last() is some(previous) and batch <= previous
    skipped = @first_batch_between(group, last, next)
    if went_back or skipped is not none { panic("the index is out of order") }
    batches.push(batch)
    last = next
  }
}

fn State.first_batch_between(self, group: Group, last: Position?, end: Position?) -> Name? {
  claim every batch: Name {
    key = (group.kind, group.market, batch)
    if @has_key(key) and is_between(key, last, end) { result is not none }
  }

  var rest = @units.all_by(it => it.batch).under((group.kind, group.market)).after(last).before(end)
  (try rest.next()).walk_key().2
}

// In order of kind, and then of market.
pub fn State.groups(self) -> List<Group> {
  // Each group that has parts is listed, and just once.
  claim result.all_distinct(group => group)
  claim every group: Group {
    every batch: Name { result.has(group) or @lives_of(group, batch).is_empty() }
  }

  prove every group: Group {
    every batch: Name {
      @lives_of(group, batch).is_empty() or @has_key((group.kind, group.market, batch))
    }
  }

  var groups = List<Group>(), last: Position? = none
  loop {
    invariant every i in 0..groups.size {
      every j in 0..i { groups[j] < groups[i] }
    }

    invariant every key: BatchKey {
      if @has_key(key) {
        groups.has(Group { kind: key.0, market: key.1 }) or is_between(key, last, none)
      }
    }

    group = @first_group_between(last, none) else return groups
    next: Position = (group.kind, group.market)
    went_back = groups.last() is some(previous) and group <= previous
    skipped = @first_group_between(last, next)
    if went_back or skipped is not none { panic("the index is out of order") }
    groups.push(group)
    last = next
  }
}

fn State.first_group_between(self, last: Position?, end: Position?) -> Group? {
  claim every key: BatchKey {
    if @has_key(key) and is_between(key, last, end) { result is not none }
  }

  var rest = @units.all_by(it => it.batch).after(last).before(end)
  (kind, market, _) = (try rest.next()).walk_key()
  Group { kind, market }
}

// Whether this key sorts after `last` and before `end`. A bound that's none is no limit.
spec fn is_between(key: BatchKey, last: Position?, end: Position?) -> Bool {
  (if last is some(passed) { not passed.follows(key) and not passed.covers(key) })
    and (if end is some(limit) { limit.follows(key) })
}

// Whether some unit that counts has had a part with this key.
spec fn State.has_key(self, key: BatchKey) -> Bool {
  opaque
  any serial: Name { @row(serial) is some(unit) and counts_under(key, unit) }
}
