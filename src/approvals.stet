// The batches that engineers know to be good. An approval holds in every market.
part of state

pub data Approval { kind: Name, batch: Name, by: Text }

// The engineer whose APPROVE took effect, if the batch is approved.
pub spec fn State.approver(self, kind: Name, batch: Name) -> Text? { @approvals.row((kind, batch)) }

pub spec fn State.has_approvals_of(self, other: State) -> Bool {
  identical(@approvals, other.approvals)
}

// Whether any unit, whether or not it counts, has had such a part.
pub spec fn State.has_had(self, kind: Name, batch: Name) -> Bool {
  any serial: Name {
    @row(serial) is some(unit) and is_key_of((kind, unit.market, batch), unit.market, unit.slots)
  }
}

pub fn State.is_approved(self, kind: Name, batch: Name) -> Bool {
  claim result == (@approver(kind, batch) is not none)

  @approvals.has((kind, batch))
}

// If the batch is already approved, the first engineer's name stays.
pub fn State.approve(edit self, kind: Name, batch: Name, by: Str) {
  claim succeeds == (old self).has_had(kind, batch)
  claim if succeeds {
    @approver(kind, batch) == ((old self).approver(kind, batch) else by)
  }

  claim if fails or (old self).is_approved(kind, batch) { identical(self, old self) }
  claim @approvals.differs_only_at(old @approvals, (kind, batch)) and identical(@units, old @units)

  if not @knows_batch(kind, batch) { fail Rejection.no_data }
  if not @is_approved(kind, batch) { @approvals.insert((kind, batch), by) }
}

pub fn State.unapprove(edit self, kind: Name, batch: Name) {
  claim succeeds == (old self).has_had(kind, batch)
  claim if succeeds { @approver(kind, batch) is none }
  claim if fails or not (old self).is_approved(kind, batch) { identical(self, old self) }
  claim @approvals.differs_only_at(old @approvals, (kind, batch)) and identical(@units, old @units)

  if not @knows_batch(kind, batch) { fail Rejection.no_data }
  if @is_approved(kind, batch) { @approvals.remove((kind, batch)) }
}

// In order of kind, and then of batch.
pub fn State.approved(self) -> List<Approval> {
  // Each approved batch is listed just once, with its engineer, and no other is.
  claim result.all_distinct(approval => (approval.kind, approval.batch))
  claim every approval in result { @approver(approval.kind, approval.batch) == approval.by }
  claim every kind: Name {
    every batch: Name {
      if @is_approved(kind, batch) {
        any approval in result { approval.kind == kind and approval.batch == batch }
      }
    }
  }

  @approvals.all().to_list().map((((kind, batch), by)) => Approval { kind, batch, by })
}

fn State.knows_batch(self, kind: Name, batch: Name) -> Bool {
  claim result == @has_had(kind, batch)

  @is_in_any_market(kind, batch, uncounted: false)
    or @is_in_any_market(kind, batch, uncounted: true)
}

// Jumps through an index from one market to the next, and checks each jump as `batches` does.
fn State.is_in_any_market(self, kind: Name, batch: Name, uncounted: Bool) -> Bool {
  claim result == any market: Name { @is_indexed((kind, market, batch), uncounted) }

  var last: Position? = none
  loop {
    invariant every market: Name {
      if @is_indexed((kind, market, batch), uncounted) {
        is_between((kind, market, batch), last, none)
      }
    }

    market = @first_market_between(kind, last, none, uncounted) else return false
    if @finds_key((kind, market, batch), uncounted) { return true }
    next: Position = (kind, market)
    skipped = @first_market_between(kind, last, next, uncounted)
    if skipped is not none { panic("the index is out of order") }
    last = next
  }
}

fn State.first_market_between(
  self,
  kind: Name,
  last: Position?,
  end: Position?,
  uncounted: Bool,
) -> Name? {
  claim every key: BatchKey {
    if key.0 == kind and @is_indexed(key, uncounted) and is_between(key, last, end) {
      result is not none
    }
  }

  if uncounted {
    var rest = @units.all_by(it => it.uncounted_batch).under(kind).after(last).before(end)
    return (try rest.next()).walk_key().1
  }

  var rest = @units.all_by(it => it.batch).under(kind).after(last).before(end)
  (try rest.next()).walk_key().1
}

fn State.finds_key(self, key: BatchKey, uncounted: Bool) -> Bool {
  claim result == @is_indexed(key, uncounted)

  var rows = if uncounted {
    @units.all_with_key(it => it.uncounted_batch, key)
  } else {
    @units.all_with_key(it => it.batch, key)
  }

  rows.next() is not none
}

// Whether some unit that doesn't count, or else some unit that does, has had a part with this key.
spec fn State.is_indexed(self, key: BatchKey, uncounted: Bool) -> Bool {
  opaque
  any serial: Name {
    @row(serial) is some(unit)
      and unit.counts() != uncounted
      and is_key_of(key, unit.market, unit.slots)
  }
}
