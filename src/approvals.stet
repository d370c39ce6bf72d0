// The batches that engineers know to be good. An approval holds in every market.
part of state

pub data Approval { kind: Name, batch: Name, by: Text }

// The engineer whose APPROVE took effect, if the batch is approved.
pub spec fn State.approver(self, kind: Name, batch: Name) -> Text? { @approvals.row((kind, batch)) }

pub spec fn State.has_approvals_of(self, other: State) -> Bool {
  identical(@approvals, other.approvals)
}

// Whether any unit in any market has had such a part.
pub spec fn State.has_batch(self, kind: Name, batch: Name) -> Bool {
  any serial: Name {
    @row(serial) is some(unit) and @has_had(serial, (kind, unit.market, batch))
  }
}

pub fn State.is_approved(self, kind: Name, batch: Name) -> Bool {
  claim result == (@approver(kind, batch) is not none)

  @approvals.has((kind, batch))
}

// If the batch is already approved, the first engineer's name stays.
pub fn State.approve(edit self, kind: Name, batch: Name, by: Str) {
  claim succeeds == (old self).has_batch(kind, batch)
  claim if succeeds {
    @approver(kind, batch) == ((old self).approver(kind, batch) else by)
  }

  claim if fails or (old self).is_approved(kind, batch) { identical(self, old self) }
  claim @approvals.differs_only_at(old @approvals, (kind, batch)) and identical(@units, old @units)

  if not @finds_batch(kind, batch) { fail Rejection.no_data }
  if not @is_approved(kind, batch) { @approvals.insert((kind, batch), by) }
}

pub fn State.unapprove(edit self, kind: Name, batch: Name) {
  claim succeeds == (old self).has_batch(kind, batch)
  claim if succeeds { @approver(kind, batch) is none }
  claim if fails or not (old self).is_approved(kind, batch) { identical(self, old self) }
  claim @approvals.differs_only_at(old @approvals, (kind, batch)) and identical(@units, old @units)

  if not @finds_batch(kind, batch) { fail Rejection.no_data }
  if @is_approved(kind, batch) { @approvals.remove((kind, batch)) }
}

// In order of kind, and then of batch.
pub fn State.approved(self) -> List<Approval> {
  // Each approved batch is listed just once, with its engineer, and no other is.
  claim result.all_distinct(approval => (approval.kind, approval.batch))
  claim every approval in result { @approver(approval.kind, approval.batch) == approval.by }
  claim every kind: Name {
    every batch: Name {
      if @is_approved(kind, batch) {
        any approval in result { approval.kind == kind and approval.batch == batch }
      }
    }
  }

  @approvals.all().to_list().map((((kind, batch), by)) => Approval { kind, batch, by })
}

fn State.finds_batch(self, kind: Name, batch: Name) -> Bool {
  claim result == @has_batch(kind, batch)

  @is_in_any_market(:counted, kind, batch) or @is_in_any_market(:uncounted, kind, batch)
}

// This stops at the first market that has the batch, so it doesn't list them all.
fn State.is_in_any_market(self, index: BatchIndex, kind: Name, batch: Name) -> Bool {
  claim result == any market: Name { @has_key(index, (kind, market, batch)) }

  walk = MarketsOf { index, kind }
  var last: Name? = none
  loop {
    invariant every market: Name {
      if @has_key(index, (kind, market, batch)) { is_ahead(walk, last, (kind, market, batch)) }
    }

    market = @jump(walk, last) else return false
    if @finds_key(index, (kind, market, batch)) { return true }
    last = market
  }
}
