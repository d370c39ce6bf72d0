// The batches that engineers know to be good. An approval holds in every market.
part of state

pub data Approval { kind: Name, batch: Name, by: Text }

pub fn State.is_approved(self, kind: Name, batch: Name) -> Bool { @approvals.has((kind, batch)) }

// If the batch is already approved, the first engineer's name stays.
pub fn State.approve(edit self, kind: Name, batch: Name, by: Str) {
  if not @knows_batch(kind, batch) { fail Rejection.no_data }
  if not @is_approved(kind, batch) { @approvals.insert((kind, batch), by) }
}

pub fn State.unapprove(edit self, kind: Name, batch: Name) {
  if not @knows_batch(kind, batch) { fail Rejection.no_data }
  if @is_approved(kind, batch) { @approvals.remove((kind, batch)) }
}

// In order of kind, and then of batch.
pub fn State.approved(self) -> List<Approval> {
  @approvals.all().to_list().map((((kind, batch), by)) => Approval { kind, batch, by })
}

// Whether any unit, excluded or not, has had such a part.
fn State.knows_batch(self, kind: Name, batch: Name) -> Bool {
  @is_in_any_market(it => it.batch, kind, batch)
    or @is_in_any_market(it => it.excluded_batch, kind, batch)
}

// Jumps through the index from one market to the next, without visiting the units between.
fn State.is_in_any_market(
  self,
  index: pure fn(UnitIndexes) -> store.Index<BatchKey>,
  kind: Name,
  batch: Name,
) -> Bool {
  var last: Position? = none
  loop {
    var rest = @units.all_by(index).under(kind).after(last)
    (_, market, _) = (rest.next() else return false).walk_key()
    if @units.count_by(index, (kind, market, batch)) > 0 { return true }
    next: Position = (kind, market)
    last = next
  }
}
