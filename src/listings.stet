// Lists what's in an index by jumping from one batch or market to the next, without visiting the
// units between. A proof can't tell where a jump lands, so each is checked to have gone forward and
// to have skipped nothing.
part of state

// In order of name.
pub fn State.batches(self, group: Group) -> List<Name> {
  // Each batch that has parts is listed, and just once.
  claim result.all_distinct(batch => batch)
  claim every batch: Name { result.has(batch) or @lives_of(group, batch).is_empty() }

  prove every batch: Name {
    @lives_of(group, batch).is_empty() or @has_key(:counted, (group.kind, group.market, batch))
  }

  @stops(BatchesOf { group })
}

// In order of kind, and then of market.
pub fn State.groups(self) -> List<Group> {
  // Each group that has parts is listed, and just once.
  claim result.all_distinct(group => group)
  claim every group: Group {
    every batch: Name { result.has(group) or @lives_of(group, batch).is_empty() }
  }

  prove every group: Group {
    every batch: Name {
      @lives_of(group, batch).is_empty() or @has_key(:counted, (group.kind, group.market, batch))
    }
  }

  @stops(AllGroups {})
}

// The first parts of a key.
type Position = store.Prefix<BatchKey>

// A walk goes through the keys of `index` that begin with `prefix`, if there is one.
data Scope { index: BatchIndex, prefix: Position? }

// Each key in a walk's scope belongs to a stop, and a stop's keys all begin with its position.
trait Walk {
  type Stop: Ordered + Copy + Owned
  scope(self) -> Scope
  stop_of(self, key: BatchKey) -> Self.Stop
  position_of(self, stop: Self.Stop) -> Position
}

data BatchesOf { group: Group }

BatchesOf is Walk {
  fn scope(self) -> Scope {
    Scope { index: :counted, prefix: (@group.kind, @group.market) }
  }

  fn stop_of(self, key: BatchKey) -> Name { key.2 }
  fn position_of(self, batch: Name) -> Position { (@group.kind, @group.market, batch) }
}

data MarketsOf { index: BatchIndex, kind: Name }

MarketsOf is Walk {
  fn scope(self) -> Scope { Scope { index: @index, prefix: @kind } }
  fn stop_of(self, key: BatchKey) -> Name { key.1 }
  fn position_of(self, market: Name) -> Position { (@kind, market) }
}

data AllGroups {}

AllGroups is Walk {
  fn scope(self) -> Scope { Scope { index: :counted, prefix: none } }
  fn stop_of(self, key: BatchKey) -> Group { Group { kind: key.0, market: key.1 } }
  fn position_of(self, group: Group) -> Position { (group.kind, group.market) }
}

fn State.stops<W: Walk>(self, walk: W) -> List<W.Stop> {
  claim result.all_distinct(stop => stop)
  claim every key: BatchKey {
    if @has_key_in(walk.scope(), key) { result.has(walk.stop_of(key)) }
  }

  var stops = List<W.Stop>()
  loop {
    invariant every i in 0..stops.size {
      every j in 0..i { stops[j] < stops[i] }
    }

    invariant every key: BatchKey {
      if @has_key_in(walk.scope(), key) {
        stops.has(walk.stop_of(key)) or is_ahead(walk, stops.last(), key)
      }
    }

    stop = @jump(walk, stops.last()) else return stops
    stops.push(stop)
  }
}

// The next stop after `last`, or the first if that's none.
fn State.jump<W: Walk>(self, walk: W, last: W.Stop?) -> W.Stop? {
  claim if last is some(previous) and result is some(next) { previous < next }
  claim every key: BatchKey {
    if @has_key_in(walk.scope(), key) and is_ahead(walk, last, key) {
      result is some(next) and (walk.stop_of(key) == next or is_ahead(walk, next, key))
    }
  }

  (scope, start) = (walk.scope(), last.map(stop => walk.position_of(stop)))
  next = walk.stop_of(try @first_key_between(scope, start, none))
  went_back = last is some(previous) and next <= previous
  skipped = @first_key_between(scope, start, walk.position_of(next))
  if went_back or skipped is not none { panic("the index is out of order") }
  next
}

fn State.first_key_between(self, scope: Scope, start: Position?, end: Position?) -> BatchKey? {
  claim every key: BatchKey {
    if @has_key_in(scope, key) and is_between(key, start, end) { result is not none }
  }

  var rest = match scope.index {
    :counted => @units.all_by(it => it.batch)
    :uncounted => @units.all_by(it => it.uncounted_batch)
  }

  if scope.prefix is some(prefix) { rest = rest.under(prefix) }
  rest = rest.after(start).before(end)
  (try rest.next()).walk_key()
}

spec fn State.has_key_in(self, scope: Scope, key: BatchKey) -> Bool {
  @has_key(scope.index, key) and (if scope.prefix is some(prefix) { prefix.covers(key) })
}

// Whether a walk that has reached `last` has yet to come to this key.
spec fn is_ahead<W: Walk>(walk: W, last: W.Stop?, key: BatchKey) -> Bool {
  is_between(key, last.map(stop => walk.position_of(stop)), none)
}

// Whether this key sorts after `start` and before `end`. A bound that's none is no limit.
spec fn is_between(key: BatchKey, start: Position?, end: Position?) -> Bool {
  (if start is some(passed) { not passed.follows(key) and not passed.covers(key) })
    and (if end is some(limit) { limit.follows(key) })
}
