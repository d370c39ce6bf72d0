// The stored data, and the rule that every change to it has to follow.
part approvals, exclusions, fitted, indexes, listings

import server/saved_state
import server/store
import ./list_lemmas
import ./parts { Life }
import ./rejection { Rejection }
import ./slots { PartNumber, Slot }
import ./units { Event, Unit }
import ./values { Hours, Name }

// One kind of part in one market. Batches are only compared within a group.
pub data Group { kind: Name, market: Name }

pub Group is Ordered

// Units are keyed by their serial numbers, and approvals by a kind and a batch. Each approval holds
// its engineer's name.
pub type State {
  units: store.Table<Name, Unit, store.InMemory, UnitIndexes> = store.Table(),
  approvals: store.Table<(Name, Name), Text> = store.Table(),
}

pub State is store.Tables

pub const database = saved_state.Database<State>.new()

pub State is saved_state.Stored {
  // This runs after every change, and nothing is saved if the rule is broken.
  fn rules(before: State, after: State, edit tx: saved_state.Tx) {
    is_kept = after.units.all_changes(before.units, (_, old_unit, new_unit) => {
      earlier = old_unit else return true
      new_unit is some(later) and keeps_history(earlier, later)
    })

    kept_history = tx.keeps_rule("what was reported about a unit is never lost", is_kept)
    proved require kept_history
  }
}

fn keeps_history(earlier: Unit, later: Unit) -> Bool {
  claim if later.includes(earlier.with_exclusion(later.excluded_by)) { result }

  if not later.has_same_origin(earlier) or later.meter < earlier.meter { return false }
  if earlier.is_observed and not later.is_observed { return false }
  for slot_index, slot in earlier.slots {
    for index, part in slot.parts {
      kept = later.slots[slot_index].parts.get(index) else return false
      if kept.batch != part.batch or kept.fitted_at != part.fitted_at { return false }
      if part.status is :failed(_) and kept.status != part.status { return false }
    }
  }

  true
}

pub fn State.new() -> State { State {} }

pub fn State.unit(self, serial: Name) -> Unit { @units.get(serial) else fail Rejection.no_unit }

pub spec fn State.row(self, serial: Name) -> Unit? { @units.row(serial) }

// Whether every unit of `earlier` is still here, with all that was known of it.
pub spec fn State.includes(self, earlier: State) -> Bool {
  every serial: Name {
    if earlier.row(serial) is some(known) { @row(serial) is some(unit) and unit.includes(known) }
  }
}

// Registering a unit again keeps all that has been reported about it since.
pub fn State.register(edit self, serial: Name, unit: Unit) {
  // A new serial number is always accepted, and gets just this unit.
  claim if (old @units).row(serial) is none { succeeds and @units.row(serial) == unit }
  claim if (old @units).row(serial) is some(known) { succeeds == known.has_same_origin(unit) }

  claim if fails or (old @units).row(serial) is not none { identical(self, old self) }
  claim @units.differs_only_at(old @units, serial)

  known = @units.get(serial) else return @units.insert(serial, unit)
  if not known.has_same_origin(unit) { fail Rejection.conflict }
}

pub fn State.record(edit self, serial: Name, at: Hours, event: Event) {
  // The report is accepted just if its unit accepts it, and what's stored is what that comes to.
  claim match (old @units).row(serial) {
    none => fails Rejection.no_unit
    some(unit) => unit.after(at, event) == if succeeds { @units.row(serial) } else { none }
  }

  claim if succeeds { @units.row(serial) is some(unit) and unit.shows(at, event) }

  // A rejected report changes nothing, and no report touches another unit.
  claim if fails { identical(self, old self) }
  claim @units.differs_only_at(old @units, serial)

  var unit = @unit(serial)
  unit.record(at, event)
  @units.put(serial, unit)
}

// A life for each part of this kind, market and batch, found by looking at every unit that has had
// a reading and isn't excluded.
pub spec fn State.lives_of(self, group: Group, batch: Name) -> [Life] {
  @units.entries().flat_map(entry => group.lives_in(entry.1, batch))
}

spec fn Group.lives_in(self, unit: Unit, batch: Name) -> [Life] {
  if unit.market == @market and unit.is_observed and not unit.is_excluded() {
    unit.lives_of(@kind, batch)
  } else {
    []
  }
}

// Take away any of the units that are excluded or have had no reading, and the parts behind every
// query are the same.
pub proof fn uncounted_is_as_if_unreported(
  state: State,
  without: State,
  taken: Set<Name>,
  group: Group,
  batch: Name,
) {
  spec entries = state.units.entries()

  require without.units.entries() == entries.filter(entry => not taken.has(entry.0))
  require every (serial, unit) in entries {
    if taken.has(serial) { unit.excluded_by is not none or not unit.is_observed }
  }

  claim state.lives_of(group, batch) == without.lives_of(group, batch)

  filter_flat_map(entries, entry => not taken.has(entry.0), entry => group.lives_in(entry.1, batch))
}

pub fn State.lives(self, group: Group, batch: Name) -> List<Life> {
  // The index finds each of the batch's parts exactly once, and no other part.
  claim if succeeds { result == @lives_of(group, batch) }
  claim fails == @lives_of(group, batch).is_empty()

  rows = @units.all_with_key(it => it.batch, (group.kind, group.market, batch))
  spec entries = @units.entries()
  spec indexed = rows.rows_left()
  prove every (serial, unit) in entries {
    indexed.has(serial) == (group.lives_in(unit, batch).size > 0)
  } by {
    units.lives_come_from_parts(unit, group.kind, batch)
  }

  // The walk goes in order of serial number, and has passed the first `done` units of the table.
  spec var done = 0
  var lives = List<Life>()
  for row in rows {
    invariant 0 <= done <= entries.size
    invariant lives == entries[..done].flat_map(entry => group.lives_in(entry.1, batch))
    invariant every i, entry in entries {
      _rest.rows_left().has(entry.0) == (i >= done and indexed.has(entry.0))
    }

    spec next = list_lemmas.position_of(row.key(), entries)
    prove next >= done
    prove entries[next].1 == row.value()
    prove every i in done..next { not indexed.has(entries[i].0) }
    proof list_lemmas.skip_to(entries, done, next, entry => group.lives_in(entry.1, batch))
    prove entries[next].1.market == group.market
    spec done = next + 1
    lives.append(row.read(unit => unit.lives(group.kind, batch)))
  }

  proof list_lemmas.skip(entries, done, entries.size, entry => group.lives_in(entry.1, batch))
  if lives.is_empty() { fail Rejection.no_data }
  lives
}
