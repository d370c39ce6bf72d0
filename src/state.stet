// The stored data, and the rule that every change to it has to follow.
import server/saved_state
import server/store
import ./parts { Life }
import ./rejection { Rejection }
import ./units { Event, Unit }
import ./values { Hours, Name }

// One kind of part in one market. Batches are only compared within a group.
pub data Group { kind: Name, market: Name }

// Finds units by a kind of part, their market and that part's batch.
data UnitIndexes { batch: store.Index<(Name, Name, Name)> }

UnitIndexes is store.Indexes<Name, Unit> {
  fn add_keys(edit self, _serial: Name, unit: Unit) {
    for slot in unit.slots {
      for part in slot.parts { @batch.add((slot.kind, unit.market, part.batch)) }
    }
  }
}

// Units are keyed by their serial numbers.
pub type State { units: store.Table<Name, Unit, store.InMemory, UnitIndexes> = store.Table() }

pub State is store.Tables

pub const database = saved_state.Database<State>.new()

pub State is saved_state.Stored {
  // This runs after every change, and nothing is saved if the rule is broken.
  fn rules(before: State, after: State, edit tx: saved_state.Tx) {
    is_kept = after.units.all_changes(before.units, (_, old_unit, new_unit) => {
      earlier = old_unit else return true
      new_unit is some(later) and keeps_history(earlier, later)
    })

    kept_history = tx.keeps_rule("what was reported about a unit is never lost", is_kept)
    proved require kept_history
  }
}

fn keeps_history(earlier: Unit, later: Unit) -> Bool {
  claim if later.includes(earlier) { result }

  if not later.has_same_origin(earlier) or later.meter < earlier.meter { return false }
  for slot_index, slot in earlier.slots {
    for index, part in slot.parts {
      kept = later.slots[slot_index].parts.get(index) else return false
      if kept.batch != part.batch or kept.fitted_at != part.fitted_at { return false }
      if part.status is :failed(_) and kept.status != part.status { return false }
    }
  }

  true
}

pub fn State.new() -> State { State {} }

pub fn State.unit(self, serial: Name) -> Unit { @units.get(serial) else fail Rejection.no_unit }

pub spec fn State.row(self, serial: Name) -> Unit? { @units.row(serial) }

// Whether every unit of `earlier` is still here, with all that was known of it.
pub spec fn State.includes(self, earlier: State) -> Bool {
  every serial: Name {
    if earlier.row(serial) is some(known) { @row(serial) is some(unit) and unit.includes(known) }
  }
}

// Registering a unit again keeps all that has been reported about it since.
pub fn State.register(edit self, serial: Name, unit: Unit) {
  // A new serial number is always accepted, and gets just this unit.
  claim if (old @units).row(serial) is none { succeeds and @units.row(serial) == unit }
  claim if (old @units).row(serial) is some(known) { succeeds == known.has_same_origin(unit) }

  claim if fails or (old @units).row(serial) is not none { identical(self, old self) }
  claim @units.differs_only_at(old @units, serial)

  known = @units.get(serial) else return @units.insert(serial, unit)
  if not known.has_same_origin(unit) { fail Rejection.conflict }
}

pub fn State.record(edit self, serial: Name, at: Hours, event: Event) {
  // The report is accepted just if its unit accepts it, and what's stored is what that comes to.
  claim match (old @units).row(serial) {
    none => fails Rejection.no_unit
    some(unit) => unit.after(at, event) == if succeeds { @units.row(serial) } else { none }
  }

  claim if succeeds { @units.row(serial) is some(unit) and unit.shows(at, event) }

  // A rejected report changes nothing, and no report touches another unit.
  claim if fails { identical(self, old self) }
  claim @units.differs_only_at(old @units, serial)

  var unit = @unit(serial)
  unit.record(at, event)
  @units.put(serial, unit)
}

pub fn State.lives(self, group: Group, batch: Name) -> List<Life> {
  var lives = List<Life>()
  for row in @units.all_with_key(it => it.batch, (group.kind, group.market, batch)) {
    lives.append(row.read(unit => unit.lives(group.kind, batch)))
  }

  if lives.is_empty() { fail Rejection.no_data }
  lives
}

// In order of name. This jumps from one batch to the next, without visiting the units between.
pub fn State.batches(self, group: Group) -> List<Name> {
  var batches = List<Name>(), last: (Name, Name, Name)? = none
  loop {
    var rest = @units.all_by(it => it.batch).under((group.kind, group.market)).after(last)
    key = rest.next()?.walk_key() else return batches
    batches.push(key.2)
    last = key
  }
}

// In order of kind, and then of market.
pub fn State.groups(self) -> List<Group> {
  var groups = List<Group>(), last: (Name, Name)? = none
  loop {
    var rest = @units.all_by(it => it.batch).after(last)
    (kind, market, _) = rest.next()?.walk_key() else return groups
    groups.push(Group { kind, market })
    last = (kind, market)
  }
}
