// The stored data.
import server/saved_state
import server/store
import ./rejection { Rejection }
import ./units { Event, Unit }
import ./values { Hours, Name }

// Units are keyed by their serial numbers.
pub type State { units: store.Table<Name, Unit> = store.Table() }

pub State is store.Tables

pub const database = saved_state.Database<State>.new()

pub State is saved_state.Stored {
  fn rules(_before: State, _after: State, edit _tx: saved_state.Tx) {}
}

pub fn State.new() -> State { State {} }

pub fn State.unit(self, serial: Name) -> Unit { @units.get(serial) else fail Rejection.no_unit }

// Registering a unit again keeps all that has been reported about it since.
pub fn State.register(edit self, serial: Name, unit: Unit) {
  claim if fails or (old @units).row(serial) is not none { identical(self, old self) }
  claim @units.differs_only_at(old @units, serial)

  known = @units.get(serial) else return @units.insert(serial, unit)
  if not known.has_same_origin(unit) { fail Rejection.conflict }
}

pub fn State.record(edit self, serial: Name, at: Hours, event: Event) {
  // A rejected report changes nothing, and no report touches another unit.
  claim if fails { identical(self, old self) }
  claim @units.differs_only_at(old @units, serial)

  var unit = @unit(serial)
  unit.record(at, event)
  @units.put(serial, unit)
}
