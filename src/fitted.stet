// Finds the machines that have a batch in them now, for a recall.
part of state

// A unit, and the number of the part that it has from the batch.
pub data Fitting { serial: Name, number: PartNumber }

// In order of serial number. Excluded units are listed like any other, since their machines need
// the recall too, and a gateway mustn't be able to tell which they are.
pub fn State.fitted(self, group: Group, batch: Name) -> List<Fitting> {
  // It's refused just if no unit in this market has ever had such a part.
  claim if any serial: Name { @has_had(serial, (group.kind, group.market, batch)) } {
    succeeds
  } else {
    fails Rejection.no_data
  }

  // Each unit that has one now is listed just once, with its number, and no other is.
  claim if succeeds {
    every i in 0..result.size {
      every j in 0..i { result[j].serial < result[i].serial }
    }
  }

  claim if succeeds {
    every fitting in result { @has_fitting(fitting, group, batch) }
  }

  claim every fitting: Fitting {
    if @has_fitting(fitting, group, batch) { succeeds and result.has(fitting) }
  }

  serials = @serials_under((group.kind, group.market, batch))
  if serials.is_empty() { fail Rejection.no_data }
  serials.filter_map(serial => @fitting_of(serial, group.kind, batch))
}

// The list, or its refusal, says nothing of which units are excluded.
pub proof fn fitted_ignores_exclusion(state: State, other: State, group: Group, batch: Name) {
  require every serial: Name {
    state.row(serial)?.with_exclusion(none) == other.row(serial)?.with_exclusion(none)
  }

  claim state.fitted_or_none(group, batch) == other.fitted_or_none(group, batch)

  (ours, theirs) = (state.fitted_or_none(group, batch), other.fitted_or_none(group, batch))
  if ours is some(left) and theirs is some(right) {
    same_members_sorted(left, right, (a, b) => a.serial < b.serial)
  }
}

// `fitted` with none for its refusal, so that two answers can be compared.
fn State.fitted_or_none(self, group: Group, batch: Name) -> List<Fitting>? {
  @fitted(group, batch) catch _ { none }
}

spec fn State.has_fitting(self, fitting: Fitting, group: Group, batch: Name) -> Bool {
  @row(fitting.serial) is some(unit)
    and unit.market == group.market
    and unit.has_fitted(group.kind, batch, fitting.number)
}

// The units that have ever had a part with this key, whether or not they count, in order.
fn State.serials_under(self, key: BatchKey) -> List<Name> {
  claim every serial: Name { result.has(serial) == @has_had(serial, key) }
  claim every i in 0..result.size {
    every j in 0..i { result[j] < result[i] }
  }

  var serials = @units.all_with_key(it => it.batch, key).keys()
  serials.append(@units.all_with_key(it => it.uncounted_batch, key).keys())
  serials.sort()
  serials
}

fn State.fitting_of(self, serial: Name, kind: Name, batch: Name) -> Fitting? {
  number = @units.read(serial, unit => unit.fitted_number(kind, batch))
    else panic("only a stored unit is indexed")
  Fitting { serial, number: try number }
}
