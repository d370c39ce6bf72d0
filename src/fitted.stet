// Finds the machines that have a batch in them now, for a recall.
part of state

// A unit, and the number of the part that it has from the batch.
pub data Fitting { serial: Name, number: PartNumber }

// In order of serial number. Excluded units are listed like any other, since their machines need
// the recall too, and a gateway mustn't be able to tell which they are.
pub fn State.fitted(self, group: Group, batch: Name) -> List<Fitting> {
  serials = @serials_under((group.kind, group.market, batch))
  if serials.is_empty() { fail Rejection.no_data }
  serials.filter_map(serial => @fitting_of(serial, group.kind, batch))
}

// The units that have ever had a part with this key, excluded or not, in order.
fn State.serials_under(self, key: BatchKey) -> List<Name> {
  var serials = @units.all_with_key(it => it.batch, key).keys()
  serials.append(@units.all_with_key(it => it.excluded_batch, key).keys())
  serials.sort()
  serials
}

fn State.fitting_of(self, serial: Name, kind: Name, batch: Name) -> Fitting? {
  number = @units.read(serial, unit => unit.fitted_number(kind, batch))
    else panic("only a stored unit is indexed")
  Fitting { serial, number: try number }
}
