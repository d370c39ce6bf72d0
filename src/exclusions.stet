// The units that engineers have set aside, because their reports are wrong.
part of state

// Takes the unit out of the figures. If it's already out, the first engineer's name stays.
pub fn State.exclude(edit self, serial: Name, by: Str) {
  claim match (old @units).row(serial) {
    none => fails Rejection.no_unit
    some(unit) => succeeds and @units.row(serial) == unit.with_exclusion(unit.excluded_by else by)
  }

  claim if (old @units).row(serial)?.is_excluded() != false { identical(self, old self) }
  claim @units.differs_only_at(old @units, serial)

  var unit = @unit(serial)
  if unit.is_excluded() { return }
  unit.excluded_by = by
  @units.put(serial, unit)
}

pub fn State.include(edit self, serial: Name) {
  claim match (old @units).row(serial) {
    none => fails Rejection.no_unit
    some(unit) => succeeds and @units.row(serial) == unit.with_exclusion(none)
  }

  claim if (old @units).row(serial)?.is_excluded() != true { identical(self, old self) }
  claim @units.differs_only_at(old @units, serial)

  var unit = @unit(serial)
  if not unit.is_excluded() { return }
  unit.excluded_by = none
  @units.put(serial, unit)
}

pub data Exclusion { serial: Name, market: Name, by: Text }

// In order of serial number.
pub fn State.exclusions(self) -> List<Exclusion> {
  // Each excluded unit is listed just once, with its market and its engineer, and no other is.
  claim result.all_distinct(exclusion => exclusion.serial)
  claim every exclusion in result {
    @row(exclusion.serial) is some(unit)
      and unit.market == exclusion.market
      and unit.excluded_by == exclusion.by
  }

  claim every serial: Name {
    if @row(serial) is some(unit) and unit.is_excluded() {
      any exclusion in result { exclusion.serial == serial }
    }
  }

  serials = @units.all_with_key(it => it.excluded, excluded_key).keys()
  serials.map(serial => @exclusion_of(serial) else panic("only an excluded unit has this key"))
}

fn State.exclusion_of(self, serial: Name) -> Exclusion? {
  (market, by) = try @units.read(serial, unit => (unit.market, unit.excluded_by))
  Exclusion { serial, market, by: try by }
}
