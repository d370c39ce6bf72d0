// One washing machine, and what its reports do to it. Nothing here knows the time of day, so a unit
// that goes quiet stays just as its last report left it.
must not panic

part arrival_order

import server/store
import ./list_lemmas
import ./parts { Life, Part }
import ./rejection { Rejection }
import ./slots { PartNumber, Slot }
import ./values { Hours, Name }

const max_slots = 32

// A part that a unit left the factory with.
pub data Original { kind: Name, batch: Name }

// What happened at some reading of the meter.
pub type Event =
  | reading
  | failure(kind: Name, number: PartNumber)
  | replacement(kind: Name, number: PartNumber, batch: Name)

// `meter` is the highest reading that has been reported. `excluded_by` names the engineer who has
// set the unit aside, if any. That's a name from the tokens file, so it needn't be a Name.
//
// A unit `is_observed` once it has had a reading, even of zero. Until then it may never have been
// switched on. The default is for units that were saved without this field, which all count.
pub type Unit {
  pub readonly market: Name,
  pub readonly meter: Hours = 0,
  pub readonly slots: List<Slot>,
  pub excluded_by: Text? = none,
  pub readonly is_observed: Bool = true,
}
  // No part is credited with running past the unit's last report.
  claim every slot in @slots { slot.is_within(@meter) }
  // No unit is left out of the figures for want of a reading, once it has run or had a part
  // swapped.
  claim @is_observed or (@meter == 0 and every slot in @slots { slot.parts.size == 1 })
  claim 1 <= @slots.size <= max_slots
  // A kind has just one slot, so a report or a query that finds it has found all of its parts.
  // allow(slow-guard): there are at most 32 slots.
  claim every i, slot in @slots {
    every j in 0..i { @slots[j].kind != slot.kind }
  }

pub Unit is store.Row

pub fn Unit.new(market: Name, originals: [Original]) -> Unit {
  claim succeeds
    == (1 <= originals.size <= 32 and originals.all_distinct(original => original.kind))

  claim if succeeds { not result.is_excluded() and not result.is_observed }

  // It has just the parts that were listed, and none of them has run yet.
  claim if succeeds {
    result.market == market and result.meter == 0 and result.slots.size == originals.size
  }

  claim if succeeds {
    every original in originals {
      any slot in result.slots {
        slot.kind == original.kind and slot.parts == [Part { batch: original.batch, fitted_at: 0 }]
      }
    }
  }

  // So the order of the list makes no difference, and a repeat in another order isn't a conflict.
  claim if succeeds { result.slots.is_sorted_by(slot => slot.kind[..]) }

  kinds = Set.of(originals.map(original => original.kind))
  if kinds.size != originals.size or not (1 <= kinds.size <= max_slots) { fail Rejection.bad_parts }
  by_kind = originals.sorted_by(original => original.kind[..])
  Unit {
    market,
    slots: by_kind.map(original => Slot(original.kind, original.batch)),
    is_observed: false,
  }
}

pub fn Unit.is_excluded(self) -> Bool { @excluded_by is not none }

// Whether its parts are in the figures.
pub fn Unit.counts(self) -> Bool { @is_observed and not @is_excluded() }

// The same unit, but excluded by this engineer, or by none.
pub spec fn Unit.with_exclusion(self, by: Text?) -> Unit { Unit { ..self, excluded_by: by } }

// Whether both units went to the same market with the same parts.
pub fn Unit.has_same_origin(self, other: Unit) -> Bool {
  claim result
    == (@market == other.market and @slots.size == other.slots.size and every i, slot in @slots {
      slot.kind == other.slots[i].kind and slot.parts[0].batch == other.slots[i].parts[0].batch
    })

  @market == other.market and @originals() == other.originals()
}

fn Unit.originals(self) -> List<Original> {
  @slots.map(slot => Original { kind: slot.kind, batch: slot.parts[0].batch })
}

// Whether the unit's record says what this report says.
pub spec fn Unit.shows(self, at: Int, event: Event) -> Bool {
  @is_observed and at <= @meter and match event {
    :reading => true
    :failure(kind, number) => any slot in @slots {
      slot.kind == kind
        and slot.part(number) is some(part)
        and part.status is :failed(end)
        and end == at
    }
    :replacement(kind, number, batch) => any slot in @slots {
      slot.kind == kind
        and slot.part(number + 1) is some(part)
        and part.batch == batch
        and part.fitted_at == at
    }
  }
}

// Whether the unit is known to have had the part that this event names, if it names one.
pub spec fn Unit.knows_part_in(self, event: Event) -> Bool {
  match event {
    :reading => true
    :failure(kind, number) | :replacement(kind, number, _) => any slot in @slots {
      slot.kind == kind and number <= slot.parts.size
    }
  }
}

// Whether this is the same unit as `earlier`, with all that was known of that, and maybe more.
// Reports are all that can have come between the two, so it's excluded just as that was.
pub spec fn Unit.includes(self, earlier: Unit) -> Bool {
  @market == earlier.market
    and @excluded_by == earlier.excluded_by
    and (if earlier.is_observed { @is_observed })
    and @meter >= earlier.meter
    and @slots.size == earlier.slots.size
    and every i, slot in earlier.slots { @slots[i].includes(slot) }
}

pub fn Unit.record(edit self, at: Hours, event: Event) {
  // An accepted report is carried out, and nothing that was known is lost.
  claim if succeeds { @shows(at, event) }
  claim @includes(old self)

  // It only touches the slot of the kind that it names.
  claim @market == old @market
  claim @slots.size == old @slots.size
  claim every i, slot in @slots {
    is_named = event is :failure(kind, _) | :replacement(kind, _, _) and kind == slot.kind
    slot.kind == (old @slots)[i].kind and (is_named or slot == (old @slots)[i])
  }

  // A report is accepted just if it names a known part, and could be true of it.
  claim (fails Rejection.no_part) == not (old self).knows_part_in(event)
  claim if event is :failure(kind, number) {
    succeeds == any slot in old @slots {
      slot.kind == kind and slot.part(number) is some(part) and part.could_have_failed_at(at)
    }
  }

  claim if event is :replacement(kind, number, _) {
    succeeds
      == ((old self).shows(at, event) or any slot in old @slots {
        slot.kind == kind and number == slot.parts.size and number < 100 and slot.is_within(at)
      })
  }

  // The meter only moves to a reading that was reported, and a late report doesn't turn it back.
  claim if succeeds { @meter == max(old @meter, at) } else { self == old self }

  // Any report that's accepted is a reading, even at zero, and no other is.
  claim @is_observed == (succeeds or old @is_observed)

  // A plain reading is always accepted, and never fails or replaces a part.
  claim if event is :reading { succeeds and @slots == old @slots }

  claim every i, slot in @slots {
    every j, part in slot.parts {
      earlier = (old @slots)[i].parts.get(j)

      // A part only fails by a report that names it, and at the hour that the report gives.
      is_named = event == :failure(slot.kind, j + 1) and part.status == :failed(at)
      if part.status is :failed(_) { earlier?.status == part.status or is_named }
    }
  }

  // A new part's hours count from its own report, however late that comes, and no other's start
  // moves.
  claim every i, slot in @slots {
    every j, part in slot.parts {
      part.fitted_at == ((old @slots)[i].parts.get(j)?.fitted_at else at)
    }
  }

  match event {
    :reading => {}
    :failure(kind, number) => @slots[@find_slot(kind)].record_failure(number, at)
    :replacement(kind, number, batch) =>
      @slots[@find_slot(kind)].record_replacement(number, at, batch)
  }

  @meter = max(@meter, at)
  @is_observed = true
}

// The unit after a report, or none if it rejects that. Claims use this, since they can't edit.
pub fn Unit.after(self, at: Hours, event: Event) -> Unit? {
  var unit = copy self
  unit.record(at, event) catch _ { return none }
  unit
}

// A report gets the same answer and has the same effect, whether or not its unit is excluded.
pub proof fn reports_ignore_exclusion(unit: Unit, by: Text?, at: Hours, event: Event) {
  claim unit.with_exclusion(by).after(at, event) == unit.after(at, event)?.with_exclusion(by)
}

fn Unit.find_slot(self, kind: Name) -> Int {
  @slots.find_where(slot => slot.kind == kind) else fail Rejection.no_part
}

// Whether the part of this kind and number is from this batch, and none has come after it.
pub spec fn Unit.has_fitted(self, kind: Name, batch: Name, number: Int) -> Bool {
  any slot in @slots {
    slot.kind == kind and slot.part(number)?.batch == batch and slot.part(number + 1) is none
  }
}

// The number of the unit's latest part of this kind, if that's from this batch. It may have failed.
pub fn Unit.fitted_number(self, kind: Name, batch: Name) -> PartNumber? {
  claim every number: PartNumber { (result == number) == @has_fitted(kind, batch, number) }

  slot = try @slots.first_where(each => each.kind == kind)
  if slot.parts.last()?.batch == batch { slot.parts.size } else { none }
}

// Nobody is sent to swap a part that a REPLACE has already taken out.
pub proof fn replaced_part_is_not_fitted(
  unit: Unit,
  at: Hours,
  kind: Name,
  number: PartNumber,
  batch: Name,
  new_batch: Name,
) {
  require unit.shows(at, :replacement(kind, number, new_batch))

  claim not unit.has_fitted(kind, batch, number)
}

// A recall misses no machine: a part stays fitted through every report but its own REPLACE.
pub proof fn only_replacing_ends_a_fitting(
  unit: Unit,
  at: Hours,
  event: Event,
  kind: Name,
  number: PartNumber,
  batch: Name,
) {
  require unit.has_fitted(kind, batch, number)

  claim if unit.after(at, event) is some(later) and not later.has_fitted(kind, batch, number) {
    event is :replacement(named, replaced, _) and named == kind and replaced == number
  }
}

// A life for each part of this kind and batch, from whichever slot.
pub spec fn Unit.lives_of(self, kind: Name, batch: Name) -> [Life] {
  @slots.flat_map(slot => @lives_in(slot, kind, batch))
}

spec fn Unit.lives_in(self, slot: Slot, kind: Name, batch: Name) -> [Life] {
  if slot.kind != kind { return [] }
  slot.parts.filter(part => part.batch == batch).map(part => part.life_at(@meter))
}

// The lives of the parts of this kind and batch that the unit has had.
pub fn Unit.lives(self, kind: Name, batch: Name) -> List<Life> {
  claim result == @lives_of(kind, batch)

  slot = @slots.first_where(each => each.kind == kind) else return []
  spec at = @slots.find_where(each => each.kind == kind) else 0
  proof list_lemmas.skip_to(@slots, 0, at, each => @lives_in(each, kind, batch))
  proof list_lemmas.skip(@slots, at + 1, @slots.size, each => @lives_in(each, kind, batch))
  slot.parts.filter(part => part.batch == batch).map(part => part.life(@meter))
}

pub proof fn lives_come_from_parts(unit: Unit, kind: Name, batch: Name) {
  claim (unit.lives_of(kind, batch).size > 0)
    == any slot in unit.slots { slot.has_held(kind, batch) }
}
