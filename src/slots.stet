// A unit's place for one kind of part, such as its pump, and each part that has been in it.
must not panic

import server/store
import ./parts { Part }
import ./rejection { Rejection }
import ./values { Hours, Name }

const max_parts = 100

// The original part is number 1, its replacement is number 2, and so on. Reports name a part by its
// number, since the meter can't tell a part from a replacement that was dead on arrival.
pub type PartNumber = Int where 1 <= it <= max_parts

pub type Slot { pub readonly kind: Name, pub readonly parts: List<Part> }
  claim 1 <= @parts.size <= max_parts
  // No hour of running is credited both to a part and to its replacement.
  claim every i in 1..@parts.size {
    @parts[i - 1].status is :failed(end) | :removed(end) and end <= @parts[i].fitted_at
  }
  // A part is only ever taken out for a replacement, at the hour when that's fitted.
  claim every i, part in @parts {
    if part.status is :removed(at) { i + 1 < @parts.size and @parts[i + 1].fitted_at == at }
  }

pub Slot is store.Row

pub fn Slot.new(kind: Name, batch: Name) -> Slot {
  Slot { kind, parts: [Part { batch, fitted_at: 0 }] }
}

// Whether all that happened here had happened by this reading of the meter.
pub fn Slot.is_within(self, meter: Hours) -> Bool {
  @parts.all(part => part.fitted_at <= meter and part.status.observed_until(meter) <= meter)
}

pub spec fn Slot.part(self, number: Int) -> Part? { @parts.get(number - 1) }

pub spec fn Slot.has_held(self, kind: Name, batch: Name) -> Bool {
  @kind == kind and any part in @parts { part.batch == batch }
}

pub spec fn Slot.includes(self, earlier: Slot) -> Bool {
  @kind == earlier.kind
    and @parts.size >= earlier.parts.size
    and every i, part in earlier.parts { @parts[i].includes(part) }
}

pub fn Slot.record_failure(edit self, number: PartNumber, at: Hours) {
  // A failure is charged to the part that was named, and to no other.
  claim @parts.size == old @parts.size
  claim if succeeds { @parts[number - 1].status == :failed(at) }
  claim every i, part in @parts { i == number - 1 or part == (old @parts)[i] }

  if number > @parts.size { fail Rejection.no_part }
  @parts[number - 1].record_failure(at)
}

// Takes out the part with this number, and fits one from `batch` in its place.
pub fn Slot.record_replacement(edit self, number: PartNumber, at: Hours, batch: Name) {
  spec is_new = succeeds and number == old @parts.size

  // A replacement starts its own life at zero hours, in its own batch.
  claim if is_new {
    @parts.size == number + 1
      and @parts[number].batch == batch
      and @parts[number].life(at) == parts.Life { hours: 0, has_failed: false }
  }

  // A part that's running can be replaced at any time since it was fitted.
  claim if number == old @parts.size
      and number < max_parts
      and (old @parts)[number - 1].status is :running {
    succeeds == ((old @parts)[number - 1].fitted_at <= at)
  }

  // A report that's repeated or rejected changes nothing.
  claim if not is_new { self == old self }

  if number > @parts.size { fail Rejection.no_part }
  if @parts.get(number) is some(known) {
    if known.batch != batch or known.fitted_at != at { fail Rejection.conflict }
    return
  }

  if number == max_parts { fail Rejection.too_many }
  @parts[number - 1].record_removal(at)
  @parts.push(Part { batch, fitted_at: at })
}
