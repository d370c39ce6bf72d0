// One physical part, and how long it was observed to run.
must not panic

import ./rejection { Rejection }
import ./values { Hours, max_hours, Name }

// These hours, and `fitted_at`, are readings of the unit's meter. A part that's `removed` was taken
// out without having failed.
pub type Status = running | failed(Hours) | removed(Hours)

pub data Part { batch: Name, fitted_at: Hours, status: Status = :running }
  where fitted_at <= status.observed_until(fitted_at)

// All that the statistics know of a part. If it hasn't failed, nothing is known after `hours`.
pub data Life { hours: Hours, has_failed: Bool }

// The life as it was known at this age. A failure at exactly that age counts.
pub fn Life.upto(self, age: Hours) -> Life {
  claim result.hours == min(@hours, age)
  claim result.has_failed == (@has_failed and @hours <= age)

  if @hours > age { Life { hours: age, has_failed: false } } else { self }
}

// Two parts that both came through this age look the same, whatever became of them.
pub proof fn later_life_is_ignored(life: Life, other: Life, age: Hours) {
  require life.hours > age, other.hours > age or (other.hours == age and not other.has_failed)

  claim life.upto(age) == other.upto(age)
}

pub proof fn highest_age_cuts_nothing(life: Life) { claim life.upto(max_hours) == life }

pub fn Status.observed_until(self, meter: Hours) -> Hours {
  match self {
    :running => meter
    :failed(at) | :removed(at) => at
  }
}

// `life` for claims, which need a value even for a meter that no unit could have.
pub spec fn Part.life_at(self, meter: Hours) -> Life {
  if @fitted_at <= meter { @life(meter) } else { Life { hours: 0, has_failed: false } }
}

// `meter` is the highest reading that the part's unit has reported.
pub fn Part.life(self, meter: Hours) -> Life {
  require @fitted_at <= meter

  // Only a reported failure is a failure.
  claim result.has_failed == (@status is :failed(_))

  // A part's hours begin when it's fitted, and stop at its end or at the unit's last report.
  claim if @status is :running { @fitted_at + result.hours == meter }
  claim if @status is :failed(at) | :removed(at) { @fitted_at + result.hours == at }

  Life { hours: @status.observed_until(meter) - @fitted_at, has_failed: @status is :failed(_) }
}

// A part can't fail before it's fitted, after it's taken out, or at two different times.
pub spec fn Part.could_have_failed_at(self, at: Int) -> Bool {
  @fitted_at <= at
    and (if @status is :removed(removed_at) { at <= removed_at })
    and (if @status is :failed(failed_at) { at == failed_at })
}

// Whether this is the same part as `earlier`, with nothing forgotten. A removal can only give way
// to a failure that came before it.
pub spec fn Part.includes(self, earlier: Part) -> Bool {
  @batch == earlier.batch
    and @fitted_at == earlier.fitted_at
    and (@status == earlier.status or match @status {
      :running => false
      :failed(at) => earlier.could_have_failed_at(at)
      :removed(_) => earlier.status is :running
    })
}

// The report of a failure may come after the report of the part's removal.
pub fn Part.record_failure(edit self, at: Hours) {
  claim if succeeds { self == Part { ..old self, status: :failed(at) } } else { self == old self }
  claim succeeds == (old self).could_have_failed_at(at)
  claim if fails { fails Rejection.conflict }

  is_possible = match @status {
    :running => true
    :removed(removed_at) => at <= removed_at
    :failed(failed_at) => at == failed_at
  }

  if at < @fitted_at or not is_possible { fail Rejection.conflict }
  @status = :failed(at)
}

pub fn Part.record_removal(edit self, at: Hours) {
  // Taking a part out neither makes a failure nor hides one.
  claim (@status is :failed(_)) == (old @status is :failed(_))

  if at < @status.observed_until(@fitted_at) { fail Rejection.conflict }
  if @status is :running { @status = :removed(at) }
}
