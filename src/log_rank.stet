// The log-rank test. If batches were alike, then at each age a batch's share of the failures would
// tend to be its share of the parts at risk. This measures how far each batch is from that.
import ./binomial
import ./cohorts { Cohort, Loss }
import ./parts { Life }
import ./values { Hours }

// Of the `total` failures that happened while both this batch and another had parts at risk,
// `observed` were in this batch, and its fair share was `expected`.
pub data Tally { observed: Int = 0, expected: F64 = 0.0, total: Int = 0 }

// The failures to expect of one part that's at risk up to and including this age.
data Hazard { age: Hours, cumulative: F64 }

spec fn reaches(lives: [Life], age: Int) -> Bool { lives.any(life => life.hours >= age) }

// Whether `own`, which is one of the batches, and at least one other have parts at risk at this
// age.
spec fn is_shared(age: Int, own: [Life], batches: [List<Life>]) -> Bool {
  reaches(own, age) and batches.count(lives => reaches(lives, age)) >= 2
}

// Whether a tally counts the failures at just the ages that `own` shares with another batch.
pub spec fn Tally.has_counts_of(self, own: [Life], batches: [List<Life>]) -> Bool {
  @observed == own.count(life => life.has_failed and is_shared(life.hours, own, batches))
    and @total == batches
      .flat_map(lives => lives)
      .count(life => life.has_failed and is_shared(life.hours, own, batches))
}

// The same, for a batch that's held against just one other.
pub spec fn Tally.has_counts_against(self, own: [Life], other: [Life]) -> Bool {
  @observed == own.count(life => life.has_failed and reaches(other, life.hours))
    and @total == @observed + other.count(life => life.has_failed and reaches(own, life.hours))
}

// Holding a batch against several others is holding it against all of them taken as one.
pub proof fn others_are_one_batch(tally: Tally, batches: [List<Life>], at: Int) {
  require 0 <= at < batches.size, tally.has_counts_of(batches[at], batches)

  spec own = batches[at]
  spec others = batches[..at] + batches[at + 1..]
  spec rest = others.flat_map(lives => lives)
  claim tally.has_counts_against(own, rest)

  prove every age: Hours {
    is_shared(age, own, batches) == (reaches(own, age) and reaches(rest, age))
  } by {
    prove reaches(rest, age) == (others.count(lives => reaches(lives, age)) > 0)
  }

  prove own.count(life => life.has_failed and is_shared(life.hours, own, batches))
    == own.count(life => life.has_failed and reaches(rest, life.hours))
  prove is_permutation(batches.flat_map(lives => lives), own + rest)
}

pub proof fn order_is_ignored(own: [Life], other: [Life], shuffled: [Life]) {
  require is_permutation(other, shuffled)
  claim every tally: Tally {
    tally.has_counts_against(own, other) == tally.has_counts_against(own, shuffled)
  }

  prove every age: Hours { reaches(other, age) == reaches(shuffled, age) }
}

// Returns a tally for each batch, against all of the others together.
pub fn compare(batches: [List<Life>]) -> List<Tally> {
  claim result.size == batches.size
  claim every i, tally in result { tally.has_counts_of(batches[i], batches) }

  horizon = last_shared_age(batches) else return List.filled(batches.size, Tally {})
  everyone = Cohort(batches.flatten())
  hazards = hazards_of(everyone)
  prove every own in batches {
    every age: Hours {
      is_shared(age, own, batches) == (reaches(own, age) and age <= horizon)
    }
  }

  batches.map(lives => tally_of(lives, everyone, hazards, horizon))
}

fn tally_of(lives: List<Life>, everyone: Cohort, hazards: [Hazard], horizon: Hours) -> Tally {
  claim result.observed
    == lives.count(life => life.has_failed and reaches(lives, life.hours) and life.hours <= horizon)
  claim result.total == everyone.lives.count(
    life => life.has_failed and reaches(lives, life.hours) and life.hours <= horizon
  )

  last_age = min(oldest_age(lives) else return Tally {}, horizon)
  Tally {
    observed: lives.count(life => life.has_failed and life.hours <= last_age),
    // Adding up by part, and not by age, keeps the work small however many batches there are.
    expected: lives.sum(life => hazard_at(hazards, min(life.hours, last_age))),
    total: everyone.failed_by(last_age),
  }
}

// Past this age there's just one batch left, and nothing to compare it with.
fn last_shared_age(batches: [List<Life>]) -> Hours? {
  claim every age: Hours {
    (result is some(last) and age <= last) == (batches.count(lives => reaches(lives, age)) >= 2)
  }

  ages = batches.filter_map(oldest_age)
  prove every age: Hours {
    ages.count(oldest => oldest >= age) == batches.count(lives => reaches(lives, age))
  }

  second_highest(ages)
}

fn second_highest(ages: [Hours]) -> Hours? {
  claim every age: Hours {
    (result is some(second) and age <= second) == (ages.count(each => each >= age) >= 2)
  }

  sorted = ages.sorted()
  prove every age: Hours {
    (sorted.size >= 2 and age <= sorted[sorted.size - 2])
      == (sorted.count(each => each >= age) >= 2)
  } by {
    last_two(sorted, age)
  }

  sorted.get(sorted.size - 2)
}

proof fn last_two(sorted: [Hours], age: Hours) {
  require sorted.is_sorted()
  claim (sorted.size >= 2 and age <= sorted[sorted.size - 2])
    == (sorted.count(each => each >= age) >= 2)
}

fn oldest_age(lives: List<Life>) -> Hours? {
  claim every age: Hours {
    (result is some(oldest) and age <= oldest) == reaches(lives, age)
  }

  lives.map(life => life.hours).max()
}

fn hazards_of(cohort: Cohort) -> List<Hazard> {
  var hazards = List<Hazard>(), cumulative = 0.0
  for loss in cohort.losses() {
    cumulative += F64(loss.failed) / F64(loss.at_risk)
    hazards.push(Hazard { age: loss.age, cumulative })
  }

  hazards
}

fn hazard_at(hazards: [Hazard], age: Hours) -> F64 {
  passed = hazards.partition_point(hazard => hazard.age <= age)
  if passed == 0 { 0.0 } else { hazards[passed - 1].cumulative }
}

// Parts that many batches are each held against. They're sorted and counted just once.
pub type Baseline { pub readonly cohort: Cohort, losses: List<Loss> }

pub fn Baseline.new(take lives: List<Life>) -> Baseline {
  claim is_permutation(result.cohort.lives, old lives)

  cohort = Cohort(lives)
  Baseline { losses: cohort.losses(), cohort }
}

// The tally that `compare` gives a batch when the baseline is the only other. The floats are added
// in the same order, so it's the same to the last bit.
pub fn Baseline.tally_of(self, lives: List<Life>) -> Tally {
  claim result.has_counts_against(lives, @cohort.lives)

  oldest = @cohort.lives.last() else return Tally {}
  last_age = min(oldest_age(lives) else return Tally {}, oldest.hours)

  prove lives.count(life => life.has_failed and reaches(@cohort.lives, life.hours))
    == lives.count(life => life.has_failed and life.hours <= last_age)
  prove @cohort.lives.count(life => life.has_failed and reaches(lives, life.hours))
    == @cohort.lives.count(life => life.has_failed and life.hours <= last_age)
  batch = Cohort(lives)
  hazards = @hazards_with(batch, last_age)
  Tally {
    observed: batch.failed_by(last_age),
    expected: lives.sum(life => hazard_at(hazards, min(life.hours, last_age))),
    total: batch.failed_by(last_age) + @cohort.failed_by(last_age),
  }
}

// The hazards of the baseline and a batch taken as one, at just the ages where the batch's parts
// end, or are cut off by `last_age`. Between two of those, it has the same number at risk.
fn Baseline.hazards_with(self, batch: Cohort, last_age: Hours) -> List<Hazard> {
  var ages = batch.lives.map(life => min(life.hours, last_age))
  ages.dedup()

  var hazards = List<Hazard>(), cumulative = 0.0
  for age in ages {
    (ours, theirs) = (batch.loss_at(age), @cohort.loss_at(age))
    previous = hazards.last()?.age else -1
    first = @losses.partition_point(loss => loss.age <= previous)
    end = @losses.partition_point(loss => loss.age < age)
    for loss in @losses[first..end] {
      cumulative += F64(loss.failed) / F64(loss.at_risk + ours.at_risk)
    }

    cumulative += F64(ours.failed + theirs.failed) / F64(ours.at_risk + theirs.at_risk)
    hazards.push(Hazard { age, cumulative })
  }

  hazards
}

// Adds up one batch's tallies from separate markets, without comparing one market with another.
pub fn combine(tallies: [Tally]) -> Tally {
  Tally {
    observed: tallies.sum(tally => tally.observed),
    expected: tallies.sum(tally => tally.expected),
    total: tallies.sum(tally => tally.total),
  }
}

pub fn Tally.is_tested(self) -> Bool { @total > 0 }

// How many times as fast as the others the batch fails. It's infinite if they never have.
pub fn Tally.hazard_ratio(self) -> F64? {
  if not @is_tested() { return none }
  (F64(@observed) / @expected) / (F64(@total - @observed) / (F64(@total) - @expected))
}

// The chance that a batch as good as the others would have had this many of the failures, or more.
//
// The usual chi-squared approximation is far too sure of itself when few parts have failed, which
// is just when a warning is wanted. This treats each failure as having the same chance of being the
// batch's. Unequal chances would spread the count less, so it errs on the side of caution whenever
// `observed` is at least one more than `expected`.
pub fn Tally.p_value(self) -> F64? {
  if not @is_tested() { return none }
  binomial.at_least(@observed, trials: @total, chance: @expected / F64(@total))
}
