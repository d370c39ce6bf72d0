// The log-rank test. If batches were alike, then at each age a batch's share of the failures would
// tend to be its share of the parts at risk. This measures how far each batch is from that.
part shared_ages

import ./binomial { Trials }
import ./cohorts { Cohort, Loss }
import ./parts { Life }
import ./values { Hours }

// Of the `total` failures that happened while both this batch and another had parts at risk,
// `observed` were in this batch, and its fair share was `expected`.
pub data Tally {
  observed: Int = 0,
  expected: F64 = 0.0,
  total: Int = 0,
  estimate: Estimate? = none,
}

// `shares` has each failure's odds of being the batch's, if that's as good as the others. They
// differ between ages and markets, and their average would make a bad batch look nearly normal.
pub type Estimate { shares: Frozen<List<Trials>>, hazard_ratio: F64, p_value: F64 }

// The failures to expect of one part that's at risk up to and including this age. `at_risk` and
// `failed_by` count the parts of every batch.
data Hazard { age: Hours, cumulative: F64, at_risk: Int, failed_by: Int }

// Returns a tally for each batch, against all of the others together.
pub fn compare(batches: [List<Life>]) -> List<Tally> {
  claim result.size == batches.size
  claim every i, tally in result { tally.has_counts_of(batches[i], batches) }

  horizon = last_shared_age(batches) else return List.filled(batches.size, Tally {})
  everyone = Cohort(batches.flatten())
  hazards = hazards_of(everyone)
  prove every own in batches {
    every age: Hours {
      is_shared(age, own, batches) == (reaches(own, age) and age <= horizon)
    }
  }

  batches.map(lives => tally_of(lives, everyone, hazards, horizon))
}

fn tally_of(lives: List<Life>, everyone: Cohort, hazards: [Hazard], horizon: Hours) -> Tally {
  claim result.observed
    == lives.count(life => life.has_failed and reaches(lives, life.hours) and life.hours <= horizon)
  claim result.total == everyone.lives.count(
    life => life.has_failed and reaches(lives, life.hours) and life.hours <= horizon
  )

  last_age = min(oldest_age(lives) else return Tally {}, horizon)
  observed = lives.count(life => life.has_failed and life.hours <= last_age)
  Tally {
    observed,
    // Adding up by part, and not by age, keeps the work small however many batches there are.
    expected: lives.sum(life => hazard_at(hazards, min(life.hours, last_age))),
    total: everyone.failed_by(last_age),
    estimate: estimate_of(observed, shares_of(Cohort(lives), hazards, last_age)),
  }
}

// The failures up to `last_age`, in runs over which the batch has the same number at risk and its
// odds stay in one band. Jumping from run to run keeps the work small however many have failed.
fn shares_of(batch: Cohort, hazards: [Hazard], last_age: Hours) -> List<Trials> {
  var shares = List<Trials>(), done = 0, cumulative = 0.0, failed_by = 0
  end = hazards.partition_point(hazard => hazard.age <= last_age)
  while done < end {
    ours = batch.at_risk(hazards[done].age)
    next_exit = batch.lives[batch.lives.size - ours].hours
    fewest = ours + fewest_in_band(ours, hazards[done].at_risk - ours)
    done += hazards[done..end].partition_point(
      hazard => hazard.age <= next_exit and hazard.at_risk >= fewest
    )

    last = hazards[done - 1]
    if last.failed_by > failed_by {
      shares.push(
        Trials(last.failed_by - failed_by, mean: F64(ours) * (last.cumulative - cumulative))
      )
    }

    cumulative = last.cumulative
    failed_by = last.failed_by
  }

  shares
}

// How low `theirs` can fall, with the odds of `ours` to it still in the same band.
fn fewest_in_band(ours: Int, theirs: Int) -> Int {
  too_few = F64(ours) / binomial.band_end(F64(ours) / F64(theirs))
  (too_few + 1.0).floor().to_int_clamped(1, theirs)  // Rounding mustn't leave a run empty.
}

fn estimate_of(observed: Int, take shares: List<Trials>) -> Estimate? {
  if shares.is_empty() { return none }
  merged = binomial.merge(shares)
  Estimate {
    hazard_ratio: binomial.odds_ratio(observed, merged),
    p_value: binomial.at_least(observed, merged),
    shares: Frozen.of(merged),
  }
}

fn hazards_of(cohort: Cohort) -> List<Hazard> {
  var hazards = List<Hazard>(), cumulative = 0.0, failed_by = 0
  for loss in cohort.losses() {
    cumulative += F64(loss.failed) / F64(loss.at_risk)
    failed_by += loss.failed
    hazards.push(Hazard { age: loss.age, cumulative, at_risk: loss.at_risk, failed_by })
  }

  hazards
}

fn hazard_at(hazards: [Hazard], age: Hours) -> F64 {
  passed = hazards.partition_point(hazard => hazard.age <= age)
  if passed == 0 { 0.0 } else { hazards[passed - 1].cumulative }
}

// Parts that many batches are each held against. They're sorted and counted just once.
pub type Baseline { pub readonly cohort: Cohort, losses: List<Loss> }

pub fn Baseline.new(take lives: List<Life>) -> Baseline {
  claim is_permutation(result.cohort.lives, old lives)

  cohort = Cohort(lives)
  Baseline { losses: cohort.losses(), cohort }
}

// The tally that `compare` gives a batch when the baseline is the only other. The floats are added
// in the same order, so it's the same to the last bit.
pub fn Baseline.tally_of(self, lives: List<Life>) -> Tally {
  claim result.has_counts_against(lives, @cohort.lives)

  oldest = @cohort.lives.last() else return Tally {}
  last_age = min(oldest_age(lives) else return Tally {}, oldest.hours)

  prove lives.count(life => life.has_failed and reaches(@cohort.lives, life.hours))
    == lives.count(life => life.has_failed and life.hours <= last_age)
  prove @cohort.lives.count(life => life.has_failed and reaches(lives, life.hours))
    == @cohort.lives.count(life => life.has_failed and life.hours <= last_age)
  batch = Cohort(lives)
  hazards = @hazards_with(batch, last_age)
  observed = batch.failed_by(last_age)
  Tally {
    observed,
    expected: lives.sum(life => hazard_at(hazards, min(life.hours, last_age))),
    total: observed + @cohort.failed_by(last_age),
    estimate: estimate_of(observed, shares_of(batch, hazards, last_age)),
  }
}

// The hazards of the baseline and a batch taken as one, at just the ages where the batch's parts
// end, or are cut off by `last_age`, and where the other runs of `shares_of` end.
fn Baseline.hazards_with(self, batch: Cohort, last_age: Hours) -> List<Hazard> {
  var ages = batch.lives.map(life => min(life.hours, last_age))
  ages.dedup()

  var hazards = List<Hazard>(), cumulative = 0.0, failed_by = 0
  for age in ages {
    (ours, theirs) = (batch.loss_at(age), @cohort.loss_at(age))
    previous = hazards.last()?.age else -1
    var done = @losses.partition_point(loss => loss.age <= previous)
    end = @losses.partition_point(loss => loss.age < age)
    while done < end {
      fewest = fewest_in_band(ours.at_risk, @losses[done].at_risk)
      run = @losses[done..end].partition_point(loss => loss.at_risk >= fewest)
      for loss in @losses[done..done + run] {
        cumulative += F64(loss.failed) / F64(loss.at_risk + ours.at_risk)
        failed_by += loss.failed
      }

      done += run
      last = @losses[done - 1]
      hazards.push(Hazard {
        age: last.age,
        cumulative,
        at_risk: last.at_risk + ours.at_risk,
        failed_by,
      })
    }

    cumulative += F64(ours.failed + theirs.failed) / F64(ours.at_risk + theirs.at_risk)
    failed_by += ours.failed + theirs.failed
    hazards.push(Hazard { age, cumulative, at_risk: ours.at_risk + theirs.at_risk, failed_by })
  }

  hazards
}

// Adds up one batch's tallies from separate markets, without comparing one market with another.
pub fn combine(tallies: [Tally]) -> Tally {
  observed = tallies.sum(tally => tally.observed)
  shares = tallies.filter_map(tally => tally.estimate).flat_map(estimate => estimate.shares.value)
  Tally {
    observed,
    expected: tallies.sum(tally => tally.expected),
    total: tallies.sum(tally => tally.total),
    estimate: estimate_of(observed, shares),
  }
}

pub fn Tally.is_tested(self) -> Bool { @total > 0 }

// How many times as fast as the others the batch fails, by Cox's estimate. It's infinite if they
// never have.
pub fn Tally.hazard_ratio(self) -> F64? { @estimate?.hazard_ratio }

// The chance that a batch as good as the others would have had this many of the failures, or more.
//
// The usual chi-squared approximation is far too sure of itself when few parts have failed, which
// is just when a warning is wanted. So this is the tail of the count's own distribution.
pub fn Tally.p_value(self) -> F64? { @estimate?.p_value }
