// Measures how much sooner a batch fails than the parts that it's held against. If they were alike,
// then at each age its share of the failures would tend to be its share of the parts at risk. The
// log-rank test counts how far it is from that, and Cox's estimate says how many times as fast it
// would have to fail to get there.
//
// shared_ages.stet says which failures count, hazards.stet gives each one's odds of being the
// batch's, and binomial.stet turns those into the estimate and its p-value.
part shared_ages

import ./binomial { Trials }
import ./hazards { FairShare, Pool }
import ./parts { Life }
import ./values { Hours }

// Of the `total` failures that happened while both this batch and another had parts at risk,
// `observed` were in this batch, and its fair share was `expected`.
pub data Tally {
  observed: Int = 0,
  expected: F64 = 0.0,
  total: Int = 0,
  estimate: Estimate? = none,
}

// `odds` has each failure's odds of being the batch's, if that's as good as the others. They differ
// between ages and markets, and their average would make a bad batch look nearly normal.
pub type Estimate { odds: Frozen<List<Trials>>, hazard_ratio: F64, p_value: F64 }

fn Tally.new(observed: Int, total: Int, take share: FairShare) -> Tally {
  Tally { observed, expected: share.expected, total, estimate: estimate_of(observed, share.odds) }
}

fn estimate_of(observed: Int, take odds: List<Trials>) -> Estimate? {
  if odds.is_empty() { return none }
  merged = binomial.merge(odds)
  Estimate {
    hazard_ratio: binomial.odds_ratio(observed, merged),
    p_value: binomial.at_least(observed, merged),
    odds: Frozen.of(merged),
  }
}

// Returns a tally for each batch, against all of the others together.
pub fn compare(batches: [List<Life>]) -> List<Tally> {
  claim result.size == batches.size
  claim every i, tally in result { tally.has_counts_of(batches[i], batches) }

  horizon = last_shared_age(batches) else return List.filled(batches.size, Tally {})
  everyone = Pool(batches.flatten())
  prove every own in batches {
    every age: Hours {
      is_shared(age, own, batches) == (reaches(own, age) and age <= horizon)
    }
  }

  batches.map(lives => tally_among(lives, everyone, horizon))
}

fn tally_among(lives: List<Life>, everyone: Pool, horizon: Hours) -> Tally {
  claim result.observed
    == lives.count(life => life.has_failed and reaches(lives, life.hours) and life.hours <= horizon)
  claim result.total == everyone.cohort.lives.count(
    life => life.has_failed and reaches(lives, life.hours) and life.hours <= horizon
  )

  last_age = min(oldest_age(lives) else return Tally {}, horizon)
  observed = lives.count(life => life.has_failed and life.hours <= last_age)
  Tally(observed, everyone.cohort.failed_by(last_age), everyone.share_of_member(lives, last_age))
}

// The tally that `compare` gives a batch when the baseline is the only other, to the last bit.
pub fn tally_against(lives: List<Life>, baseline: Pool) -> Tally {
  claim result.has_counts_against(lives, baseline.cohort.lives)

  oldest = baseline.cohort.lives.last() else return Tally {}
  last_age = min(oldest_age(lives) else return Tally {}, oldest.hours)

  prove lives.count(life => life.has_failed and reaches(baseline.cohort.lives, life.hours))
    == lives.count(life => life.has_failed and life.hours <= last_age)
  prove baseline.cohort.lives.count(life => life.has_failed and reaches(lives, life.hours))
    == baseline.cohort.lives.count(life => life.has_failed and life.hours <= last_age)
  observed = lives.count(life => life.has_failed and life.hours <= last_age)
  total = observed + baseline.cohort.failed_by(last_age)
  Tally(observed, total, baseline.share_of_outsider(lives, last_age))
}

// Adds up one batch's tallies from separate markets, without comparing one market with another.
pub fn combine(tallies: [Tally]) -> Tally {
  share = FairShare {
    expected: tallies.sum(tally => tally.expected),
    odds: tallies.filter_map(tally => tally.estimate).flat_map(estimate => estimate.odds.value),
  }

  Tally(tallies.sum(tally => tally.observed), tallies.sum(tally => tally.total), share)
}

pub fn Tally.is_tested(self) -> Bool { @total > 0 }

// How many times as fast as the others the batch fails, by Cox's estimate. It's infinite if they
// never have.
pub fn Tally.hazard_ratio(self) -> F64? { @estimate?.hazard_ratio }

// The chance that a batch as good as the others would have had this many of the failures, or more.
//
// The usual chi-squared approximation is far too sure of itself when few parts have failed, which
// is just when a warning is wanted. So this is the tail of the count's own distribution.
pub fn Tally.p_value(self) -> F64? { @estimate?.p_value }
