// The number of hits in independent trials whose chances differ: the Poisson binomial distribution.

// Trials that each have these odds of being a hit.
pub data Trials { count: Int, odds: F64 } where count > 0 and 0.0 < odds < F64.infinity()

// Trials that are alike, and have `mean` hits between them on average.
pub fn Trials.new(count: Int, mean: F64) -> Trials {
  Trials { count, odds: mean / (F64(count) - mean) }
}

fn chance_of(odds: F64) -> F64 { odds / (1.0 + odds) }

// Odds fall into 16 bands for each doubling, so those in one band differ by less than 4.5%.
fn band_of(odds: F64) -> Int { odds.powi(16).frexp().1 }

// The odds at which the next band begins.
pub fn band_end(odds: F64) -> F64 { (F64(band_of(odds)) / 16.0).exp2() }

// Gives all the trials in a band their mean chance, which leaves a few hundred groups at most.
//
// That keeps the mean number of hits, so the error goes with the square of a band's width. It's
// under 0.1% for `odds_ratio`. For `at_least` it grows with the logarithm of the result, from 0.2%
// at one in a million to 9% at the smallest float.
pub fn merge(take groups: List<Trials>) -> List<Trials> {
  groups.sort_by(trials => trials.odds)
  groups
    .chunks_by(trials => band_of(trials.odds))
    .map(
      band => Trials(
        band.sum(trials => trials.count),
        mean: band.sum(trials => F64(trials.count) * chance_of(trials.odds)),
      )
    )
}

// What every trial's odds have to be multiplied by, for `hits` to be the mean.
pub fn odds_ratio(hits: Int, groups: [Trials]) -> F64 {
  require 0 <= hits <= groups.sum(trials => trials.count)

  if hits == 0 { return 0.0 }
  if hits == groups.sum(trials => trials.count) { return F64.infinity() }

  // This is Newton's method, on the ratio to go up and on its reciprocal to go down. Neither can
  // overshoot, so a step the other way is only rounding.
  var ratio = 1.0, step = shortfall(hits, groups, 1.0)
  direction = step.sign()
  while step * direction > 1e-12 {
    ratio = if step > 0.0 { ratio * (1.0 + step) } else { ratio / (1.0 - step) }
    step = shortfall(hits, groups, ratio)
  }

  ratio
}

// How far the mean is below `hits`, in variances, with all the odds multiplied by `ratio`.
fn shortfall(hits: Int, groups: [Trials], ratio: F64) -> F64 {
  var mean = 0.0, variance = 0.0
  for trials in groups {
    odds = trials.odds * ratio
    expected = F64(trials.count) * chance_of(odds)
    mean += expected
    variance += expected / (1.0 + odds)
  }

  (F64(hits) - mean) / variance
}

// The probability of `hits` or more.
pub fn at_least(hits: Int, groups: [Trials]) -> F64 {
  require 0 <= hits <= groups.sum(trials => trials.count)

  if hits == 0 { return 1.0 }

  // Up to the mean, this takes the misses' tail instead. For one hit, that's also far quicker.
  if hits > 1 and shortfall(hits, groups, 1.0) > 0.0 { return upper_tail(hits, groups) }
  misses = groups.sum(trials => trials.count) - hits
  1.0 - upper_tail(misses + 1, groups.map(trials => Trials { ..trials, odds: 1.0 / trials.odds }))
}

// `hits` may be far above the mean. So this raises the odds until it's the mean, where only the
// counts near it matter, and then scales each count's probability back.
fn upper_tail(hits: Int, groups: [Trials]) -> F64 {
  ratio = odds_ratio(hits, groups)
  if ratio == F64.infinity() {
    return groups.sum(trials => F64(trials.count) * chance_of(trials.odds).ln()).exp()
  }

  var raised = Counts { first: 0, chances: [1.0] }, log_scale = -F64(hits) * ratio.ln()
  for trials in groups {
    raised = raised.plus(Counts(Trials { ..trials, odds: trials.odds * ratio }))
    log_scale += F64(trials.count) * (chance_of(trials.odds) * (ratio - 1.0)).log1p()
  }

  var sum = 0.0
  for chance in reverse raised.chances[hits - raised.first..] { sum = sum / ratio + chance }
  sum * log_scale.exp()
}

// The probability of each number of hits from `first` on, without the negligible ones at each end.
data Counts { first: Int, chances: List<F64> }

const negligible = 1e-12

// Works outward from the likeliest count.
fn Counts.new(trials: Trials) -> Counts {
  Trials { count, odds } = trials
  likeliest = (F64(count + 1) * chance_of(odds)).floor().to_int_clamped(0, count)

  var weights: List<F64> = [1.0], weight = 1.0
  for hits in reverse 0..likeliest {
    weight *= F64(hits + 1) / (F64(count - hits) * odds)
    if weight < negligible { break }
    weights.push(weight)
  }

  first = likeliest + 1 - weights.size
  weights.reverse()
  weight = 1.0
  for hits in likeliest..count {
    weight *= F64(count - hits) * odds / F64(hits + 1)
    if weight < negligible { break }
    weights.push(weight)
  }

  total = weights.sum()
  for edit each in weights { each /= total }
  Counts { first, chances: weights }
}

fn Counts.plus(self, other: Counts) -> Counts {
  var chances = List.filled(@chances.size + other.chances.size - 1, 0.0)
  for shift, theirs in other.chances {
    for i, edit sum in chances[shift..shift + @chances.size] { sum += @chances[i] * theirs }
  }

  start = chances.find_where(chance => chance >= negligible) else panic("they add up to 1")
  last = chances.find_last_where(chance => chance >= negligible) else panic("they add up to 1")
  Counts { first: @first + other.first + start, chances: chances[start..=last] }
}
