// The tail of the binomial distribution.

// The probability of `hits` or more, if each trial has this chance of being one.
pub fn at_least(hits: Int, trials: Int, chance: F64) -> F64 {
  require 0 <= hits <= trials, 0.0 < chance < 1.0

  if hits == 0 { return 1.0 }
  if F64(hits) > F64(trials) * chance { return upper_tail(hits, trials, chance) }
  1.0 - upper_tail(trials - hits + 1, trials, 1.0 - chance)
}

// `hits` is above the mean, so the terms shrink, and the sum can stop once they're negligible.
fn upper_tail(hits: Int, trials: Int, chance: F64) -> F64 {
  misses = trials - hits
  log_ways = log_factorial(trials) - log_factorial(hits) - log_factorial(misses)
  var term = (log_ways + F64(hits) * chance.ln() + F64(misses) * (1.0 - chance).ln()).exp()
  var sum = term
  for count in hits..trials {
    term *= F64(trials - count) / F64(count + 1) * chance / (1.0 - chance)
    if term <= sum * F64.epsilon() { break }
    sum += term
  }

  sum
}

fn log_factorial(n: Int) -> F64 { F64(n + 1).ln_gamma() }

test "it agrees with adding the trials one at a time" {
  chance = each(0.001, 0.25, 0.5, 0.97)
  var exactly: List<F64> = [1.0]
  for trials in 1..=40 {
    (missed, hit) = ((copy exactly) + [0.0], [0.0] + exactly)
    exactly = List.filled_by(trials + 1, i => missed[i] * (1.0 - chance) + hit[i] * chance)
    for hits in 0..=trials {
      expect (at_least(hits, trials, chance) / exactly[hits..].sum() - 1.0).abs() < 1e-10
    }
  }
}

expect at_least(500_001, 1_000_001, 0.5).to_fixed(6) == "0.500000"
expect at_least(1, 1_000_000, 0.5) == 1.0
expect at_least(1_000_000, 1_000_000, 0.5) == 0.0
