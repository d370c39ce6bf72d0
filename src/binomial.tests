import random

// The probability of each number of hits, found by adding the trials one at a time.
fn exact_chances(groups: [Trials]) -> List<F64> {
  var exactly: List<F64> = [1.0]
  for trials in groups {
    for _ in 0..trials.count {
      (missed, hit) = ((copy exactly) + [0.0], [0.0] + exactly)
      exactly =
        List.filled_by(hit.size, i => (missed[i] + hit[i] * trials.odds) / (1.0 + trials.odds))
    }
  }

  exactly
}

fn alike(count: Int, chance: F64) -> List<Trials> { [Trials(count, mean: F64(count) * chance)] }

test "it agrees with adding the trials one at a time" {
  chance = each(0.001, 0.25, 0.5, 0.97)
  for trials in 1..=40 {
    groups = alike(trials, chance)
    exactly = exact_chances(groups)
    for hits in 0..=trials {
      expect (at_least(hits, groups) / exactly[hits..].sum() - 1.0).abs() < 1e-10
    }
  }
}

test "the tail and the ratio are right for odds from a millionth to a million" (seed: u64) {
  var rng = random.new(seed)
  groups = List.filled_by(1 + rng.below(5), _ => Trials {
    count: 1 + rng.below(10),
    odds: 1e12.pow(rng.float() - 0.5),
  })

  exactly = exact_chances(groups)
  for hits in 0..exactly.size {
    expect (at_least(hits, groups) / exactly[hits..].sum()).is_near(1.0, 1e-8)
  }

  for hits in 0..exactly.size - 1 {
    ratio = odds_ratio(hits, groups)
    mean = groups.sum(trials => F64(trials.count) * ratio / (ratio + 1.0 / trials.odds))
    expect mean.is_near(F64(hits), 1e-9)
  }
}

test "merging trials from the two edges of a band changes even the smallest tail by under 10%" {
  groups: List<Trials> = [Trials { count: 500, odds: 1.0 }, Trials { count: 500, odds: 1.0442 }]
  (merged, exactly) = (merge(groups), exact_chances(groups))
  expect merged.size == 1 and band_of(1.0443) != band_of(1.0)
  for hits in 1..1_000 {
    tail = exactly[hits..].sum()
    expect (at_least(hits, merged) / tail).is_near(1.0, if tail < 1e-6 { 0.1 } else { 0.002 })
    expect (odds_ratio(hits, merged) / odds_ratio(hits, groups)).is_near(1.0, 0.001)
  }
}

expect at_least(500_001, alike(1_000_001, 0.5)).to_fixed(6) == "0.500000"
expect at_least(1, alike(1_000_000, 0.5)) == 1.0
expect at_least(1_000_000, alike(1_000_000, 0.5)) == 0.0
