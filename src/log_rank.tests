import random
import ./published
import ./samples { Age, lives, lives_of }

test "the observed and expected failures match the textbook's" {
  [treated, placebo] = compare([published.treated(), published.placebo()]) else panic("two batches")
  expect (treated.observed, treated.expected.to_fixed(2), treated.total) == (9, "19.25", 30)
  expect (placebo.observed, placebo.expected.to_fixed(2), placebo.total) == (21, "10.75", 30)
  expect placebo.hazard_ratio()?.to_fixed(2) == "4.52"  // Cox's coefficient is 1.509.
  expect placebo.p_value() is some(low) and low < 0.001
  expect treated.p_value() is some(high) and high > 0.999
}

test "one failure in a batch of one part in a hundred is a one in a hundred chance" {
  tallies = compare([lives(failed: [5], quiet: []), lives(failed: [], quiet: List.filled(99, 5))])
  expect tallies[0].p_value()?.to_fixed(6) == "0.010000"
  expect tallies.map(tally => tally.hazard_ratio()) == [F64.infinity(), 0.0]
}

test "an old batch isn't blamed for wear at ages that no other has reached" {
  tallies = compare([lives(failed: [900, 950], quiet: [999]), lives(failed: [], quiet: [10, 899])])
  expect tallies == [Tally {}, Tally {}]
}

expect compare([]) == []
expect compare([published.placebo()]) == [Tally {}]
expect Tally {}.p_value() is none

test "tallies agree with sharing out each hour's failures" (batches: List<List<(Age, Bool)>>) {
  tallies = compare(batches.map(batch => lives_of(batch)))
  everyone = batches.flatten()
  for index, batch in batches {
    var observed = 0, expected = 0.0, total = 0
    for age in 0..=6 {
      ours = batch.count(life => life.0 >= age)
      all = everyone.count(life => life.0 >= age)
      if ours == 0 or ours == all { continue }
      failed = everyone.count(life => life == (age, true))
      observed += batch.count(life => life == (age, true))
      expected += F64(failed * ours) / F64(all)
      total += failed
    }

    tally = tallies[index]
    expect (tally.observed, tally.total) == (observed, total)
    expect (tally.expected - expected).abs() < 1e-9
    if total > 0 { expect tally.p_value() is some(p) and 0.0 <= p <= 1.0 }
  }
}

test "a tally against a baseline is exactly the one that comparing the two gives" (
  ours: List<(Age, Bool)>,
  theirs: List<(Age, Bool)>,
) {
  (own, others) = (lives_of(ours), lives_of(theirs))
  expect tally_against(own, Pool(others)) == compare([own, others])[0]
}

fn draw_lives(edit rng: random.Rng, size: Size) -> List<Life> {
  List.filled_by(size, _ => Life { hours: rng.below(300), has_failed: rng.below(3) == 0 })
}

test "so it is when the baseline is large enough for failures to be taken in runs" (seed: u64) {
  var rng = random.new(seed)
  (own, others) = (draw_lives(edit rng, each(1, 20, 1_000)), draw_lives(edit rng, 1_000))
  expect tally_against(own, Pool(others)) == compare([own, others])[0]
}

expect tally_against(published.placebo(), Pool(published.treated()))
  == compare([published.placebo(), published.treated()])[0]
