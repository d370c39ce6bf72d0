import ./published
import ./samples { Age, lives_of }

fn Point.rounded(self) -> Text {
  survival = @survival else return "{@at_risk} unknown"
  interval = @interval else return "{@at_risk} {survival}"
  "{@at_risk} {survival.to_fixed(3)} {interval.low.to_fixed(3)} {interval.high.to_fixed(3)}"
}

test "the curve and its intervals match the textbook's" {
  curve = Curve(published.treated())
  expect curve.corners() == [0, 6, 7, 10, 13, 16, 22, 23, 35]
  expect curve.corners().map(age => curve.at(age).rounded()) == [
    "21 1",
    "21 0.857 0.620 0.952",
    "17 0.807 0.563 0.923",
    "15 0.753 0.503 0.889",
    "12 0.690 0.432 0.849",
    "11 0.627 0.368 0.805",
    "7 0.538 0.268 0.747",
    "6 0.448 0.188 0.680",
    "1 0.448 0.188 0.680",
  ]
  expect curve.at(36).rounded() == "0 unknown"
}

expect Curve(published.placebo()).at(23).rounded() == "1 0"
expect Curve([]).at(0).rounded() == "0 unknown"
expect Curve(samples.lives(failed: [0], quiet: [0, 9, 9])).at(0).survival == 0.75

test "survival is the product of each hour's share of survivors" (sample: List<(Age, Bool)>) {
  curve = Curve(lives_of(sample))
  var expected = 1.0
  for age in 0..=7 {
    point = curve.at(age)
    at_risk = sample.count(((hours, _)) => hours >= age)
    if at_risk > 0 {
      expected *= 1.0 - F64(sample.count(life => life == (age, true))) / F64(at_risk)
    } else if expected > 0.0 {
      expect point.survival is none and point.interval is none
      continue
    }

    expect point.survival is some(survival) and (survival - expected).abs() < 1e-12
    expect (point.interval is not none) == (0.0 < expected < 1.0)
    if point.interval is some(interval) {
      expect 0.0 <= interval.low < expected < interval.high <= 1.0
    }
  }
}
