// A slow model of RANK, SCREEN and COMPARE, and the tests that hold every printed row to it. It
// works from README.md and the stopwatches in fleets.tests, and shares no code with the server.
import random
import ./fleets { Fleet, ModelPart }
import ./helpers { ask, decide, reply_to, ship }
import ./rankings { Evidence }
import ./rejection { Rejection }
import ./samples { draw_pumps, lives }
import ./state { State }

// The parts that the batch, and those that it's held against, had at risk when one of them failed.
data ModelFailure { ours: F64, theirs: F64 }

// The chance that it's the batch's, if that fails `ratio` times as fast.
fn ModelFailure.chance(self, ratio: F64 = 1.0) -> F64 { ratio * @ours / (ratio * @ours + @theirs) }

data ModelRow {
  market: Text,
  batch: Text,
  parts: Int = 0,
  failed: Int = 0,
  observed: Int = 0,
  expected: F64 = 0.0,
  failures: List<ModelFailure> = [],
  baseline: Int? = none,
}

// A row for each batch of these parts, which are all of one kind and from one market.
fn model_rows(parts: [ModelPart]) -> List<ModelRow> {
  oldest = parts.map(part => part.hours_reported).max() else 0
  parts.group_by(part => part.batch).map((batch, own) => {
    failed = own.count(part => part.is_broken)
    var row = ModelRow { market: own[0].market, batch, parts: own.size, failed }
    for age in 0..=oldest {
      at_risk = parts.filter(part => part.hours_reported >= age)
      ours = at_risk.count(part => part.batch == batch)
      if ours == 0 or ours == at_risk.size { continue }
      failures = at_risk.filter(part => part.is_broken and part.hours_run == age)
      row.observed += failures.count(part => part.batch == batch)
      row.expected += F64(failures.size * ours) / F64(at_risk.size)
      failure = ModelFailure { ours: F64(ours), theirs: F64(at_risk.size - ours) }
      row.failures.grow_by(failures.size, failure)
    }

    row
  })
}

// The same rows, but with each batch against just the approved ones other than itself.
fn rows_against(parts: [ModelPart], is_approved: fn(ModelPart) -> Bool) -> List<ModelRow> {
  parts.group_by(part => part.batch).map((batch, own) => {
    baseline = parts.filter(part => part.batch != batch and is_approved(part))
    ModelRow { ..model_rows((copy own) + baseline)[0], baseline: baseline.size }
  })
}

fn screened_rows(parts: [ModelPart], fleet: Fleet) -> List<ModelRow> {
  rows_against(parts, part => fleet.approved.has((part.kind, part.batch)))
}

// Adds a row for each batch that went to several markets.
fn with_sums(rows: List<ModelRow>) -> List<ModelRow> {
  spread = rows.group_by(row => row.batch).values().filter(same => same.size > 1)
  rows + spread.map(same => ModelRow {
    market: "*",
    batch: same[0].batch,
    parts: same.sum(row => row.parts),
    failed: same.sum(row => row.failed),
    observed: same.sum(row => row.observed),
    expected: same.sum(row => row.expected),
    failures: same.flat_map(row => row.failures),
    baseline: same[0].baseline.map(_ => same.filter_map(row => row.baseline).sum()),
  })
}

// Deals out the failures one at a time, and keeps the chance of each count.
fn ModelRow.p_value(self) -> F64 {
  var exactly: List<F64> = [1.0]
  for failure in @failures {
    share = failure.chance()
    (missed, hit) = ((copy exactly) + [0.0], [0.0] + exactly)
    exactly = List.filled_by(hit.size, i => missed[i] * (1.0 - share) + hit[i] * share)
  }

  exactly[@observed..].sum()
}

// Halves the range that Cox's estimate is in, until nothing is left of it.
fn ModelRow.ratio(self) -> F64 {
  var low = 1e-20, high = 1e20
  for _ in 0..60 {
    middle = (low * high).sqrt()
    is_low = @failures.sum(failure => failure.chance(middle)) < F64(@observed)
    if is_low { low = middle } else { high = middle }
  }

  low
}

// The model adds its floats in another order, so a value that's within this much of a rounding
// point or a threshold may land on either side.
const float_error = 1e-9

// README.md promises `ratio` to within 2% of its value, and `p` to within 10%. These allow less:
// 0.1% for `ratio`, 0.2% for a `p` of one in a million, and 9% for the smallest float.
const ratio_error = 0.001

fn p_error(p: F64) -> F64 { (1.0 - max(p, F64.smallest_normal()).ln()) / 8_000.0 }

// `error` is the share of its value by which it may be off before it's rounded.
fn rounds_to(value: F64, places: Int, printed: Str, error: F64 = 0.0) -> Bool {
  shown = printed.to_float() else return false
  shown.to_fixed(places) == printed
    and shown.is_near(value, 0.5 / 10.0.powi(places) + value * error + float_error)
}

table model_evidence(in_thousands: Int) -> Str {
  0       => "strong"
  1..=9   => "moderate"
  10..=49 => "weak"
  else    => "none"
}

fn ModelRow.expect_printed_as(self, line: Str, tests: Size) {
  var cells = line.words().list()
  if @baseline is some(size) { expect cells.pop()?.to_int() == size }
  [_, _, parts, failed, observed, expected, ratio, p, evidence] =
    cells else panic("a row has nine cells besides its baseline")
  expect "{parts} {failed} {observed}" == "{@parts} {@failed} {@observed}"
  expect rounds_to(@expected, 2, expected)
  if @failures.is_empty() {
    expect "{ratio} {p} {evidence}" == "- - untested"
    return
  }

  if @observed == @failures.size {
    expect ratio == "inf"
  } else {
    expect rounds_to(@ratio(), 2, ratio, ratio_error)
  }

  chance = @p_value()
  (low, high) = (chance * (1.0 - p_error(chance)), chance * (1.0 + p_error(chance)))
  if p == "<0.000001" {
    expect low < 1e-6
  } else {
    expect high >= 1e-6 and rounds_to(chance, 6, p, p_error(chance))
  }

  expect [low, high].any(allowed => {
    corrected = allowed * F64(tests) * 1_000.0
    evidence == model_evidence(corrected.to_int_clamped(0, 1_000))
  })
}

// The answer has to have just these rows, with the strongest evidence first.
fn expect_ranking(state: State, query: Str, rows: [ModelRow]) {
  if rows.is_empty() {
    expect reply_to(state, query) == Rejection.no_data.reply()
    return
  }

  var left = copy rows, last_p_value = 0.0
  for line in ask(state, query) {
    at = left.find_where(row => line.starts_with("{row.market} {row.batch} "))
      else panic("{query} shouldn't have the row {line}")
    row = left.remove(at)
    row.expect_printed_as(line, rows.count(each => not each.failures.is_empty()))

    if row.failures.is_empty() {
      last_p_value = F64.infinity()
    } else {
      p_value = max(row.p_value(), F64.smallest_normal())
      expect p_value * (1.0 + p_error(p_value)) >= last_p_value
      last_p_value = max(last_p_value, p_value * (1.0 - p_error(p_value)))
    }
  }

  expect left == []
}

// In half of the runs, this gives the word that ends a query, and the parts as they were at its
// age.
fn draw_upto(edit rng: random.Rng, take parts: List<ModelPart>) -> (Text, List<ModelPart>) {
  if rng.below(2) == 0 { return ("", parts) }
  age = rng.below(8)
  for edit part in parts {
    if part.hours_reported > age {
      part = ModelPart { ..part, hours_run: age, hours_reported: age, is_broken: false }
    }
  }

  ("upto={age}", parts)
}

test "RANK, SCREEN and COMPARE print what the model works out for a drawn fleet" (seed: u64) {
  var rng = random.new(seed)
  var fleet = fleets.draw(edit rng)
  state = fleet.delivered_in_any_order(edit rng)
  (upto, counted) = draw_upto(edit rng, fleet.counted_parts())
  for kind in fleets.kinds {
    of_kind = counted.filter(part => part.kind == kind)
    by_market = of_kind.group_by(part => part.market).values()
    expect_ranking(state, "RANK {kind} {upto}", with_sums(by_market.flat_map(model_rows)))
    screened = by_market.flat_map(parts => screened_rows(parts, fleet))
    expect_ranking(state, "SCREEN {kind} {upto}", with_sums(screened))
    for market in fleets.markets {
      parts = of_kind.filter(part => part.market == market)
      expect_ranking(state, "RANK {kind} {market} {upto}", model_rows(parts))
      expect_ranking(state, "SCREEN {kind} {market} {upto}", screened_rows(parts, fleet))
      for first in fleets.batches {
        for second in fleets.batches.filter(batch => batch != first) {
          pair = model_rows(parts.filter(part => part.batch == first or part.batch == second))
          query: Text = "COMPARE {kind} {market} {first} {second} {upto}"
          expect_ranking(state, query, if pair.size == 2 { pair } else { [] })
        }
      }
    }
  }
}

// From 1 to `limit`, and as likely to be under 10 as between 10 and 100.
fn draw_scale(edit rng: random.Rng, limit: Int) -> Int {
  F64(limit).pow(rng.float()).round().to_int() else panic("it's finite")
}

test "the figures are the model's, however a batch's share differs between ages and markets" (
  seed: u64,
) {
  var rng = random.new(seed), state = State(), parts = List<ModelPart>()
  for market in ["DE", "FR"] {
    for batch in ["A", "B", "C"] {
      (size, span) = (draw_scale(edit rng, 1_000), draw_scale(edit rng, 100))
      shipped = draw_pumps(edit rng, size, span, F64(draw_scale(edit rng, 1_000)))
        + lives(failed: [], quiet: List.filled(rng.below(2), 100))
      ship(edit state, "pump {market} {batch}", shipped)
      parts.append(shipped.map(life => ModelPart {
        machine: 0,
        market,
        kind: "pump",
        batch,
        announced_by: 0,
        hours_run: life.hours,
        hours_reported: life.hours,
        is_broken: life.has_failed,
      }))
    }
  }

  by_market = parts.group_by(part => part.market).values()
  expect_ranking(state, "RANK pump", with_sums(by_market.flat_map(model_rows)))
  pair = by_market[0].filter(part => part.batch != "C")
  expect_ranking(state, "COMPARE pump DE A B", model_rows(pair))

  for batch in ["A", "B"] { expect decide(edit state, "APPROVE pump {batch}") == "OK\n" }
  screened = by_market.flat_map(each => rows_against(each, part => part.batch != "C"))
  expect_ranking(state, "SCREEN pump", with_sums(screened))
}

test "the drawn fleets have every level of evidence, and batches in several markets" {
  var words = Set<Text>()
  for seed in 0..30 {
    var rng = random.new(u64(seed))
    for line in reply_to(fleets.draw(edit rng).delivered_in_order(), "RANK pump").lines() {
      for word in line.words() { words.add(word) }
    }
  }

  expect Evidence.all.all(evidence => words.has(evidence.word)) and words.has("*")
}
