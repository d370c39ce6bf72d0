import random
import ./fleets { Fleet, ModelPart }
import ./helpers { ask, decide, reply_to, ship, tell }
import ./parts { Life }
import ./samples { Age, draw_pumps, lives, pumps, spread }
import ./values { Hours }

// Each row's market, batch and evidence.
fn verdicts(state: State, query: Str) -> List<Text> {
  ask(state, query).map(row => {
    [market, batch, .., evidence] = row.words().list() else panic("a short row")
    "{market} {batch} {evidence}"
  })
}

test "the batch that fails sooner comes first, with the numbers behind that" {
  var state = State()
  ship(edit state, "pump DE good", pumps(1, 50))
  ship(edit state, "pump DE new", lives(failed: [], quiet: [99]))
  ship(edit state, "pump DE poor", pumps(9, 50))

  // 11 of the 1,024 ways to toss ten coins have nine heads or more.
  expect reply_to(state, "RANK pump DE") == """
    OK 3 market batch parts failed observed expected ratio p evidence
    DE poor 50 9 9 5.00 9.00 0.010742 weak
    DE good 50 1 1 5.00 0.11 0.999023 none
    DE new 1 0 0 0.00 - - untested

    """
  expect reply_to(state, "RANK {each("pump FR", "drum DE", "pum DE")}") == Rejection.no_data.reply()
}

test "a young batch is caught, though fewer of it have failed than of an old one" {
  var state = State()
  ship(edit state, "pump DE old", lives(List.filled(60, 4_000), List.filled(40, 5_000)))
  ship(edit state, "pump DE young", pumps(25, 100))
  expect ask(state, "RANK pump DE")
    == ["DE young 100 25 25 12.50 inf <0.000001 strong", "DE old 100 60 0 12.50 0.00 1.000000 none"]
}

// Hard water breaks a fifth of all pumps, and soft water a fiftieth.
fn state_with_two_markets() -> State {
  var state = State()
  ship(edit state, "pump hard A", pumps(100, 500))
  ship(edit state, "pump hard B", pumps(10, 50))
  ship(edit state, "pump soft A", pumps(1, 50))
  ship(edit state, "pump soft B", pumps(10, 500))
  state
}

test "a batch isn't blamed for having gone to a harsh market" {
  rows = ask(state_with_two_markets(), "RANK pump {each("hard", "soft")}")
  expect rows.size == 2 and rows.all(row => row.words().get(6) == "1.00" and row.ends_with(" none"))
}

test "nor is it blamed when its markets are added up" {
  rows = ask(state_with_two_markets(), "RANK pump")
  expect rows.size == 6 and rows.all(row => row.ends_with(" none"))
  expect rows.any(row => row.starts_with("* A 550 101 101 101.00 1.00 "))
}

test "evidence that's too thin in each market adds up across them" {
  var state = State()
  for market in ["DE", "FR", "IT", "PL"] {
    ship(edit state, "pump {market} good", pumps(0, 50))
    ship(edit state, "pump {market} poor", pumps(4, 50))
    expect verdicts(state, "RANK pump {market}") == ["{market} poor none", "{market} good none"]
  }

  expect ask(state, "RANK pump")[0] == "* poor 200 16 16 8.00 inf 0.000015 strong"
  expect reply_to(state, "RANK drum") == Rejection.no_data.reply()
}

test "one healthy machine with many hours doesn't hide a bad young batch" {
  var state = State()
  ship(edit state, "pump DE NEW", spread(10_000, hours: 200, failed: 300))
  ship(edit state, "pump DE OLD", spread(1_000, hours: 3_000, failed: 150))
  young_row = "DE NEW 10000 300 300 281.54 3.03 0.000034 strong"
  expect ask(state, "RANK pump DE")[0] == young_row

  expect tell(edit state, "HOURS pump/DE/NEW/10000 3000") == "OK\n"
  rows: List<Text> = [
    "DE NEW 10000 300 300 281.70 2.90 0.000046 strong",
    "DE OLD 1000 150 150 168.30 0.34 0.999985 none",
  ]
  expect ask(state, "RANK pump DE") == rows
  expect ask(state, "COMPARE pump DE NEW OLD") == rows
  expect decide(edit state, "APPROVE pump OLD") == "OK\n"
  expect ask(state, "SCREEN pump DE")[0] == "{rows[0]} 1000"
  expect ask(state, "RANK pump DE upto=200")[0] == young_row
}

test "markets that agree add up to stronger evidence, however unevenly a batch was spread" {
  var state = State()
  ship(edit state, "belt DE NEW", spread(9_500, hours: 1_000, failed: 570))
  ship(edit state, "belt DE OLD", spread(500, hours: 1_000, failed: 15))
  ship(edit state, "belt FR NEW", spread(500, hours: 1_000, failed: 30))
  ship(edit state, "belt FR OLD", spread(9_500, hours: 1_000, failed: 285))
  rows = ask(state, "RANK belt")
  expect rows.size == 6
  expect rows[0] == "* NEW 10000 600 600 570.82 2.03 0.000004 strong"
  expect rows[1] == "FR NEW 500 30 30 15.54 2.03 0.000510 moderate"
  expect rows[2] == "DE NEW 9500 570 570 555.29 2.03 0.001847 weak"

  expect decide(edit state, "APPROVE belt OLD") == "OK\n"
  expect ask(state, "SCREEN belt")[0] == "{rows[0]} 10000"
}

test "in a sum of markets, each failure keeps the chance that it had in its own" {
  var state = State()
  ship(edit state, "fan DE NEW", spread(1, hours: 100, failed: 1))
  ship(edit state, "fan DE OLD", spread(9, hours: 100, failed: 0))
  ship(edit state, "fan FR NEW", spread(9, hours: 100, failed: 1))
  ship(edit state, "fan FR OLD", spread(1, hours: 100, failed: 0))
  expect ask(state, "RANK fan") == [
    "* NEW 10 2 2 1.00 inf 0.090000 none",
    "DE NEW 1 1 1 0.10 inf 0.100000 none",
    "FR NEW 9 1 1 0.90 inf 0.900000 none",
    "DE OLD 9 0 0 0.90 0.00 1.000000 none",
    "FR OLD 1 0 0 0.10 0.00 1.000000 none",
    "* OLD 10 0 0 1.00 0.00 1.000000 none",
  ]
}

test "machines in a warehouse neither get a good batch accused nor hide a bad one" {
  var state = State()
  for names in ["valve DE OLD", "valve DE NEW", "door DE OLD"] {
    ship(edit state, names, spread(2_000, hours: 0, failed: 20))
  }

  ship(edit state, "door DE NEW", spread(2_000, hours: 0, failed: 200))
  for i in 0..each(0, 18_000) {
    expect tell(edit state, "UNIT W{i} DE valve=NEW door=NEW") == "OK\n"
  }

  expect ask(state, "RANK valve DE")
    == ["NEW", "OLD"].map(batch => "DE {batch} 2000 20 20 20.00 1.00 0.562685 none")
  expect ask(state, "RANK door DE")[0] == "DE NEW 2000 200 200 110.00 10.00 <0.000001 strong"
  expect ask(state, "CURVE door DE NEW 0") == ["0 2000 200 0.900000 0.886007 0.912361"]
}

// This is why README.md has gateways hold a failure until the unit's next routine report.
test "a good young batch is accused while its hours lag behind its failures, by however little" {
  var state = State()
  for (batch, hours) in [("OLD", 3_000), ("NEW", 10)] {
    ship(edit state, "seal DE {batch}", spread(10_000, hours, failed: 0))
    for i in 11..=19 {
      expect tell(edit state, "FAIL seal/DE/{batch}/{i} {i} seal 1") == "OK\n"
    }
  }

  expect verdicts(state, "RANK seal DE") == ["DE NEW strong", "DE OLD none"]

  for i in 1..=10_000 {
    expect tell(edit state, "HOURS seal/DE/NEW/{i} 19") == "OK\n"
  }

  expect ask(state, "RANK seal DE")
    == ["NEW", "OLD"].map(batch => "DE {batch} 10000 9 9 9.00 1.00 0.592735 none")
}

test "batches that share no market are never compared" {
  var state = State()
  ship(edit state, "pump DE A", pumps(40, 50))
  ship(edit state, "pump DE2 B", pumps(0, 50))
  for line in ["UNIT W1 DE motor=B", "HOURS W1 0"] { expect tell(edit state, line) == "OK\n" }
  expect verdicts(state, "RANK pump") == ["DE A untested", "DE2 B untested"]
  expect reply_to(state, "COMPARE pump DE A B") == Rejection.no_data.reply()
}

test "comparing two batches shows a poor one that a worse one hides" {
  var state = State()
  ship(edit state, "pump DE awful", pumps(90, 100))
  ship(edit state, "pump DE poor", pumps(20, 100))
  ship(edit state, "pump DE good", pumps(0, 100))
  expect verdicts(state, "RANK pump DE") == ["DE awful strong", "DE poor none", "DE good none"]
  expect verdicts(state, "COMPARE pump DE good poor") == ["DE poor strong", "DE good none"]
  expect reply_to(state, "COMPARE pump DE good good") == Rejection.same.reply()
}

test "screening shows a poor batch that a worse one hides, and an approved one that has gone bad" {
  var state = State()
  ship(edit state, "pump DE awful", pumps(90, 100))
  ship(edit state, "pump DE poor", pumps(20, 100))
  ship(edit state, "pump DE good", pumps(0, 100))
  expect decide(edit state, "APPROVE pump good") == "OK\n"
  poor_row = "DE poor 100 20 20 10.00 inf <0.000001 strong 100"
  expect ask(state, "SCREEN pump DE")[1..] == [poor_row, "DE good 100 0 0 0.00 - - untested 0"]

  expect decide(edit state, "APPROVE pump poor") == "OK\n"
  expect ask(state, "SCREEN pump DE")[1] == poor_row
}

// Of 100 seals in each batch that ran for 1,000 hours, `failed` broke down, `gap` hours apart.
fn state_with_seals() -> State {
  var state = State()
  for (batch, failed, gap) in [("GOOD", 2, 400), ("POOR", 15, 60), ("AWFUL", 80, 10)] {
    seals = lives(List.filled_by(failed, i => (i + 1) * gap), List.filled(100 - failed, 1_000))
    ship(edit state, "seal DE {batch}", seals)
  }

  state
}

test "with nothing approved, every batch is untested" {
  rows = ask(state_with_seals(), "SCREEN seal DE")
  expect rows.size == 3 and rows.all(row => row.ends_with(" untested 0"))
}

test "a poor batch that ranks as good is caught against an approved one, over its whole life" {
  var state = state_with_seals()
  expect decide(edit state, "APPROVE seal GOOD") == "OK\n"
  expect ask(state, "RANK seal DE")[1] == "DE POOR 100 15 15 36.30 0.31 1.000000 none"
  expect ask(state, "SCREEN seal DE") == [
    "DE AWFUL 100 80 80 29.72 79.65 <0.000001 strong 100",  // Without bands, it's 79.66.
    "DE POOR 100 15 15 8.20 8.05 0.000732 moderate 100",
    "DE GOOD 100 2 0 0.00 - - untested 0",
  ]
}

test "with every batch approved, SCREEN has the rows of RANK" {
  var state = state_with_seals()
  for batch in ["GOOD", "POOR", "AWFUL"] {
    expect decide(edit state, "APPROVE seal {batch}") == "OK\n"
  }

  expect ask(state, "SCREEN seal DE") == ask(state, "RANK seal DE").map(row => "{row} 200")
}

test "rows that tie are in order of market and then batch" {
  var state = State()
  for market in ["FR", "DE"] {
    for batch in ["B", "A"] {
      ship(edit state, "pump {market} {batch}", lives(failed: [10], quiet: []))
    }
  }

  expect ask(state, "RANK pump") == [
    "* A 2 2 2 2.00 1.00 0.687500 none",
    "* B 2 2 2 2.00 1.00 0.687500 none",
    "DE A 1 1 1 1.00 1.00 0.750000 none",
    "DE B 1 1 1 1.00 1.00 0.750000 none",
    "FR A 1 1 1 1.00 1.00 0.750000 none",
    "FR B 1 1 1 1.00 1.00 0.750000 none",
  ]
}

test "an approved batch is no baseline, and has no row, until one of its units has a reading" {
  var state = State()
  for batch in ["A", "B"] {
    ship(edit state, "pump DE {batch}", lives(failed: [10], quiet: []))
  }

  expect tell(edit state, "UNIT T5 DE pump=G") == "OK\n"
  expect decide(edit state, "APPROVE pump G") == "OK\n"
  expect ask(state, "SCREEN pump DE")
    == ["DE A 1 1 0 0.00 - - untested 0", "DE B 1 1 0 0.00 - - untested 0"]

  expect tell(edit state, "HOURS T5 10") == "OK\n"
  expect ask(state, "SCREEN pump DE") == [
    "DE A 1 1 1 0.50 inf 0.500000 none 1",
    "DE B 1 1 1 0.50 inf 0.500000 none 1",
    "DE G 1 0 0 0.00 - - untested 0",
  ]
}

test "rows that tie are in order of batch, whichever are approved" {
  var state = State()
  for batch in ["A", "B", "C"] { ship(edit state, "pump DE {batch}", pumps(0, 1)) }
  expect decide(edit state, "APPROVE pump {each("A", "B", "C")}") == "OK\n"
  expect ask(state, "SCREEN pump").map(row => "{row[..4]}") == ["DE A", "DE B", "DE C"]
}

test "a batch that fails young is caught by upto, though its later life is good" {
  var state = State()
  ship(edit state, "pump DE early", lives(List.filled(66, 100), List.filled(1_934, 5_000)))
  failures: List<Hours> = List.filled(32, 100) + List.filled(400, 4_000)
  ship(edit state, "pump DE usual", lives(failures, List.filled(3_568, 5_000)))
  expect verdicts(state, "RANK pump DE") == ["DE usual strong", "DE early none"]
  expect verdicts(state, "RANK pump DE upto=100") == ["DE early strong", "DE usual none"]
  expect verdicts(state, "RANK pump DE upto=99") == ["DE early untested", "DE usual untested"]
}

type Batch = a | b | c

// Each pump has a batch and a life, and then another fate that it could have had past `upto`.
test "what becomes of a part past upto changes no answer" (
  upto: Age,
  drawn: List<(Batch, Age, Bool, Age, Bool)>,
) {
  var state = State(), other = State()
  for batch in Batch.all {
    own = drawn.filter(pump => pump.0 == batch)
    ship(edit state, "pump DE {batch}", own.map(pump => Life { hours: pump.1, has_failed: pump.2 }))
    ship(edit other, "pump DE {batch}", own.map(((_, hours, has_failed, more, fails_later)) => {
      if hours < upto or (hours == upto and has_failed) { return Life { hours, has_failed } }
      Life { hours: upto + more, has_failed: more > 0 and fails_later }
    }))
  }

  for line in ["APPROVE pump a", "APPROVE pump b"] {
    expect decide(edit state, line) == decide(edit other, line)
  }

  for query in ["RANK pump", "RANK pump DE", "COMPARE pump DE a b", "SCREEN pump DE"] {
    expect reply_to(state, "{query} upto={upto}") == reply_to(other, "{query} upto={upto}")
  }
}

// The cells of a batch's row from `parts` to `p`. Its evidence depends on how many rows are tested.
fn figures_of(batch: Batch, state: State, query: Str) -> Text? {
  row = try reply_to(state, query).lines().first_where(line => line.starts_with("DE {batch} "))
  row.words().list()[2..8].join(" ")
}

test "a batch's screening is its comparison with the approved parts alone, made into one batch" (
  approved: Set<Batch>,
  drawn: List<(Batch, Age, Bool)>,
) {
  own = each(Batch.all)
  var state = State(), merged = State(), baseline = List<Life>()
  for batch in Batch.all {
    shipped = lives([3], []) + drawn
      .filter(pump => pump.0 == batch)
      .map(pump => Life { hours: pump.1, has_failed: pump.2 })
    ship(edit state, "pump DE {batch}", shipped)
    if approved.has(batch) { expect decide(edit state, "APPROVE pump {batch}") == "OK\n" }
    if batch == own {
      ship(edit merged, "pump DE {batch}", shipped)
    } else if approved.has(batch) {
      baseline.append(shipped)
    }
  }

  ship(edit merged, "pump DE baseline", baseline)
  query: Text = if baseline.is_empty() { "RANK pump DE" } else { "COMPARE pump DE {own} baseline" }
  expect figures_of(own, state, "SCREEN pump DE") is some(figures)
    and figures_of(own, merged, query) == figures
}

test "batches that can't be tested don't weaken the evidence against one that can" {
  var state = State()
  ship(edit state, "pump DE good", pumps(1, 50))
  ship(edit state, "pump DE poor", pumps(9, 50))
  for i in 0..5 {
    ship(edit state, "pump DE new{i}", lives(failed: [], quiet: [99]))
  }

  // A p-value of 0.0107 is weak evidence in two tests, and would be none in seven.
  expect verdicts(state, "RANK pump DE")[0] == "DE poor weak"
}

test "of two batches whose p-values are too small for a float, the faster to fail comes first" {
  comparisons = each([900, 1_000], [1_000, 900]).map(observed => Comparison {
    market: "DE",
    batch: "P1",
    parts: 1_000,
    failed: observed,
    baseline: 37_000,
    tally: log_rank.compare([pumps(observed, 1_000), pumps(1_900 - observed, 37_000)])[0],
  })

  expect comparisons.all(comparison => comparison.tally.p_value() == 0.0)
  expect rank(comparisons).map(finding => finding.comparison.failed) == [1_000, 900]
}

expect [0.0009, 0.001, 0.0099, 0.01, 0.049, 0.05].map(p => weigh(p, 1))
  == [:strong, :moderate, :moderate, :weak, :weak, :absent]

expect weigh(0.0009, 100) == :absent

// The evidence against five batches of very different sizes and ages. The first one's pumps fail
// `factor` times as fast as the others'.
fn evidence_in_trial(edit rng: random.Rng, factor: F64) -> List<Evidence> {
  var batches: List<List<Life>> = [draw_pumps(edit rng, 150, 1_000, 20_000.0 / factor)]
  for (size, span) in [(3, 300), (20, 500), (100, 4_000), (400, 2_000)] {
    batches.push(draw_pumps(edit rng, size, span, 20_000.0))
  }

  tallies = log_rank.compare(batches)
  tallies.map(tally => weigh(tally.p_value(), tallies.count(each => each.is_tested())))
}

test "when batches are alike, fewer than one ranking in twenty accuses any" {
  var rng = random.new(1)
  trials = List.filled_by(1_000, _ => evidence_in_trial(edit rng, 1.0))
  expect trials.count(trial => trial.any(evidence => evidence is :weak | :moderate | :strong)) < 50
  expect trials.count(trial => trial.any(evidence => evidence is :moderate | :strong)) < 10
}

test "a batch that fails five times as fast is nearly always caught while most of it still runs" {
  var rng = random.new(2)
  trials = List.filled_by(200, _ => evidence_in_trial(edit rng, 5.0))
  expect trials.count(trial => trial[0] is :weak | :moderate | :strong) >= 180
}

// ## Every printed row, against a model that works from README.md and the parts' own stopwatches

// The parts that the batch, and those that it's held against, had at risk when one of them failed.
data ModelFailure { ours: F64, theirs: F64 }

// The chance that it's the batch's, if that fails `ratio` times as fast.
fn ModelFailure.chance(self, ratio: F64 = 1.0) -> F64 { ratio * @ours / (ratio * @ours + @theirs) }

data ModelRow {
  market: Text,
  batch: Text,
  parts: Int = 0,
  failed: Int = 0,
  observed: Int = 0,
  expected: F64 = 0.0,
  failures: List<ModelFailure> = [],
  baseline: Int? = none,
}

// A row for each batch of these parts, which are all of one kind and from one market.
fn model_rows(parts: [ModelPart]) -> List<ModelRow> {
  oldest = parts.map(part => part.hours_reported).max() else 0
  parts.group_by(part => part.batch).map((batch, own) => {
    failed = own.count(part => part.is_broken)
    var row = ModelRow { market: own[0].market, batch, parts: own.size, failed }
    for age in 0..=oldest {
      at_risk = parts.filter(part => part.hours_reported >= age)
      ours = at_risk.count(part => part.batch == batch)
      if ours == 0 or ours == at_risk.size { continue }
      failures = at_risk.filter(part => part.is_broken and part.hours_run == age)
      row.observed += failures.count(part => part.batch == batch)
      row.expected += F64(failures.size * ours) / F64(at_risk.size)
      failure = ModelFailure { ours: F64(ours), theirs: F64(at_risk.size - ours) }
      row.failures.grow_by(failures.size, failure)
    }

    row
  })
}

// The same rows, but with each batch against just the approved ones other than itself.
fn rows_against(parts: [ModelPart], is_approved: fn(ModelPart) -> Bool) -> List<ModelRow> {
  parts.group_by(part => part.batch).map((batch, own) => {
    baseline = parts.filter(part => part.batch != batch and is_approved(part))
    ModelRow { ..model_rows((copy own) + baseline)[0], baseline: baseline.size }
  })
}

fn screened_rows(parts: [ModelPart], fleet: Fleet) -> List<ModelRow> {
  rows_against(parts, part => fleet.approved.has((part.kind, part.batch)))
}

// Adds a row for each batch that went to several markets.
fn with_sums(rows: List<ModelRow>) -> List<ModelRow> {
  spread = rows.group_by(row => row.batch).values().filter(same => same.size > 1)
  rows + spread.map(same => ModelRow {
    market: "*",
    batch: same[0].batch,
    parts: same.sum(row => row.parts),
    failed: same.sum(row => row.failed),
    observed: same.sum(row => row.observed),
    expected: same.sum(row => row.expected),
    failures: same.flat_map(row => row.failures),
    baseline: same[0].baseline.map(_ => same.filter_map(row => row.baseline).sum()),
  })
}

// Deals out the failures one at a time, and keeps the chance of each count.
fn ModelRow.p_value(self) -> F64 {
  var exactly: List<F64> = [1.0]
  for failure in @failures {
    share = failure.chance()
    (missed, hit) = ((copy exactly) + [0.0], [0.0] + exactly)
    exactly = List.filled_by(hit.size, i => missed[i] * (1.0 - share) + hit[i] * share)
  }

  exactly[@observed..].sum()
}

// Halves the range that Cox's estimate is in, until nothing is left of it.
fn ModelRow.ratio(self) -> F64 {
  var low = 1e-20, high = 1e20
  for _ in 0..60 {
    middle = (low * high).sqrt()
    is_low = @failures.sum(failure => failure.chance(middle)) < F64(@observed)
    if is_low { low = middle } else { high = middle }
  }

  low
}

// The model adds its floats in another order, so a value that's within this much of a rounding
// point or a threshold may land on either side.
const float_error = 1e-9

// For speed, `ratio` may be off by 2% of its value, and `p` by 10%. These allow less: 0.2% for a
// `p` of one in a million, and 9% for the smallest float.
const ratio_error = 0.001

fn p_error(p: F64) -> F64 { (1.0 - max(p, F64.smallest_normal()).ln()) / 8_000.0 }

// `error` is the share of its value by which it may be off before it's rounded.
fn rounds_to(value: F64, places: Int, printed: Str, error: F64 = 0.0) -> Bool {
  shown = printed.to_float() else return false
  shown.to_fixed(places) == printed
    and shown.is_near(value, 0.5 / 10.0.powi(places) + value * error + float_error)
}

table model_evidence(in_thousands: Int) -> Str {
  0       => "strong"
  1..=9   => "moderate"
  10..=49 => "weak"
  else    => "none"
}

fn ModelRow.expect_printed_as(self, line: Str, tests: Size) {
  var cells = line.words().list()
  if @baseline is some(size) { expect cells.pop()?.to_int() == size }
  [_, _, parts, failed, observed, expected, ratio, p, evidence] =
    cells else panic("a row has nine cells besides its baseline")
  expect "{parts} {failed} {observed}" == "{@parts} {@failed} {@observed}"
  expect rounds_to(@expected, 2, expected)
  if @failures.is_empty() {
    expect "{ratio} {p} {evidence}" == "- - untested"
    return
  }

  if @observed == @failures.size {
    expect ratio == "inf"
  } else {
    expect rounds_to(@ratio(), 2, ratio, ratio_error)
  }

  chance = @p_value()
  (low, high) = (chance * (1.0 - p_error(chance)), chance * (1.0 + p_error(chance)))
  if p == "<0.000001" {
    expect low < 1e-6
  } else {
    expect high >= 1e-6 and rounds_to(chance, 6, p, p_error(chance))
  }

  expect [low, high].any(allowed => {
    corrected = allowed * F64(tests) * 1_000.0
    evidence == model_evidence(corrected.to_int_clamped(0, 1_000))
  })
}

// The answer has to have just these rows, with the strongest evidence first.
fn expect_ranking(state: State, query: Str, rows: [ModelRow]) {
  if rows.is_empty() {
    expect reply_to(state, query) == Rejection.no_data.reply()
    return
  }

  var left = copy rows, last_p_value = 0.0
  for line in ask(state, query) {
    at = left.find_where(row => line.starts_with("{row.market} {row.batch} "))
      else panic("{query} shouldn't have the row {line}")
    row = left.remove(at)
    row.expect_printed_as(line, rows.count(each => not each.failures.is_empty()))

    if row.failures.is_empty() {
      last_p_value = F64.infinity()
    } else {
      p_value = max(row.p_value(), F64.smallest_normal())
      expect p_value * (1.0 + p_error(p_value)) >= last_p_value
      last_p_value = max(last_p_value, p_value * (1.0 - p_error(p_value)))
    }
  }

  expect left == []
}

// In half of the runs, this gives the word that ends a query, and the parts as they were at its
// age.
fn draw_upto(edit rng: random.Rng, take parts: List<ModelPart>) -> (Text, List<ModelPart>) {
  if rng.below(2) == 0 { return ("", parts) }
  age = rng.below(8)
  for edit part in parts {
    if part.hours_reported > age {
      part = ModelPart { ..part, hours_run: age, hours_reported: age, is_broken: false }
    }
  }

  ("upto={age}", parts)
}

test "RANK, SCREEN and COMPARE print what the model works out for a drawn fleet" (seed: u64) {
  var rng = random.new(seed)
  var fleet = fleets.draw(edit rng)
  state = fleet.delivered_in_any_order(edit rng)
  (upto, counted) = draw_upto(edit rng, fleet.counted_parts())
  for kind in fleets.kinds {
    of_kind = counted.filter(part => part.kind == kind)
    by_market = of_kind.group_by(part => part.market).values()
    expect_ranking(state, "RANK {kind} {upto}", with_sums(by_market.flat_map(model_rows)))
    screened = by_market.flat_map(parts => screened_rows(parts, fleet))
    expect_ranking(state, "SCREEN {kind} {upto}", with_sums(screened))
    for market in fleets.markets {
      parts = of_kind.filter(part => part.market == market)
      expect_ranking(state, "RANK {kind} {market} {upto}", model_rows(parts))
      expect_ranking(state, "SCREEN {kind} {market} {upto}", screened_rows(parts, fleet))
      for first in fleets.batches {
        for second in fleets.batches.filter(batch => batch != first) {
          pair = model_rows(parts.filter(part => part.batch == first or part.batch == second))
          query: Text = "COMPARE {kind} {market} {first} {second} {upto}"
          expect_ranking(state, query, if pair.size == 2 { pair } else { [] })
        }
      }
    }
  }
}

// From 1 to `limit`, and as likely to be under 10 as between 10 and 100.
fn draw_scale(edit rng: random.Rng, limit: Int) -> Int {
  F64(limit).pow(rng.float()).round().to_int() else panic("it's finite")
}

test "the figures are the model's, however a batch's share differs between ages and markets" (
  seed: u64,
) {
  var rng = random.new(seed), state = State(), parts = List<ModelPart>()
  for market in ["DE", "FR"] {
    for batch in ["A", "B", "C"] {
      (size, span) = (draw_scale(edit rng, 1_000), draw_scale(edit rng, 100))
      shipped = draw_pumps(edit rng, size, span, F64(draw_scale(edit rng, 1_000)))
        + lives(failed: [], quiet: List.filled(rng.below(2), 100))
      ship(edit state, "pump {market} {batch}", shipped)
      parts.append(shipped.map(life => ModelPart {
        machine: 0,
        market,
        kind: "pump",
        batch,
        announced_by: 0,
        hours_run: life.hours,
        hours_reported: life.hours,
        is_broken: life.has_failed,
      }))
    }
  }

  by_market = parts.group_by(part => part.market).values()
  expect_ranking(state, "RANK pump", with_sums(by_market.flat_map(model_rows)))
  pair = by_market[0].filter(part => part.batch != "C")
  expect_ranking(state, "COMPARE pump DE A B", model_rows(pair))

  for batch in ["A", "B"] { expect decide(edit state, "APPROVE pump {batch}") == "OK\n" }
  screened = by_market.flat_map(each => rows_against(each, part => part.batch != "C"))
  expect_ranking(state, "SCREEN pump", with_sums(screened))
}

test "the drawn fleets have every level of evidence, and batches in several markets" {
  var words = Set<Text>()
  for seed in 0..30 {
    var rng = random.new(u64(seed))
    for line in reply_to(fleets.draw(edit rng).delivered_in_order(), "RANK pump").lines() {
      for word in line.words() { words.add(word) }
    }
  }

  expect Evidence.all.all(evidence => words.has(evidence.word)) and words.has("*")
}
