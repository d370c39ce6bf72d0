import random
import ./helpers { accept, ask, decide, reply_to, ship, state_after, tell }
import ./parts { Life }
import ./samples { Age, draw_pumps, lives, pumps, spread, valve_fleet }
import ./values { Hours }

// Each row's market, batch and evidence.
fn verdicts(state: State, query: Str) -> List<Text> {
  ask(state, query).map(row => {
    [market, batch, .., evidence] = row.words().list() else panic("a short row")
    "{market} {batch} {evidence}"
  })
}

test "the batch that fails sooner comes first, with the numbers behind that" {
  var state = State()
  ship(edit state, "pump DE good", pumps(1, 50))
  ship(edit state, "pump DE new", lives(failed: [], quiet: [99]))
  ship(edit state, "pump DE poor", pumps(9, 50))

  // 11 of the 1,024 ways to toss ten coins have nine heads or more.
  expect reply_to(state, "RANK pump DE") == """
    OK 3 market batch parts failed observed expected ratio p evidence
    DE poor 50 9 9 5.00 9.00 0.010742 weak
    DE good 50 1 1 5.00 0.11 0.999023 none
    DE new 1 0 0 0.00 - - untested

    """
  expect reply_to(state, "RANK {each("pump FR", "drum DE", "pum DE")}") == Rejection.no_data.reply()
}

test "a young batch is caught, though fewer of it have failed than of an old one" {
  var state = State()
  ship(edit state, "pump DE old", lives(List.filled(60, 4_000), List.filled(40, 5_000)))
  ship(edit state, "pump DE young", pumps(25, 100))
  expect ask(state, "RANK pump DE")
    == ["DE young 100 25 25 12.50 inf <0.000001 strong", "DE old 100 60 0 12.50 0.00 1.000000 none"]
}

// Hard water breaks a fifth of all pumps, and soft water a fiftieth.
fn state_with_two_markets() -> State {
  var state = State()
  ship(edit state, "pump hard A", pumps(100, 500))
  ship(edit state, "pump hard B", pumps(10, 50))
  ship(edit state, "pump soft A", pumps(1, 50))
  ship(edit state, "pump soft B", pumps(10, 500))
  state
}

test "a batch isn't blamed for having gone to a harsh market" {
  rows = ask(state_with_two_markets(), "RANK pump {each("hard", "soft")}")
  expect rows.size == 2 and rows.all(row => row.words().get(6) == "1.00" and row.ends_with(" none"))
}

test "nor is it blamed when its markets are added up" {
  rows = ask(state_with_two_markets(), "RANK pump")
  expect rows.size == 6 and rows.all(row => row.ends_with(" none"))
  expect rows.any(row => row.starts_with("* A 550 101 101 101.00 1.00 "))
}

test "evidence that's too thin in each market adds up across them" {
  var state = State()
  for market in ["DE", "FR", "IT", "PL"] {
    ship(edit state, "pump {market} good", pumps(0, 50))
    ship(edit state, "pump {market} poor", pumps(4, 50))
    expect verdicts(state, "RANK pump {market}") == ["{market} poor none", "{market} good none"]
  }

  expect ask(state, "RANK pump")[0] == "* poor 200 16 16 8.00 inf 0.000015 strong"
  expect reply_to(state, "RANK drum") == Rejection.no_data.reply()
}

test "one healthy machine with many hours doesn't hide a bad young batch" {
  var state = State()
  ship(edit state, "pump DE NEW", spread(10_000, hours: 200, failed: 300))
  ship(edit state, "pump DE OLD", spread(1_000, hours: 3_000, failed: 150))
  young_row = "DE NEW 10000 300 300 281.54 3.03 0.000034 strong"
  expect ask(state, "RANK pump DE")[0] == young_row

  expect tell(edit state, "HOURS pump/DE/NEW/10000 3000") == "OK\n"
  rows: List<Text> = [
    "DE NEW 10000 300 300 281.70 2.90 0.000046 strong",
    "DE OLD 1000 150 150 168.30 0.34 0.999985 none",
  ]
  expect ask(state, "RANK pump DE") == rows
  expect ask(state, "COMPARE pump DE NEW OLD") == rows
  expect decide(edit state, "APPROVE pump OLD") == "OK\n"
  expect ask(state, "SCREEN pump DE")[0] == "{rows[0]} 1000"
  expect ask(state, "RANK pump DE upto=200")[0] == young_row
}

test "markets that agree add up to stronger evidence, however unevenly a batch was spread" {
  var state = State()
  ship(edit state, "belt DE NEW", spread(9_500, hours: 1_000, failed: 570))
  ship(edit state, "belt DE OLD", spread(500, hours: 1_000, failed: 15))
  ship(edit state, "belt FR NEW", spread(500, hours: 1_000, failed: 30))
  ship(edit state, "belt FR OLD", spread(9_500, hours: 1_000, failed: 285))
  rows = ask(state, "RANK belt")
  expect rows.size == 6
  expect rows[0] == "* NEW 10000 600 600 570.82 2.03 0.000004 strong"
  expect rows[1] == "FR NEW 500 30 30 15.54 2.03 0.000510 moderate"
  expect rows[2] == "DE NEW 9500 570 570 555.29 2.03 0.001847 weak"

  expect decide(edit state, "APPROVE belt OLD") == "OK\n"
  expect ask(state, "SCREEN belt")[0] == "{rows[0]} 10000"
}

test "in a sum of markets, each failure keeps the chance that it had in its own" {
  var state = State()
  ship(edit state, "fan DE NEW", spread(1, hours: 100, failed: 1))
  ship(edit state, "fan DE OLD", spread(9, hours: 100, failed: 0))
  ship(edit state, "fan FR NEW", spread(9, hours: 100, failed: 1))
  ship(edit state, "fan FR OLD", spread(1, hours: 100, failed: 0))
  expect ask(state, "RANK fan") == [
    "* NEW 10 2 2 1.00 inf 0.090000 none",
    "DE NEW 1 1 1 0.10 inf 0.100000 none",
    "FR NEW 9 1 1 0.90 inf 0.900000 none",
    "DE OLD 9 0 0 0.90 0.00 1.000000 none",
    "FR OLD 1 0 0 0.10 0.00 1.000000 none",
    "* OLD 10 0 0 1.00 0.00 1.000000 none",
  ]
}

test "machines in a warehouse neither get a good batch accused nor hide a bad one" {
  var state = State()
  for names in ["valve DE OLD", "valve DE NEW", "door DE OLD"] {
    ship(edit state, names, spread(2_000, hours: 0, failed: 20))
  }

  ship(edit state, "door DE NEW", spread(2_000, hours: 0, failed: 200))
  for i in 0..each(0, 18_000) {
    expect tell(edit state, "UNIT W{i} DE valve=NEW door=NEW") == "OK\n"
  }

  expect ask(state, "RANK valve DE")
    == ["NEW", "OLD"].map(batch => "DE {batch} 2000 20 20 20.00 1.00 0.562685 none")
  expect ask(state, "RANK door DE")[0] == "DE NEW 2000 200 200 110.00 10.00 <0.000001 strong"
  expect ask(state, "CURVE door DE NEW 0") == ["0 2000 200 0.900000 0.886007 0.912361"]
}

// This is why README.md has gateways hold a failure until the unit's next routine report.
test "a good young batch is accused while its hours lag behind its failures, by however little" {
  var state = State()
  for (batch, hours) in [("OLD", 3_000), ("NEW", 10)] {
    ship(edit state, "seal DE {batch}", spread(10_000, hours, failed: 0))
    for i in 11..=19 {
      expect tell(edit state, "FAIL seal/DE/{batch}/{i} {i} seal 1") == "OK\n"
    }
  }

  expect verdicts(state, "RANK seal DE") == ["DE NEW strong", "DE OLD none"]

  for i in 1..=10_000 {
    expect tell(edit state, "HOURS seal/DE/NEW/{i} 19") == "OK\n"
  }

  expect ask(state, "RANK seal DE")
    == ["NEW", "OLD"].map(batch => "DE {batch} 10000 9 9 9.00 1.00 0.592735 none")
}

test "batches that share no market are never compared" {
  var state = State()
  ship(edit state, "pump DE A", pumps(40, 50))
  ship(edit state, "pump DE2 B", pumps(0, 50))
  for line in ["UNIT W1 DE motor=B", "HOURS W1 0"] { expect tell(edit state, line) == "OK\n" }
  expect verdicts(state, "RANK pump") == ["DE A untested", "DE2 B untested"]
  expect reply_to(state, "COMPARE pump DE A B") == Rejection.no_data.reply()
}

test "comparing two batches shows a poor one that a worse one hides" {
  var state = State()
  ship(edit state, "pump DE awful", pumps(90, 100))
  ship(edit state, "pump DE poor", pumps(20, 100))
  ship(edit state, "pump DE good", pumps(0, 100))
  expect verdicts(state, "RANK pump DE") == ["DE awful strong", "DE poor none", "DE good none"]
  expect verdicts(state, "COMPARE pump DE good poor") == ["DE poor strong", "DE good none"]
  expect reply_to(state, "COMPARE pump DE good good") == Rejection.same.reply()
}

test "rows that tie are in order of market and then batch" {
  var state = State()
  for market in ["FR", "DE"] {
    for batch in ["B", "A"] {
      ship(edit state, "pump {market} {batch}", lives(failed: [10], quiet: []))
    }
  }

  expect ask(state, "RANK pump") == [
    "* A 2 2 2 2.00 1.00 0.687500 none",
    "* B 2 2 2 2.00 1.00 0.687500 none",
    "DE A 1 1 1 1.00 1.00 0.750000 none",
    "DE B 1 1 1 1.00 1.00 0.750000 none",
    "FR A 1 1 1 1.00 1.00 0.750000 none",
    "FR B 1 1 1 1.00 1.00 0.750000 none",
  ]
}

test "a batch that fails young is caught by upto, though its later life is good" {
  var state = State()
  ship(edit state, "pump DE early", lives(List.filled(66, 100), List.filled(1_934, 5_000)))
  failures: List<Hours> = List.filled(32, 100) + List.filled(400, 4_000)
  ship(edit state, "pump DE usual", lives(failures, List.filled(3_568, 5_000)))
  expect verdicts(state, "RANK pump DE") == ["DE usual strong", "DE early none"]
  expect verdicts(state, "RANK pump DE upto=100") == ["DE early strong", "DE usual none"]
  expect verdicts(state, "RANK pump DE upto=99") == ["DE early untested", "DE usual untested"]
}

test "with upto, a failure at exactly that age counts, and a later one doesn't" {
  state = state_after(valve_fleet.lines())
  expect ask(state, "COMPARE valve DE P X upto=100")
    == ["DE X 2 2 2 0.98 4.22 0.250000 none", "DE P 3 1 1 2.02 0.24 0.966667 none"]
  expect ask(state, "COMPARE valve DE P X upto=99")
    == ["DE X 2 1 1 0.65 2.12 0.550000 none", "DE P 3 1 1 1.35 0.47 0.900000 none"]
  expect ask(state, "RANK valve DE upto=100")
    is ["DE X 2 2 2 0.53 9.52 0.082011 none", "DE P 3 1 1 1.10 0.87 0.746032 none", _, _]
}

test "the highest upto changes no ranking" {
  state = state_after(valve_fleet.lines())
  expect ask(state, "RANK valve upto=200000") == ask(state, "RANK valve")
}

type Batch = a | b | c

// Each pump has a batch and a life, and then another fate that it could have had past `upto`.
test "what becomes of a part past upto changes no answer" (
  upto: Age,
  drawn: List<(Batch, Age, Bool, Age, Bool)>,
) {
  var state = State(), other = State()
  for batch in Batch.all {
    own = drawn.filter(pump => pump.0 == batch)
    ship(edit state, "pump DE {batch}", own.map(pump => Life { hours: pump.1, has_failed: pump.2 }))
    ship(edit other, "pump DE {batch}", own.map(((_, hours, has_failed, more, fails_later)) => {
      if hours < upto or (hours == upto and has_failed) { return Life { hours, has_failed } }
      Life { hours: upto + more, has_failed: more > 0 and fails_later }
    }))
  }

  for line in ["APPROVE pump a", "APPROVE pump b"] {
    expect decide(edit state, line) == decide(edit other, line)
  }

  for query in ["RANK pump", "RANK pump DE", "COMPARE pump DE a b", "SCREEN pump DE"] {
    expect reply_to(state, "{query} upto={upto}") == reply_to(other, "{query} upto={upto}")
  }
}

test "batches that can't be tested don't weaken the evidence against one that can" {
  var state = State()
  ship(edit state, "pump DE good", pumps(1, 50))
  ship(edit state, "pump DE poor", pumps(9, 50))
  for i in 0..5 {
    ship(edit state, "pump DE new{i}", lives(failed: [], quiet: [99]))
  }

  // A p-value of 0.0107 is weak evidence in two tests, and would be none in seven.
  expect verdicts(state, "RANK pump DE")[0] == "DE poor weak"
}

test "of two batches whose p-values are too small for a float, the faster to fail comes first" {
  comparisons = each([900, 1_000], [1_000, 900]).map(observed => Comparison {
    market: "DE",
    batch: "P1",
    parts: 1_000,
    failed: observed,
    baseline: 37_000,
    tally: log_rank.compare([pumps(observed, 1_000), pumps(1_900 - observed, 37_000)])[0],
  })

  expect comparisons.all(comparison => comparison.tally.p_value() == 0.0)
  expect rank(comparisons).map(finding => finding.comparison.failed) == [1_000, 900]
}

expect [0.0009, 0.001, 0.0099, 0.01, 0.049, 0.05].map(p => weigh(p, 1))
  == [:strong, :moderate, :moderate, :weak, :weak, :absent]

expect weigh(0.0009, 100) == :absent

// The evidence against five batches of very different sizes and ages. The first one's pumps fail
// `factor` times as fast as the others'.
fn evidence_in_trial(edit rng: random.Rng, factor: F64) -> List<Evidence> {
  var batches: List<List<Life>> = [draw_pumps(edit rng, 150, 1_000, 20_000.0 / factor)]
  for (size, span) in [(3, 300), (20, 500), (100, 4_000), (400, 2_000)] {
    batches.push(draw_pumps(edit rng, size, span, 20_000.0))
  }

  tallies = log_rank.compare(batches)
  tallies.map(tally => weigh(tally.p_value(), tallies.count(each => each.is_tested())))
}

test "when batches are alike, fewer than one ranking in twenty accuses any" {
  var rng = random.new(1)
  trials = List.filled_by(1_000, _ => evidence_in_trial(edit rng, 1.0))
  expect trials.count(trial => trial.any(evidence => evidence is :weak | :moderate | :strong)) < 50
  expect trials.count(trial => trial.any(evidence => evidence is :moderate | :strong)) < 10
}

test "a batch that fails five times as fast is nearly always caught while most of it still runs" {
  var rng = random.new(2)
  trials = List.filled_by(200, _ => evidence_in_trial(edit rng, 5.0))
  expect trials.count(trial => trial[0] is :weak | :moderate | :strong) >= 180
}

// ## Screening against approved batches

test "screening shows a poor batch that a worse one hides, and an approved one that has gone bad" {
  var state = State()
  ship(edit state, "pump DE awful", pumps(90, 100))
  ship(edit state, "pump DE poor", pumps(20, 100))
  ship(edit state, "pump DE good", pumps(0, 100))
  expect decide(edit state, "APPROVE pump good") == "OK\n"
  poor_row = "DE poor 100 20 20 10.00 inf <0.000001 strong 100"
  expect ask(state, "SCREEN pump DE")[1..] == [poor_row, "DE good 100 0 0 0.00 - - untested 0"]

  expect decide(edit state, "APPROVE pump poor") == "OK\n"
  expect ask(state, "SCREEN pump DE")[1] == poor_row
}

// Of 100 seals in each batch that ran for 1,000 hours, `failed` broke down, `gap` hours apart.
fn state_with_seals() -> State {
  var state = State()
  for (batch, failed, gap) in [("GOOD", 2, 400), ("POOR", 15, 60), ("AWFUL", 80, 10)] {
    seals = lives(List.filled_by(failed, i => (i + 1) * gap), List.filled(100 - failed, 1_000))
    ship(edit state, "seal DE {batch}", seals)
  }

  state
}

test "with nothing approved, every batch is untested" {
  rows = ask(state_with_seals(), "SCREEN seal DE")
  expect rows.size == 3 and rows.all(row => row.ends_with(" untested 0"))
}

test "a poor batch that ranks as good is caught against an approved one, over its whole life" {
  var state = state_with_seals()
  expect decide(edit state, "APPROVE seal GOOD") == "OK\n"
  expect ask(state, "RANK seal DE")[1] == "DE POOR 100 15 15 36.30 0.31 1.000000 none"
  expect ask(state, "SCREEN seal DE") == [
    "DE AWFUL 100 80 80 29.72 79.65 <0.000001 strong 100",  // Without bands, it's 79.66.
    "DE POOR 100 15 15 8.20 8.05 0.000732 moderate 100",
    "DE GOOD 100 2 0 0.00 - - untested 0",
  ]
}

test "with every batch approved, SCREEN has the rows of RANK" {
  var state = state_with_seals()
  for batch in ["GOOD", "POOR", "AWFUL"] {
    expect decide(edit state, "APPROVE seal {batch}") == "OK\n"
  }

  expect ask(state, "SCREEN seal DE") == ask(state, "RANK seal DE").map(row => "{row} 200")
}

test "an approved batch is no baseline, and has no row, until one of its units has a reading" {
  var state = State()
  for batch in ["A", "B"] {
    ship(edit state, "pump DE {batch}", lives(failed: [10], quiet: []))
  }

  expect tell(edit state, "UNIT T5 DE pump=G") == "OK\n"
  expect decide(edit state, "APPROVE pump G") == "OK\n"
  expect ask(state, "SCREEN pump DE")
    == ["DE A 1 1 0 0.00 - - untested 0", "DE B 1 1 0 0.00 - - untested 0"]

  expect tell(edit state, "HOURS T5 10") == "OK\n"
  expect ask(state, "SCREEN pump DE") == [
    "DE A 1 1 1 0.50 inf 0.500000 none 1",
    "DE B 1 1 1 0.50 inf 0.500000 none 1",
    "DE G 1 0 0 0.00 - - untested 0",
  ]
}

test "rows that tie are in order of batch, whichever are approved" {
  var state = State()
  for batch in ["A", "B", "C"] { ship(edit state, "pump DE {batch}", pumps(0, 1)) }
  expect decide(edit state, "APPROVE pump {each("A", "B", "C")}") == "OK\n"
  expect ask(state, "SCREEN pump").map(row => "{row[..4]}") == ["DE A", "DE B", "DE C"]
}

// The cells of a batch's row from `parts` to `p`. Its evidence depends on how many rows are tested.
fn figures_of(batch: Batch, state: State, query: Str) -> Text? {
  row = try reply_to(state, query).lines().first_where(line => line.starts_with("DE {batch} "))
  row.words().list()[2..8].join(" ")
}

test "a batch's screening is its comparison with the approved parts alone, made into one batch" (
  approved: Set<Batch>,
  drawn: List<(Batch, Age, Bool)>,
) {
  own = each(Batch.all)
  var state = State(), merged = State(), baseline = List<Life>()
  for batch in Batch.all {
    shipped = lives([3], []) + drawn
      .filter(pump => pump.0 == batch)
      .map(pump => Life { hours: pump.1, has_failed: pump.2 })
    ship(edit state, "pump DE {batch}", shipped)
    if approved.has(batch) { expect decide(edit state, "APPROVE pump {batch}") == "OK\n" }
    if batch == own {
      ship(edit merged, "pump DE {batch}", shipped)
    } else if approved.has(batch) {
      baseline.append(shipped)
    }
  }

  ship(edit merged, "pump DE baseline", baseline)
  query: Text = if baseline.is_empty() { "RANK pump DE" } else { "COMPARE pump DE {own} baseline" }
  expect figures_of(own, state, "SCREEN pump DE") is some(figures)
    and figures_of(own, merged, query) == figures
}

fn state_with_approved_valves() -> State {
  state_after(valve_fleet.lines() + ["APPROVE valve H", "APPROVE valve G"])
}

const screened_x = "DE X 2 2 2 0.58 inf 0.083333 none 4"
const screened_p = "DE P 3 2 2 0.90 inf 0.200000 none 4"
const screened_g = "DE G 2 1 1 0.67 inf 0.666667 none 2"
const screened_h = "DE H 2 0 0 0.33 0.00 1.000000 none 2"

test "each batch is screened against the approved ones other than itself, in its own market" {
  state = state_with_approved_valves()
  expect reply_to(state, "SCREEN valve DE") == """
    OK 4 market batch parts failed observed expected ratio p evidence baseline
    {screened_x}
    {screened_p}
    {screened_g}
    {screened_h}

    """
  expect ask(state, "SCREEN valve FR")
    == ["FR N 1 0 0 0.00 - - untested 0", "FR P 1 1 0 0.00 - - untested 0"]
}

test "approvals don't change RANK" {
  expect reply_to(state_with_approved_valves(), "RANK valve")
    == reply_to(state_after(valve_fleet.lines()), "RANK valve")
}

test "upto cuts the baseline's lives short too" {
  expect ask(state_with_approved_valves(), "SCREEN valve DE upto=100") == [
    screened_x,
    "DE P 3 1 1 0.50 inf 0.500000 none 4",
    "DE G 2 0 0 0.00 - - untested 2",
    "DE H 2 0 0 0.00 - - untested 2",
  ]
}

test "an approved batch whose only unit is excluded is no baseline, until that's included" {
  var state = state_with_approved_valves()
  accept(edit state, ["EXCLUDE V10", "APPROVE valve N"])
  expect ask(state, "SCREEN valve FR") == ["FR P 1 1 0 0.00 - - untested 0"]

  accept(edit state, ["INCLUDE V10"])
  expect ask(state, "SCREEN valve") == [
    screened_x,
    "* P 4 3 3 1.40 inf 0.100000 none 5",
    screened_p,
    "FR P 1 1 1 0.50 inf 0.500000 none 1",
    screened_g,
    screened_h,
    "FR N 1 0 0 0.00 - - untested 0",
  ]
}

test "a batch that's unapproved leaves the baseline" {
  var state = state_with_approved_valves()
  accept(edit state, ["UNAPPROVE valve H", "UNAPPROVE valve H", "UNAPPROVE valve X"])
  expect ask(state, "APPROVED") == ["valve G ann"]
  expect ask(state, "SCREEN valve DE") == [
    "DE X 2 2 2 0.83 inf 0.166667 none 2",
    "DE P 3 2 2 1.10 inf 0.300000 none 2",
    screened_h,
    "DE G 2 1 0 0.00 - - untested 0",
  ]
}
