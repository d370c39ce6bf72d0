import random
import ./helpers { ask, reply_to, tell }
import ./parts { Life }
import ./published { lives }
import ./values { Hours }

// Adds a unit for each life, with a pump from this batch.
fn ship(edit state: State, market: Str, batch: Str, pumps: [Life]) {
  for index, life in pumps {
    serial: Text = "{market}/{batch}/{index}"
    report: Text = if life.has_failed {
      "FAIL {serial} {life.hours} pump 1"
    } else {
      "HOURS {serial} {life.hours}"
    }

    expect tell(edit state, "UNIT {serial} {market} pump={batch}") == "OK\n"
    expect tell(edit state, report) == "OK\n"
  }
}

// Of `size` pumps that ran for 100 hours, `failed` broke down at the end.
fn pumps(failed: Size, size: Size) -> List<Life> {
  lives(List.filled(failed, 100), List.filled(size - failed, 100))
}

// Each row's market, batch and evidence.
fn verdicts(state: State, query: Str) -> List<Text> {
  ask(state, query).map(row => {
    [market, batch, .., evidence] = row.words().list() else panic("a short row")
    "{market} {batch} {evidence}"
  })
}

test "the batch that fails sooner comes first, with the numbers behind that" {
  var state = State()
  ship(edit state, "DE", "good", pumps(1, 50))
  ship(edit state, "DE", "new", lives(failed: [], quiet: [99]))
  ship(edit state, "DE", "poor", pumps(9, 50))

  // 11 of the 1,024 ways to toss ten coins have nine heads or more.
  expect reply_to(state, "RANK pump DE") == """
    OK 3 market batch parts failed observed expected ratio p evidence
    DE poor 50 9 9 5.00 9.00 0.010742 weak
    DE good 50 1 1 5.00 0.11 0.999023 none
    DE new 1 0 0 0.00 - - untested

    """
  expect reply_to(state, "RANK {each("pump FR", "drum DE", "pum DE")}") == Rejection.no_data.reply()
}

test "a young batch is caught, though fewer of it have failed than of an old one" {
  var state = State()
  ship(edit state, "DE", "old", lives(List.filled(60, 4_000), List.filled(40, 5_000)))
  ship(edit state, "DE", "young", pumps(25, 100))
  expect ask(state, "RANK pump DE")
    == ["DE young 100 25 25 12.50 inf <0.000001 strong", "DE old 100 60 0 12.50 0.00 1.000000 none"]
}

// Hard water breaks a fifth of all pumps, and soft water a fiftieth.
fn state_with_two_markets() -> State {
  var state = State()
  ship(edit state, "hard", "A", pumps(100, 500))
  ship(edit state, "hard", "B", pumps(10, 50))
  ship(edit state, "soft", "A", pumps(1, 50))
  ship(edit state, "soft", "B", pumps(10, 500))
  state
}

test "a batch isn't blamed for having gone to a harsh market" {
  rows = ask(state_with_two_markets(), "RANK pump {each("hard", "soft")}")
  expect rows.size == 2 and rows.all(row => row.words().get(6) == "1.00" and row.ends_with(" none"))
}

test "nor is it blamed when its markets are added up" {
  rows = ask(state_with_two_markets(), "RANK pump")
  expect rows.size == 6 and rows.all(row => row.ends_with(" none"))
  expect rows.any(row => row.starts_with("* A 550 101 101 101.00 1.00 "))
}

test "evidence that's too thin in each market adds up across them" {
  var state = State()
  for market in ["DE", "FR", "IT", "PL"] {
    ship(edit state, market, "good", pumps(0, 50))
    ship(edit state, market, "poor", pumps(4, 50))
    expect verdicts(state, "RANK pump {market}") == ["{market} poor none", "{market} good none"]
  }

  expect ask(state, "RANK pump")[0] == "* poor 200 16 16 8.00 inf 0.000015 strong"
  expect reply_to(state, "RANK drum") == Rejection.no_data.reply()
}

test "batches that share no market are never compared" {
  var state = State()
  ship(edit state, "DE", "A", pumps(40, 50))
  ship(edit state, "DE2", "B", pumps(0, 50))
  expect tell(edit state, "UNIT W1 DE motor=B") == "OK\n"
  expect verdicts(state, "RANK pump") == ["DE A untested", "DE2 B untested"]
  expect reply_to(state, "COMPARE pump DE A B") == Rejection.no_data.reply()
}

test "comparing two batches shows a poor one that a worse one hides" {
  var state = State()
  ship(edit state, "DE", "awful", pumps(90, 100))
  ship(edit state, "DE", "poor", pumps(20, 100))
  ship(edit state, "DE", "good", pumps(0, 100))
  expect verdicts(state, "RANK pump DE") == ["DE awful strong", "DE poor none", "DE good none"]
  expect verdicts(state, "COMPARE pump DE good poor") == ["DE poor strong", "DE good none"]
  expect reply_to(state, "COMPARE pump DE good good") == Rejection.same.reply()
}

expect [0.0009, 0.001, 0.0099, 0.01, 0.049, 0.05].map(p => weigh(p, 1))
  == [:strong, :moderate, :moderate, :weak, :weak, :absent]

expect weigh(0.0009, 100) == :absent

// Pumps with this mean life, each of which goes quiet at some time in its first `span` hours.
fn draw_pumps(edit rng: random.Rng, size: Size, span: Hours, mean_life: F64) -> List<Life> {
  List.filled_by(size, _ => {
    quiet_at = rng.below(span + 1)
    fails_at = (-mean_life * (1.0 - rng.float()).ln()).floor().to_int() else panic("it's finite")
    Life { hours: min(quiet_at, fails_at), has_failed: fails_at <= quiet_at }
  })
}

// The evidence against five batches of very different sizes and ages. The first one's pumps fail
// `factor` times as fast as the others'.
fn evidence_in_trial(edit rng: random.Rng, factor: F64) -> List<Evidence> {
  var batches: List<List<Life>> = [draw_pumps(edit rng, 150, 1_000, 20_000.0 / factor)]
  for (size, span) in [(3, 300), (20, 500), (100, 4_000), (400, 2_000)] {
    batches.push(draw_pumps(edit rng, size, span, 20_000.0))
  }

  tallies = log_rank.compare(batches)
  tallies.map(tally => weigh(tally.p_value(), tallies.count(each => each.is_tested())))
}

test "when batches are alike, fewer than one ranking in twenty accuses any" {
  var rng = random.new(1)
  trials = List.filled_by(1_000, _ => evidence_in_trial(edit rng, 1.0))
  expect trials.count(trial => trial.any(evidence => evidence is :weak | :moderate | :strong)) < 50
  expect trials.count(trial => trial.any(evidence => evidence is :moderate | :strong)) < 10
}

test "a batch that fails five times as fast is nearly always caught while most of it still runs" {
  var rng = random.new(2)
  trials = List.filled_by(200, _ => evidence_in_trial(edit rng, 5.0))
  expect trials.count(trial => trial[0] is :weak | :moderate | :strong) >= 180
}
