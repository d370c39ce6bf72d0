import random
import ./fleets { expect_same_figures }
import ./helpers { ask, decide, reply_to, state_after, tell }

const registration = "UNIT W1 DE pump=P1 motor=M1"

const history = [
  "HOURS W1 100",
  "FAIL W1 300 pump 1",
  "REPLACE W1 310 pump 1 P2",
  "REPLACE W1 400 pump 2 P3",
  "FAIL W1 400 pump 3",
  "REPLACE W1 400 pump 3 P3",
  "HOURS W1 1000",
]

const outcome = """
  OK 5 market kind number batch hours last_seen
  DE motor 1 M1 1000 running
  DE pump 1 P1 300 failed
  DE pump 2 P2 90 removed
  DE pump 3 P3 0 failed
  DE pump 4 P3 600 running

  """

test "a unit's reports give each part its own life" {
  var state = state_after([registration])
  for line in history { expect tell(edit state, line) == "OK\n" }
  expect reply_to(state, "SHOW W1") == outcome
}

type Position = Int where 0 <= it < 7

test "reports that are late, early or repeated come to the same thing" (early: List<Position>) {
  var state = state_after([registration])
  for position in early {
    // A report about a replacement can't be taken until the replacement is known.
    reply = tell(edit state, history[position])
    expect reply == "OK\n" or (position is 3..=5 and reply == Rejection.no_part.reply())
  }

  expect tell(edit state, "UNIT W1 DE motor=M1 pump=P1") == "OK\n"
  for line in history { expect tell(edit state, line) == "OK\n" }
  for position in early { expect tell(edit state, history[position]) == "OK\n" }
  expect tell(edit state, registration) == "OK\n"
  expect reply_to(state, "SHOW W1") == outcome
}

test "a rejected report is told why, and doesn't even move the meter" {
  var state = state_after([registration, "FAIL W1 300 pump 1"])
  for (line, rejection) in [
    ("HOURS W2 900", Rejection.no_unit),
    ("FAIL W1 900 drum 1", Rejection.no_part),
    ("FAIL W1 900 pump 2", Rejection.no_part),
    ("FAIL W1 900 pump 1", Rejection.conflict),
    ("REPLACE W1 299 pump 1 P2", Rejection.conflict),
    ("UNIT W1 FR pump=P1 motor=M1", Rejection.conflict),
    ("UNIT W1 DE pump=P2 motor=M1", Rejection.conflict),
    ("UNIT W1 DE pump=P1", Rejection.conflict),
  ] {
    expect tell(edit state, line) == rejection.reply()
  }

  expect ask(state, "SHOW W1") == ["DE motor 1 M1 300 running", "DE pump 1 P1 300 failed"]
}

test "units with no accepted reading change no figure, whatever else is done to them" (seed: u64) {
  var rng = random.new(seed)
  var fleet = fleets.draw(edit rng)
  without = fleet.delivered_in_any_order(edit rng)

  var state = copy without
  for i in 0..30 {
    [market, kind, batch] = [fleets.markets, fleets.kinds, fleets.batches].map(
      names => names[rng.below(names.size)]
    ) else panic("there are three")
    unit: Text = "UNIT stock{i} {market} {kind}={batch}"
    expect tell(edit state, unit) == "OK\n"
    for _ in 0..rng.below(4) {
      match rng.below(4) {
        0 => expect tell(edit state, unit) == "OK\n"
        1 => expect tell(edit state, "FAIL stock{i} 5 {kind} 2") == Rejection.no_part.reply()
        2 => expect decide(edit state, "EXCLUDE stock{i}") == "OK\n"
        else => expect decide(edit state, "INCLUDE stock{i}") == "OK\n"
      }
    }
  }

  expect_same_figures(state, without)
}
