import random
import ./fleets { expect_same_figures }
import ./helpers { accept, ask, decide, reply_to, state_after, tell }
import ./samples { mistyped_fleet }

test "a unit that's excluded still takes reports, and they count once it's included" {
  var state = state_after(["UNIT W1 DE pump=P1", "HOURS W1 10"])
  expect decide(edit state, "EXCLUDE W1") == "OK\n"
  for line in ["UNIT W1 DE pump=P1", "FAIL W1 20 pump 1"] {
    expect tell(edit state, line) == "OK\n"
    expect reply_to(state, "CURVE pump DE P1") == Rejection.no_data.reply()
  }

  expect ask(state, "SHOW W1") == ["DE pump 1 P1 20 failed"]
  expect decide(edit state, "INCLUDE W1") == "OK\n"
  expect ask(state, "CURVE pump DE P1 20") == ["20 1 1 0.000000 - -"]
}

test "a decision that's repeated changes nothing, so one INCLUDE undoes two EXCLUDEs" {
  var state = state_after(["UNIT W1 DE pump=P1"])
  for (line, by, excluded_by) in [
    ("INCLUDE W1", "ann", "nobody"),
    ("EXCLUDE W1", "ann", "ann"),
    ("EXCLUDE W1", "bob", "ann"),
    ("INCLUDE W1", "bob", "nobody"),
    ("EXCLUDE W1", "bob", "bob"),
  ] {
    expect decide(edit state, line, by) == "OK\n"
    expect (state.unit("W1").excluded_by else "nobody") == excluded_by
  }
}

test "a decision on an unknown serial is refused, and isn't remembered" {
  var state = State()
  expect decide(edit state, "{each("EXCLUDE", "INCLUDE")} W1") == Rejection.no_unit.reply()
  for line in ["UNIT W1 DE pump=P1", "HOURS W1 0"] { expect tell(edit state, line) == "OK\n" }
  expect ask(state, "MARKETS") == ["pump DE 1"]
}

fn state_without_a1() -> State { state_after(mistyped_fleet.lines() + ["EXCLUDE A1"]) }

const repair_of_a1 = [
  "UNIT A1 DE pump=A motor=M",
  "HOURS A1 199999",
  "FAIL A1 150 pump 1",
  "REPLACE A1 150 pump 1 C",
]

const german_rows: List<Text> = [
  "DE A 2 1 1 0.83 1.41 0.666667 none",
  "DE B 2 1 1 1.17 0.71 0.833333 none",
]

test "excluding a mistyped unit takes it out of its batch's curve" {
  expect ask(state_after(mistyped_fleet.lines()), "CURVE pump DE A 100 5000")
    == ["100 3 1 0.666667 0.054073 0.945206", "5000 1 1 0.666667 0.054073 0.945206"]
  expect ask(state_without_a1(), "CURVE pump DE A 100 5000")
    == ["100 2 1 0.500000 0.005983 0.910410", "5000 0 1 - - -"]
}

test "an excluded unit is in no figure, whatever is reported about it afterward" {
  var state = state_without_a1()
  if each(false, true) { accept(edit state, repair_of_a1) }
  expect ask(state, "MARKETS") == ["pump DE 2", "pump FR 1"]
  expect reply_to(state, each("RANK motor", "CURVE pump DE C")) == Rejection.no_data.reply()
  expect ask(state, "COMPARE pump DE A B") == german_rows
  expect ask(state, "RANK pump") == [
    german_rows[0],
    "* A 3 1 1 0.83 1.41 0.666667 none",
    german_rows[1],
    "FR A 1 0 0 0.00 - - untested",
  ]
}

test "an excluded unit's reports are accepted, refused and shown as usual" {
  var state = state_without_a1()
  accept(edit state, repair_of_a1)
  expect tell(edit state, "FAIL A1 160 pump 1") == Rejection.conflict.reply()
  expect ask(state, "SHOW A1")
    == ["DE motor 1 M 199999 running", "DE pump 1 A 150 failed", "DE pump 2 C 199849 running"]
}

test "a market whose only unit is excluded has no ranking, and adds to no sum" {
  var state = state_without_a1()
  accept(edit state, ["EXCLUDE F1"])
  expect ask(state, "RANK pump") == german_rows
  expect reply_to(state, "RANK pump FR") == Rejection.no_data.reply()
}

test "an included unit comes back with all that was reported meanwhile" {
  var state = state_without_a1()
  accept(edit state, repair_of_a1)
  accept(edit state, ["EXCLUDE F1", "INCLUDE A1", "INCLUDE A1", "INCLUDE A2"], by: "bob")
  expect ask(state, "CURVE pump DE A 150") == ["150 2 2 0.333333 0.008962 0.774149"]
  expect ask(state, "MARKETS") == ["motor DE 1", "pump DE 3"]
  expect ask(state, "EXCLUDED") == ["F1 FR bob"]
}

test "EXCLUDED names the engineer whose EXCLUDE took effect" {
  var state = state_without_a1()
  accept(edit state, ["EXCLUDE F1", "EXCLUDE A1"], by: "bob")
  expect ask(state, "EXCLUDED") == ["A1 DE ann", "F1 FR bob"]
  accept(edit state, ["INCLUDE A1", "EXCLUDE A1"], by: "bob")
  expect ask(state, "EXCLUDED") == ["A1 DE bob", "F1 FR bob"]
}

test "excluded units are as if never reported, and included ones as if never excluded" (seed: u64) {
  var rng = random.new(seed)
  var fleet = fleets.draw(edit rng)
  var state = fleet.delivered_in_any_order(edit rng)
  serials = fleet.excluded.keys().map(machine => "W{machine}")

  var without = State()
  for message in fleet.sent {
    if serials.any(serial => message.line.words().get(1) == serial) { continue }
    expect tell(edit without, message.line) == "OK\n"
  }

  expect_same_figures(state, without)

  for serial in serials { expect decide(edit state, "INCLUDE {serial}") == "OK\n" }
  expect_same_figures(state, fleet.delivered_in_order())
  expect ask(state, "EXCLUDED") == []
}

// ## Approvals

test "an approval keeps the name of the engineer whose APPROVE took effect" {
  var state = state_after(["UNIT W1 DE pump=P1"])
  steps: List<(Text, Text, Text)> = [
    ("UNAPPROVE", "ann", ""),
    ("APPROVE", "ann", "pump P1 ann"),
    ("APPROVE", "bob", "pump P1 ann"),
    ("UNAPPROVE", "bob", ""),
    ("APPROVE", "bob", "pump P1 bob"),
  ]
  for (command, by, listed) in steps {
    expect decide(edit state, "{command} pump P1", by) == "OK\n"
    expect ask(state, "APPROVED").join(", ") == listed
  }
}

test "a batch that no unit has had is refused, and isn't remembered" {
  var state = state_after(["UNIT W1 DE pump=P10 pump2=P1 motor=P1"])
  expect decide(edit state, "{each("APPROVE", "UNAPPROVE")} pump P1") == Rejection.no_data.reply()
  expect tell(edit state, "UNIT W2 DE pump=P1") == "OK\n"
  expect reply_to(state, "APPROVED") == "OK 0 kind batch by\n"
}

test "a batch can be approved whichever market it's in, even as an excluded unit's replacement" {
  markets = ["D", "DE", "DE2", "de"]
  var state = State()
  for market in markets {
    expect tell(edit state, "UNIT {market} {market} pump=A") == "OK\n"
  }

  serial = each(markets)
  expect tell(edit state, "REPLACE {serial} 5 pump 1 B") == "OK\n"
  if each(false, true) {
    for market in markets { expect decide(edit state, "EXCLUDE {market}") == "OK\n" }
  }

  expect decide(edit state, "{each("APPROVE", "UNAPPROVE")} pump B") == "OK\n"
}

test "APPROVED is in order of kind and then batch, even if one name begins with another" {
  names = ["B", "B-", "B1", "B10", "B2", "B_", "b"]
  var state = State()
  for kind in reverse names {
    for batch in reverse names {
      expect tell(edit state, "UNIT {kind}/{batch} DE {kind}={batch}") == "OK\n"
      expect decide(edit state, "APPROVE {kind} {batch}") == "OK\n"
    }
  }

  expect ask(state, "APPROVED") == names.flat_map(kind => names.map(batch => "{kind} {batch} ann"))
}
