import random
import ./fleets { expect_same_figures }
import ./helpers { ask, decide, reply_to, state_after, tell }

test "a unit that's excluded still takes reports, and they count once it's included" {
  var state = state_after(["UNIT W1 DE pump=P1", "HOURS W1 10"])
  expect decide(edit state, "EXCLUDE W1") == "OK\n"
  for line in ["UNIT W1 DE pump=P1", "FAIL W1 20 pump 1"] {
    expect tell(edit state, line) == "OK\n"
    expect reply_to(state, "CURVE pump DE P1") == Rejection.no_data.reply()
  }

  expect ask(state, "SHOW W1") == ["DE pump 1 P1 20 failed"]
  expect decide(edit state, "INCLUDE W1") == "OK\n"
  expect ask(state, "CURVE pump DE P1 20") == ["20 1 1 0.000000 - -"]
}

test "a decision that's repeated changes nothing, so one INCLUDE undoes two EXCLUDEs" {
  var state = state_after(["UNIT W1 DE pump=P1"])
  for (line, by, excluded_by) in [
    ("INCLUDE W1", "ann", "nobody"),
    ("EXCLUDE W1", "ann", "ann"),
    ("EXCLUDE W1", "bob", "ann"),
    ("INCLUDE W1", "bob", "nobody"),
    ("EXCLUDE W1", "bob", "bob"),
  ] {
    expect decide(edit state, line, by) == "OK\n"
    expect (state.unit("W1").excluded_by else "nobody") == excluded_by
  }
}

test "a decision on an unknown serial is refused, and isn't remembered" {
  var state = State()
  expect decide(edit state, "{each("EXCLUDE", "INCLUDE")} W1") == Rejection.no_unit.reply()
  for line in ["UNIT W1 DE pump=P1", "HOURS W1 0"] { expect tell(edit state, line) == "OK\n" }
  expect ask(state, "MARKETS") == ["pump DE 1"]
}

test "excluded units are as if never reported, and included ones as if never excluded" (seed: u64) {
  var rng = random.new(seed)
  var fleet = fleets.draw(edit rng)
  var state = fleet.delivered_in_any_order(edit rng)
  serials = fleet.excluded.keys().map(machine => "W{machine}")

  var without = State()
  for message in fleet.sent {
    if serials.any(serial => message.line.words().get(1) == serial) { continue }
    expect tell(edit without, message.line) == "OK\n"
  }

  expect_same_figures(state, without)

  for serial in serials { expect decide(edit state, "INCLUDE {serial}") == "OK\n" }
  expect_same_figures(state, fleet.delivered_in_order())
  expect ask(state, "EXCLUDED") == []
}

// ## Approvals

test "an approval keeps the name of the engineer whose APPROVE took effect" {
  var state = state_after(["UNIT W1 DE pump=P1"])
  steps: List<(Text, Text, Text)> = [
    ("UNAPPROVE", "ann", ""),
    ("APPROVE", "ann", "pump P1 ann"),
    ("APPROVE", "bob", "pump P1 ann"),
    ("UNAPPROVE", "bob", ""),
    ("APPROVE", "bob", "pump P1 bob"),
  ]
  for (command, by, listed) in steps {
    expect decide(edit state, "{command} pump P1", by) == "OK\n"
    expect ask(state, "APPROVED").join(", ") == listed
  }
}

test "a batch that no unit has had is refused, and isn't remembered" {
  var state = state_after(["UNIT W1 DE pump=P10 pump2=P1 motor=P1"])
  expect decide(edit state, "{each("APPROVE", "UNAPPROVE")} pump P1") == Rejection.no_data.reply()
  expect tell(edit state, "UNIT W2 DE pump=P1") == "OK\n"
  expect reply_to(state, "APPROVED") == "OK 0 kind batch by\n"
}

test "a batch can be approved whichever market it's in, even as an excluded unit's replacement" {
  markets = ["D", "DE", "DE2", "de"]
  var state = State()
  for market in markets {
    expect tell(edit state, "UNIT {market} {market} pump=A") == "OK\n"
  }

  serial = each(markets)
  expect tell(edit state, "REPLACE {serial} 5 pump 1 B") == "OK\n"
  if each(false, true) {
    for market in markets { expect decide(edit state, "EXCLUDE {market}") == "OK\n" }
  }

  expect decide(edit state, "{each("APPROVE", "UNAPPROVE")} pump B") == "OK\n"
}

test "APPROVED is in order of kind and then batch, even if one name begins with another" {
  names = ["B", "B-", "B1", "B10", "B2", "B_", "b"]
  var state = State()
  for kind in reverse names {
    for batch in reverse names {
      expect tell(edit state, "UNIT {kind}/{batch} DE {kind}={batch}") == "OK\n"
      expect decide(edit state, "APPROVE {kind} {batch}") == "OK\n"
    }
  }

  expect ask(state, "APPROVED") == names.flat_map(kind => names.map(batch => "{kind} {batch} ann"))
}
