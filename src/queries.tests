import random
import system { FakeDisk }
import tasks
import server/saved_state
import ./fleets { Fleet }
import ./helpers { accept, ask, decide, reply_to, ship, state_after, tell }
import ./samples { belt_fleet, spread }

test "a curve counts each part for the hours that it was observed" {
  state = state_after([
    "UNIT quiet DE pump=P1",
    "HOURS quiet 50",
    "UNIT broken DE pump=P1",
    "FAIL broken 100 pump 1",
    "REPLACE broken 100 pump 1 P1",
    "HOURS broken 300",
    "UNIT abroad FR pump=P1",
    "FAIL abroad 10 pump 1",
    "UNIT other DE pump=P2 motor=P1",
    "FAIL other 20 motor 1",
  ])
  expect reply_to(state, "CURVE pump DE P1") == """
    OK 3 hours at_risk failed survival low high
    0 3 0 1.000000 - -
    100 2 1 0.500000 0.005983 0.910410
    200 1 1 0.500000 0.005983 0.910410

    """
  expect ask(state, "CURVE pump DE P1 201 51 50")
    == ["201 0 1 - - -", "51 2 0 1.000000 - -", "50 3 0 1.000000 - -"]
  expect reply_to(state, "CURVE {each("drum DE P1", "pump D P1", "pump FR P2")}")
    == Rejection.no_data.reply()
}

test "a curve that has fallen to zero stays there" {
  var state = state_after([
    "UNIT W1 DE pump=P1",
    "FAIL W1 10 pump 1",
    "UNIT W2 DE pump=P1",
    "FAIL W2 20 pump 1",
  ])
  expect ask(state, "CURVE pump DE P1 20 1000") == ["20 1 2 0.000000 - -", "1000 0 2 0.000000 - -"]

  // If one more went quiet just then, nobody knows what became of it.
  for line in ["UNIT W3 DE pump=P1", "HOURS W3 20"] { expect tell(edit state, line) == "OK\n" }
  expect ask(state, "CURVE pump DE P1 1000") == ["1000 0 2 - - -"]
}

test "MARKETS lists where each kind of part is, and in how many batches" {
  expect reply_to(State(), "MARKETS") == "OK 0 kind market batches\n"
  state = state_after([
    "UNIT W1 FR pump=P1",
    "UNIT W2 DE pump=P1 motor=M1",
    "UNIT W3 DE pump=P1",
    "HOURS W1 0",
    "HOURS W2 0",
    "REPLACE W3 5 pump 1 P10",
  ])
  expect ask(state, "MARKETS") == ["motor DE 1", "pump DE 2", "pump FR 1"]
}

test "MARKETS leaves out a market where no unit counts, though its batches can be approved" {
  var state = state_after([
    "UNIT T6 ES lid=A",
    "UNIT T7 IT lid=Z",
    "HOURS T7 5",
    "UNIT T8 PL lid=A",
    "HOURS T8 0",
  ])
  for (market, batch) in [("DE", "A"), ("DE", "B"), ("DE", "G"), ("FR", "A"), ("FR", "B")] {
    ship(edit state, "lid {market} {batch}", spread(1, hours: 10, failed: 0))
  }

  expect decide(edit state, "EXCLUDE T7") == "OK\n"
  expect ask(state, "MARKETS") == ["lid DE 3", "lid FR 2", "lid PL 1"]
  expect decide(edit state, "APPROVE lid Z") == "OK\n"
  expect decide(edit state, "APPROVE lid Y") == Rejection.no_data.reply()
}

test "EXCLUDED lists each unit that's set aside once, in order of serial" {
  serials = ["W", "W-", "W1", "W10", "W2", "W_", "w"]
  var state = state_after(["UNIT W11 DE pump=P1"])
  expect reply_to(state, "EXCLUDED") == "OK 0 serial market by\n"
  for serial in reverse serials {
    expect tell(edit state, "UNIT {serial} FR pump=P1 motor=M1") == "OK\n"
    expect decide(edit state, "EXCLUDE {serial}") == "OK\n"
    expect tell(edit state, "REPLACE {serial} 5 pump 1 P2") == "OK\n"
  }

  expect ask(state, "EXCLUDED") == serials.map(serial => "{serial} FR ann")
}

test "a part is listed by FITTED until it's replaced, and its replacement under its own batch" {
  var state = state_after(["UNIT W1 DE pump=A motor=B"])
  if each(false, true) { expect decide(edit state, "EXCLUDE W1") == "OK\n" }
  expect reply_to(state, "FITTED pump DE A") == "OK 1 serial number\nW1 1\n"
  expect reply_to(state, "FITTED {each("pump DE B", "pump D A", "drum DE A")}")
    == Rejection.no_data.reply()

  steps: List<(Text, List<Text>, List<Text>)> = [
    ("REPLACE W1 10 pump 1 B", [], ["W1 2"]),
    ("FAIL W1 20 pump 2", [], ["W1 2"]),
    ("REPLACE W1 20 pump 2 A", ["W1 3"], []),
    ("REPLACE W1 20 pump 3 A", ["W1 4"], []),
    ("REPLACE W1 10 pump 1 B", ["W1 4"], []),
    ("REPLACE W1 30 motor 1 A", ["W1 4"], []),
  ]
  for (line, from_a, from_b) in steps {
    expect tell(edit state, line) == "OK\n"
    expect ask(state, "FITTED pump DE A") == from_a and ask(state, "FITTED pump DE B") == from_b
  }
}

test "FITTED keeps kinds, markets and batches apart" {
  var state = state_after(belt_fleet.lines())
  expect ask(state, "FITTED belt DE B") == ["K3 2", "K4 1"]
  expect ask(state, "FITTED belt FR A") == ["K5 1"]
  expect ask(state, "FITTED hose DE A") == ["K4 1"]

  accept(edit state, ["REPLACE K5 0 belt 1 B"])
  expect reply_to(state, "FITTED belt FR A") == "OK 0 serial number\n"
  expect ask(state, "FITTED belt FR B") == ["K5 2"]
}

test "a late FAIL or a repeated REPLACE doesn't change FITTED" {
  var state = state_after(belt_fleet.lines())
  accept(edit state, ["REPLACE K1 600 belt 1 A", "REPLACE K4 50 belt 1 A"])
  accept(edit state, ["FAIL K1 550 belt 1", "REPLACE K3 100 belt 1 B"])
  expect ask(state, "FITTED belt DE A") == ["K1 2", "K10 1", "K2 1", "K4 2"]
  expect ask(state, "FITTED belt DE B") == ["K3 2"]
}

test "FITTED is in order of serial, whichever units are excluded" {
  serials = ["W", "W-", "W10", "W2", "W_", "w"]
  var state = State()
  for serial in reverse serials {
    expect tell(edit state, "UNIT {serial} DE pump=A") == "OK\n"
    if each(false, true) { expect decide(edit state, "EXCLUDE {serial}") == "OK\n" }
  }

  expect ask(state, "FITTED pump DE A") == serials.map(serial => "{serial} 1")
}

// Of these four, only M10 counts. M1 and M3 have had no reading, and M2 and M3 are excluded.
fn state_with_tubs() -> State {
  var state = State()
  for serial in ["M1", "M10", "M2", "M3"] {
    expect tell(edit state, "UNIT {serial} DE tub=A") == "OK\n"
  }

  for serial in ["M10", "M2"] { expect tell(edit state, "HOURS {serial} 5") == "OK\n" }
  for serial in ["M2", "M3"] { expect decide(edit state, "EXCLUDE {serial}") == "OK\n" }
  state
}

test "FITTED lists the units that are in no figure" {
  state = state_with_tubs()
  expect ask(state, "FITTED tub DE A") == ["M1 1", "M10 1", "M2 1", "M3 1"]
  expect ask(state, "CURVE tub DE A 0") == ["0 1 0 1.000000 - -"]
}

test "a wrong REPLACE takes a machine off FITTED's list, until it has a new serial" {
  var state = state_with_tubs()
  expect tell(edit state, "REPLACE M10 5 tub 1 B") == "OK\n"
  expect decide(edit state, "EXCLUDE M10") == "OK\n"
  expect ask(state, "FITTED tub DE A") == ["M1 1", "M2 1", "M3 1"]

  expect tell(edit state, "UNIT M10b DE tub=A") == "OK\n"
  expect ask(state, "FITTED tub DE A") == ["M1 1", "M10b 1", "M2 1", "M3 1"]
}

test "when one role's turns are all taken, the other's queries are still answered"
    with Fs, Disk, FileInfo, FileControl = FakeDisk.new(),
      saved_state.Store = database.open_in("data") {
  (taken, free) = each((Role.gateway, Role.engineer), (Role.engineer, Role.gateway))
  query = Query.fitted(Group { kind: "pump", market: "DE" }, "A")
  _ = tasks.all(
    () => tasks.map_index(max_running, _ => {
      slots.run_when_free("{taken.name} queries", () => max_running, 1s, () => tasks.sleep(1h))
    }),
    () => {
      _ = tasks.sleep(1s)
      expect read(query, free) == Rejection.no_data.reply()
      expect read(query, taken) fails :busy
    },
  )
}

// ## Against a model of the real machines

fn expect_curves_match(state: State, fleet: Fleet) {
  last_age = fleet.hours_run() + 1
  for names, reported in fleet.parts.group_by(part => "{part.kind} {part.market} {part.batch}") {
    parts = reported.filter(part => part.is_observed and not fleet.excluded.has(part.machine))
    if parts.is_empty() {
      expect reply_to(state, "CURVE {names}") == Rejection.no_data.reply()
      continue
    }

    ages = List.filled_by(last_age + 1, age => "{age}").join(" ")
    rows = ask(state, "CURVE {names} {ages}")
    for age in 0..=last_age {
      at_risk = parts.count(part => part.hours_reported >= age)
      failed = parts.count(part => part.is_broken and part.hours_run <= age)
      expect rows[age].starts_with("{age} {at_risk} {failed} ")
    }
  }
}

fn expect_units_match(state: State, fleet: Fleet) {
  for machine, parts in fleet.parts.group_by(part => part.machine) {
    rows = parts.sorted_by(part => part.kind[..]).map(part => {
      last_seen = if part.is_broken {
        "failed"
      } else if part.is_fitted {
        "running"
      } else {
        "removed"
      }

      "{part.market} {part.kind} {part.number} {part.batch} {part.hours_reported} {last_seen}"
    })

    expect ask(state, "SHOW W{machine}") == rows
  }
}

fn expect_markets_match(state: State, fleet: Fleet) {
  groups = fleet.counted_parts().group_by(part => "{part.kind} {part.market}")
  rows = groups.map((names, parts) => "{names} {Set.of(parts.map(part => part.batch)).size}")
  expect ask(state, "MARKETS") == rows.sorted()
}

fn expect_exclusions_match(state: State, fleet: Fleet) {
  rows = fleet.parts.filter_map(part => {
    by = try fleet.excluded.get(part.machine)
    "W{part.machine} {part.market} {by}"
  })

  expect ask(state, "EXCLUDED") == Set.of(rows).keys().sorted()
}

fn expect_approvals_match(state: State, fleet: Fleet) {
  rows = fleet.approved.map(((kind, batch), by) => "{kind} {batch} {by}")
  expect ask(state, "APPROVED") == rows.sorted()
}

fn expect_fitted_match(state: State, fleet: Fleet) {
  reported = fleet.parts.group_by(part => "{part.kind} {part.market} {part.batch}")
  for kind in fleets.kinds {
    for market in fleets.markets {
      for batch in fleets.batches {
        names: Text = "{kind} {market} {batch}"
        if reported.get(names) is some(parts) {
          rows = parts.filter(part => part.is_fitted).map(part => "W{part.machine} {part.number}")
          expect ask(state, "FITTED {names}") == rows.sorted()
        } else {
          expect reply_to(state, "FITTED {names}") == Rejection.no_data.reply()
        }
      }
    }
  }
}

type Machine = Int where 0 <= it <= 2
type Kind = pump | motor
type Batch = a | b
type Step = run_an_hour | report_hours | break_down(Kind) | swap(Kind, Batch) | resend(Size)

test "every curve's counts agree with the parts' own stopwatches" (steps: List<(Machine, Step)>) {
  var fleet = Fleet()
  for market in ["DE", "DE", "FR"] { fleet.ship(market, [("pump", "a"), ("motor", "a")]) }
  for (machine, step) in steps {
    fleet.act(machine, match step {
      :run_an_hour => :run_an_hour
      :report_hours => :report_hours
      :break_down(kind) => :break_down(kind.name)
      :swap(kind, batch) => :swap(kind.name, batch.name)
      :resend(position) => :resend(position)
    })
  }

  expect_curves_match(fleet.delivered_in_order(), fleet)
}

test "a fleet's reports give the right answers, in any order and however often they come" (
  seed: u64,
) {
  var rng = random.new(seed)
  var fleet = fleets.draw(edit rng)
  state = fleet.delivered_in_any_order(edit rng)
  expect_units_match(state, fleet)
  expect_curves_match(state, fleet)
  expect_fitted_match(state, fleet)
  expect_markets_match(state, fleet)
  expect_exclusions_match(state, fleet)
  expect_approvals_match(state, fleet)
}
