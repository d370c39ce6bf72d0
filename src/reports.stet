// Carries out gateways' reports.
import server/rules
import server/saved_state
import ./protocol { Report }
import ./rejection { Rejection }
import ./state { database, State }
import ./units { Unit }
import ./values { Name }

// Returns the replies, once the reports are on disk. If this fails, they may or may not be saved.
pub fn save(reports: [Report]) -> Text {
  claim if succeeds { saved_state.Database.change returned _ }

  // The replies are those that these very reports got.
  claim if succeeds {
    any answer_all(_, given) returned replies { given == reports and result == replies.join("") }
  }

  database.change(rules.no_caller(), (state, _) => {
    // What's saved is just what the reports left.
    claim any answer_all(left, _) returned _ { identical(left, state) }

    answer_all(edit state, reports).join("")
  }) catch failure {
    Log.line("can't save reports: {failure}")
    fail Rejection.down
  }
}

// Whether the stored data says what this report says.
spec fn is_stored(state: State, report: Report) -> Bool {
  match report {
    :register(serial, unit) => state.row(serial) is some(known) and known.has_same_origin(unit)
    :record(serial, at, event) => state.row(serial) is some(unit) and unit.shows(at, event)
  }
}

fn answer_all(edit state: State, reports: [Report]) -> List<Text> {
  claim result.size == reports.size

  // No report undoes one that was accepted before it, in this save or an earlier one.
  claim every i, reply in result {
    if reply == "OK\n" { is_stored(state, reports[i]) }
  }

  claim state.includes(old state)

  // Nor does any change what's approved, exclude a unit or bring one back.
  claim state.has_approvals_of(old state)
  claim every serial: Name {
    if (old state).row(serial) is some(known) {
      state.row(serial) is some(unit) and unit.excluded_by == known.excluded_by
    }
  }

  var replies = List<Text>()
  for done, report in reports {
    invariant replies.size == done and state.includes(old state)
    invariant every i, reply in replies {
      if reply == "OK\n" { is_stored(state, reports[i]) }
    }

    replies.push(answer(edit state, report))
  }

  replies
}

// What the report's unit should become, or none if the report should be rejected.
spec fn outcome_of(state: State, report: Report) -> Unit? {
  match report {
    :register(serial, unit) => {
      known = state.row(serial) else return unit
      if known.has_same_origin(unit) { known } else { none }
    }
    :record(serial, at, event) => (try state.row(serial)).after(at, event)
  }
}

pub fn answer(edit state: State, report: Report) -> Text {
  // Every valid report is accepted, and does just what it should to just its own unit.
  spec named = match report {
    :register(serial, _) | :record(serial, _, _) => serial
  }

  claim outcome_of(old state, report) == if result == "OK\n" { state.row(named) } else { none }
  claim every other: Name { other == named or state.row(other) == (old state).row(other) }

  // A rejected report leaves the state alone, so there's nothing to roll back.
  claim if result == "OK\n" { is_stored(state, report) } else { identical(state, old state) }
  claim state.includes(old state)

  // A report that's sent again is accepted, and changes no unit.
  claim if is_stored(old state, report) {
    result == "OK\n" and every serial: Name { state.row(serial) == (old state).row(serial) }
  }

  apply(edit state, report) catch rejection { return rejection.reply() }
  "OK\n"
}

fn apply(edit state: State, report: Report) {
  match report {
    :register(serial, unit) => state.register(serial, unit)
    :record(serial, at, event) => state.record(serial, at, event)
  }
}
