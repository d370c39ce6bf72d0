// Carries out gateways' reports.
import server/rules
import ./protocol { Report }
import ./rejection { Rejection }
import ./state { database, State }

// Returns the reply, once the report is on disk. If this fails, it may or may not have been saved.
pub fn save(report: Report) -> Text {
  database.change(rules.no_caller(), (state, _) => answer(edit state, report)) catch failure {
    Log.line("can't save a report: {failure}")
    fail Rejection.down
  }
}

// A rejected report leaves the state alone, so there's nothing to roll back.
pub fn answer(edit state: State, report: Report) -> Text {
  apply(edit state, report) catch rejection { return rejection.reply() }
  "OK\n"
}

fn apply(edit state: State, report: Report) {
  match report {
    :register(serial, unit) => state.register(serial, unit)
    :record(serial, at, event) => state.record(serial, at, event)
  }
}
