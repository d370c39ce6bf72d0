// Carries out gateways' reports.
import server/rules
import ./protocol { Report }
import ./rejection { Rejection }
import ./state { database, State }

// Returns the replies, once the reports are on disk. If this fails, they may or may not be saved.
pub fn save(reports: [Report]) -> Text {
  database.change(rules.no_caller(), (state, _) => {
    reports.map(report => answer(edit state, report)).join("")
  }) catch failure {
    Log.line("can't save reports: {failure}")
    fail Rejection.down
  }
}

// A rejected report leaves the state alone, so there's nothing to roll back.
pub fn answer(edit state: State, report: Report) -> Text {
  apply(edit state, report) catch rejection { return rejection.reply() }
  "OK\n"
}

fn apply(edit state: State, report: Report) {
  match report {
    :register(serial, unit) => state.register(serial, unit)
    :record(serial, at, event) => state.record(serial, at, event)
  }
}
