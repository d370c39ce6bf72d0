// Lets tests speak the protocol to a plain State, with no server or disk.
import ./decisions
import ./protocol
import ./queries
import ./reports
import ./state { State }

// Returns the reply to a report.
pub fn tell(edit state: State, line: Str) -> Text {
  :report(report) = protocol.parse(line) else panic("this isn't a report")
  reports.answer(edit state, report)
}

// Returns the reply to a decision from this engineer.
pub fn decide(edit state: State, line: Str, by: Str = "ann") -> Text {
  :decision(decision) = protocol.parse(line) else panic("this isn't a decision")
  decisions.answer(edit state, decision, by)
}

pub fn state_after(lines: [Str]) -> State {
  var state = State()
  for line in lines { expect tell(edit state, line) == "OK\n" }
  state
}

// Reports `size` units that have run for `hours`, with `failed` failures spread evenly over those.
// `names` is a kind, a market and a batch, and "pump DE A" gets the serials pump/DE/A/1 and so on.
pub fn report_fleet(edit state: State, names: Str, size: Int, hours: Int, failed: Int) {
  [kind, market, batch] = names.words().list() else panic("a fleet has three names")
  for i in 1..=size {
    serial: Text = "{kind}/{market}/{batch}/{i}"
    expect tell(edit state, "UNIT {serial} {market} {kind}={batch}") == "OK\n"
    expect tell(edit state, "HOURS {serial} {hours}") == "OK\n"
    if i <= failed {
      expect tell(edit state, "FAIL {serial} {hours * i / failed} {kind} 1") == "OK\n"
    }
  }
}

pub fn reply_to(state: State, line: Str) -> Text {
  :query(query) = protocol.parse(line) else panic("this isn't a query")
  queries.answer(state, query)
}

// Returns the rows of a query's answer.
pub fn ask(state: State, line: Str) -> List<Text> { rows_of(reply_to(state, line)) }

pub fn rows_of(reply: Str) -> List<Text> {
  lines = reply.lines()
  expect reply.starts_with("OK {lines.size - 1} ")
  lines[1..].map(row => "{row}")
}
