// Lets tests speak the protocol to a plain State, with no server or disk.
import ./decisions
import ./parts { Life }
import ./protocol
import ./queries
import ./reports
import ./state { State }

// Returns the reply to a report.
pub fn tell(edit state: State, line: Str) -> Text {
  :report(report) = protocol.parse(line) else panic("this isn't a report")
  reports.answer(edit state, report)
}

// Returns the reply to a decision from this engineer.
pub fn decide(edit state: State, line: Str, by: Str = "ann") -> Text {
  :decision(decision) = protocol.parse(line) else panic("this isn't a decision")
  decisions.answer(edit state, decision, by)
}

// Each line is a report or a decision, and has to get OK.
pub fn accept(edit state: State, lines: [Str], by: Str = "ann") {
  for line in lines {
    is_report = protocol.parse(line) is :report(_)
    reply = if is_report { tell(edit state, line) } else { decide(edit state, line, by) }
    expect (line, reply) == (line, "OK\n")
  }
}

pub fn state_after(lines: [Str]) -> State {
  var state = State()
  accept(edit state, lines)
  state
}

// Reports a unit for each life. `names` is a kind, a market and a batch, and "pump DE A" gets the
// serials pump/DE/A/1 and so on.
pub fn ship(edit state: State, names: Str, lives: [Life]) {
  [kind, market, batch] = names.words().list() else panic("a batch has three names")
  for index, life in lives {
    serial: Text = "{kind}/{market}/{batch}/{index + 1}"
    reading: Text = if life.has_failed {
      "FAIL {serial} {life.hours} {kind} 1"
    } else {
      "HOURS {serial} {life.hours}"
    }

    expect tell(edit state, "UNIT {serial} {market} {kind}={batch}") == "OK\n"
    expect tell(edit state, reading) == "OK\n"
  }
}

pub fn reply_to(state: State, line: Str) -> Text {
  :query(query) = protocol.parse(line) else panic("this isn't a query")
  queries.answer(state, query)
}

// Returns the rows of a query's answer.
pub fn ask(state: State, line: Str) -> List<Text> { rows_of(reply_to(state, line)) }

pub fn rows_of(reply: Str) -> List<Text> {
  lines = reply.lines()
  expect reply.starts_with("OK {lines.size - 1} ")
  lines[1..].map(row => "{row}")
}
