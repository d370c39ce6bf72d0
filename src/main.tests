// These tests run the real main on a simulated network, disk and clock.
import tasks
import server/scenarios {
  checkpoint, close, day, kill, move_clock, wait, power_loss, send_sigterm, set_disk_fault, start,
  write_bytes, write_bytes_until,
}
import ./helpers
import ./rejection { Rejection }
import ./samples { belt_fleet, mistyped_fleet, valve_fleet }
import ./state { State }

with scenarios

const gateway_token = "gateway-token-0123456789"
const engineer_token = "engineer-token-0123456789"
const bob_token = "another-engineer-token-0123456789"
const flags = ["--listen", "127.0.0.1:8090", "--tokens", "tokens"]

// The scenario begins with the connection "gateway" signed in.
fn with_server(scenario: fn()) { with_server_on([], scenario) }

// The data folder begins with these files.
fn with_server_on(saved: [(Str, [u8])], scenario: fn()) {
  tokens: Text = "europe 1 {gateway_token}\nann 2 {engineer_token}\nbob 2 {bob_token}\n"
  scenarios.run(main, autostart: false, settings: flags, files: [("tokens", tokens)], () => {
    for (name, contents) in saved { scenarios.write_file("data/{name}", contents) }
    start([])
    sign_in("gateway", gateway_token)
    scenario()
  })
}

// Sends text on the named connection, which stays open, and returns the replies.
fn send(connection: Str, text: Str) -> Text {
  write_bytes(connection, text, 10s).bytes().utf8_lossy()
}

// `send` returns at the first pause in the replies, but this quits and waits for them all.
fn send_last(connection: Str, text: Str) -> Text {
  write_bytes_until(connection, "{text}QUIT\n", 10s, reply => reply.is_closed())
    .bytes()
    .utf8_lossy()
}

fn sign_in(connection: Str, token: Str) { expect send(connection, "AUTH {token}\n") == "OK\n" }

// Sends a query as an engineer, on a new connection.
fn reply_to(query: Str) -> Text {
  sign_in("engineer", engineer_token)
  reply = send("engineer", "{query}\n")
  close("engineer")
  reply
}

fn ask(query: Str) -> List<Text> { helpers.rows_of(reply_to(query)) }

// An engineer and a gateway both ask, and have to get the same reply.
fn reply_to_both(query: Str) -> Text {
  sign_in("asking gateway", gateway_token)
  reply = send("asking gateway", "{query}\n")
  close("asking gateway")
  expect reply_to(query) == reply
  reply
}

fn ask_both(query: Str) -> List<Text> { helpers.rows_of(reply_to_both(query)) }

fn restart_with_engineer(name: Str) {
  send_sigterm()
  scenarios.write_file("tokens", "{name} 2 {engineer_token}\n")
  start([])
}

// ## A plain State to hold the server to. The other modules' tests pin down its answers.

const sample_queries = [
  "MARKETS",
  "EXCLUDED",
  "APPROVED",
  "SHOW A1",
  "CURVE pump DE A 100 150 5000",
  "CURVE pump DE C",
  "RANK motor",
  "RANK pump",
  "RANK pump FR",
  "COMPARE pump DE A B",
  "RANK valve",
  "RANK valve upto=200000",
  "RANK valve DE upto=100",
  "COMPARE valve DE P X upto=99",
  "COMPARE valve DE P X upto=100",
  "SCREEN valve",
  "SCREEN valve DE",
  "SCREEN valve FR",
  "SCREEN valve DE upto=100",
  "FITTED belt DE A",
  "FITTED belt DE B",
  "FITTED belt FR A",
]

fn expect_answers_of(state: State) {
  for query in sample_queries {
    expect (query, reply_to(query)) == (query, helpers.reply_to(state, query))
  }
}

// Has the server and `state` both accept these lines, on the connection with this name.
fn accept_in_both(edit state: State, name: Str, lines: [Str]) {
  expect send(name, "{lines.join("\n")}\n") == "OK\n".repeat(lines.size)
  helpers.accept(edit state, lines, by: name)
}

// Signs in "ann" and "bob", and gives the server the sample fleets and some decisions on them.
// Returns a plain State that has had the same.
fn load_samples() -> State {
  sign_in("ann", engineer_token)
  sign_in("bob", bob_token)
  var state = State()
  for fleet in [mistyped_fleet, valve_fleet, belt_fleet] {
    accept_in_both(edit state, "gateway", fleet.lines())
  }

  accept_in_both(edit state, "ann", ["EXCLUDE A1", "EXCLUDE V10", "APPROVE valve G"])
  accept_in_both(edit state, "bob", ["EXCLUDE F1", "APPROVE valve H", "APPROVE valve N"])
  state
}

// ## Signing in

test "a client that doesn't begin with a valid token is shut out" {
  with_server(() => {
    first =
      each("AUTH wrong", "AUTH", "AUTH europe", "UNIT W1 DE pump=P1", "SHOW W1", "FITTED belt DE A")
    reply = write_bytes("stranger", "{first}\nAUTH {gateway_token}\nUNIT W1 DE pump=P1\n", 10s)
    expect reply.bytes() == Rejection.auth.reply().bytes and reply.is_closed()
    expect reply_to("SHOW W1") == Rejection.no_unit.reply()
  })
}

test "a token that's nearly right gets the same refusal as any other" {
  with_server(() => {
    token = each(gateway_token, engineer_token)
    guess: Text = each(token[..token.size - 1], "{token}0", token.upper_ascii(), "{token} {token}")
    reply = write_bytes("stranger", "AUTH {guess}\nMARKETS\n", 10s)
    expect reply.bytes() == Rejection.auth.reply().bytes and reply.is_closed()
  })
}

test "a client has less time to sign in than it has between requests" {
  with_server(() => {
    expect write_bytes("stranger", "", 1m).is_closed()
    expect send("gateway", "UNIT W1 DE pump=P1\n") == "OK\n"
  })
}

test "a client has 30 seconds in all to sign in, however it spreads out its line" {
  with_server(() => {
    pause = each(0s, 10s, 28s)
    expect not write_bytes("stranger", "", pause).is_closed()
    expect not write_bytes("stranger", "AUTH ", 29s - pause).is_closed()
    if each(false, true) {
      expect send("stranger", "{gateway_token}\n") == "OK\n"
      expect not write_bytes("stranger", "", 1m).is_closed()
    } else {
      expect write_bytes("stranger", "", 2s).is_closed()
    }
  })
}

test "the server won't start unless each name has one role" {
  tokens: Text = each("ann 3 {engineer_token}\n", "ann 1 {gateway_token}\nann 2 {engineer_token}\n")
  scenarios.run(main, autostart: false, files: [("tokens", tokens)], () => {
    expect scenarios.run_command(flags.join(" ")).exit_code == 2
  })
}

// ## Who may do what

test "a gateway can't read results, and an engineer can't report" {
  with_server(() => {
    expect send("gateway", "UNIT W1 DE pump=P1\nSHOW W1\n") == "OK\n{Rejection.denied.reply()}"
    expect reply_to("FAIL W1 5 pump 1") == Rejection.denied.reply()
    expect ask("SHOW W1") == ["DE pump 1 P1 0 running"]
  })
}

// A gateway has to learn nothing from a refusal, not even whether a batch has any parts.
test "every query from a gateway but FITTED gets the same refusal, whatever is stored" {
  with_server(() => {
    if each(false, true) {
      reports = "UNIT W1 DE pump=P1\nUNIT W2 DE pump=P2\nFAIL W1 5 pump 1\n"
      expect send("gateway", reports) == "OK\nOK\nOK\n"
    }

    for query in [
      "SHOW W1",
      "CURVE pump DE P1",
      "RANK pump DE",
      "RANK pump",
      "COMPARE pump DE P1 P2",
      "MARKETS",
      "EXCLUDED",
      "SCREEN pump DE upto=5",
      "SCREEN pump",
      "APPROVED",
    ] {
      expect send("gateway", "{query}\n") == Rejection.denied.reply()
    }
  })
}

test "a gateway can't make a decision, even behind a report, and its refusal is always the same" {
  with_server(() => {
    expect send("gateway", "UNIT W1 DE pump=P1\nUNIT W2 FR pump=P2\nHOURS W2 0\n") == "OK\nOK\nOK\n"
    expect reply_to("EXCLUDE W1\nAPPROVE pump P1") == "OK\nOK\n"

    // It comes behind a report, where the server looks for more to save.
    command = each("EXCLUDE W", "INCLUDE W", "APPROVE pump P", "UNAPPROVE pump P")
    expect send("gateway", "HOURS W1 5\n{command}{each(1, 2, 3)}\n")
      == "OK\n{Rejection.denied.reply()}"
    expect ask("MARKETS") == ["pump FR 1"]
    expect ask("EXCLUDED") == ["W1 DE ann"] and ask("APPROVED") == ["pump P1 ann"]
  })
}

test "a gateway and an engineer get the same list from FITTED, or the same refusal" {
  with_server(() => {
    expect send("gateway", belt_fleet) == "OK\n".repeat(10)
    expect reply_to_both("FITTED belt DE A") == "OK 3 serial number\nK1 1\nK10 1\nK2 1\n"
    for names in ["belt DE Z", "belt IT A", "hose FR A"] {
      expect reply_to_both("FITTED {names}") == Rejection.no_data.reply()
    }

    expect reply_to_both("FITTED belt DE") == Rejection.args.reply()
    expect reply_to_both("FITTED belt DE A upto=100") == Rejection.args.reply()
    expect reply_to_both("FITTED belt * A") == Rejection.bad_name.reply()
  })
}

test "a gateway's FITTED is the same whichever units are excluded" {
  with_server(() => {
    reports = "UNIT W1 DE pump=A\nUNIT W2 DE pump=A\nUNIT W3 DE pump=B\nREPLACE W3 5 pump 1 A\n"
    expect send("gateway", reports) == "OK\n".repeat(4)
    for serial in ["W1", "W2", "W3"] {
      if each(false, true) { expect reply_to("EXCLUDE {serial}") == "OK\n" }
    }

    expect send("gateway", "FITTED pump DE A\n") == "OK 3 serial number\nW1 1\nW2 1\nW3 2\n"
    expect send("gateway", "FITTED pump DE B\n") == "OK 0 serial number\n"
    expect send("gateway", "FITTED pump DE C\n") == Rejection.no_data.reply()
  })
}

// ## Lines and their replies

test "QUIT closes the connection" {
  with_server(() => {
    reply = write_bytes("gateway", "UNIT W1 DE pump=P1\nQUIT\n", 10s)
    expect reply.bytes() == "OK\n" and reply.is_closed()
  })
}

test "a bad argument leaves the connection open, but a line that isn't a command closes it" {
  with_server(() => {
    expect send("gateway", "UNIT W1\n") == "ERR args wrong number of arguments\n"
    reply = write_bytes("gateway", "HELLO\nUNIT W1 DE pump=P1\n", 10s)
    expect reply.bytes() == Rejection.unknown.reply().bytes and reply.is_closed()
    expect reply_to("SHOW W1") == Rejection.no_unit.reply()
  })
}

test "any command with the wrong number of arguments leaves the connection open, for either role" {
  with_server(() => {
    sign_in("client", each(gateway_token, engineer_token))
    for line in [
      "UNIT", "HOURS", "FAIL", "REPLACE", "SHOW", "CURVE", "RANK", "SCREEN", "COMPARE", "FITTED",
      "EXCLUDE", "INCLUDE", "APPROVE", "UNAPPROVE", "MARKETS x", "EXCLUDED x", "APPROVED x",
      "QUIT x",
    ] {
      reply = write_bytes("client", "{line}\n", 10s)
      expect reply.bytes() == Rejection.args.reply().bytes and not reply.is_closed()
    }
  })
}

test "a blank line, a command in lower case or a second AUTH closes the connection" {
  with_server(() => {
    reply = write_bytes("gateway", "{each("", "rank lid", "AUTH {gateway_token}")}\n", 10s)
    expect reply.bytes() == Rejection.unknown.reply().bytes and reply.is_closed()
  })
}

test "a line that is too long closes the connection" {
  with_server(() => {
    reply = write_bytes("gateway", "UNIT {"W".repeat(8_188)}\n", 10s)
    expect reply.bytes() == Rejection.too_long.reply().bytes and reply.is_closed()
  })
}

test "a line may have 8,192 bytes before its line feed, and a longer report isn't kept" {
  with_server(() => {
    expect send("gateway", "UNIT T8 PL lid=A\n") == "OK\n"
    expect send("gateway", "{"HOURS T8 7".pad_end(8_192)}\n") == "OK\n"
    expect send("gateway", "{"HOURS T8 9".pad_end(8_193)}\n") == Rejection.too_long.reply()
    expect ask("SHOW T8") == ["PL lid 1 A 7 running"]
  })
}

test "a request that's refused is told why, and changes no answer" {
  with_server(() => {
    state = load_samples()
    refusals: List<(Text, Rejection, List<Text>)> = [
      ("gateway", :denied, ["INCLUDE A1", "EXCLUDE A2", "APPROVE valve X", "UNAPPROVE valve G"]),
      ("gateway", :conflict, ["FAIL A3 160 pump 1"]),
      ("ann", :denied, ["HOURS A2 500"]),
      ("ann", :no_unit, ["EXCLUDE Z9", "INCLUDE Z9"]),
      ("ann", :no_data, ["APPROVE seal GOOD", "APPROVE seal G", "UNAPPROVE valve Z"]),
      ("ann", :no_data, ["SCREEN seal", "SCREEN valve IT"]),
      ("ann", :args, ["EXCLUDE", "EXCLUDED A1", "APPROVE valve", "APPROVED valve", "SCREEN"]),
      ("ann", :bad_name, ["EXCLUDE A!"]),
      ("ann", :bad_number, ["RANK valve upto=200001", "SCREEN valve DE upto="]),
      ("ann", :bad_number, ["COMPARE valve DE P X upto=-1"]),
      ("ann", :same, ["COMPARE valve DE P P upto=100"]),
    ]
    for (name, rejection, lines) in refusals {
      for line in lines {
        expect (line, send(name, "{line}\n")) == (line, rejection.reply())
      }
    }

    expect_answers_of(state)
  })
}

test "reports that are sent together are each answered in order, and half a line waits" {
  with_server(() => {
    replies = send(
      "gateway",
      """
        UNIT W1 DE pump=P1
        HOURS W2 10
        HOURS W1 20
        HOURS W1 soon
        HOURS W1 30
        MARKETS
        HOURS W1 40
        HOURS W1 50
        """,
    )
    (missing, bad) = (Rejection.no_unit.reply(), Rejection.bad_number.reply())
    expect replies == "OK\n{missing}OK\n{bad}OK\n{Rejection.denied.reply()}OK\n"
    expect ask("SHOW W1") == ["DE pump 1 P1 40 running"]

    expect send("gateway", "0\nHOURS W1 900") == "OK\n"
    close("gateway")
    expect ask("SHOW W1") == ["DE pump 1 P1 500 running"]
  })
}

test "a reply doesn't wait for the requests behind it" {
  with_server(() => {
    set_disk_fault(:slow(2s))
    reply = write_bytes("gateway", "UNIT W1 DE pump=P1\nHOURS W1 soon\nHOURS W1 20\n", 3s)
    expect reply.bytes().utf8_lossy() == "OK\n{Rejection.bad_number.reply()}"
    expect send("gateway", "") == "OK\n"
  })
}

test "FITTED takes in the reports that were sent just ahead of it" {
  with_server(() => {
    expect send("gateway", belt_fleet) == "OK\n".repeat(10)
    expect send("gateway", "REPLACE K1 600 belt 1 A\nREPLACE K4 50 belt 1 A\nFITTED belt DE A\n")
      == "OK\nOK\nOK 4 serial number\nK1 2\nK10 1\nK2 1\nK4 2\n"
  })
}

// ## Time, restarts and crashes

test "a year of silence changes nothing" {
  with_server(() => {
    expect send("gateway", "UNIT W1 DE pump=P1\nHOURS W1 40\n") == "OK\nOK\n"
    close("gateway")
    move_clock(day * 365)
    wait(1m)
    expect ask("CURVE pump DE P1 40 41") == ["40 1 0 1.000000 - -", "41 0 0 - - -"]
  })
}

test "a shutdown doesn't wait for an idle client" {
  with_server(() => {
    expect send("gateway", "UNIT W1 DE pump=P1\n") == "OK\n"
    since = checkpoint()
    send_sigterm()
    expect since.exit_codes() == [0]
    elapsed_ms = checkpoint().at - since.at
    expect elapsed_ms < 1000
  })
}

test "an exclusion keeps its engineer's name, even an unusual one that has since been withdrawn" {
  with_server(() => {
    expect send("gateway", "UNIT W1 DE pump=P1\n") == "OK\n"
    name: Text = each("zoë@example.com", "z".repeat(255))
    restart_with_engineer(name)
    expect reply_to("EXCLUDE W1") == "OK\n"
    restart_with_engineer("ann")
    expect ask("EXCLUDED") == ["W1 DE {name}"]
  })
}

test "an acknowledged report survives a power failure" {
  with_server(() => {
    expect send("gateway", "UNIT W1 DE pump=P1 motor=M1\r\nFAIL W1 30 pump 1\r\n") == "OK\nOK\n"
    power_loss()
    start([])
    expect ask("SHOW W1") == ["DE motor 1 M1 30 running", "DE pump 1 P1 30 failed"]
  })
}

test "an engineer can exclude a unit and include it, and both survive a power failure" {
  with_server(() => {
    expect send("gateway", "UNIT W1 DE pump=P1\nHOURS W1 0\n") == "OK\nOK\n"
    expect reply_to("EXCLUDE W1\nMARKETS") == "OK\nOK 0 kind market batches\n"
    power_loss()
    start([])
    expect ask("MARKETS") == []

    expect reply_to("INCLUDE W1") == "OK\n"
    power_loss()
    start([])
    expect ask("MARKETS") == ["pump DE 1"]
  })
}

test "an acknowledged change is in every answer, before a crash and after it" {
  with_server(() => {
    var state = load_samples()
    (name, lines) = each(
      ("gateway", "FAIL A1 150 pump 1\nREPLACE A1 150 pump 1 C"),
      ("gateway", "REPLACE K1 600 belt 1 A\nFAIL K1 550 belt 1\nREPLACE K3 100 belt 1 B"),
      ("bob", "EXCLUDE A2\nEXCLUDE A1"),
      ("bob", "INCLUDE V10\nINCLUDE A1\nEXCLUDE A1"),
      ("ann", "APPROVE valve X\nAPPROVE valve H"),
      ("ann", "UNAPPROVE valve H\nUNAPPROVE valve H\nUNAPPROVE valve X"),
    )
    accept_in_both(edit state, name, lines.lines())
    expect_answers_of(state)

    if each(false, true) { power_loss() } else { kill() }
    start([])
    expect_answers_of(state)
  })
}

test "a unit with no reading is still in no figure after a crash, but a recall finds it" {
  with_server(() => {
    expect send("gateway", "UNIT S1 DE drum=A hose=B\nFAIL S1 5 drum 2\n")
      == "OK\n{Rejection.no_part.reply()}"
    expect reply_to("EXCLUDE S1\nINCLUDE S1\nAPPROVE drum A") == "OK\nOK\nOK\n"
    kill()
    start([])
    for query in ["CURVE drum DE A", "RANK drum", "SCREEN drum"] {
      expect reply_to(query) == Rejection.no_data.reply()
    }

    expect ask("MARKETS") == []
    expect ask_both("FITTED drum DE A") == ["S1 1"]
    expect ask("SHOW S1") == ["DE drum 1 A 0 running", "DE hose 1 B 0 running"]
  })
}

test "a unit's first reading makes it count, even if that's at zero, and across a crash" {
  with_server(() => {
    expect send("gateway", "UNIT S1 DE drum=A hose=B\n") == "OK\n"
    kill()
    start([])

    sign_in("gateway again", gateway_token)
    units = ["S1", "S2", "S3", "S4"].map(serial => "UNIT {serial} DE drum=A hose=B\n").join("")
    expect send("gateway again", "HOURS S1 0\n{units}FAIL S2 0 hose 1\nREPLACE S3 0 hose 1 C\n")
      == "OK\n".repeat(7)
    expect ask("CURVE drum DE A 0") == ["0 3 0 1.000000 - -"]
    if each(false, true) { power_loss() } else { kill() }
    start([])
    expect ask("CURVE drum DE A 0") == ["0 3 0 1.000000 - -"]
  })
}

// This is the limit that README.md gives, and the way around it.
test "a data file that's cut short is refused after a clean stop, but opens after a kill" {
  with_server(() => {
    for i in 1..=30 {
      expect send("gateway", "UNIT unit-{i} DE pump=P1\n") == "OK\n"
    }

    is_killed = each(false, true)
    if is_killed { kill() } else { send_sigterm() }

    journal = scenarios.read_file_bytes("data/state.1") else panic("the reports are in this file")
    cut = journal.find_bytes("unit-4") else panic("the fourth was saved")
    scenarios.write_file("data/state.1", journal[..cut])
    if is_killed {
      start([])
      expect ask("FITTED pump DE P1") == ["unit-1 1", "unit-2 1", "unit-3 1"]
    } else {
      expect scenarios.run_command(flags.join(" ")).exit_code == 4
    }
  })
}

// ## Failures during a save

test "a report that can't be saved isn't acknowledged, and can be sent again" {
  with_server(() => {
    set_disk_fault(:full)
    reply = write_bytes("gateway", "UNIT W1 DE pump=P1\n", 10s)
    expect reply.bytes() == Rejection.down.reply().bytes and reply.is_closed()
    expect reply_to("SHOW W1") == Rejection.no_unit.reply()

    set_disk_fault(:ok)
    sign_in("retry", gateway_token)
    expect send("retry", "UNIT W1 DE pump=P1\n") == "OK\n"
  })
}

// This runs many times, with a crash, a power loss or a disk fault at each write and sync in turn.
test "whatever fails, an acknowledged report is kept, and sending them all again counts each once" {
  with_server(() => {
    expect send("gateway", "UNIT W1 DE pump=P1\n") == "OK\n"
    repair = "FAIL W1 30 pump 1\nREPLACE W1 30 pump 1 P2\n"
    replies = simulate(() => send("gateway", repair))

    stages = [
      "DE pump 1 P1 0 running",
      "DE pump 1 P1 30 failed",
      "DE pump 1 P1 30 failed, DE pump 2 P2 0 running",
    ]
    expect stages.find(ask("SHOW W1").join(", ")) is some(saved) and saved >= replies.count("OK\n")

    sign_in("retry", gateway_token)
    expect send("retry", repair) == "OK\nOK\n"
    power_loss()
    start([])
    expect ask("SHOW W1").join(", ") == stages[2]
  })
}

// The second copy changes nothing, but its OK still has to wait for the first one's write.
test "whatever fails, a report that two gateways send at once is kept if either is told OK" {
  with_server(() => {
    for i in 0..2 { sign_in("gateway-{i}", gateway_token) }
    replies = simulate(() => tasks.map_index(2, i => send("gateway-{i}", "UNIT W1 DE pump=P1\n")))
    power_loss()
    start([])
    if replies.has("OK\n") { expect ask("SHOW W1") == ["DE pump 1 P1 0 running"] }
  })
}

// The two things that an engineer can set and clear, for the unit that `report_w1` reports.
table Mark  | set: Str          | clear: Str          | listing: Str {
  exclusion | "EXCLUDE W1"      | "INCLUDE W1"        | "EXCLUDED"
  approval  | "APPROVE pump P1" | "UNAPPROVE pump P1" | "APPROVED"
}

fn report_w1() {
  expect send("gateway", "UNIT W1 DE pump=P1\nFAIL W1 30 pump 1\n") == "OK\nOK\n"
}

// This also expects the figures to agree with the list, and the unit's reports to be as they were.
fn Mark.is_set(self) -> Bool {
  listed = ask(@listing)
  expect listed.size <= 1
  expect ask("MARKETS") == if self is :exclusion and listed.size == 1 { [] } else { ["pump DE 1"] }
  expect ask("SHOW W1") == ["DE pump 1 P1 30 failed"]
  listed.size == 1
}

test "a decision that can't be saved isn't acknowledged, and can be sent again" {
  with_server(() => {
    report_w1()
    mark = each(Mark.all)
    for (line, is_setting) in [(mark.set, true), (mark.clear, false)] {
      sign_in(line, engineer_token)
      set_disk_fault(:full)
      reply = write_bytes(line, "{line}\n", 10s)
      expect reply.bytes() == Rejection.down.reply().bytes and reply.is_closed()
      expect mark.is_set() != is_setting

      set_disk_fault(:ok)
      expect reply_to(line) == "OK\n"
      expect mark.is_set() == is_setting
    }
  })
}

// The second one changes nothing, but its OK still has to wait for the first one's write.
test "whatever fails, a decision that two engineers send at once is kept if either is told OK" {
  with_server(() => {
    report_w1()
    (mark, is_setting) = (each(Mark.all), each(true, false))
    if not is_setting { expect reply_to(mark.set) == "OK\n" }
    line = if is_setting { mark.set } else { mark.clear }

    sign_in("ann", engineer_token)
    sign_in("bob", bob_token)
    replies = simulate(() => tasks.map(["ann", "bob"], name => send(name, "{line}\n")))
    power_loss()
    start([])

    is_set = mark.is_set()
    if replies.has("OK\n") { expect is_set == is_setting }
  })
}

// ## Several clients at once

test "when several gateways report on one unit at once, every report counts" {
  with_server(() => {
    expect send("gateway", "UNIT W1 DE pump=P1\n") == "OK\n"
    lines = ["HOURS W1 90", "FAIL W1 30 pump 1", "REPLACE W1 40 pump 1 P2", "HOURS W1 70"]
    for line in lines { sign_in(line, gateway_token) }
    replies = simulate(only: [], () => tasks.map(lines, line => send(line, "{line}\n")))
    expect replies.all(reply => reply == "OK\n")
    expect ask("SHOW W1") == ["DE pump 1 P1 30 failed", "DE pump 2 P2 50 running"]
  })
}

test "when gateways disagree about a unit at the same time, just one is believed" {
  with_server(() => {
    for i in 0..2 { sign_in("gateway-{i}", gateway_token) }
    replies = simulate(
      only: [],
      () => tasks.map_index(2, i => send("gateway-{i}", "UNIT W1 DE pump=P{i}\n")),
    )
    expect replies.sorted() == [Rejection.conflict.reply(), "OK\n"]
    expect replies.find("OK\n") is some(winner)
      and ask("SHOW W1") == ["DE pump 1 P{winner} 0 running"]
  })
}

test "when engineers exclude a unit while a gateway reports on it, neither undoes the other" {
  with_server(() => {
    expect send("gateway", "UNIT W1 DE pump=P1\n") == "OK\n"
    sign_in("ann", engineer_token)
    sign_in("bob", bob_token)
    requests = [
      ("ann", "EXCLUDE W1\nEXCLUDED\n"),
      ("bob", "EXCLUDE W1\nEXCLUDED\n"),
      ("gateway", "UNIT W1 DE pump=P1\nREPLACE W1 40 pump 1 P2\n"),
    ]
    replies = simulate(only: [], () => tasks.map(requests, ((name, text)) => send(name, text)))

    listed = reply_to("EXCLUDED")
    expect helpers.rows_of(listed) is [row] and row is "W1 DE ann" | "W1 DE bob"
    expect replies == ["OK\n{listed}", "OK\n{listed}", "OK\nOK\n"]
    expect ask("MARKETS") == []
    expect reply_to("INCLUDE W1") == "OK\n"
    expect ask("MARKETS") == ["pump DE 2"]
  })
}

test "when engineers approve a batch while its unit is reported and excluded, all of it counts" {
  with_server(() => {
    expect send("gateway", "UNIT W1 DE pump=P1\n") == "OK\n"
    sign_in("ann", engineer_token)
    sign_in("bob", bob_token)
    requests = [
      ("ann", "EXCLUDE W1\nAPPROVE pump P1\nAPPROVED\n"),
      ("bob", "APPROVE pump P1\nAPPROVED\n"),
      ("gateway", "UNIT W2 DE pump=P1\nUNIT W3 DE pump=P2\nHOURS W2 0\nHOURS W3 0\n"),
    ]
    replies = simulate(only: [], () => tasks.map(requests, ((name, text)) => send(name, text)))

    listed = reply_to("APPROVED")
    expect helpers.rows_of(listed) is [row] and row is "pump P1 ann" | "pump P1 bob"
    expect replies == ["OK\nOK\n{listed}", "OK\n{listed}", "OK\n".repeat(4)]
    expect ask("SCREEN pump")
      == ["DE P1 1 0 0 0.00 - - untested 0", "DE P2 1 0 0 0.00 - - untested 1"]
  })
}

test "when gateways swap parts while units are excluded, each FITTED has its own gateway's swap" {
  with_server(() => {
    expect send("gateway", "UNIT W1 DE pump=A\nUNIT W2 DE pump=A\nUNIT W3 DE pump=A\n")
      == "OK\n".repeat(3)
    sign_in("other", gateway_token)
    sign_in("ann", engineer_token)
    requests = [
      ("gateway", "REPLACE W1 5 pump 1 B\nFITTED pump DE A\nREPLACE W1 6 pump 2 A\n"),
      ("other", "REPLACE W2 5 pump 1 B\nFITTED pump DE A\n"),
      ("ann", "EXCLUDE W3\nEXCLUDE W1\nINCLUDE W3\n"),
    ]
    replies = simulate(only: [], () => tasks.map(requests, ((name, text)) => send_last(name, text)))

    expect replies[0] is "OK\nOK 2 serial number\nW2 1\nW3 1\nOK\n"
      | "OK\nOK 1 serial number\nW3 1\nOK\n"
    expect replies[1].strip_prefix("OK\n") is some(answer)
      and helpers.rows_of(answer).join(", ") is "W1 1, W3 1" | "W3 1" | "W1 3, W3 1"
    expect replies[2] == "OK\n".repeat(3)
    expect ask_both("FITTED pump DE A") == ["W1 3", "W3 1"]
  })
}

// ## Data that older versions saved, less the zeros at the end of each journal

// `mistyped_fleet`, from the last version without exclusions, whose layout is saved/0003.
const saved_before_exclusions = embed "before_exclusions/"

test "data that was saved before there were exclusions opens with none" {
  with_server_on(saved_before_exclusions, () => {
    var state = helpers.state_after(mistyped_fleet.lines())
    expect_answers_of(state)

    sign_in("ann", engineer_token)
    accept_in_both(edit state, "ann", ["EXCLUDE A1"])
    expect_answers_of(state)
    power_loss()
    start([])
    expect_answers_of(state)
  })
}

// `valve_fleet` and Bob's EXCLUDE V10, from the last version without approvals, whose layout is
// saved/0006.
const saved_before_approvals = embed "before_approvals/"

test "data that was saved before there were approvals opens with its exclusions, and none" {
  with_server_on(saved_before_approvals, () => {
    var saved = helpers.state_after(valve_fleet.lines())
    helpers.accept(edit saved, ["EXCLUDE V10"], by: "bob")
    expect ask("APPROVED") == []
    expect ask("EXCLUDED") == ["V10 FR bob"]
    expect_answers_of(saved)

    expect reply_to("APPROVE valve N") == "OK\n"
    power_loss()
    start([])
    expect ask("APPROVED") == ["valve N ann"]
    expect ask("EXCLUDED") == ["V10 FR bob"]
  })
}

test "FITTED is answered from data that an older version saved, with no room to write" {
  with_server_on(saved_before_approvals, () => {
    set_disk_fault(:full, optional: true)
    expect ask_both("FITTED valve DE P") == ["V2 2", "V5 1", "V6 1"]
    expect ask_both("FITTED valve FR N") == ["V10 1"]
    expect ask("EXCLUDED") == ["V10 FR bob"]
  })
}

// "UNIT S1 DE drum=A hose=B", from the last version that counted a unit without a reading, whose
// layout is saved/0007.
const saved_before_first_readings = embed "before_first_readings/"

test "a unit that an older version saved with no reading still counts, but a new one doesn't" {
  with_server_on(saved_before_first_readings, () => {
    expect ask("CURVE drum DE A 0") == ["0 1 0 1.000000 - -"]
    expect send("gateway", "UNIT S1 DE drum=A hose=B\nUNIT S2 DE drum=A hose=B\n") == "OK\nOK\n"
    expect reply_to("EXCLUDE S1\nINCLUDE S1") == "OK\nOK\n"
    power_loss()
    start([])
    expect ask("CURVE drum DE A 0") == ["0 1 0 1.000000 - -"]
  })
}
