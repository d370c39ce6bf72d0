// These tests run the real main on a simulated network, disk and clock.
import tasks
import server/scenarios {
  checkpoint, close, power_loss, send_sigterm, set_disk_fault, start, write_bytes,
}
import ./helpers
import ./rejection { Rejection }

with scenarios

fn with_server(scenario: fn()) {
  scenarios.run(main, settings: ["--listen", "127.0.0.1:8090"], scenario)
}

// Sends text on the named connection, which stays open, and returns the replies.
fn send(connection: Str, text: Str) -> Text {
  write_bytes(connection, text, 10s).bytes().utf8_lossy()
}

// Returns the rows of a query's answer.
fn ask(query: Str) -> List<Text> { helpers.rows_of(send("engineer", "{query}\n")) }

test "an acknowledged report survives a power failure" {
  with_server(() => {
    expect send("gateway", "UNIT W1 DE pump=P1 motor=M1\r\nFAIL W1 30 pump 1\r\n") == "OK\nOK\n"
    power_loss()
    start([])
    expect ask("SHOW W1") == ["DE motor 1 M1 30 running", "DE pump 1 P1 30 failed"]
  })
}

test "a report that can't be saved isn't acknowledged, and can be sent again" {
  with_server(() => {
    set_disk_fault(:full)
    reply = write_bytes("gateway", "UNIT W1 DE pump=P1\n", 10s)
    expect reply.bytes() == Rejection.down.reply().bytes and reply.is_closed()
    expect send("engineer", "SHOW W1\n") == Rejection.no_unit.reply()

    set_disk_fault(:ok)
    expect send("retry", "UNIT W1 DE pump=P1\n") == "OK\n"
  })
}

// This runs many times, with a crash, a power loss or a disk fault at each write and sync in turn.
test "whatever fails, an acknowledged report is kept, and sending them all again counts each once" {
  with_server(() => {
    expect send("gateway", "UNIT W1 DE pump=P1\n") == "OK\n"
    repair = "FAIL W1 30 pump 1\nREPLACE W1 30 pump 1 P2\n"
    replies = simulate(() => send("gateway", repair))

    stages = [
      "DE pump 1 P1 0 running",
      "DE pump 1 P1 30 failed",
      "DE pump 1 P1 30 failed, DE pump 2 P2 0 running",
    ]
    expect stages.find(ask("SHOW W1").join(", ")) is some(saved) and saved >= replies.count("OK\n")

    expect send("retry", repair) == "OK\nOK\n"
    power_loss()
    start([])
    close("engineer")
    expect ask("SHOW W1").join(", ") == stages[2]
  })
}

test "when several gateways report on one unit at once, every report counts" {
  with_server(() => {
    expect send("gateway", "UNIT W1 DE pump=P1\n") == "OK\n"
    lines = ["HOURS W1 90", "FAIL W1 30 pump 1", "REPLACE W1 40 pump 1 P2", "HOURS W1 70"]
    replies = simulate(only: [], () => tasks.map(lines, line => send(line, "{line}\n")))
    expect replies.all(reply => reply == "OK\n")
    expect ask("SHOW W1") == ["DE pump 1 P1 30 failed", "DE pump 2 P2 50 running"]
  })
}

test "when gateways disagree about a unit at the same time, just one is believed" {
  with_server(() => {
    replies = simulate(
      only: [],
      () => tasks.map_index(2, i => send("gateway-{i}", "UNIT W1 DE pump=P{i}\n")),
    )
    expect replies.sorted() == [Rejection.conflict.reply(), "OK\n"]
    expect replies.find("OK\n") is some(winner)
      and ask("SHOW W1") == ["DE pump 1 P{winner} 0 running"]
  })
}

test "a bad argument leaves the connection open, but a line that isn't a command closes it" {
  with_server(() => {
    expect send("gateway", "UNIT W1\n") == "ERR args wrong number of arguments\n"
    reply = write_bytes("gateway", "HELLO\nUNIT W1 DE pump=P1\n", 10s)
    expect reply.bytes() == Rejection.unknown.reply().bytes and reply.is_closed()
    expect send("engineer", "SHOW W1\n") == Rejection.no_unit.reply()
  })
}

test "a line that is too long closes the connection" {
  with_server(() => {
    reply = write_bytes("gateway", "UNIT {"W".repeat(8_188)}\n", 10s)
    expect reply.bytes() == Rejection.too_long.reply().bytes and reply.is_closed()
  })
}

test "a shutdown doesn't wait for an idle client" {
  with_server(() => {
    expect send("gateway", "UNIT W1 DE pump=P1\n") == "OK\n"
    since = checkpoint()
    send_sigterm()
    expect since.exit_codes() == [0]
    elapsed_ms = checkpoint().at - since.at
    expect elapsed_ms < 1000
  })
}
