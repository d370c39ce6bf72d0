// Checks the built server, for what a simulation can't show: real sockets, speed and memory.
//
// It runs in an empty folder, with the program's path in PROGRAM and a free port in PORT.
import exec
import io
import net
import settings
import tasks
import unix

const gateway_token = "gateway-token-0123456789"
const engineer_token = "engineer-token-0123456789"

const gateways = 100
const engineers = 6
const max_hours = 200_000

// Sends the requests on a new connection, and returns the lines of their replies.
fn converse(port: net.Port, token: Str, requests: Str) -> List<Text> {
  socket = net.connect("127.0.0.1", port)
  (_, received) = tasks.all(
    () => socket.add("AUTH {token}\n{requests}QUIT\n".bytes),
    () => {
      var bytes = List<u8>()
      while socket.next() is some(chunk) { bytes.extend(chunk) }
      bytes.utf8_lossy()
    },
  )

  replies = received.strip_prefix("OK\n") else panic("the token was refused")
  replies.lines().map(line => "{line}")
}

fn send_changes(port: net.Port, token: Str, requests: Str) {
  replies = converse(port, token, requests)
  if replies.size != requests.count("\n") { panic("a request got no reply") }
  if replies.any(reply => reply != "OK") { panic("a request was rejected") }
}

fn report(port: net.Port, requests: Str) { send_changes(port, gateway_token, requests) }

fn decide(port: net.Port, command: Str, subjects: [Text]) {
  send_changes(port, engineer_token, subjects.map(subject => "{command} {subject}\n").join(""))
}

fn ask(port: net.Port, query: Str, token: Str = engineer_token) -> List<Text> {
  var rows = converse(port, token, "{query}\n")
  heading = rows.remove(0)
  if not heading.starts_with("OK {rows.size} ") { panic("a query's answer isn't whole") }
  rows
}

// Unit n runs for n hours, so there's one at every age that's allowed. Half of the pumps from
// batch P7 fail, and about a twentieth of the others. Every belt does, for the longest curve.
fn fleet_reports(gateway: Int) -> Text {
  var requests = ""
  for n in gateway..=max_hours by gateways {
    requests.add("UNIT W{n} DE pump=P{n % 101} belt=B\nFAIL W{n} {n} belt 1\n")
    one_in = if n % 101 == 7 { 2 } else { 20 }
    if n % one_in == 0 { requests.add("FAIL W{n} {n} pump 1\n") }
  }

  requests
}

fn check_fleet(port: net.Port) {
  accused = ask(port, "RANK pump").filter(row => not row.ends_with(" none"))
  [row] = accused else panic("just one batch should stand out")
  if not (row.starts_with("DE P7 ") and row.ends_with(" strong")) { panic("P7 wasn't caught") }

  curve = ask(port, "CURVE belt DE B")
  if curve.size != max_hours + 1 { panic("the curve should fall at every age") }
  for age, point in curve {
    if not point.starts_with("{age} {max_hours + 1 - age} {age + 1} ") { panic("a count is wrong") }
  }
}

fn longest_name(n: Int) -> Text { n.zero_pad(64) }

// A unit with as many parts as are allowed, each with the longest names.
fn largest_unit_reports() -> Text {
  name = longest_name(0)
  kinds = List.filled_by(32, i => longest_name(i))
  var requests = "UNIT {name} {name} {kinds.map(kind => "{kind}={name}").join(" ")}\n"
  for kind in kinds {
    for n in 1..100 {
      requests.add("REPLACE {name} {n} {kind} {n} {longest_name(n)}\n")
    }
  }

  requests
}

// The largest unit, and every unit with a pump from the bad batch.
fn units_to_exclude() -> List<Text> {
  var serials: List<Text> = [longest_name(0)]
  for n in 7..=max_hours by 101 { serials.push("W{n}") }
  serials
}

fn check_exclusions(port: net.Port) {
  listed = ask(port, "EXCLUDED").map(row => "{row.cut(' ').0}")
  if listed != units_to_exclude().sorted() { panic("the wrong units are excluded") }
  if ask(port, "MARKETS") != ["belt DE 1", "pump DE 100"] { panic("an excluded unit still counts") }
}

const screened_units = 1_000_000
const screened_batches = 1_000

// Every seal fails, at nearly every age that's allowed, which is the most work for a ranking.
// Those from batch S7 last half as long as the others.
fn seal_reports(gateway: Int) -> Text {
  var requests = ""
  for n in gateway..screened_units by gateways {
    (batch, life) = (n % screened_batches, n * 7_919 % (max_hours + 1))
    requests.add("UNIT S{n} FR seal=S{batch}\n")
    requests.add("FAIL S{n} {if batch == 7 { life / 2 } else { life }} seal 1\n")
  }

  requests
}

fn check_screening(port: net.Port) {
  _ = tasks.map_index(gateways, gateway => report(port, seal_reports(gateway)))
  decide(port, "APPROVE", List.filled_by(screened_batches / 2, i => "seal S{i * 2}"))
  check_seals(port, "SCREEN seal FR", ending: " strong 500000")
  check_seals(port, "RANK seal", ending: " strong")
}

fn check_seals(port: net.Port, query: Str, ending: Str) {
  started = Clock.monotonic()
  rows = ask(port, query)
  if Clock.monotonic() - started > 10s { panic("a ranking took over ten seconds") }
  if rows.size != screened_batches { panic("a batch has no row") }
  [row] = rows.filter(each => each.words().get(8) != "none") else panic("just one should stand out")
  if not (row.starts_with("FR S7 ") and row.ends_with(ending)) { panic("S7 wasn't caught") }
}

const recalled_units = 100_000

fn check_recall(port: net.Port) {
  serials = List.filled_by(recalled_units, i => "L{(i + 1).zero_pad(6)}")
  report(port, serials.map(serial => "UNIT {serial} ES belt=A\n").join(""))

  for token in [engineer_token, gateway_token] {
    started = Clock.monotonic()
    rows = ask(port, "FITTED belt ES A", token)
    if Clock.monotonic() - started > 10s { panic("FITTED took over ten seconds") }
    if rows != serials.map(serial => "{serial} 1") { panic("FITTED lists the wrong units") }
  }

  name = longest_name(0)
  if ask(port, "FITTED {name} {name} {longest_name(99)}", gateway_token) != ["{name} 100"] {
    panic("the largest unit's last part isn't listed")
  }
}

fn start_server(port: net.Port) -> exec.Child {
  program = Env.get("PROGRAM") else panic("PROGRAM isn't set")
  command = exec.any_program(program, ["--listen", "127.0.0.1:{port}", "--tokens", "tokens"])
  :started(server) = exec.start(command, exec.Start { output: :pipe, error: :inherit })
    else panic("the server didn't start")
  if Exec.stream(server, :output)?.next() is none { panic("the server didn't start") }
  server
}

fn stop_server(take server: exec.Child) {
  // On Windows, :term is a kill.
  stopped = exec.stop(server, :term, 10s)
  if stopped is not :exited(0) and Process.system() is not :windows {
    panic("the server didn't stop cleanly")
  }
}

fn main() {
  port = settings.port("PORT") else panic("PORT isn't set")
  io.save("tokens", "europe 1 {gateway_token}\nann 2 {engineer_token}\n")

  server = start_server(port)
  _ = tasks.map_index(gateways, gateway => report(port, fleet_reports(gateway)))
  check_fleet(port)
  report(port, largest_unit_reports())
  decide(port, "EXCLUDE", units_to_exclude())
  check_exclusions(port)
  stop_server(server)

  restarted = start_server(port)
  check_exclusions(port)
  decide(port, "INCLUDE", units_to_exclude())
  if ask(port, "MARKETS").size != 34 { panic("the largest unit's kinds didn't come back") }
  _ = tasks.map_index(engineers, _ => check_fleet(port))
  if ask(port, "SHOW {longest_name(0)}").size != 3_200 { panic("the largest unit lost a part") }
  check_screening(port)
  check_recall(port)
  stop_server(restarted)
}
