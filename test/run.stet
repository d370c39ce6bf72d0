// Checks the built server, for what a simulation can't show: real sockets, speed and memory.
//
// It runs in an empty folder, with the program's path in PROGRAM and a free port in PORT.
import exec
import io
import net
import settings
import tasks
import unix

const gateway_token = "gateway-token-0123456789"
const engineer_token = "engineer-token-0123456789"

// Sends the requests on a new connection, and returns the lines of their replies.
fn converse(port: net.Port, token: Str, requests: Str) -> List<Text> {
  socket = net.connect("127.0.0.1", port)
  (_, received) = tasks.all(
    () => socket.add("AUTH {token}\n{requests}QUIT\n".bytes),
    () => {
      var bytes = List<u8>()
      while socket.next() is some(chunk) { bytes.extend(chunk) }
      bytes.utf8_lossy()
    },
  )

  replies = received.strip_prefix("OK\n") else panic("the token was refused")
  replies.lines().map(line => "{line}")
}

fn report(port: net.Port, requests: Str) {
  replies = converse(port, gateway_token, requests)
  if replies.size != requests.count("\n") { panic("a report got no reply") }
  if replies.any(reply => reply != "OK") { panic("a report was rejected") }
}

fn main() {
  program = Env.get("PROGRAM") else panic("PROGRAM isn't set")
  port = settings.port("PORT") else panic("PORT isn't set")
  io.save("tokens", "europe 1 {gateway_token}\nann 2 {engineer_token}\n")
  command = exec.any_program(program, ["--listen", "127.0.0.1:{port}", "--tokens", "tokens"])
  :started(server) = exec.start(command, exec.Start { output: :pipe, error: :inherit })
    else panic("the server didn't start")
  if Exec.stream(server, :output)?.next() is none { panic("the server didn't start") }

  _ = tasks.map_index(100, i => report(port, "UNIT W{i} DE pump=P1\n"))

  // On Windows, :term is a kill.
  stopped = exec.stop(server, :term, 10s)
  if stopped is not :exited(0) and Process.system() is not :windows {
    panic("the server didn't stop cleanly")
  }
}
