// Handles one connection: it reads each line, parses it, and sends the reply.
import net
import tasks
import server/listener
import ./access { Access, Client, Role }
import ./decisions
import ./protocol { Report }
import ./queries
import ./rejection { Rejection }
import ./reports

const max_line_size = 8_192  // About twice the longest UNIT line.
const sign_in_timeout = 30s

// This many of the largest possible units still fit in one change to the store.
const max_reports_per_save = 200

pub const options: listener.Options = listener.Options {
  idle_timeout: 10m,
  request_read_timeout: 30s,
  shutdown_timeout: 4s,
  files_per_connection: 0,
}

pub fn handle_connection(edit connection: listener.Connection, access: Access) {
  claim before reports.save(_) { has_signed_in_as(:gateway) }
  claim before queries.read(query, role) {
    has_signed_in_as(role) and (role is :engineer or query is :fitted(_, _))
  }

  // Only an engineer can make a decision, and only in their own name.
  claim before decisions.save(_, by) {
    any Access.identify(_, _, _) returned known { known.role is :engineer and known.name == by }
  }

  // Saving and querying can be slow, or be killed, so no reply is left waiting behind either.
  claim before reports.save(_) { has_flushed_replies() }
  claim before decisions.save(_, _) { has_flushed_replies() }
  claim before queries.read(_, _) { has_flushed_replies() }

  client = sign_in(edit connection, access) catch Rejection(rejection) {
    return connection.send(rejection.reply())
  }

  connection.send("OK\n")
  loop {
    connection.flush()
    connection.mark_idle()  // A shutdown doesn't wait for a connection that is between requests.
    reply = serve_request(edit connection, client) catch Rejection(rejection) {
      connection.send(rejection.reply())
      if rejection.closes_connection() { return }
      continue
    }

    connection.send(reply else return)
  }
}

spec fn has_signed_in_as(role: Role) -> Bool {
  any Access.identify(_, _, _) returned client { client.role == role }
}

// `send` holds a reply back while more requests are waiting to be read.
spec fn has_flushed_replies() -> Bool {
  after listener.Connection.send returned _ { listener.Connection.flush returned _ }
}

fn sign_in(edit connection: listener.Connection, access: Access) -> Client {
  connection.mark_idle()
  line = tasks.limit_waits(sign_in_timeout, () => connection.read_line(max_line_size))
  token = protocol.parse_sign_in(line) else fail Rejection.auth
  access.identify(connection.socket, token)
}

// Returns the reply, or none if the client has quit.
fn serve_request(edit connection: listener.Connection, client: Client) -> Text? {
  // Nothing is acknowledged or answered here without going to the store.
  claim if succeeds and result is some(reply) {
    reports.save returned reply or decisions.save returned reply or queries.read returned reply
  }

  match (protocol.parse(connection.read_line(max_line_size)), client.role) {
    (:report(report), :gateway) => reports.save(gather_reports(edit connection, report))
    (:query(query), :engineer) => queries.read(query, :engineer)
    (:query(query), :gateway) if query is :fitted(_, _) => queries.read(query, :gateway)
    (:decision(decision), :engineer) => decisions.save(decision, client.name)
    (:report(_), :engineer) | (:query(_) | :decision(_), :gateway) => fail Rejection.denied
    (:quit, _) => none
  }
}

// Takes the reports that have already arrived behind the first, so that they share one write to
// the disk. It never waits, and leaves any other line to be read in its turn.
fn gather_reports(edit connection: listener.Connection, first: Report) -> List<Report> {
  var gathered: List<Report> = [first]
  while gathered.size < max_reports_per_save {
    end = connection.buffered().first_items(max_line_size).find('\n') else break
    request = protocol.parse(connection.buffered()[..end]) catch _ { break }
    :report(report) = request else break
    gathered.push(report)
    connection.skip(end + 1)
  }

  gathered
}

// The listener calls this whenever a connection ends, unless handle_connection returned normally.
pub fn send_goodbye(socket: net.Conn, reason: listener.EndReason) {
  match reason {
    :full => _ = Net.write(socket, Rejection.busy.reply())
    :too_long => _ = Net.write(socket, Rejection.too_long.reply())
    :draining | :idle | :stopped(_) | :closed | :aborted => {}
  }
}
