// Handles one connection: it reads each line, parses it, and sends the reply.
import error
import net
import server/listener
import ./protocol
import ./queries
import ./rejection { Rejection }
import ./reports
import ./state { database }

const max_line_size = 8_192  // About twice the longest UNIT line.

pub const options: listener.Options = listener.Options {
  idle_timeout: 10m,
  request_read_timeout: 30s,
  shutdown_timeout: 4s,
  files_per_connection: 0,
}

pub fn handle_connection(edit connection: listener.Connection) {
  loop {
    connection.mark_idle()  // A shutdown doesn't wait for a connection that is between requests.
    line = connection.read_line(max_line_size)
    reply = respond(line) catch e {
      match e {
        // The client may be speaking another protocol, so its later lines mustn't run as commands.
        Rejection(:unknown) => return connection.send(Rejection.unknown.reply())
        Rejection(rejection) => rejection.reply()
        // Later reports may depend on the one that was lost, so they aren't read.
        error.Error(failure) => {
          Log.line("can't save a report: {failure}")
          return connection.send(Rejection.down.reply())
        }
      }
    }

    connection.send(reply)
  }
}

fn respond(line: [u8]) -> Text {
  match protocol.parse(line) {
    :report(report) => reports.save(report)
    :query(query) => queries.answer(database.state(), query)
  }
}

// The listener calls this whenever a connection ends, unless handle_connection returned normally.
pub fn send_goodbye(socket: net.Conn, reason: listener.EndReason) {
  match reason {
    :full => _ = Net.write(socket, Rejection.busy.reply())
    :too_long => _ = Net.write(socket, Rejection.too_long.reply())
    :draining | :idle | :stopped(_) | :closed | :aborted => {}
  }
}
