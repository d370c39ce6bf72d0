// batchwatch --listen HOST:PORT --tokens FILE [--data DIR]
//
// Collects appliances' running hours and failures, and says which production batches fail early.
// README.md describes the protocol.

import cli
import net
import system
import tasks
import server/config
import server/listener
import server/saved_state
import ./access { Access }
import ./decisions
import ./queries
import ./reports
import ./state { database }
import ./talk

// The data is only changed by reports and decisions, and only read by queries, so no timer can make
// anything of a unit's silence. All three are only reached through `handle_connection`, which
// checks the client's role.
claim never uses saved_state.Database.change except [reports.save, decisions.save]
claim never uses saved_state.Database.state except [queries.read]
claim never uses state.State.record except [reports.save]
claim never uses state.State.register except [reports.save]
claim never uses state.State.exclude except [decisions.save]
claim never uses state.State.include except [decisions.save]
claim never uses state.State.approve except [decisions.save]
claim never uses state.State.unapprove except [decisions.save]
claim never uses reports.save except [talk.handle_connection]
claim never uses decisions.save except [talk.handle_connection]
claim never uses queries.read except [talk.handle_connection]

data Options is cli.Cli {
  listen: net.Address,  // where gateways and engineers connect
  tokens: cli.File,     // the file that lists their names, roles and tokens
  data: cli.File?,      // the folder that holds the reports (data by default)
}

fn serve(address: net.Address, access: Access) {
  has_listened = listener.serve(
    address.host,
    address.port,
    talk.options,
    port => Console.line("listening on {address.line_with_port(port)}"),
    connection => talk.handle_connection(edit connection, access),
    talk.send_goodbye,
  )
  if not has_listened { tasks.quit(1) }
}

// The exit code is 2 for a bad setting, 3 if the data is in use, 4 if it's damaged, and 1 for any
// other failure.
fn main() {
  system.private_file_modes()  // so that this machine's other users can't read what it saves
  options = cli.read<Options>("batchwatch")
  access = Access(config.tokens_from_file(options.tokens.path()))
  folder: Path = options.data?.path() else "data"
  with saved_state.Store = database.open_in(folder) {
    database.upkeep().run(() => serve(options.listen, access))
  }
}
