// Answers engineers' queries. Each answer is a table.
import ./protocol { Query }
import ./state { State }
import ./units { Unit }

pub fn answer(state: State, query: Query) -> Text {
  run(state, query) catch rejection { rejection.reply() }
}

fn run(state: State, query: Query) -> Text {
  match query {
    :show(serial) => unit_table(state.unit(serial))
  }
}

fn unit_table(unit: Unit) -> Text {
  rows = unit.originals.map(original => "{unit.market} {original.kind} {original.batch}")
  format_table("market kind batch", rows)
}

// The first line says how many rows follow, and names their columns.
fn format_table(columns: Str, rows: [Text]) -> Text {
  var reply = "OK {rows.size} {columns}\n"
  for row in rows { reply.add("{row}\n") }
  reply
}
