// Answers engineers' queries. Each answer is a table.
import ./protocol { Query }
import ./state { State }
import ./units { Unit }

pub fn answer(state: State, query: Query) -> Text {
  run(state, query) catch rejection { rejection.reply() }
}

fn run(state: State, query: Query) -> Text {
  match query {
    :show(serial) => unit_table(state.unit(serial))
  }
}

fn unit_table(unit: Unit) -> Text {
  var rows = List<Text>()
  for slot in unit.slots {
    for index, part in slot.parts {
      hours = part.life(unit.meter).hours
      status = match part.status {
        :running => "running"
        :failed(_) => "failed"
        :removed(_) => "removed"
      }

      rows.push("{unit.market} {slot.kind} {index + 1} {part.batch} {hours} {status}")
    }
  }

  format_table("market kind number batch hours last_seen", rows)
}

// The first line says how many rows follow, and names their columns.
fn format_table(columns: Str, rows: [Text]) -> Text {
  var reply = "OK {rows.size} {columns}\n"
  for row in rows { reply.add("{row}\n") }
  reply
}
