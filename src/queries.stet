// Answers engineers' queries. Each answer is a table.
import cores
import server/slots
import ./curves { Curve, Point }
import ./protocol { Query }
import ./rejection { Rejection }
import ./state { database, State }
import ./units { Unit }
import ./values { Hours }

// A query may hold every life of a market in memory, so only a few run at once.
const max_running = 4
const max_wait = 1m

// Answers from what was on disk at one moment. Gateways go on reporting meanwhile.
pub fn read(query: Query) -> Text {
  reply = slots.run_when_free("queries", () => max_running, max_wait, () => {
    snapshot = database.state()
    cores.compute(() => answer(snapshot, query)) else fail Rejection.busy
  })

  reply else fail Rejection.busy
}

pub fn answer(state: State, query: Query) -> Text {
  run(state, query) catch rejection { rejection.reply() }
}

fn run(state: State, query: Query) -> Text {
  match query {
    :show(serial) => unit_table(state.unit(serial))
    :curve(group, batch, ages) => curve_table(Curve(state.lives(group, batch)), ages)
  }
}

fn unit_table(unit: Unit) -> Text {
  var rows = List<Text>()
  for slot in unit.slots {
    for index, part in slot.parts {
      hours = part.life(unit.meter).hours
      status = match part.status {
        :running => "running"
        :failed(_) => "failed"
        :removed(_) => "removed"
      }

      rows.push("{unit.market} {slot.kind} {index + 1} {part.batch} {hours} {status}")
    }
  }

  format_table("market kind number batch hours last_seen", rows)
}

fn curve_table(curve: Curve, chosen_ages: [Hours]) -> Text {
  ages = if chosen_ages.is_empty() { curve.corners() } else { copy chosen_ages }
  rows = ages.map(age => format_point(curve.at(age)))
  format_table("hours at_risk failed survival low high", rows)
}

fn format_point(point: Point) -> Text {
  shares = [point.survival, point.interval?.low, point.interval?.high].map(format_share)
  "{point.age} {point.at_risk} {point.failed} {shares.join(" ")}"
}

fn format_share(share: F64?) -> Text { share?.to_fixed(6) else "-" }

// The first line says how many rows follow, and names their columns.
fn format_table(columns: Str, rows: [Text]) -> Text {
  var reply = "OK {rows.size} {columns}\n"
  for row in rows { reply.add("{row}\n") }
  reply
}
