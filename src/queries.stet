// Answers queries. Each answer is a table.
import cores
import server/saved_state
import server/slots
import ./access { Role }
import ./curves { Curve, Point }
import ./protocol { Query }
import ./rankings { Against, Comparison, Finding }
import ./rejection { Rejection }
import ./state { database, Group, State }
import ./units { Unit }
import ./values { Hours, Name }

// A query may hold every life of a market in memory, so only a few run at once. Each role has its
// own turns, so gateways can't lock the engineers out, or have their reports wait behind rankings.
const max_running = 4
const max_wait = 1m

// Answers from what was on disk at one moment. Gateways go on reporting meanwhile.
pub fn read(query: Query, role: Role) -> Text {
  claim never uses saved_state.Database.change  // Asking changes nothing.

  reply = slots.run_when_free("{role.name} queries", () => max_running, max_wait, () => {
    snapshot = database.state()
    cores.compute(() => answer(snapshot, query)) else fail Rejection.busy
  })

  reply else fail Rejection.busy
}

pub fn answer(state: State, query: Query) -> Text {
  run(state, query) catch rejection { rejection.reply() }
}

fn run(state: State, query: Query) -> Text {
  match query {
    :show(serial) => unit_table(state.unit(serial))
    :curve(group, batch, ages) => curve_table(curve_points(state, group, batch, ages))
    :rank_market(group, terms) =>
      ranking_table(rankings.in_market(state, group, terms), terms.against)
    :rank_kind(kind, terms) =>
      ranking_table(rankings.in_every_market(state, kind, terms), terms.against)
    :compare(group, first, second, upto) =>
      ranking_table(rankings.head_to_head(state, group, first, second, upto), :all)
    :fitted(group, batch) => fitted_table(state, group, batch)
    :markets => markets_table(state)
    :excluded => exclusions_table(state)
    :approved => approvals_table(state)
  }
}

fn fitted_table(state: State, group: Group, batch: Name) -> Text {
  rows = state.fitted(group, batch).map(each => "{each.serial} {each.number}")
  format_table("serial number", rows)
}

fn markets_table(state: State) -> Text {
  rows = state.groups().map(group => "{group.kind} {group.market} {state.batches(group).size}")
  format_table("kind market batches", rows)
}

fn exclusions_table(state: State) -> Text {
  rows = state.exclusions().map(each => "{each.serial} {each.market} {each.by}")
  format_table("serial market by", rows)
}

fn approvals_table(state: State) -> Text {
  rows = state.approved().map(each => "{each.kind} {each.batch} {each.by}")
  format_table("kind batch by", rows)
}

fn unit_table(unit: Unit) -> Text {
  var rows = List<Text>()
  for slot in unit.slots {
    for index, part in slot.parts {
      hours = part.life(unit.meter).hours
      status = match part.status {
        :running => "running"
        :failed(_) => "failed"
        :removed(_) => "removed"
      }

      rows.push("{unit.market} {slot.kind} {index + 1} {part.batch} {hours} {status}")
    }
  }

  format_table("market kind number batch hours last_seen", rows)
}

fn curve_points(state: State, group: Group, batch: Name, chosen_ages: [Hours]) -> List<Point> {
  spec lives = state.lives_of(group, batch)
  claim fails == lives.is_empty()
  claim if succeeds and not chosen_ages.is_empty() { result.map(point => point.age) == chosen_ages }

  // Each point counts the stored parts of this kind, market and batch, and no others.
  claim if succeeds {
    every point in result {
      point.at_risk == lives.count(life => life.hours >= point.age)
        and point.failed == lives.count(life => life.has_failed and life.hours <= point.age)
        and point.has_survival_if_known(lives)
    }
  }

  curve = Curve(state.lives(group, batch))
  ages = if chosen_ages.is_empty() { curve.corners() } else { copy chosen_ages }
  ages.map(age => curve.at(age))
}

fn curve_table(points: [Point]) -> Text {
  format_table("hours at_risk failed survival low high", points.map(format_point))
}

fn format_point(point: Point) -> Text {
  shares = [point.survival, point.interval?.low, point.interval?.high].map(format_share)
  "{point.age} {point.at_risk} {point.failed} {shares.join(" ")}"
}

fn format_share(share: F64?) -> Text { share?.to_fixed(6) else "-" }

fn ranking_table(findings: [Finding], against: Against) -> Text {
  columns = "market batch parts failed observed expected ratio p evidence"
  match against {
    :all => format_table(columns, findings.map(format_finding))
    :approved => format_table(
      "{columns} baseline",
      findings.map(finding => "{format_finding(finding)} {finding.comparison.baseline}"),
    )
  }
}

fn format_finding(finding: Finding) -> Text {
  Comparison { market, batch, parts, failed, tally, .. } = finding.comparison
  cells: List<Text> = [
    if market is some(name) { name } else { "*" },
    batch,
    "{parts} {failed} {tally.observed}",
    tally.expected.to_fixed(2),
    format_ratio(tally.hazard_ratio()),
    format_p_value(tally.p_value()),
    finding.evidence.word,
  ]
  cells.join(" ")
}

fn format_ratio(ratio: F64?) -> Text {
  if ratio == F64.infinity() { "inf" } else { ratio?.to_fixed(2) else "-" }
}

fn format_p_value(p_value: F64?) -> Text {
  if p_value is some(p) and p < 1e-6 { "<0.000001" } else { format_share(p_value) }
}

// The first line says how many rows follow, and names their columns.
fn format_table(columns: Str, rows: [Text]) -> Text {
  var reply = "OK {rows.size} {columns}\n"
  for row in rows { reply.add("{row}\n") }
  reply
}
