// Proves that a report which is sent twice counts once, and that a late one counts as if it were on
// time. Each report takes a unit to the least one that includes it and shows that report, so where
// the unit ends up depends only on which reports it has accepted. Nothing here runs in the server.
part of units

pub data UnitReport { at: Hours, event: Event }

// A repeat is accepted and changes nothing, whatever else has been accepted in between.
pub proof fn repeat_counts_once(unit: Unit, reports: [UnitReport]) {
  claim if unit.after_all(reports) is some(last) {
    every report in reports { last.after(report.at, report.event) == last }
  }
}

// The same reports come to the same unit, in any order and however often each is sent.
pub proof fn order_is_ignored(unit: Unit, on_time: [UnitReport], arrived: [UnitReport]) {
  require every report in on_time { arrived.has(report) }
  require every report in arrived { on_time.has(report) }

  claim if unit.after_all(on_time) is some(expected) and unit.after_all(arrived) is some(actual) {
    actual == expected
  }
}

// If some reports would all be accepted on time, then none is rejected for being late, whichever of
// the others have arrived. One only has to wait until the part that it names is known.
pub proof fn late_report_is_accepted(
  unit: Unit,
  on_time: [UnitReport],
  arrived: [UnitReport],
  late: UnitReport,
) {
  require on_time.has(late), every report in arrived { on_time.has(report) }

  claim if unit.after_all(on_time) is not none and unit.after_all(arrived) is some(now) {
    (now.after(late.at, late.event) is not none) == now.knows_part_in(late.event)
  }
}

// The unit after each of these reports in turn, or none if it rejects any.
fn Unit.after_all(self, reports: [UnitReport]) -> Unit? {
  claim if result is some(last) { last.is_least_with(self, reports) }

  var unit = copy self
  for done, report in reports {
    invariant unit.is_least_with(self, reports[..done])

    prove every other: Unit {
      if other.includes(unit)
          and other.shows(report.at, report.event)
          and unit.after(report.at, report.event) is some(next) {
        other.includes(next)
      }
    } by {
      adds_only_what_it_says(unit, report, other)
    }

    unit = try unit.after(report.at, report.event)
  }

  unit
}

spec fn Unit.is_least_with(self, first: Unit, reports: [UnitReport]) -> Bool {
  @accounts_for(first, reports) and every other: Unit {
    if other.accounts_for(first, reports) { other.includes(self) }
  }
}

spec fn Unit.accounts_for(self, first: Unit, reports: [UnitReport]) -> Bool {
  @includes(first) and every report in reports { @shows(report.at, report.event) }
}

proof fn adds_only_what_it_says(unit: Unit, report: UnitReport, other: Unit) {
  require other.includes(unit), other.shows(report.at, report.event)

  claim if unit.after(report.at, report.event) is some(next) { other.includes(next) }
}
