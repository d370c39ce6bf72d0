// Chooses which batches to compare, and says how strong the evidence against each one is.
import ./log_rank { Tally }
import ./rejection { Rejection }
import ./state { Group, State }
import ./values { Name }

// One batch against the others in its market. If `market` is none, it's the sum of that batch's
// comparisons in each of its markets.
pub data Comparison { market: Name?, batch: Name, parts: Int, failed: Int, tally: Tally }

pub table Evidence | word: Str {
  strong           | "strong"
  moderate         | "moderate"
  weak             | "weak"
  absent           | "none"
  untested         | "untested"
}

pub data Finding { comparison: Comparison, evidence: Evidence }

// Whether this has the counts of one of these batches against the others, from just one group.
pub spec fn Comparison.is_fair(self, state: State, group: Group, batches: [Name]) -> Bool {
  own = state.lives_of(group, @batch)
  @market == group.market
    and batches.has(@batch)
    and @parts == own.size
    and @parts > 0
    and @failed == own.count(life => life.has_failed)
    and @tally.has_counts_of(own, batches.map(batch => state.lives_of(group, batch)))
}

// Whether there's a fair row for each of these batches, and no other row.
pub spec fn is_ranking(findings: [Finding], state: State, group: Group, batches: [Name]) -> Bool {
  batches.all_distinct(batch => batch)
    and findings.size == batches.size
    and (every batch in batches {
      any finding in findings { finding.comparison.batch == batch }
    })
    and every finding in findings { finding.comparison.is_fair(state, group, batches) }
}

pub fn in_market(state: State, group: Group) -> List<Finding> {
  claim if succeeds { is_ranking(result, state, group, state.batches(group)) }

  rank(compare(state, group, state.batches(group)))
}

// Leaves out the market's other batches, since one that's very bad can hide another that's poor.
pub fn head_to_head(state: State, group: Group, first: Name, second: Name) -> List<Finding> {
  claim if succeeds { is_ranking(result, state, group, [first, second]) }
  claim succeeds
    == (first != second
      and not state.lives_of(group, first).is_empty()
      and not state.lives_of(group, second).is_empty())

  if first == second { fail Rejection.same }
  rank(compare(state, group, [first, second]))
}

// A bad batch that was spread thinly may not stand out in any one market, so each batch that went
// to several also has its evidence added up.
pub fn in_every_market(state: State, kind: Name) -> List<Finding> {
  groups = state.groups().filter(group => group.kind == kind)
  var comparisons = groups.flat_map(group => compare(state, group, state.batches(group)))
  by_batch = comparisons.group_by(comparison => comparison.batch)
  for batch, markets in by_batch {
    if markets.size > 1 { comparisons.push(combine(batch, markets)) }
  }

  rank(comparisons)
}

fn combine(batch: Name, markets: [Comparison]) -> Comparison {
  Comparison {
    market: none,
    batch,
    parts: markets.sum(each => each.parts),
    failed: markets.sum(each => each.failed),
    tally: log_rank.combine(markets.map(each => each.tally)),
  }
}

// Every comparison is made here, and of just one group's parts.
fn compare(state: State, group: Group, batches: [Name]) -> List<Comparison> {
  claim succeeds == every batch in batches { not state.lives_of(group, batch).is_empty() }
  claim if succeeds {
    result.size == batches.size and every i, comparison in result {
      comparison.batch == batches[i] and comparison.is_fair(state, group, batches)
    }
  }

  lives = batches.map(batch => state.lives(group, batch))
  prove lives == batches.map(batch => state.lives_of(group, batch))
  tallies = log_rank.compare(lives)
  List.filled_by(batches.size, i => Comparison {
    market: group.market,
    batch: batches[i],
    parts: lives[i].size,
    failed: lives[i].count(life => life.has_failed),
    tally: tallies[i],
  })
}

// The strongest evidence comes first, and batches that couldn't be tested come last.
fn rank(take comparisons: List<Comparison>) -> List<Finding> {
  claim fails == (old comparisons).is_empty()
  claim if succeeds {
    is_permutation(result.map(finding => finding.comparison), old comparisons)
  }

  if comparisons.is_empty() { fail Rejection.no_data }
  tests = comparisons.count(comparison => comparison.tally.is_tested())
  comparisons.sort_by(comparison => sort_key(comparison.tally))
  comparisons.map(comparison => Finding {
    comparison,
    evidence: weigh(comparison.tally.p_value(), tests),
  })
}

// The ratio settles ties, as between p-values that are both too small for a float.
fn sort_key(tally: Tally) -> (F64, F64) {
  (tally.p_value() else F64.infinity(), -(tally.hazard_ratio() else 0.0))
}

// Among many good batches, some will look bad by luck. So the more that are tested, the smaller a
// p-value has to be, which is Bonferroni's correction.
fn weigh(p_value: F64?, tests: Size) -> Evidence {
  corrected = (p_value else return :untested) * F64(tests)
  if corrected < 0.001 { return :strong }
  if corrected < 0.01 { return :moderate }
  if corrected < 0.05 { :weak } else { :absent }
}
