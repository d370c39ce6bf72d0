// Chooses which batches to compare, and says how strong the evidence against each one is.
import ./log_rank { Tally }
import ./rejection { Rejection }
import ./state { Group, State }
import ./values { Name }

// One batch against the others in its market. If `market` is none, it's the sum of that batch's
// comparisons in each of its markets.
pub data Comparison { market: Name?, batch: Name, parts: Int, failed: Int, tally: Tally }

pub table Evidence | word: Str {
  strong           | "strong"
  moderate         | "moderate"
  weak             | "weak"
  absent           | "none"
  untested         | "untested"
}

pub data Finding { comparison: Comparison, evidence: Evidence }

pub fn in_market(state: State, group: Group) -> List<Finding> {
  rank(compare(state, group, state.batches(group)))
}

// Leaves out the market's other batches, since one that's very bad can hide another that's poor.
pub fn head_to_head(state: State, group: Group, first: Name, second: Name) -> List<Finding> {
  if first == second { fail Rejection.same }
  rank(compare(state, group, [first, second]))
}

// A bad batch that was spread thinly may not stand out in any one market, so each batch that went
// to several also has its evidence added up.
pub fn in_every_market(state: State, kind: Name) -> List<Finding> {
  groups = state.groups().filter(group => group.kind == kind)
  var comparisons = groups.flat_map(group => compare(state, group, state.batches(group)))
  by_batch = comparisons.group_by(comparison => comparison.batch)
  for batch, markets in by_batch {
    if markets.size > 1 { comparisons.push(combine(batch, markets)) }
  }

  rank(comparisons)
}

fn combine(batch: Name, markets: [Comparison]) -> Comparison {
  Comparison {
    market: none,
    batch,
    parts: markets.sum(each => each.parts),
    failed: markets.sum(each => each.failed),
    tally: log_rank.combine(markets.map(each => each.tally)),
  }
}

// Every comparison is made here, and of just one group's parts.
fn compare(state: State, group: Group, batches: [Name]) -> List<Comparison> {
  lives = batches.map(batch => state.lives(group, batch))
  tallies = log_rank.compare(lives)
  List.filled_by(batches.size, i => Comparison {
    market: group.market,
    batch: batches[i],
    parts: lives[i].size,
    failed: lives[i].count(life => life.has_failed),
    tally: tallies[i],
  })
}

// The strongest evidence comes first, and batches that couldn't be tested come last.
fn rank(take comparisons: List<Comparison>) -> List<Finding> {
  if comparisons.is_empty() { fail Rejection.no_data }
  tests = comparisons.count(comparison => comparison.tally.is_tested())
  comparisons.sort_by(comparison => sort_key(comparison.tally))
  comparisons.map(comparison => Finding {
    comparison,
    evidence: weigh(comparison.tally.p_value(), tests),
  })
}

// The ratio settles ties, as between p-values that are both too small for a float.
fn sort_key(tally: Tally) -> (F64, F64) {
  (tally.p_value() else F64.infinity(), -(tally.hazard_ratio() else 0.0))
}

// Among many good batches, some will look bad by luck. So the more that are tested, the smaller a
// p-value has to be, which is Bonferroni's correction.
fn weigh(p_value: F64?, tests: Size) -> Evidence {
  corrected = (p_value else return :untested) * F64(tests)
  if corrected < 0.001 { return :strong }
  if corrected < 0.01 { return :moderate }
  if corrected < 0.05 { :weak } else { :absent }
}
