// Chooses which batches to compare, and says how strong the evidence against each one is.
part screening

import ./hazards { Pool }
import ./list_lemmas
import ./log_rank { Tally }
import ./parts { Life }
import ./rejection { Rejection }
import ./state { Group, State }
import ./values { Hours, Name }

// Which of the other batches in its market each batch is held against.
pub type Against = all | approved

// `upto` is the age past which no part is looked at.
pub data Terms { against: Against, upto: Hours }

// One batch against `baseline` parts of other batches in its market. If `market` is none, it's the
// sum of that batch's comparisons in each of its markets.
pub data Comparison {
  market: Name?,
  batch: Name,
  parts: Int,
  failed: Int,
  baseline: Int,
  tally: Tally,
}

pub table Evidence | word: Str {
  strong           | "strong"
  moderate         | "moderate"
  weak             | "weak"
  absent           | "none"
  untested         | "untested"
}

pub data Finding { comparison: Comparison, evidence: Evidence }

// A batch's parts as they were known at the age `upto`.
spec fn lives_upto(state: State, group: Group, batch: Name, upto: Hours) -> [Life] {
  state.lives_of(group, batch).map(life => life.upto(upto))
}

fn read_lives(state: State, group: Group, batch: Name, upto: Hours) -> List<Life> {
  claim fails == state.lives_of(group, batch).is_empty()
  claim if succeeds { result == lives_upto(state, group, batch, upto) }

  state.lives(group, batch).map(life => life.upto(upto))
}

// The parts that the terms hold `own` against, all taken as one batch.
spec fn baseline_of(
  own: Name,
  state: State,
  group: Group,
  batches: [Name],
  terms: Terms,
) -> [Life] {
  batches
    .filter(
      batch => batch != own and (terms.against is :all or state.is_approved(group.kind, batch))
    )
    .flat_map(batch => lives_upto(state, group, batch, terms.upto))
}

// Whether this has the counts of one of these batches against its baseline, from just one group.
pub spec fn Comparison.is_fair(
  self,
  state: State,
  group: Group,
  batches: [Name],
  terms: Terms,
) -> Bool {
  own = lives_upto(state, group, @batch, terms.upto)
  baseline = baseline_of(@batch, state, group, batches, terms)
  @market == group.market
    and batches.has(@batch)
    and @parts == own.size
    and @parts > 0
    and @failed == own.count(life => life.has_failed)
    and @baseline == baseline.size
    and @tally.has_counts_against(own, baseline)
}

// Whether there's one fair row for each of these batches, and no other row.
pub spec fn is_ranking(
  rows: [Comparison],
  state: State,
  group: Group,
  batches: [Name],
  terms: Terms,
) -> Bool {
  batches.all_distinct(batch => batch)
    and rows.all_distinct(row => row.batch)
    and rows.size == batches.size
    and (every batch in batches {
      any row in rows { row.batch == batch }
    })
    and every row in rows { row.is_fair(state, group, batches, terms) }
}

pub spec fn rows_of(findings: [Finding]) -> [Comparison] {
  findings.map(finding => finding.comparison)
}

pub fn in_market(state: State, group: Group, terms: Terms) -> List<Finding> {
  claim if succeeds {
    is_ranking(rows_of(result), state, group, state.batches(group), terms)
  }

  rank(compare_in_market(state, group, terms))
}

// Leaves out the market's other batches, since one that's very bad can hide another that's poor.
pub fn head_to_head(
  state: State,
  group: Group,
  first: Name,
  second: Name,
  upto: Hours,
) -> List<Finding> {
  claim if succeeds {
    is_ranking(rows_of(result), state, group, [first, second], Terms { against: :all, upto })
  }

  claim succeeds
    == (first != second
      and not state.lives_of(group, first).is_empty()
      and not state.lives_of(group, second).is_empty())

  if first == second { fail Rejection.same }
  rank(compare_with_rest(state, group, [first, second], upto))
}

// A bad batch that was spread thinly may not stand out in any one market, so each batch that went
// to several also has its evidence added up.
pub fn in_every_market(state: State, kind: Name, terms: Terms) -> List<Finding> {
  // The rows are those of the separate markets, once each, and sums of those.
  claim if succeeds and compare_in_each_market(state, kind, terms) returns separate {
    rows_of(result).count(row => row.market is not none) == separate.size
      and (every comparison in separate {
        any finding in result { identical(finding.comparison, comparison) }
      })
      and every finding in result {
        finding.comparison.is_sum_of(separate)
          or any comparison in separate { identical(finding.comparison, comparison) }
      }
  }

  // Every batch that went to several markets has its sum.
  claim if succeeds and compare_in_each_market(state, kind, terms) returns separate {
    has_every_sum(rows_of(result), separate)
  }

  separate = compare_in_each_market(state, kind, terms)
  sums = sums_by_batch(separate)
  prove separate.count(row => row.market is not none) == separate.size
  prove sums.count(row => row.market is not none) == 0
  rank(separate + sums)
}

fn compare_in_each_market(state: State, kind: Name, terms: Terms) -> List<Comparison> {
  claim if succeeds {
    every comparison in result { comparison.is_fair_in_its_market(state, kind, terms) }
  }

  claim if succeeds {
    result.all_distinct(comparison => (comparison.market, comparison.batch))
  }

  claim if succeeds {
    every group: Group {
      every batch: Name {
        if group.kind == kind and not state.lives_of(group, batch).is_empty() {
          has_row(result, group, batch)
        }
      }
    }
  }

  groups = state.groups()
  var comparisons = List<Comparison>()
  for done, group in groups {
    invariant every comparison in comparisons {
      any passed in groups[..done] { passed.kind == kind and comparison.market == passed.market }
    }

    invariant every passed in groups[..done] {
      every batch: Name {
        if passed.kind == kind and not state.lives_of(passed, batch).is_empty() {
          has_row(comparisons, passed, batch)
        }
      }
    }

    if group.kind == kind { comparisons.append(compare_in_market(state, group, terms)) }
  }

  comparisons
}

spec fn Comparison.is_fair_in_its_market(self, state: State, kind: Name, terms: Terms) -> Bool {
  @market is some(market)
    and @is_fair(state, Group { kind, market }, state.batches(Group { kind, market }), terms)
}

spec fn has_row(comparisons: [Comparison], group: Group, batch: Name) -> Bool {
  any comparison in comparisons {
    comparison.market == group.market and comparison.batch == batch
  }
}

fn sums_by_batch(separate: [Comparison]) -> List<Comparison> {
  claim every comparison in result { comparison.is_sum_of(separate) }
  claim has_every_sum(result, separate)

  var sums = List<Comparison>()
  by_batch = separate.group_by(comparison => comparison.batch)
  for batch, markets in by_batch {
    invariant every passed, rows in by_batch {
      if not _rest.has(passed) and rows.size > 1 {
        any row in sums { row.batch == passed }
      }
    }

    if markets.size > 1 { sums.push(sum_of(batch, markets)) }
  }

  sums
}

spec fn has_every_sum(rows: [Comparison], separate: [Comparison]) -> Bool {
  every comparison in separate {
    if separate.count(each => each.batch == comparison.batch) > 1 {
      any row in rows { row.market is none and row.batch == comparison.batch }
    }
  }
}

// Whether this adds up the counts of its batch's rows in several markets.
spec fn Comparison.is_sum_of(self, separate: [Comparison]) -> Bool {
  markets = separate.filter(each => each.batch == @batch)
  @market is none
    and markets.size > 1
    and @parts == markets.sum(each => each.parts)
    and @failed == markets.sum(each => each.failed)
    and @baseline == markets.sum(each => each.baseline)
    and @tally.observed == markets.sum(each => each.tally.observed)
    and @tally.total == markets.sum(each => each.tally.total)
}

fn sum_of(batch: Name, markets: [Comparison]) -> Comparison {
  Comparison {
    market: none,
    batch,
    parts: markets.sum(each => each.parts),
    failed: markets.sum(each => each.failed),
    baseline: markets.sum(each => each.baseline),
    tally: log_rank.combine(markets.map(each => each.tally)),
  }
}

// In order of batch.
fn compare_in_market(state: State, group: Group, terms: Terms) -> List<Comparison> {
  claim if succeeds {
    is_ranking(result, state, group, state.batches(group), terms)
  }

  batches = state.batches(group)
  match terms.against {
    :all => compare_with_rest(state, group, batches, terms.upto)
    :approved => screen(state, group, batches, terms.upto)
  }
}

// Holds each of these batches against the rest of them, in just one group.
fn compare_with_rest(state: State, group: Group, batches: [Name], upto: Hours) -> List<Comparison> {
  proved require batches.all_distinct(batch => batch)
  claim succeeds == every batch in batches { not state.lives_of(group, batch).is_empty() }
  claim if succeeds {
    result.size == batches.size and every i, comparison in result {
      comparison.batch == batches[i]
        and comparison.is_fair(state, group, batches, Terms { against: :all, upto })
    }
  }

  // The expected failures too, and so the p-values, are worked out from nothing but those parts.
  claim if succeeds {
    identical(
      result.map(comparison => comparison.tally),
      log_rank.compare(batches.map(batch => lives_upto(state, group, batch, upto))),
    )
  }

  lives = batches.map(batch => read_lives(state, group, batch, upto))
  prove lives == batches.map(batch => lives_upto(state, group, batch, upto))
  tallies = log_rank.compare(lives)
  parts = lives.sum(own => own.size)
  prove every i, batch in batches {
    rest = baseline_of(batch, state, group, batches, Terms { against: :all, upto })
    tallies[i].has_counts_against(lives[i], rest) and rest.size == parts - lives[i].size
  } by {
    rest_is_baseline(tallies[i], state, group, batches, upto, i)
  }

  List.filled_by(
    batches.size,
    i => comparison_of(group, batches[i], lives[i], parts - lives[i].size, tallies[i]),
  )
}

// The batches on either side of one, taken together, are its baseline.
proof fn rest_is_baseline(
  tally: Tally,
  state: State,
  group: Group,
  batches: [Name],
  upto: Hours,
  at: Int,
) {
  spec lives = batches.map(batch => lives_upto(state, group, batch, upto))

  require batches.all_distinct(batch => batch), 0 <= at < batches.size
  require tally.has_counts_of(lives[at], lives)

  spec baseline = baseline_of(batches[at], state, group, batches, Terms { against: :all, upto })
  claim tally.has_counts_against(lives[at], baseline)
  claim baseline.size == lives.sum(each => each.size) - lives[at].size

  spec others = batches[..at] + batches[at + 1..]
  spec rest = lives[..at] + lives[at + 1..]
  prove batches.filter(batch => batch != batches[at]) == others
  flat_map_same(others, batch => lives_upto(state, group, batch, upto), rest, each => each)
  log_rank.others_are_one_batch(tally, lives, at)
  list_lemmas.joined_size(rest)
}

fn comparison_of(
  group: Group,
  batch: Name,
  lives: [Life],
  baseline: Int,
  tally: Tally,
) -> Comparison {
  failed = lives.count(life => life.has_failed)
  Comparison { market: group.market, batch, parts: lives.size, failed, baseline, tally }
}

// The strongest evidence comes first, and batches that couldn't be tested come last.
fn rank(take comparisons: List<Comparison>) -> List<Finding> {
  claim fails == (old comparisons).is_empty()
  claim if succeeds { is_permutation(rows_of(result), old comparisons) }

  if comparisons.is_empty() { fail Rejection.no_data }
  tests = comparisons.count(comparison => comparison.tally.is_tested())
  comparisons.sort_by(comparison => sort_key(comparison.tally))
  comparisons.map(comparison => Finding {
    comparison,
    evidence: weigh(comparison.tally.p_value(), tests),
  })
}

// The ratio settles ties, as between p-values that are both too small for a float.
fn sort_key(tally: Tally) -> (F64, F64) {
  (tally.p_value() else F64.infinity(), -(tally.hazard_ratio() else 0.0))
}

// Among many good batches, some will look bad by luck. So the more that are tested, the smaller a
// p-value has to be, which is Bonferroni's correction.
fn weigh(p_value: F64?, tests: Size) -> Evidence {
  corrected = (p_value else return :untested) * F64(tests)
  if corrected < 0.001 { return :strong }
  if corrected < 0.01 { return :moderate }
  if corrected < 0.05 { :weak } else { :absent }
}
