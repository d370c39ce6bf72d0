// Holds each batch of a group against just the approved ones.
part of rankings

// In order of batch, which settles ties as it does in RANK.
fn screen(state: State, group: Group, batches: [Name], upto: Hours) -> List<Comparison> {
  proved require batches.all_distinct(batch => batch)
  spec terms = Terms { against: :approved, upto }
  claim if succeeds { is_ranking(result, state, group, batches, terms) }

  var comparisons =
    screen_approved(state, group, batches, upto) + screen_unapproved(state, group, batches, upto)
  prove comparisons.all_distinct(row => row.batch)
  prove comparisons.size == batches.size
  prove every batch in batches {
    any row in comparisons { row.batch == batch }
  }

  prove every row in comparisons { row.is_fair(state, group, batches, terms) }
  comparisons.sort_by(comparison => comparison.batch[..])
  comparisons
}

spec fn approved_lives(state: State, group: Group, batches: [Name], upto: Hours) -> [List<Life>] {
  batches
    .filter(batch => state.is_approved(group.kind, batch))
    .map(batch => lives_upto(state, group, batch, upto))
}

// The approved batches are just compared among themselves.
fn screen_approved(state: State, group: Group, batches: [Name], upto: Hours) -> List<Comparison> {
  proved require batches.all_distinct(batch => batch)
  claim if succeeds {
    result.map(row => row.batch) == batches.filter(batch => state.is_approved(group.kind, batch))
  }

  claim if succeeds {
    every row in result {
      row.is_fair(state, group, batches, Terms { against: :approved, upto })
    }
  }

  // The expected failures too, and so the p-values, come from no batch that isn't approved.
  claim if succeeds {
    identical(
      result.map(row => row.tally),
      log_rank.compare(approved_lives(state, group, batches, upto)),
    )
  }

  approved = batches.filter(batch => state.is_approved(group.kind, batch))
  rows = compare_with_rest(state, group, approved, upto)
  prove every row in rows {
    baseline_of(row.batch, state, group, approved, Terms { against: :all, upto })
      == baseline_of(row.batch, state, group, batches, Terms { against: :approved, upto })
  } by {
    list_lemmas.filter_twice(
      batches,
      batch => state.is_approved(group.kind, batch),
      batch => batch != row.batch,
    )
  }

  rows
}

// Each of the others has the same baseline, which is all of the approved batches.
fn screen_unapproved(state: State, group: Group, batches: [Name], upto: Hours) -> List<Comparison> {
  claim if succeeds {
    result.map(row => row.batch)
      == batches.filter(batch => not state.is_approved(group.kind, batch))
  }

  claim if succeeds {
    every row in result {
      row.is_fair(state, group, batches, Terms { against: :approved, upto })
    }
  }

  // The expected failures too, and so the p-values, come from no other batch that isn't approved.
  claim if succeeds {
    every row in result {
      identical(
        row.tally,
        log_rank.tally_against(
          lives_upto(state, group, row.batch, upto),
          Pool(approved_lives(state, group, batches, upto).flatten()),
        ),
      )
    }
  }

  approved = batches.filter(batch => state.is_approved(group.kind, batch))
  others = batches.filter(batch => not state.is_approved(group.kind, batch))
  lives = approved.map(batch => read_lives(state, group, batch, upto))
  prove lives == approved.map(batch => lives_upto(state, group, batch, upto))
  spec pooled = lives.flat_map(each => each)
  proof flat_map_same(approved, batch => lives_upto(state, group, batch, upto), lives, each => each)

  baseline = Pool(lives.flatten())
  prove every own in others {
    every tally: Tally {
      if tally.has_counts_against(lives_upto(state, group, own, upto), baseline.cohort.lives) {
        tally.has_counts_against(lives_upto(state, group, own, upto), pooled)
      }
    }
  } by {
    log_rank.order_is_ignored(lives_upto(state, group, own, upto), baseline.cohort.lives, pooled)
  }

  others.map(batch => {
    own = read_lives(state, group, batch, upto)
    tally = log_rank.tally_against(own, baseline)
    comparison_of(group, batch, own, baseline.cohort.lives.size, tally)
  })
}
