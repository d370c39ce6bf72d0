// Which failures a tally counts: those at ages when its batch and another both had parts at risk.
// All of this is in whole numbers, and is proved.
part of log_rank

spec fn reaches(lives: [Life], age: Int) -> Bool { lives.any(life => life.hours >= age) }

// Whether `own`, which is one of the batches, and at least one other have parts at risk at this
// age.
spec fn is_shared(age: Int, own: [Life], batches: [List<Life>]) -> Bool {
  reaches(own, age) and batches.count(lives => reaches(lives, age)) >= 2
}

// Whether a tally counts the failures at just the ages that `own` shares with another batch.
pub spec fn Tally.has_counts_of(self, own: [Life], batches: [List<Life>]) -> Bool {
  @observed == own.count(life => life.has_failed and is_shared(life.hours, own, batches))
    and @total == batches
      .flat_map(lives => lives)
      .count(life => life.has_failed and is_shared(life.hours, own, batches))
}

// The same, for a batch that's held against just one other.
pub spec fn Tally.has_counts_against(self, own: [Life], other: [Life]) -> Bool {
  @observed == own.count(life => life.has_failed and reaches(other, life.hours))
    and @total == @observed + other.count(life => life.has_failed and reaches(own, life.hours))
}

// Holding a batch against several others is holding it against all of them taken as one.
pub proof fn others_are_one_batch(tally: Tally, batches: [List<Life>], at: Int) {
  require 0 <= at < batches.size, tally.has_counts_of(batches[at], batches)

  spec own = batches[at]
  spec others = batches[..at] + batches[at + 1..]
  spec rest = others.flat_map(lives => lives)
  claim tally.has_counts_against(own, rest)

  prove every age: Hours {
    is_shared(age, own, batches) == (reaches(own, age) and reaches(rest, age))
  } by {
    prove reaches(rest, age) == (others.count(lives => reaches(lives, age)) > 0)
  }

  prove own.count(life => life.has_failed and is_shared(life.hours, own, batches))
    == own.count(life => life.has_failed and reaches(rest, life.hours))
  prove is_permutation(batches.flat_map(lives => lives), own + rest)
}

pub proof fn order_is_ignored(own: [Life], other: [Life], shuffled: [Life]) {
  require is_permutation(other, shuffled)
  claim every tally: Tally {
    tally.has_counts_against(own, other) == tally.has_counts_against(own, shuffled)
  }

  prove every age: Hours { reaches(other, age) == reaches(shuffled, age) }
}

// Past this age there's just one batch left, and nothing to compare it with.
fn last_shared_age(batches: [List<Life>]) -> Hours? {
  claim every age: Hours {
    (result is some(last) and age <= last) == (batches.count(lives => reaches(lives, age)) >= 2)
  }

  ages = batches.filter_map(oldest_age)
  prove every age: Hours {
    ages.count(oldest => oldest >= age) == batches.count(lives => reaches(lives, age))
  }

  second_highest(ages)
}

fn second_highest(ages: [Hours]) -> Hours? {
  claim every age: Hours {
    (result is some(second) and age <= second) == (ages.count(each => each >= age) >= 2)
  }

  sorted = ages.sorted()
  prove every age: Hours {
    (sorted.size >= 2 and age <= sorted[sorted.size - 2])
      == (sorted.count(each => each >= age) >= 2)
  } by {
    last_two(sorted, age)
  }

  sorted.get(sorted.size - 2)
}

proof fn last_two(sorted: [Hours], age: Hours) {
  require sorted.is_sorted()
  claim (sorted.size >= 2 and age <= sorted[sorted.size - 2])
    == (sorted.count(each => each >= age) >= 2)
}

fn oldest_age(lives: List<Life>) -> Hours? {
  claim every age: Hours {
    (result is some(oldest) and age <= oldest) == reaches(lives, age)
  }

  lives.map(life => life.hours).max()
}
