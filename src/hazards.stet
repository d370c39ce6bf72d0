// Works out how many of the failures a batch should have had, and each one's odds of being the
// batch's, if it's as good as the parts that it's held against. These are floats, and only tested.
//
// Going through every failure for every batch would be too slow, so they're taken in runs. A batch
// gets the same floats, to the last bit, whether it's one of a pool's batches or is held against a
// pool of just the others. That's because `fair_share` alone decides where a run ends, and both
// kinds of `Losses` come to a run's hazard by calling `Hazard.after` on the same losses in order.
import ./binomial { Trials }
import ./cohorts { Cohort, Loss }
import ./parts { Life }
import ./values { Hours }

// `odds` has an item for each run of failures.
pub data FairShare { expected: F64, odds: List<Trials> }

// A running total, in order of age. `cumulative` is the failures to expect of one part that has
// been at risk throughout.
data Hazard { failed: Int = 0, cumulative: F64 = 0.0 }

fn Hazard.after(self, loss: Loss) -> Hazard {
  Hazard {
    failed: @failed + loss.failed,
    cumulative: @cumulative + F64(loss.failed) / F64(loss.at_risk),
  }
}

// Parts that many batches are compared with, so they're sorted and counted just once. `hazards` has
// the total after each of the losses.
pub type Pool { pub readonly cohort: Cohort, losses: List<Loss>, hazards: List<Hazard> }

pub fn Pool.new(take lives: List<Life>) -> Pool {
  claim is_permutation(result.cohort.lives, old lives)

  cohort = Cohort(lives)
  losses = cohort.losses()
  var hazards = List<Hazard>()
  for loss in losses { hazards.push((hazards.last() else Hazard {}).after(loss)) }
  Pool { cohort, losses, hazards }
}

// For a batch whose parts are in the pool, against the rest of it. Both sides need parts at risk
// through `last_age`.
pub fn Pool.share_of_member(self, lives: List<Life>, last_age: Hours) -> FairShare {
  fair_share(lives, Cohort(lives), PoolLosses { pool: self }, last_age)
}

// The same for a batch whose parts aren't in the pool, against all of it.
pub fn Pool.share_of_outsider(self, lives: List<Life>, last_age: Hours) -> FairShare {
  batch = Cohort(lives)
  ours = batch.losses().map(loss => {
    theirs = @cohort.loss_at(loss.age)
    Loss { ..loss, at_risk: loss.at_risk + theirs.at_risk, failed: loss.failed + theirs.failed }
  })

  fair_share(lives, batch, MergedLosses { batch, ours, theirs: @losses }, last_age)
}

// Failures that have nearly the same odds of being the batch's. It has `ours` parts at risk at each
// of them, and the other side shrinks so little that the odds stay in one of binomial.stet's bands.
data Run { ours: Size, last_age: Hours, fewest_at_risk: Int }

// The longest run that begins with this loss. It can't go past the next of the batch's parts to
// end.
fn Run.new(first: Loss, batch: Cohort, last_age: Hours) -> Run {
  ours = batch.at_risk(first.age)
  theirs = first.at_risk - ours
  too_few = F64(ours) / binomial.band_end(F64(ours) / F64(theirs))
  fewest = (too_few + 1.0).floor().to_int_clamped(1, theirs)  // Rounding mustn't leave it empty.
  next_end = batch.lives[batch.lives.size - ours].hours
  Run { ours, last_age: min(next_end, last_age), fewest_at_risk: ours + fewest }
}

fn Run.has(self, loss: Loss) -> Bool { loss.age <= @last_age and loss.at_risk >= @fewest_at_risk }

// The losses of a batch and of the parts that it's held against, taken as one, in order of age.
trait Losses {
  peek(self) -> Loss?

  // Moves past a run that begins at `peek`, and returns the total so far.
  take_run(edit self, run: Run) -> Hazard
}

// `batch` is `lives` in order of age.
fn fair_share(lives: [Life], batch: Cohort, take losses: any Losses, last_age: Hours) -> FairShare {
  var odds = List<Trials>(), hazard = Hazard {}, totals = List<(Hours, F64)>()
  while losses.peek() is some(first) and first.age <= last_age {
    run = Run(first, batch, last_age)
    earlier = replace(edit hazard, losses.take_run(run))
    mean = F64(run.ours) * (hazard.cumulative - earlier.cumulative)
    odds.push(Trials(hazard.failed - earlier.failed, mean))
    totals.push((run.last_age, hazard.cumulative))
  }

  // No part ends in the middle of a run, so each was at risk for a whole number of them.
  expected = lives.sum(life => {
    passed = totals.partition_point(((age, _)) => age <= life.hours)
    if passed == 0 { 0.0 } else { totals[passed - 1].1 }
  })

  FairShare { expected, odds }
}

// The pool already has the batch's parts, so a run's total is only looked up.
data PoolLosses { pool: read Pool, done: Size = 0 }

PoolLosses is Losses {
  fn peek(self) -> Loss? { @pool.losses.get(@done) }

  fn take_run(edit self, run: Run) -> Hazard {
    @done += @pool.losses[@done..].partition_point(loss => run.has(loss))
    @pool.hazards[@done - 1]
  }
}

// The batch's parts change every total, so these have to be added up afresh. `ours` has the losses
// that are left at ages when the batch had a failure, with both sides counted. `theirs` has the
// pool's, without the batch's parts.
data MergedLosses { batch: read Cohort, ours: [Loss], theirs: [Loss], hazard: Hazard = Hazard {} }

MergedLosses is Losses {
  fn peek(self) -> Loss? {
    if @theirs.first() is some(loss) and @is_before_ours(loss) {
      return with_more_at_risk(loss, @batch.at_risk(loss.age))
    }

    @ours.first()
  }

  fn take_run(edit self, run: Run) -> Hazard {
    size = @theirs.partition_point(
      loss => @is_before_ours(loss) and run.has(with_more_at_risk(loss, run.ours))
    )
    for loss in @theirs[..size] { @hazard = @hazard.after(with_more_at_risk(loss, run.ours)) }
    @theirs = @theirs[size..]

    // A failure ends one of the batch's parts, so it can only come last in a run.
    if @ours.first() is some(loss) and run.has(loss) {
      @hazard = @hazard.after(loss)
      @ours = @ours[1..]
      if @theirs.first()?.age == loss.age { @theirs = @theirs[1..] }
    }

    @hazard
  }
}

fn MergedLosses.is_before_ours(self, loss: Loss) -> Bool {
  loss.age < (@ours.first() else return true).age
}

fn with_more_at_risk(loss: Loss, more: Size) -> Loss {
  Loss { ..loss, at_risk: loss.at_risk + more }
}
