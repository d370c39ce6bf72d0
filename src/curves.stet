// Kaplan-Meier survival curves.
import ./cohorts { Cohort }
import ./parts { Life }
import ./values { Hours }

// 95% of a normal distribution lies within this many standard deviations of its mean.
const z_95 = 1.959963984540054

// The curve from one age of failure to the next. `log_variance` is Greenwood's estimate of the
// variance of ln(survival), and is infinite once survival is 0.
data Step { age: Hours, survival: F64, log_variance: F64 }

const before_any_failure = Step { age: 0, survival: 1.0, log_variance: 0.0 }

pub type Curve { cohort: Cohort, steps: List<Step> }

pub data Interval { low: F64, high: F64 }

// `failed` counts the failures up to and including this age, and `survival` is the share of parts
// that outlive it.
pub data Point { age: Hours, at_risk: Size, failed: Size, survival: F64?, interval: Interval? }

pub fn Curve.new(take lives: List<Life>) -> Curve {
  claim is_permutation(result.cohort.lives, old lives)
  claim cohorts.oldest_all_failed(result.cohort.lives) == cohorts.oldest_all_failed(old lives)

  cohort = Cohort(lives)
  proof cohorts.order_is_ignored(cohort.lives, old lives)
  var steps = List<Step>(), step = before_any_failure
  for loss in cohort.losses() {
    (at_risk, failed) = (F64(loss.at_risk), F64(loss.failed))
    step = Step {
      age: loss.age,
      survival: step.survival * (at_risk - failed) / at_risk,
      log_variance: step.log_variance + failed / (at_risk * (at_risk - failed)),
    }

    steps.push(step)
  }

  Curve { cohort, steps }
}

// Where the curve begins, where it falls and where it ends.
pub fn Curve.corners(self) -> List<Hours> {
  var ages: List<Hours> = [0]
  for step in @steps { ages.push(step.age) }
  if @cohort.lives.last() is some(oldest) { ages.push(oldest.hours) }
  ages.dedup()
  ages
}

pub fn Curve.at(self, age: Hours) -> Point {
  passed = @steps.partition_point(step => step.age <= age)
  step = if passed == 0 { before_any_failure } else { @steps[passed - 1] }
  (at_risk, failed) = (@cohort.at_risk(age), @cohort.failed_by(age))
  if at_risk == 0 {
    survival: F64? = if @cohort.ends_in_failure() { 0.0 } else { none }
    return Point { age, at_risk, failed, survival, interval: none }
  }

  Point { age, at_risk, failed, survival: step.survival, interval: step.interval() }
}

// The 95% confidence interval, worked out for ln(-ln(survival)) so that it stays between 0 and 1.
// That has no value until some parts have failed, or once all have.
fn Step.interval(self) -> Interval? {
  if @survival == 0.0 or @survival == 1.0 { return none }
  spread = (z_95 * @log_variance.sqrt() / -@survival.ln()).exp()
  Interval { low: @survival.pow(spread), high: @survival.pow(1.0 / spread) }
}

// Survival is estimated at every age that some part reached. Past that it's never promised, and is
// only known if the curve has fallen to zero.
pub spec fn Point.has_survival_if_known(self, lives: [Life]) -> Bool {
  if lives.any(life => life.hours >= @age) { return @survival is not none }
  if cohorts.oldest_all_failed(lives) { @survival == 0.0 } else { @survival is none }
}

pub proof fn counts_only_what_was_observed(lives: List<Life>, age: Hours) {
  spec point = Curve(lives).at(age)

  // The number at risk is exactly the parts that were observed for at least that long.
  claim point.at_risk == lives.count(life => life.hours >= age)

  // A part that went quiet is never counted as a failure.
  claim point.failed == lives.count(life => life.has_failed and life.hours <= age)

  claim point.has_survival_if_known(lives)
}
