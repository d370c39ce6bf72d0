// Counts a group of parts by age. All of the statistics rest on these counts.
must not panic

import ./parts { Life }
import ./values { Hours }

pub type Cohort { pub readonly lives: List<Life>, failures: List<Life> }
  claim @lives.is_sorted_by(life => life.hours)
  claim @failures == @lives.filter(life => life.has_failed)

pub fn Cohort.new(take lives: List<Life>) -> Cohort {
  claim is_permutation(result.lives, old lives)

  lives.sort_by_int(life => life.hours)
  Cohort { failures: lives.filter(life => life.has_failed), lives }
}

// A part is still at risk at the very age when it fails or is last seen.
pub fn Cohort.at_risk(self, age: Int) -> Size {
  claim result == @lives.count(life => life.hours >= age)

  @lives.size - @lives.partition_point(life => life.hours < age)
}

pub fn Cohort.failed_by(self, age: Int) -> Size {
  claim result == @lives.count(life => life.has_failed and life.hours <= age)

  count_through(@failures, age)
}

fn count_through(lives: [Life], age: Int) -> Size {
  proved require lives.is_sorted_by(life => life.hours)
  claim result == lives.count(life => life.hours <= age)

  lives.partition_point(life => life.hours <= age)
}

// An age at which some of the parts at risk failed.
pub data Loss { age: Hours, at_risk: Size, failed: Size }

// In order of age.
pub fn Cohort.losses(self) -> List<Loss> {
  // Each age at which a part failed comes just once, with its exact counts.
  claim every life in @lives {
    if life.has_failed {
      any loss in result { loss.age == life.hours }
    }
  }

  claim every i in 1..result.size { result[i - 1].age < result[i].age }
  claim every loss in result {
    loss.at_risk == @lives.count(life => life.hours >= loss.age)
      and loss.failed == @lives.count(life => life.has_failed and life.hours == loss.age)
      and loss.failed > 0
  }

  @failure_ages().map(age => @loss_at(age))
}

fn Cohort.failure_ages(self) -> List<Hours> {
  claim every life in @lives {
    if life.has_failed { result.has(life.hours) }
  }

  claim every age in result {
    any life in @lives { life.has_failed and life.hours == age }
  }

  claim every i in 1..result.size { result[i - 1] < result[i] }

  var ages = @failures.map(life => life.hours)
  prove @failures.is_sorted_by(life => life.hours)
  ages.dedup()
  ages
}

pub fn Cohort.loss_at(self, age: Hours) -> Loss {
  claim result.age == age and result.at_risk == @lives.count(life => life.hours >= age)
  claim result.failed == @lives.count(life => life.has_failed and life.hours == age)

  Loss { age, at_risk: @at_risk(age), failed: @failed_by(age) - @failed_by(age - 1) }
}

// Whether there are parts, and each one that didn't fail was outlived by another.
pub spec fn oldest_all_failed(lives: [Life]) -> Bool {
  lives.size > 0 and every life in lives {
    life.has_failed or any other in lives { other.hours > life.hours }
  }
}

pub fn Cohort.ends_in_failure(self) -> Bool {
  claim result == oldest_all_failed(@lives)

  oldest = @lives.last() else return false
  last = @loss_at(oldest.hours)
  last.failed == last.at_risk
}

pub proof fn order_is_ignored(lives: [Life], shuffled: [Life]) {
  require is_permutation(lives, shuffled)

  claim oldest_all_failed(lives) == oldest_all_failed(shuffled)
}
