// The batches of parts that tests of several modules begin with.
import random
import ./parts { Life }
import ./values { Hours }

pub fn lives(failed: [Hours], quiet: [Hours]) -> List<Life> {
  failed.map(hours => Life { hours, has_failed: true })
    + quiet.map(hours => Life { hours, has_failed: false })
}

// Of `size` pumps that ran for 100 hours, `failed` broke down at the end.
pub fn pumps(failed: Size, size: Size) -> List<Life> {
  lives(List.filled(failed, 100), List.filled(size - failed, 100))
}

// Of `size` parts that ran for `hours`, the first `failed` broke down, spread evenly over those.
pub fn spread(size: Size, hours: Hours, failed: Size) -> List<Life> {
  lives(List.filled_by(failed, i => hours * (i + 1) / failed), List.filled(size - failed, hours))
}

// Pumps with this mean life, each of which goes quiet at some time in its first `span` hours.
pub fn draw_pumps(edit rng: random.Rng, size: Size, span: Hours, mean_life: F64) -> List<Life> {
  List.filled_by(size, _ => {
    quiet_at = rng.below(span + 1)
    fails_at = (-mean_life * (1.0 - rng.float()).ln()).floor().to_int() else panic("it's finite")
    Life { hours: min(quiet_at, fails_at), has_failed: fails_at <= quiet_at }
  })
}

// For generated lives. With so few ages, ties are common.
pub type Age = Int where 0 <= it <= 6

pub fn lives_of(generated: [(Age, Bool)]) -> List<Life> {
  generated.map(((hours, has_failed)) => Life { hours, has_failed })
}
