// The batches and fleets that tests of several modules begin with.
import random
import ./parts { Life }
import ./values { Hours }

pub fn lives(failed: [Hours], quiet: [Hours]) -> List<Life> {
  failed.map(hours => Life { hours, has_failed: true })
    + quiet.map(hours => Life { hours, has_failed: false })
}

// Of `size` pumps that ran for 100 hours, `failed` broke down at the end.
pub fn pumps(failed: Size, size: Size) -> List<Life> {
  lives(List.filled(failed, 100), List.filled(size - failed, 100))
}

// Of `size` parts that ran for `hours`, the first `failed` broke down, spread evenly over those.
pub fn spread(size: Size, hours: Hours, failed: Size) -> List<Life> {
  lives(List.filled_by(failed, i => hours * (i + 1) / failed), List.filled(size - failed, hours))
}

// Pumps with this mean life, each of which goes quiet at some time in its first `span` hours.
pub fn draw_pumps(edit rng: random.Rng, size: Size, span: Hours, mean_life: F64) -> List<Life> {
  List.filled_by(size, _ => {
    quiet_at = rng.below(span + 1)
    fails_at = (-mean_life * (1.0 - rng.float()).ln()).floor().to_int() else panic("it's finite")
    Life { hours: min(quiet_at, fails_at), has_failed: fails_at <= quiet_at }
  })
}

// For generated lives. With so few ages, ties are common.
pub type Age = Int where 0 <= it <= 6

pub fn lives_of(generated: [(Age, Bool)]) -> List<Life> {
  generated.map(((hours, has_failed)) => Life { hours, has_failed })
}

// ## Small fleets, as their gateways report them

// A1's hours are mistyped.
pub const mistyped_fleet = """
  UNIT A1 DE pump=A motor=M
  UNIT A2 DE pump=A
  UNIT A3 DE pump=A
  UNIT B1 DE pump=B
  UNIT B2 DE pump=B
  UNIT F1 FR pump=A
  HOURS A1 199999
  HOURS A2 300
  FAIL A3 100 pump 1
  HOURS B1 400
  FAIL B2 200 pump 1
  HOURS F1 50

  """

// Batch X fails young. V2's valve is replaced with one from P, and that fails too.
pub const valve_fleet = """
  UNIT V1 DE valve=G
  UNIT V2 DE valve=G
  UNIT V3 DE valve=H
  UNIT V4 DE valve=H
  UNIT V5 DE valve=P
  UNIT V6 DE valve=P
  UNIT V7 DE valve=X
  UNIT V8 DE valve=X
  UNIT V9 FR valve=P
  UNIT V10 FR valve=N
  HOURS V1 1000
  FAIL V2 900 valve 1
  REPLACE V2 900 valve 1 P
  FAIL V2 960 valve 2
  HOURS V3 1000
  HOURS V4 50
  FAIL V5 300 valve 1
  HOURS V6 600
  FAIL V7 20 valve 1
  FAIL V8 100 valve 1
  FAIL V9 80 valve 1
  HOURS V10 500

  """

// K2's belt has failed but is still in, and K3's has been swapped for one from B.
pub const belt_fleet = """
  UNIT K1 DE belt=A hose=B
  UNIT K2 DE belt=A
  UNIT K3 DE belt=A
  UNIT K4 DE belt=B hose=A
  UNIT K5 FR belt=A
  UNIT K10 DE belt=A
  HOURS K1 500
  FAIL K2 200 belt 1
  FAIL K3 100 belt 1
  REPLACE K3 100 belt 1 B

  """
