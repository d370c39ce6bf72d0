// Carries out engineers' decisions to set a unit aside, or to count it again.
import server/rules
import server/saved_state
import ./protocol { Decision }
import ./rejection { Rejection }
import ./state { database, State }
import ./values { Name }

// Returns the reply, once the decision is on disk. If this fails, it may or may not be saved. Even
// one that changes nothing goes to the store, since it may repeat another that isn't on disk yet.
pub fn save(decision: Decision, by: Str) -> Text {
  claim if succeeds { saved_state.Database.change returned _ }

  // The reply is the one that this very decision got.
  claim if succeeds {
    any answer(_, given, name) returned reply {
      given == decision and name == by and result == reply
    }
  }

  database.change(rules.no_caller(), (state, _) => {
    // What's saved is just what the decision left.
    claim any answer(left, _, _) returned _ { identical(left, state) }

    answer(edit state, decision, by)
  }) catch failure {
    Log.line("can't save a decision: {failure}")
    fail Rejection.down
  }
}

pub fn answer(edit state: State, decision: Decision, by: Str) -> Text {
  spec named = match decision {
    :exclude(serial) | :include(serial) => serial
  }

  // A decision is accepted just if its unit is known, and then it has taken effect.
  claim (result == "OK\n") == ((old state).row(named) is not none)
  claim if (old state).row(named) is some(known) {
    state.row(named) is some(unit) and match decision {
      :exclude(_) => unit.excluded_by == (known.excluded_by else by)
      :include(_) => unit.excluded_by is none
    }
  }

  // It never adds, drops or alters anything that was reported, and it touches no other unit.
  claim state.row(named)?.with_exclusion(none) == (old state).row(named)?.with_exclusion(none)
  claim every other: Name { other == named or state.row(other) == (old state).row(other) }

  match decision {
    :exclude(serial) => state.exclude(serial, by)
    :include(serial) => state.include(serial)
  } catch rejection {
    return rejection.reply()
  }

  "OK\n"
}
