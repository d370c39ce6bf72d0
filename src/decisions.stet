// Carries out engineers' decisions to set a unit aside, or to count it again.
import server/rules
import server/saved_state
import ./protocol { Decision }
import ./rejection { Rejection }
import ./state { database, State }

// Returns the reply, once the decision is on disk. If this fails, it may or may not be saved. Even
// one that changes nothing goes to the store, since it may repeat another that isn't on disk yet.
pub fn save(decision: Decision, by: Str) -> Text {
  claim if succeeds { saved_state.Database.change returned _ }

  // The reply is the one that this very decision got.
  claim if succeeds {
    any answer(_, given, name) returned reply {
      given == decision and name == by and result == reply
    }
  }

  database.change(rules.no_caller(), (state, _) => {
    // What's saved is just what the decision left.
    claim any answer(left, _, _) returned _ { identical(left, state) }

    answer(edit state, decision, by)
  }) catch failure {
    Log.line("can't save a decision: {failure}")
    fail Rejection.down
  }
}

pub fn answer(edit state: State, decision: Decision, by: Str) -> Text {
  match decision {
    :exclude(serial) => state.exclude(serial, by)
    :include(serial) => state.include(serial)
  } catch rejection {
    return rejection.reply()
  }

  "OK\n"
}
