// Carries out engineers' decisions on which units are set aside, and which batches are approved.
import server/rules
import server/saved_state
import ./protocol { Decision }
import ./rejection { Rejection }
import ./state { database, State }
import ./values { Name }

// Returns the reply, once the decision is on disk. If this fails, it may or may not be saved. Even
// one that changes nothing goes to the store, since it may repeat another that isn't on disk yet.
pub fn save(decision: Decision, by: Str) -> Text {
  claim if succeeds { saved_state.Database.change returned _ }

  // The reply is the one that this very decision got.
  claim if succeeds {
    any answer(_, given, name) returned reply {
      given == decision and name == by and result == reply
    }
  }

  database.change(rules.no_caller(), (state, _) => {
    // What's saved is just what the decision left.
    claim any answer(left, _, _) returned _ { identical(left, state) }

    answer(edit state, decision, by)
  }) catch failure {
    Log.line("can't save a decision: {failure}")
    fail Rejection.down
  }
}

pub fn answer(edit state: State, decision: Decision, by: Str) -> Text {
  // A decision on a unit is accepted just if that's known, and then it has taken effect.
  claim if decision is :exclude(named) | :include(named) {
    (result == "OK\n") == ((old state).row(named) is not none)
  }

  claim if decision is :exclude(named) and (old state).row(named) is some(known) {
    state.row(named) is some(unit) and unit.excluded_by == (known.excluded_by else by)
  }

  claim if decision is :include(named) and (old state).row(named) is not none {
    state.row(named) is some(unit) and unit.excluded_by is none
  }

  // No decision adds, drops or alters anything that was reported, or touches a unit it doesn't
  // name.
  claim every serial: Name {
    if decision == :exclude(serial) or decision == :include(serial) {
      state.row(serial)?.with_exclusion(none) == (old state).row(serial)?.with_exclusion(none)
    } else {
      state.row(serial) == (old state).row(serial)
    }
  }

  // A decision on a batch is accepted just if some unit has had it, and then it has taken effect.
  claim if decision is :approve(kind, batch) | :unapprove(kind, batch) {
    (result == "OK\n") == (old state).has_batch(kind, batch)
  }

  // Nothing else sets or clears an approval.
  claim every kind: Name {
    every batch: Name {
      earlier = (old state).approver(kind, batch)
      if result == "OK\n" and decision == :approve(kind, batch) {
        state.approver(kind, batch) == (earlier else by)
      } else if result == "OK\n" and decision == :unapprove(kind, batch) {
        state.approver(kind, batch) is none
      } else {
        state.approver(kind, batch) == earlier
      }
    }
  }

  match decision {
    :exclude(serial) => state.exclude(serial, by)
    :include(serial) => state.include(serial)
    :approve(kind, batch) => state.approve(kind, batch, by)
    :unapprove(kind, batch) => state.unapprove(kind, batch)
  } catch rejection {
    return rejection.reply()
  }

  "OK\n"
}
