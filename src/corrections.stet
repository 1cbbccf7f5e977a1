// Puts a mistaken report right.
import error
import ./session { Outcome, Session }
import ./state { State }

pub fn correct(edit state: State, id: Str, outcome: Outcome, notes: Text?) {
  session = error.found(state.sessions.get(id))
  if session.status is not :played(_) {
    fail error.conflict("That session has no report to correct.", code: "not_reported")
  }

  corrected = Session { ..session, status: :played(outcome), notes: notes else session.notes }
  state.sessions.put(id, corrected)
}
