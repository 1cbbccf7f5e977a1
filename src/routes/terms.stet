// The study's gap, notice and patience.
import error
import json { Json }
import server/http { Request, Response, SignedIn }
import server/verbs { Verbs }
import /src/access { Historian }
import /src/booking
import /src/state { database, GapHours, Hours, State, Terms }

pub fn add_routes(edit router: http.Router<Text>) {
  router.read("GET /terms", show)
  router.write("PUT /terms", set)
}

// Unlike Terms, this has no defaults, so a request can't reset a field by leaving it out.
pub data TermsBody is Json { gap_hours: GapHours, notice_hours: Hours, patience_hours: Hours }

fn show(_: SignedIn<Text>) -> TermsBody { view(database.state()) }

pub fn view(state: State) -> TermsBody {
  Terms { gap_hours, notice_hours, patience_hours } = state.terms
  TermsBody { gap_hours, notice_hours, patience_hours }
}

fn set(historian: Historian, request: Request, new: TermsBody) -> Response {
  database.write(request, historian.caller, (state, tx) => {
    if state.sessions.size() > 0 and new.gap_hours != state.terms.gap_hours {
      fail error.conflict("The gap is fixed once a session is booked.", code: "gap_is_fixed")
    }

    state.terms = Terms {
      gap_hours: new.gap_hours,
      notice_hours: new.notice_hours,
      patience_hours: new.patience_hours,
    }

    booking.review_all_tables(edit state, tx.now)
    http.json_of(200, new)
  })
}
