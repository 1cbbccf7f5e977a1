// The times that a volunteer offers.
import json { Json }
import server/http { Request, Response, SignedIn }
import server/verbs { Verbs }
import /src/access
import /src/booking
import /src/spans { Span }
import /src/state { database }
import /src/volunteer { Volunteer }

pub fn add_routes(edit router: http.Router<Text>) {
  router.read("GET /me/times", show)
  router.write("PUT /me/times", offer)
}

type OfferedTimes = List<Span> where it.size <= 200

data Offer is Json { times: OfferedTimes }
data TimesView is Json { times: List<Span> }

fn show(caller: SignedIn<Text>) -> TimesView {
  TimesView { times: database.state().volunteers.get(caller.id)?.times else [] }
}

fn offer(caller: SignedIn<Text>, request: Request, offered: Offer) -> Response {
  database.write(request, caller, (state, tx) => {
    access.permit_play(tx)
    var volunteer = state.volunteers.get(tx.user_id) else Volunteer { waiting_since: tx.now }
    volunteer.times = spans.merged(offered.times)
    state.volunteers.put(tx.user_id, volunteer)
    booking.review_tables(edit state, tx.now, time => volunteer.offers(time))
    http.json_of(200, TimesView { times: volunteer.times })
  })
}
