// The times that a volunteer offers.
import error
import json { Json }
import server/http { Request, Response, SignedIn }
import server/verbs { Verbs }
import /src/access
import /src/booking
import /src/spans { Span }
import /src/state { database }
import /src/volunteer { Volunteer }

// Otherwise one person could fill the store, by dropping out and offering the same time again.
const max_drop_outs = 1_000

pub fn add_routes(edit router: http.Router<Text>) {
  router.read("GET /me/times", show)
  router.write("PUT /me/times", offer)
}

type OfferedTimes = List<Span> where it.size <= 200

data Offer is Json { times: OfferedTimes }
data TimesView is Json { times: List<Span> }

fn show(caller: SignedIn<Text>) -> TimesView {
  TimesView { times: database.state().volunteers.get(caller.id)?.times else [] }
}

fn offer(caller: SignedIn<Text>, request: Request, offered: Offer) -> Response {
  database.write(request, caller, (state, tx) => {
    access.permit_play(tx)
    var volunteer = state.volunteers.get(tx.user_id) else Volunteer { waiting_since: tx.now }
    if volunteer.drop_outs >= max_drop_outs and not offered.times.is_empty() {
      fail error.conflict("You've dropped out too many times.", code: "too_many_drop_outs")
    }

    volunteer.times = spans.merged(offered.times)
    if volunteer.diary.booked is some(game)
        and tx.now < game.time.starts
        and not volunteer.offers(game.time) {
      fail error.conflict("Keep your booked time, or drop out of it first.", code: "booked")
    }

    state.volunteers.put(tx.user_id, volunteer)
    booking.review_tables(edit state, tx.now, time => volunteer.offers(time))
    http.json_of(200, TimesView { times: volunteer.times })
  })
}
