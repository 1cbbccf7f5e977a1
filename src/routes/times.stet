// The times that a volunteer offers.
import error
import json { Json }
import server/http { Request, Response, SignedIn }
import server/verbs { Verbs }
import /src/access
import /src/booking
import /src/spans { Span }
import /src/state { database, State }
import /src/volunteer { Volunteer }

// Otherwise one person could fill the store, by dropping out and offering the same time again.
const max_drop_outs = 1_000

const max_times = 200

pub fn add_routes(edit router: http.Router<Text>) {
  router.read("GET /me/times", show)
  router.write("PUT /me/times", offer)
}

data Offer is Json { times: List<Span> }
pub data TimesView is Json { times: List<Span> }

fn show(caller: SignedIn<Text>) -> TimesView { own_times(database.state(), caller.id) }

pub fn own_times(state: State, member_id: Str) -> TimesView {
  TimesView { times: state.volunteers.get(member_id)?.times else [] }
}

fn offer(caller: SignedIn<Text>, request: Request, offered: Offer) -> Response {
  database.write(request, caller, (state, tx) => {
    check_count(state, tx.user_id, offered.times)
    access.permit_play(tx)
    http.json_of(200, replace_times(edit state, tx.now, tx.user_id, offered.times))
  })
}

// A drop-out can split a time in two, so someone may have more than they were allowed to offer.
pub fn check_count(state: State, member_id: Str, times: [Span]) {
  limit = max(max_times, own_times(state, member_id).times.size)
  if times.size > limit {
    fail error.with_field(error.bad_request("must have at most {limit} items"), "times")
  }
}

pub fn replace_times(edit state: State, now: Moment, member_id: Str, times: [Span]) -> TimesView {
  // Each save is dated, even of the same times. A clock that's set back doesn't hide an earlier
  // one.
  claim if succeeds and state.volunteers.row(member_id) is some(saved) {
    saved.times_saved_at == max(now, (old state).volunteers.row(member_id)?.times_saved_at else now)
  }

  var volunteer = state.volunteers.get(member_id) else Volunteer { waiting_since: now }
  if volunteer.drop_outs >= max_drop_outs and not times.is_empty() {
    fail error.conflict("You've dropped out too many times.", code: "too_many_drop_outs")
  }

  volunteer.times = spans.merged(times)
  volunteer.times_saved_at = max(now, volunteer.times_saved_at else now)
  if volunteer.diary.booked is some(game)
      and now < game.time.starts
      and not volunteer.offers(game.time) {
    fail error.conflict("Keep your booked time, or drop out of it first.", code: "booked")
  }

  // A row holds a place in the queue, so nobody gets one until they offer a time.
  if state.volunteers.has(member_id) or not volunteer.times.is_empty() {
    state.volunteers.put(member_id, volunteer)
    booking.review_tables(edit state, now, table => volunteer.offers(table.time))
  }

  TimesView { times: volunteer.times }
}
