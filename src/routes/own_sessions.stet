// A volunteer's own sessions. src/privacy.stet proves that these routes give away nothing more.
import error
import json { Json }
import server/http { Request, Response, SignedIn }
import server/verbs { Verbs }
import /src/access
import /src/closing
import /src/diary { Side, VersionId }
import /src/ratings { Rating }
import /src/session { Stage }
import /src/spans { Span }
import /src/state { database, State }
import ./pages { Page, PageQuery }

pub fn add_routes(edit router: http.Router<Text>) {
  router.read("GET /me/sessions", list)
  router.write("POST /me/sessions/:id/drop-out", drop_out)

  // allow(mass-assignment): A rating has only what its player sends.
  router.write("PUT /me/sessions/:id/rating", rate)
}

// A player isn't told who anyone else is, or shown a version's rules.
pub data PlayerView {
  id: Text,
  status: Stage,
  place: Text,
  time: Span,
  version: VersionId,
  side: Side,
  for_newcomers: Bool,
  can_rate: Bool,
  rating: Rating?,
}

pub PlayerView is Json { writes_null = true }

fn list(caller: SignedIn<Text>, request: Request, query: PageQuery) -> Page<PlayerView> {
  now = Clock.now()
  database.read(request, state => page_for(state, now, caller.id, caller.role, query))
}

pub fn page_for(
  state: State,
  now: Moment,
  member_id: Str,
  role: Int,
  query: PageQuery,
) -> Page<PlayerView> {
  latest = ratings.latest_start(state, now, member_id)
  own = state.sessions.all_with_key(it => it.player, member_id).reversed()
  page = own.page(query.from, query.limit, (id, session) => PlayerView {
    id,
    status: session.stage(),
    place: session.place,
    time: session.time,
    version: session.version,
    side: access.own_side(session, member_id) else panic("a session is listed under its players"),
    for_newcomers: session.is_for_newcomers,
    can_rate: access.plays(role) and ratings.refusal(session, now, latest) is none,
    rating: state.ratings.get((member_id, id)),
  })

  Page { items: page.items, next: page.next }
}

fn drop_out(caller: SignedIn<Text>, request: Request, id: Str) -> Response {
  database.write(request, caller, (state, tx) => {
    drop_out_of_own(edit state, tx.now, tx.user_id, id)
    http.empty(204)
  })
}

pub fn drop_out_of_own(edit state: State, now: Moment, member_id: Str, id: Str) {
  closing.drop_out(edit state, now, id, side_in(state, member_id, id))
}

// Someone else's session gets 404, as if it didn't exist.
fn side_in(state: State, member_id: Str, id: Str) -> Side {
  error.found(access.own_side(error.found(state.sessions.get(id)), member_id))
}

fn rate(caller: SignedIn<Text>, request: Request, id: Str, rating: Rating) -> Response {
  database.write(request, caller, (state, tx) => {
    access.permit_play(tx)
    rate_own(edit state, tx.now, tx.user_id, id, rating)
    http.empty(204)
  })
}

pub fn rate_own(edit state: State, now: Moment, member_id: Str, id: Str, rating: Rating) {
  ratings.give(edit state, now, id, side_in(state, member_id, id), rating)
}
