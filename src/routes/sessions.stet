// The sessions that have been booked.
import error
import json { Json }
import server/http { Request, Response, SignedIn, Staff }
import server/members { Members }
import server/verbs { Verbs }
import /src/access { Historian }
import /src/closing
import /src/corrections
import /src/diary { Side, VersionId }
import /src/ratings { Rating }
import /src/session { Absentees, Canceler, every_stage, Outcome, Stage }
import /src/spans { Span }
import /src/state { database, State }
import ./pages { Page, PageQuery, PageSize }

pub fn add_routes(edit router: http.Router<Text>) {
  router.read("GET /me/sessions", list_own)
  router.write("POST /me/sessions/:id/drop-out", drop_out)

  // allow(mass-assignment): A rating has only what its player sends.
  router.write("PUT /me/sessions/:id/rating", rate)
  router.read("GET /sessions", list)
  router.write("POST /sessions/:id/played", report_played)
  router.write("POST /sessions/:id/missed", report_missed)
  router.write("POST /sessions/:id/correction", correct)
}

// A player isn't told who anyone else is, or shown a version's rules.
pub data PlayerView {
  id: Text,
  status: Stage,
  place: Text,
  time: Span,
  version: VersionId,
  side: Side,
  for_newcomers: Bool,
  can_rate: Bool,
  rating: Rating?,
}

pub PlayerView is Json { writes_null = true }

fn list_own(caller: SignedIn<Text>, request: Request, query: PageQuery) -> Page<PlayerView> {
  now = Clock.now()
  database.read(request, state => own_sessions(state, now, caller.id, caller.role, query))
}

pub fn own_sessions(
  state: State,
  now: Moment,
  member_id: Str,
  role: Int,
  query: PageQuery,
) -> Page<PlayerView> {
  latest = ratings.latest_start(state, now, member_id)
  own = state.sessions.all_with_key(it => it.player, member_id).reversed()
  page = own.page(query.from, query.limit, (id, session) => PlayerView {
    id,
    status: session.stage(),
    place: session.place,
    time: session.time,
    version: session.version,
    side: access.own_side(session, member_id) else panic("a session is listed under its players"),
    for_newcomers: session.is_for_newcomers,
    can_rate: access.plays(role) and ratings.refusal(session, now, latest) is none,
    rating: state.ratings.get((member_id, id)),
  })

  Page { items: page.items, next: page.next }
}

fn drop_out(caller: SignedIn<Text>, request: Request, id: Str) -> Response {
  database.write(request, caller, (state, tx) => {
    drop_out_of_own(edit state, tx.now, tx.user_id, id)
    http.empty(204)
  })
}

pub fn drop_out_of_own(edit state: State, now: Moment, member_id: Str, id: Str) {
  closing.drop_out(edit state, now, id, side_in(state, member_id, id))
}

// Someone else's session gets 404, as if it didn't exist.
fn side_in(state: State, member_id: Str, id: Str) -> Side {
  error.found(access.own_side(error.found(state.sessions.get(id)), member_id))
}

fn rate(caller: SignedIn<Text>, request: Request, id: Str, rating: Rating) -> Response {
  database.write(request, caller, (state, tx) => {
    access.permit_play(tx)
    rate_own(edit state, tx.now, tx.user_id, id, rating)
    http.empty(204)
  })
}

pub fn rate_own(edit state: State, now: Moment, member_id: Str, id: Str, rating: Rating) {
  ratings.give(edit state, now, id, side_in(state, member_id, id), rating)
}

// The name is null once the account is gone.
pub data Person { id: Text, name: Text? }
Person is Json { writes_null = true }

fn person(people: Members, id: Str) -> Person { Person { id, name: people.get(id)?.name } }

// The ratings are left out for an assistant. For a historian, one that wasn't given is null.
// `canceled_by` and `absent` may be null too, and are never left out.
pub data StaffView is Json {
  id: Text,
  status: Stage,
  place: Text,
  time: Span,
  version: VersionId,
  assistant: Person,
  first: Person,
  second: Person,
  for_newcomers: Bool,
  outcome: Outcome?,
  notes: Text,
  canceled_by: Canceler??,
  absent: Absentees??,
  first_rating: Rating?? = none,
  second_rating: Rating?? = none,
}

pub data SessionQuery is http.Query { status: Stage? = none, from: Text = "", limit: PageSize = 50 }

fn list(caller: Staff<Text>, request: Request, query: SessionQuery) -> Page<StaffView> {
  people = database.members()
  database.read(request, state => all_sessions(state, people, caller.role, query))
}

pub fn all_sessions(
  state: State,
  people: Members,
  role: Int,
  query: SessionQuery,
) -> Page<StaffView> {
  listed = state.sessions.all_by(it => it.schedule).under(query.status?.name else every_stage)
  page = listed.page(query.from, query.limit, (id, session) => StaffView {
    id,
    status: session.stage(),
    place: session.place,
    time: session.time,
    version: session.version,
    assistant: person(people, session.assistant),
    first: person(people, session.first),
    second: person(people, session.second),
    for_newcomers: session.is_for_newcomers,
    outcome: session.outcome(),
    notes: session.notes,
    canceled_by: some(session.canceled_by),
    absent: some(session.absent),
  })

  if not access.sees_all_ratings(role) { return Page { items: page.items, next: page.next } }

  Page { items: page.items.map(view => with_ratings(state, view)), next: page.next }
}

fn with_ratings(state: State, view: StaffView) -> StaffView {
  StaffView {
    ..view,
    first_rating: some(state.ratings.get((view.first.id, view.id))),
    second_rating: some(state.ratings.get((view.second.id, view.id))),
  }
}

type Notes = Text where it.size <= 10_000
type Sides = List<Side> where it.size <= 2

data Played is Json { outcome: Outcome, notes: Notes = "" }
data Missed is Json { absent: Sides, notes: Notes = "" }

fn report_played(caller: Staff<Text>, request: Request, id: Str, report: Played) -> Response {
  database.write(request, caller, (state, tx) => {
    access.permit_managing(tx, error.found(state.sessions.get(id)).assistant)
    closing.record_played(edit state, tx.now, id, report.outcome, report.notes)
    http.empty(204)
  })
}

fn report_missed(caller: Staff<Text>, request: Request, id: Str, report: Missed) -> Response {
  database.write(request, caller, (state, tx) => {
    access.permit_managing(tx, error.found(state.sessions.get(id)).assistant)
    closing.record_missed(edit state, tx.now, id, report.absent, report.notes)
    http.empty(204)
  })
}

data Correction { outcome: Outcome, notes: Notes? = none }
Correction is Json { null_is_none = false }

fn correct(historian: Historian, request: Request, id: Str, correction: Correction) -> Response {
  database.write(request, historian.caller, (state, tx) => {
    access.permit_correcting(tx)
    corrections.correct(edit state, tx.now, id, correction.outcome, correction.notes)
    http.empty(204)
  })
}
