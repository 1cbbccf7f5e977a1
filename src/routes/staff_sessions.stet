// The staff's list of every session, and their reports. No volunteer may see any of this.
import error
import format { Flat }
import json { Json }
import server/http { Request, Response, Staff }
import server/members { Members }
import server/verbs { Verbs }
import /src/access { Historian }
import /src/closing
import /src/corrections
import /src/diary { Side, VersionId }
import /src/ratings { Rating }
import /src/session { Absentees, Canceler, every_stage, Outcome, Stage }
import /src/spans { Span }
import /src/state { database, State }
import ./pages { Page, PageSize }

pub fn add_routes(edit router: http.Router<Text>) {
  router.read("GET /sessions", list)
  router.write("POST /sessions/:id/played", report_played)
  router.write("POST /sessions/:id/missed", report_missed)
  router.write("POST /sessions/:id/correction", correct)
}

// The name is null once the account is gone.
pub data Person { id: Text, name: Text? }
Person is Json { writes_null = true }

fn person(people: Members, id: Str) -> Person { Person { id, name: people.get(id)?.name } }

// Why a session fell through. Both fields are always written, if only as null.
pub data Causes { canceled_by: Canceler?, absent: Absentees? }
Causes is Json { writes_null = true }

pub data StaffView is Json {
  id: Text,
  status: Stage,
  place: Text,
  time: Span,
  version: VersionId,
  assistant: Person,
  first: Person,
  second: Person,
  for_newcomers: Bool,
  outcome: Outcome?,  // left out unless it was played
  notes: Text,
  causes: Flat<Causes>,

  // These are left out for an assistant. For a historian, one that wasn't given is null.
  first_rating: Rating?? = none,
  second_rating: Rating?? = none,
}

pub data SessionQuery is http.Query { status: Stage? = none, from: Text = "", limit: PageSize = 50 }

fn list(caller: Staff<Text>, request: Request, query: SessionQuery) -> Page<StaffView> {
  people = database.members()
  database.read(request, state => page_for(state, people, caller.role, query))
}

pub fn page_for(state: State, people: Members, role: Int, query: SessionQuery) -> Page<StaffView> {
  listed = state.sessions.all_by(it => it.schedule).under(query.status?.name else every_stage)
  page = listed.page(query.from, query.limit, (id, session) => StaffView {
    id,
    status: session.stage(),
    place: session.place,
    time: session.time,
    version: session.version,
    assistant: person(people, session.assistant),
    first: person(people, session.first),
    second: person(people, session.second),
    for_newcomers: session.is_for_newcomers,
    outcome: session.outcome(),
    notes: session.notes,
    causes: Flat(Causes { canceled_by: session.canceled_by, absent: session.absent }),
  })

  var items = page.items
  if access.sees_all_ratings(role) { items = items.map(view => with_ratings(state, view)) }
  Page { items, next: page.next }
}

fn with_ratings(state: State, view: StaffView) -> StaffView {
  StaffView {
    ..view,
    first_rating: some(state.ratings.get((view.first.id, view.id))),
    second_rating: some(state.ratings.get((view.second.id, view.id))),
  }
}

type Notes = Text where it.size <= 10_000

// Unlike the Absentees that are stored, these may be in either order, or name a side twice.
type UnsortedAbsentees = List<Side> where it.size <= 2

data Played is Json { outcome: Outcome, notes: Notes = "" }
data Missed is Json { absent: UnsortedAbsentees, notes: Notes = "" }

fn report_played(caller: Staff<Text>, request: Request, id: Str, report: Played) -> Response {
  database.write(request, caller, (state, tx) => {
    access.permit_managing(tx, error.found(state.sessions.get(id)).assistant)
    closing.record_played(edit state, tx.now, id, report.outcome, report.notes)
    http.empty(204)
  })
}

fn report_missed(caller: Staff<Text>, request: Request, id: Str, report: Missed) -> Response {
  database.write(request, caller, (state, tx) => {
    access.permit_managing(tx, error.found(state.sessions.get(id)).assistant)
    closing.record_missed(edit state, tx.now, id, report.absent, report.notes)
    http.empty(204)
  })
}

data Correction { outcome: Outcome, notes: Notes? = none }
Correction is Json { null_is_none = false }

fn correct(historian: Historian, request: Request, id: Str, correction: Correction) -> Response {
  database.write(request, historian.caller, (state, tx) => {
    access.permit_correcting(tx)
    corrections.correct(edit state, tx.now, id, correction.outcome, correction.notes)
    http.empty(204)
  })
}
