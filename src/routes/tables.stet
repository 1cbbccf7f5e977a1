// The supervised tables that assistants offer.
import error
import json { Json }
import server/http { Created, Reply, Request, Response, Staff }
import server/verbs { Verbs }
import /src/access
import /src/closing
import /src/spans { Span }
import /src/state { database, Table }
import ./pages { Page, PageQuery }

const max_upcoming_tables = 5_000
const max_length = 12h

pub fn add_routes(edit router: http.Router<Text>) {
  router.read("GET /tables", list)
  router.write("POST /tables", offer)
  router.write("DELETE /tables/:id", withdraw)
}

type Place = Text
  where not it.is_blank() and it.char_count() <= 200, "must have 1 to 200 characters"

data NewTable is Json { place: Place, time: Span }
data TableView { id: Text, assistant: Text, place: Text, time: Span, session: Text? }
TableView is Json { writes_null = true }

fn view(id: Str, table: Table) -> TableView {
  TableView {
    id,
    assistant: table.assistant,
    place: table.place,
    time: table.time,
    session: table.session,
  }
}

fn list(_: Staff<Text>, request: Request, query: PageQuery) -> Page<TableView> {
  now = Clock.now()
  database.read(request, state => {
    upcoming = state.tables.all_by(it => it.starts).after(now)
    page = upcoming.page(query.from, query.limit, (id, table) => view(id, table))
    Page { items: page.items, next: page.next }
  })
}

fn offer(caller: Staff<Text>, request: Request, new: NewTable) -> Response {
  database.write(request, caller, (state, tx) => {
    is_in_time = tx.now < state.terms.booking_closes(new.time)
    error.check(is_in_time, "Players would get too little notice.", code: "too_soon")
    is_short = new.time.ends - new.time.starts <= max_length
    error.check(is_short, "A table can last at most 12 hours.", code: "too_long")
    if state.tables.all_by(it => it.starts).after(tx.now).count() >= max_upcoming_tables {
      fail error.conflict("The study has too many upcoming tables.", code: "too_many_tables")
    }

    // An assistant's table never starts during one that blocks it, so only the last to start before
    // this one ends could be in its way.
    own = state.tables.all_by(it => it.assistant).under(tx.user_id)
    latest = own.before((tx.user_id, new.time.ends)).reversed().limit(1).values()
    if latest.any(other => other.time.overlaps(new.time) and not other.has_lapsed(tx.now)) {
      fail error.conflict("You already have a table then.", code: "overlap")
    }

    id = tx.new_id()
    table = Table { assistant: tx.user_id, place: new.place, time: new.time, next_try: tx.now }
    state.tables.insert(id, table)
    Created(view(id, table)).respond()
  })
}

fn withdraw(caller: Staff<Text>, request: Request, id: Str) -> Response {
  database.write(request, caller, (state, tx) => {
    access.permit_managing(tx, error.found(state.tables.get(id)).assistant)
    closing.withdraw_table(edit state, tx.now, id)
    http.empty(204)
  })
}
