// The rival rule sets, which the historian adds.
import error
import json { Json }
import unicode
import server/http { Created, Reply, Request, Response, Staff }
import server/verbs { Verbs }
import /src/access { Historian }
import /src/booking
import /src/diary { VersionId }
import /src/state { database, Version }

const max_versions = 24

pub fn add_routes(edit router: http.Router<Text>) {
  router.read("GET /versions", list)
  router.write("POST /versions", add)
  router.write("POST /versions/:id/retire", retire)
  router.write("POST /versions/:id/restore", restore)
}

type Name = Text where not it.is_blank() and it.char_count() <= 200, "must have 1 to 200 characters"
type Rules = Text where it.size <= 50_000

data NewVersion is Json { name: Name, rules: Rules = "" }
data VersionView is Json { id: VersionId, name: Text, rules: Text, retired: Bool }
data VersionsView is Json { items: List<VersionView> }

fn view(id: VersionId, version: Version) -> VersionView {
  VersionView { id, name: version.name, rules: version.rules, retired: version.is_retired }
}

fn list(_: Staff<Text>, request: Request) -> VersionsView {
  database.read(request, state => VersionsView {
    items: state.versions.all().map(row => view(row.key(), row.value())),
  })
}

fn add(historian: Historian, request: Request, new: NewVersion) -> Response {
  database.write(request, historian.caller, (state, tx) => {
    if state.versions.size() >= max_versions {
      fail error.conflict("The study has too many versions.", code: "too_many_versions")
    }

    name_key = unicode.name_key(new.name)
    if state.versions.all().any(row => unicode.name_key(row.value().name) == name_key) {
      fail error.conflict("Another version has that name.", code: "name_taken")
    }

    id = state.versions.size() + 1
    version = Version { name: new.name, rules: new.rules }
    state.versions.insert(id, version)
    booking.review_all_tables(edit state, tx.now)
    Created(view(id, version)).respond()
  })
}

// Stops new bookings for a version. Those already made go ahead.
fn retire(historian: Historian, request: Request, id: VersionId) -> Response {
  set_retired(historian, request, id, true)
}

// The version keeps its number, so nobody who has played it gets it again.
fn restore(historian: Historian, request: Request, id: VersionId) -> Response {
  set_retired(historian, request, id, false)
}

fn set_retired(
  historian: Historian,
  request: Request,
  id: VersionId,
  is_retired: Bool,
) -> Response {
  database.write(request, historian.caller, (state, tx) => {
    version = error.found(state.versions.get(id))
    if version.is_retired != is_retired {
      state.versions.put(id, Version { ..version, is_retired })
      booking.review_all_tables(edit state, tx.now)
    }

    http.empty(204)
  })
}
