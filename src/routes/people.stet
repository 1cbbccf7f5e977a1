// Who takes part in the study, and in which role.
import error
import json { Json }
import server/http { Request, Response, SignedIn }
import server/members
import server/verbs { Verbs }
import /src/access { Historian }
import /src/state { database }
import ./pages { Page, PageSize }

pub fn add_routes(edit router: http.Router<Text>) {
  router.read("GET /me", show_self)
  router.read("GET /people", list)
  router.write("PUT /assistants/:id", appoint)
}

data PersonView is Json { id: Text, name: Text, role: Text }

fn view(member: members.Member) -> PersonView {
  PersonView { id: member.id, name: member.name, role: access.role_name(member.role) }
}

fn show_self(caller: SignedIn<Text>) -> PersonView {
  view(error.found(database.members().get(caller.id)))
}

data Wanted is http.Query { from: Text = "", limit: PageSize = 50 }

fn list(_: Historian, wanted: Wanted) -> Page<PersonView> {
  page = database.members().list(wanted.from, wanted.limit)
  Page { items: page.items.map(view), next: page.next }
}

fn appoint(historian: Historian, request: Request, id: Str) -> Response {
  database.write(request, historian.caller, (_, tx) => {
    permission = access.permission_over(historian, tx, id)
    members.set_role(edit tx, id, access.assistant_role, permission, database)
    http.empty(204)
  })
}
