// Who takes part in the study, and in which role.
import error
import json { Json }
import server/account
import server/http { Request, Response, SignedIn }
import server/members
import server/saved_state { Tx }
import server/verbs { Verbs }
import /src/access { Historian }
import /src/closing
import /src/ratings
import /src/state { database, State }
import ./pages { Page, PageQuery }

pub fn add_routes(edit router: http.Router<Text>) {
  router.read("GET /me", show_self)
  router.read("GET /people", list)
  router.write("PUT /assistants/:id", appoint)
  router.write("DELETE /people/:id", remove)
  router.with(members.slow, group => {
    group.write("PUT /people/:id/password", set_password)
    group.write("DELETE /me", leave)
  })

  members.on_removed(edit router, database, finish_old_removal)
}

data PersonView is Json { id: Text, name: Text, role: Text }

fn view(member: members.Member) -> PersonView {
  PersonView { id: member.id, name: member.name, role: access.role_name(member.role) }
}

fn show_self(caller: SignedIn<Text>) -> PersonView {
  view(error.found(database.members().get(caller.id)))
}

fn list(_: Historian, query: PageQuery) -> Page<PersonView> {
  page = database.members().list(query.from, query.limit)
  Page { items: page.items.map(view), next: page.next }
}

fn appoint(historian: Historian, request: Request, id: Str) -> Response {
  database.write(request, historian.caller, (state, tx) => {
    permission = access.permission_to_edit(historian, tx, id)
    if access.may_play(tx, id) { closing.leave(edit state, tx.now, id) }
    members.set_role(edit tx, id, access.assistant_role, permission, database)
    http.empty(204)
  })
}

data NewPassword is Json { password: Text }

// This also logs that person out everywhere.
fn set_password(
  historian: Historian,
  request: Request,
  id: Str,
  new: http.Later<NewPassword>,
) -> Response {
  _ = account.password_in(request)  // so that a missing one is refused as it is on joining
  hash = members.hash_password(new.read().password, database)
  database.write(request, historian.caller, (_, tx) => {
    permission = access.permission_to_edit(historian, tx, id)
    members.set_password(edit tx, id, hash, permission, database)
    http.empty(204)
  })
}

fn remove(historian: Historian, request: Request, id: Str) -> Response {
  database.write(request, historian.caller, (state, tx) => {
    permission = access.permission_to_remove(historian, state, tx, id)
    close_account(edit state, edit tx, id, permission)
    http.empty(204)
  })
}

// Ten minutes after logging in, a member has to send their password to do this.
fn leave(caller: SignedIn<Text>, request: Request) -> Response {
  password = account.password_if_sent(request)
  members.confirm_caller(request, caller, password, database, grace: 10m)
  database.write(request, caller, (state, tx) => {
    id = copy tx.user_id
    close_account(edit state, edit tx, id, members.as_self())
    http.empty(204)
  })
}

fn close_account(edit state: State, edit tx: Tx, id: Str, permission: members.Permission) {
  closing.leave(edit state, tx.now, id)
  ratings.erase_comments(edit state, id)
  members.remove_account(edit tx, id, permission, database)
}

// The library calls this once an account is gone. An earlier release removed the account first and
// left this step for later, so its data may still be waiting for it. That release had no ratings,
// so there are no comments to erase.
fn finish_old_removal(edit state: State, edit tx: Tx, member_id: Str) {
  closing.leave(edit state, tx.now, member_id)
}
