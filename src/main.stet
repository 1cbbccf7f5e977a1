// A service that books volunteers to try rival reconstructions of an ancient board game. NOTES.md
// lists the rules that must always hold.

import cores
import settings
import system
import server/auth
import server/config
import server/http
import server/jobs
import server/members
import server/saved_state
import ./access
import ./booking
import ./closing
import ./privacy
import ./ratings
import ./routes/accounts
import ./routes/people
import ./routes/times
import ./routes/tables
import ./routes/own_sessions
import ./routes/staff_sessions
import ./routes/terms
import ./routes/progress
import ./routes/results
import ./routes/versions
import ./state { database }

const max_members = 10_000

// An account is only removed by a change that has taken its owner out of the study, so booking
// never finds someone who has gone. `delete_account` makes a change of its own, which can't do
// that.
claim before members.remove_account(_, id, _, _) inside saved_state.Database.write {
  closing.leave(member_id: id) returned _
}

// Nobody's comments outlast their account.
claim before members.remove_account(_, id, _, _) inside saved_state.Database.write {
  ratings.erase_comments(player_id: id) returned _
}

// Someone's account is removed by them, or by a historian who may remove it.
claim before members.remove_account(_, id, permission, _) inside saved_state.Database.write {
  members.as_self returned permission or access.permission_to_remove(id: id) returned _
}

claim never uses members.delete_account

// A historian can't be given a lower role, and then be removed as anyone else can. Nor can anyone
// be made one, who would have no number.
claim before members.set_role(_, id, role, _, _) inside saved_state.Database.write {
  role < access.historian_role and access.permission_to_edit(id: id) returned _
}

// Only a historian can replace a password, since `permission_to_edit` takes one as its caller.
claim before members.set_password(_, id, _, _, _) inside saved_state.Database.write {
  access.permission_to_edit(id: id) returned _
}

claim never uses members.new_password

// Staff can read every version's rules, so it's too late for them to rate one.
claim before ratings.give(_, _, _, _, _) inside saved_state.Database.write {
  access.permit_play returned _
}

fn add_routes(edit router: http.Router<Text>) {
  accounts.add_routes(edit router)
  versions.add_routes(edit router)
  people.add_routes(edit router)
  times.add_routes(edit router)
  tables.add_routes(edit router)
  router.background(
    () => jobs.when_due(database, state => state.tables.times(it => it.next_try), booking.try_table)
  )
  own_sessions.add_routes(edit router)
  staff_sessions.add_routes(edit router)
  terms.add_routes(edit router)
  progress.add_routes(edit router)
  results.add_routes(edit router)
  router.health("/healthz", () => true)
}

fn sign_in(request: http.SignInRequest) -> auth.SignIn<Text> {
  members.identify_caller(request, database.members())
}

fn main() {
  system.private_file_modes()  // so that this machine's other users can't read what it saves
  host = settings.host("HOST") else "127.0.0.1"
  port = settings.port("PORT") else 8080
  http_config = http.Config {
    max_body: 320_000,
    staff_role: access.assistant_role,
    logged_params: ["id"],
  }

  // Check the settings first, since opening the data may upgrade it, and that can't be undone.
  http_config.validate(host)
  options = saved_state.Options { members: members.Options { max_members } }
  with saved_state.Store = database.open(options) {
    members.add_admin_from_env_with(
      "HISTORIAN_NAME",
      "HISTORIAN_PASSWORD",
      database,
      access.historian_role,
      (draft, added) => access.number_historian(edit draft.state, added.id),
    )
    cores.each(config.core_count(port), _ => {
      http.serve(
        host,
        port,
        http_config,
        sign_in,
        http.coded_errors,
        add_routes,
        store: database.upkeep(),
      )
    })
  }
}
