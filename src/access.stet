// Who may do what. Handlers don't test a caller's role or identity themselves.
import error
import server/members
import server/saved_state { Tx }
import server/verbs
import ./diary { Side }
import ./session { Session }
import ./state { State }

// A higher role includes the lower ones. Whoever signs up is a volunteer.
pub const volunteer_role = 0
pub const assistant_role = 1
pub const historian_role = 2

pub type Historian = verbs.HasRole<Text, historian_role>

pub fn role_name(role: Int) -> Str { ["volunteer", "assistant", "historian"][role] }

// A historian may set the role or the password of anyone but a historian.
pub fn permission_to_edit(_: Historian, tx: Tx, id: Str) -> members.Permission {
  claim if succeeds {
    tx.members.get(id) is some(member) and member.role < historian_role
  }

  if is_historian(tx, id) { fail outranked() }
  members.allowed_by_app()
}

// A historian may remove a volunteer, an assistant or a historian who was added before them. It
// can't work both ways, or whoever had a leaked password could remove the historian who was added
// to shut them out.
pub fn permission_to_remove(_: Historian, state: State, tx: Tx, id: Str) -> members.Permission {
  claim succeeds
    == (tx.members.get(id) is some(member)
      and (member.role < historian_role or was_added_before(state, id, tx.user_id)))

  if is_historian(tx, id) and not was_added_before(state, id, tx.user_id) { fail outranked() }
  members.allowed_by_app()
}

// This fails with 404 for an unknown id.
fn is_historian(tx: Tx, id: Str) -> Bool { error.found(tx.members.get(id)).role >= historian_role }

fn outranked() -> error.Error {
  error.forbidden("That person is a historian.", code: "outranked")
}

// Historians are numbered as they're added, since members' ids and order follow the clock, which
// can be set back.
pub fn number_historian(edit state: State, id: Str) {
  state.historians.insert(id, state.historians.size() + 1)
}

// Those whom an earlier release added have no number. They come first, in the order of their ids.
fn was_added_before(state: State, id: Str, other_id: Str) -> Bool {
  (state.historians.get(id) else 0, id) < (state.historians.get(other_id) else 0, other_id)
}

// Staff can read every version's rules, so they never play, or rate a game that they once played.
pub fn plays(role: Int) -> Bool { role == volunteer_role }

// This reads the role inside the change, in case the member has just been appointed.
pub fn may_play(tx: Tx, member_id: Str) -> Bool {
  tx.members.get(member_id) is some(member) and plays(member.role)
}

pub fn permit_play(tx: Tx) {
  if not may_play(tx, tx.user_id) {
    fail error.forbidden("Staff can't play.", code: "staff_cannot_play")
  }
}

// This reads the role inside the change, where the rules can see it.
pub fn permit_correcting(tx: Tx) {
  if tx.role < historian_role { fail error.forbidden() }
}

// Assistants teach the rules, so they aren't told what players think of them.
pub fn sees_all_ratings(role: Int) -> Bool { role >= historian_role }

// This is none for someone else's session.
pub fn own_side(session: Session, member_id: Str) -> Side? {
  Side.all.first_where(side => session.player(side) == member_id)
}

// A table and its session are managed by the assistant who offered it, or by a historian.
pub fn permit_managing(tx: Tx, assistant_id: Str) {
  if tx.user_id != assistant_id and tx.role < historian_role {
    fail error.forbidden("That's another assistant's table.", code: "not_your_table")
  }
}
