// What's true after each step of `leave`. This only helps the prover with the store's rules.
part of closing

// The invariants are kept, and any session that has changed names this member, or has lost its
// table.
spec fn stays_sound_so_far(before: State, after: State, member_id: Str) -> Bool {
  if not invariants.all_hold(before) { return true }

  invariants.all_hold(after) and every id: Text {
    if after.sessions.row(id) != before.sessions.row(id) and after.sessions.row(id) is some(new) {
      match new.canceled_by {
        some(:first) => new.first == member_id
        some(:second) => new.second == member_id
        some(:table) => after.tables.row(new.table) is none
        else => false
      }
    }
  }
}

// Withdrawing tables has done nothing to a session but cancel it. It has changed nobody's
// experience, nor whether this member has left.
spec fn only_cancels_so_far(before: State, after: State, member_id: Str) -> Bool {
  after.volunteers.row(member_id)?.has_left == before.volunteers.row(member_id)?.has_left
    and every id: Text {
      if after.sessions.row(id) != before.sessions.row(id) {
        is_canceled(before, after, id, :table)
      }
    }
    and every id: Text {
      after.volunteers.row(id)?.diary.played == before.volunteers.row(id)?.diary.played
    }
}
