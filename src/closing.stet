// The ways in which a booked session ends.
part proofs/closing

import error
import ./booking
import ./diary { Side }
import ./invariants
import ./session { Absentees, Canceler, Outcome, Session, Status }
import ./spans
import ./state { State, Table }

pub fn record_played(edit state: State, now: Moment, id: Str, outcome: Outcome, notes: Str) {
  session = reportable(state, now, id)
  close(edit state, id, Session { ..session, status: :played(outcome), notes })
  for side in Side.all {
    _ = state.volunteers.update(session.player(side), player => { player.waiting_since = now })
  }

  review_after_closing(edit state, now, id)
}

// An absent player's times are cleared, so that nobody else is left waiting for them. That isn't
// done if they've saved times since the session began.
pub fn record_missed(edit state: State, now: Moment, id: Str, absent: [Side], notes: Str) {
  session = reportable(state, now, id)
  close(edit state, id, Session { ..session, status: :missed, notes, absent: absentees(absent) })
  state.ratings.remove((session.first, id))
  state.ratings.remove((session.second, id))
  for side in absent {
    _ = state.volunteers.update(session.player(side), player => {
      if not player.has_saved_since(session.time.starts) { player.times = [] }
    })
  }

  review_after_closing(edit state, now, id)
}

fn absentees(sides: [Side]) -> Absentees {
  claim every side: Side { result.has(side) == sides.has(side) }

  Side.all.filter(side => sides.has(side))
}

// The session's time is cut out of the player's own, or they would be booked for it again.
pub fn drop_out(edit state: State, now: Moment, id: Str, side: Side) {
  session = still_booked(state, id)
  if now >= session.time.starts { fail already_begun() }

  cancel(edit state, id, player_on(side))
  _ = state.volunteers.update(session.player(side), player => {
    player.times = spans.without(player.times, session.time)
    player.drop_outs += 1
  })

  review_after_closing(edit state, now, id)
}

pub fn withdraw_table(edit state: State, now: Moment, table_id: Str) {
  table = state.table(table_id)
  if now >= table.time.starts or is_reported(state, table) { fail already_begun() }

  remove_table(edit state, table_id)
  if table.session is some(id) { review_after_closing(edit state, now, id) }
}

// Takes someone out of the study for good, whatever their role. Their games stay, and a session
// that has begun is left for its report.
pub fn leave(edit state: State, now: Moment, member_id: Str) {
  claim stays_sound_so_far(old state, state, member_id)

  stop_playing(edit state, now, member_id)
  withdraw_upcoming_tables(edit state, now, member_id)
  booking.review_all_tables(edit state, now)
}

fn stop_playing(edit state: State, now: Moment, member_id: Str) {
  claim stays_sound_so_far(old state, state, member_id)

  volunteer = state.volunteers.get(member_id) else return
  if volunteer.diary.booked is some(game) and now < game.time.starts {
    cancel(edit state, game.session, player_on(game.side))
  }

  _ = state.volunteers.update(member_id, leaver => {
    leaver.has_left = true
    leaver.times = []
  })
}

fn withdraw_upcoming_tables(edit state: State, now: Moment, member_id: Str) {
  own_tables = state.tables.all_by(it => it.assistant).under(member_id)
  for table_id in own_tables.after((member_id, now)).keys() {
    invariant only_cancels_so_far(old state, state, member_id)
    invariant stays_sound_so_far(old state, state, member_id)

    if not is_reported(state, state.table(table_id)) { remove_table(edit state, table_id) }
  }
}

// The players may have learned the version by now, and only the assistant's report can say.
fn already_begun() -> error.Error {
  error.conflict("That time has already begun.", code: "begun")
}

// A session that's been reported can seem to be in the future, if the clock is set back.
fn is_reported(state: State, table: Table) -> Bool {
  table.session is some(id) and state.session(id).status is :played(_) | :missed
}

fn remove_table(edit state: State, table_id: Str) {
  if state.table(table_id).session is some(id) { cancel(edit state, id, :table) }
  state.tables.remove(table_id)
}

table player_on(side: Side) -> Canceler {
  :first  => :first
  :second => :second
}

pub fn cancel(edit state: State, id: Str, by: Canceler) {
  session = state.session(id)
  if session.status is not :booked { return }

  close(edit state, id, Session { ..session, status: :canceled, notes: "", canceled_by: by })
  _ = state.tables.update(session.table, table => { table.session = none })
}

fn still_booked(state: State, id: Str) -> Session {
  session = error.found(state.sessions.get(id))
  if session.status is not :booked {
    fail error.conflict("That session was already reported or canceled.", code: "closed")
  }

  session
}

fn reportable(state: State, now: Moment, id: Str) -> Session {
  session = still_booked(state, id)
  if now < session.time.starts {
    fail error.conflict("That session hasn't begun.", code: "not_begun")
  }

  session
}

fn close(edit state: State, id: Str, closed: Session) {
  state.sessions.put(id, closed)
  close_in_diary(edit state, closed.first, closed.status)
  close_in_diary(edit state, closed.second, closed.status)
}

fn close_in_diary(edit state: State, player_id: Str, status: Status) {
  var player = state.volunteer(player_id)
  if status is :played(_) { player.diary.finish() } else { player.diary.release() }
  state.volunteers.put(player_id, player)
}

fn review_after_closing(edit state: State, now: Moment, id: Str) {
  session = state.session(id)
  (first, second) = (state.volunteer(session.first), state.volunteer(session.second))
  is_given_up = session.status is not :played(_)
  booking.review_tables(edit state, now, table => {
    (is_given_up and booking.depends_on_balance(table))
      or table.time == session.time
      or first.offers(table.time)
      or second.offers(table.time)
  })
}

// For claims about `cancel`: the session was booked, and is now canceled, with its players
// released.
pub spec fn is_canceled(before: State, after: State, id: Str, by: Canceler) -> Bool {
  before.sessions.row(id) is some(was)
    and was.status is :booked
    and after.sessions.row(id)
      == some(Session { ..was, status: :canceled, notes: "", canceled_by: by })
    and is_released(after, was.first)
    and is_released(after, was.second)
}

spec fn is_released(state: State, player_id: Str) -> Bool {
  state.volunteers.row(player_id) is some(player) and player.diary.booked is none
}
