// Puts a mistaken report right.
import error
import ./booking
import ./closing
import ./diary { Game, Side }
import ./session { Outcome, Session }
import ./state { State }

pub fn correct(edit state: State, now: Moment, id: Str, outcome: Outcome, notes: Text?) {
  session = error.found(state.sessions.get(id))
  match session.status {
    :booked | :canceled =>
      fail error.conflict("That session has no report to correct.", code: "not_reported")
    :missed => count_as_played(edit state, now, id, session)
    :played(_) => {}
  }

  corrected = Session { ..session, status: :played(outcome), notes: notes else session.notes }
  state.sessions.put(id, corrected)
}

// Its players may have had other sessions since, which were booked as if they hadn't played it.
fn count_as_played(edit state: State, now: Moment, id: Str, missed: Session) {
  if not is_well_matched(state, missed, missed)
      or is_too_late(state, now, missed, missed.first)
      or is_too_late(state, now, missed, missed.second) {
    fail error.conflict(
      "With its players' other sessions, that game would break the study's rules.",
      code: "clash",
    )
  }

  for side in Side.all {
    if clashing_booking(state, missed, missed.player(side)) is some(next) {
      closing.cancel(edit state, next.session)
    }
  }

  for side in Side.all {
    var player = state.volunteer(missed.player(side))
    player.diary.add_late(missed.game(id, side))
    player.waiting_since = now
    state.volunteers.put(missed.player(side), player)
  }

  booking.review_tables(edit state, now, _ => true)
}

// Whether it clashes with a session of this player's that can no longer be canceled.
fn is_too_late(state: State, now: Moment, missed: Session, player_id: Str) -> Bool {
  played = state.volunteer(player_id).diary.played
  played.any(game => not may_precede(state, missed, game) and not may_follow(state, missed, game))
    or (clashing_booking(state, missed, player_id) is some(next) and next.time.starts <= now)
}

fn clashing_booking(state: State, missed: Session, player_id: Str) -> Game? {
  next = try state.volunteer(player_id).diary.booked
  if may_follow(state, missed, next) { none } else { next }
}

fn may_precede(state: State, missed: Session, game: Game) -> Bool {
  game.version != missed.version and missed.time.starts - game.time.ends >= state.terms.gap()
}

fn may_follow(state: State, missed: Session, game: Game) -> Bool {
  game.version != missed.version
    and game.time.starts - missed.time.ends >= state.terms.gap()
    and is_well_matched(state, missed, state.session(game.session))
}

// Whether this session's players suit it and each other, once the missed one is counted.
fn is_well_matched(state: State, missed: Session, session: Session) -> Bool {
  first = experience_with(state, missed, session.first, session.time.starts)
  second = experience_with(state, missed, session.second, session.time.starts)
  session.is_for_newcomers == (first == 0)
    and session.is_for_newcomers == (second == 0)
    and (first - second).abs() <= 1
}

fn experience_with(state: State, missed: Session, player_id: Str, at: Moment) -> Int {
  gains = (player_id == missed.first or player_id == missed.second) and missed.time.starts < at
  state.volunteer(player_id).diary.experience_at(at) + Int(gains)
}
