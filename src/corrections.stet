// Puts a mistaken report right.
part proofs/corrections

import error
import ./booking
import ./closing
import ./diary { Game }
import ./invariants
import ./rules
import ./session { Outcome, Session }
import ./state { State }

// Replaces a session's report with one of play.
pub fn correct(edit state: State, now: Moment, id: Str, outcome: Outcome, notes: Text?) {
  // A refusal changes nothing. Otherwise the outcome is saved, with any notes that were sent.
  claim if fails { identical(state, old state) }
  claim if succeeds {
    (old state).sessions.row(id) is some(was)
      and was.status is :played(_) | :missed
      and state.sessions.row(id) == some(Session {
        ..was,
        status: :played(outcome),
        notes: notes else was.notes,
        absent: none,
      })
  }

  // A report of play can always be corrected, and nothing else changes with it.
  claim if (old state).sessions.row(id)?.status is some(:played(_)) {
    succeeds
      and state.sessions.differs_only_at((old state).sessions, id)
      and identical(state, State { ..old state, sessions: state.sessions })
  }

  claim identical(state.ratings, (old state).ratings)

  // All that it can do to another session is to cancel it.
  claim every other: Text {
    if other != id and state.sessions.row(other) != (old state).sessions.row(other) {
      closing.is_canceled(old state, state, other, :correction)
    }
  }

  // This one only helps the prover.
  claim keeps_store_rules(old state, state)

  session = error.found(state.sessions.get(id))
  match session.status {
    :booked | :canceled =>
      fail error.conflict("That session has no report to correct.", code: "not_reported")
    :missed => count_as_played(edit state, now, id, session)
    :played(_) => {}
  }

  corrected = Session {
    ..session,
    status: :played(outcome),
    notes: notes else session.notes,
    absent: none,
  }

  state.sessions.put(id, corrected)
  proof correction_fits_diaries(old state, state, id)
}

// Its players may have had other sessions since, which were booked as if they hadn't played it.
fn count_as_played(edit state: State, now: Moment, id: Str, missed: Session) {
  // These help to prove `correct`: just its players gain a game, and sessions are only canceled.
  claim if succeeds {
    gains_game(old state, state, missed.first, missed.game(id, :first))
      and gains_game(old state, state, missed.second, missed.game(id, :second))
  }

  claim every other: Text {
    other == missed.first
      or other == missed.second
      or state.volunteers.row(other)?.diary.played
        == (old state).volunteers.row(other)?.diary.played
  }

  claim every other: Text {
    if state.sessions.row(other) != (old state).sessions.row(other) {
      closing.is_canceled(old state, state, other, :correction)
    }
  }

  if not is_well_matched(state, missed, missed)
      or is_too_late(state, now, missed, missed.first)
      or is_too_late(state, now, missed, missed.second) {
    fail error.conflict(
      "With its players' other sessions, that game would break the study's rules.",
      code: "clash",
    )
  }

  first_clash = clashing_booking(state, missed, missed.first)
  second_clash = clashing_booking(state, missed, missed.second)
  if first_clash is some(next) { closing.cancel(edit state, next.session, :correction) }
  if second_clash is some(next) { closing.cancel(edit state, next.session, :correction) }

  add_game(edit state, now, missed.first, missed.game(id, :first))
  add_game(edit state, now, missed.second, missed.game(id, :second))
  booking.review_all_tables(edit state, now)
}

fn add_game(edit state: State, now: Moment, player_id: Str, game: Game) {
  var player = state.volunteer(player_id)

  // allow(slow-guard): It checks one diary, which has at most a game for each of 24 versions.
  player.diary.add_late(game)
  player.waiting_since = now
  state.volunteers.put(player_id, player)
}

// Whether it clashes with a session of this player's that can no longer be canceled.
fn is_too_late(state: State, now: Moment, missed: Session, player_id: Str) -> Bool {
  played = state.volunteer(player_id).diary.played
  played.any(game => not may_precede(state, missed, game) and not may_follow(state, missed, game))
    or (clashing_booking(state, missed, player_id) is some(next) and next.time.starts <= now)
}

fn clashing_booking(state: State, missed: Session, player_id: Str) -> Game? {
  next = try state.volunteer(player_id).diary.booked
  if may_follow(state, missed, next) { none } else { next }
}

fn may_precede(state: State, missed: Session, game: Game) -> Bool {
  game.version != missed.version and missed.time.starts - game.time.ends >= state.terms.gap()
}

fn may_follow(state: State, missed: Session, game: Game) -> Bool {
  game.version != missed.version
    and game.time.starts - missed.time.ends >= state.terms.gap()
    and is_well_matched(state, missed, state.session(game.session))
}

// Whether this session's players suit it and each other, once the missed one is counted.
fn is_well_matched(state: State, missed: Session, session: Session) -> Bool {
  first = experience_with(state, missed, session.first, session.time.starts)
  second = experience_with(state, missed, session.second, session.time.starts)
  session.is_for_newcomers == (first == 0)
    and session.is_for_newcomers == (second == 0)
    and (first - second).abs() <= 1
}

fn experience_with(state: State, missed: Session, player_id: Str, at: Moment) -> Int {
  gains = (player_id == missed.first or player_id == missed.second) and missed.time.starts < at
  state.volunteer(player_id).diary.experience_at(at) + Int(gains)
}
