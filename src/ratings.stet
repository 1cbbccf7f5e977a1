// What players thought of the versions that they played.
import error
import json { Json }
import ./diary { Side }
import ./session { Session }
import ./state { State }

pub type Score = Int where 1 <= it <= 5
pub type Comment = Text where it.size <= 2_000

pub data Rating { score: Score, comment: Comment = "" }
pub Rating is Json

pub table Refusal | code: error.Sentence | message: error.Sentence {
  not_played      | "not_played"         | "That session was canceled or missed."
  not_begun       | "not_begun"          | "That session hasn't begun."
  closed          | "rating_closed"      | "Your next session has begun."
}

// Whether its players may have learned its version. A report of play settles that, even if the
// clock is set back.
fn may_have_taught(session: Session, now: Moment) -> Bool {
  match session.status {
    :booked => session.time.starts <= now
    :played(_) => true
    :missed | :canceled => false
  }
}

// Why this player can't rate a session of theirs now. It's none if they can.
pub fn refusal(state: State, now: Moment, player_id: Str, session: Session) -> Refusal? {
  if session.status is :missed | :canceled { return :not_played }
  if not may_have_taught(session, now) { return :not_begun }

  own = state.sessions.all_with_key(it => it.player, player_id).values()
  if own.any(other => other.time.starts > session.time.starts and may_have_taught(other, now)) {
    return :closed
  }

  none
}

pub fn give(edit state: State, now: Moment, id: Str, side: Side, rating: Rating) {
  session = state.session(id)
  if refusal(state, now, session.player(side), session) is some(reason) {
    fail error.conflict(reason.message, code: reason.code)
  }

  state.ratings.put((session.player(side), id), rating)
}

pub fn erase_comments(edit state: State, player_id: Str) {
  for key in state.ratings.all().under(player_id).keys() {
    _ = state.ratings.update(key, rating => { rating.comment = "" })
  }
}
