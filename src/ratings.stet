// What players thought of the versions that they played.
import error
import json { Json }
import ./diary { Side }
import ./session { Session }
import ./state { State }

pub type Score = Int where 1 <= it <= 5
pub type Comment = Text where it.size <= 2_000

pub data Rating { score: Score, comment: Comment = "" }
pub Rating is Json

pub table Refusal | code: error.Sentence | message: error.Sentence {
  not_played      | "not_played"         | "That session was canceled or missed."
  not_begun       | "not_begun"          | "That session hasn't begun."
  closed          | "rating_closed"      | "Your next session has begun."
}

// Whether its players may have learned its version. A report shows that it began, even if the clock
// is set back, and one that says it was missed may be wrong.
fn may_have_taught(session: Session, now: Moment) -> Bool {
  match session.status {
    :booked => session.time.starts <= now
    :played(_) | :missed => true
    :canceled => false
  }
}

// A later session of this player's has begun, whether or not it's reported, and however.
pub spec fn has_moved_on(state: State, now: Moment, player_id: Str, since: Moment) -> Bool {
  any id: Text {
    state.sessions.row(id) is some(later)
      and (later.first == player_id or later.second == player_id)
      and later.time.starts > since
      and (later.status is :played(_) | :missed
        or (later.status is :booked and later.time.starts <= now))
  }
}

pub spec fn refusal_due(state: State, now: Moment, player_id: Str, session: Session) -> Refusal? {
  if session.status is :missed | :canceled { return :not_played }
  if session.status is :booked and now < session.time.starts { return :not_begun }
  if has_moved_on(state, now, player_id, session.time.starts) { :closed } else { none }
}

// The start of the latest session that may have taught this player a version.
pub fn latest_start(state: State, now: Moment, player_id: Str) -> Moment? {
  claim every since: Moment {
    has_moved_on(state, now, player_id, since) == (result is some(starts) and starts > since)
  }

  own = state.sessions.all_with_key(it => it.player, player_id).values()
  prove every since: Moment {
    has_moved_on(state, now, player_id, since)
      == own.any(session => session.time.starts > since and may_have_taught(session, now))
  }

  own.filter(session => may_have_taught(session, now)).map(session => session.time.starts).max()
}

// Why a player with that `latest_start` can't rate this session of theirs. It's none if they can.
pub fn refusal(session: Session, now: Moment, latest: Moment?) -> Refusal? {
  if session.status is :missed | :canceled { return :not_played }
  if not may_have_taught(session, now) { return :not_begun }
  if latest is some(starts) and starts > session.time.starts { :closed } else { none }
}

pub fn give(edit state: State, now: Moment, id: Str, side: Side, rating: Rating) {
  // It's saved whole unless a refusal is due, and nothing else changes.
  claim (old state).sessions.row(id) is some(rated)
    and succeeds == (refusal_due(old state, now, rated.player(side), rated) is none)
    and (fails or state.ratings.row((rated.player(side), id)) == some(rating))
    and state.ratings.differs_only_at((old state).ratings, (rated.player(side), id))
  claim identical(state, State { ..old state, ratings: state.ratings })

  session = state.session(id)
  player_id = session.player(side)
  if refusal(session, now, latest_start(state, now, player_id)) is some(reason) {
    fail error.conflict(reason.message, code: reason.code)
  }

  state.ratings.put((player_id, id), rating)
}

spec fn without_comment(rating: Rating?) -> Rating? { Rating { score: (try rating).score } }

pub fn erase_comments(edit state: State, player_id: Str) {
  claim every key: (Text, Text) {
    was = (old state).ratings.row(key)
    state.ratings.row(key) == if key.0 == player_id { without_comment(was) } else { was }
  }

  claim identical(state, State { ..old state, ratings: state.ratings })

  own = state.ratings.all().under(player_id).keys()
  for done, own_key in own {
    invariant every key: (Text, Text) {
      was = (old state).ratings.row(key)
      state.ratings.row(key) == if own[..done].has(key) { without_comment(was) } else { was }
    }

    _ = state.ratings.update(own_key, rating => { rating.comment = "" })
  }
}
