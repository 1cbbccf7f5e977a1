// The rules that every change to the stored data has to pass. They read the rows' fields, and don't
// call the helpers that booking uses, so that a slip in one of those can't hide here too.
// They're in the same order as in `State.rules`, and each is followed by its own helpers.
import ./access { historian_role }
import ./diary { Diary, Game, Side }
import ./session { Session }
import ./state { State }
import ./volunteer { Volunteer }

// Tests each new session, with its two players as they were before it was booked.
inline fn all_bookings(
  before: State,
  after: State,
  rule: fn(Session, Volunteer, Volunteer) -> Bool,
) -> Bool {
  after.sessions.all_changes(before.sessions, (_, was, now) => {
    (none, some(new)) = (was, now) else return true
    before.volunteers.get(new.first) is some(first)
      and before.volunteers.get(new.second) is some(second)
      and rule(new, first, second)
      and rule(new, second, first)
  })
}

pub fn newcomers_are_kept_apart(before: State, after: State) -> Bool {
  all_bookings(
    before,
    after,
    (new, player, _) => new.is_for_newcomers == (player.diary.played.size == 0),
  )
}

pub fn experience_is_similar(before: State, after: State) -> Bool {
  all_bookings(
    before,
    after,
    (_, player, opponent) => player.diary.played.size <= opponent.diary.played.size + 1,
  )
}

pub fn nobody_repeats(before: State, after: State) -> Bool {
  all_bookings(
    before,
    after,
    (new, player, _) => player.diary.played.all(game => game.version != new.version),
  )
}

pub fn version_is_open(before: State, after: State) -> Bool {
  all_bookings(before, after, (new, _, _) => after.versions.get(new.version)?.is_retired == false)
}

pub fn gap_is_left(before: State, after: State) -> Bool {
  all_bookings(before, after, (new, player, _) => {
    player.diary.played.all(game => new.time.starts - game.time.ends >= 1h * before.terms.gap_hours)
  })
}

pub fn gap_is_fixed(before: State, after: State) -> Bool {
  after.terms.gap_hours == before.terms.gap_hours or after.sessions.size() == 0
}

pub fn players_are_free(before: State, after: State) -> Bool {
  all_bookings(before, after, (new, player, _) => {
    not player.has_left
      and player.diary.booked is none
      and player.times.any(time => time.starts <= new.time.starts and new.time.ends <= time.ends)
  })
}

// Reporting a session as missed doesn't touch times that were saved once it had begun.
pub fn newer_times_are_kept(before: State, after: State) -> Bool {
  after.sessions.all_changes(before.sessions, (_, _, now) => {
    new = now else return true
    new.status is not :missed
      or (keeps_times_since(before, after, new.first, new.time.starts)
        and keeps_times_since(before, after, new.second, new.time.starts))
  })
}

fn keeps_times_since(before: State, after: State, player_id: Str, since: Moment) -> Bool {
  player = before.volunteers.get(player_id) else return true
  saved_at = player.times_saved_at else return true
  saved_at < since or after.volunteers.get(player_id)?.times == player.times
}

pub fn table_is_free(before: State, after: State) -> Bool {
  after.sessions.all_changes(before.sessions, (id, was, now) => {
    (none, some(new)) = (was, now) else return true
    before.tables.get(new.table) is some(free)
      and free.session is none
      and free.time == new.time
      and after.tables.get(new.table) is some(taken)
      and taken.session == some(id)
  })
}

// A table that was stored with a longer time may keep it.
pub fn tables_are_short(before: State, after: State) -> Bool {
  after.tables.all_changes(before.tables, (_, was, now) => {
    table = now else return true
    was?.time == table.time or table.time.ends - table.time.starts <= 12h
  })
}

// A session begins as booked and is closed once. After that, its report can be replaced by one of
// play. Nothing else about it changes.
pub fn sessions_close_once(before: State, after: State) -> Bool {
  after.sessions.all_changes(before.sessions, (_, was, now) => {
    new = now else return false
    earlier = was else return new.status is :booked
    is_correction = earlier.status is :played(_) | :missed and new.status is :played(_)
    (earlier.status is :booked or is_correction)
      and new == Session {
        ..earlier,
        status: new.status,
        notes: new.notes,
        canceled_by: new.canceled_by,
        absent: new.absent,
      }
  })
}

pub fn only_historians_correct(before: State, after: State, role: Int) -> Bool {
  role >= historian_role
    or after.sessions.all_old_rows(before.sessions, was => was.status is :booked | :canceled)
}

// A volunteer's wait starts when they first offer a time, and again with each game that they play.
pub fn places_in_queue_are_kept(before: State, after: State, now: Moment) -> Bool {
  after.volunteers.all_changes(before.volunteers, (_, was, row) => {
    player = row else return true
    earlier = was else return player.waiting_since == now and player.times.size > 0
    has_played = player.diary.played.size != earlier.diary.played.size
    player.waiting_since == if has_played { now } else { earlier.waiting_since }
  })
}

pub fn versions_are_fixed(before: State, after: State) -> Bool {
  after.versions.all_changes(
    before.versions,
    (_, was, now) => was is none or was?.rules == now?.rules,
  )
}

// Any report may be wrong, so one of either kind only shows that the session began.
fn has_begun(session: Session, now: Moment) -> Bool {
  session.status is not :canceled and (session.status is not :booked or session.time.starts <= now)
}

// Whether this player has begun this session, and no other since.
fn is_latest_game(state: State, player_id: Str, id: Str, now: Moment) -> Bool {
  session = state.sessions.get(id) else return false
  own = state.sessions.all_with_key(it => it.player, player_id).values()
  (session.first == player_id or session.second == player_id)
    and session.status is not :missed
    and has_begun(session, now)
    and not own.any(other => other.time.starts > session.time.starts and has_begun(other, now))
}

// A session loses its ratings when it's reported missed, and at no other time.
pub fn missed_sessions_lose_ratings(before: State, after: State) -> Bool {
  after.ratings.all_changes(before.ratings, ((_, id), _, now) => {
    now is not none or after.sessions.get(id)?.status is some(:missed)
  })
    and after.sessions.all_changes(before.sessions, (id, _, now) => {
      new = now else return true
      new.status is not :missed
        or not (after.ratings.has((new.first, id)) or after.ratings.has((new.second, id)))
    })
}

// A new historian gets the next number, and keeps it even once they've gone.
pub fn historians_stay_in_order(before: State, after: State) -> Bool {
  after.historians.all_changes(before.historians, (_, was, now) => {
    was is none and now == before.historians.size() + 1
  })
}

// A session that's canceled says by whom, and one that's missed says who was absent. That no other
// does is part of what a Session is.
pub fn causes_are_given(before: State, after: State) -> Bool {
  after.sessions.all_changes(before.sessions, (_, _, now) => {
    new = now else return true
    match new.status {
      :booked | :played(_) => true
      :missed => new.absent is not none
      :canceled => new.canceled_by is not none
    }
  })
}

// Until a booking begins, its player's times go on covering it. One that had begun can seem to be
// in the future if the clock is set back, so only a change to it or to their times is tested.
pub fn booked_times_stay_offered(before: State, after: State, now: Moment) -> Bool {
  after.volunteers.all_changes(before.volunteers, (_, was, row) => {
    player = row else return true
    game = player.diary.booked else return true
    is_as_it_was = was?.times == player.times and was?.diary.booked == game
    is_as_it_was
      or game.time.starts <= now
      or player.times.any(time => time.starts <= game.time.starts and game.time.ends <= time.ends)
  })
}

// Only a canceled session gives its table back. Until then the table isn't moved or removed.
pub fn tables_stay_taken(before: State, after: State) -> Bool {
  after.tables.all_changes(before.tables, (_, was, now) => {
    earlier = was else return true
    id = earlier.session else return true
    after.sessions.get(id)?.status is some(:canceled)
      or (now is some(table) and table.session == earlier.session and table.time == earlier.time)
  })
}

// A missed session is only counted if it leaves its players' sessions as fair as if it had been
// reported played. That nobody repeats a version is part of what a Diary is.
pub fn corrections_are_fair(before: State, after: State) -> Bool {
  claim if counts_fairly(before, after) { result }

  after.sessions.all_changes(before.sessions, (id, was, now) => {
    (some(earlier), some(new)) = (was, now) else return true
    earlier.status is not :missed
      or new.status is :missed
      or (suits_its_players(after, new)
        and fits_in_diary(after, new.first, id, new)
        and fits_in_diary(after, new.second, id, new))
  })
}

// The same rule, in a form that a proof can pass on whole.
pub spec fn counts_fairly(before: State, after: State) -> Bool {
  opaque
  every id: Text {
    if before.sessions.row(id)?.status is some(:missed)
        and after.sessions.row(id) is some(new)
        and new.status is not :missed {
      suits_its_players(after, new)
        and fits_in_diary(after, new.first, id, new)
        and fits_in_diary(after, new.second, id, new)
    }
  }
}

pub fn fits_in_diary(state: State, player_id: Str, id: Str, session: Session) -> Bool {
  diary = state.volunteers.get(player_id)?.diary else return false
  diary.played.all(game => {
    game.session == id
      or session.time.starts - game.time.ends >= 1h * state.terms.gap_hours
      or is_fair_after(state, session, game)
  }) and not (diary.booked is some(next) and not is_fair_after(state, session, next))
}

fn is_fair_after(state: State, earlier: Session, game: Game) -> Bool {
  game.time.starts - earlier.time.ends >= 1h * state.terms.gap_hours
    and state.sessions.get(game.session) is some(later)
    and suits_its_players(state, later)
}

// By the games that began before it, its players are newcomers just if it's for them, and are at
// most one game apart.
pub fn suits_its_players(state: State, session: Session) -> Bool {
  first = games_before(state, session.first, session.time.starts)
  second = games_before(state, session.second, session.time.starts)
  if session.is_for_newcomers { return first == 0 and second == 0 }
  first > 0 and second > 0 and first <= second + 1 and second <= first + 1
}

pub fn games_before(state: State, player_id: Str, time: Moment) -> Int {
  player = state.volunteers.get(player_id) else return 0
  player.diary.played.count(game => game.time.starts < time)
}

// Whether this is the diary's entry for that player's part in that session.
pub fn is_entry(game: Game, player_id: Str, session_id: Str, session: Session) -> Bool {
  is_seated = match game.side {
    :first => player_id == session.first and game.opponent == session.second
    :second => player_id == session.second and game.opponent == session.first
  }

  is_seated
    and game.session == session_id
    and game.version == session.version
    and game.time == session.time
}

pub fn diary_shows(player: Volunteer, player_id: Str, id: Str, session: Session) -> Bool {
  is_booked = player.diary.booked is some(game) and is_entry(game, player_id, id, session)
  match session.status {
    :booked => is_booked
    :played(_) =>
      not is_booked and player.diary.played.any(played => is_entry(played, player_id, id, session))
    :missed | :canceled => not is_booked
  }
}

pub fn sessions_reach_diaries(before: State, after: State) -> Bool {
  after.sessions.all_changes(before.sessions, (id, _, now) => {
    new = now else return true
    after.volunteers.get(new.first) is some(first)
      and after.volunteers.get(new.second) is some(second)
      and diary_shows(first, new.first, id, new)
      and diary_shows(second, new.second, id, new)
  })
}

// Experience is never lost, and grows only by a booked or missed session that's now listed as
// played.
pub fn only_play_is_experience(before: State, after: State) -> Bool {
  after.volunteers.all_changes(before.volunteers, (_, was, now) => {
    player = now else return false
    earlier = was else return player.diary.played.size == 0
    if player.diary.played == earlier.diary.played { return true }

    has_finished = earlier.diary.booked is some(game)
      and player.diary.played == earlier.diary.played + [game]
      and after.sessions.get(game.session)?.status is some(:played(_))
    has_finished or player.diary.played.any(late => {
      before.sessions.get(late.session)?.status is some(:missed)
        and after.sessions.get(late.session)?.status is some(:played(_))
        and is_inserted(late, earlier.diary.played, player.diary.played)
    })
  })
}

// Whether these are the earlier games, with the late one after those that began before it.
pub fn is_inserted(late: Game, earlier: [Game], games: [Game]) -> Bool {
  place = earlier.count(game => game.time.starts < late.time.starts)
  games.size == earlier.size + 1
    and games[..place] == earlier[..place]
    and games[place] == late
    and games[place + 1..] == earlier[place..]
}

// A rating is only given or changed by its player, before a later session of theirs has begun.
// After that, it can only lose its comment, once they've left.
pub fn ratings_are_in_time(before: State, after: State, user_id: Str, now: Moment) -> Bool {
  after.ratings.all_changes(before.ratings, ((player_id, id), was, row) => {
    new = row else return true
    is_erased = was?.score == new.score
      and new.comment == ""
      and after.volunteers.get(player_id)?.has_left != false
    is_erased or (player_id == user_id and is_latest_game(before, player_id, id, now))
  })
}

// The historian may remove whoever is named, so the cause has to be something that really happened.
pub fn causes_are_true(before: State, after: State) -> Bool {
  after.sessions.all_changes(before.sessions, (_, _, now) => {
    new = now else return true
    canceler = new.canceled_by else return true
    match canceler {
      :first => has_given_up(before, after, new.first)
      :second => has_given_up(before, after, new.second)
      :table => not after.tables.has(new.table)
      :correction =>
        not after.sessions.all_old_rows(before.sessions, was => was.status is not :missed)
    }
  })
}

fn has_given_up(before: State, after: State, player_id: Str) -> Bool {
  before.volunteers.get(player_id) is some(was)
    and after.volunteers.get(player_id) is some(player)
    and (player.has_left or player.drop_outs > was.drop_outs)
}
