// What's true of the stored data as a whole. A new study starts out this way, and every change is
// proved to keep it so (src/state.stet). None of this runs.
import ./orders
import ./rules { is_entry }
import ./session { Session }
import ./state { State }

spec fn holds_seat(state: State, player_id: Str, id: Str, session: Session) -> Bool {
  state.volunteers.row(player_id) is some(player)
    and player.diary.booked is some(game)
    and is_entry(game, player_id, id, session)
    and session.is_for_newcomers == (player.diary.played.size == 0)
}

// For as long as a session is booked, it's the next game of both its players, and it's for
// newcomers just if they still are.
pub spec fn seats_are_held(state: State) -> Bool {
  every id: Text {
    if state.sessions.row(id) is some(session) and session.status is :booked {
      holds_seat(state, session.first, id, session)
        and holds_seat(state, session.second, id, session)
    }
  }
}

// A session has its table for good, unless it's canceled.
pub spec fn tables_are_held(state: State) -> Bool {
  every id: Text {
    if state.sessions.row(id) is some(session) and session.status is not :canceled {
      state.tables.row(session.table) is some(table)
        and table.session == some(id)
        and table.time == session.time
    }
  }
}

// And a table is only taken by its own session.
pub spec fn tables_have_own_sessions(state: State) -> Bool {
  every table_id: Text {
    if state.tables.row(table_id)?.session is some(id) {
      state.sessions.row(id) is some(session) and session.table == table_id
    }
  }
}

// A booking in a diary is that player's seat in a session that's still booked.
pub spec fn bookings_are_real(state: State) -> Bool {
  every id: Text {
    if state.volunteers.row(id)?.diary.booked is some(game) {
      state.sessions.row(game.session) is some(session)
        and session.status is :booked
        and is_entry(game, id, game.session, session)
    }
  }
}

// So is each game in a diary, in a session that was played.
pub spec fn games_are_real(state: State) -> Bool {
  every id: Text {
    if state.volunteers.row(id) is some(player) {
      every game in player.diary.played {
        state.sessions.row(game.session) is some(session)
          and session.status is :played(_)
          and is_entry(game, id, game.session, session)
      }
    }
  }
}

spec fn has_game(state: State, player_id: Str, id: Str, session: Session) -> Bool {
  state.volunteers.row(player_id) is some(player)
    and any game in player.diary.played { is_entry(game, player_id, id, session) }
}

// A session that was played is a game of both its players, however it came to be reported so.
pub spec fn games_are_kept(state: State) -> Bool {
  every id: Text {
    if state.sessions.row(id) is some(session) and session.status is :played(_) {
      has_game(state, session.first, id, session) and has_game(state, session.second, id, session)
    }
  }
}

pub spec fn all_hold(state: State) -> Bool {
  seats_are_held(state)
    and tables_are_held(state)
    and tables_have_own_sessions(state)
    and bookings_are_real(state)
    and games_are_real(state)
    and games_are_kept(state)
}

pub proof fn all_hold_at_first() { claim all_hold(State {}) }

// Nobody turns up to find their table in use, or is expected at two tables.
pub proof fn nothing_is_double_booked(state: State, id: Text, other_id: Text) {
  require all_hold(state) and id != other_id
  claim if state.sessions.row(id) is some(one) and state.sessions.row(other_id) is some(other) {
    one.table != other.table or one.status is :canceled or other.status is :canceled
  }

  claim if state.sessions.row(id) is some(one) and state.sessions.row(other_id) is some(other) {
    if one.status is :booked and other.status is :booked {
      one.first != other.first and one.first != other.second and one.second != other.second
    }
  }
}

// With `games_are_kept`, this says that a played session is in each player's diary just once.
pub proof fn no_session_counts_twice(state: State, id: Text, i: Size, j: Size) {
  require all_hold(state)
  claim if state.volunteers.row(id)?.diary.played is some(games) and i < j < games.size {
    games[i].session != games[j].session
  }
}

// The orders that steer new bookings never count a missed or canceled session.
pub proof fn orders_count_only_sessions_that_stand(state: State, id: Text, place: Size) {
  require all_hold(state)
  claim if state.volunteers.row(id) is some(player) and place < orders.order_of(player).size {
    any session_id: Text {
      state.sessions.row(session_id) is some(session)
        and session.status is :booked | :played(_)
        and session.version == orders.order_of(player)[place]
        and (session.first == id or session.second == id)
    }
  }
}
