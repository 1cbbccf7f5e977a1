// What src/corrections.stet works out before it counts a game is true of the study afterward.
part of corrections

// Each session has the same players and time, and `experience_with` foresaw everyone's experience.
spec fn is_counted(before: State, after: State, missed: Session) -> Bool {
  after.terms == before.terms
    and every other: Text {
      if before.sessions.row(other) is some(was) {
        after.sessions.row(other) is some(new)
          and new.first == was.first
          and new.second == was.second
          and new.time == was.time
          and new.is_for_newcomers == was.is_for_newcomers
      }
    }
    and every player_id: Text {
      every at: Moment {
        if before.volunteers.has(player_id) {
          rules.games_before(after, player_id, at) == experience_with(before, missed, player_id, at)
        }
      }
    }
}

// All that's left in this player's diary passed the tests for a clash.
spec fn keeps_fair_games(
  before: State,
  after: State,
  id: Str,
  missed: Session,
  player_id: Str,
) -> Bool {
  after.volunteers.row(player_id) is some(player)
    and every game in player.diary.played {
      game.session == id or may_precede(before, missed, game) or may_follow(before, missed, game)
    }
    and if player.diary.booked is some(next) { may_follow(before, missed, next) }
}

proof fn fits(
  before: State,
  after: State,
  id: Text,
  missed: Session,
  new: Session,
  player_id: Text,
) {
  require is_counted(before, after, missed) and new.time == missed.time
  require keeps_fair_games(before, after, id, missed, player_id)
  claim rules.fits_in_diary(after, player_id, id, new)
}

spec fn is_in_diary(state: State, player_id: Str, id: Str, session: Session) -> Bool {
  state.volunteers.row(player_id) is some(player)
    and rules.diary_shows(player, player_id, id, session)
}

spec fn gains_game(before: State, after: State, player_id: Str, game: Game) -> Bool {
  before.volunteers.row(player_id) is some(was)
    and after.volunteers.row(player_id) is some(player)
    and player.diary.played.has(game)
    and rules.is_inserted(game, was.diary.played, player.diary.played)
    and every own in player.diary.played { own == game or was.diary.played.has(own) }
}
