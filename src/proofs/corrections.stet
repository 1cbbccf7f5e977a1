// What src/corrections.stet works out before it counts a game is true of the study afterward. All
// of this only helps the prover.
part of corrections

// `State.rules` requires all of these anyway. Their proofs need the steps below, which aren't known
// outside `correct`.
spec fn keeps_store_rules(before: State, after: State) -> Bool {
  if not invariants.all_hold(before) { return true }

  invariants.games_are_real(after)
    and invariants.games_are_kept(after)
    and rules.counts_fairly(before, after)
    and (if rules.sessions_reach_diaries(before, after) returns holds { holds })
    and (if rules.only_play_is_experience(before, after) returns holds { holds })
    and (if rules.causes_are_true(before, after) returns holds { holds })
}

// Each `require` is a step, which `correct` has to prove.
proof fn correction_fits_diaries(before: State, after: State, id: Str) {
  require before.sessions.has(id) and after.sessions.has(id)

  spec was = before.session(id)
  spec new = after.session(id)
  spec was_sound = invariants.all_hold(before)
  spec was_missed = was.status is :missed and was_sound

  require new.time == was.time
  require if was_missed { is_counted(before, after, was) }
  require if was_missed { rules.suits_its_players(after, new) }
  require if was_missed { keeps_fair_games(before, after, id, was, new.first) }
  require if was_missed { keeps_fair_games(before, after, id, was, new.second) }
  require if was_sound { is_in_diary(after, new.first, id, new) }
  require if was_sound { is_in_diary(after, new.second, id, new) }

  claim if was_missed { rules.fits_in_diary(after, new.first, id, new) }
  claim if was_missed { rules.fits_in_diary(after, new.second, id, new) }

  if was_missed {
    fits(before, after, id, was, new, new.first)
    fits(before, after, id, was, new, new.second)
  }
}

// Each session has the same players and time, and `experience_with` foresaw everyone's experience.
spec fn is_counted(before: State, after: State, missed: Session) -> Bool {
  after.terms == before.terms
    and every other: Text {
      if before.sessions.row(other) is some(was) {
        after.sessions.row(other) is some(new)
          and new.first == was.first
          and new.second == was.second
          and new.time == was.time
          and new.is_for_newcomers == was.is_for_newcomers
      }
    }
    and every player_id: Text {
      every at: Moment {
        if before.volunteers.has(player_id) {
          rules.games_before(after, player_id, at) == experience_with(before, missed, player_id, at)
        }
      }
    }
}

// All that's left in this player's diary passed the tests for a clash.
spec fn keeps_fair_games(
  before: State,
  after: State,
  id: Str,
  missed: Session,
  player_id: Str,
) -> Bool {
  after.volunteers.row(player_id) is some(player)
    and every game in player.diary.played {
      game.session == id or may_precede(before, missed, game) or may_follow(before, missed, game)
    }
    and if player.diary.booked is some(next) { may_follow(before, missed, next) }
}

proof fn fits(
  before: State,
  after: State,
  id: Text,
  missed: Session,
  new: Session,
  player_id: Text,
) {
  require is_counted(before, after, missed) and new.time == missed.time
  require keeps_fair_games(before, after, id, missed, player_id)
  claim rules.fits_in_diary(after, player_id, id, new)
}

spec fn is_in_diary(state: State, player_id: Str, id: Str, session: Session) -> Bool {
  state.volunteers.row(player_id) is some(player)
    and rules.diary_shows(player, player_id, id, session)
}

spec fn gains_game(before: State, after: State, player_id: Str, game: Game) -> Bool {
  before.volunteers.row(player_id) is some(was)
    and after.volunteers.row(player_id) is some(player)
    and player.diary.played.has(game)
    and rules.is_inserted(game, was.diary.played, player.diary.played)
    and every own in player.diary.played { own == game or was.diary.played.has(own) }
}
