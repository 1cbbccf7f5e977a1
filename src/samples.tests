// Values for the tests that need no server.
import ./diary { Diary, Game, Side, VersionId }
import ./spans { Span }

// The first two hours of a day.
pub fn morning(day: Int) -> Span {
  starts = Moment.epoch() + 24h * day
  Span { starts, ends: starts + 2h }
}

pub fn game_of(version: VersionId, opponent: Str = "stranger", side: Side = :first) -> Game {
  Game { session: "session {version}", version, opponent, side, time: morning(0) }
}

pub fn diary_of(games: [Game]) -> Diary {
  var made = Diary()
  for game in games {
    made.book(game)
    made.finish()
  }

  made
}
