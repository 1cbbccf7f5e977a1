// The study's results, with a row for each player of each played session.
import csv
import ./diary { Side, VersionId }
import ./ratings { Score }
import ./session { Outcome }
import ./state { State }

pub type Result = won | lost | draw | unfinished

// Its fields are the export's columns. The position is 1 for a player's first game.
pub data Play {
  session: Text,
  starts: Moment,
  player: Text,
  version: VersionId,
  position: Int,
  previous_version: VersionId?,
  side: Side,
  result: Result,
  score: Score?,
}

pub Play is csv.Csv

table result_for(side: Side, outcome: Outcome) -> Result {
  :first  | :first_won                => :won
  :second | :second_won               => :won
  _       | :first_won or :second_won => :lost
  _       | :draw                     => :draw
  _       | :unfinished               => :unfinished
}

fn play_of(state: State, id: Str, side: Side) -> Play {
  session = state.session(id)
  player = session.player(side)
  order = state.volunteer(player).diary.order()
  place = order.find(session.version) else panic("a played session is in its players' diaries")
  Play {
    session: id,
    starts: session.time.starts,
    player,
    version: session.version,
    position: place + 1,
    previous_version: order.get(place - 1),
    side,
    result: result_for(side, session.outcome() else panic("only played sessions are listed")),
    score: state.ratings.get((player, id))?.score,
  }
}

// They're in order of start and then session id, with the first side first.
pub fn all(state: State) -> List<Play> {
  played = state.sessions.all().keys().filter(id => state.session(id).status is :played(_))
  played
    .sorted_by(id => (state.session(id).time.starts, id[..]))
    .flat_map(id => [play_of(state, id, :first), play_of(state, id, :second)])
}
