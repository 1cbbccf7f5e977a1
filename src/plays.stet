// The study's results, with a row for each player of each played session.
import csv
import ./diary { Side, VersionId }
import ./ratings { Score }
import ./session { Outcome }
import ./state { State }

pub type Result = won | lost | draw | unfinished

// Its fields are the export's columns. The position is 1 for a player's first game.
pub data Play {
  session: Text,
  starts: Moment,
  player: Text,
  version: VersionId,
  position: Int,
  previous_version: VersionId?,
  side: Side,
  result: Result,
  score: Score?,
}

pub Play is csv.Csv

table result_for(side: Side, outcome: Outcome) -> Result {
  :first  | :first_won                => :won
  :second | :second_won               => :won
  _       | :first_won or :second_won => :lost
  _       | :draw                     => :draw
  _       | :unfinished               => :unfinished
}

fn play_of(state: State, id: Str, side: Side) -> Play {
  session = state.session(id)
  player = session.player(side)
  order = state.volunteer(player).diary.order()
  place = order.find(session.version) else panic("a played session is in its players' diaries")
  Play {
    session: id,
    starts: session.time.starts,
    player,
    version: session.version,
    position: place + 1,
    previous_version: order.get(place - 1),
    side,
    result: result_for(side, session.outcome() else panic("only played sessions are listed")),
    score: state.ratings.get((player, id))?.score,
  }
}

// It's one player's seat in a played session, with the score that they gave it.
spec fn is_played_seat(play: Play, state: State) -> Bool {
  state.sessions.row(play.session) is some(session)
    and session.status is :played(_)
    and play.player == (if play.side is :first { session.first } else { session.second })
    and play.version == session.version
    and play.score == state.ratings.row((play.player, play.session))?.score
}

// They're in order of start and then session id, with the first side first.
pub fn all(state: State) -> List<Play> {
  claim every play in result { is_played_seat(play, state) }

  // Each seat in a played session is listed just once.
  claim every id: Text {
    every side: Side {
      if state.sessions.row(id)?.status is some(:played(_)) {
        result.count(play => play.session == id and play.side == side) == 1
      }
    }
  }

  ids = state.sessions.all().keys()
  prove every id: Text {
    if state.sessions.has(id) { ids.count_of(id) == 1 }
  }

  in_order = ids.sorted_by(id => (state.session(id).time.starts, id[..]))

  var listed = List<Play>()
  for done, next in in_order {
    invariant every id: Text {
      every side: Side {
        if state.sessions.row(id)?.status is some(:played(_)) {
          listed.count(play => play.session == id and play.side == side)
            == in_order[..done].count_of(id)
        }
      }
    }

    if state.session(next).status is not :played(_) { continue }

    listed.push(play_of(state, next, :first))
    listed.push(play_of(state, next, :second))
  }

  listed
}
