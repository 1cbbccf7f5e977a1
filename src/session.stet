// One booking of two players at a table.
import server/store
import ./diary { Game, Side, VersionId }
import ./spans { Span }

pub type Outcome = first_won | second_won | draw | unfinished
pub type Status = booked | played(Outcome) | missed | canceled

// It has its own copy of the table's details, since it's kept if the table is withdrawn.
pub data Session {
  table: Text,
  assistant: Text,
  place: Text,
  time: Span,
  version: VersionId,
  first: Text,
  second: Text,
  is_for_newcomers: Bool,
  status: Status = :booked,
} where first != second

pub fn Session.player(self, side: Side) -> Str {
  match side {
    :first => @first
    :second => @second
  }
}

// What the player on this side has in their diary.
pub fn Session.game(self, id: Str, side: Side) -> Game {
  opponent = if side is :first { @second } else { @first }
  Game { session: id, version: @version, opponent, side, time: @time }
}

pub data SessionIndexes { played_or_booked: store.Index<VersionId> }

pub SessionIndexes is store.Indexes<Text, Session> {
  fn add_keys(edit self, _id: Text, session: Session) {
    if session.status is :booked | :played(_) { @played_or_booked.add(session.version) }
  }
}
