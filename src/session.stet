// One booking of two players at a table.
import server/store
import ./diary { Game, Side, VersionId }
import ./spans { Span }

pub type Outcome = first_won | second_won | draw | unfinished
pub type Status = booked | played(Outcome) | missed | canceled

// A status without its outcome.
pub type Stage = booked | played | missed | canceled

// Who or what canceled a session. The first two are its players.
pub type Canceler = first | second | table | correction

// Each side is listed once, and in order.
pub type Absentees = List<Side> where it.size <= 1 or it == [:first, :second]

// It has its own copy of the table's details, since it's kept if the table is withdrawn.
pub data Session {
  table: Text,
  assistant: Text,
  place: Text,
  time: Span,
  version: VersionId,
  first: Text,
  second: Text,
  is_for_newcomers: Bool,
  status: Status = :booked,
  notes: Text = "",

  // These say why it's canceled or missed. They're none if an earlier release closed it.
  canceled_by: Canceler? = none,
  absent: Absentees? = none,
}
  where first != second
    and (canceled_by is none or status is :canceled)
    and (absent is none or status is :missed)

pub fn Session.stage(self) -> Stage {
  match @status {
    :booked => :booked
    :played(_) => :played
    :missed => :missed
    :canceled => :canceled
  }
}

pub fn Session.outcome(self) -> Outcome? {
  if @status is :played(outcome) { outcome } else { none }
}

pub fn Session.player(self, side: Side) -> Str {
  match side {
    :first => @first
    :second => @second
  }
}

// What the player on this side has in their diary.
pub fn Session.game(self, id: Str, side: Side) -> Game {
  opponent = if side is :first { @second } else { @first }
  Game { session: id, version: @version, opponent, side, time: @time }
}

pub const every_stage = "all"

pub data SessionIndexes {
  player: store.Index<Text>,
  schedule: store.Index<(Text, Moment)>,  // under its stage's name, and under `every_stage`
  played_or_booked: store.Index<VersionId>,
  outcome: store.Index<(VersionId, Text)>,
}

pub SessionIndexes is store.Indexes<Text, Session> {
  fn add_keys(edit self, _id: Text, session: Session) {
    @player.add(session.first)
    @player.add(session.second)
    @schedule.add((session.stage().name, session.time.starts))
    @schedule.add((every_stage, session.time.starts))
    if session.status is :booked | :played(_) { @played_or_booked.add(session.version) }
    if session.status is :played(outcome) { @outcome.add((session.version, outcome.name)) }
  }
}
