// What one volunteer has played, and what they're booked to play next.
import server/store
import ./spans { Span }

// Versions are numbered from 1, in the order that they were added.
pub type VersionId = Int

// The first side makes the first move.
pub type Side = first | second

// One player's part in a session.
pub data Game { session: Text, version: VersionId, opponent: Text, side: Side, time: Span }

// There's only one booking at a time. So what a volunteer had played when they were booked is just
// what they'll have played when they sit down, unless a missed session is corrected.
pub type Diary { pub readonly played: List<Game> = [], pub readonly booked: Game? = none }
  // Nobody plays a version twice, or is booked for one that they've played.
  // allow(slow-guard): A diary has one game for each of a study's few versions.
  claim every i in 0..@played.size {
    every j in 0..i { @played[j].version != @played[i].version }
  }
  claim if @booked is some(next) {
    every game in @played { game.version != next.version }
  }

pub Diary is store.Row
pub Diary is Equal

pub fn Diary.new() -> Diary { Diary {} }

pub fn Diary.experience(self) -> Int { @played.size }

pub fn Diary.experience_at(self, time: Moment) -> Int {
  @played.count(game => game.time.starts < time)
}

pub fn Diary.is_newcomer(self) -> Bool { @played.is_empty() }

pub fn Diary.has_played(self, version: VersionId) -> Bool {
  @played.any(game => game.version == version)
}

// The versions that were played, from first to last.
pub fn Diary.order(self) -> List<VersionId> { @played.map(game => game.version) }

// Whether a new version may be learned at this time.
pub fn Diary.is_rested(self, at: Moment, gap: Duration) -> Bool {
  @played.all(game => at - game.time.ends >= gap)
}

pub fn Diary.book(edit self, take game: Game) {
  proved require @booked is none and not @has_played(game.version)
  claim @booked == some(old game) and @played == old @played

  @booked = game
}

// Counts the booked game as played.
pub fn Diary.finish(edit self) {
  claim (old @booked) is some(game) and @played == old @played + [game]
  claim @booked is none

  @played.push(@booked.take() else panic("a session's players are booked for it"))
}

// Counts a game that was taken for missed, in its place among the others.
pub fn Diary.add_late(edit self, take game: Game) {
  require not @has_played(game.version) and @booked?.version != game.version
  claim @booked == old @booked and @played.size == (old @played).size + 1
  claim @played
    == (old @played)[..(old self).experience_at((old game).time.starts)]
      + [old game]
      + (old @played)[(old self).experience_at((old game).time.starts)..]
  claim @played.has(old game) and every own in old @played { @played.has(own) }
  claim every own in @played { own == old game or (old @played).has(own) }
  claim every time: Moment {
    @experience_at(time) == (old self).experience_at(time) + Int((old game).time.starts < time)
  }

  @played.insert(@experience_at(game.time.starts), game)
}

// Forgets the booked game, which was missed or canceled.
pub fn Diary.release(edit self) {
  claim @booked is none and @played == old @played

  @booked = none
}
