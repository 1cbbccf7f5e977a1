// Someone who has offered to play.
import ./diary { Diary }
import ./spans { Span }

pub data Volunteer {
  diary: Diary = Diary(),
  times: List<Span> = [],  // merged, so that a table can't fall across two of them
  waiting_since: Moment,
  has_left: Bool = false,
}
