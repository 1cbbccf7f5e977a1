// Someone who has offered to play.
import ./spans { Span }

pub data Volunteer {
  times: List<Span> = [],  // merged, so that a table can't fall across two of them
  waiting_since: Moment,
}
