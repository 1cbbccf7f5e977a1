// Someone who has offered to play.
import server/store
import ./diary { Diary }
import ./spans { Span }

pub data Volunteer {
  diary: Diary = Diary(),
  times: List<Span> = [],  // merged, so that a table can't fall across two of them
  waiting_since: Moment,
  has_left: Bool = false,
  drop_outs: Int = 0,
  times_saved_at: Moment? = none,  // It's none if an earlier release saved them.
}

pub fn Volunteer.offers(self, time: Span) -> Bool { @times.any(offered => offered.covers(time)) }

pub fn Volunteer.has_saved_since(self, time: Moment) -> Bool {
  @times_saved_at is some(saved_at) and saved_at >= time
}

fn Volunteer.is_waiting(self) -> Bool { not @has_left and @diary.booked is none }

pub fn Volunteer.is_free(self, time: Span, gap: Duration) -> Bool {
  @is_waiting() and @offers(time) and @diary.is_rested(time.starts, gap)
}

pub data VolunteerIndexes { waiting_since: store.Index<Moment> }

pub VolunteerIndexes is store.Indexes<Text, Volunteer> {
  fn add_keys(edit self, _id: Text, volunteer: Volunteer) {
    if volunteer.is_waiting() { @waiting_since.add(volunteer.waiting_since) }
  }
}
