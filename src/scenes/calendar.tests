// The times that scenes use.
import server/scenarios { wait }
import /src/spans { Span }

// Two hours on a day that's counted from the Monday on which every scene begins, just after 09:00.
pub fn slot(day: Int, hour: Int = 10) -> Span {
  first_midnight = Moment.from_seconds(1_803_859_200)  // 2027-03-01
  starts = first_midnight + 24h * day + 1h * hour
  Span { starts, ends: starts + 2h }
}

pub fn whole_week() -> Span { Span { starts: slot(0).starts, ends: slot(7).starts } }

pub fn whole_month() -> Span { Span { starts: slot(0).starts, ends: slot(30).ends } }

// A long wait can end a moment early.
pub fn wait_until(time: Moment) {
  while Clock.now() < time { wait(time - Clock.now()) }
}
