// Who should get a table, stated over the stored rows. None of this runs, and it calls none of the
// helpers that booking does.
import ./diary { VersionId }
import ./orders
import ./pairing
import ./session { Session }
import ./spans { Span }
import ./state { State }
import ./volunteer { Volunteer }

pub spec fn is_free(state: State, person: Volunteer, time: Span) -> Bool {
  not person.has_left
    and person.diary.booked is none
    and any own in person.times { own.starts <= time.starts and time.ends <= own.ends }
    and every game in person.diary.played {
      time.starts - game.time.ends >= 1h * state.terms.gap_hours
    }
}

pub spec fn can_meet(state: State, a: Str, b: Str, version: VersionId, time: Span) -> Bool {
  a != b
    and state.is_open(version)
    and state.volunteers.row(a) is some(one)
    and state.volunteers.row(b) is some(other)
    and is_free(state, one, time)
    and is_free(state, other, time)
    and pairing.is_fair(one.diary, other.diary, version)
}

pub spec fn surplus_for(state: State, id: Str, version: VersionId) -> Int {
  person = state.volunteers.row(id) else return 0
  orders.surplus(state, orders.history_of(person), version)
}

pub spec fn surplus_of(state: State, a: Str, b: Str, version: VersionId) -> Int {
  surplus_for(state, a, version) + surplus_for(state, b, version)
}

// Booking has to be in its last 24 hours, and the person out of patience.
pub spec fn may_compromise(state: State, person: Volunteer, time: Span, now: Moment) -> Bool {
  now >= time.starts - 1h * state.terms.notice_hours - 24h
    and time.starts - person.waiting_since >= 1h * state.terms.patience_hours
}

pub spec fn can_book(
  state: State,
  lead: Str,
  partner: Str,
  version: VersionId,
  time: Span,
  now: Moment,
) -> Bool {
  person = state.volunteers.row(lead) else return false
  is_ideal = surplus_of(state, lead, partner, version) <= 0
    and every game in person.diary.played { game.opponent != partner }
  can_meet(state, lead, partner, version, time)
    and (is_ideal or may_compromise(state, person, time, now))
}

pub spec fn can_be_paired(state: State, lead: Str, time: Span, now: Moment) -> Bool {
  any partner: Text {
    any version: VersionId { can_book(state, lead, partner, version, time, now) }
  }
}

pub spec fn nobody_can_be_paired(state: State, time: Span, now: Moment) -> Bool {
  every lead: Text { not can_be_paired(state, lead, time, now) }
}

pub spec fn has_waited_longer(state: State, a: Str, b: Str) -> Bool {
  state.volunteers.row(a) is some(one)
    and state.volunteers.row(b) is some(other)
    and one.waiting_since < other.waiting_since
}

// Nobody who has waited longer than the lead can be paired, and no other partner or version for the
// lead would fill orders that the study lacks more.
pub spec fn is_best(
  state: State,
  lead: Str,
  partner: Str,
  version: VersionId,
  time: Span,
  now: Moment,
) -> Bool {
  can_book(state, lead, partner, version, time, now)
    and every other: Text {
      if has_waited_longer(state, other, lead) { not can_be_paired(state, other, time, now) }
    }
    and every other: Text {
      every rival: VersionId {
        if can_meet(state, lead, other, rival, time) {
          surplus_of(state, lead, partner, version) <= surplus_of(state, lead, other, rival)
        }
      }
    }
}

// Either player may be the lead, since who moves first is a separate choice.
pub spec fn is_best_pair(
  state: State,
  a: Str,
  b: Str,
  version: VersionId,
  time: Span,
  now: Moment,
) -> Bool {
  is_best(state, a, b, version, time, now) or is_best(state, b, a, version, time, now)
}

// Whether the table is free and open for booking, and someone can be paired at it.
pub spec fn can_be_filled(state: State, table_id: Str, now: Moment) -> Bool {
  state.tables.row(table_id) is some(table)
    and table.session is none
    and now < table.time.starts - 1h * state.terms.notice_hours
    and not nobody_can_be_paired(state, table.time, now)
}

pub spec fn is_filled(before: State, after: State, table_id: Str) -> Bool {
  before.tables.row(table_id) is some(was)
    and was.session is none
    and after.tables.row(table_id)?.session is not none
}

pub spec fn is_earlier(state: State, table_id: Str, other_id: Str) -> Bool {
  state.tables.row(table_id) is some(table)
    and state.tables.row(other_id) is some(other)
    and table.time.starts < other.time.starts
}

pub spec fn is_due(state: State, table_id: Str, now: Moment) -> Bool {
  state.tables.row(table_id)?.next_try is some(due) and due <= now
}

// Whether the job has yet to try the table, and would fill it.
pub spec fn is_about_to_be_filled(state: State, table_id: Str, now: Moment) -> Bool {
  is_due(state, table_id, now) and can_be_filled(state, table_id, now)
}

// Whether they're free for such a table, which so might yet be theirs.
pub spec fn might_get(state: State, id: Str, table_id: Str, now: Moment) -> Bool {
  state.volunteers.row(id) is some(person)
    and state.tables.row(table_id) is some(table)
    and is_about_to_be_filled(state, table_id, now)
    and is_free(state, person, table.time)
}

// In the last hour of booking for this time, there's too little to gain by waiting for another.
pub spec fn has_earlier_chance(state: State, id: Str, time: Span, now: Moment) -> Bool {
  now < time.starts - 1h * state.terms.notice_hours - 1h and any table_id: Text {
    state.tables.row(table_id) is some(table)
      and now < table.time.starts < time.starts
      and might_get(state, id, table_id, now)
  }
}

// Whether this is a session that the study should book now.
pub spec fn is_right(state: State, session: Session, now: Moment) -> Bool {
  opaque
  now < session.time.starts - 1h * state.terms.notice_hours
    and is_best_pair(state, session.first, session.second, session.version, session.time, now)
    and not has_earlier_chance(state, session.first, session.time, now)
    and not has_earlier_chance(state, session.second, session.time, now)
}

// Any new session is the right one for the study as it was.
pub spec fn bookings_are_right(before: State, after: State, now: Moment) -> Bool {
  every id: Text {
    if before.sessions.row(id) is none and after.sessions.row(id) is some(new) {
      is_right(before, new, now)
    }
  }
}
