// Fills free tables. A change that may make a booking possible only marks tables for review, and a
// background job then tries each in a change of its own, so no request waits for the whole study.
import server/saved_state { Tx }
import ./candidates
import ./choice
import ./diary { VersionId }
import ./pairing
import ./session { Session }
import ./spans { Span }
import ./state { State, Table }

// Has the job try each free table that `is_affected`.
pub fn review_tables(edit state: State, now: Moment, is_affected: fn(Table) -> Bool) {
  affected = state.tables.all_by(it => it.starts).after(now).filter_map(row => {
    table = row.value()
    is_due = table.next_try is some(due) and due <= now
    if table.session is none and not is_due and is_affected(table) { some(row.key()) } else { none }
  })

  // The job goes by these times, so they're staggered to fill the earliest table first.
  for place, id in affected {
    _ = state.tables.update(id, row => { row.next_try = now + 1us * place })
  }
}

// Each booking that's made or given up changes which orders the study lacks. That can make a pair
// of two people who had nothing to do with it, at any table where they're waiting.
pub fn depends_on_balance(table: Table) -> Bool { not table.lacked_players }

// The job's step, for a table whose `next_try` has come.
pub fn try_table(edit state: State, edit tx: Tx, table_id: Str) {
  claim choice.bookings_are_right(old state, state, old tx.now)

  // A table that's open for booking is only left free if nobody can be paired at it.
  claim if (old state).tables.row(table_id) is some(was)
      and old tx.now < was.time.starts - 1h * (old state).terms.notice_hours
      and state.tables.row(table_id)?.session is none {
    choice.nobody_can_be_paired(old state, was.time, old tx.now)
  }

  table = state.table(table_id)
  is_open = table.session is none and tx.now < state.terms.booking_closes(table.time)
  proposal = if is_open { propose(state, table.time, tx.now) } else { :no_pair }
  if proposal is :seated(seating) {
    book(edit state, tx.new_id(), table_id, seating)
    review_tables(edit state, tx.now, depends_on_balance)
  } else {
    last_try = state.terms.last_call(table.time)
    _ = state.tables.update(table_id, row => {
      row.next_try = if tx.now < last_try { some(last_try) } else { none }
      row.lacked_players = proposal is :too_few_players
    })
  }
}

data Seating { first: Text, second: Text, version: VersionId }
type Proposal = seated(Seating) | no_pair | too_few_players

fn propose(state: State, time: Span, now: Moment) -> Proposal {
  claim if result is :seated(Seating { first, second, version }) {
    choice.is_best_pair(state, first, second, version, time, now)
  } else {
    choice.nobody_can_be_paired(state, time, now)
  }

  (queue, versions) = (candidates.queue_for(state, time, now), state.open_versions())
  pair = pairing.choose(queue, versions) else {
    prove every lead: Text { not choice.can_be_paired(state, lead, time, now) } by {
      candidates.pairable_is_found(queue, versions, state, lead, time, now)
    }

    return if queue.size < 2 { :too_few_players } else { :no_pair }
  }

  proof candidates.best_is_true(queue, versions, pair, state, time, now)
  (lead, partner) = (queue[pair.lead], queue[pair.partner])
  sessions_of_version = state.sessions.count_by(it => it.played_or_booked, pair.version)
  if pairing.lead_starts(lead.diary, partner.diary, sessions_of_version) {
    :seated(Seating { first: lead.id, second: partner.id, version: pair.version })
  } else {
    :seated(Seating { first: partner.id, second: lead.id, version: pair.version })
  }
}

fn book(edit state: State, id: Str, table_id: Str, seating: Seating) {
  proved require state.tables.row(table_id) is some(free)
    and choice.can_meet(state, seating.first, seating.second, seating.version, free.time)

  var table = state.table(table_id)
  var first = state.volunteer(seating.first), second = state.volunteer(seating.second)
  session = Session {
    table: table_id,
    assistant: table.assistant,
    place: table.place,
    time: table.time,
    version: seating.version,
    first: seating.first,
    second: seating.second,
    is_for_newcomers: first.diary.is_newcomer(),
  }

  first.diary.book(session.game(id, :first))
  second.diary.book(session.game(id, :second))
  table.session = id
  table.next_try = none
  state.volunteers.put(seating.first, first)
  state.volunteers.put(seating.second, second)
  state.tables.put(table_id, table)
  state.sessions.insert(id, session)
}
