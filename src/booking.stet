// Fills free tables. A change that may make a booking possible only marks tables for review, and a
// background job then tries each in a change of its own, so no request waits for the whole study.
import server/saved_state { Tx }
import ./balance { Tally }
import ./diary { VersionId }
import ./pairing { Candidate }
import ./session { Session }
import ./spans { Span }
import ./state { State, Table }
import ./volunteer { Volunteer }

// A compromise is only booked this close to the end of a table's booking.
const last_call = 24h

// Has the job try each free table that `is_affected`.
pub fn review_tables(edit state: State, now: Moment, is_affected: fn(Table) -> Bool) {
  affected = state.tables.all_by(it => it.starts).after(now).filter_map(row => {
    table = row.value()
    is_due = table.next_try is some(due) and due <= now
    if table.session is none and not is_due and is_affected(table) { some(row.key()) } else { none }
  })

  // The job goes by these times, so they're staggered to fill the earliest table first.
  for place, id in affected {
    _ = state.tables.update(id, row => { row.next_try = now + 1us * place })
  }
}

// Each booking that's made or given up changes which orders the study lacks. That can make a pair
// of two people who had nothing to do with it, at any table where they're waiting.
pub fn depends_on_balance(table: Table) -> Bool { not table.lacked_players }

// The job's step, for a table whose `next_try` has come.
pub fn try_table(edit state: State, edit tx: Tx, table_id: Str) {
  table = state.table(table_id)
  closes = state.terms.booking_closes(table.time)
  is_last_call = tx.now >= closes - last_call
  is_open = table.session is none and tx.now < closes
  queue = if is_open { queue_for(state, table.time, is_last_call) } else { [] }
  if propose(state, queue) is some(seating) {
    book(edit state, tx.new_id(), table_id, seating)
    review_tables(edit state, tx.now, depends_on_balance)
  } else {
    _ = state.tables.update(table_id, row => {
      row.next_try = if is_last_call { none } else { some(closes - last_call) }
      row.lacked_players = queue.size < 2
    })
  }
}

data Seating { first: Text, second: Text, version: VersionId }

spec fn may_sit(state: State, id: Str, time: Span) -> Bool {
  state.volunteers.row(id) is some(player) and player.is_free(time, state.terms.gap())
}

// Those who could play at this time, with whoever has waited longest first.
fn queue_for(state: State, time: Span, is_last_call: Bool) -> List<Candidate> {
  claim every one in result {
    may_sit(state, one.id, time) and state.volunteers.row(one.id)?.diary == some(one.diary)
  }

  tally = Tally.of(state)
  var queue = List<Candidate>()
  for row in state.volunteers.all_by(it => it.waiting_since) {
    player = row.value()
    if not player.is_free(time, state.terms.gap()) { continue }

    // Those who have played every version pile up, and each would be tried with everyone else.
    supply = tally.supply_after(player.diary.order())
    if supply.is_empty() { continue }

    may_compromise = is_last_call and time.starts - player.waiting_since >= state.terms.patience()
    queue.push(Candidate { id: row.key(), diary: player.diary, supply, may_compromise })
  }

  queue
}

spec fn is_fair_seating(state: State, seating: Seating, time: Span) -> Bool {
  may_sit(state, seating.first, time)
    and may_sit(state, seating.second, time)
    and state.volunteers.row(seating.first) is some(first)
    and state.volunteers.row(seating.second) is some(second)
    and state.is_open(seating.version)
    and pairing.is_fair(first.diary, second.diary, seating.version)
}

fn propose(state: State, queue: [Candidate]) -> Seating? {
  pair = try pairing.choose(queue, state.open_versions())
  (lead, partner) = (queue[pair.lead], queue[pair.partner])
  sessions_of_version = state.sessions.count_by(it => it.played_or_booked, pair.version)
  if pairing.lead_starts(lead.diary, partner.diary, sessions_of_version) {
    Seating { first: lead.id, second: partner.id, version: pair.version }
  } else {
    Seating { first: partner.id, second: lead.id, version: pair.version }
  }
}

fn book(edit state: State, id: Str, table_id: Str, seating: Seating) {
  proved require state.tables.row(table_id) is some(free)
    and is_fair_seating(state, seating, free.time)

  var table = state.table(table_id)
  var first = state.volunteer(seating.first), second = state.volunteer(seating.second)
  session = Session {
    table: table_id,
    assistant: table.assistant,
    place: table.place,
    time: table.time,
    version: seating.version,
    first: seating.first,
    second: seating.second,
    is_for_newcomers: first.diary.is_newcomer(),
  }

  first.diary.book(session.game(id, :first))
  second.diary.book(session.game(id, :second))
  table.session = id
  table.next_try = none
  state.volunteers.put(seating.first, first)
  state.volunteers.put(seating.second, second)
  state.tables.put(table_id, table)
  state.sessions.insert(id, session)
}
