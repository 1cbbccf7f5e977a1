// Fills free tables. A change that may make a booking possible only marks tables for review, and a
// background job then tries each in a change of its own, so no request waits for the whole study.
// The tables that are due form a line, in order of their `next_try`.
part proofs/booking

import server/saved_state { Tx }
import ./candidates
import ./choice
import ./diary { VersionId }
import ./invariants
import ./pairing
import ./rules
import ./session { Session }
import ./spans { Span }
import ./state { State, Table }

// Has the job try each free table that `is_affected`.
pub fn review_tables(edit state: State, now: Moment, is_affected: fn(Table) -> Bool) {
  claim every id: Text {
    state.tables.has(id) == (old state).tables.has(id)
      and state.tables.row(id)?.session == (old state).tables.row(id)?.session
      and state.tables.row(id)?.time == (old state).tables.row(id)?.time
  }

  // However often it's marked, a table that's due isn't sent back in the line.
  claim every id: Text {
    if (old state).tables.row(id) is some(was) and was.is_due(now) {
      state.tables.row(id) == some(was)
    }
  }

  affected = state.tables.all_by(it => it.starts).after(now).filter_map(row => {
    table = row.value()
    is_idle = table.session is none and not table.is_due(now)
    if is_idle and is_affected(table) { some(row.key()) } else { none }
  })

  prove every id in affected {
    state.tables.row(id) is some(table) and not table.is_due(now)
  }

  // They join the line together, earliest table first.
  for place, id in affected {
    invariant every other: Text {
      if (old state).tables.row(other) is some(was) and was.is_due(now) {
        state.tables.row(other) == some(was)
      }
    }

    _ = state.tables.update(id, row => { row.next_try = place_in_line(now, affected.size - place) })
  }
}

pub fn review_all_tables(edit state: State, now: Moment) {
  review_tables(edit state, now, _ => true)
}

// A `next_try` that's due at once, this many places ahead of a table that's offered now.
fn place_in_line(now: Moment, places_ahead: Int) -> Moment { now - 1us * places_ahead }

// The job only saves a step that changes its table's `next_try`, so this always differs from that.
fn back_of_line(table: Table, now: Moment) -> Moment {
  if table.next_try == some(now) { place_in_line(now, 1) } else { now }
}

// Each booking that's made or given up changes which orders the study lacks. That can make a pair
// of two people who had nothing to do with it, at any table where they're waiting.
pub fn depends_on_balance(table: Table) -> Bool { not table.lacked_players }

// The job's step, for a table whose `next_try` has come. It only gives way to an earlier table that
// can be filled, and fills that one in this change, before anyone can save other times.
pub fn try_table(edit state: State, edit tx: Tx, table_id: Str) {
  // Whoever it books is who src/choice.stet says should be.
  claim choice.bookings_are_right(old state, state, old tx.now)

  // The job gets on. A table that can be filled is filled, unless this step fills an earlier one
  // in its place. It's then still due.
  claim if choice.can_be_filled(old state, table_id, old tx.now) {
    choice.is_filled(old state, state, table_id)
      or (choice.is_due(state, table_id, old tx.now) and any id: Text {
        choice.is_earlier(old state, id, table_id) and choice.is_filled(old state, state, id)
      })
  }

  // Any other table leaves the line, so it holds up those behind it for just one step.
  claim if not choice.can_be_filled(old state, table_id, old tx.now) {
    state.tables.row(table_id) is some(table) and not table.is_due(old tx.now)
  }

  // This one only helps the prover.
  claim keeps_store_rules(old state, state, old tx.now)

  table = state.table(table_id)
  proposal = proposal_for(state, table, tx.now)
  if proposal is :seated(seating)
      and is_free_earlier(state, seating, table.time, tx.now)
      and earliest_to_fill(state, table.time, tx.now) is some(earlier_id) {
    settle(edit state, edit tx, earlier_id, proposal_for(state, state.table(earlier_id), tx.now))

    // Any other earlier tables are then filled in their own turns, which needs no search.
    _ = state.tables.update(table_id, row => { row.next_try = back_of_line(table, tx.now) })
  } else {
    settle(edit state, edit tx, table_id, proposal)
  }
}

// The table that `earliest_to_fill` wants is usually one of the first few, and to look at them all
// is slow if many people are free. Each search reads everyone again, so the next is much wider.
const first_search_size = 16
const search_growth = 16

// The earliest table before this time that's due to be tried, and can be filled.
fn earliest_to_fill(state: State, time: Span, now: Moment) -> Text? {
  claim if result is some(id) {
    choice.can_be_filled(state, id, now)
      and state.tables.row(id) is some(table)
      and table.time.starts < time.starts
  }

  claim every id: Text {
    if choice.is_about_to_be_filled(state, id, now)
        and state.tables.row(id) is some(table)
        and table.time.starts < time.starts {
      result is some(found) and not choice.is_earlier(state, id, found)
    }
  }

  earlier = state.tables.all_by(it => it.starts).after(now).before(time.starts).keys()
  prove every j in 0..earlier.size {
    every i in 0..j { not choice.is_earlier(state, earlier[j], earlier[i]) }
  }

  var due = List<Text>(), times = List<Span>()
  for done, id in earlier {
    invariant due.size == times.size and spans.are_in_order(times)
    invariant every i in 0..due.size {
      state.tables.row(due[i]) is some(table)
        and table.time == times[i]
        and table.time.starts < time.starts
        and takes_bookings(state, table, now)
    }

    invariant every one in due {
      every j in done..earlier.size { not choice.is_earlier(state, earlier[j], one) }
    }

    invariant every i in 0..done {
      if choice.is_about_to_be_filled(state, earlier[i], now) { due.has(earlier[i]) }
    }

    table = state.table(id)
    if table.is_due(now) and takes_bookings(state, table, now) {
      due.push(id)
      times.push(table.time)
    }
  }

  prove every id: Text {
    if choice.is_about_to_be_filled(state, id, now)
        and state.tables.row(id) is some(table)
        and table.time.starts < time.starts {
      earlier.has(id) and due.has(id)
    }
  }

  var count = min(first_search_size, times.size)
  loop {
    invariant 0 <= count <= times.size

    if candidates.first_with_a_pair(state, times[..count], now) is some(place) { return due[place] }
    if count == times.size { return none }
    count = min(search_growth * count, times.size)
  }
}

fn takes_bookings(state: State, table: Table, now: Moment) -> Bool {
  table.session is none and now < state.terms.booking_closes(table.time)
}

data Seating { first: Text, second: Text, version: VersionId }

// Who should be booked at a table, or why nobody can be.
type Proposal =
  | seated(Seating)
  | closed           // It's taken, or its notice has begun.
  | too_few_players  // Fewer than two people could play at it.
  | no_pair          // Some could, but no two of them can be paired yet.

fn proposal_for(state: State, table: Table, now: Moment) -> Proposal {
  if takes_bookings(state, table, now) { choose_seating(state, table.time, now) } else { :closed }
}

// Books the table, or else says when to try it again.
inline fn settle(edit state: State, edit tx: Tx, table_id: Str, proposal: Proposal) {
  if proposal is :seated(seating) {
    book(edit state, tx.new_id(), table_id, seating)
    review_tables(edit state, tx.now, depends_on_balance)
  } else {
    last_try = state.terms.last_call(state.table(table_id).time)
    _ = state.tables.update(table_id, row => {
      row.next_try = if tx.now < last_try { some(last_try) } else { none }
      row.lacked_players = proposal is :too_few_players
    })
  }
}

// Chooses the players, the version and the sides, from those who are free at this time.
fn choose_seating(state: State, time: Span, now: Moment) -> Proposal {
  claim if result is :seated(Seating { first, second, version }) {
    choice.is_best_pair(state, first, second, version, time, now)
  } else {
    choice.nobody_can_be_paired(state, time, now)
  }

  (queue, versions) = (candidates.queue_for(state, time, now), state.open_versions())
  pair = pairing.choose(queue, versions) else {
    prove every lead: Text { not choice.can_be_paired(state, lead, time, now) } by {
      candidates.pairable_is_found(queue, versions, state, lead, time, now)
    }

    return if queue.size < 2 { :too_few_players } else { :no_pair }
  }

  proof candidates.best_is_true(queue, versions, pair, state, time, now)
  (lead, partner) = (queue[pair.lead], queue[pair.partner])
  sessions_of_version = state.sessions.count_by(it => it.played_or_booked, pair.version)
  if pairing.lead_starts(lead.diary, partner.diary, sessions_of_version) {
    :seated(Seating { first: lead.id, second: partner.id, version: pair.version })
  } else {
    :seated(Seating { first: partner.id, second: lead.id, version: pair.version })
  }
}

// Whether either player is free for an earlier table that's due to be tried, as when a change has
// arrived since the job passed it. In this time's last hour of booking, that no longer counts.
fn is_free_earlier(state: State, seating: Seating, time: Span, now: Moment) -> Bool {
  proved require state.volunteers.has(seating.first) and state.volunteers.has(seating.second)
  claim if not result {
    not choice.has_earlier_chance(state, seating.first, time, now)
      and not choice.has_earlier_chance(state, seating.second, time, now)
  }

  if now >= state.terms.last_hour(time) { return false }

  (first, second) = (state.volunteer(seating.first), state.volunteer(seating.second))
  gap = state.terms.gap()
  earlier = state.tables.all_by(it => it.starts).after(now).before(time.starts).keys()
  for done, id in earlier {
    invariant every i in 0..done {
      not choice.might_get(state, seating.first, earlier[i], now)
        and not choice.might_get(state, seating.second, earlier[i], now)
    }

    table = state.table(id)
    if table.session is not none or not table.is_due(now) { continue }

    if first.is_free(table.time, gap) or second.is_free(table.time, gap) { return true }
  }

  false
}

fn book(edit state: State, id: Str, table_id: Str, seating: Seating) {
  proved require state.tables.row(table_id) is some(free)
    and choice.can_meet(state, seating.first, seating.second, seating.version, free.time)

  var table = state.table(table_id)
  var first = state.volunteer(seating.first), second = state.volunteer(seating.second)
  session = Session {
    table: table_id,
    assistant: table.assistant,
    place: table.place,
    time: table.time,
    version: seating.version,
    first: seating.first,
    second: seating.second,
    is_for_newcomers: first.diary.is_newcomer(),
  }

  first.diary.book(session.game(id, :first))
  second.diary.book(session.game(id, :second))
  table.session = id
  table.next_try = none
  state.volunteers.put(seating.first, first)
  state.volunteers.put(seating.second, second)
  state.tables.put(table_id, table)
  state.sessions.insert(id, session)
}
