// The stored data, and the rules that every change to it has to pass.
import server/saved_state { Tx }
import server/store
import ./choice
import ./diary { VersionId }
import ./invariants
import ./orders
import ./ratings { Rating }
import ./rules
import ./session { Session, SessionIndexes }
import ./spans { Span }
import ./volunteer { Volunteer, VolunteerIndexes }

// One reconstruction of the game.
pub data Version { name: Text, rules: Text, is_retired: Bool = false }

// An assistant's offer to supervise one session.
pub data Table {
  assistant: Text,
  place: Text,
  time: Span,
  session: Text? = none,

  // When the booking job should next try to fill it. The job takes due tables in this order, so
  // once the time has come it's also a place in line, which src/booking.stet sets by microseconds.
  next_try: Moment? = none,
  lacked_players: Bool = false,  // At its last try, fewer than two people could have played at it.
}

pub fn Table.is_due(self, now: Moment) -> Bool { @next_try is some(due) and due <= now }

// It has begun with nobody booked, so its assistant isn't needed there.
pub fn Table.has_lapsed(self, now: Moment) -> Bool { @session is none and @time.starts <= now }

pub data TableIndexes {
  starts: store.Index<Moment>,
  assistant: store.Index<(Text, Moment)>,
  next_try: store.Due,
}

pub TableIndexes is store.Indexes<Text, Table> {
  fn add_keys(edit self, _id: Text, table: Table) {
    @starts.add(table.time.starts)
    @assistant.add((table.assistant, table.time.starts))
    @next_try.add(table.next_try)
  }
}

const hours_in_year = 8_760

pub type GapHours = Int where 1 <= it <= hours_in_year
pub type Hours = Int where 0 <= it <= hours_in_year

// The gap is between a player's games, and the notice between a booking and its session. Patience
// is how long a player must have waited for a compromise to be booked. That wait is counted to the
// table's start, and not to the time of booking.
pub data Terms { gap_hours: GapHours = 48, notice_hours: Hours = 24, patience_hours: Hours = 120 }

pub fn Terms.gap(self) -> Duration { 1h * @gap_hours }

pub fn Terms.patience(self) -> Duration { 1h * @patience_hours }

pub fn Terms.booking_closes(self, time: Span) -> Moment { time.starts - 1h * @notice_hours }

// A compromise is only booked from this time.
pub fn Terms.last_call(self, time: Span) -> Moment { @booking_closes(time) - 24h }

// From this time a table waits for no earlier one, so that a busy job can't keep it empty.
pub fn Terms.last_hour(self, time: Span) -> Moment { @booking_closes(time) - 1h }

// A volunteer's or a historian's key is their member id, and a rating's is that and its session's
// id.
pub type State {
  pub terms: Terms = Terms {},
  pub versions: store.Table<VersionId, Version> = store.Table(),
  pub volunteers: store.Table<Text, Volunteer, store.InMemory, VolunteerIndexes> = store.Table(),
  pub tables: store.Table<Text, Table, store.InMemory, TableIndexes> = store.Table(),
  pub sessions: store.Table<Text, Session, store.InMemory, SessionIndexes> = store.Table(),
  pub ratings: store.Table<(Text, Text), Rating> = store.Table(),
  pub historians: store.Table<Text, Int> = store.Table(),  // numbered from 1, as they were added
}

pub State is store.Tables

pub const database = saved_state.Database<State>.new()

// These three are for ids that come from other rows, and not from a request.
pub fn State.volunteer(self, id: Str) -> Volunteer {
  @volunteers.get(id) else panic("a volunteer's row is never removed")
}

pub fn State.table(self, id: Str) -> Table {
  @tables.get(id) else panic("a table is kept while it's in use")
}

pub fn State.session(self, id: Str) -> Session {
  @sessions.get(id) else panic("a session is never removed")
}

pub spec fn State.is_open(self, version: VersionId) -> Bool {
  @versions.row(version) is some(row) and not row.is_retired
}

// The versions that may be booked.
pub fn State.open_versions(self) -> List<VersionId> {
  claim every version: VersionId { result.has(version) == @is_open(version) }
  claim result == orders.open_versions(self)

  @versions.all().keys().filter(id => @versions.read(id, version => version.is_retired) == false)
}

pub State is saved_state.Stored {
  keeps_members = true

  // Every rule of src/rules.stet is checked at each change, and is proved for every route and job.
  // AGENTS.md says how to add one.
  fn rules(before: State, after: State, edit tx: Tx) {
    // A new table won't compile until it's listed here.
    State {
      terms: _,
      versions: _,
      volunteers: _,
      tables: _,
      sessions: _,
      ratings: _,
      historians: _,
    } = after

    // 1. These rules are proved from any stored rows at all, which is what `keeps_rule` asks for.
    newcomers_are_kept_apart =
      tx.keeps_rule("newcomers are kept apart", rules.newcomers_are_kept_apart(before, after))
    proved require newcomers_are_kept_apart

    experience_is_similar =
      tx.keeps_rule("experience is similar", rules.experience_is_similar(before, after))
    proved require experience_is_similar

    nobody_repeats = tx.keeps_rule("nobody repeats", rules.nobody_repeats(before, after))
    proved require nobody_repeats

    version_is_open = tx.keeps_rule("version is open", rules.version_is_open(before, after))
    proved require version_is_open

    gap_is_left = tx.keeps_rule("gap is left", rules.gap_is_left(before, after))
    proved require gap_is_left

    gap_is_fixed = tx.keeps_rule("gap is fixed", rules.gap_is_fixed(before, after))
    proved require gap_is_fixed

    players_are_free = tx.keeps_rule("players are free", rules.players_are_free(before, after))
    proved require players_are_free

    newer_times_are_kept =
      tx.keeps_rule("newer times are kept", rules.newer_times_are_kept(before, after))
    proved require newer_times_are_kept

    table_is_free = tx.keeps_rule("table is free", rules.table_is_free(before, after))
    proved require table_is_free

    tables_are_short = tx.keeps_rule("tables are short", rules.tables_are_short(before, after))
    proved require tables_are_short

    sessions_close_once =
      tx.keeps_rule("sessions close once", rules.sessions_close_once(before, after))
    proved require sessions_close_once

    only_historians_correct = tx.keeps_rule(
      "only historians correct",
      rules.only_historians_correct(before, after, tx.role),
    )
    proved require only_historians_correct

    places_in_queue_are_kept = tx.keeps_rule(
      "places in queue are kept",
      rules.places_in_queue_are_kept(before, after, tx.now),
    )
    proved require places_in_queue_are_kept

    versions_are_fixed =
      tx.keeps_rule("versions are fixed", rules.versions_are_fixed(before, after))
    proved require versions_are_fixed

    missed_sessions_lose_ratings = tx.keeps_rule(
      "missed sessions lose ratings",
      rules.missed_sessions_lose_ratings(before, after),
    )
    proved require missed_sessions_lose_ratings

    historians_stay_in_order =
      tx.keeps_rule("historians stay in order", rules.historians_stay_in_order(before, after))
    proved require historians_stay_in_order

    causes_are_given = tx.keeps_rule("causes are given", rules.causes_are_given(before, after))
    proved require causes_are_given

    // 2. These are proved and never run, since they'd read every row.
    // Only a test that breaks a rule on purpose skips its proof.
    proved require tx.skips_proof or choice.bookings_are_right(before, after, tx.now)

    spec was_sound = not tx.skips_proof and invariants.all_hold(before)
    proved require if was_sound { invariants.seats_are_held(after) }
    proved require if was_sound { invariants.tables_are_held(after) }
    proved require if was_sound { invariants.tables_have_own_sessions(after) }
    proved require if was_sound { invariants.bookings_are_real(after) }
    proved require if was_sound { invariants.games_are_real(after) }
    proved require if was_sound { invariants.games_are_kept(after) }

    // 3. These rules can only be proved from rows that keep the invariants. `keeps_rule` can't
    // suppose that, so each is checked by `guard_rule`, and proved on a line of its own.
    booked_times_stay_offered = rules.booked_times_stay_offered(before, after, tx.now)
    tx.guard_rule("booked times stay offered", booked_times_stay_offered)
    proved require if was_sound { booked_times_stay_offered }

    tables_stay_taken = rules.tables_stay_taken(before, after)
    tx.guard_rule("tables stay taken", tables_stay_taken)
    proved require if was_sound { tables_stay_taken }

    corrections_are_fair = rules.corrections_are_fair(before, after)
    tx.guard_rule("corrections are fair", corrections_are_fair)
    proved require if was_sound { corrections_are_fair }

    sessions_reach_diaries = rules.sessions_reach_diaries(before, after)
    tx.guard_rule("sessions reach diaries", sessions_reach_diaries)
    proved require if was_sound { sessions_reach_diaries }

    only_play_is_experience = rules.only_play_is_experience(before, after)
    tx.guard_rule("only play is experience", only_play_is_experience)
    proved require if was_sound { only_play_is_experience }

    ratings_are_in_time = rules.ratings_are_in_time(before, after, tx.user_id, tx.now)
    tx.guard_rule("ratings are in time", ratings_are_in_time)
    proved require if was_sound { ratings_are_in_time }

    causes_are_true = rules.causes_are_true(before, after)
    tx.guard_rule("causes are true", causes_are_true)
    proved require if was_sound { causes_are_true }
  }
}
