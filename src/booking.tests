// Whole studies, run without a server.
import error
import random
import ./access { historian_role }
import ./closing
import ./corrections
import ./diary { Diary, Side }
import ./model { Choice, Model }
import ./plays
import ./routes/times { replace_times }
import ./samples { morning }
import ./session { every_stage, Outcome }
import ./state { Terms, Version }
import ./volunteer { Volunteer }

const days = 90

// Everyone is always free, there are two tables a day, and every session is played.
fn run_study(version_count: Int, volunteer_count: Int) -> List<Diary> {
  var study = State {}
  times: List<Span> = [Span { starts: morning(0).starts, ends: morning(days).ends }]
  for id in 1..=version_count {
    study.versions.insert(id, Version { name: "{id}", rules: "" })
  }

  for id in 0..volunteer_count {
    study.volunteers.insert("{id}", Volunteer { times, waiting_since: Moment.epoch() })
  }

  for id in 0..2 * days {
    table = Table { assistant: "{id % 2}", place: "Library", time: morning(id / 2) }
    study.tables.insert(id.zero_pad(3), Table { ..table, next_try: Moment.epoch() })
  }

  for day in 0..days {
    now = morning(day).ends
    begun = study.sessions.all_by(it => it.schedule).under("booked").before(("booked", now))
    for id in begun.keys() { closing.record_played(edit study, now, id, :draw, "") }

    var tx = saved_state.fake_tx("", now + 1s)
    for id in study.tables.all_by(it => it.next_try.index).through(tx.now).keys() {
      try_table(edit study, edit tx, id)
    }
  }

  study.volunteers.all().map(row => row.value().diary)
}

test "24 volunteers fill the six orders of three versions evenly, and share the first move" {
  diaries = run_study(3, 24)
  for order in [[1, 2, 3], [1, 3, 2], [2, 1, 3], [2, 3, 1], [3, 1, 2], [3, 2, 1]] {
    expect diaries.count(own => own.order() == order) == 4
  }

  for own in diaries {
    expect 1 <= own.played.count(game => game.side is :first) <= 2
  }
}

test "eight volunteers fill both orders of two versions, and never meet twice" {
  diaries = run_study(2, 8)
  for order in [[1, 2], [2, 1]] { expect diaries.count(own => own.order() == order) == 4 }
  for own in diaries { expect own.played[0].opponent != own.played[1].opponent }
}

// A study with a clock. Each change goes through the rules, and each booking is compared with the
// model's.
type Run { study: State = State {}, now: Moment = Moment.epoch() }

fn Run.new(version_count: Int) -> Run {
  var run = Run {}
  for id in 1..=version_count {
    run.study.versions.insert(id, Version { name: "{id}", rules: "" })
  }

  run
}

fn Run.change<E>(edit self, make_edit: fn(edit State, edit Tx) fails E, role: Int = 0) {
  @now += 1ms
  before = copy @study
  var tx = saved_state.fake_tx("", @now, role)
  make_edit(edit @study, edit tx)
  saved_state.run_rules(before, @study, edit tx)
  expect tx.broken_rule?.text() is none
}

fn Run.offer_times(edit self, id: Str, offered: [Span]) {
  @change((study, tx) => { _ = replace_times(edit study, tx.now, id, offered) })
}

fn Run.offer_table(edit self, id: Str, time: Span) {
  @change((study, tx) => {
    study.tables.insert(id, Table {
      assistant: "for {id}",
      place: "Library",
      time,
      next_try: tx.now,
    })
  })
}

fn Run.session_at(self, table_id: Str) -> Session? {
  @study.session(try @study.table(table_id).session)
}

fn Run.due(self) -> List<Text> {
  @study.tables.all_by(it => it.next_try.index).through(@now + 1ms).keys()
}

// Takes one step of the booking job, which has to settle this table or else an earlier one.
fn Run.try_one(edit self, id: Str) {
  (before, plain) = (copy @study, Model(@study))
  due = before.tables.all().keys().filter(one => before.table(one).is_due(@now + 1ms))
  @change((study, tx) => try_table(edit study, edit tx, id))
  [settled] =
    due.filter(one => not @study.table(one).is_due(@now + 1us)) else panic("just one is settled")
  time = before.table(settled).time
  expect settled == id or time.starts < before.table(id).time.starts

  booked = @session_at(settled)
    .map(new => Choice { first: new.first, second: new.second, version: new.version })
  expect booked == plain.choice(time, @now)

  // Neither player is kept from an earlier table that they'd have been given.
  new = booked else return
  for table in before.tables.all().values() {
    if table.session is not none or table.time.starts >= time.starts { continue }

    sooner = plain.choice(table.time, @now) else continue
    expect not [sooner.first, sooner.second].any(one => one == new.first or one == new.second)
  }
}

// Takes a few steps of the job, in any order, and leaves the rest to do.
fn Run.try_a_few(edit self, edit rng: random.Rng) {
  for _ in 0..rng.below(4) { @try_one(rng.choice(@due()) else return) }
}

// Runs the booking job until it has nothing left to do.
fn Run.settle(edit self) {
  while @due().first() is some(id) { @try_one(id) }

  plain = Model(@study)
  for table in @study.tables.all().values() {
    if table.session is none { expect plain.choice(table.time, @now) is none }
  }
}

fn Run.sessions_booked(self) -> List<(Text, Session)> {
  @study.sessions.all().to_list().filter(((_, session)) => session.status is :booked)
}

// Most sessions that have begun are played. Now and then, one that hasn't is given up.
fn Run.draw_ending(edit self, edit rng: random.Rng, id: Str, session: Session) {
  (roll, side) = (rng.below(40), Side.all[rng.below(2)])
  @change((study, tx) => match (session.time.starts <= tx.now, roll) {
    (true, 0..=3) => closing.record_missed(edit study, tx.now, id, [], "")
    (true, 4..=5) => closing.record_missed(edit study, tx.now, id, [side], "")
    (true, 6) => closing.leave(edit study, tx.now, session.player(side))
    (true, _) => closing.record_played(edit study, tx.now, id, :draw, "")
    (false, 0..=3) => closing.drop_out(edit study, tx.now, id, side)
    (false, 4) => closing.withdraw_table(edit study, tx.now, session.table)
    (false, 5) => closing.leave(edit study, tx.now, session.player(side))
    (false, _) => {}
  })

  closed = @study.session(id)
  if closed.status is :canceled {
    expect closed.canceled_by?.name == if roll == 4 { "table" } else { side.name }
  }

  if closed.status is :missed { expect closed.absent?.size == Int(roll >= 4) }
}

fn Run.work(edit self, edit rng: random.Rng, is_behind: Bool) {
  if is_behind { @try_a_few(edit rng) } else { @settle() }
}

// 18 volunteers arrive over six days, and each can come on about two thirds of the study's days.
// Two tables a day are offered, up to a week ahead, on the default terms. A job that `is_behind`
// only catches up at the end of each day.
fn run_drawn_study(seed: u64, is_behind: Bool = false) {
  var rng = random.new(seed), run = Run(3)
  for day in 0..28 {
    run.now = morning(day).ends
    for number in 3 * day..min(3 * day + 3, 18) {
      free_days = List.filled_by(36, morning).filter(_ => rng.below(3) > 0)
      run.offer_times("player {number}", free_days)
      run.work(edit rng, is_behind)
    }

    for number in 0..2 {
      run.offer_table("table {day} {number}", morning(day + 2 + rng.below(6)))
      run.work(edit rng, is_behind)
    }

    for (id, session) in run.sessions_booked() {
      run.draw_ending(edit rng, id, session)
      run.work(edit rng, is_behind)
    }

    run.settle()
  }
}

test "each table gets the model's choice, and none is left free that has one" (seed: u64) {
  set_time_limit(120s)
  run_drawn_study(seed)
}

test "nobody is booked later than they could be, however far behind the job is" (seed: u64) {
  set_time_limit(120s)
  run_drawn_study(seed, is_behind: true)
}

test "the drawn study that once left a table empty" { run_drawn_study(14) }

// If the model finds that the correction makes any sessions unfair, they have to be canceled. It
// has to be refused if one of them has begun.
fn Run.correct(edit self, id: Str, outcome: Outcome) {
  var expected = copy @study
  _ = expected.sessions.update(id, session => {
    session.absent = none
    session.status = :played(outcome)
  })

  plain = Model(expected)
  unfair = expected.sessions.all().to_list().filter(((_, session)) => {
    session.status is :booked | :played(_) and not plain.is_fair(session)
  })

  if unfair.any(((_, session)) => session.time.starts <= @now) {
    expect corrections.correct(edit @study, @now, id, outcome, none) fails error.Error {
      status: 409,
      ..,
    }

    return
  }

  for (other_id, session) in unfair {
    expected.sessions.put(other_id, Session {
      ..session,
      status: :canceled,
      canceled_by: :correction,
    })
  }

  @change((study, tx) => corrections.correct(edit study, tx.now, id, outcome, none), historian_role)
  expect @study.sessions.all().to_list() == expected.sessions.all().to_list()
}

// Eight volunteers share five versions and two tables a day. Half of the sessions are reported
// missed, and each day a recent report or two is corrected.
fn run_with_corrections(seed: u64) {
  var rng = random.new(seed), run = Run(5)
  run.study.terms = Terms { gap_hours: 22 + 24 * rng.below(2), notice_hours: 0, patience_hours: 0 }
  for number in 0..8 {
    run.offer_times("player {number}", List.filled_by(30, morning).filter(_ => rng.below(4) > 0))
  }

  for day in 0..24 {
    run.now = morning(day).ends
    for number in 0..2 {
      run.offer_table("table {day} {number}", morning(day + 1 + rng.below(2)))
    }

    for (id, session) in run.sessions_booked() {
      if session.time.starts > run.now or rng.below(4) == 0 { continue }

      is_missed = rng.below(2) == 0
      run.change((study, tx) => if is_missed {
        closing.record_missed(edit study, tx.now, id, [], "")
      } else {
        closing.record_played(edit study, tx.now, id, :draw, "")
      })
    }

    run.settle()
    reported = run.study.sessions
      .all_by(it => it.schedule)
      .under(every_stage)
      .keys()
      .filter(id => run.study.session(id).status is :played(_) | :missed)
    for _ in 0..rng.below(3) {
      run.correct(rng.choice(reported.last_items(6)) else break, Outcome.all[rng.below(4)])
      run.settle()
    }
  }

  played = plays.all(run.study)
  for i, play in played {
    earlier = played[..i].filter(one => one.player == play.player)
    expect play.position == earlier.size + 1 and play.previous_version == earlier.last()?.version
  }
}

test "a correction cancels or is refused for just what the model finds unfair" (seed: u64) {
  set_time_limit(120s)
  run_with_corrections(seed)
}

// Adds a game from before the run began.
fn Run.add_game(edit self, first: Str, second: Str, version: VersionId) {
  id = "{first} and {second}"
  session = Session {
    table: id,
    assistant: "asa",
    place: "Library",
    time: morning(@study.sessions.size() - 99),
    version,
    first,
    second,
    is_for_newcomers: not @study.volunteers.has(first),
    status: :played(:draw),
  }

  @study.sessions.insert(id, session)
  for side in Side.all {
    var player = @study.volunteers.get(session.player(side)) else Volunteer { waiting_since: @now }
    player.diary.book(session.game(id, side))
    player.diary.finish()
    @study.volunteers.put(session.player(side), player)
  }
}

// Ann and Bo can only meet at version 3, on day 3. That's too soon for either to compromise.
fn ann_and_bo_wait() -> Run {
  var run = Run(3)
  for version, (first, second) in [("ann", "cy"), ("bo", "di"), ("ed", "flo")] {
    run.add_game(first, second, version + 1)
  }

  for id in ["ann", "bo"] { run.offer_times(id, [morning(3)]) }
  run
}

fn Run.book_elsewhere(edit self, players: [Str], time: Span) {
  for id in players { @offer_times(id, [time]) }
  @offer_table("elsewhere", time)
  @settle()
}

// Their table is in its last 24 hours of booking, so it has no later try of its own.
fn Run.offer_last_call(edit self) {
  @now = morning(1).ends
  @offer_table("theirs", morning(3))
  @settle()
  expect @session_at("theirs") is none
}

test "a table is tried again when a booking elsewhere evens out the orders" {
  var run = ann_and_bo_wait()

  // Version 3 has followed version 1 once, and version 2 hasn't until Cy and Ed are booked for it.
  run.add_game("gus", "hal", 1)
  run.add_game("ivy", "jo", 2)
  run.add_game("gus", "ivy", 3)
  run.add_game("flo", "jo", 1)
  run.offer_last_call()
  run.book_elsewhere(["cy", "ed"], morning(9))
  expect run.session_at("theirs")?.version == 3
}

test "a table is tried again when a booking elsewhere is given up or missed" {
  var run = ann_and_bo_wait()
  elsewhere = Span { starts: morning(2).starts - 1h, ends: morning(2).starts }
  run.book_elsewhere(["cy", "di"], elsewhere)
  run.offer_last_call()
  [(id, _)] = run.sessions_booked() else panic("Cy and Di are booked")
  ending = each(0..4)
  if ending == 3 { run.now = elsewhere.starts }
  run.change((study, tx) => match ending {
    0 => closing.drop_out(edit study, tx.now, id, :first)
    1 => closing.withdraw_table(edit study, tx.now, "elsewhere")
    2 => closing.leave(edit study, tx.now, "cy")
    else => closing.record_missed(edit study, tx.now, id, [:first], "")
  })

  run.settle()
  expect run.session_at("theirs")?.version == 3
}

test "an absent player keeps their times just if they saved any from the session's start on" {
  var run = Run(1)
  run.book_elsewhere(["cy", "di"], morning(2))
  [(id, session)] = run.sessions_booked() else panic("Cy and Di are booked")
  (side, starts) = (each(Side.all), session.time.starts)
  (saves, is_kept): (List<Moment>, Bool) = each(
    ([], false),
    ([starts - 1us], false),
    ([starts], true),
    ([starts + 1h, starts - 1h], true),  // The clock is set back.
  )

  // This is how an earlier release left the row.
  player = session.player(side)
  _ = run.study.volunteers.update(player, row => { row.times_saved_at = none })
  for now in saves { _ = replace_times(edit run.study, now, player, [morning(2)]) }

  run.now = session.time.ends
  run.change((study, tx) => closing.record_missed(edit study, tx.now, id, [side], ""))
  for one in ["cy", "di"] {
    expect run.study.volunteer(one).times.size == if is_kept or one != player { 1 } else { 0 }
  }
}

test "a reported session keeps its table when the clock is set back" {
  var run = ann_and_bo_wait()
  run.book_elsewhere(["cy", "di"], morning(2))
  [(id, session)] = run.sessions_booked() else panic("Cy and Di are booked")
  closing.record_played(edit run.study, session.time.starts, id, :draw, "")
  expect closing.withdraw_table(edit run.study, run.now, "elsewhere") fails error.Error {
    status: 409,
    ..,
  }

  run.change((study, tx) => closing.leave(edit study, tx.now, session.assistant))
  expect run.session_at("elsewhere")?.status is some(:played(_))
}

test "a pair gets the earliest table, though the job had passed it when the second one offered" {
  var run = Run(1)
  dates = [3, 100, 200]
  for day in dates { run.offer_table("day {day}", morning(day)) }
  run.offer_times("ann", dates.map(morning))
  run.try_one("day 3")
  run.offer_times("bo", dates.map(morning))
  run.settle()
  expect run.sessions_booked().map(((_, session)) => session.table) == ["day 3"]
}

test "a table doesn't wait for an earlier one at which nobody can be paired" {
  var run = Run(1)
  for day in [3, 4] { run.offer_table("day {day}", morning(day)) }
  run.offer_times("ann", [morning(3), morning(4)])
  run.offer_times("bo", [morning(4)])
  run.try_one("day 4")
  expect run.session_at("day 4") is not none
}

test "a table in its last hour of booking doesn't wait for an earlier one" {
  var run = Run(1)
  Span { starts, ends } = morning(3)
  (earlier, later) = (Span { starts, ends: ends - 30m }, Span { starts: starts + 30m, ends })
  (time_left, is_filled) = each((61m, false), (59m, true))
  run.now = later.starts - 24h - time_left
  run.offer_table("earlier", earlier)
  run.offer_table("later", later)
  for id in ["cy", "di"] { run.offer_times(id, [earlier]) }
  run.offer_times("ann", [earlier, later])
  run.offer_times("bo", [later])
  run.try_one("later")
  expect (run.session_at("later") is not none) == is_filled

  run.settle()
  expect run.session_at("later") is not none
}

// Each day is offered with this chance in ten.
fn draw_days(edit rng: random.Rng, dates: [Int], chance: Int) -> List<Span> {
  dates.filter(_ => rng.below(10) < chance).map(morning)
}

// Before each step of the job, Cy saves times, and now and then so does someone else. Cy may be a
// newcomer, and so be the very partner that a table lacks.
fn run_with_offers_arriving(seed: u64) {
  var rng = random.new(seed), run = Run(3)
  (dates, others) = (List.filled_by(10, i => i + 3), ["ann", "bo", "di", "ed", "flo", "gus"])
  if rng.below(3) > 0 { run.add_game("cy", "di", 1) }
  if rng.below(2) > 0 { run.add_game("ed", "flo", 2) }
  for day in dates { run.offer_table("day {day}", morning(day)) }

  var steps_waited = List.filled(dates.size, 0)
  for _ in 0..150 {
    savers: List<Str> = if rng.below(12) == 0 { ["cy", others[rng.below(6)]] } else { ["cy"] }
    for id in savers {
      if run.study.volunteers.get(id)?.diary.booked is not none { continue }

      chances = if id == "cy" { [0, 5, 10] } else { [1, 2, 10] }
      run.offer_times(id, draw_days(edit rng, dates, chances[rng.below(3)]))
    }

    before = copy run.study
    if run.due().first() is some(id) { run.try_one(id) }
    plain = Model(run.study)
    var has_got_on = false  // whether this step filled this table or an earlier one
    for i, day in dates {
      id = "day {day}"
      if run.study.table(id).session != before.table(id).session { has_got_on = true }
      can_be_filled = run.session_at(id) is none and plain.choice(morning(day), run.now) is not none
      steps_waited[i] = if can_be_filled and not has_got_on { steps_waited[i] + 1 } else { 0 }

      // Each other table may have one turn first.
      expect steps_waited[i] <= dates.size
    }
  }

  run.settle()
}

test "a table that can be filled soon is, though offers never stop arriving" (seed: u64) {
  set_time_limit(120s)
  run_with_offers_arriving(seed)
}

test "a pair's earlier table is found behind hundreds that can't be filled" {
  set_time_limit(120s)
  var run = Run(1)
  for day in 3..300 { run.offer_table("day {day}", morning(day)) }
  theirs = each(3, 18, 19, 258, 259, 298)
  run.offer_times("ann", [Span { starts: morning(3).starts, ends: morning(299).ends }])
  run.offer_times("bo", [morning(theirs), morning(299)])
  run.try_one("day 299")
  expect run.sessions_booked().map(((_, session)) => session.table) == ["day {theirs}"]
}
