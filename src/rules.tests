// These tests break each rule on purpose. The routes never do, so nothing else would notice if one
// were weakened.
import server/saved_state
import ./ratings { Rating }
import ./samples { diary_of, game_of, morning }
import ./session { Canceler, Status }
import ./spans { Span }
import ./state { Table, Version }

fn broken_rule(
  before: State,
  make_edit: fn(edit State),
  now: Moment = Moment.epoch(),
  user_id: Str = "",
  role: Int = 0,
) -> Text {
  var after = copy before, tx = saved_state.fake_tx(user_id, now, role)
  make_edit(edit after)
  saved_state.run_rules(before, after, edit tx)
  if tx.broken_rule is some(rule) { "{rule.text()}" } else { "" }
}

fn player_of(games: [Game]) -> Volunteer {
  times: List<Span> = [morning(3)]
  Volunteer { diary: diary_of(games), times, waiting_since: Moment.epoch() }
}

// Ann and Bo have played version 1, and may be booked for version 2.
fn ready() -> State {
  var study = State {}
  study.versions.insert(2, Version { name: "Siege", rules: "Surround the king." })
  study.tables.insert("t", Table { assistant: "asa", place: "Library", time: morning(3) })
  for id in ["ann", "bo"] { study.volunteers.insert(id, player_of([game_of(1)])) }
  study
}

fn fair_session() -> Session {
  Session {
    table: "t",
    assistant: "asa",
    place: "Library",
    time: morning(3),
    version: 2,
    first: "ann",
    second: "bo",
    is_for_newcomers: false,
  }
}

fn book_fairly(edit study: State) {
  fair = fair_session()
  study.sessions.insert("s", fair)
  _ = study.tables.update("t", table => { table.session = "s" })
  for side in Side.all {
    _ = study.volunteers.update(
      fair.player(side),
      player => player.diary.book(fair.game("s", side)),
    )
  }
}

fn booked() -> State {
  var study = ready()
  book_fairly(edit study)
  study
}

// If it's canceled, that's because Ann drops out.
fn close_as(edit study: State, status: Status, counts: Bool) {
  var closed = Session { ..fair_session(), status }
  if status is :missed { closed.absent = some([]) }
  if status is :canceled {
    closed.canceled_by = :first
    _ = study.volunteers.update("ann", ann => { ann.drop_outs += 1 })
  }

  study.sessions.put("s", closed)
  for id in ["ann", "bo"] {
    _ = study.volunteers.update(id, player => if counts {
      player.diary.finish()
    } else {
      player.diary.release()
    })
  }
}

fn rule_against(new: Session, before: State) -> Text {
  broken_rule(before, study => study.sessions.put("s", new))
}

fn rule_against_seating(player: Volunteer) -> Text {
  var before = ready()
  before.volunteers.put(each("ann", "bo"), player)
  rule_against(fair_session(), before)
}

test "fair changes pass" {
  expect broken_rule(ready(), book_fairly) == ""
  expect broken_rule(booked(), study => close_as(edit study, :played(:draw), true)) == ""
  expect broken_rule(booked(), study => close_as(edit study, :missed, false)) == ""
}

test "an unfair session is refused" {
  fair = fair_session()
  expect rule_against(Session { ..fair, is_for_newcomers: true }, ready())
    == "newcomers are kept apart"
  expect rule_against(Session { ..fair, version: 3 }, ready()) == "version is open"
  expect rule_against(Session { ..fair, time: morning(2) }, ready()) == "gap is left"
  expect rule_against(Session { ..fair, time: morning(4) }, ready()) == "players are free"

  var retired = ready()
  _ = retired.versions.update(2, version => { version.is_retired = true })
  expect broken_rule(retired, book_fairly) == "version is open"

  var taken = ready()
  _ = taken.tables.update("t", table => { table.session = "other" })
  expect broken_rule(taken, book_fairly) == "table is free"
}

test "an unfit player is refused on either side" {
  var busy = player_of([game_of(1)])
  busy.diary.book(game_of(3))
  (player, rule) = each(
    (player_of([]), "newcomers are kept apart"),
    (player_of([game_of(1), game_of(3), game_of(4)]), "experience is similar"),
    (player_of([game_of(2)]), "nobody repeats"),
    (Volunteer { ..player_of([game_of(1)]), has_left: true }, "players are free"),
    (busy, "players are free"),
  )
  expect rule_against_seating(player) == rule
}

test "a session counts just if it was played" {
  expect broken_rule(booked(), study => close_as(edit study, :played(:draw), false))
    == "sessions reach diaries"
  status: Status = each(:missed, :canceled)
  expect broken_rule(booked(), study => close_as(edit study, status, true))
    == "only play is experience"
}

fn rule_against_offer(times: [Span], now: Moment) -> Text {
  id = each("ann", "bo")
  broken_rule(booked(), study => {
    _ = study.volunteers.update(id, row => { row.times = times })
  }, now)
}

test "a player's times cover their booking until it begins" {
  Span { starts, ends } = morning(3)
  times: List<Span> =
    each([], [Span { starts: starts + 1us, ends }], [Span { starts, ends: ends - 1us }])
  expect rule_against_offer(times, starts - 1ms) == "booked times stay offered"
  expect rule_against_offer(times, starts) == ""
  expect rule_against_offer(times + [morning(3)], starts - 1ms) == ""
}

test "times that were replaced once a booking began block no other edit if the clock is set back" {
  var study = booked()
  _ = study.volunteers.update("ann", ann => { ann.times = [morning(4)] })
  for (times, rule) in [(morning(4), ""), (morning(5), "booked times stay offered")] {
    against_edit = broken_rule(study, after => {
      _ = after.volunteers.update("ann", ann => {
        ann.times = [times]
        ann.times_saved_at = morning(3).ends
      })
    })

    expect against_edit == rule
  }
}

test "a missed session leaves the times that were saved from its start on" {
  (id, starts) = (each("ann", "bo"), morning(3).starts)
  (saved_at, rule): (Moment?, Str) =
    each((none, ""), (some(starts - 1us), ""), (some(starts), "newer times are kept"))
  var before = booked()
  _ = before.volunteers.update(id, row => { row.times_saved_at = saved_at })
  against_clearing = broken_rule(before, study => {
    close_as(edit study, :missed, false)
    _ = study.volunteers.update(id, row => { row.times = [] })
  })

  expect against_clearing == rule
}

test "a wait starts with the first offer, and only a game restarts it" {
  (now, rule) = (morning(3).ends, "places in queue are kept")
  expect broken_rule(ready(), study => study.volunteers.insert("cy", player_of([])), now) == rule
  no_offer = Volunteer { waiting_since: now }
  expect broken_rule(ready(), study => study.volunteers.insert("cy", no_offer), now) == rule
  expect broken_rule(booked(), study => close_as(edit study, :played(:draw), true), now) == rule

  status: Status = each(:played(:draw), :missed, :canceled)
  against_restart = broken_rule(booked(), study => {
    close_as(edit study, status, status is :played(_))
    for id in ["ann", "bo"] {
      _ = study.volunteers.update(id, row => { row.waiting_since = now })
    }
  }, now)

  expect against_restart == if status is :played(_) { "" } else { rule }
}

type TableEdit = freed | reassigned | moved | removed

fn edit_table(edit study: State, how: TableEdit) {
  match how {
    :freed => _ = study.tables.update("t", table => { table.session = none })
    :reassigned => _ = study.tables.update("t", table => { table.session = "other" })
    :moved => _ = study.tables.update("t", table => { table.time = morning(4) })
    :removed => study.tables.remove("t")
  }
}

test "a table is only given up when its session is canceled" {
  how = each(TableEdit.all)
  expect broken_rule(booked(), study => edit_table(edit study, how)) == "tables stay taken"

  status: Status = each(:played(:draw), :missed, :canceled)
  rule = broken_rule(booked(), study => {
    close_as(edit study, status, status is :played(_))
    edit_table(edit study, how)
  })

  expect rule == if status is :canceled { "" } else { "tables stay taken" }
}

test "no table is given more than 12 hours, and a longer one that's stored can still be booked" {
  starts = morning(3).starts
  (length, rule) = each((12h, ""), (12h + 1us, "tables are short"))
  table = Table { assistant: "asa", place: "Library", time: Span { starts, ends: starts + length } }
  id = each("t", "new")
  expect broken_rule(ready(), study => study.tables.put(id, table)) == rule

  var stored = ready()
  stored.tables.put(id, table)
  expect broken_rule(stored, study => study.tables.put(id, Table { ..table, session: "s" })) == ""
}

test "what's settled stays so" {
  expect broken_rule(booked(), study => { study.terms.gap_hours = 1 }) == "gap is fixed"
  expect broken_rule(booked(), study => study.versions.remove(2)) == "versions are fixed"
  expect broken_rule(booked(), study => study.sessions.remove("s")) == "sessions close once"
  expect broken_rule(ready(), study => study.volunteers.put("ann", player_of([])))
    == "only play is experience"
  expect rule_against(Session { ..fair_session(), version: 3 }, booked()) == "sessions close once"

  var missed = booked()
  close_as(edit missed, :missed, false)
  expect rule_against(fair_session(), missed) == "sessions close once"
}

fn closed_as(status: Status) -> State {
  var study = booked()
  close_as(edit study, status, status is :played(_))
  study
}

fn rule_against_correction(before: State, new: Session, role: Int = historian_role) -> Text {
  broken_rule(before, study => study.sessions.put("s", new), role: role)
}

test "only a historian changes a report" {
  played = Session { ..fair_session(), status: :played(:draw) }
  new = each(Session { ..played, status: :played(:first_won) }, Session { ..played, notes: "Hm" })
  expect rule_against_correction(closed_as(played.status), new) == ""
  expect rule_against_correction(closed_as(played.status), new, each(0..historian_role))
    == "only historians correct"
}

test "not even a historian undoes a game, changes its version or revives a canceled one" {
  (fair, rule) = (fair_session(), "sessions close once")
  played = Session { ..fair, status: :played(:draw) }
  undone = Session { ..fair, status: each(:booked, :missed, :canceled) }
  expect rule_against_correction(closed_as(played.status), undone) == rule
  expect rule_against_correction(closed_as(played.status), Session { ..played, version: 3 }) == rule
  expect rule_against_correction(closed_as(:canceled), played) == rule
}

fn count_late(edit study: State) {
  played = Session { ..study.session("s"), status: :played(:draw), absent: none }
  study.sessions.put("s", played)
  for side in Side.all {
    var player = study.volunteer(played.player(side))
    player.diary.add_late(played.game("s", side))
    study.volunteers.put(played.player(side), player)
  }
}

test "a missed session is counted only by a historian, and only along with its players' games" {
  missed = closed_as(:missed)
  expect broken_rule(missed, count_late, role: historian_role) == ""
  expect broken_rule(missed, count_late, role: each(0..historian_role)) == "only historians correct"
  expect rule_against_correction(missed, Session { ..fair_session(), status: :played(:draw) })
    == "sessions reach diaries"

  against_game_alone = broken_rule(missed, study => {
    count_late(edit study)
    study.sessions.put("s", missed.session("s"))
  }, role: historian_role)

  expect against_game_alone == "only play is experience"
}

test "a missed session isn't counted if that would make it or a later one unfair" {
  var missed = closed_as(:missed)
  (id, rule, starts) = (each("ann", "bo"), "corrections are fair", morning(3).ends + 48h)
  (cy_games, shortfall, is_for_newcomers, expected): (List<Int>, Duration, Bool, Str) = each(
    ([1], 0us, false, ""),
    ([1, 2, 4], 0us, false, ""),
    ([1], 1us, false, rule),
    ([1], 0us, true, rule),
    ([], 0us, false, rule),
    ([1, 2, 4, 5], 0us, false, rule),
  )

  time = Span { starts: starts - shortfall, ends: starts + 2h }
  later = Session { ..fair_session(), time, version: 3, first: id, second: "cy", is_for_newcomers }
  missed.sessions.insert("later", later)
  missed.volunteers.insert("cy", player_of(cy_games.map(version => game_of(version))))
  _ = missed.volunteers.update(id, player => {
    player.times = [time]
    player.diary.book(later.game("later", :first))
  })

  if each(false, true) {
    _ = missed.volunteers.update(id, player => player.diary.finish())
  }

  expect broken_rule(missed, count_late, role: historian_role) == expected

  missed.sessions.put("s", Session { ..missed.session("s"), is_for_newcomers: true })
  expect broken_rule(missed, count_late, role: historian_role) == rule
}

fn rule_against_causes(status: Status, make_edit: fn(edit Session)) -> Text {
  broken_rule(booked(), study => {
    close_as(edit study, status, status is :played(_))
    _ = study.sessions.update("s", make_edit)
  })
}

test "a canceled session says by whom, and a missed one who was absent" {
  rule = "causes are given"
  expect rule_against_causes(:canceled, closed => { closed.canceled_by = none }) == rule
  expect rule_against_causes(:missed, closed => { closed.absent = none }) == rule
}

test "when one player drops out, nobody and nothing else is blamed" {
  canceler = each(Canceler.all)
  expect rule_against_causes(:canceled, closed => { closed.canceled_by = canceler })
    == if canceler is :first { "" } else { "causes are true" }
}

fn rule_against_rating(
  before: State,
  now: Moment,
  rating: Rating = Rating { score: 5 },
  player_id: Str = "ann",
  user_id: Str = "ann",
) -> Text {
  broken_rule(before, study => study.ratings.put((player_id, "s"), rating), now, user_id)
}

// Ann has given the session a 2, with a comment.
fn rated() -> State {
  var study = booked()
  study.ratings.insert(("ann", "s"), Rating { score: 2, comment: "Slow" })
  study
}

test "a rating is given by its own player, for a session that has begun and stands" {
  (starts, rule) = (morning(3).starts, "ratings are in time")
  var study = each(booked(), rated())
  expect rule_against_rating(study, starts) == ""
  expect rule_against_rating(study, starts - 1us) == rule
  expect rule_against_rating(study, starts, user_id: each("bo", "")) == rule

  study.volunteers.insert("cy", player_of([]))
  expect rule_against_rating(study, starts, player_id: "cy", user_id: "cy") == rule

  close_as(edit study, each(:missed, :canceled), false)
  expect rule_against_rating(study, starts) == rule
}

test "once a later game has begun, a rating can only lose its comment, as its player leaves" {
  (starts, rule) = (morning(6).starts, "ratings are in time")
  var study = rated()
  close_as(edit study, :played(:draw), true)
  (first, second) = each(("ann", "cy"), ("cy", "ann"))
  later = Session { ..fair_session(), time: morning(6), version: 3, first, second }
  study.sessions.put("later", Session { ..later, status: :canceled })
  expect rule_against_rating(study, starts) == ""

  study.sessions.put("later", later)
  expect rule_against_rating(study, starts - 1us) == ""
  expect rule_against_rating(study, starts) == rule

  study.sessions.put("later", Session { ..later, status: each(:played(:draw), :missed) })
  expect rule_against_rating(study, starts - 1us) == rule
  expect rule_against_rating(study, starts, Rating { score: 2 }) == rule

  _ = study.volunteers.update("ann", ann => { ann.has_left = true })
  expect rule_against_rating(study, starts, Rating { score: 2 }, user_id: "hilda") == ""
  changed = each(Rating { score: 3 }, Rating { score: 2, comment: "Quick" })
  expect rule_against_rating(study, starts, changed) == rule
}

test "a rating is deleted just when its session is missed" {
  rule = "missed sessions lose ratings"
  expect broken_rule(rated(), study => study.ratings.remove(("ann", "s"))) == rule
  expect broken_rule(rated(), study => close_as(edit study, :missed, false)) == rule
  against_both = broken_rule(rated(), study => {
    close_as(edit study, :missed, false)
    study.ratings.remove(("ann", "s"))
  })

  expect against_both == ""
}

test "a historian's number is the next one, and never changes" {
  var study = State {}
  study.historians.insert("hilda", 1)
  rule = "historians stay in order"
  expect broken_rule(study, after => after.historians.put("hugo", 2)) == ""
  expect broken_rule(study, after => after.historians.put("hugo", each(0, 1, 3))) == rule
  expect broken_rule(study, after => after.historians.put("hilda", 2)) == rule
  expect broken_rule(study, after => after.historians.remove("hilda")) == rule
}
