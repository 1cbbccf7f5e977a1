// Whole studies, run without a server.
import ./closing
import ./diary { Diary }
import ./samples { morning }
import ./state { Table, Version }
import ./volunteer { Volunteer }

const days = 90

// Everyone is always free, there are two tables a day, and every session is played.
fn run_study(version_count: Int, volunteer_count: Int) -> List<Diary> {
  var study = State {}
  times: List<Span> = [Span { starts: morning(0).starts, ends: morning(days).ends }]
  for id in 1..=version_count {
    study.versions.insert(id, Version { name: "{id}", rules: "" })
  }

  for id in 0..volunteer_count {
    study.volunteers.insert("{id}", Volunteer { times, waiting_since: Moment.epoch() })
  }

  for id in 0..2 * days {
    table = Table { assistant: "{id % 2}", place: "Library", time: morning(id / 2) }
    study.tables.insert(id.zero_pad(3), Table { ..table, next_try: Moment.epoch() })
  }

  for day in 0..days {
    now = morning(day).ends
    begun = study.sessions.all_by(it => it.schedule).under("booked").before(("booked", now))
    for id in begun.keys() { closing.record_played(edit study, now, id, :draw, "") }

    var tx = saved_state.fake_tx("", now + 1s)
    for id in study.tables.all_by(it => it.next_try.index).through(tx.now).keys() {
      try_table(edit study, edit tx, id)
    }
  }

  study.volunteers.all().map(row => row.value().diary)
}

test "24 volunteers fill the six orders of three versions evenly, and share the first move" {
  diaries = run_study(3, 24)
  for order in [[1, 2, 3], [1, 3, 2], [2, 1, 3], [2, 3, 1], [3, 1, 2], [3, 2, 1]] {
    expect diaries.count(own => own.order() == order) == 4
  }

  for own in diaries {
    expect 1 <= own.played.count(game => game.side is :first) <= 2
  }
}

test "eight volunteers fill both orders of two versions, and never meet twice" {
  diaries = run_study(2, 8)
  for order in [[1, 2], [2, 1]] { expect diaries.count(own => own.order() == order) == 4 }
  for own in diaries { expect own.played[0].opponent != own.played[1].opponent }
}
