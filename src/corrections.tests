// Clashes that drawn studies seldom reach.
import ./samples { morning }
import ./volunteer { Volunteer }

// Adds a session that was reported missed, whose id is its day.
fn miss(edit study: State, day: Int, first: Str, second: Str, version: Int) {
  for id in [first, second] {
    if not study.volunteers.has(id) {
      study.volunteers.insert(id, Volunteer { waiting_since: Moment.epoch() })
    }
  }

  study.sessions.insert("{day}", Session {
    table: "{day}",
    assistant: "asa",
    place: "Library",
    time: morning(day),
    version,
    first,
    second,
    is_for_newcomers: study.volunteer(first).diary.is_newcomer(),
    status: :missed,
  })
}

fn is_counted(edit study: State, day: Int) -> Bool {
  correct(edit study, morning(99).ends, "{day}", :draw, none) catch _ { return false }
  true
}

fn play(edit study: State, day: Int, first: Str, second: Str, version: Int) {
  miss(edit study, day, first, second, version)
  expect is_counted(edit study, day)
}

// Ann and Cy have played two games, and Bo and Di one. Ann and Bo's on day 10 was reported missed.
fn uneven_study() -> State {
  var study = State {}
  play(edit study, 0, "ann", "cy", 1)
  play(edit study, 1, "bo", "di", 1)
  play(edit study, 5, "ann", "cy", 2)
  miss(edit study, 10, "ann", "bo", 3)
  study
}

test "a game isn't counted if it would put a later one's players two games apart" {
  var study = uneven_study()
  (opponent, is_fair) = each(("bo", true), ("cy", true), ("di", false))
  (first, second) = each(("ann", opponent), (opponent, "ann"))
  play(edit study, 15, first, second, 4)
  expect is_counted(edit study, 10) == is_fair
}

test "a game isn't counted if an earlier correction has made it unfair" {
  var study = uneven_study()
  (day, opponent, version, is_fair) = each(
    (13, "cy", 4, true),
    (12, "cy", 4, false),  // The gap is 48 hours.
    (13, "cy", 3, false),
    (13, "di", 4, false),
  )

  miss(edit study, day, "ann", opponent, version)
  expect is_counted(edit study, 10)
  expect is_counted(edit study, day) == is_fair
}
