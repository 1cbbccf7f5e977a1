import ./samples { diary_of, game_of, morning }

test "only a finished game is experience" {
  var ann = Diary()
  ann.book(game_of(2))
  expect ann.is_newcomer()
  ann.release()
  expect ann == Diary()

  ann.book(game_of(2))
  ann.finish()
  expect not ann.is_newcomer() and ann.experience() == 1
  expect ann.has_played(2) and not ann.has_played(1)
}

test "the gap runs from the end of a game" {
  ann = diary_of([game_of(1)])
  expect ann.is_rested(morning(0).ends + 48h, 48h)
  expect not ann.is_rested(morning(0).ends + 48h - 1us, 48h)
  expect not ann.is_rested(morning(-9).starts, 48h)
}

expect diary_of([game_of(3), game_of(1)]).order() == [3, 1]

test "a game that's counted late takes its place by when it began" {
  var ann = diary_of([1, 2].map(version => Game { ..game_of(version), time: morning(2 * version) }))
  (day, order): (Int, List<Int>) = each((1, [3, 1, 2]), (3, [1, 3, 2]), (5, [1, 2, 3]))
  ann.add_late(Game { ..game_of(3), time: morning(day) })
  expect ann.order() == order
}
