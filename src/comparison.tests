// Compares drawn studies with a plain model, which knows only each player's own list of games and
// works in exact fractions.
import random
import ./diary { Side }
import ./ratings { Rating, Score }
import ./samples { morning }
import ./session { Session, Status }
import ./state { State }
import ./volunteer { Volunteer }

const version_count = 4
const player_count = 12

data Known { version: VersionId, score: Score? }

// Returns the study, and each player's games in the order that they played them. Sessions that
// weren't played have ratings too.
fn draw_study(edit rng: random.Rng) -> (State, List<List<Known>>) {
  var study = State {}, games = List.filled(player_count, List<Known>())
  for day in 0..rng.below(150) {
    (pair, version) =
      ([rng.below(player_count), rng.below(player_count)], 1 + rng.below(version_count))
    if pair[0] == pair[1] or pair.any(i => games[i].any(game => game.version == version)) {
      continue
    }

    statuses: List<Status> = [:booked, :missed, :canceled, :played(:draw), :played(:unfinished)]
    id = "{rng.below(1_000)} {day}"
    session = Session {
      table: id,
      assistant: "asa",
      place: "Library",
      time: morning(day),
      version,
      first: "{pair[0]}",
      second: "{pair[1]}",
      is_for_newcomers: false,
      status: statuses[rng.below(5)],
    }

    study.sessions.insert(id, session)
    for i, side in Side.all {
      (player_id, score) = ("{pair[i]}", Score.of(rng.below(7)))
      if score is some(given) {
        study.ratings.insert((player_id, id), Rating { score: given })
      }

      if session.status is not :played(_) { continue }

      var player = study.volunteers.get(player_id)
        else Volunteer { waiting_since: Moment.epoch(), has_left: rng.below(4) == 0 }
      player.diary.book(session.game(id, side))
      player.diary.finish()
      study.volunteers.put(player_id, player)
      games[pair[i]].push(Known { version, score })
    }
  }

  (study, games)
}

data Count { players: Int = 0, ratings: Int = 0, total: Int = 0 }

// With no position, it counts them all.
fn count(games: [List<Known>], version: VersionId, position: Int? = none) -> Count {
  var found = Count {}
  for own in games {
    for i, game in own {
      if game.version != version or (position is some(wanted) and wanted != i + 1) { continue }

      found.players += 1
      score = game.score else continue
      found.ratings += 1
      found.total += score
    }
  }

  found
}

// Whether it's the nearest hundredth to this fraction, or none if there's nothing to divide by.
fn is_rounded(mean: F64?, total: Int, divisor: Int) -> Bool {
  shown = mean else return divisor == 0
  divisor > 0 and List.filled_by(501, i => i).any(hundredths => {
    shown == F64(hundredths) / 100.0 and 2 * (hundredths * divisor - 100 * total).abs() <= divisor
  })
}

fn check_version(row: VersionRow, games: [List<Known>], shared: [Int]) {
  whole = count(games, row.version)
  expect (row.players, row.ratings) == (whole.players, whole.ratings)
  expect is_rounded(row.mean, whole.total, whole.ratings)
  expect row.positions.map(one => one.position)
    == one_to_four().filter(position => count(games, row.version, position).players > 0)
  for one in row.positions {
    here = count(games, row.version, one.position)
    expect (one.players, one.ratings) == (here.players, here.ratings)
    expect is_rounded(one.mean, here.total, here.ratings)
  }

  var total = 0, divisor = 1
  for position in shared {
    here = count(games, row.version, position)
    total = total * here.ratings + here.total * divisor
    divisor *= here.ratings
  }

  expect is_rounded(row.balanced_mean, total, divisor * shared.size)
}

fn expected_pair(games: [List<Known>], earlier: VersionId, later: VersionId) -> PairRow? {
  changes = games.filter_map(own => {
    (i, j) = (
      try own.find_where(game => game.version == earlier),
      try own.find_where(game => game.version == later),
    )
    if i < j { (try own[j].score) - (try own[i].score) } else { none }
  })

  if changes.is_empty() { return none }

  PairRow {
    earlier,
    later,
    prefer_earlier: changes.count(change => change < 0),
    prefer_later: changes.count(change => change > 0),
    ties: changes.count(change => change == 0),
  }
}

// These are the versions, and so the positions too.
fn one_to_four() -> List<Int> { List.filled_by(version_count, i => i + 1) }

test "the comparison is the model's, whichever versions it covers" (seed: u64) {
  var rng = random.new(seed)
  (study, games) = draw_study(edit rng)
  sure = 1 + rng.below(version_count)
  covered = one_to_four().filter(version => version == sure or rng.below(2) > 0)
  compared = compare(plays.all(study), covered)

  shared = one_to_four().filter(position => {
    covered.all(version => count(games, version, position).ratings > 0)
  })

  expect compared.shared_positions == shared
  expect compared.versions.map(row => row.version) == covered
  for row in compared.versions { check_version(row, games, shared) }
  expect compared.pairs == covered.flat_map(
    earlier => covered.filter_map(later => expected_pair(games, earlier, later))
  )
}

test "each play has its player's position and previous version" (seed: u64) {
  var rng = random.new(seed)
  (study, games) = draw_study(edit rng)
  played = plays.all(study)
  expect played.map(play => play.starts).is_sorted()
  for player, known in games {
    own = played.filter(play => play.player == "{player}")
    expect own.map(play => Known { version: play.version, score: play.score }) == known
    for i, play in own {
      expect play.position == i + 1
      expect play.previous_version == if i == 0 { none } else { some(known[i - 1].version) }
    }
  }
}
