// Drawn studies with a table in each round, compared with the test's own record of who has played.
import random
import server/scenarios { TestClient, wait }
import /src/main { with_server }
import /src/spans { Span }
import ./calendar { slot, wait_until }
import ./reading { history, latest, retired_versions }
import ./steps {
  add_version, drop_out, enroll, offer_table, report_missed, report_played, restore, retire,
  set_terms,
}
import ./studies { open_study, Staff }

with scenarios

// What the test itself knows of a volunteer.
data Known { versions: List<Int> = [], last_round: Int = -2, dropped_round: Int = -1 }

fn could_meet(a: Known, b: Known, version: Int, round: Int) -> Bool {
  [a, b].all(
    one => not one.versions.has(version)
      and round - one.last_round >= 2
      and one.dropped_round != round
  )
    and a.versions.is_empty() == b.versions.is_empty()
    and (a.versions.size - b.versions.size).abs() <= 1
}

// `known` has an entry for each of `players`.
data Study { hilda: TestClient, asa: TestClient, players: List<TestClient>, known: List<Known> }

// It has three versions, and its players are always free.
fn Study.new(player_count: Int) -> Study {
  Staff { hilda, asa } = open_study()
  _ = add_version(hilda, "Hunt")
  _ = set_terms(hilda, gap: 2, notice: 0, patience: 0)
  players = List.filled_by(player_count, i => enroll("player{i}"))
  Study { hilda, asa, players, known: List.filled(player_count, Known {}) }
}

// The rounds are three hours apart, so the gap of two hours makes players sit one out.
fn time_of(round: Int) -> Span { slot(0, 10 + 3 * round) }

// The players who are booked now, each with the version that they were told.
fn Study.seated(self) -> List<(Int, Int)> {
  var found = List<(Int, Int)>()
  for i, player in @players {
    version = history(player).last()?.strip_prefix("booked ")?.to_int() else continue
    found.push((i, version))
  }

  found
}

data Booking { id: Text, pair: [Int; 2], version: Int }

// Waits for the round to end, and returns its booking. That has to be a fair one, of an open
// version, and there has to be one if any could be made.
fn Study.check_round(self, round: Int, open_versions: [Int]) -> Booking? {
  seats = @seated()
  wait_until(time_of(round).ends)
  [(a, version), (b, other_version)] = seats else {
    expect seats.is_empty()
    for i, one in @known {
      for other in @known[..i] {
        expect not open_versions.any(open => could_meet(one, other, open, round))
      }
    }

    return none
  }

  expect version == other_version and open_versions.has(version)
  expect could_meet(@known[a], @known[b], version, round)
  expect latest(@players[a], "for_newcomers") == "{@known[a].versions.is_empty()}"
  Booking { id: latest(@players[a], "id"), pair: [a, b], version }
}

fn Study.play(edit self, booking: Booking, round: Int) {
  expect report_played(@asa, booking.id).status() == 204
  for i in booking.pair {
    @known[i].versions.push(booking.version)
    @known[i].last_round = round
  }
}

type Player = Int where 0 <= it < 5
type Ending = missed | dropped
type Round = List<(Player, Ending)> where it.size <= 3
type Rounds = List<Round> where it.size <= 5

// Each round's table is played, unless the round says otherwise for one of its players.
test "a table is booked just when a fair pair exists, and only play is counted" (rounds: Rounds) {
  set_time_limit(120s)
  with_server(() => {
    var study = Study(5)
    for round in 0..rounds.size + 2 {
      endings = rounds.get(round - 1) else []
      _ = offer_table(study.asa, time_of(round))
      for (i, _) in study.seated() {
        if endings.any(((who, ending)) => who == i and ending is :dropped) {
          expect drop_out(study.players[i], latest(study.players[i], "id")).status() == 204
          study.known[i].dropped_round = round
          break
        }
      }

      booking = study.check_round(round, [1, 2, 3]) else continue
      if endings.any(((who, ending)) => booking.pair.has(who) and ending is :missed) {
        expect report_missed(study.asa, booking.id, absent: []).status() == 204
      } else {
        study.play(booking, round)
      }
    }

    totals = study.asa.get("/progress")
    for i in 0..3 {
      players = study.known.count(one => one.versions.has(i + 1))
      expect 2 * totals.int_at("totals.{i}.played") == players
    }
  })
}

// In each round, some versions are retired before its table is offered, and some restored after.
test "nobody repeats a version or waits for an open one, however they come and go" (seed: u64) {
  set_time_limit(120s)
  with_server(() => {
    var study = Study(4), rng = random.new(seed), is_retired = List.filled(3, false)
    for round in 0..8 {
      for version in [1, 2, 3].filter(_ => rng.below(2) == 1) {
        expect retire(study.hilda, version).status() == 204
        is_retired[version - 1] = true
      }

      _ = offer_table(study.asa, time_of(round))
      wait(2s)
      for version in [1, 2, 3].filter(_ => rng.below(2) == 1) {
        expect restore(study.hilda, version).status() == 204
        is_retired[version - 1] = false
      }

      expect retired_versions(study.asa) == is_retired
      open_versions = [1, 2, 3].filter(version => not is_retired[version - 1])
      if study.check_round(round, open_versions) is some(booking) { study.play(booking, round) }
    }
  })
}
