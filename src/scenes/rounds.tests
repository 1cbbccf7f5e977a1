// Drawn studies with a table in each round, compared with the test's own record of who has played.
import random
import server/scenarios { TestClient, wait }
import /src/main { with_server }
import ./calendar { slot, wait_until }
import ./reading { history, latest, retired_versions }
import ./steps {
  add_version, drop_out, enroll, offer_table, report_missed, report_played, restore, retire,
  set_terms,
}
import ./studies { open_study, Staff }

with scenarios

// What the test itself knows of a volunteer.
data Known { versions: List<Int> = [], last_round: Int = -2, dropped_round: Int = -1 }

fn could_meet(a: Known, b: Known, version: Int, round: Int) -> Bool {
  [a, b].all(
    one => not one.versions.has(version)
      and round - one.last_round >= 2
      and one.dropped_round != round
  )
    and a.versions.is_empty() == b.versions.is_empty()
    and (a.versions.size - b.versions.size).abs() <= 1
}

// The players who are booked now, each with the version that they were told.
fn seated(players: [TestClient]) -> List<(Int, Int)> {
  var found = List<(Int, Int)>()
  for i, player in players {
    version = history(player).last()?.strip_prefix("booked ")?.to_int() else continue
    found.push((i, version))
  }

  found
}

type Player = Int where 0 <= it < 5
type Ending = missed | dropped
type Round = List<(Player, Ending)> where it.size <= 3
type Rounds = List<Round> where it.size <= 5

// Each round has one table, which is played unless the round says otherwise for one of its players.
// The rounds are three hours apart, so a gap of two hours makes players sit one out.
test "a table is booked just when a fair pair exists, and only play is counted" (rounds: Rounds) {
  set_time_limit(120s)
  with_server(() => {
    Staff { hilda, asa } = open_study()
    _ = add_version(hilda, "Hunt")
    _ = set_terms(hilda, gap: 2, notice: 0, patience: 0)
    players = List.filled_by(5, i => enroll("player{i}"))
    var known = List.filled(5, Known {})
    for round in 0..rounds.size + 2 {
      endings = rounds.get(round - 1) else []
      time = slot(0, 10 + 3 * round)
      _ = offer_table(asa, time)
      for (i, _) in seated(players) {
        if endings.any(((who, ending)) => who == i and ending is :dropped) {
          expect drop_out(players[i], latest(players[i], "id")).status() == 204
          known[i].dropped_round = round
          break
        }
      }

      pair = seated(players)
      wait_until(time.ends)
      [(a, version), (b, other_version)] = pair else {
        expect pair.is_empty()
        for i in 0..5 {
          for j in 0..i {
            expect not [1, 2, 3].any(v => could_meet(known[i], known[j], v, round))
          }
        }

        continue
      }

      expect version == other_version and could_meet(known[a], known[b], version, round)
      expect latest(players[a], "for_newcomers") == "{known[a].versions.is_empty()}"
      id = latest(players[a], "id")
      if endings.any(((who, ending)) => (who == a or who == b) and ending is :missed) {
        expect report_missed(asa, id, absent: []).status() == 204
        continue
      }

      expect report_played(asa, id).status() == 204
      for i in [a, b] {
        known[i].versions.push(version)
        known[i].last_round = round
      }
    }

    totals = asa.get("/progress")
    for i in 0..3 {
      expect 2 * totals.int_at("totals.{i}.played") == known.count(one => one.versions.has(i + 1))
    }
  })
}

// In each round, some versions are retired before its table is offered, and some restored after.
test "nobody repeats a version or waits for an open one, however they come and go" (seed: u64) {
  set_time_limit(120s)
  with_server(() => {
    Staff { hilda, asa } = open_study()
    _ = add_version(hilda, "Hunt")
    _ = set_terms(hilda, gap: 2, notice: 0, patience: 0)
    players = List.filled_by(4, i => enroll("player{i}"))
    var rng = random.new(seed), known = List.filled(4, Known {}), is_retired = List.filled(3, false)
    for round in 0..8 {
      time = slot(0, 10 + 3 * round)
      for action in ["retire", "restore"] {
        if action == "restore" {
          _ = offer_table(asa, time)
          wait(2s)
        }

        for i in 0..3 {
          if rng.below(2) == 0 { continue }

          is_retired[i] = action == "retire"
          reply = if is_retired[i] { retire(hilda, i + 1) } else { restore(hilda, i + 1) }
          expect reply.status() == 204
        }
      }

      expect retired_versions(asa) == is_retired
      (pair, open) = (seated(players), [1, 2, 3].filter(version => not is_retired[version - 1]))
      wait_until(time.ends)
      [(a, version), (b, _)] = pair else {
        for i in 0..4 {
          for j in 0..i {
            expect not open.any(v => could_meet(known[i], known[j], v, round))
          }
        }

        continue
      }

      expect open.has(version) and could_meet(known[a], known[b], version, round)
      expect report_played(asa, latest(players[a], "id")).status() == 204
      for i in [a, b] {
        known[i].versions.push(version)
        known[i].last_round = round
      }
    }
  })
}
