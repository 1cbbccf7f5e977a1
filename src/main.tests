// These tests run the real server on a simulated network, disk and clock.
import random
import server/access_test { Customer }
import server/request_search
import server/scenarios { anonymous, TestClient, wait }
import server/two_worlds
import ./spans { Span }
import ./scenes/calendar { slot, wait_until, whole_month }
import ./scenes/reading { history, id_of, latest, retired_versions }
import ./scenes/steps {
  add_assistant, add_version, correct, drop_out, enroll, log_in, offer_table, offer_times, rate,
  report_missed, report_played, restore, retire, set_password, set_terms, sign_up, withdraw_table,
}
import ./scenes/studies { book_monday, Monday, open_study, Staff }

with scenarios

pub fn with_server(scene: fn()) {
  scenarios.run(
    main,
    settings: ["HISTORIAN_NAME=hilda", "HISTORIAN_PASSWORD=hilda password"],
    scene,
  )
}

// Returns a new volunteer who has rated a session that has just begun.
fn enroll_rater(name: Str, hilda: TestClient, assistant: TestClient) -> TestClient {
  time = Span { starts: Clock.now() + 1m, ends: Clock.now() + 2m }
  (rater, _) = (enroll(name, [time]), enroll("{name}_opponent", [time]))
  _ = set_terms(hilda, gap: 48, notice: 0, patience: 120)
  _ = offer_table(assistant, time)
  wait_until(time.starts)
  _ = set_terms(hilda, gap: 48, notice: 24, patience: 120)
  _ = rate(rater, latest(rater, "id"), 4, "{name} liked it")
  rater
}

// Makes one customer, and sends each route a request that works, for the next two tests to copy.
fn set_up_customer(name: Str) -> Customer {
  (volunteer, spare, hilda) = (sign_up(name), log_in(name), log_in("hilda"))
  assistant = add_assistant(hilda, "{name}_assistant")
  _ = offer_times(volunteer, [slot(2)])
  _ = offer_table(assistant, slot(2))
  _ = enroll("{name}_opponent", [slot(2)])
  for version in ["Race", "Siege"] { _ = add_version(hilda, "{name} {version}") }
  _ = set_password(hilda, id_of(sign_up("{name}_forgetful")))
  _ = drop_out(volunteer, latest(volunteer, "id"))
  _ = offer_times(volunteer, [slot(2)])
  rater = enroll_rater("{name}_rater", hilda, assistant)
  Customer {
    people: [volunteer, rater],
    staff: [hilda, assistant],
    staff_only: [
      "/progress", "PUT /terms", "/sessions/*", "/tables/*", "/versions/*", "/people/*",
      "/assistants/*", "/comparison", "/results.csv",
    ],
    refused: [
      (assistant, "PUT /terms"),
      (assistant, "POST /versions/*"),
      (assistant, "/people/*"),
      (assistant, "/assistants/*"),
      (assistant, "POST /sessions/:id/correction"),
      (assistant, "/comparison"),
      (assistant, "/results.csv"),
    ],
    leavers: [(spare, spare.new_request("POST", "/logout", ""))],
  }
}

test "each route keeps volunteers apart" {
  set_time_limit(5m)
  access_test.run(with_server, set_up_customer, [:shared_table("tables")])
}

test "no sequence of requests breaks a rule" (seed: request_search.Seed) {
  set_time_limit(120s)
  request_search.run(with_server, seed, set_up_customer)
}

type Player = Int where 0 <= it < 5
type Ending = missed | dropped
type Round = List<(Player, Ending)> where it.size <= 3
type Rounds = List<Round> where it.size <= 5

// What the test itself knows of a volunteer.
data Known { versions: List<Int> = [], last_round: Int = -2, dropped_round: Int = -1 }

fn could_meet(a: Known, b: Known, version: Int, round: Int) -> Bool {
  [a, b].all(
    one => not one.versions.has(version)
      and round - one.last_round >= 2
      and one.dropped_round != round
  )
    and a.versions.is_empty() == b.versions.is_empty()
    and (a.versions.size - b.versions.size).abs() <= 1
}

// The players who are booked now, each with the version that they were told.
fn seated(players: [TestClient]) -> List<(Int, Int)> {
  var found = List<(Int, Int)>()
  for i, player in players {
    version = history(player).last()?.strip_prefix("booked ")?.to_int() else continue
    found.push((i, version))
  }

  found
}

// Each round has one table, which is played unless the round says otherwise for one of its players.
// The rounds are three hours apart, so a gap of two hours makes players sit one out.
test "a table is booked just when a fair pair exists, and only play is counted" (rounds: Rounds) {
  set_time_limit(120s)
  with_server(() => {
    Staff { hilda, asa } = open_study()
    _ = add_version(hilda, "Hunt")
    _ = set_terms(hilda, gap: 2, notice: 0, patience: 0)
    players = List.filled_by(5, i => enroll("player{i}"))
    var known = List.filled(5, Known {})
    for round in 0..rounds.size + 2 {
      endings = rounds.get(round - 1) else []
      time = slot(0, 10 + 3 * round)
      _ = offer_table(asa, time)
      for (i, _) in seated(players) {
        if endings.any(((who, ending)) => who == i and ending is :dropped) {
          expect drop_out(players[i], latest(players[i], "id")).status() == 204
          known[i].dropped_round = round
          break
        }
      }

      pair = seated(players)
      wait_until(time.ends)
      [(a, version), (b, other_version)] = pair else {
        expect pair.is_empty()
        for i in 0..5 {
          for j in 0..i {
            expect not [1, 2, 3].any(v => could_meet(known[i], known[j], v, round))
          }
        }

        continue
      }

      expect version == other_version and could_meet(known[a], known[b], version, round)
      expect latest(players[a], "for_newcomers") == "{known[a].versions.is_empty()}"
      id = latest(players[a], "id")
      if endings.any(((who, ending)) => (who == a or who == b) and ending is :missed) {
        expect report_missed(asa, id, absent: []).status() == 204
        continue
      }

      expect report_played(asa, id).status() == 204
      for i in [a, b] {
        known[i].versions.push(version)
        known[i].last_round = round
      }
    }

    totals = asa.get("/progress")
    for i in 0..3 {
      expect 2 * totals.int_at("totals.{i}.played") == known.count(one => one.versions.has(i + 1))
    }
  })
}

// In each round, some versions are retired before its table is offered, and some restored after.
test "nobody repeats a version or waits for an open one, however they come and go" (seed: u64) {
  set_time_limit(120s)
  with_server(() => {
    Staff { hilda, asa } = open_study()
    _ = add_version(hilda, "Hunt")
    _ = set_terms(hilda, gap: 2, notice: 0, patience: 0)
    players = List.filled_by(4, i => enroll("player{i}"))
    var rng = random.new(seed), known = List.filled(4, Known {}), is_retired = List.filled(3, false)
    for round in 0..8 {
      time = slot(0, 10 + 3 * round)
      for action in ["retire", "restore"] {
        if action == "restore" {
          _ = offer_table(asa, time)
          wait(2s)
        }

        for i in 0..3 {
          if rng.below(2) == 0 { continue }

          is_retired[i] = action == "retire"
          reply = if is_retired[i] { retire(hilda, i + 1) } else { restore(hilda, i + 1) }
          expect reply.status() == 204
        }
      }

      expect retired_versions(asa) == is_retired
      (pair, open) = (seated(players), [1, 2, 3].filter(version => not is_retired[version - 1]))
      wait_until(time.ends)
      [(a, version), (b, _)] = pair else {
        for i in 0..4 {
          for j in 0..i {
            expect not open.any(v => could_meet(known[i], known[j], v, round))
          }
        }

        continue
      }

      expect open.has(version) and could_meet(known[a], known[b], version, round)
      expect report_played(asa, latest(players[a], "id")).status() == 204
      for i in [a, b] {
        known[i].versions.push(version)
        known[i].last_round = round
      }
    }
  })
}

// Takes Ann through each of her routes, and through a session that's canceled, one that's played
// and one that's still to come.
fn take_part(
  edit worlds: two_worlds.Worlds,
  ann: TestClient,
  staff: TestClient,
  outsiders: [TestClient],
) {
  _ = ann.get("/me/sessions")
  expect offer_times(ann, []).contains("booked")
  expect drop_out(ann, latest(ann, "id")).status() == 204
  expect history(ann) == ["canceled 1", "booked 1"]

  id = latest(ann, "id")
  expect rate(ann, id, 4).contains("not_begun")
  wait_until(slot(3).ends)
  expect rate(ann, id, 4).status() == 204
  expect drop_out(ann, id).contains("begun")
  expect report_missed(ann, id, absent: []).status() == 403
  expect correct(ann, id, "draw").status() == 403

  // This step hides nothing, but starts both worlds' random numbers again. By now they may have
  // drifted apart, even in two runs of one world, and the next session's id would differ by chance.
  _ = worlds.secretly(owner: staff, outsiders, () => staff.get("/me"))
  expect report_played(staff, id).status() == 204
  expect drop_out(ann, id).contains("closed")
  wait(1h)
  expect history(ann) == ["canceled 1", "played 1", "booked 2"]
}

fn offer_three_tables(hilda: TestClient) {
  _ = set_terms(hilda, gap: 48, notice: 24, patience: 0)
  for time in [slot(2), slot(3), slot(5, 12)] { _ = offer_table(hilda, time) }
}

test "a volunteer can't tell what a version is called, or what its rules are" {
  set_time_limit(120s)
  two_worlds.run(with_server, worlds => {
    (hilda, ann, bo) = (log_in("hilda"), enroll("ann"), enroll("bo"))
    _ = add_version(hilda, "Race")
    _ = worlds.secretly_either(
      owner: hilda,
      outsiders: [ann, bo, anonymous()],
      () => hilda.post("/versions", `{"name":"Siege","rules":"Surround the king."}`),
      () => hilda.post("/versions", `{"name":"Hunt","rules":"Five hounds chase one hare."}`),
    )

    offer_three_tables(hilda)
    take_part(edit worlds, ann, hilda, [ann, bo, anonymous()])
    expect report_missed(bo, latest(bo, "id"), absent: []).status() == 403
    expect correct(bo, latest(bo, "id"), "draw").status() == 403
    expect rate(bo, latest(bo, "id"), 4).contains("not_begun")
    worlds.also_get(["/me/sessions?limit=1"])
  })
}

test "a volunteer can't tell who their opponent is" {
  set_time_limit(120s)
  two_worlds.run(with_server, worlds => {
    hilda = open_study().hilda
    (ann, bo, cyril) = (enroll("ann"), sign_up("bo"), sign_up("cyril"))
    _ = worlds.secretly_either(
      owner: hilda,
      outsiders: [ann, anonymous()],
      () => offer_times(bo, [whole_month()]),
      () => offer_times(cyril, [slot(2), slot(3), slot(5, 12)]),
    )

    offer_three_tables(hilda)
    take_part(edit worlds, ann, hilda, [ann, anonymous()])
    worlds.also_get(["/me/sessions?limit=1"])
  })
}

test "neither an assistant nor an opponent can tell whether a player has rated, or how" {
  set_time_limit(120s)
  two_worlds.run(with_server, worlds => {
    Monday { asa, ann, bo, id, .. } = book_monday(offered: slot(0))
    table_id = asa.get("/tables").text_at("items.0.id")
    wait_until(slot(0).ends)
    _ = worlds.secretly(
      owner: ann,
      outsiders: [asa, bo, anonymous()],
      () => rate(ann, id, 1, "Too long"),
    )

    expect rate(bo, id, 4).status() == 204 and rate(asa, id, 4).status() == 403
    expect report_played(asa, id).status() == 204

    // These are refused, and have to be refused alike in both worlds.
    for outsider in [asa, bo] {
      _ = drop_out(outsider, id)
      _ = withdraw_table(outsider, table_id)
      _ = report_missed(outsider, id, absent: ["first", "second"])
      _ = correct(outsider, id, "draw")
    }

    worlds.also_get(["/sessions?status=played"])
  })
}
