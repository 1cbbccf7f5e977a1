// These tests run the real server on a simulated network, disk and clock.
import random
import tasks
import server/access_test { Customer }
import server/request_search
import server/scenarios { anonymous, TestClient, wait }
import server/two_worlds
import ./spans { Span }
import ./scenes/calendar { slot, wait_until, whole_month, whole_week }
import ./scenes/reading {
  first_totals, has_times, history, id_of, latest, own_field, records, refusal_of, retired_versions,
}
import ./scenes/steps {
  add_assistant, add_version, correct, drop_out, enroll, kill_and_restart, log_in, offer_table,
  offer_times, play, rate, remove, report_missed, report_played, restore, retire, set_password,
  set_terms, sign_up, withdraw_table,
}
import ./scenes/studies {
  book_monday, book_rematch, finish_monday, Monday, open_study, Rematch, Staff,
}

with scenarios

pub fn with_server(scene: fn()) {
  scenarios.run(
    main,
    settings: ["HISTORIAN_NAME=hilda", "HISTORIAN_PASSWORD=hilda password"],
    scene,
  )
}

test "a correction changes a game's outcome, and keeps its notes and ratings" {
  with_server(() => {
    Monday { hilda, asa, ann, id, .. } = book_monday()
    finish_monday(asa, id)
    expect rate(ann, id, 4).status() == 204
    expect correct(hilda, id, "second_won").status() == 204
    for _ in 0..2 {
      listed = hilda.get("/sessions")
      expect listed.text_at("items.0.outcome") == "second_won"
      expect listed.text_at("items.0.notes") == "Close game"
      expect listed.int_at("items.0.first_rating.score") == 4
      expect first_totals(hilda) == "played 1, second_won 1"

      export = hilda.get("/results.csv").body
      [_, first, second] = export.lines() else panic("there are two rows")
      expect first.ends_with(",1,1,,first,lost,4") and second.ends_with(",1,1,,second,won,")
      kill_and_restart()
    }
  })
}

test "an earlier game can be corrected twice after a player has gone, and counts once" {
  with_server(() => {
    Monday { hilda, asa, ann, bo, id } = book_monday()
    finish_monday(asa, id)
    _ = play(asa, [ann, bo], slot(1), "unfinished")
    expect remove(hilda, id_of(bo)).status() == 204
    before = hilda.get("/results.csv").body
    for _ in 0..2 { expect correct(hilda, id, "draw", "").status() == 204 }

    expect hilda.get("/sessions").text_at("items.0.notes") == ""
    expect first_totals(hilda) == "played 1, draw 1"
    export = hilda.get("/results.csv").body
    expect export.lines().size == 5 and export != before
    expect export == before.replace(",won,", ",draw,").replace(",lost,", ",draw,")
  })
}

test "a missed session becomes played, without the times and ratings that it lost" {
  with_server(() => {
    Monday { hilda, asa, ann, bo, id } = book_monday()
    wait_until(slot(0).ends)
    expect rate(ann, id, 5).status() == 204
    expect report_missed(asa, id, absent: ["second"], notes: "No Bo").status() == 204
    expect correct(hilda, id, "unfinished").status() == 204
    for _ in 0..2 {
      for player in [ann, bo] { expect history(player) == ["played 1"] }
      expect first_totals(hilda) == "played 1, unfinished 1"
      expect asa.get("/sessions?status=played").text_at("items.0.notes") == "No Bo"
      compared = hilda.get("/comparison")
      expect compared.int_at("versions.0.players") == 2
      expect compared.int_at("versions.0.ratings") == 0
      expect has_times(bo, []) and own_field(ann, id, "rating") == "null"
      kill_and_restart()
    }

    expect rate(ann, id, 3).status() == 204
  })
}

data FourPlayers { asa: TestClient, players: List<TestClient> }

// Cy and Di play version 2 once Ann and Bo's session is reported, and that's corrected on Tuesday.
// A table is then offered for 18:00. The players are Ann, Bo, Cy and Di, in that order.
fn correct_on_tuesday(was_missed: Bool) -> FourPlayers {
  Monday { hilda, asa, ann, bo, id } = book_monday()
  (cy, di) = (enroll("cy", [whole_week()]), enroll("di", [whole_week()]))
  _ = offer_table(asa, slot(0, 14))
  wait_until(slot(0).ends)
  if was_missed {
    expect report_missed(asa, id, absent: []).status() == 204
  } else {
    finish_monday(asa, id)
  }

  wait_until(slot(0, 14).ends)
  expect report_played(asa, latest(cy, "id")).status() == 204

  wait_until(slot(1, 9).starts)
  expect correct(hilda, id, "draw").status() == 204
  _ = offer_table(asa, slot(1, 18))
  FourPlayers { asa, players: [ann, bo, cy, di] }
}

test "correcting a missed session restarts its players' waits" {
  with_server(() => {
    FourPlayers { asa, players } = correct_on_tuesday(was_missed: true)
    for player in players[..2] { expect history(player) == ["played 1"] }
    for player in players[2..] { expect history(player) == ["played 2", "booked 1"] }
    _ = offer_table(asa, slot(1, 20))
    for player in players[..2] { expect history(player) == ["played 1", "booked 2"] }
  })
}

test "correcting a played game doesn't restart its players' waits" {
  with_server(() => {
    players = correct_on_tuesday(was_missed: false).players
    for player in players[..2] { expect history(player) == ["played 1", "booked 2"] }
    for player in players[2..] { expect history(player) == ["played 2"] }
  })
}

test "a missed session can be corrected once both its players have gone" {
  with_server(() => {
    Monday { hilda, asa, ann, bo, id } = book_monday()
    wait_until(slot(0).ends)
    expect report_missed(asa, id, absent: []).status() == 204
    for player in [ann, bo] { expect remove(hilda, id_of(player)).status() == 204 }

    for outcome in ["draw", "first_won"] { expect correct(hilda, id, outcome).status() == 204 }
    expect first_totals(hilda) == "played 1, first_won 1"
    expect hilda.get("/progress").json_at("orders.1")
      == `{"order":[1],"active":0,"left":2,"lacking_next":[2]}`
  })
}

test "a missed session isn't counted once a player has sat down again as a newcomer" {
  with_server(() => {
    Monday { hilda, asa, ann, id, .. } = book_monday()
    wait_until(slot(0).ends)
    expect report_missed(asa, id, absent: []).status() == 204
    if each(false, true) { expect retire(hilda, 1).status() == 204 }
    _ = offer_table(asa, slot(1))
    wait_until(slot(1).starts)
    if each(false, true) { expect report_played(asa, latest(ann, "id")).status() == 204 }
    before = records(hilda)
    expect refusal_of(correct(hilda, id, "draw", "It was played")) == "409 clash"
    expect records(hilda) == before
  })
}

test "a correction cancels a booking among newcomers, and its seat goes to another" {
  with_server(() => {
    Monday { hilda, asa, ann, bo, id } = book_monday()
    (cy, di) = (enroll("cy", [slot(1)]), enroll("di", [slot(1)]))
    wait_until(slot(0).ends)
    (side, stays) = each(("first", bo), ("second", ann))
    expect report_missed(asa, id, absent: [side]).status() == 204
    _ = offer_table(asa, slot(1))
    expect history(stays) == ["missed 1", "booked 1"] and history(di).is_empty()

    wait_until(slot(1).starts - 1m)
    expect correct(hilda, id, "draw").status() == 204
    expect history(stays) == ["played 1", "canceled 1"] and has_times(stays, [whole_week()])
    expect history(cy) == ["canceled 1", "booked 2"] and history(di) == ["booked 2"]
  })
}

test "corrections that arrive along with a table count the game once, and it isn't repeated" {
  with_server(() => {
    Monday { hilda, asa, ann, bo, id } = book_monday()
    wait_until(slot(0).ends)
    expect report_missed(asa, id, absent: []).status() == 204
    outcomes = ["draw", "first_won"]
    replies = simulate(only: [], () => tasks.map_index(3, i => {
      if i < 2 { correct(hilda, id, outcomes[i]) } else { offer_table(asa, slot(1)) }
    }))

    expect replies.map(reply => reply.status()) == [204, 204, 201]
    outcome = hilda.get("/sessions").text_at("items.0.outcome")
    expect outcomes.has(outcome) and first_totals(hilda) == "played 1, {outcome} 1"
    for player in [ann, bo] {
      expect history(player).filter(one => one != "canceled 1") == ["played 1", "booked 2"]
    }
  })
}

test "of a newcomer's two missed sessions, just one can be counted" {
  with_server(() => {
    Monday { hilda, asa, ann, id: monday, .. } = book_monday()
    wait_until(slot(0).ends)
    expect report_missed(asa, monday, absent: []).status() == 204
    if each(false, true) { expect retire(hilda, 1).status() == 204 }
    _ = offer_table(asa, slot(1))
    wait_until(slot(1).ends)
    tuesday = latest(ann, "id")
    expect report_missed(asa, tuesday, absent: []).status() == 204
    (one, other) = each((monday, tuesday), (tuesday, monday))
    expect correct(hilda, one, "draw").status() == 204
    expect refusal_of(correct(hilda, other, "draw")) == "409 clash"
  })
}

// Ann and Bo play version 1 on Monday, and she gives it a 2. Their rematch on Tuesday is reported
// missed, and they're then booked for version 3 at this time.
fn miss_second_of_three(time: Span) -> Rematch {
  rematch = book_rematch(slot(1))
  Rematch { hilda, asa, ann, monday, later: tuesday, .. } = rematch
  expect rate(ann, monday, 2).status() == 204
  wait_until(slot(1).ends)
  expect report_missed(asa, tuesday, absent: []).status() == 204
  _ = add_version(hilda, "Hunt")
  expect retire(hilda, 2).status() == 204
  _ = offer_table(asa, time)
  expect history(ann) == ["played 1", "missed 2", "booked 3"]
  rematch
}

test "a missed session takes its place before a later game, and the earlier one stays closed" {
  with_server(() => {
    time = slot(1, 13)  // This just leaves the gap.
    Rematch { hilda, ann, monday, later: tuesday, .. } = miss_second_of_three(time)
    expect refusal_of(rate(ann, monday, 3)) == "409 rating_closed"
    if each(false, true) {
      expect correct(hilda, tuesday, "draw").status() == 204
      expect history(ann) == ["played 1", "played 2", "booked 3"]
      expect refusal_of(rate(ann, monday, 3)) == "409 rating_closed"
    }

    wait_until(time.ends)
    expect report_played(hilda, latest(ann, "id")).status() == 204
    expect correct(hilda, tuesday, "unfinished").status() == 204
    expect refusal_of(rate(ann, tuesday, 3)) == "409 rating_closed"
    (export, ann_id) = (hilda.get("/results.csv").body, id_of(ann))
    expect export.lines().filter_map(line => line.cut_text("{ann_id},").1)
      == ["1,1,,first,won,2", "2,2,1,second,unfinished,", "3,3,2,second,draw,"]
  })
}

fn within_gap_of_tuesday() -> Span { Span { ..slot(1, 13), starts: slot(1, 13).starts - 1s } }

test "a correction cancels a booking that would follow it within the gap" {
  with_server(() => {
    Rematch { hilda, ann, later: tuesday, .. } = miss_second_of_three(within_gap_of_tuesday())
    expect correct(hilda, tuesday, "draw").status() == 204
    expect history(ann) == ["played 1", "played 2", "canceled 3"]
  })
}

test "a missed session isn't counted if a later game followed it within the gap" {
  with_server(() => {
    time = within_gap_of_tuesday()
    Rematch { hilda, ann, later: tuesday, .. } = miss_second_of_three(time)
    wait_until(time.ends)
    expect report_played(hilda, latest(ann, "id")).status() == 204
    expect refusal_of(correct(hilda, tuesday, "draw")) == "409 clash"
  })
}

test "a session that's booked, canceled or unknown can't be corrected" {
  with_server(() => {
    Monday { hilda, ann, id, .. } = book_monday()
    if each(false, true) { expect drop_out(ann, id).status() == 204 }

    before = records(hilda)
    expect refusal_of(correct(hilda, id, "draw")) == "409 not_reported"
    wait_until(slot(0, 11).starts)
    expect refusal_of(correct(hilda, id, "draw")) == "409 not_reported"
    expect correct(hilda, "unknown", "draw").status() == 404
    expect records(hilda) == before
  })
}

test "a report is only changed by a historian's correction, with good values" {
  with_server(() => {
    Monday { hilda, asa, ann, id, .. } = book_monday()
    finish_monday(asa, id)
    before = records(hilda)
    for other in [asa, ann] { expect correct(other, id, "draw").status() == 403 }
    expect correct(anonymous(), id, "draw").status() == 401
    for body in [`{"notes":"Hm"}`, `{"outcome":"missed"}`, `{"outcome":"draw","notes":null}`] {
      expect hilda.post("/sessions/{id}/correction", body).status() == 400
    }

    longest = "é".repeat(5_000)
    expect correct(hilda, id, "draw", longest + "x").status() == 400
    for staff in [asa, hilda] {
      expect refusal_of(report_played(staff, id)) == "409 closed"
      expect refusal_of(report_missed(staff, id, absent: ["first", "second"])) == "409 closed"
    }

    expect records(hilda) == before and first_totals(hilda) == "played 1, first_won 1"
    expect correct(hilda, id, "draw", longest).status() == 204
    expect asa.get("/sessions").text_at("items.0.notes") == longest
  })
}

// Returns a new volunteer who has rated a session that has just begun.
fn enroll_rater(name: Str, hilda: TestClient, assistant: TestClient) -> TestClient {
  time = Span { starts: Clock.now() + 1m, ends: Clock.now() + 2m }
  (rater, _) = (enroll(name, [time]), enroll("{name}_opponent", [time]))
  _ = set_terms(hilda, gap: 48, notice: 0, patience: 120)
  _ = offer_table(assistant, time)
  wait_until(time.starts)
  _ = set_terms(hilda, gap: 48, notice: 24, patience: 120)
  _ = rate(rater, latest(rater, "id"), 4, "{name} liked it")
  rater
}

// Makes one customer, and sends each route a request that works, for the next two tests to copy.
fn set_up_customer(name: Str) -> Customer {
  (volunteer, spare, hilda) = (sign_up(name), log_in(name), log_in("hilda"))
  assistant = add_assistant(hilda, "{name}_assistant")
  _ = offer_times(volunteer, [slot(2)])
  _ = offer_table(assistant, slot(2))
  _ = enroll("{name}_opponent", [slot(2)])
  for version in ["Race", "Siege"] { _ = add_version(hilda, "{name} {version}") }
  _ = set_password(hilda, id_of(sign_up("{name}_forgetful")))
  _ = drop_out(volunteer, latest(volunteer, "id"))
  _ = offer_times(volunteer, [slot(2)])
  rater = enroll_rater("{name}_rater", hilda, assistant)
  Customer {
    people: [volunteer, rater],
    staff: [hilda, assistant],
    staff_only: [
      "/progress", "PUT /terms", "/sessions/*", "/tables/*", "/versions/*", "/people/*",
      "/assistants/*", "/comparison", "/results.csv",
    ],
    refused: [
      (assistant, "PUT /terms"),
      (assistant, "POST /versions/*"),
      (assistant, "/people/*"),
      (assistant, "/assistants/*"),
      (assistant, "POST /sessions/:id/correction"),
      (assistant, "/comparison"),
      (assistant, "/results.csv"),
    ],
    leavers: [(spare, spare.new_request("POST", "/logout", ""))],
  }
}

test "each route keeps volunteers apart" {
  set_time_limit(5m)
  access_test.run(with_server, set_up_customer, [:shared_table("tables")])
}

test "no sequence of requests breaks a rule" (seed: request_search.Seed) {
  set_time_limit(120s)
  request_search.run(with_server, seed, set_up_customer)
}

type Player = Int where 0 <= it < 5
type Ending = missed | dropped
type Round = List<(Player, Ending)> where it.size <= 3
type Rounds = List<Round> where it.size <= 5

// What the test itself knows of a volunteer.
data Known { versions: List<Int> = [], last_round: Int = -2, dropped_round: Int = -1 }

fn could_meet(a: Known, b: Known, version: Int, round: Int) -> Bool {
  [a, b].all(
    one => not one.versions.has(version)
      and round - one.last_round >= 2
      and one.dropped_round != round
  )
    and a.versions.is_empty() == b.versions.is_empty()
    and (a.versions.size - b.versions.size).abs() <= 1
}

// The players who are booked now, each with the version that they were told.
fn seated(players: [TestClient]) -> List<(Int, Int)> {
  var found = List<(Int, Int)>()
  for i, player in players {
    version = history(player).last()?.strip_prefix("booked ")?.to_int() else continue
    found.push((i, version))
  }

  found
}

// Each round has one table, which is played unless the round says otherwise for one of its players.
// The rounds are three hours apart, so a gap of two hours makes players sit one out.
test "a table is booked just when a fair pair exists, and only play is counted" (rounds: Rounds) {
  set_time_limit(120s)
  with_server(() => {
    Staff { hilda, asa } = open_study()
    _ = add_version(hilda, "Hunt")
    _ = set_terms(hilda, gap: 2, notice: 0, patience: 0)
    players = List.filled_by(5, i => enroll("player{i}"))
    var known = List.filled(5, Known {})
    for round in 0..rounds.size + 2 {
      endings = rounds.get(round - 1) else []
      time = slot(0, 10 + 3 * round)
      _ = offer_table(asa, time)
      for (i, _) in seated(players) {
        if endings.any(((who, ending)) => who == i and ending is :dropped) {
          expect drop_out(players[i], latest(players[i], "id")).status() == 204
          known[i].dropped_round = round
          break
        }
      }

      pair = seated(players)
      wait_until(time.ends)
      [(a, version), (b, other_version)] = pair else {
        expect pair.is_empty()
        for i in 0..5 {
          for j in 0..i {
            expect not [1, 2, 3].any(v => could_meet(known[i], known[j], v, round))
          }
        }

        continue
      }

      expect version == other_version and could_meet(known[a], known[b], version, round)
      expect latest(players[a], "for_newcomers") == "{known[a].versions.is_empty()}"
      id = latest(players[a], "id")
      if endings.any(((who, ending)) => (who == a or who == b) and ending is :missed) {
        expect report_missed(asa, id, absent: []).status() == 204
        continue
      }

      expect report_played(asa, id).status() == 204
      for i in [a, b] {
        known[i].versions.push(version)
        known[i].last_round = round
      }
    }

    totals = asa.get("/progress")
    for i in 0..3 {
      expect 2 * totals.int_at("totals.{i}.played") == known.count(one => one.versions.has(i + 1))
    }
  })
}

// In each round, some versions are retired before its table is offered, and some restored after.
test "nobody repeats a version or waits for an open one, however they come and go" (seed: u64) {
  set_time_limit(120s)
  with_server(() => {
    Staff { hilda, asa } = open_study()
    _ = add_version(hilda, "Hunt")
    _ = set_terms(hilda, gap: 2, notice: 0, patience: 0)
    players = List.filled_by(4, i => enroll("player{i}"))
    var rng = random.new(seed), known = List.filled(4, Known {}), is_retired = List.filled(3, false)
    for round in 0..8 {
      time = slot(0, 10 + 3 * round)
      for action in ["retire", "restore"] {
        if action == "restore" {
          _ = offer_table(asa, time)
          wait(2s)
        }

        for i in 0..3 {
          if rng.below(2) == 0 { continue }

          is_retired[i] = action == "retire"
          reply = if is_retired[i] { retire(hilda, i + 1) } else { restore(hilda, i + 1) }
          expect reply.status() == 204
        }
      }

      expect retired_versions(asa) == is_retired
      (pair, open) = (seated(players), [1, 2, 3].filter(version => not is_retired[version - 1]))
      wait_until(time.ends)
      [(a, version), (b, _)] = pair else {
        for i in 0..4 {
          for j in 0..i {
            expect not open.any(v => could_meet(known[i], known[j], v, round))
          }
        }

        continue
      }

      expect open.has(version) and could_meet(known[a], known[b], version, round)
      expect report_played(asa, latest(players[a], "id")).status() == 204
      for i in [a, b] {
        known[i].versions.push(version)
        known[i].last_round = round
      }
    }
  })
}

// Takes Ann through each of her routes, and through a session that's canceled, one that's played
// and one that's still to come.
fn take_part(
  edit worlds: two_worlds.Worlds,
  ann: TestClient,
  staff: TestClient,
  outsiders: [TestClient],
) {
  _ = ann.get("/me/sessions")
  expect offer_times(ann, []).contains("booked")
  expect drop_out(ann, latest(ann, "id")).status() == 204
  expect history(ann) == ["canceled 1", "booked 1"]

  id = latest(ann, "id")
  expect rate(ann, id, 4).contains("not_begun")
  wait_until(slot(3).ends)
  expect rate(ann, id, 4).status() == 204
  expect drop_out(ann, id).contains("begun")
  expect report_missed(ann, id, absent: []).status() == 403
  expect correct(ann, id, "draw").status() == 403

  // This step hides nothing, but starts both worlds' random numbers again. By now they may have
  // drifted apart, even in two runs of one world, and the next session's id would differ by chance.
  _ = worlds.secretly(owner: staff, outsiders, () => staff.get("/me"))
  expect report_played(staff, id).status() == 204
  expect drop_out(ann, id).contains("closed")
  wait(1h)
  expect history(ann) == ["canceled 1", "played 1", "booked 2"]
}

fn offer_three_tables(hilda: TestClient) {
  _ = set_terms(hilda, gap: 48, notice: 24, patience: 0)
  for time in [slot(2), slot(3), slot(5, 12)] { _ = offer_table(hilda, time) }
}

test "a volunteer can't tell what a version is called, or what its rules are" {
  set_time_limit(120s)
  two_worlds.run(with_server, worlds => {
    (hilda, ann, bo) = (log_in("hilda"), enroll("ann"), enroll("bo"))
    _ = add_version(hilda, "Race")
    _ = worlds.secretly_either(
      owner: hilda,
      outsiders: [ann, bo, anonymous()],
      () => hilda.post("/versions", `{"name":"Siege","rules":"Surround the king."}`),
      () => hilda.post("/versions", `{"name":"Hunt","rules":"Five hounds chase one hare."}`),
    )

    offer_three_tables(hilda)
    take_part(edit worlds, ann, hilda, [ann, bo, anonymous()])
    expect report_missed(bo, latest(bo, "id"), absent: []).status() == 403
    expect correct(bo, latest(bo, "id"), "draw").status() == 403
    expect rate(bo, latest(bo, "id"), 4).contains("not_begun")
    worlds.also_get(["/me/sessions?limit=1"])
  })
}

test "a volunteer can't tell who their opponent is" {
  set_time_limit(120s)
  two_worlds.run(with_server, worlds => {
    hilda = open_study().hilda
    (ann, bo, cyril) = (enroll("ann"), sign_up("bo"), sign_up("cyril"))
    _ = worlds.secretly_either(
      owner: hilda,
      outsiders: [ann, anonymous()],
      () => offer_times(bo, [whole_month()]),
      () => offer_times(cyril, [slot(2), slot(3), slot(5, 12)]),
    )

    offer_three_tables(hilda)
    take_part(edit worlds, ann, hilda, [ann, anonymous()])
    worlds.also_get(["/me/sessions?limit=1"])
  })
}

test "neither an assistant nor an opponent can tell whether a player has rated, or how" {
  set_time_limit(120s)
  two_worlds.run(with_server, worlds => {
    Monday { asa, ann, bo, id, .. } = book_monday(offered: slot(0))
    table_id = asa.get("/tables").text_at("items.0.id")
    wait_until(slot(0).ends)
    _ = worlds.secretly(
      owner: ann,
      outsiders: [asa, bo, anonymous()],
      () => rate(ann, id, 1, "Too long"),
    )

    expect rate(bo, id, 4).status() == 204 and rate(asa, id, 4).status() == 403
    expect report_played(asa, id).status() == 204

    // These are refused, and have to be refused alike in both worlds.
    for outsider in [asa, bo] {
      _ = drop_out(outsider, id)
      _ = withdraw_table(outsider, table_id)
      _ = report_missed(outsider, id, absent: ["first", "second"])
      _ = correct(outsider, id, "draw")
    }

    worlds.also_get(["/sessions?status=played"])
  })
}
