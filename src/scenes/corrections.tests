// Correcting the report of a played or a missed session.
import tasks
import server/scenarios { anonymous, TestClient }
import /src/main { with_server }
import /src/spans { Span }
import ./calendar { slot, wait_until, whole_week }
import ./reading { first_totals, has_times, history, id_of, latest, own_field, records, refusal_of }
import ./steps {
  add_version, correct, drop_out, enroll, kill_and_restart, offer_table, play, rate, remove,
  report_missed, report_played, retire,
}
import ./studies { book_monday, book_rematch, finish_monday, Monday, Rematch }

with scenarios

test "a report is only changed by a historian's correction, with good values" {
  with_server(() => {
    Monday { hilda, asa, ann, id, .. } = book_monday()
    finish_monday(asa, id)
    before = records(hilda)
    for other in [asa, ann] { expect correct(other, id, "draw").status() == 403 }
    expect correct(anonymous(), id, "draw").status() == 401
    for body in [`{"notes":"Hm"}`, `{"outcome":"missed"}`, `{"outcome":"draw","notes":null}`] {
      expect hilda.post("/sessions/{id}/correction", body).status() == 400
    }

    longest = "é".repeat(5_000)
    expect correct(hilda, id, "draw", longest + "x").status() == 400
    for staff in [asa, hilda] {
      expect refusal_of(report_played(staff, id)) == "409 closed"
      expect refusal_of(report_missed(staff, id, absent: ["first", "second"])) == "409 closed"
    }

    expect records(hilda) == before and first_totals(hilda) == "played 1, first_won 1"
    expect correct(hilda, id, "draw", longest).status() == 204
    expect asa.get("/sessions").text_at("items.0.notes") == longest
  })
}

test "a session that's booked, canceled or unknown can't be corrected" {
  with_server(() => {
    Monday { hilda, ann, id, .. } = book_monday()
    if each(false, true) { expect drop_out(ann, id).status() == 204 }

    before = records(hilda)
    expect refusal_of(correct(hilda, id, "draw")) == "409 not_reported"
    wait_until(slot(0, 11).starts)
    expect refusal_of(correct(hilda, id, "draw")) == "409 not_reported"
    expect correct(hilda, "unknown", "draw").status() == 404
    expect records(hilda) == before
  })
}

test "a correction changes a game's outcome, and keeps its notes and ratings" {
  with_server(() => {
    Monday { hilda, asa, ann, id, .. } = book_monday()
    finish_monday(asa, id)
    expect rate(ann, id, 4).status() == 204
    expect correct(hilda, id, "second_won").status() == 204
    for _ in 0..2 {
      listed = hilda.get("/sessions")
      expect listed.text_at("items.0.outcome") == "second_won"
      expect listed.text_at("items.0.notes") == "Close game"
      expect listed.int_at("items.0.first_rating.score") == 4
      expect first_totals(hilda) == "played 1, second_won 1"

      export = hilda.get("/results.csv").body
      [_, first, second] = export.lines() else panic("there are two rows")
      expect first.ends_with(",1,1,,first,lost,4") and second.ends_with(",1,1,,second,won,")
      kill_and_restart()
    }
  })
}

test "an earlier game can be corrected twice after a player has gone, and counts once" {
  with_server(() => {
    Monday { hilda, asa, ann, bo, id } = book_monday()
    finish_monday(asa, id)
    _ = play(asa, [ann, bo], slot(1), "unfinished")
    expect remove(hilda, id_of(bo)).status() == 204
    before = hilda.get("/results.csv").body
    for _ in 0..2 { expect correct(hilda, id, "draw", "").status() == 204 }

    expect hilda.get("/sessions").text_at("items.0.notes") == ""
    expect first_totals(hilda) == "played 1, draw 1"
    export = hilda.get("/results.csv").body
    expect export.lines().size == 5 and export != before
    expect export == before.replace(",won,", ",draw,").replace(",lost,", ",draw,")
  })
}

test "a missed session becomes played, without the times and ratings that it lost" {
  with_server(() => {
    Monday { hilda, asa, ann, bo, id } = book_monday()
    wait_until(slot(0).ends)
    expect rate(ann, id, 5).status() == 204
    expect report_missed(asa, id, absent: ["second"], notes: "No Bo").status() == 204
    expect correct(hilda, id, "unfinished").status() == 204
    for _ in 0..2 {
      for player in [ann, bo] { expect history(player) == ["played 1"] }
      expect first_totals(hilda) == "played 1, unfinished 1"
      expect asa.get("/sessions?status=played").text_at("items.0.notes") == "No Bo"
      compared = hilda.get("/comparison")
      expect compared.int_at("versions.0.players") == 2
      expect compared.int_at("versions.0.ratings") == 0
      expect has_times(bo, []) and own_field(ann, id, "rating") == "null"
      kill_and_restart()
    }

    expect rate(ann, id, 3).status() == 204
  })
}

data FourPlayers { asa: TestClient, players: List<TestClient> }

// Cy and Di play version 2 once Ann and Bo's session is reported, and that's corrected on Tuesday.
// A table is then offered for 18:00. The players are Ann, Bo, Cy and Di, in that order.
fn correct_on_tuesday(was_missed: Bool) -> FourPlayers {
  Monday { hilda, asa, ann, bo, id } = book_monday()
  (cy, di) = (enroll("cy", [whole_week()]), enroll("di", [whole_week()]))
  _ = offer_table(asa, slot(0, 14))
  wait_until(slot(0).ends)
  if was_missed {
    expect report_missed(asa, id, absent: []).status() == 204
  } else {
    finish_monday(asa, id)
  }

  wait_until(slot(0, 14).ends)
  expect report_played(asa, latest(cy, "id")).status() == 204

  wait_until(slot(1, 9).starts)
  expect correct(hilda, id, "draw").status() == 204
  _ = offer_table(asa, slot(1, 18))
  FourPlayers { asa, players: [ann, bo, cy, di] }
}

test "correcting a missed session restarts its players' waits" {
  with_server(() => {
    FourPlayers { asa, players } = correct_on_tuesday(was_missed: true)
    for player in players[..2] { expect history(player) == ["played 1"] }
    for player in players[2..] { expect history(player) == ["played 2", "booked 1"] }
    _ = offer_table(asa, slot(1, 20))
    for player in players[..2] { expect history(player) == ["played 1", "booked 2"] }
  })
}

test "correcting a played game doesn't restart its players' waits" {
  with_server(() => {
    players = correct_on_tuesday(was_missed: false).players
    for player in players[..2] { expect history(player) == ["played 1", "booked 2"] }
    for player in players[2..] { expect history(player) == ["played 2"] }
  })
}

test "a missed session can be corrected once both its players have gone" {
  with_server(() => {
    Monday { hilda, asa, ann, bo, id } = book_monday()
    wait_until(slot(0).ends)
    expect report_missed(asa, id, absent: []).status() == 204
    for player in [ann, bo] { expect remove(hilda, id_of(player)).status() == 204 }

    for outcome in ["draw", "first_won"] { expect correct(hilda, id, outcome).status() == 204 }
    expect first_totals(hilda) == "played 1, first_won 1"
    expect hilda.get("/progress").json_at("orders.1")
      == `{"order":[1],"active":0,"left":2,"lacking_next":[2]}`
  })
}

test "a missed session isn't counted once a player has sat down again as a newcomer" {
  with_server(() => {
    Monday { hilda, asa, ann, id, .. } = book_monday()
    wait_until(slot(0).ends)
    expect report_missed(asa, id, absent: []).status() == 204
    if each(false, true) { expect retire(hilda, 1).status() == 204 }
    _ = offer_table(asa, slot(1))
    wait_until(slot(1).starts)
    if each(false, true) { expect report_played(asa, latest(ann, "id")).status() == 204 }
    before = records(hilda)
    expect refusal_of(correct(hilda, id, "draw", "It was played")) == "409 clash"
    expect records(hilda) == before
  })
}

test "a correction cancels a booking among newcomers, and its seat goes to another" {
  with_server(() => {
    Monday { hilda, asa, ann, bo, id } = book_monday()
    (cy, di) = (enroll("cy", [slot(1)]), enroll("di", [slot(1)]))
    wait_until(slot(0).ends)
    (side, stays) = each(("first", bo), ("second", ann))
    expect report_missed(asa, id, absent: [side]).status() == 204
    _ = offer_table(asa, slot(1))
    expect history(stays) == ["missed 1", "booked 1"] and history(di).is_empty()

    wait_until(slot(1).starts - 1m)
    expect correct(hilda, id, "draw").status() == 204
    expect history(stays) == ["played 1", "canceled 1"] and has_times(stays, [whole_week()])
    expect history(cy) == ["canceled 1", "booked 2"] and history(di) == ["booked 2"]
  })
}

test "corrections that arrive along with a table count the game once, and it isn't repeated" {
  with_server(() => {
    Monday { hilda, asa, ann, bo, id } = book_monday()
    wait_until(slot(0).ends)
    expect report_missed(asa, id, absent: []).status() == 204
    outcomes = ["draw", "first_won"]
    replies = simulate(only: [], () => tasks.map_index(3, i => {
      if i < 2 { correct(hilda, id, outcomes[i]) } else { offer_table(asa, slot(1)) }
    }))

    expect replies.map(reply => reply.status()) == [204, 204, 201]
    outcome = hilda.get("/sessions").text_at("items.0.outcome")
    expect outcomes.has(outcome) and first_totals(hilda) == "played 1, {outcome} 1"
    for player in [ann, bo] {
      expect history(player).filter(one => one != "canceled 1") == ["played 1", "booked 2"]
    }
  })
}

test "of a newcomer's two missed sessions, just one can be counted" {
  with_server(() => {
    Monday { hilda, asa, ann, id: monday, .. } = book_monday()
    wait_until(slot(0).ends)
    expect report_missed(asa, monday, absent: []).status() == 204
    if each(false, true) { expect retire(hilda, 1).status() == 204 }
    _ = offer_table(asa, slot(1))
    wait_until(slot(1).ends)
    tuesday = latest(ann, "id")
    expect report_missed(asa, tuesday, absent: []).status() == 204
    (one, other) = each((monday, tuesday), (tuesday, monday))
    expect correct(hilda, one, "draw").status() == 204
    expect refusal_of(correct(hilda, other, "draw")) == "409 clash"
  })
}

// Ann and Bo play version 1 on Monday, and she gives it a 2. Their rematch on Tuesday is reported
// missed, and they're then booked for version 3 at this time.
fn miss_second_of_three(time: Span) -> Rematch {
  rematch = book_rematch(slot(1))
  Rematch { hilda, asa, ann, monday, later: tuesday, .. } = rematch
  expect rate(ann, monday, 2).status() == 204
  wait_until(slot(1).ends)
  expect report_missed(asa, tuesday, absent: []).status() == 204
  _ = add_version(hilda, "Hunt")
  expect retire(hilda, 2).status() == 204
  _ = offer_table(asa, time)
  expect history(ann) == ["played 1", "missed 2", "booked 3"]
  rematch
}

test "a missed session takes its place before a later game, and the earlier one stays closed" {
  with_server(() => {
    time = slot(1, 13)  // This just leaves the gap.
    Rematch { hilda, ann, monday, later: tuesday, .. } = miss_second_of_three(time)
    expect refusal_of(rate(ann, monday, 3)) == "409 rating_closed"
    if each(false, true) {
      expect correct(hilda, tuesday, "draw").status() == 204
      expect history(ann) == ["played 1", "played 2", "booked 3"]
      expect refusal_of(rate(ann, monday, 3)) == "409 rating_closed"
    }

    wait_until(time.ends)
    expect report_played(hilda, latest(ann, "id")).status() == 204
    expect correct(hilda, tuesday, "unfinished").status() == 204
    expect refusal_of(rate(ann, tuesday, 3)) == "409 rating_closed"
    (export, ann_id) = (hilda.get("/results.csv").body, id_of(ann))
    expect export.lines().filter_map(line => line.cut_text("{ann_id},").1)
      == ["1,1,,first,won,2", "2,2,1,second,unfinished,", "3,3,2,second,draw,"]
  })
}

fn within_gap_of_tuesday() -> Span { Span { ..slot(1, 13), starts: slot(1, 13).starts - 1s } }

test "a correction cancels a booking that would follow it within the gap" {
  with_server(() => {
    Rematch { hilda, ann, later: tuesday, .. } = miss_second_of_three(within_gap_of_tuesday())
    expect correct(hilda, tuesday, "draw").status() == 204
    expect history(ann) == ["played 1", "played 2", "canceled 3"]
  })
}

test "a missed session isn't counted if a later game followed it within the gap" {
  with_server(() => {
    time = within_gap_of_tuesday()
    Rematch { hilda, ann, later: tuesday, .. } = miss_second_of_three(time)
    wait_until(time.ends)
    expect report_played(hilda, latest(ann, "id")).status() == 204
    expect refusal_of(correct(hilda, tuesday, "draw")) == "409 clash"
  })
}
