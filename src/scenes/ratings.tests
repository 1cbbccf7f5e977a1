// Who may rate a session and when, and what becomes of a rating.
import tasks
import server/scenarios { anonymous }
import /src/main { with_server }
import ./calendar { slot, wait_until }
import ./reading { history, id_of, own_field, refusal_of }
import ./steps {
  appoint, correct, drop_out, enroll, kill_and_restart, leave, play, rate, remove, report_missed,
  report_played, sign_up,
}
import ./studies { book_monday, book_monday_in, book_rematch, Monday, open_small_study, Rematch }

with scenarios

test "a player rates a session once it has begun, and a new rating replaces all of the old" {
  with_server(() => {
    Monday { ann, bo, id, .. } = book_monday(offered: slot(0))
    wait_until(slot(0).starts - 1m)
    expect own_field(ann, id, "can_rate") == "false"
    expect refusal_of(rate(ann, id, 4)) == "409 not_begun"

    wait_until(slot(0).starts)
    expect own_field(ann, id, "can_rate") == "true"
    expect rate(ann, id, 4, "Too long").status() == 204
    expect own_field(ann, id, "rating") == `{"score":4,"comment":"Too long"}`
    expect rate(ann, id, 2).status() == 204
    for _ in 0..2 {
      expect own_field(ann, id, "rating") == `{"score":2,"comment":""}`
      expect own_field(bo, id, "rating") == "null"
      kill_and_restart()
    }
  })
}

test "the historian sees each side's rating, and an assistant's list has neither field" {
  with_server(() => {
    Monday { hilda, asa, ann, bo, id } = book_monday(offered: slot(0))
    before = asa.get("/sessions").body
    wait_until(slot(0).starts)
    (player, side, other_side) = each((ann, "first", "second"), (bo, "second", "first"))
    expect rate(player, id, 2).status() == 204

    listed = hilda.get("/sessions")
    expect listed.text_at("items.0.{side}.id") == id_of(player)
    expect listed.json_at("items.0.{side}_rating") == `{"score":2,"comment":""}`
    expect listed.json_at("items.0.{other_side}_rating") == "null"
    expect asa.get("/sessions").body == before and not before.contains("rating")
  })
}

test "a rating with bad values, or from anyone but a player, changes nothing" {
  with_server(() => {
    Monday { hilda, asa, ann, id, .. } = book_monday(offered: slot(0))
    wait_until(slot(0).starts)
    expect rate(ann, id, 3, "é".repeat(1_000)).status() == 204
    before = ann.get("/me/sessions").body

    for body in [
      `{"score":0}`,
      `{"score":6}`,
      `{"score":2.5}`,
      `{"score":"2"}`,
      `{"comment":"Hm"}`,
    ] {
      expect ann.put("/me/sessions/{id}/rating", body).status() == 400
    }

    expect rate(ann, id, 4, "é".repeat(1_000) + "x").status() == 400
    expect rate(enroll("cy"), id, 4).status() == 404 and rate(ann, "unknown", 4).status() == 404
    for staff in [asa, hilda] {
      expect refusal_of(rate(staff, id, 4)) == "403 staff_cannot_play"
    }

    expect rate(anonymous(), id, 4).status() == 401
    expect ann.get("/me/sessions").body == before
  })
}

test "a rating is refused for its values first, then for its caller, and then for its time" {
  with_server(() => {
    Monday { hilda, ann, id, .. } = book_monday_in(open_small_study())
    expect rate(hilda, id, 6).status() == 400
    expect refusal_of(rate(hilda, id, 3)) == "403 staff_cannot_play"
    expect rate(sign_up("cy"), id, 3).status() == 404
    expect ann.put("/me/sessions/{id}/rating", `{"score":3,"comment":null}`).status() == 400
    expect refusal_of(rate(ann, id, 3)) == "409 not_begun"
  })
}

test "a player who has become an assistant can't rate" {
  with_server(() => {
    Rematch { hilda, ann, monday, .. } = book_rematch(slot(4))
    expect appoint(hilda, id_of(ann)).status() == 204
    expect own_field(ann, monday, "can_rate") == "false"
    expect refusal_of(rate(ann, monday, 3)) == "403 staff_cannot_play"
  })
}

test "a missed session loses its ratings, and neither it nor a canceled one can be rated" {
  with_server(() => {
    Monday { asa, ann, bo, id, .. } = book_monday(offered: slot(0))
    if each(false, true) {
      expect drop_out(bo, id).status() == 204
    } else {
      wait_until(slot(0).starts)
      for player in [ann, bo] { expect rate(player, id, 5).status() == 204 }
      expect report_missed(asa, id, absent: []).status() == 204
    }

    for player in [ann, bo] {
      expect refusal_of(rate(player, id, 5)) == "409 not_played"
      expect own_field(player, id, "rating") == "null"
        and own_field(player, id, "can_rate") == "false"
    }
  })
}

test "no rating outlasts a report of absence that arrives at the same time" {
  with_server(() => {
    Monday { asa, ann, bo, id, .. } = book_monday(offered: slot(0))
    players = [ann, bo]
    wait_until(slot(0).starts)
    _ = simulate(only: [], () => tasks.map_index(3, i => {
      if i < 2 {
        rate(players[i], id, 5)
      } else {
        report_missed(asa, id, absent: ["first", "second"])
      }
    }))

    for player in players { expect own_field(player, id, "rating") == "null" }
  })
}

test "rating closes when the player's next session begins, however that's reported" {
  with_server(() => {
    Rematch { asa, ann, monday, later: friday, .. } = book_rematch(slot(4))
    wait_until(slot(4).starts - 1m)
    expect rate(ann, monday, 2).status() == 204

    wait_until(slot(4).starts)
    expect own_field(ann, monday, "can_rate") == "false"
    expect refusal_of(rate(ann, monday, 3)) == "409 rating_closed"
    expect rate(ann, friday, 5).status() == 204

    if each(false, true) {
      expect report_missed(asa, friday, absent: ["first", "second"]).status() == 204
      expect own_field(ann, monday, "rating.score") == "2"
      expect refusal_of(rate(ann, monday, 3)) == "409 rating_closed"
    } else {
      expect report_played(asa, friday).status() == 204
      expect refusal_of(rate(ann, monday, 3)) == "409 rating_closed"
      expect [monday, friday].map(id => own_field(ann, id, "rating.score")).join(" ") == "2 5"
    }
  })
}

test "a later session that's wrongly reported missed doesn't let a preference be turned round" {
  with_server(() => {
    Rematch { hilda, ann, bo, monday, later: tuesday, .. } = book_rematch(slot(1))
    expect rate(ann, monday, 5).status() == 204
    wait_until(slot(1).ends)
    expect report_missed(hilda, tuesday, absent: []).status() == 204
    for player in [ann, bo] {
      expect own_field(player, monday, "can_rate") == "false"
      expect refusal_of(rate(player, monday, 1)) == "409 rating_closed"
    }

    expect correct(hilda, tuesday, "draw").status() == 204
    expect rate(ann, tuesday, 4).status() == 204
    expect hilda.get("/comparison").json_at("pairs")
      == `[{"earlier":1,"later":2,"prefer_earlier":1,"prefer_later":0,"ties":0}]`
  })
}

test "a later session that was canceled doesn't close rating" {
  with_server(() => {
    Rematch { ann, monday, later: friday, .. } = book_rematch(slot(4))
    expect drop_out(ann, friday).status() == 204
    wait_until(slot(4).starts)
    expect rate(ann, monday, 3).status() == 204
  })
}

test "rating stays open once the time of a session that the opponent dropped out of has come" {
  with_server(() => {
    Rematch { ann, bo, monday, later: tuesday, .. } = book_rematch(slot(1))
    expect rate(ann, monday, 5).status() == 204
    wait_until(slot(1, 9).starts)
    expect drop_out(bo, tuesday).status() == 204
    wait_until(slot(1, 11).starts)
    expect rate(ann, monday, 1).status() == 204
  })
}

test "a missed session doesn't close the rating of a later one" {
  with_server(() => {
    Monday { asa, ann, bo, id: monday, .. } = book_monday()
    wait_until(slot(0).ends)
    expect report_missed(asa, monday, absent: []).status() == 204
    tuesday = play(asa, [ann, bo], slot(1))
    expect history(ann) == ["missed 1", "played 1"] and rate(ann, tuesday, 4).status() == 204
  })
}

test "leaving or being removed erases all of a person's comments, and nothing else" {
  with_server(() => {
    Rematch { hilda, ann, bo, monday, later: friday, .. } = book_rematch(slot(4))
    for player in [ann, bo] { expect rate(player, monday, 2, "Slow").status() == 204 }
    wait_until(slot(4).starts)
    for player in [ann, bo] { expect rate(player, friday, 5, "Lovely").status() == 204 }

    if each(false, true) {
      expect appoint(hilda, id_of(ann)).status() == 204
      expect own_field(ann, monday, "rating") == `{"score":2,"comment":"Slow"}`
    }

    reply = if each(false, true) { remove(hilda, id_of(ann)) } else { leave(ann, "ann password") }

    expect reply.status() == 204
    listed = hilda.get("/sessions")
    expect listed.json_at("items.0.first_rating") == `{"score":2,"comment":""}`
    expect listed.json_at("items.0.second_rating") == `{"score":2,"comment":"Slow"}`
    expect listed.json_at("items.1.first_rating") == `{"score":5,"comment":"Lovely"}`
    expect listed.json_at("items.1.second_rating") == `{"score":5,"comment":""}`
  })
}

test "a comment that's sent as its player is removed doesn't outlast them" {
  with_server(() => {
    Monday { hilda, ann, id, .. } = book_monday(offered: slot(0))
    ann_id = id_of(ann)
    wait_until(slot(0).starts)
    replies = simulate(only: [], () => tasks.map_index(2, i => {
      if i == 0 { rate(ann, id, 5, "Lovely") } else { remove(hilda, ann_id) }
    }))

    expect hilda.get("/sessions").json_at("items.0.first_rating")
      == if replies[0].status() == 204 { `{"score":5,"comment":""}` } else { "null" }
  })
}
