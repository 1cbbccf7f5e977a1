// Reporting a session as played or missed, and what staff see of one that fell through.
import tasks
import server/scenarios { Reply, TestClient }
import /src/main { with_server }
import /src/spans { Span }
import ./calendar { slot, wait_until, whole_week }
import ./reading { has_times, history, id_of, latest }
import ./steps {
  add_assistant, appoint, correct, drop_out, enroll, kill_and_restart, leave, offer_table,
  offer_times, remove, report_missed, report_played, withdraw_table,
}
import ./studies { book_monday, book_monday_in, Monday, open_small_study, open_study, Staff }

with scenarios

test "a session is reported once, after it begins, by its assistant or the historian" {
  with_server(() => {
    Staff { hilda, asa } = open_study()
    (ann, _) = (enroll("ann"), enroll("bo"))
    _ = offer_table(asa, slot(2))
    id = latest(ann, "id")
    expect report_played(asa, id).contains("not_begun")

    wait_until(slot(2).ends)
    for other in [ann, add_assistant(hilda, "abe")] {
      expect report_played(other, id).status() == 403
      expect report_missed(other, id, absent: []).status() == 403
    }

    expect report_played(each(asa, hilda), id).status() == 204
    expect report_missed(asa, id, absent: []).contains("closed")
    listed = asa.get("/sessions?status=played")
    expect listed.text_at("items.0.outcome") == "draw"
    expect listed.text_at("items.0.notes") == "A slow opening."
  })
}

test "of two reports that disagree, just one counts" {
  with_server(() => {
    Staff { hilda, asa } = open_study()
    (ann, _) = (enroll("ann"), enroll("bo"))
    _ = offer_table(asa, slot(2))
    wait_until(slot(2).ends)
    id = latest(ann, "id")
    statuses = simulate(only: [], () => tasks.map_index(2, i => {
      reply = if i == 0 { report_played(asa, id) } else { report_missed(hilda, id, absent: []) }

      reply.status()
    }))

    expect statuses.sorted() == [204, 409]
    expect asa.get("/progress").int_at("totals.0.played") == if statuses[0] == 204 { 1 } else { 0 }
  })
}

test "a report of absence has to have a list of at most two sides" {
  with_server(() => {
    Monday { hilda, ann, bo, id, .. } = book_monday_in(open_small_study())
    wait_until(slot(0).starts)
    expect hilda.post("/sessions/{id}/missed", `{}`).status() == 400
    expect report_missed(hilda, id, absent: ["first", "second", "first"]).status() == 400
    expect report_missed(hilda, id, absent: ["table"]).status() == 400
    for player in [ann, bo] {
      expect history(player) == ["booked 1"] and has_times(player, [whole_week()])
    }
  })
}

test "a missed session leaves both players newcomers, and the absent one has to offer again" {
  with_server(() => {
    asa = open_study().asa
    (ann, bo, cy) = (enroll("ann"), enroll("bo"), enroll("cy"))
    for time in [slot(2), slot(3, 14)] { _ = offer_table(asa, time) }
    wait_until(slot(2).ends)
    expect report_missed(asa, latest(ann, "id"), absent: ["first"]).status() == 204
    expect history(ann) == ["missed 1"] and ann.get("/me/times").int_at("times.size") == 0
    expect history(bo) == ["missed 1", "booked 1"] and history(cy) == ["booked 1"]
    expect latest(bo, "for_newcomers") == "true"
  })
}

test "a late report of absence leaves the times that were saved since, even after a restart" {
  with_server(() => {
    Monday { asa, ann, bo, .. } = book_monday(offered: slot(0))
    wait_until(slot(0, 13).starts)
    expect offer_times(ann, [slot(4)]).status() == 200

    kill_and_restart()
    wait_until(slot(0, 14).starts)
    expect report_missed(asa, latest(ann, "id"), absent: ["first", "second"]).status() == 204
    expect has_times(ann, [slot(4)]) and has_times(bo, [])
  })
}

test "only a save that succeeds once the session has begun outlasts a report of absence" {
  with_server(() => {
    Monday { asa, ann, bo, .. } = book_monday(offered: slot(0))
    times: List<Span> = [slot(0), slot(4)]
    wait_until(slot(0).starts - 1m)
    expect offer_times(ann, times).status() == 200
    if each(false, true) { expect offer_times(bo, times).status() == 200 }

    wait_until(slot(0).starts)
    expect offer_times(bo, times).status() == 200
    wait_until(slot(0, 11).starts)
    backward = `{"times":[{"starts":"2027-03-05T12:00:00Z","ends":"2027-03-05T10:00:00Z"}]}`
    expect ann.put("/me/times", backward).status() == 400
    expect report_missed(asa, latest(ann, "id"), absent: ["first", "second"]).status() == 204
    expect has_times(ann, []) and has_times(bo, times)
  })
}

// Why a session in the staff's list fell through: its `canceled_by` and then its `absent`, as JSON.
fn causes(staff: TestClient, place: Int = 0) -> Text {
  listed = staff.get("/sessions")
  "{listed.json_at("items.{place}.canceled_by")} {listed.json_at("items.{place}.absent")}"
}

type GivingUp = drops_out | leaves | is_removed | is_appointed

fn give_up(hilda: TestClient, player: TestClient, id: Str, how: GivingUp) -> Reply {
  match how {
    :drops_out => drop_out(player, id)
    :leaves => leave(player)
    :is_removed => remove(hilda, id_of(player))
    :is_appointed => appoint(hilda, id_of(player))
  }
}

// Staff are shown these for the first session, also after a restart, and its player isn't.
fn expect_causes(staff: [TestClient], player: TestClient, expected: Str) {
  for _ in 0..2 {
    for one in staff { expect causes(one) == expected }
    own = player.get("/me/sessions")
    expect own.int_at("items.size") > 0
    expect not own.contains("canceled_by") and not own.contains("absent")
    kill_and_restart()
  }
}

test "staff see which player gave up a session" {
  with_server(() => {
    Monday { hilda, asa, ann, bo, id } = book_monday()
    for staff in [hilda, asa] { expect causes(staff) == "null null" }
    (side, player, opponent) = each(("first", ann, bo), ("second", bo, ann))
    expect give_up(hilda, player, id, each(GivingUp.all)).status() == 204
    expect_causes([hilda, asa], opponent, "\"{side}\" null")
  })
}

test "staff see that a session's table was withdrawn, or lost with its assistant" {
  with_server(() => {
    Monday { hilda, asa, ann, .. } = book_monday()
    (reply, staff): (Reply, List<TestClient>) = match each(0..3) {
      0 => (withdraw_table(asa, asa.get("/tables").text_at("items.0.id")), [hilda, asa])
      1 => (remove(hilda, id_of(asa)), [hilda])
      else => (leave(asa), [hilda])
    }

    expect reply.status() == 204
    expect_causes(staff, ann, `"table" null`)
  })
}

test "staff see who was absent, each once and in order" {
  with_server(() => {
    Monday { hilda, asa, ann, id, .. } = book_monday()
    wait_until(slot(0).ends)
    (sent, listed): (List<Str>, Str) = each(
      (["second", "first"], `["first","second"]`),
      (["first", "second"], `["first","second"]`),
      (["second", "second"], `["second"]`),
      (["first"], `["first"]`),
      ([], "[]"),
    )

    expect report_missed(asa, id, absent: sent).status() == 204
    expect_causes([hilda, asa], ann, "null {listed}")
  })
}

test "staff see which booking a correction canceled, and nobody is then absent" {
  with_server(() => {
    Monday { hilda, asa, ann, id, .. } = book_monday()
    wait_until(slot(0).ends)
    expect report_missed(asa, id, absent: []).status() == 204
    _ = offer_table(asa, slot(1))
    expect history(ann) == ["missed 1", "booked 1"] and causes(asa) == "null []"
    expect correct(hilda, id, "draw").status() == 204
    expect_causes([hilda, asa], ann, "null null")
    for staff in [hilda, asa] { expect causes(staff, 1) == `"correction" null` }
  })
}
