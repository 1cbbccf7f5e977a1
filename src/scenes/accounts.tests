// Logging in and out, appointing assistants and setting passwords.
import json
import server/scenarios { anonymous, as_user }
import /src/main { with_server }
import ./calendar { slot, wait_until, whole_month }
import ./reading { history, id_of, latest }
import ./steps {
  appoint, enroll, kill_and_restart, log_in, offer_table, offer_times, remove, report_played,
  set_password, sign_up, try_login,
}
import ./studies { book_monday, Monday, open_study, Staff }

with scenarios

test "logging out ends just that token" {
  with_server(() => {
    (first, second) = (sign_up("ann"), log_in("ann"))
    expect second.post("/logout", "").status() == 204
    expect second.get("/me").status() == 401 and first.get("/me").status() == 200
  })
}

test "only the historian appoints assistants" {
  with_server(() => {
    (hilda, asa, ann) = (log_in("hilda"), sign_up("asa"), sign_up("ann"))
    expect appoint(asa, id_of(asa)).status() == 403
    expect appoint(hilda, id_of(asa)).status() == 204
    expect asa.get("/me").text_at("role") == "assistant"
    expect appoint(asa, id_of(ann)).status() == 403
    expect appoint(hilda, id_of(hilda)).status() == 403
    expect appoint(hilda, "nobody").status() == 404

    page = hilda.get("/people?limit=2")
    expect page.int_at("items.size") == 2
    expect hilda.get("/people?from={page.text_at("next")}").int_at("items.size") == 1
  })
}

test "a new password ends the old one and its tokens, and changes nothing else" {
  with_server(() => {
    Monday { hilda, asa, ann, bo, .. } = book_monday(offered: slot(0))
    for player in [ann, bo] { _ = offer_times(player, [whole_month()]) }
    _ = offer_table(asa, slot(1))
    wait_until(slot(0).ends)
    _ = report_played(asa, latest(ann, "id"))
    expect history(ann) == ["played 1", "booked 2"]

    (name, person) = each(("ann", ann), ("asa", asa))
    (own_paths, study_paths) = (["/me", "/me/times", "/me/sessions"], ["/progress", "/sessions"])
    own = own_paths.map(path => person.get(path).body)
    study = study_paths.map(path => hilda.get(path).body)
    tokens = [person, log_in(name)]
    expect set_password(hilda, id_of(person)).status() == 204

    for _ in 0..2 {
      for token in tokens { expect token.get("/me").status() == 401 }
      expect try_login(name, "{name} password").status() == 401
      again = as_user(name).with_login(try_login(name, "another long one"))
      expect own_paths.map(path => again.get(path).body) == own
      expect study_paths.map(path => hilda.get(path).body) == study

      kill_and_restart()
    }
  })
}

test "a new password keeps a volunteer's place in the queue" {
  with_server(() => {
    Staff { hilda, asa } = open_study()
    (ann, bo, cy) = (enroll("ann"), enroll("bo"), enroll("cy"))
    expect set_password(hilda, id_of(ann)).status() == 204
    _ = offer_table(asa, slot(2))
    expect history(bo) == ["booked 1"] and history(cy).is_empty()
  })
}

test "only the historian sets a password, and only for a volunteer or an assistant" {
  with_server(() => {
    Staff { hilda, asa } = open_study()
    (ann, bo) = (sign_up("ann"), sign_up("bo"))
    (id, removed_id) = (id_of(ann), id_of(sign_up("cy")))
    expect remove(hilda, removed_id).status() == 204

    short = set_password(hilda, id, "short")
    expect short.status() == 400 and short.text_at("error") == "bad_password"
    own = set_password(hilda, id_of(hilda))
    expect own.status() == 403 and own.text_at("error") == "outranked"
    for unknown in ["nobody", removed_id] { expect set_password(hilda, unknown).status() == 404 }
    for other in [asa, bo, ann] { expect set_password(other, id).status() == 403 }
    expect set_password(anonymous(), id).status() == 401
    expect ann.get("/me").status() == 200 and try_login("ann", "ann password").status() == 200
  })
}

test "a password is refused just as joining would refuse it" {
  with_server(() => {
    (hilda, id) = (log_in("hilda"), id_of(sign_up("ann")))
    texts: List<Text> = [
      "",
      "7 chars",
      "8 chars.",
      "ééééééé",
      "password",
      "12345678",
      "        ",
      "player one",
      "a long\u{0}one",
      "a\u{0}",
      "ab3".repeat(1_365) + "x",
      "ab3".repeat(1_365) + "xy",
      "éa".repeat(1_400),
    ]

    for i, value in texts.map(text => json.quote(text)) + ["null", "12345678901", "[]"] {
      joined = anonymous().post("/join", "\{\"name\":\"player {i}\",\"password\":{value}}")
      reply = hilda.put("/people/{id}/password", "\{\"password\":{value}}")
      if joined.status() < 300 {
        expect reply.status() == 204
        expect anonymous().post("/login", "\{\"name\":\"ann\",\"password\":{value}}").status()
          == 200
      } else {
        expect (reply.status(), reply.body) == (joined.status(), joined.body)
      }
    }
  })
}
