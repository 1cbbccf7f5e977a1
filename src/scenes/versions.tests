// Adding, retiring and restoring versions.
import server/scenarios { anonymous, wait }
import /src/main { with_server }
import ./calendar { slot, wait_until, whole_week }
import ./reading {
  booked_tables, first_totals, history, latest, records, refusal_of, retired_versions,
}
import ./steps {
  add_version, enroll, kill_and_restart, log_in, offer_table, rate, report_played, restore, retire,
  sign_up,
}
import ./studies {
  book_monday, book_monday_in, finish_monday, Monday, open_small_study, open_study, Staff,
}

with scenarios

test "only the historian adds versions, and their names differ" {
  with_server(() => {
    hilda = log_in("hilda")
    expect add_version(sign_up("ann"), "Race").status() == 403
    expect add_version(hilda, " ").status() == 400
    expect add_version(hilda, "Race").int_at("id") == 1

    kill_and_restart()
    expect add_version(hilda, "race ").contains("name_taken")
    for id in 2..=24 { expect add_version(hilda, "Siege {id}").int_at("id") == id }
    expect add_version(hilda, "Hunt").contains("too_many_versions")
  })
}

test "a version's name and rules are limited, and its rules may be left out" {
  with_server(() => {
    hilda = log_in("hilda")
    expect add_version(hilda, "é".repeat(201)).status() == 400
    expect add_version(hilda, "Race", "x".repeat(50_001)).status() == 400
    added = hilda.post("/versions", `{"name":"Race"}`)
    expect added.status() == 201 and added.int_at("id") == 1 and added.text_at("rules") == ""
  })
}

test "a new version fills the tables that still give enough notice" {
  with_server(() => {
    hilda = log_in("hilda")
    for day in [2, 3] { _ = offer_table(hilda, slot(day)) }
    for name in ["ann", "bo"] { _ = enroll(name) }
    wait(26h)
    expect booked_tables(hilda) == [false, false]
    _ = add_version(hilda, "Race")
    expect booked_tables(hilda) == [false, true]
  })
}

test "a retired version isn't booked, and staff can still read it" {
  with_server(() => {
    Staff { hilda, asa } = open_study()
    expect retire(hilda, 1).status() == 204
    expect retire(hilda, 3).status() == 404
    (ann, _) = (enroll("ann"), enroll("bo"))
    _ = offer_table(asa, slot(2))
    expect history(ann) == ["booked 2"]
    expect asa.get("/versions").json_at("items.0")
      == `{"id":1,"name":"Race","rules":"Throw four sticks.","retired":true}`
  })
}

test "a retired version keeps its bookings and its name" {
  with_server(() => {
    Monday { hilda, ann, id, .. } = book_monday_in(open_small_study())
    for _ in 0..2 { expect retire(hilda, 1).status() == 204 }
    expect history(ann) == ["booked 1"]
    expect refusal_of(add_version(hilda, "race")) == "409 name_taken"

    wait_until(slot(0).starts)
    expect report_played(hilda, id).status() == 204
    expect first_totals(hilda) == "played 1, draw 1"
  })
}

test "a table is tried again when the versions that its players lacked are retired" {
  with_server(() => {
    Staff { hilda, asa } = open_study()
    _ = add_version(hilda, "Hunt")
    players = ["ann", "bo", "cy", "di"].map(name => enroll(name))
    for day in [2, 3] { _ = offer_table(asa, slot(day)) }
    wait_until(slot(3).ends)
    for i in [0, 2] { _ = report_played(asa, latest(players[i], "id")) }

    // Once Ann and Cy have version 3, the study has enough of it for Bo and Di to wait.
    for day in [8, 9] { _ = offer_table(asa, slot(day)) }
    expect booked_tables(asa) == [true, false]
    for id in [1, 2] { _ = retire(hilda, id) }
    expect booked_tables(asa) == [true, true]
  })
}

test "a restored version is booked at once, for those who haven't played it" {
  with_server(() => {
    Monday { hilda, asa, ann, bo, id: monday } = book_monday()
    finish_monday(asa, monday)
    expect rate(ann, monday, 5).status() == 204
    compared = hilda.get("/comparison").body
    wait_until(slot(0, 13).starts)
    for id in [1, 2] { expect retire(hilda, id).status() == 204 }

    newcomers = ["cy", "di"].map(name => enroll(name, [whole_week()]))
    for hour in [8, 10] { _ = offer_table(asa, slot(1, hour)) }
    expect booked_tables(asa) == [false, false]

    expect restore(hilda, 1).status() == 204
    expect booked_tables(asa) == [true, false]
    for player in newcomers { expect history(player) == ["booked 1"] }

    expect restore(hilda, 2).status() == 204
    for _ in 0..2 {
      expect booked_tables(asa) == [true, true] and retired_versions(asa) == [false, false]
      for player in [ann, bo] { expect history(player) == ["played 1", "booked 2"] }
      expect first_totals(hilda) == "played 1, first_won 1"
      expect hilda.get("/comparison").body == compared
      kill_and_restart()
    }
  })
}

test "only a historian restores a version, and one that isn't retired stays as it is" {
  with_server(() => {
    Monday { hilda, asa, ann, .. } = book_monday()
    before = (records(hilda), hilda.get("/versions").body)
    expect restore(hilda, 2).status() == 204
    expect restore(hilda, 3).status() == 404
    expect (records(hilda), hilda.get("/versions").body) == before

    expect retire(hilda, 2).status() == 204
    for other in [asa, ann] { expect restore(other, 2).status() == 403 }
    expect restore(anonymous(), 2).status() == 401
    expect retired_versions(asa) == [false, true]
  })
}
