// Each scene runs in two worlds that differ by a secret, and outsiders have to get the same bytes.
import server/scenarios { anonymous, TestClient, wait }
import server/two_worlds
import /src/main { with_server }
import ./calendar { slot, wait_until, whole_month }
import ./reading { history, latest }
import ./steps {
  add_version, correct, drop_out, enroll, log_in, offer_table, offer_times, rate, report_missed,
  report_played, set_terms, sign_up, withdraw_table,
}
import ./studies { book_monday, Monday, open_study }

with scenarios

// Takes Ann through each of her routes, and through a session that's canceled, one that's played
// and one that's still to come.
fn take_part(
  edit worlds: two_worlds.Worlds,
  ann: TestClient,
  staff: TestClient,
  outsiders: [TestClient],
) {
  _ = ann.get("/me/sessions")
  expect offer_times(ann, []).contains("booked")
  expect drop_out(ann, latest(ann, "id")).status() == 204
  expect history(ann) == ["canceled 1", "booked 1"]

  id = latest(ann, "id")
  expect rate(ann, id, 4).contains("not_begun")
  wait_until(slot(3).ends)
  expect rate(ann, id, 4).status() == 204
  expect drop_out(ann, id).contains("begun")
  expect report_missed(ann, id, absent: []).status() == 403
  expect correct(ann, id, "draw").status() == 403

  // This step hides nothing, but starts both worlds' random numbers again. By now they may have
  // drifted apart, even in two runs of one world, and the next session's id would differ by chance.
  _ = worlds.secretly(owner: staff, outsiders, () => staff.get("/me"))
  expect report_played(staff, id).status() == 204
  expect drop_out(ann, id).contains("closed")
  wait(1h)
  expect history(ann) == ["canceled 1", "played 1", "booked 2"]
}

fn offer_three_tables(hilda: TestClient) {
  _ = set_terms(hilda, gap: 48, notice: 24, patience: 0)
  for time in [slot(2), slot(3), slot(5, 12)] { _ = offer_table(hilda, time) }
}

test "a volunteer can't tell what a version is called, or what its rules are" {
  set_time_limit(120s)
  two_worlds.run(with_server, worlds => {
    (hilda, ann, bo) = (log_in("hilda"), enroll("ann"), enroll("bo"))
    _ = add_version(hilda, "Race")
    _ = worlds.secretly_either(
      owner: hilda,
      outsiders: [ann, bo, anonymous()],
      () => add_version(hilda, "Siege", "Surround the king."),
      () => add_version(hilda, "Hunt", "Five hounds chase one hare."),
    )

    offer_three_tables(hilda)
    take_part(edit worlds, ann, hilda, [ann, bo, anonymous()])
    expect report_missed(bo, latest(bo, "id"), absent: []).status() == 403
    expect correct(bo, latest(bo, "id"), "draw").status() == 403
    expect rate(bo, latest(bo, "id"), 4).contains("not_begun")
    worlds.also_get(["/me/sessions?limit=1"])
  })
}

test "a volunteer can't tell who their opponent is" {
  set_time_limit(120s)
  two_worlds.run(with_server, worlds => {
    hilda = open_study().hilda
    (ann, bo, cyril) = (enroll("ann"), sign_up("bo"), sign_up("cyril"))
    _ = worlds.secretly_either(
      owner: hilda,
      outsiders: [ann, anonymous()],
      () => offer_times(bo, [whole_month()]),
      () => offer_times(cyril, [slot(2), slot(3), slot(5, 12)]),
    )

    offer_three_tables(hilda)
    take_part(edit worlds, ann, hilda, [ann, anonymous()])
    worlds.also_get(["/me/sessions?limit=1"])
  })
}

test "neither an assistant nor an opponent can tell whether a player has rated, or how" {
  set_time_limit(120s)
  two_worlds.run(with_server, worlds => {
    Monday { asa, ann, bo, id, .. } = book_monday(offered: slot(0))
    table_id = asa.get("/tables").text_at("items.0.id")
    wait_until(slot(0).ends)
    _ = worlds.secretly(
      owner: ann,
      outsiders: [asa, bo, anonymous()],
      () => rate(ann, id, 1, "Too long"),
    )

    expect rate(bo, id, 4).status() == 204 and rate(asa, id, 4).status() == 403
    expect report_played(asa, id).status() == 204

    // These are refused, and have to be refused alike in both worlds.
    for outsider in [asa, bo] {
      _ = drop_out(outsider, id)
      _ = withdraw_table(outsider, table_id)
      _ = report_missed(outsider, id, absent: ["first", "second"])
      _ = correct(outsider, id, "draw")
    }

    worlds.also_get(["/sessions?status=played"])
  })
}
