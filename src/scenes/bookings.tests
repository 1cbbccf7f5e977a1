// Who is booked at which table, and when.
import json
import tasks
import server/scenarios { wait }
import /src/main { with_server }
import /src/spans { Span }
import ./calendar { slot, wait_until, whole_month }
import ./reading { booked_tables, history, id_of, latest }
import ./steps { drop_out, enroll, offer_table, offer_times, report_played, set_terms, sign_up }
import ./studies { open_short_study, open_study, Staff }

with scenarios

test "two volunteers get the earliest table that both have offered the whole of" {
  with_server(() => {
    asa = open_study().asa
    for day in [5, 4, 3, 2] { _ = offer_table(asa, slot(day)) }
    _ = enroll("ann")
    expect booked_tables(asa) == [false, false, false, false]
    _ = enroll("bo", [slot(2, 11), slot(3), slot(4), slot(5)])
    expect booked_tables(asa) == [false, true, false, false]
  })
}

test "newcomers are spread over the versions, and see only their own sessions" {
  with_server(() => {
    asa = open_study().asa
    players = ["ann", "bo", "cy", "di", "ed"].map(name => enroll(name))
    for day in [2, 3, 4] { _ = offer_table(asa, slot(day)) }
    expect players.map(player => history(player).join(","))
      == ["booked 1", "booked 1", "booked 2", "booked 2", ""]
    expect latest(players[0], "side") == "first" and latest(players[1], "side") == "second"
    expect latest(players[0], "for_newcomers") == "true"
    expect not players[0].get("/me/sessions").contains(id_of(players[1]))

    listed = asa.get("/sessions")
    expect listed.text_at("items.0.first.name") == "ann"
      and listed.text_at("items.1.second.name") == "di"
    expect asa.get("/sessions?status=booked").int_at("items.size") == 2
    expect asa.get("/sessions?status=played").int_at("items.size") == 0
  })
}

test "after the gap, a pair with only a newcomer to meet gets a rematch at the last call" {
  with_server(() => {
    Staff { hilda, asa } = open_study()
    _ = set_terms(hilda, gap: 48, notice: 24, patience: 0)
    (ann, bo, cy) = (enroll("ann"), enroll("bo"), enroll("cy"))
    for time in [slot(2), slot(4, 10), slot(4, 12), slot(9)] { _ = offer_table(asa, time) }
    wait_until(slot(2).starts + 1h)
    _ = report_played(asa, latest(ann, "id"))
    expect history(ann) == ["played 1"]

    wait(1h)
    expect history(ann) == ["played 1", "booked 2"]
    expect booked_tables(asa) == [false, true, false]
    expect latest(bo, "side") == "first" and latest(bo, "for_newcomers") == "false"

    wait_until(slot(4, 12).ends)
    _ = report_played(asa, latest(ann, "id"))
    wait_until(slot(9).ends)
    expect history(bo) == ["played 1", "played 2"] and history(cy).is_empty()
  })
}

test "a rematch waits until the study's patience has run out" {
  with_server(() => {
    asa = open_study().asa
    (ann, _) = (enroll("ann"), enroll("bo"))
    for day in [2, 7, 8] { _ = offer_table(asa, slot(day)) }
    wait_until(slot(2).ends)
    _ = report_played(asa, latest(ann, "id"))
    wait_until(slot(6, 9).starts)
    expect booked_tables(asa) == [false, false]
    wait(1h)
    expect booked_tables(asa) == [false, true]
  })
}

test "a player who drops out is replaced, and moves to another time" {
  with_server(() => {
    asa = open_study().asa
    (ann, bo, cy) = (enroll("ann"), enroll("bo"), enroll("cy"))
    for day in [2, 3] { _ = offer_table(asa, slot(day)) }
    id = latest(ann, "id")
    expect offer_times(ann, [slot(3)]).status() == 409
    expect drop_out(cy, id).status() == 404
    expect drop_out(ann, id).status() == 204
    expect drop_out(bo, id).contains("closed")
    expect history(bo) == ["canceled 1", "booked 1"] and history(cy) == ["booked 1"]
    expect booked_tables(asa) == [true, false]

    _ = enroll("di")
    expect history(ann) == ["canceled 1", "booked 2"]
    wait_until(slot(2).starts)
    expect drop_out(bo, latest(bo, "id")).contains("begun")
  })
}

test "when two tables and three volunteers arrive at once, one pair is booked" {
  with_server(() => {
    asa = open_study().asa
    players = ["ann", "bo", "cy"].map(name => sign_up(name))
    _ = simulate(only: [], () => tasks.map_index(5, i => {
      if i < 3 { offer_times(players[i], [whole_month()]) } else { offer_table(asa, slot(i)) }
    }))

    expect players.map(player => history(player).size).sorted() == [0, 1, 1]
    expect booked_tables(asa).sorted() == [false, true]
  })
}

test "volunteers who offer one straight after another get the earliest tables" {
  with_server(() => {
    asa = open_study().asa
    players = List.filled_by(6, i => sign_up("player{i}"))
    for day in 2..30 { _ = offer_table(asa, slot(day)) }
    wait(2s)
    simulate(only: [], () => {
      for player in players { expect offer_times(player, [whole_month()]).status() == 200 }
    })

    expect booked_tables(asa) == List.filled_by(28, i => i < 3)
  })
}

// Half an hour, of a series that are an hour apart from three days ahead.
fn hourly(number: Int) -> Span {
  starts = slot(3).starts + 1h * number
  Span { starts, ends: starts + 30m }
}

fn first_hourly(count: Int) -> List<Span> {
  if count == 0 { [] } else { [Span { ..hourly(0), ends: hourly(count - 1).ends }] }
}

test "a pair is booked while someone else saves times without a pause" {
  set_time_limit(5m)
  with_server(() => {
    Staff { hilda, asa } = open_short_study()
    (cy, _) = (enroll("cy", [slot(0)]), enroll("di", [slot(0)]))
    _ = offer_table(asa, slot(0))
    wait_until(slot(0).ends)
    expect report_played(asa, latest(cy, "id")).status() == 204
    for number in 0..301 { expect offer_table(hilda, hourly(number)).status() == 201 }
    (ann, bo) = (enroll("ann", first_hourly(301)), sign_up("bo"))
    wait(1m)

    // Cy alternates between the first 300 tables and this many.
    other_count = each(300, 299, 0)
    deadline = Clock.now() + 10s
    _ = tasks.map_index(2, task => {
      if task == 0 {
        while Clock.now() < deadline and bo.get("/me/sessions").int_at("items.size") == 0 {
          for count in [300, other_count] {
            expect offer_times(cy, first_hourly(count)).status() == 200
          }
        }
      } else {
        wait(100ms)
        expect offer_times(bo, [hourly(300)]).status() == 200
      }
    })

    expect Clock.now() < deadline
    for player in [ann, bo] {
      expect player.get("/me/sessions").json_at("items.0.time") == json.encode(hourly(300))
    }

    expect history(cy) == ["played 1"]
  })
}

test "whatever fails, a table that's offered again is saved once and booked once" {
  set_time_limit(120s)
  with_server(() => {
    asa = open_study().asa
    (ann, bo) = (enroll("ann"), enroll("bo"))
    retrying = asa.with_header("idempotency-key", "table")
    first_try = simulate(() => {
      reply = offer_table(retrying, slot(2))
      wait(2s)
      reply
    })

    if first_try.end is :status(201) { expect asa.get("/tables").contains(first_try.text_at("id")) }
    expect offer_table(retrying, slot(2)).status() == 201
    wait(2m)  // A step that failed is tried again within a minute.
    expect booked_tables(asa) == [true]
    expect history(ann) == ["booked 1"] and history(bo) == ["booked 1"]
  })
}
