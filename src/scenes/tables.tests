// Offering and withdrawing tables.
import json
import random
import server/scenarios { Reply, TestClient, wait }
import /src/main { with_server }
import /src/spans { Span }
import ./calendar { slot, wait_until }
import ./reading { booked_tables, history, latest }
import ./steps {
  add_assistant, enroll, log_in, offer_table, report_missed, report_played, sign_up, withdraw_table,
}
import ./studies { open_short_study, open_small_study, open_study, Staff }

with scenarios

test "an assistant offers one table at a time" {
  with_server(() => {
    hilda = log_in("hilda")
    (asa, abe) = (add_assistant(hilda, "asa"), add_assistant(hilda, "abe"))
    expect offer_table(sign_up("ann"), slot(2)).status() == 403
    expect offer_table(asa, slot(0, 8)).contains("too_soon")
    expect offer_table(asa, slot(1, 9)).contains("too_soon")
    expect offer_table(asa, slot(2, 10)).status() == 201
    for hour in 9..=11 { expect offer_table(asa, slot(2, hour)).contains("overlap") }
    for hour in [12, 8] { expect offer_table(asa, slot(2, hour)).status() == 201 }
    expect offer_table(abe, slot(2, 10)).status() == 201

    listed = abe.get("/tables")
    expect listed.int_at("items.size") == 4
    expect listed.json_at("items.0.time") == json.encode(slot(2, 8))
  })
}

fn times_in(page: Reply) -> List<Span> {
  List.filled_by(page.int_at("items.size"), i => {
    json.try_decode<Span>(page.json_at("items.{i}.time")) else panic("it has a time")
  })
}

test "tables are listed by their start, a page at a time" {
  with_server(() => {
    hilda = open_small_study().hilda
    for day in [3, 1, 2] { expect offer_table(hilda, slot(day)).status() == 201 }
    first = hilda.get("/tables?limit=2")
    expect times_in(first) == [slot(1), slot(2)]
    last = hilda.get("/tables?limit=2&from={first.text_at("next")}")
    expect times_in(last) == [slot(3)] and last.json_at("next") == "null"
    for limit in [0, 201] { expect hilda.get("/tables?limit={limit}").status() == 400 }
  })
}

// From 08:00 to 20:00.
fn long_day(day: Int) -> Span {
  Span { starts: slot(day, 8).starts, ends: slot(day, 20).starts }
}

test "a table lasts at most 12 hours" {
  with_server(() => {
    asa = open_short_study().asa
    expect offer_table(asa, long_day(1)).status() == 201
    for day in [1, 2] {
      refusal = offer_table(asa, Span { ..long_day(day), ends: long_day(day).ends + 1s })
      expect refusal.status() == 400 and refusal.text_at("error") == "too_long"
    }

    begun = Span { ..long_day(0), ends: long_day(365).ends }
    expect offer_table(asa, begun).text_at("error") == "too_soon"
    expect booked_tables(asa) == [false]
  })
}

test "a table that has begun only blocks another if it has a session" {
  with_server(() => {
    asa = open_short_study().asa
    is_booked = each(false, true)
    if is_booked {
      for name in ["ann", "bo"] { _ = enroll(name) }
    }

    _ = offer_table(asa, long_day(1))
    wait_until(slot(1, 9).starts)
    reply = offer_table(asa, slot(1, 14))
    expect reply.status() == if is_booked { 409 } else { 201 }
    expect reply.contains("overlap") == is_booked
  })
}

test "a table blocks its assistant until its end, even once its session is reported" {
  with_server(() => {
    asa = open_short_study().asa
    (ann, _) = (enroll("ann"), enroll("bo"))
    _ = offer_table(asa, long_day(1))
    wait_until(slot(1, 9).starts)
    id = latest(ann, "id")
    report = if each(false, true) {
      report_played(asa, id)
    } else {
      report_missed(asa, id, absent: ["first", "second"])
    }

    expect report.status() == 204
    expect offer_table(asa, slot(1, 19)).text_at("error") == "overlap"
    expect offer_table(asa, slot(1, 20)).status() == 201
  })
}

// The times of the tables that an assistant has to be at, or may yet: those that are listed as
// upcoming, and those of the sessions that weren't canceled.
fn commitments(staff: TestClient) -> List<Span> {
  wait(2s)
  [
    "/tables?", "/sessions?status=booked&", "/sessions?status=played&", "/sessions?status=missed&",
  ].flat_map(path => times_in(staff.get("{path}limit=200")))
}

test "a table is refused as an overlap just if its assistant is needed at another" (seed: u64) {
  set_time_limit(120s)
  with_server(() => {
    asa = open_short_study().asa
    var rng = random.new(seed), hour = 9, ids = List<Text>()
    for step in 0..40 {
      match rng.below(10) {
        0..=2 => {
          hour += 1 + rng.below(4)
          wait_until(slot(0, hour).starts)
        }
        3 => for name in ["ann{step}", "bo{step}"] { _ = enroll(name) }
        4 => if rng.choice(ids) is some(id) { _ = withdraw_table(asa, id) }
        else => {
          starts = slot(0, hour + 1 + rng.below(8)).starts
          time = Span { starts, ends: starts + 1h * (1 + rng.below(12)) }
          is_needed = commitments(asa).any(own => own.starts < time.ends and starts < own.ends)
          reply = offer_table(asa, time)
          expect reply.status() == if is_needed { 409 } else { 201 }
          if not is_needed { ids.push(reply.text_at("id")) }
        }
      }
    }
  })
}

test "withdrawing a table moves its players, unless it has begun" {
  with_server(() => {
    Staff { hilda, asa } = open_study()
    (ann, _) = (enroll("ann"), enroll("bo"))
    ids = [2, 3].map(day => offer_table(asa, slot(day)).text_at("id"))
    expect history(ann) == ["booked 1"]
    expect withdraw_table(add_assistant(hilda, "abe"), ids[0]).status() == 403
    expect withdraw_table(asa, ids[0]).status() == 204
    expect history(ann) == ["canceled 1", "booked 1"] and booked_tables(asa) == [true]

    wait_until(slot(3).starts)
    expect withdraw_table(asa, ids[1]).contains("begun")
  })
}
