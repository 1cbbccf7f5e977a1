// The times that volunteers offer, and their quotas.
import json
import random
import server/scenarios
import /src/main { with_server }
import /src/spans { Span }
import ./calendar { slot, whole_month }
import ./reading { has_times, history, latest, refusal_of, shown_times }
import ./steps { add_assistant, drop_out, enroll, log_in, offer_table, offer_times, sign_up }
import ./studies { book_monday, Monday, open_short_study, open_study }

with scenarios

test "a volunteer's times are merged, and replace their earlier ones" {
  with_server(() => {
    ann = sign_up("ann")
    expect ann.get("/me/times").int_at("times.size") == 0
    expect offer_times(ann, [slot(9)]).status() == 200
    expect offer_times(ann, [slot(3), slot(2, 12), slot(2, 10)]).status() == 200
    joined = Span { starts: slot(2, 10).starts, ends: slot(2, 12).ends }
    expect ann.get("/me/times").json_at("times") == json.encode([joined, slot(3)])

    empty = `{"times":[{"starts":"2027-03-05T10:00:00Z","ends":"2027-03-05T12:00:00+02:00"}]}`
    expect ann.put("/me/times", empty).status() == 400
    expect offer_times(ann, List.filled_by(201, day => slot(day))).status() == 400
    expect offer_times(add_assistant(log_in("hilda"), "asa"), [slot(2)]).status() == 403
  })
}

test "saving an empty list of times doesn't start a volunteer's wait" {
  with_server(() => {
    asa = open_study().asa
    cy = enroll("cy", [])
    expect asa.get("/progress").int_at("orders.0.active") == 0

    (ann, bo) = (enroll("ann"), enroll("bo"))
    expect offer_times(cy, [whole_month()]).status() == 200
    _ = offer_table(asa, slot(2))
    expect [ann, bo, cy].map(player => history(player).size) == [1, 1, 0]
  })
}

// From 08:00 to 14:00 on each of this many days.
fn mornings(count: Int) -> List<Span> {
  List.filled_by(count, day => Span { starts: slot(day, 8).starts, ends: slot(day, 14).starts })
}

test "a volunteer can save as many times as a drop-out has left them, and no more" {
  with_server(() => {
    Monday { asa, ann, bo, id, .. } = book_monday()
    expect offer_times(ann, mornings(200)).status() == 200
    expect drop_out(ann, id).status() == 204
    own = shown_times(ann)
    expect own.size == 201 and offer_times(ann, own).status() == 200

    refusal = offer_times(ann, own + [slot(300)])
    expect refusal_of(refusal) == "400 bad_request" and refusal.text_at("field") == "times"
    expect has_times(ann, own)
    for other in [bo, asa] { expect offer_times(other, own).status() == 400 }
    expect offer_times(ann, own[..150]).status() == 200 and offer_times(ann, own).status() == 400
  })
}

// Each day, a drop-out splits one of Ann's times. She then saves them as they are, and with a few
// more or less.
test "a save is refused just if it has over 200 times, and more than are shown" (seed: u64) {
  set_time_limit(120s)
  with_server(() => {
    asa = open_short_study().asa
    var rng = random.new(seed)
    (ann, _) = (enroll("ann", mornings(200 - rng.below(3))), enroll("bo"))
    for day in 0..8 {
      _ = offer_table(asa, slot(day))
      expect drop_out(ann, latest(ann, "id")).status() == 204
      own = shown_times(ann)
      expect offer_times(ann, own).status() == 200 and has_times(ann, own)

      count = own.size + rng.below(4) - 1
      sent = own.first_items(count)
        + List.filled_by(max(count - own.size, 0), i => slot(300 + 2 * day + i))
      is_allowed = count <= 200 or count <= own.size
      expect offer_times(ann, sent).status() == if is_allowed { 200 } else { 400 }
      expect has_times(ann, if is_allowed { sent } else { own })
    }
  })
}

test "nobody can fill the store by dropping out and offering again" {
  set_time_limit(120s)
  with_server(() => {
    asa = open_study().asa
    (ann, _) = (sign_up("ann"), enroll("bo"))
    _ = offer_table(asa, slot(2))
    for _ in 0..1_000 {
      expect offer_times(ann, [slot(2)]).status() == 200
      expect drop_out(ann, latest(ann, "id")).status() == 204
    }

    expect offer_times(ann, [slot(2)]).contains("too_many_drop_outs")
    expect offer_times(ann, []).status() == 200
    expect offer_times(log_in("bo"), [slot(2)]).status() == 200
  })
}
