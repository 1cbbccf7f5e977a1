// Who can take a historian's access away.
import random
import tasks
import server/scenarios { move_clock, TestClient }
import /src/main { with_server }
import ./calendar { slot }
import ./reading { booked_tables, history, id_of, refusal_of }
import ./steps {
  add_historian, appoint, leave, log_in, offer_table, remove, restart_as, set_password, sign_up,
  try_login,
}
import ./studies { book_monday, Monday, open_small_study }

with scenarios

test "a historian is removed by one who was added later, and a restart doesn't bring her back" {
  with_server(() => {
    Monday { hilda, asa, ann, .. } = book_monday()
    expect offer_table(hilda, slot(4)).status() == 201
    hugo = add_historian("hugo")
    (hilda_id, hugo_id) = (id_of(hilda), id_of(hugo))
    for refused in [
      remove(hilda, hugo_id),
      remove(hugo, hugo_id),
      appoint(hugo, hilda_id),
      set_password(hugo, hilda_id),
    ] {
      expect refusal_of(refused) == "403 outranked"
    }

    expect booked_tables(asa) == [true, false]
    expect remove(hugo, hilda_id).status() == 204
    for _ in 0..2 {
      expect booked_tables(asa) == [true] and history(ann) == ["booked 1"]
      expect hilda.get("/me").status() == 401
      expect try_login("hilda", "hilda password").status() == 401
      restart_as("hilda")
    }
  })
}

test "the only historian may leave, and it takes a new name to have another" {
  with_server(() => {
    hilda = open_small_study().hilda
    for day in [3, 1, 2] { expect offer_table(hilda, slot(day)).status() == 201 }
    expect leave(hilda).status() == 204
    restart_as("hilda")
    expect try_login("hilda", "hilda password").status() == 401

    hugo = add_historian("hugo")
    expect hugo.get("/versions").text_at("items.0.name") == "Race"
    expect hugo.get("/tables").int_at("items.size") == 0
  })
}

test "a historian who was added with the clock set back is still the later one" {
  with_server(() => {
    hilda = log_in("hilda")
    move_clock(-3h)
    hugo = add_historian("hugo")
    expect refusal_of(remove(hilda, id_of(hugo))) == "403 outranked"
    expect remove(hugo, id_of(hilda)).status() == 204
  })
}

test "of two historians who remove each other at once, the later one stays" {
  with_server(() => {
    historians = [log_in("hilda"), add_historian("hugo")]
    ids = historians.map(id_of)
    replies =
      simulate(only: [], () => { tasks.map_index(2, i => remove(historians[i], ids[1 - i])) })

    expect replies[1].status() == 204
    expect historians.map(one => one.get("/me").status()) == [401, 200]
  })
}

// Neither the names nor the clock follow the order in which the historians are added.
test "a historian loses access just by leaving, or at the hands of a later one" (seed: u64) {
  set_time_limit(120s)
  with_server(() => {
    var rng = random.new(seed), historians: List<TestClient> = [log_in("hilda")]
    for number in 0..3 {
      _ = sign_up("player{number}")
      move_clock(1h * (rng.below(5) - 3))
      historians.push(add_historian("historian{rng.below(10)}{number}"))
    }

    ids = historians.map(id_of)
    passwords = historians.map(one => "{one.get("/me").text_at("name")} password")
    var has_access = List.filled(4, true)
    for _ in 0..12 {
      (by, target) = (rng.below(4), rng.below(4))
      (caller, id) = (historians[by], ids[target])
      (reply, is_allowed) = match rng.below(5) {
        0 => (appoint(caller, id), false)
        1 => (set_password(caller, id), false)
        2 if by == target => (leave(caller, passwords[by]), true)
        else => (remove(caller, id), target < by)
      }

      expect reply.status() == match (has_access[by], has_access[target], is_allowed) {
        (false, _, _) => 401
        (_, false, _) => 404
        (_, _, false) => 403
        else => 204
      }

      if reply.status() == 204 { has_access[target] = false }
      expect historians.map(one => one.get("/results.csv").status() == 200) == has_access
    }
  })
}
