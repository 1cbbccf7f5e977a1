// What becomes of the bookings and tables of someone who leaves the study.
import server/scenarios { wait }
import /src/main { with_server }
import ./calendar { slot, wait_until }
import ./reading { booked_tables, history, id_of, latest }
import ./steps { appoint, enroll, leave, offer_table, offer_times, remove, report_played, sign_up }
import ./studies { open_study, Staff }

with scenarios

test "a volunteer who leaves, is removed or joins the staff gives up their seat" {
  with_server(() => {
    Staff { hilda, asa } = open_study()
    (ann, bo, cy) = (enroll("ann"), enroll("bo"), enroll("cy"))
    _ = offer_table(asa, slot(2))
    expect history(ann) == ["booked 1"]
    reply = match each(0..3) {
      0 => leave(ann)
      1 => remove(hilda, id_of(ann))
      else => appoint(hilda, id_of(ann))
    }

    expect reply.status() == 204
    expect history(bo) == ["canceled 1", "booked 1"] and history(cy) == ["booked 1"]
  })
}

test "once someone has left or been removed, no session is booked with them" {
  with_server(() => {
    Staff { hilda, asa } = open_study()
    (ann, bo) = (enroll("ann"), sign_up("bo"))
    _ = offer_table(asa, slot(2))
    (leaver, is_removed) = (each(ann, asa), each(false, true))
    id = id_of(leaver)
    wait(2s)
    simulate(only: [], () => {
      reply = if is_removed { remove(hilda, id) } else { leave(leaver) }
      expect reply.status() == 204
      expect offer_times(bo, [slot(2)]).status() == 200
    })

    expect history(bo).is_empty()
  })
}

test "a session that has begun can be reported after its assistant and a player have left" {
  with_server(() => {
    Staff { hilda, asa } = open_study()
    (ann, bo, cy, _) = (enroll("ann"), enroll("bo"), enroll("cy"), enroll("di"))
    for day in [2, 3] { _ = offer_table(asa, slot(day)) }
    expect appoint(hilda, id_of(asa)).status() == 204
    expect booked_tables(hilda) == [true, true]

    wait_until(slot(2).ends)
    expect leave(ann).status() == 403
    expect leave(ann, "ann password").status() == 204
    expect remove(hilda, id_of(asa)).status() == 204
    expect history(cy) == ["canceled 2"] and booked_tables(hilda).is_empty()
    expect report_played(hilda, latest(bo, "id")).status() == 204
    expect hilda.get("/sessions?status=played").json_at("items.0.first.name") == "null"
  })
}
