// Setting the gap, the notice and the patience.
import server/scenarios
import /src/main { with_server }
import ./calendar { slot, wait_until }
import ./reading { booked_tables, latest }
import ./steps { enroll, log_in, offer_table, report_played, set_terms }
import ./studies { open_study, Staff }

with scenarios

test "the historian sets the terms, and the gap is fixed by the first booking" {
  with_server(() => {
    Staff { hilda, asa } = open_study()
    (ann, _) = (enroll("ann"), enroll("bo"))
    expect ann.get("/terms").body == `{"gap_hours":48,"notice_hours":24,"patience_hours":120}`
    expect set_terms(hilda, gap: 0, notice: 0, patience: 0).status() == 400
    expect set_terms(hilda, gap: 2, notice: 0, patience: 0).status() == 200
    for hour in [10, 12, 14] { _ = offer_table(asa, slot(0, hour)) }
    wait_until(slot(0).starts)
    _ = report_played(asa, latest(ann, "id"))
    expect booked_tables(asa) == [false, true]
    expect set_terms(hilda, gap: 3, notice: 0, patience: 0).contains("gap_is_fixed")
    expect set_terms(hilda, gap: 2, notice: 6, patience: 0).status() == 200
  })
}

test "each term has to be sent, and is at most a year" {
  with_server(() => {
    hilda = log_in("hilda")
    expect set_terms(hilda, gap: 8_760, notice: 8_760, patience: 8_760).status() == 200
    for refused in [
      set_terms(hilda, gap: 8_761, notice: 8_760, patience: 8_760),
      set_terms(hilda, gap: 8_760, notice: 8_761, patience: 8_760),
      set_terms(hilda, gap: 8_760, notice: 8_760, patience: 8_761),
      hilda.put("/terms", `{"notice_hours":1,"patience_hours":1}`),
      hilda.put("/terms", `{"gap_hours":1,"patience_hours":1}`),
      hilda.put("/terms", `{"gap_hours":1,"notice_hours":1}`),
    ] {
      expect refused.status() == 400
    }

    expect hilda.get("/terms").body
      == `{"gap_hours":8760,"notice_hours":8760,"patience_hours":8760}`
  })
}

test "a table is tried again when the historian shortens the study's patience" {
  with_server(() => {
    Staff { hilda, asa } = open_study()
    (ann, _) = (enroll("ann"), enroll("bo"))
    for day in [2, 5] { _ = offer_table(asa, slot(day)) }
    wait_until(slot(2).ends)
    _ = report_played(asa, latest(ann, "id"))
    wait_until(slot(3).ends)
    expect booked_tables(asa) == [false]
    _ = set_terms(hilda, gap: 48, notice: 24, patience: 0)
    expect booked_tables(asa) == [true]
  })
}
