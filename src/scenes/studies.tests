// The studies that scenes start from.
import server/scenarios { TestClient }
import /src/spans { Span }
import ./calendar { slot, wait_until, whole_week }
import ./reading { history, latest }
import ./steps { add_assistant, add_version, enroll, log_in, offer_table, report_played, set_terms }

// Hilda is the historian, and Asa an assistant.
pub data Staff { hilda: TestClient, asa: TestClient }

// Opens a study with two versions, on the default terms.
pub fn open_study() -> Staff {
  hilda = log_in("hilda")
  for name in ["Race", "Siege"] { expect add_version(hilda, name).status() == 201 }
  Staff { hilda, asa: add_assistant(hilda, "asa") }
}

// The same, with a gap of an hour, and no notice or patience.
pub fn open_short_study() -> Staff {
  staff = open_study()
  expect set_terms(staff.hilda, gap: 1, notice: 0, patience: 0).status() == 200
  staff
}

// A study on those terms with just one version, in which Hilda is her own assistant.
pub fn open_small_study() -> Staff {
  hilda = log_in("hilda")
  expect add_version(hilda, "Race").status() == 201
  expect set_terms(hilda, gap: 1, notice: 0, patience: 0).status() == 200
  Staff { hilda, asa: hilda }
}

// Ann and Bo's session, with its id.
pub data Monday { hilda: TestClient, asa: TestClient, ann: TestClient, bo: TestClient, id: Text }

pub fn book_monday(offered: Span = whole_week()) -> Monday {
  book_monday_in(open_short_study(), offered)
}

// Ann and Bo offer this time, and are booked for version 1 at the assistant's table, at 10:00 on
// Monday. Ann moves first.
pub fn book_monday_in(study: Staff, offered: Span = whole_week()) -> Monday {
  Staff { hilda, asa } = study
  (ann, bo) = (enroll("ann", [offered]), enroll("bo", [offered]))
  _ = offer_table(asa, slot(0))
  expect history(ann) == ["booked 1"] and latest(ann, "side") == "first"
  Monday { hilda, asa, ann, bo, id: latest(ann, "id") }
}

// Waits for the end of Monday's session, and reports that Ann won.
pub fn finish_monday(staff: TestClient, id: Str) {
  wait_until(slot(0).ends)
  expect report_played(staff, id, "first_won", "Close game").status() == 204
}

// `monday` and `later` are the ids of Ann and Bo's two sessions.
pub data Rematch {
  hilda: TestClient,
  asa: TestClient,
  ann: TestClient,
  bo: TestClient,
  monday: Text,
  later: Text,
}

// Ann and Bo play on Monday, and are then booked for version 2 at this time.
pub fn book_rematch(time: Span) -> Rematch {
  Monday { hilda, asa, ann, bo, id: monday } = book_monday()
  finish_monday(asa, monday)
  _ = offer_table(asa, time)
  wait_until(time.starts - 24h)  // A rematch waits for the last call.
  expect history(ann) == ["played 1", "booked 2"]
  Rematch { hilda, asa, ann, bo, monday, later: latest(ann, "id") }
}
