// Scenes run the real server on a simulated network, disk and clock. Those here try every route,
// and src/scenes has the rest, with a file for each topic.
import server/access_test { Customer }
import server/request_search
import server/scenarios { TestClient }
import ./spans { Span }
import ./scenes/calendar { slot, wait_until }
import ./scenes/reading { id_of, latest }
import ./scenes/steps {
  add_assistant, add_version, drop_out, enroll, log_in, offer_table, offer_times, rate,
  set_password, set_terms, sign_up,
}

with scenarios

pub fn with_server(scene: fn()) {
  scenarios.run(
    main,
    settings: ["HISTORIAN_NAME=hilda", "HISTORIAN_PASSWORD=hilda password"],
    scene,
  )
}

// Returns a new volunteer who has rated a session that has just begun.
fn enroll_rater(name: Str, hilda: TestClient, assistant: TestClient) -> TestClient {
  time = Span { starts: Clock.now() + 1m, ends: Clock.now() + 2m }
  (rater, _) = (enroll(name, [time]), enroll("{name}_opponent", [time]))
  _ = set_terms(hilda, gap: 48, notice: 0, patience: 120)
  _ = offer_table(assistant, time)
  wait_until(time.starts)
  _ = set_terms(hilda, gap: 48, notice: 24, patience: 120)
  _ = rate(rater, latest(rater, "id"), 4, "{name} liked it")
  rater
}

// Makes one customer, and sends each route a request that works, for the next two tests to copy.
fn set_up_customer(name: Str) -> Customer {
  (volunteer, spare, hilda) = (sign_up(name), log_in(name), log_in("hilda"))
  assistant = add_assistant(hilda, "{name}_assistant")
  _ = offer_times(volunteer, [slot(2)])
  _ = offer_table(assistant, slot(2))
  _ = enroll("{name}_opponent", [slot(2)])
  for version in ["Race", "Siege"] { _ = add_version(hilda, "{name} {version}") }
  _ = set_password(hilda, id_of(sign_up("{name}_forgetful")))
  _ = drop_out(volunteer, latest(volunteer, "id"))
  _ = offer_times(volunteer, [slot(2)])
  rater = enroll_rater("{name}_rater", hilda, assistant)
  Customer {
    people: [volunteer, rater],
    staff: [hilda, assistant],
    staff_only: [
      "/progress", "PUT /terms", "/sessions/*", "/tables/*", "/versions/*", "/people/*",
      "/assistants/*", "/comparison", "/results.csv",
    ],
    refused: [
      (assistant, "PUT /terms"),
      (assistant, "POST /versions/*"),
      (assistant, "/people/*"),
      (assistant, "/assistants/*"),
      (assistant, "POST /sessions/:id/correction"),
      (assistant, "/comparison"),
      (assistant, "/results.csv"),
    ],
    leavers: [(spare, spare.new_request("POST", "/logout", ""))],
  }
}

test "each route keeps volunteers apart" {
  set_time_limit(5m)
  access_test.run(with_server, set_up_customer, [:shared_table("tables")])
}

test "no sequence of requests breaks a rule" (seed: request_search.Seed) {
  set_time_limit(120s)
  request_search.run(with_server, seed, set_up_customer)
}
