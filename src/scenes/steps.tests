// What people do in a scene, with one helper for each step. One that returns the Reply leaves its
// caller to check it.
import json
import server/scenarios { anonymous, as_user, kill, Reply, start, TestClient }
import /src/spans { Span }
import ./calendar { wait_until, whole_month }
import ./reading { id_of, latest }

pub fn sign_up(name: Str) -> TestClient {
  as_user(name).with_login(anonymous().post("/join", "name={name}&password={name}+password", :form))
}

pub fn try_login(name: Str, password: Str) -> Reply {
  anonymous().post("/login", json.object().put("name", name).put("password", password).finish())
}

pub fn log_in(name: Str) -> TestClient {
  as_user(name)
    .with_login(anonymous().post("/login", "name={name}&password={name}+password", :form))
}

pub fn appoint(caller: TestClient, id: Str) -> Reply { caller.put("/assistants/{id}", "") }

pub fn add_assistant(hilda: TestClient, name: Str) -> TestClient {
  assistant = sign_up(name)
  expect appoint(hilda, id_of(assistant)).status() == 204
  assistant
}

pub fn set_password(caller: TestClient, id: Str, password: Str = "another long one") -> Reply {
  caller.put("/people/{id}/password", json.object().put("password", password).finish())
}

pub fn remove(caller: TestClient, id: Str) -> Reply { caller.delete("/people/{id}") }

pub fn leave(client: TestClient, password: Text? = none) -> Reply {
  sent = password else return client.delete("/me")
  client.call("DELETE", "/me", json.object().put("password", sent).finish())
}

pub fn kill_and_restart() {
  kill()
  start([])
}

// Restarts the server with this historian's name and password.
pub fn restart_as(name: Str) {
  start(["HISTORIAN_NAME={name}", "HISTORIAN_PASSWORD={name} password"])
}

pub fn add_historian(name: Str) -> TestClient {
  restart_as(name)
  log_in(name)
}

pub fn add_version(client: TestClient, name: Str, rules: Str = "Throw four sticks.") -> Reply {
  client.post("/versions", json.object().put("name", name).put("rules", rules).finish())
}

pub fn retire(caller: TestClient, version: Int) -> Reply {
  caller.post("/versions/{version}/retire", "")
}

pub fn restore(caller: TestClient, version: Int) -> Reply {
  caller.post("/versions/{version}/restore", "")
}

pub fn set_terms(client: TestClient, gap: Int, notice: Int, patience: Int) -> Reply {
  body =
    json.object().put("gap_hours", gap).put("notice_hours", notice).put("patience_hours", patience)
  client.put("/terms", body.finish())
}

pub fn offer_times(client: TestClient, times: List<Span>) -> Reply {
  client.put("/me/times", json.object().put("times", times).finish())
}

pub fn enroll(name: Str, times: List<Span> = [whole_month()]) -> TestClient {
  client = sign_up(name)
  expect offer_times(client, times).status() == 200
  client
}

pub fn offer_table(client: TestClient, time: Span) -> Reply {
  client.post("/tables", json.object().put("place", "Library").put("time", time).finish())
}

pub fn withdraw_table(caller: TestClient, id: Str) -> Reply { caller.delete("/tables/{id}") }

pub fn drop_out(player: TestClient, id: Str) -> Reply {
  player.post("/me/sessions/{id}/drop-out", "")
}

pub fn report_played(
  staff: TestClient,
  id: Str,
  outcome: Str = "draw",
  notes: Str = "A slow opening.",
) -> Reply {
  report = json.object().put("outcome", outcome).put("notes", notes)
  staff.post("/sessions/{id}/played", report.finish())
}

pub fn report_missed(staff: TestClient, id: Str, absent: List<Str>, notes: Text? = none) -> Reply {
  var report = json.object().put("absent", absent)
  if notes is some(text) { report = report.put("notes", text) }
  staff.post("/sessions/{id}/missed", report.finish())
}

// Has these two play each other, and returns the session's id once it's reported.
pub fn play(staff: TestClient, pair: [TestClient], time: Span, outcome: Str = "draw") -> Text {
  for player in pair { expect offer_times(player, [time]).status() == 200 }
  expect offer_table(staff, time).status() == 201
  wait_until(time.starts)
  id = latest(pair[0], "id")
  expect report_played(staff, id, outcome).status() == 204
  id
}

pub fn correct(caller: TestClient, id: Str, outcome: Str, notes: Text? = none) -> Reply {
  var correction = json.object().put("outcome", outcome)
  if notes is some(text) { correction = correction.put("notes", text) }
  caller.post("/sessions/{id}/correction", correction.finish())
}

pub fn rate(player: TestClient, id: Str, score: Int, comment: Text? = none) -> Reply {
  var rating = json.object().put("score", score)
  if comment is some(text) { rating = rating.put("comment", text) }
  player.put("/me/sessions/{id}/rating", rating.finish())
}
