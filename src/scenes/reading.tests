// What scenes read back from the server.
import json
import server/scenarios { Reply, TestClient, wait }
import /src/spans { Span }

pub fn refusal_of(reply: Reply) -> Text { "{reply.status()} {reply.text_at("error")}" }

pub fn id_of(client: TestClient) -> Text { client.get("/me").text_at("id") }

pub fn shown_times(player: TestClient) -> List<Span> {
  json.try_decode<List<Span>>(player.get("/me/times").json_at("times")) else panic("it has times")
}

pub fn has_times(player: TestClient, times: List<Span>) -> Bool {
  player.get("/me/times").json_at("times") == json.encode(times)
}

// A player's sessions from first to last, each as its status and version, as in "played 2".
pub fn history(player: TestClient) -> List<Text> {
  wait(2s)
  own = player.get("/me/sessions")
  List
    .filled_by(own.int_at("items.size"), i => {
      "{own.text_at("items.{i}.status")} {own.int_at("items.{i}.version")}"
    })
    .reversed()
}

// A field of the player's latest session.
pub fn latest(player: TestClient, field: Str) -> Text {
  wait(2s)
  player.get("/me/sessions").text_at("items.0.{field}")
}

// A field of one of the player's sessions, as JSON.
pub fn own_field(player: TestClient, id: Str, field: Str) -> Text {
  own = player.get("/me/sessions")
  ids = List.filled_by(own.int_at("items.size"), i => own.text_at("items.{i}.id"))
  own.json_at("items.{ids.find(id) else panic("it's their session")}.{field}")
}

// Gives the booking job time to run first.
pub fn booked_tables(staff: TestClient) -> List<Bool> {
  wait(2s)
  listed = staff.get("/tables")
  List.filled_by(listed.int_at("items.size"), i => listed.json_at("items.{i}.session") != "null")
}

pub fn retired_versions(staff: TestClient) -> List<Bool> {
  listed = staff.get("/versions")
  List.filled_by(listed.int_at("items.size"), i => listed.json_at("items.{i}.retired") == "true")
}

// Version 1's totals that aren't 0, as in "played 1, draw 1".
pub fn first_totals(staff: TestClient) -> Text {
  progress = staff.get("/progress")
  ["played", "first_won", "second_won", "draw", "unfinished"]
    .map(field => "{field} {progress.int_at("totals.0.{field}")}")
    .filter(total => not total.ends_with(" 0"))
    .join(", ")
}

// All that a historian is shown of the sessions.
pub fn records(hilda: TestClient) -> List<Text> {
  wait(2s)
  ["/sessions", "/progress", "/comparison", "/results.csv"].map(path => hilda.get(path).body)
}
