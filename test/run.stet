// Takes the built server through one session on real sockets, files and time, with the largest
// inputs that its routes allow. Its path is in PROGRAM, and its address in URL.
import exec
import json { Json }
import settings
import tasks
import web

data Span is Json { starts: Moment, ends: Moment }

const password = "a long password"

// Starts the server, and waits until it says that it's ready.
fn start() -> exec.Child {
  program = settings.program("PROGRAM") else panic("PROGRAM isn't set")
  options = exec.Start {
    output: :pipe,
    error: :inherit,
    env: [
      exec.Variable { name: "HISTORIAN_NAME", value: "hilda" },
      exec.Variable { name: "HISTORIAN_PASSWORD", value: password },
    ],
    overrides: exec.any_environment(),
  }

  :started(server) = exec.start(program, options) else panic("the server didn't start")
  if Exec.stream(server, :output)?.next() is none { panic("the server didn't start") }
  server
}

fn call(client: web.Client, method: Literal, path: Url, body: Text) -> Text {
  client.request(path, web.Request { method, body: :json(body) }).body.utf8_lossy()
}

fn signed_in(path: Url, name: Str, own_password: Str = password) -> web.Client {
  url = settings.url("URL") else panic("URL isn't set")
  guest = web.Client { site: web.site(url) }
  reply = call(
    guest,
    "POST",
    path,
    json.object().put("name", name).put("password", own_password).finish(),
  )
  web.Client { ..guest, auth: web.bearer_from_secret(json.parse(reply).at("token").text(), url) }
}

fn main() {
  var server = start()
  hilda = signed_in("/login", "hilda")
  _ = call(hilda, "PUT", "/terms", `{"gap_hours":1,"notice_hours":0,"patience_hours":0}`)

  // JSON takes six bytes for each of these characters.
  version = json.object().put("name", "é".repeat(200)).put("rules", "\u{1}".repeat(50_000))
  _ = call(hilda, "POST", "/versions", version.finish())

  now = Clock.now()
  times = List.filled_by(200, day => Span { starts: now + 24h * day, ends: now + 24h * day + 8h })
  for name in ["ann", "bo"] {
    _ = call(
      signed_in("/join", name),
      "PUT",
      "/me/times",
      json.object().put("times", times).finish(),
    )
  }

  time = Span { starts: Clock.now() + 10s, ends: now + 1h }
  _ = call(
    hilda,
    "POST",
    "/tables",
    json.object().put("place", "é".repeat(200)).put("time", time).finish(),
  )
  _ = tasks.sleep(11s)

  // The historian sets the longest password that joining takes.
  longest = "ab3d".repeat(1_024)
  ann = json.parse(signed_in("/login", "ann").get("/me").body).at("id").text()
  _ = call(hilda, "PUT", "/people/{ann}/password", json.object().put("password", longest).finish())
  player = signed_in("/login", "ann", longest)

  // The booking is really on the disk.
  _ = exec.stop(server, :kill, 0s)
  server = start()
  sessions = hilda.get("/sessions").body
  id = json.parse(sessions).at("items").item(0).at("id").text()
  rating = json.object().put("score", 4).put("comment", "\u{1}".repeat(2_000))
  _ = call(player, "PUT", "/me/sessions/{id}/rating", rating.finish())
  report = json.object().put("outcome", "draw").put("notes", "a".repeat(10_000))
  _ = call(hilda, "POST", "/sessions/{id}/played", report.finish())
  if not hilda.get("/progress").body.contains(`"played":1,`) { panic("the game wasn't counted") }
  if not hilda.get("/comparison").body.contains(`"balanced_mean":4,`) { panic("there's no mean") }
  if not hilda.get("/results.csv").body.contains(",draw,4\n") { panic("the score wasn't exported") }

  correction = json.object().put("outcome", "unfinished").put("notes", "\u{1}".repeat(10_000))
  _ = call(hilda, "POST", "/sessions/{id}/correction", correction.finish())
  if not hilda.get("/results.csv").body.contains(",unfinished,4\n") { panic("it wasn't corrected") }

  if exec.stop(server, :term, 10s) is not :exited(0) { panic("the server didn't stop cleanly") }
}
