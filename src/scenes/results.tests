// The totals, the export and the comparison.
import server/scenarios { TestClient, wait }
import /src/main { with_server }
import /src/spans { Span }
import ./calendar { slot, wait_until }
import ./reading { history, id_of, latest }
import ./steps {
  add_version, enroll, log_in, offer_table, play, rate, remove, report_missed, report_played,
  retire, sign_up,
}
import ./studies { book_monday, Monday, open_short_study, open_study, Staff }

with scenarios

test "a study with no versions has nothing to compare, and no totals" {
  with_server(() => {
    hilda = log_in("hilda")
    expect hilda.get("/comparison").body == `{"shared_positions":[],"versions":[],"pairs":[]}`
    expect hilda.get("/comparison?versions=1").status() == 400
    expect hilda.get("/progress").body
      == `{"totals":[],"orders":[{"order":[],"active":0,"left":0,"lacking_next":[]}]}`
  })
}

test "the totals count only games played, and newcomers replace those who left" {
  with_server(() => {
    Staff { hilda, asa } = open_study()
    players = ["ann", "bo", "cy", "di", "ed", "flo"].map(name => enroll(name))
    for day in [2, 3, 4] { _ = offer_table(asa, slot(day)) }
    wait_until(slot(4).ends)
    _ = report_played(asa, latest(players[0], "id"), "first_won")
    _ = report_played(asa, latest(players[2], "id"), "unfinished")
    _ = report_missed(asa, latest(players[4], "id"), absent: [])
    progress = hilda.get("/progress")
    expect progress.json_at("totals.0")
      == `{"version":1,"played":1,"first_won":1,"second_won":0,"draw":0,"unfinished":0}`
    expect progress.json_at("totals.1")
      == `{"version":2,"played":1,"first_won":0,"second_won":0,"draw":0,"unfinished":1}`
    expect progress.json_at("orders.0") == `{"order":[],"active":2,"left":0,"lacking_next":[1,2]}`

    for player in players[2..4] { _ = remove(hilda, id_of(player)) }
    wait(1m)
    later = hilda.get("/progress")
    expect later.json_at("totals") == progress.json_at("totals")
    expect later.json_at("orders.0.lacking_next") == "[2]"
    expect later.json_at("orders.2") == `{"order":[2],"active":0,"left":2,"lacking_next":[1]}`
    _ = offer_table(asa, slot(7))
    expect history(players[4]) == ["missed 1", "booked 2"]
  })
}

data RatedStudy { hilda: TestClient, player_ids: List<Text> }

// Ann and Bo play version 1 and then 2, Cy and Di play 2 and then 1, and Eve and Flo play only 1.
// Their ids are in that order.
fn run_rated_study() -> RatedStudy {
  Staff { hilda, asa } = open_short_study()
  players = ["ann", "bo", "cy", "di", "eve", "flo"].map(name => sign_up(name))
  games: List<(Int, Str, List<Int>)> = [
    (0, "first_won", [2, 3]),
    (2, "second_won", [4, 2]),
    (4, "draw", [2]),
    (0, "unfinished", [5, 3]),
    (2, "draw", [5]),
  ]

  for day, (lead, outcome, scores) in games {
    id = play(asa, players[lead..lead + 2], slot(day), outcome)
    for i, score in scores {
      expect rate(players[lead + i], id, score, "Lovely").status() == 204
    }
  }

  RatedStudy { hilda, player_ids: players.map(id_of) }
}

const export_header = "session,starts,player,version,position,previous_version,side,result,score\n"

test "the export has a row for each player of each played session" {
  with_server(() => {
    RatedStudy { hilda, player_ids } = run_rated_study()
    rows = [
      (0, "1,1,,first,won,2"),
      (1, "1,1,,second,lost,3"),
      (2, "2,1,,first,lost,4"),
      (3, "2,1,,second,won,2"),
      (5, "1,1,,first,draw,"),
      (4, "1,1,,second,draw,2"),
      (1, "2,2,1,first,unfinished,3"),
      (0, "2,2,1,second,unfinished,5"),
      (3, "1,2,2,first,draw,"),
      (2, "1,2,2,second,draw,5"),
    ]

    listed = hilda.get("/sessions")
    var expected = copy export_header
    for i, (player, rest) in rows {
      (id, starts) =
        (listed.text_at("items.{i / 2}.id"), listed.text_at("items.{i / 2}.time.starts"))
      expected.add("{id},{starts},{player_ids[player]},{rest}\n")
    }

    export = hilda.get("/results.csv")
    expect export.header("content-type") == "text/csv" and export.body == expected
  })
}

test "the export goes by start and then by id, and writes a start as the other routes do" {
  with_server(() => {
    Staff { hilda, asa } = open_short_study()
    for number in 0..6 { _ = enroll("player{number}") }
    later = Span { ..slot(2), starts: slot(2).starts + each(0us, 500ms, 1us) }
    for (staff, time) in [(asa, later), (hilda, later), (asa, slot(1))] {
      _ = offer_table(staff, time)
      wait(2s)
    }

    wait_until(later.ends)
    listed = hilda.get("/sessions")
    ids = List.filled_by(3, i => listed.text_at("items.{i}.id"))
    expect ids[1] < ids[2] < ids[0]
    for id in ids.reversed() { expect report_played(hilda, id).status() == 204 }

    export = hilda.get("/results.csv").body
    expect export.lines().size == 7
    for i, line in export.lines()[1..] {
      expect line.starts_with("{ids[i / 2]},{listed.text_at("items.{i / 2}.time.starts")},")
    }
  })
}

fn unplayed_row(version: Int) -> Text {
  "\{\"version\":{version},"
    + `"players":0,"ratings":0,"mean":null,"balanced_mean":null,"positions":[]}`
}

test "the results are for historians, and leave out a session that's unreported or missed" {
  with_server(() => {
    Monday { hilda, asa, ann, id, .. } = book_monday(offered: slot(0))
    wait_until(slot(0).starts)
    expect rate(ann, id, 5).status() == 204
    for path in ["/comparison", "/comparison?versions=9", "/results.csv"] {
      for other in [asa, ann] { expect other.get(path).status() == 403 }
    }

    if each(false, true) {
      expect report_missed(asa, id, absent: ["first", "second"]).status() == 204
    }

    expect hilda.get("/results.csv").body == export_header
    compared = hilda.get("/comparison")
    expect compared.json_at("shared_positions") == "[]" and compared.json_at("pairs") == "[]"
    expect compared.json_at("versions") == "[{unplayed_row(1)},{unplayed_row(2)}]"
  })
}

test "the comparison gives each version's means, and who preferred which of each pair" {
  with_server(() => {
    compared = run_rated_study().hilda.get("/comparison")
    expect compared.json_at("shared_positions") == "[1,2]" and compared.int_at("versions.size") == 2
    expect compared.json_at("versions.0")
      == `{"version":1,"players":6,"ratings":4,"mean":3,"balanced_mean":3.67,"positions":[`
        + `{"position":1,"players":4,"ratings":3,"mean":2.33},`
        + `{"position":2,"players":2,"ratings":1,"mean":5}]}`
    expect compared.json_at("versions.1")
      == `{"version":2,"players":4,"ratings":4,"mean":3.5,"balanced_mean":3.5,"positions":[`
        + `{"position":1,"players":2,"ratings":2,"mean":3},`
        + `{"position":2,"players":2,"ratings":2,"mean":4}]}`
    expect compared.json_at("pairs")
      == `[{"earlier":1,"later":2,"prefer_earlier":0,"prefer_later":1,"ties":1},`
        + `{"earlier":2,"later":1,"prefer_earlier":0,"prefer_later":1,"ties":0}]`
  })
}

test "the comparison covers every version, retired or not, or just those that are listed" {
  with_server(() => {
    hilda = run_rated_study().hilda
    of_two = hilda.get("/comparison")
    _ = add_version(hilda, "Hunt")
    if each(false, true) {
      for id in 1..=3 { expect retire(hilda, id).status() == 204 }
    }

    of_three = hilda.get("/comparison")
    expect of_three.json_at("versions.2") == unplayed_row(3)
    expect of_three.json_at("shared_positions") == "[]"
    for i in 0..3 {
      expect of_three.json_at("versions.{i}.balanced_mean") == "null"
    }

    for listed in ["2,1", "1%2C2"] {
      expect hilda.get("/comparison?versions={listed}").body == of_two.body
    }

    of_one = hilda.get("/comparison?versions=1")
    expect of_one.json_at("shared_positions") == "[1,2]" and of_one.json_at("pairs") == "[]"
    expect of_one.json_at("versions") == "[{of_two.json_at("versions.0")}]"
    for listed in ["1,4", "1,1", "", ",", "1,", "one", "0", "-1", "1.0", "1,%202", "1&versions=2"] {
      expect hilda.get("/comparison?versions={listed}").status() == 400
    }
  })
}

test "someone who is removed still counts in the comparison and the export" {
  with_server(() => {
    RatedStudy { hilda, player_ids } = run_rated_study()
    paths = ["/comparison", "/results.csv"]
    before = paths.map(path => hilda.get(path).body)
    expect remove(hilda, player_ids[0]).status() == 204
    wait(1m)
    expect hilda.get("/sessions").json_at("items.3.second_rating") == `{"score":5,"comment":""}`
    expect paths.map(path => hilda.get(path).body) == before
  })
}
