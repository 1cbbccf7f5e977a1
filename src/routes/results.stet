// What the study has found, which only a historian may see.
import csv
import server/http { Request, Response }
import server/verbs { Verbs }
import /src/access { Historian }
import /src/plays { Play }
import /src/state { database }

pub fn add_routes(edit router: http.Router<Text>) { router.read("GET /results.csv", export) }

fn export(_: Historian, request: Request) -> Response {
  text = database.read(request, state => to_csv(plays.all(state)))
  http.bytes(200, "text/csv", text.into_bytes())
}

// No cell has text that anyone typed, so a spreadsheet finds no formula to run.
fn to_csv(rows: [Play]) -> Text {
  var out = csv.Writer.for_programs(',', line_ending: :lf)
  out.write_header<Play>()
  for row in rows {
    out.write_record(row) catch _ { panic("each of a play's fields fits a cell") }
  }

  out.take_text()
}
