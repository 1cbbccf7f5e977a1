// What the study has found, which only a historian may see.
import csv
import error
import server/http { Request, Response }
import server/verbs { Verbs }
import /src/access { Historian }
import /src/comparison { Comparison }
import /src/diary { VersionId }
import /src/plays { Play }
import /src/state { database, State }

pub fn add_routes(edit router: http.Router<Text>) {
  router.read("GET /comparison", compare)
  router.read("GET /results.csv", export)
}

data ComparisonQuery { versions: Text? = none }
ComparisonQuery is http.Query { null_is_none = false }

fn compare(_: Historian, request: Request, query: ComparisonQuery) -> Comparison {
  database.read(request, state => {
    covered = covered_versions(state, query)
    comparison.compare(plays.all(state), covered)
  })
}

fn covered_versions(state: State, query: ComparisonQuery) -> List<VersionId> {
  known = state.versions.all().keys()
  listed = query.versions else return known
  numbers = listed.split(',').list()
  covered = known.filter(version => numbers.has("{version}"))

  // A number that's malformed, unknown or repeated has added nothing.
  error.check(covered.size == numbers.size, "List versions by number, once each, as in 1,3.")
  covered
}

fn export(_: Historian, request: Request) -> Response {
  text = database.read(request, state => to_csv(plays.all(state)))
  http.bytes(200, "text/csv", text.into_bytes())
}

// No cell has text that anyone typed, so a spreadsheet finds no formula to run.
fn to_csv(rows: [Play]) -> Text {
  var out = csv.Writer.for_programs(',', line_ending: :lf)
  out.write_header<Play>()
  for row in rows {
    out.write_record(row) catch _ { panic("each of a play's fields fits a cell") }
  }

  out.take_text()
}
