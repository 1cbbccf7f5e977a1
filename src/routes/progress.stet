// What the study has gathered, and what it still lacks.
import json { Json }
import server/http { Request, Staff }
import server/verbs { Verbs }
import /src/diary { VersionId }
import /src/session { Outcome }
import /src/state { database, State }

pub fn add_routes(edit router: http.Router<Text>) { router.read("GET /progress", show) }

data Totals is Json {
  version: VersionId,
  played: Int,
  first_won: Int,
  second_won: Int,
  draw: Int,
  unfinished: Int,
}

fn totals(state: State, version: VersionId) -> Totals {
  counts =
    Outcome.all.map(outcome => state.sessions.count_by(it => it.outcome, (version, outcome.name)))
  Totals {
    version,
    played: counts.sum(),
    first_won: counts[Int(Outcome.first_won)],
    second_won: counts[Int(Outcome.second_won)],
    draw: counts[Int(Outcome.draw)],
    unfinished: counts[Int(Outcome.unfinished)],
  }
}

// The volunteers who have played just these versions, in this order.
data Cohort is Json {
  order: List<VersionId>,
  active: Int = 0,
  left: Int = 0,
  lacking_next: List<VersionId>,
}

fn cohorts(state: State) -> List<Cohort> {
  tally = state.tally()
  var by_order = Map<List<VersionId>, Cohort>()

  // Newcomers are always listed, to show what the next to join would be given.
  by_order[[]] = Cohort { order: [], lacking_next: tally.lacking_after([]) }
  for row in state.volunteers.all() {
    order = row.value().diary.order()
    edit cohort = by_order.get_or_insert_by(order, () => Cohort {
      order,
      lacking_next: tally.lacking_after(order),
    })

    if row.value().has_left { cohort.left += 1 } else { cohort.active += 1 }
  }

  by_order.values().sorted_by(cohort => cohort.order[..])
}

data Progress is Json { totals: List<Totals>, orders: List<Cohort> }

fn show(_: Staff<Text>, request: Request) -> Progress {
  database.read(request, state => Progress {
    totals: state.versions.all().map(row => totals(state, row.key())),
    orders: cohorts(state),
  })
}
