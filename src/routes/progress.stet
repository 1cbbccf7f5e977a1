// What the study has gathered, and what it still lacks.
import json { Json }
import server/http { Request, Staff }
import server/verbs { Verbs }
import /src/balance { Tally }
import /src/diary { VersionId }
import /src/session { Outcome }
import /src/state { database, State }

pub fn add_routes(edit router: http.Router<Text>) { router.read("GET /progress", show) }

data Totals is Json {
  version: VersionId,
  played: Int,
  first_won: Int,
  second_won: Int,
  draw: Int,
  unfinished: Int,
}

// How many sessions of this version were played to this outcome. The store counts no higher than
// 2^50.
spec fn games(state: State, version: VersionId, outcome: Outcome) -> Int {
  played = state.sessions.contents().filter((_, session) => {
    session.version == version and session.status == :played(outcome)
  })

  min(played.size(), 1 << 50)
}

fn count_games(state: State, version: VersionId, outcome: Outcome) -> Int {
  claim result == games(state, version, outcome)

  state.sessions.count_by(it => it.outcome, (version, outcome.name))
}

spec fn counts_each_game(totals: Totals, state: State) -> Bool {
  totals.first_won == games(state, totals.version, :first_won)
    and totals.second_won == games(state, totals.version, :second_won)
    and totals.draw == games(state, totals.version, :draw)
    and totals.unfinished == games(state, totals.version, :unfinished)
    and totals.played == totals.first_won + totals.second_won + totals.draw + totals.unfinished
}

fn totals_of(state: State, version: VersionId) -> Totals {
  claim result.version == version and counts_each_game(result, state)

  first_won = count_games(state, version, :first_won)
  second_won = count_games(state, version, :second_won)
  draw = count_games(state, version, :draw)
  unfinished = count_games(state, version, :unfinished)
  played = first_won + second_won + draw + unfinished
  Totals { version, played, first_won, second_won, draw, unfinished }
}

// The volunteers who have played just these versions, in this order.
data Cohort is Json {
  order: List<VersionId>,
  active: Int = 0,
  left: Int = 0,
  lacking_next: List<VersionId>,
}

fn cohorts(state: State) -> List<Cohort> {
  tally = Tally.of(state)
  var by_order = Map<List<VersionId>, Cohort>()

  // Newcomers are always listed, to show what the next to join would be given.
  by_order[[]] = Cohort { order: [], lacking_next: tally.lacking_after([]) }
  for row in state.volunteers.all() {
    order = row.value().diary.order()
    edit cohort = by_order.get_or_insert_by(order, () => Cohort {
      order,
      lacking_next: tally.lacking_after(order),
    })

    if row.value().has_left { cohort.left += 1 } else { cohort.active += 1 }
  }

  by_order.values().sorted_by(cohort => cohort.order[..])
}

data Progress is Json { totals: List<Totals>, orders: List<Cohort> }

fn progress(state: State) -> Progress {
  // Each version has its totals, which count every session that was played and no other.
  claim result.totals.map(totals => totals.version) == state.versions.entries().map(row => row.0)
  claim every totals in result.totals { counts_each_game(totals, state) }

  Progress {
    totals: state.versions.all().keys().map(version => totals_of(state, version)),
    orders: cohorts(state),
  }
}

fn show(_: Staff<Text>, request: Request) -> Progress { database.read(request, progress) }
