// Works out which orders of play the study still lacks.
import ./diary { VersionId }
import ./orders
import ./state { State }
import ./volunteer { Volunteer }

// How well the study is supplied with one version as someone's next. Lower means more lacking.
pub data Supply {
  // How many more people have taken this way on from the same history than have taken the rarest.
  surplus: Int,
  // How many have the version at this position, after any history. This keeps the positions even
  // when there are too few volunteers to fill every order.
  at_position: Int,
}

// Bookings count here along with games, or every pair that was booked at once would fill the same
// hole.
pub type Tally {
  versions: List<VersionId>,
  beginnings: Map<List<VersionId>, Int> = Map(),  // how many people's orders begin this way
  positions: Map<(Int, VersionId), Int> = Map(),
}

fn Tally.new(versions: [VersionId]) -> Tally { Tally { versions } }

spec fn Tally.count(self, beginning: [VersionId]) -> Int { @beginnings.get(beginning) else 0 }

// Whether it has the study's open versions, and its true count of each beginning of an order.
pub spec fn Tally.is_of(self, state: State) -> Bool {
  @versions == orders.open_versions(state) and every beginning: List<VersionId> {
    if beginning.size > 0 {
      @count(beginning)
        == state.volunteers.entries().count(row => orders.follows(row.1, beginning, @versions))
    }
  }
}

pub fn Tally.of(state: State) -> Tally {
  claim result.is_of(state)

  // This goes by the keys, since a proof can't count the rows that a `for` has walked.
  var tally = Tally(state.open_versions())
  spec people = state.volunteers.entries()
  for done, id in state.volunteers.all().keys() {
    invariant every beginning: List<VersionId> {
      if beginning.size > 0 {
        tally.count(beginning)
          == people[..done].count(row => orders.follows(row.1, beginning, tally.versions))
      }
    }

    _ = state.volunteers.read(id, person => tally.add(person))
  }

  tally
}

fn Tally.add(edit self, volunteer: Volunteer) {
  claim @versions == old @versions
  claim every beginning: List<VersionId> {
    if beginning.size > 0 and (old self).count(beginning) < Int.max_value() {
      @count(beginning)
        == (old self).count(beginning) + Int(orders.follows(volunteer, beginning, @versions))
    }
  }

  var order = volunteer.diary.order()
  if volunteer.diary.booked is some(game) { order.push(game.version) }

  // Someone who left partway will never complete their order, so the study still lacks it.
  is_abandoned = volunteer.has_left and not @versions.all(version => order.has(version))
  prove order == orders.order_of(volunteer)
  for position, version in order {
    invariant @versions == old @versions

    @positions.increment((position, version))
    if not is_abandoned { @beginnings.increment(order[..position + 1]) }
  }
}

const max_list_size = 1 << 48  // A tally has no count for an order that's too long to be a key.

spec fn Tally.surplus(self, history: [VersionId], next: VersionId) -> Int {
  remaining = @versions.filter(version => not history.has(version))
  @count(history + [next]) - orders.least(remaining.map(version => @count(history + [version])))
}

pub proof fn surplus_is_true(
  tally: Tally,
  state: State,
  history: List<VersionId>,
  next: VersionId,
) {
  require tally.is_of(state) and history.size < max_list_size
  claim tally.surplus(history, next) == orders.surplus(state, history, next)

  prove every version: VersionId {
    tally.count(history + [version]) == orders.followers(state, history, version)
  }

  remaining = orders.open_versions(state).filter(version => not history.has(version))
  prove remaining.map(version => tally.count(history + [version]))
    == remaining.map(version => orders.followers(state, history, version))
}

// Has an entry for each version that someone with this history has yet to play.
pub fn Tally.supply_after(self, history: [VersionId]) -> Map<VersionId, Supply> {
  claim every version: VersionId {
    result.has(version) == (@versions.has(version) and not history.has(version))
  }

  claim every version, supply in result { supply.surplus == @surplus(history, version) }
  claim result.is_empty() or history.size < max_list_size

  remaining = @versions.filter(version => not history.has(version))
  counts = remaining.map(version => @beginnings.get(history + [version]) else 0)
  prove counts == remaining.map(version => @count(history + [version]))
  fewest = counts.min() else 0
  var supply = Map<VersionId, Supply>()
  for i, version in remaining {
    invariant every one: VersionId { supply.has(one) == remaining[..i].has(one) }
    invariant every one, own in supply { own.surplus == @count(history + [one]) - fewest }

    at_position = @positions.get((history.size, version)) else 0
    supply[version] = Supply { surplus: counts[i] - fewest, at_position }
  }

  supply
}

// The versions that the study most lacks after this history.
pub fn Tally.lacking_after(self, history: [VersionId]) -> List<VersionId> {
  @supply_after(history)
    .filter_map((version, supply) => if supply.surplus == 0 { some(version) } else { none })
}
