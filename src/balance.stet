// Works out which orders of play the study still lacks.
import ./diary { VersionId }
import ./volunteer { Volunteer }

// How well the study is supplied with one version as someone's next. Lower means more lacking.
pub data Supply {
  // How many more people have taken this way on from the same history than have taken the rarest.
  surplus: Int,
  // How many have the version at this position, after any history. This keeps the positions even
  // when there are too few volunteers to fill every order.
  at_position: Int,
}

// Bookings count here along with games, or every pair that was booked at once would fill the same
// hole.
pub type Tally {
  versions: List<VersionId>,
  beginnings: Map<List<VersionId>, Int> = Map(),  // how many people's orders begin this way
  positions: Map<(Int, VersionId), Int> = Map(),
}

pub fn Tally.new(versions: [VersionId]) -> Tally { Tally { versions } }

pub fn Tally.add(edit self, volunteer: Volunteer) {
  var order = volunteer.diary.order()
  if volunteer.diary.booked is some(game) { order.push(game.version) }

  // Someone who left partway will never complete their order, so the study still lacks it.
  is_abandoned = volunteer.has_left and not @versions.all(version => order.has(version))
  for position, version in order {
    @positions.increment((position, version))
    if not is_abandoned { @beginnings.increment(order[..position + 1]) }
  }
}

// Has an entry for each version that someone with this history has yet to play.
pub fn Tally.supply_after(self, history: [VersionId]) -> Map<VersionId, Supply> {
  remaining = @versions.filter(version => not history.has(version))
  counts = remaining.map(version => (version, @beginnings.get(history + [version]) else 0))
  fewest = counts.map(((_, count)) => count).min() else return Map()
  Map.of(counts, ((version, count)) => {
    at_position = @positions.get((history.size, version)) else 0
    (version, Supply { surplus: count - fewest, at_position })
  })
}

// The versions that the study most lacks after this history.
pub fn Tally.lacking_after(self, history: [VersionId]) -> List<VersionId> {
  @supply_after(history)
    .filter_map((version, supply) => if supply.surplus == 0 { some(version) } else { none })
}
