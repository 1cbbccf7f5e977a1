// What the study lacks, stated as plain counts of its volunteers. None of this runs:
// src/balance.stet is proved to agree with it.
import ./diary { VersionId }
import ./state { State }
import ./volunteer { Volunteer }

pub spec fn open_versions(state: State) -> [VersionId] {
  claim every version: VersionId { result.has(version) == state.is_open(version) }

  state.versions.entries().map(row => row.0).filter(version => state.is_open(version))
}

pub spec fn history_of(person: Volunteer) -> [VersionId] {
  person.diary.played.map(game => game.version)
}

// What they've played, and then what they're booked for.
pub spec fn order_of(person: Volunteer) -> [VersionId] {
  next = person.diary.booked else return history_of(person)
  history_of(person) + [next.version]
}

// Someone who has left only counts if their order has every version.
pub spec fn follows(person: Volunteer, beginning: [VersionId], versions: [VersionId]) -> Bool {
  opaque
  beginning.is_prefix_of(order_of(person))
    and (not person.has_left or every version in versions { order_of(person).has(version) })
}

// How many people have taken this version next after this history.
pub spec fn followers(state: State, history: [VersionId], next: VersionId) -> Int {
  state.volunteers.entries().count(row => follows(row.1, history + [next], open_versions(state)))
}

pub spec fn least(counts: [Int]) -> Int {
  claim every count in counts { result <= count }
  claim counts.size == 0 or any count in counts { count == result }

  last = counts.last() else return 0
  if counts.size == 1 { last } else { min(least(counts[..counts.size - 1]), last) }
}

// How many more have taken it than have taken the rarest version that they could have.
pub spec fn surplus(state: State, history: [VersionId], next: VersionId) -> Int {
  opaque

  claim if state.is_open(next) and not history.has(next) { result >= 0 }

  remaining = open_versions(state).filter(version => not history.has(version))
  followers(state, history, next)
    - least(remaining.map(version => followers(state, history, version)))
}
