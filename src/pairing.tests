import ./samples { diary_of, game_of }

const versions = [1, 2, 3, 4]

// The study has a surplus of the versions in `plenty` as this candidate's next, and lacks the rest.
fn candidate(
  id: Str,
  order: [VersionId] = [],
  met: Str = "nobody",
  plenty: [VersionId] = [],
) -> Candidate {
  supply = Map.of(versions, version => {
    (version, Supply { surplus: plenty.count(other => other == version), at_position: 0 })
  })

  Candidate {
    id,
    diary: diary_of(order.map(version => game_of(version, met))),
    supply,
    may_compromise: false,
  }
}

fn choose_at_last(queue: [Candidate]) -> Pair? {
  choose(queue.map(one => Candidate { ..one, may_compromise: true }), versions)
}

fn pair(lead: Size, partner: Size, version: VersionId) -> Pair { Pair { lead, partner, version } }

test "some people are never paired, even as a compromise" {
  queue: List<Candidate> = each(
    [],
    [candidate("ann")],
    [candidate("ann"), candidate("bo", [1])],
    [candidate("ann", [1]), candidate("bo", [1, 2, 3])],
    [candidate("ann", [1, 2]), candidate("bo", [3, 4])],
  )
  expect choose_at_last(queue) is none
}

test "the first who can be paired gets the table" {
  queue = [candidate("ann", [1]), candidate("bo"), candidate("cy"), candidate("di")]
  expect choose(queue, versions) == pair(1, 2, 1)
}

test "the version is one that both players' orders lack" {
  queue = [candidate("ann", [1], plenty: [2]), candidate("bo", [1], plenty: [3])]
  expect choose(queue, versions) == pair(0, 1, 4) and choose_at_last(queue) == pair(0, 1, 4)
}

test "between equally lacking versions, the rarer at that position is chosen" {
  var ann = candidate("ann")
  ann.supply[1] = Supply { surplus: 0, at_position: 2 }
  expect choose([ann, candidate("bo")], versions) == pair(0, 1, 2)
}

test "a lacking order comes before a new opponent, and that before equal experience" {
  ann = candidate("ann", [1], met: "bo")
  (bo, cy) = (candidate("bo", [1], met: "ann"), candidate("cy", [1, 2]))
  expect choose_at_last([ann, candidate("di", [1], plenty: [2, 3, 4]), bo]) == pair(0, 2, 2)
  expect choose_at_last([ann, bo, cy]) == pair(0, 2, 3)
  expect choose_at_last([ann, bo, cy, candidate("di", [1])]) == pair(0, 3, 2)
}

test "a rematch or a surplus order is only a compromise" {
  queue = each(
    [candidate("ann", [1], met: "bo"), candidate("bo", [1], met: "ann")],
    [candidate("ann", [1], plenty: [2, 3, 4]), candidate("bo", [1])],
  )
  expect choose(queue, versions) is none
  expect choose_at_last(queue) == pair(0, 1, 2)
}

test "whoever has started less starts, and equals take turns" {
  (started, followed) = (diary_of([game_of(1)]), diary_of([game_of(1, side: :second)]))
  expect lead_starts(followed, started, each(0, 1))
  expect not lead_starts(started, followed, each(0, 1))
  expect lead_starts(started, started, 0) and not lead_starts(started, started, 1)
}
