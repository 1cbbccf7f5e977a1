import ./samples { diary_of, game_of }

fn player(order: [VersionId], has_left: Bool = false) -> Volunteer {
  games = order.map(version => game_of(version))
  Volunteer { diary: diary_of(games), waiting_since: Moment.epoch(), has_left }
}

fn tally_of(versions: [VersionId], players: [Volunteer]) -> Tally {
  var tally = Tally(versions)
  for one in players { tally.add(one) }
  tally
}

test "what's lacking depends on what was played before" {
  tally = tally_of([1, 2, 3], [player([1, 2]), player([2, 1])])
  expect tally.lacking_after([]) == [3]
  expect tally.lacking_after([1]) == [3]
  expect tally.lacking_after([3]) == [1, 2]
  expect tally.lacking_after([3, 1, 2]).is_empty()
}

test "a booking holds its place until it's released" {
  var ann = player([])
  ann.diary.book(game_of(1))
  expect tally_of([1, 2], [ann]).lacking_after([]) == [2]
  ann.diary.release()
  expect tally_of([1, 2], [ann]).lacking_after([]) == [1, 2]
}

test "someone who leaves is replaced, unless they had played every version" {
  expect tally_of([1, 2], [player([1], has_left: true), player([2])]).lacking_after([]) == [1]
  expect tally_of([1, 2], [player([1, 2], has_left: true)]).lacking_after([]) == [2]
}

type OneOfThree = Int where 1 <= it <= 3

fn order_from(picks: [OneOfThree]) -> List<VersionId> {
  Set.of(picks.map(pick => Int(pick))).keys()
}

test "the tally agrees with counting by hand" (
  people: List<(List<OneOfThree>, Bool)>,
  picks: List<OneOfThree>,
) {
  history = order_from(picks)
  orders = people.map(((own, has_left)) => (order_from(own), has_left))
  tally = tally_of([1, 2, 3], orders.map(((order, has_left)) => player(order, has_left)))

  var followers = [0; 4], at_position = [0; 4]
  for (order, has_left) in orders {
    next = order.get(history.size) else continue
    at_position[next] += 1
    if order[..history.size] == history and (order.size == 3 or not has_left) {
      followers[next] += 1
    }
  }

  remaining = [1, 2, 3].filter(version => not history.has(version))
  supplies = tally.supply_after(history)
  expect supplies.keys() == remaining
  for version, supply in supplies {
    expect supply.surplus == remaining.map(other => followers[version] - followers[other]).max()
    expect supply.at_position == at_position[version]
  }
}
