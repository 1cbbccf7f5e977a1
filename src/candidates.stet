// Builds the queue that src/pairing.stet chooses from.
part proofs/candidates

import ./balance { Tally }
import ./choice
import ./diary { VersionId }
import ./orders
import ./pairing { Candidate }
import ./spans { Span }
import ./state { State }

// Whether all that pairing is told of this candidate is true.
spec fn is_true_candidate(one: Candidate, state: State, time: Span, now: Moment) -> Bool {
  person = state.volunteers.row(one.id) else return false
  choice.is_free(state, person, time)
    and one.diary == person.diary
    and one.may_compromise == choice.may_compromise(state, person, time, now)
    and every version: VersionId {
      one.supply.has(version)
        == (state.is_open(version) and not orders.history_of(person).has(version))
    }
    and every version, supply in one.supply {
      supply.surplus == choice.surplus_for(state, one.id, version)
    }
}

// Whether they're free, and have a version left to play.
spec fn could_play(state: State, id: Str, time: Span) -> Bool {
  state.volunteers.row(id) is some(person)
    and choice.is_free(state, person, time)
    and any version: VersionId {
      state.is_open(version) and not orders.history_of(person).has(version)
    }
}

fn candidate_for(state: State, tally: Tally, id: Str, time: Span, now: Moment) -> Candidate? {
  proved require tally.is_of(state)
  claim (result is not none) == could_play(state, id, time)
  claim if result is some(one) { one.id == id and is_true_candidate(one, state, time, now) }

  try state.volunteers.read(id, player => {
    if not player.is_free(time, state.terms.gap()) { return none }

    history = player.diary.order()
    prove history == orders.history_of(player)
    supply = tally.supply_after(history)
    prove every version, own in supply {
      own.surplus == orders.surplus(state, history, version)
    } by {
      balance.surplus_is_true(tally, state, history, version)
    }

    // Those who have played every version pile up, and each would be tried with everyone else.
    if supply.is_empty() { return none }

    may_compromise = now >= state.terms.last_call(time)
      and time.starts - player.waiting_since >= state.terms.patience()
    some(Candidate { id, diary: player.diary, supply, may_compromise })
  })
}

// Whether these are all of those who could play, in any order.
spec fn has_everyone(queue: [Candidate], state: State, time: Span, now: Moment) -> Bool {
  every one in queue { is_true_candidate(one, state, time, now) } and every id: Text {
    if could_play(state, id, time) {
      any one in queue { one.id == id }
    }
  }
}

pub spec fn is_queue(queue: [Candidate], state: State, time: Span, now: Moment) -> Bool {
  has_everyone(queue, state, time, now) and every j in 0..queue.size {
    every i in 0..j {
      not choice.has_waited_longer(state, queue[j].id, queue[i].id)
    }
  }
}

// Those who could play at this time, with whoever has waited longest first.
pub fn queue_for(state: State, time: Span, now: Moment) -> List<Candidate> {
  claim is_queue(result, state, time, now)

  // This goes by the keys, since a proof doesn't know the order in which a `for` walks an index.
  tally = Tally.of(state)
  waiting = state.volunteers.all_by(it => it.waiting_since).keys()
  prove every id: Text {
    if could_play(state, id, time) { waiting.has(id) }
  }

  prove every j in 0..waiting.size {
    every i in 0..j { not choice.has_waited_longer(state, waiting[j], waiting[i]) }
  }

  var queue = List<Candidate>()
  for done, id in waiting {
    invariant every one in queue { is_true_candidate(one, state, time, now) }
    invariant every i in 0..done {
      if could_play(state, waiting[i], time) {
        any one in queue { one.id == waiting[i] }
      }
    }

    invariant every one in queue {
      every j in done..waiting.size { not choice.has_waited_longer(state, waiting[j], one.id) }
    }

    invariant every j in 0..queue.size {
      every i in 0..j {
        not choice.has_waited_longer(state, queue[j].id, queue[i].id)
      }
    }

    queue.push(candidate_for(state, tally, id, time, now) else continue)
  }

  queue
}

// For each of these times, whether the volunteer could play then.
fn availability(state: State, versions: [VersionId], id: Str, times: [Span]) -> List<Bool> {
  proved require spans.are_in_order(times)
  proved require every version: VersionId { versions.has(version) == state.is_open(version) }
  claim result.size == times.size
  claim every i in 0..times.size {
    if could_play(state, id, times[i]) { result[i] }
  }

  player = state.volunteer(id)
  if versions.all(version => player.diary.has_played(version)) {
    return List.filled(times.size, false)
  }

  var can_play = spans.which_are_covered(times, player.times)
  for at, time in times {
    if player.diary.is_rested(time.starts, state.terms.gap()) { break }
    can_play[at] = false
  }

  can_play
}

// The place of the first of these times at which anyone can be paired. There may be thousands, so
// this reads everyone just once, where `queue_for` would read them again for each.
pub fn first_with_a_pair(state: State, times: [Span], now: Moment) -> Size? {
  proved require spans.are_in_order(times)
  claim if result is some(place) {
    place < times.size and not choice.nobody_can_be_paired(state, times[place], now)
  }

  claim every i in 0..(result else times.size) { choice.nobody_can_be_paired(state, times[i], now) }

  (tally, versions) = (Tally.of(state), state.open_versions())
  everyone = state.volunteers.all_by(it => it.waiting_since).keys()
  var people = List<(Text, List<Bool>)>()
  for done, id in everyone {
    invariant every person in people { person.1.size == times.size }
    invariant every place in 0..times.size {
      every i in 0..done {
        if could_play(state, everyone[i], times[place]) {
          any person in people { person.0 == everyone[i] and person.1[place] }
        }
      }
    }

    can_play = availability(state, versions, id, times)
    if can_play.has(true) { people.push((id, can_play)) }
  }

  for place, time in times {
    invariant every i in 0..place { choice.nobody_can_be_paired(state, times[i], now) }

    prove every id: Text {
      if could_play(state, id, time) { everyone.has(id) }
    }

    prove every id: Text {
      if could_play(state, id, time) {
        any person in people { person.0 == id and person.1[place] }
      }
    }

    var queue = List<Candidate>()
    for done, (id, can_play) in people {
      invariant every one in queue { is_true_candidate(one, state, time, now) }
      invariant every i in 0..done {
        if people[i].1[place] and could_play(state, people[i].0, time) {
          any one in queue { one.id == people[i].0 }
        }
      }

      if can_play[place] {
        queue.push(candidate_for(state, tally, id, time, now) else continue)
      }
    }

    prove has_everyone(queue, state, time, now)
    if pairing.choose(queue, versions) is some(pair) {
      proof bookable_is_true(queue[pair.lead], queue[pair.partner], pair.version, state, time, now)
      return place
    }

    prove every lead: Text { not choice.can_be_paired(state, lead, time, now) } by {
      pairable_is_found(queue, versions, state, lead, time, now)
    }
  }

  none
}
