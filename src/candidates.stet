// Builds the queue that src/pairing.stet chooses from.
part proofs/candidates

import ./balance { Tally }
import ./choice
import ./diary { VersionId }
import ./orders
import ./pairing { Candidate }
import ./spans { Span }
import ./state { State }

// Whether all that pairing is told of this candidate is true.
spec fn is_true(one: Candidate, state: State, time: Span, now: Moment) -> Bool {
  person = state.volunteers.row(one.id) else return false
  choice.is_free(state, person, time)
    and one.diary == person.diary
    and one.may_compromise == choice.may_compromise(state, person, time, now)
    and every version: VersionId {
      one.supply.has(version)
        == (state.is_open(version) and not orders.history_of(person).has(version))
    }
    and every version, supply in one.supply {
      supply.surplus == choice.surplus_for(state, one.id, version)
    }
}

// Whether they're free, and have a version left to play.
spec fn could_play(state: State, id: Str, time: Span) -> Bool {
  state.volunteers.row(id) is some(person)
    and choice.is_free(state, person, time)
    and any version: VersionId {
      state.is_open(version) and not orders.history_of(person).has(version)
    }
}

fn candidate_for(state: State, tally: Tally, id: Str, time: Span, now: Moment) -> Candidate? {
  proved require tally.is_of(state)
  claim (result is not none) == could_play(state, id, time)
  claim if result is some(one) { one.id == id and is_true(one, state, time, now) }

  try state.volunteers.read(id, player => {
    if not player.is_free(time, state.terms.gap()) { return none }

    history = player.diary.order()
    prove history == orders.history_of(player)
    supply = tally.supply_after(history)
    prove every version, own in supply {
      own.surplus == orders.surplus(state, history, version)
    } by {
      balance.surplus_is_true(tally, state, history, version)
    }

    // Those who have played every version pile up, and each would be tried with everyone else.
    if supply.is_empty() { return none }

    may_compromise = now >= state.terms.last_call(time)
      and time.starts - player.waiting_since >= state.terms.patience()
    some(Candidate { id, diary: player.diary, supply, may_compromise })
  })
}

pub spec fn is_queue(queue: [Candidate], state: State, time: Span, now: Moment) -> Bool {
  every one in queue { is_true(one, state, time, now) }
    and every id: Text {
      if could_play(state, id, time) {
        any one in queue { one.id == id }
      }
    }
    and every j in 0..queue.size {
      every i in 0..j {
        not choice.has_waited_longer(state, queue[j].id, queue[i].id)
      }
    }
}

// Those who could play at this time, with whoever has waited longest first.
pub fn queue_for(state: State, time: Span, now: Moment) -> List<Candidate> {
  claim is_queue(result, state, time, now)

  // This goes by the keys, since a proof doesn't know the order in which a `for` walks an index.
  tally = Tally.of(state)
  waiting = state.volunteers.all_by(it => it.waiting_since).keys()
  prove every id: Text {
    if could_play(state, id, time) { waiting.has(id) }
  }

  prove every j in 0..waiting.size {
    every i in 0..j { not choice.has_waited_longer(state, waiting[j], waiting[i]) }
  }

  var queue = List<Candidate>()
  for done, id in waiting {
    invariant every one in queue { is_true(one, state, time, now) }
    invariant every i in 0..done {
      if could_play(state, waiting[i], time) {
        any one in queue { one.id == waiting[i] }
      }
    }

    invariant every one in queue {
      every j in done..waiting.size { not choice.has_waited_longer(state, waiting[j], one.id) }
    }

    invariant every j in 0..queue.size {
      every i in 0..j {
        not choice.has_waited_longer(state, queue[j].id, queue[i].id)
      }
    }

    queue.push(candidate_for(state, tally, id, time, now) else continue)
  }

  queue
}
