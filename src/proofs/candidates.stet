// What src/pairing.stet proves of a queue is true of the study that the queue was built from.
part of candidates

proof fn bookable_is_true(
  a: Candidate,
  b: Candidate,
  version: VersionId,
  state: State,
  time: Span,
  now: Moment,
) {
  require is_true_candidate(a, state, time, now) and is_true_candidate(b, state, time, now)
  claim pairing.is_bookable(a, b, version) == choice.can_book(state, a.id, b.id, version, time, now)
  claim if choice.can_meet(state, a.id, b.id, version, time) {
    pairing.surplus_of(a, b, version) == choice.surplus_of(state, a.id, b.id, version)
  }
}

proof fn meeting_needs_players(state: State, a: Text, b: Text, version: VersionId, time: Span) {
  require choice.can_meet(state, a, b, version, time)
  claim could_play(state, a, time) and could_play(state, b, time)
  claim choice.surplus_of(state, a, b, version) >= 0
}

pub proof fn pairable_is_found(
  queue: [Candidate],
  versions: [VersionId],
  state: State,
  lead: Text,
  time: Span,
  now: Moment,
) {
  require has_everyone(queue, state, time, now)
  require every version: VersionId { versions.has(version) == state.is_open(version) }
  claim if choice.can_be_paired(state, lead, time, now) {
    any one in queue {
      one.id == lead and pairing.can_be_paired(one, queue, versions)
    }
  }

  prove every partner: Text {
    every version: VersionId {
      if choice.can_book(state, lead, partner, version, time, now) {
        any one in queue {
          one.id == lead and pairing.can_be_paired(one, queue, versions)
        }
      }
    }
  } by {
    meeting_needs_players(state, lead, partner, version, time)
    if queue.first_where(one => one.id == lead) is some(a)
        and queue.first_where(one => one.id == partner) is some(b) {
      bookable_is_true(a, b, version, state, time, now)
    }
  }
}

pub proof fn best_is_true(
  queue: [Candidate],
  versions: [VersionId],
  pair: pairing.Pair,
  state: State,
  time: Span,
  now: Moment,
) {
  require is_queue(queue, state, time, now)
  require every version: VersionId { versions.has(version) == state.is_open(version) }
  require pairing.is_best(pair, queue, versions)
  require every earlier in 0..pair.lead {
    not pairing.can_be_paired(queue[earlier], queue, versions)
  }

  claim choice.is_best(state, queue[pair.lead].id, queue[pair.partner].id, pair.version, time, now)

  (lead, partner) = (queue[pair.lead], queue[pair.partner])
  bookable_is_true(lead, partner, pair.version, state, time, now)
  prove every other: Text {
    if choice.has_waited_longer(state, other, lead.id) {
      not choice.can_be_paired(state, other, time, now)
    }
  } by {
    pairable_is_found(queue, versions, state, other, time, now)
  }

  prove every other: Text {
    every rival: VersionId {
      if choice.can_meet(state, lead.id, other, rival, time) {
        choice.surplus_of(state, lead.id, partner.id, pair.version)
          <= choice.surplus_of(state, lead.id, other, rival)
      }
    }
  } by {
    meeting_needs_players(state, lead.id, other, rival, time)
    if queue.first_where(one => one.id == other) is some(b) {
      bookable_is_true(lead, b, rival, state, time, now)
    }
  }
}
