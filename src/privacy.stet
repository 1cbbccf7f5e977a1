// Proves that a volunteer's replies don't give away a version's name or rules, or who their
// opponent is, and that neither theirs nor an assistant's give away anyone else's rating. Nothing
// calls this code.
import error
import server/members { Members }
import server/store
import ./access { historian_role, volunteer_role }
import ./diary { VersionId }
import ./ratings { Rating }
import ./routes/own_sessions { PlayerView }
import ./routes/pages { Page, PageQuery }
import ./routes/staff_sessions { SessionQuery }
import ./routes/terms { TermsBody }
import ./routes/times { TimesView }
import ./spans { Span }
import ./state { State, Version }

// Every route that answers a volunteer from the study's tables. Add a case for each new one.
pub type Asked =
  | terms
  | times
  | sessions(PageQuery)
  | offer(List<Span>)
  | drop_out(id: Text)
  | rate(id: Text, rating: Rating)

type Answer =
  | terms(TermsBody)
  | times(TimesView)
  | sessions(Page<PlayerView>)
  | done
  | refused(error.Error)

fn run_route(edit state: State, viewer: Str, now: Moment, asked: Asked) -> Answer {
  match asked {
    :terms => :terms(terms.view(state))
    :times => :times(times.own_times(state, viewer))
    :sessions(query) => :sessions(own_sessions.page_for(state, now, viewer, volunteer_role, query))
    :offer(offered) => {
      times.check_count(state, viewer, offered)
      :times(times.replace_times(edit state, now, viewer, offered))
    }
    :drop_out(id) => {
      own_sessions.drop_out_of_own(edit state, now, viewer, id)
      :done
    }
    :rate(id, rating) => {
      own_sessions.rate_own(edit state, now, viewer, id, rating)
      :done
    }
  }
}

fn answer_to(state: State, viewer: Str, now: Moment, asked: Asked) -> Answer {
  var draft = copy state

  // allow(lost-edit): Only the reply is wanted.
  run_route(edit draft, viewer, now, asked) catch refusal { :refused(refusal) }
}

// No reply or refusal changes if the versions are swapped for any others.
pub fn versions_change_no_reply(
  state: State,
  viewer: Str,
  now: Moment,
  asked: Asked,
  versions: store.Table<VersionId, Version>,
) -> ProofOnly<Bool> fails nothing {
  claim result

  var other = copy state

  // allow(lost-edit): It's only compared with the real study.
  other.versions = copy versions
  (one, another) = (answer_to(state, viewer, now, asked), answer_to(other, viewer, now, asked))
  proof_only(identical(one, another))
}

// All that a player may know of a session, which leaves out the opponent, their rating and the
// assistant's notes.
spec fn seat_in(state: State, now: Moment, id: Str, viewer: Str) -> PlayerView? {
  session = try state.sessions.row(id)
  if session.first != viewer and session.second != viewer { return none }

  PlayerView {
    id,
    status: session.stage(),
    place: session.place,
    time: session.time,
    version: session.version,
    side: if session.first == viewer { :first } else { :second },
    for_newcomers: session.is_for_newcomers,
    can_rate: ratings.refusal_due(state, now, viewer, session) is none,
    rating: state.ratings.row((viewer, id)),
  }
}

// A volunteer's list has only their own sessions, and only that much of each. This says nothing of
// their order, or of where a page ends.
pub fn list_shows_only_own_seats(
  state: State,
  viewer: Str,
  role: Int,
  now: Moment,
  query: PageQuery,
) -> ProofOnly<Bool> fails nothing {
  claim result

  page = own_sessions.page_for(state, now, viewer, role, query)
  proof_only(
    every item in page.items {
      seat_in(state, now, item.id, viewer) is some(seat)
        and item == PlayerView { ..seat, can_rate: seat.can_rate and role == volunteer_role }
    }
  )
}

// Two studies that may differ in everything but the terms and the viewer's own part.
spec fn look_alike(a: State, b: State, viewer: Str, now: Moment) -> Bool {
  (own, same) = (a.volunteers.row(viewer), b.volunteers.row(viewer))
  a.terms == b.terms
    and own?.times == same?.times
    and own?.drop_outs == same?.drop_outs
    and own?.diary.booked?.time == same?.diary.booked?.time
    and every id: Text { seat_in(a, now, id, viewer) == seat_in(b, now, id, viewer) }
}

// Every other route gives the same reply or refusal in both, whoever the viewer's opponents are.
pub fn opponents_change_no_reply(
  a: State,
  b: State,
  viewer: Str,
  now: Moment,
  asked: Asked,
) -> ProofOnly<Bool> fails nothing {
  claim result

  if asked is :sessions(_) { return proof_only(true) }
  (one, another) = (answer_to(a, viewer, now, asked), answer_to(b, viewer, now, asked))
  prove if look_alike(a, b, viewer, now) and asked is :terms { identical(one, another) }
  prove if look_alike(a, b, viewer, now) and asked is :times { identical(one, another) }
  prove if look_alike(a, b, viewer, now) and asked is :offer(_) { identical(one, another) }
  prove if look_alike(a, b, viewer, now) and asked is :drop_out(id) {
    seat_in(a, now, id, viewer) == seat_in(b, now, id, viewer)
  }

  prove if look_alike(a, b, viewer, now) and asked is :drop_out(_) { identical(one, another) }
  prove if look_alike(a, b, viewer, now) and asked is :rate(id, _) {
    seat_in(a, now, id, viewer) == seat_in(b, now, id, viewer)
  }

  prove if look_alike(a, b, viewer, now) and asked is :rate(_, _) { identical(one, another) }
  proof_only(not look_alike(a, b, viewer, now) or identical(one, another))
}

// An assistant's list of sessions stays the same if the ratings are swapped for any others.
pub fn ratings_change_no_list(
  state: State,
  people: Members,
  role: Int,
  query: SessionQuery,
  others: store.Table<(Text, Text), Rating>,
) -> ProofOnly<Bool> fails nothing {
  claim if role < historian_role { result }

  var other = copy state

  // allow(lost-edit): It's only compared with the real study.
  other.ratings = copy others
  (one, another) = (
    staff_sessions.page_for(state, people, role, query),
    staff_sessions.page_for(other, people, role, query),
  )
  proof_only(identical(one, another))
}
