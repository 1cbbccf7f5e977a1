// Proves that a volunteer's replies don't give away a version's name or rules, or who their
// opponent is. Nothing calls this code.
import error
import server/store
import ./diary { VersionId }
import ./routes/pages { Page }
import ./routes/sessions { OwnWanted, PlayerView }
import ./routes/terms { TermsBody }
import ./routes/times { TimesView }
import ./spans { Span }
import ./state { State, Version }

// Every route that answers a volunteer from the study's tables. Add a case for each new one.
pub type Asked = terms | times | sessions(OwnWanted) | offer(List<Span>) | drop_out(id: Text)

type Outcome =
  | terms(TermsBody)
  | times(TimesView)
  | sessions(Page<PlayerView>)
  | done
  | refused(error.Error)

fn reply_to(edit state: State, viewer: Str, now: Moment, asked: Asked) -> Outcome {
  match asked {
    :terms => :terms(terms.view(state))
    :times => :times(times.own_times(state, viewer))
    :sessions(wanted) => :sessions(sessions.own_sessions(state, viewer, wanted))
    :offer(offered) => :times(times.replace_times(edit state, now, viewer, offered))
    :drop_out(id) => {
      sessions.drop_out_of_own(edit state, now, viewer, id)
      :done
    }
  }
}

fn outcome_of(state: State, viewer: Str, now: Moment, asked: Asked) -> Outcome {
  var draft = copy state

  // allow(lost-edit): Only the reply is wanted.
  reply_to(edit draft, viewer, now, asked) catch refusal { :refused(refusal) }
}

// No reply or refusal changes if the versions are swapped for any others.
pub fn versions_change_no_reply(
  state: State,
  viewer: Str,
  now: Moment,
  asked: Asked,
  versions: store.Table<VersionId, Version>,
) -> ProofOnly<Bool> fails nothing {
  claim result

  var other = copy state

  // allow(lost-edit): It's only compared with the real study.
  other.versions = copy versions
  (one, another) = (outcome_of(state, viewer, now, asked), outcome_of(other, viewer, now, asked))
  proof_only(identical(one, another))
}

// All that a player may know of a session, which leaves out the opponent and the assistant's notes.
spec fn seat_in(state: State, id: Str, viewer: Str) -> PlayerView? {
  session = try state.sessions.row(id)
  if session.first != viewer and session.second != viewer { return none }

  PlayerView {
    id,
    status: session.stage(),
    place: session.place,
    time: session.time,
    version: session.version,
    side: if session.first == viewer { :first } else { :second },
    for_newcomers: session.is_for_newcomers,
  }
}

// A volunteer's list has only their own sessions, and only that much of each. This says nothing of
// their order, or of where a page ends.
pub fn list_shows_only_own_seats(state: State, viewer: Str, wanted: OwnWanted) -> ProofOnly<Bool>
    fails nothing {
  claim result

  page = sessions.own_sessions(state, viewer, wanted)
  proof_only(every item in page.items { seat_in(state, item.id, viewer) == some(item) })
}

// Two studies that may differ in everything but the terms and the viewer's own part.
spec fn look_alike(a: State, b: State, viewer: Str) -> Bool {
  (own, same) = (a.volunteers.row(viewer), b.volunteers.row(viewer))
  a.terms == b.terms
    and own?.times == same?.times
    and own?.drop_outs == same?.drop_outs
    and own?.diary.booked?.time == same?.diary.booked?.time
    and every id: Text { seat_in(a, id, viewer) == seat_in(b, id, viewer) }
}

// Every other route gives the same reply or refusal in both, whoever the viewer's opponents are.
pub fn opponents_change_no_reply(
  a: State,
  b: State,
  viewer: Str,
  now: Moment,
  asked: Asked,
) -> ProofOnly<Bool> fails nothing {
  claim result

  if asked is :sessions(_) { return proof_only(true) }
  (one, another) = (outcome_of(a, viewer, now, asked), outcome_of(b, viewer, now, asked))
  prove if look_alike(a, b, viewer) and asked is :terms { identical(one, another) }
  prove if look_alike(a, b, viewer) and asked is :times { identical(one, another) }
  prove if look_alike(a, b, viewer) and asked is :offer(_) { identical(one, another) }
  prove if look_alike(a, b, viewer) and asked is :drop_out(id) {
    seat_in(a, id, viewer) == seat_in(b, id, viewer)
  }

  prove if look_alike(a, b, viewer) and asked is :drop_out(_) { identical(one, another) }
  proof_only(not look_alike(a, b, viewer) or identical(one, another))
}
