// A slow, plain reading of how a table is filled, and of which sessions are fair. It works out what
// people have played from the sessions, and uses none of the diaries, indexes or helpers that
// booking and corrections do.
import ./diary { VersionId }
import ./session { Session }
import ./spans { Span }
import ./state { State, Terms }
import ./volunteer { Volunteer }

data Person {
  id: Text,
  row: Volunteer,
  played: List<Session>,
  history: List<VersionId>,
  order: List<VersionId>,  // the history, and then any booking
}

pub type Model {
  terms: Terms,
  versions: List<VersionId>,
  people: List<Person>,
  sessions: List<Session>,
}

pub fn Model.new(study: State) -> Model {
  sessions = study.sessions.all().values().sorted_by(session => session.time.starts)
  people = study.volunteers.all().to_list().map(((id, row)) => {
    own = sessions.filter(session => session.first == id or session.second == id)
    played = own.filter(session => session.status is :played(_))
    history = played.map(session => session.version)
    booked = own.filter(session => session.status is :booked).map(session => session.version)
    Person { id, row, played, history, order: history + booked }
  })

  Model {
    terms: study.terms,
    versions: study.versions.all().keys().filter(id => study.versions.get(id)?.is_retired == false),
    people: people.sorted_by(person => person.row.waiting_since),
    sessions,
  }
}

fn Model.is_free(self, person: Person, time: Span) -> Bool {
  not person.row.has_left
    and person.order == person.history
    and person.row.times.any(own => own.starts <= time.starts and time.ends <= own.ends)
    and person.played.all(session => session.time.ends + 1h * @terms.gap_hours <= time.starts)
}

fn Model.followers(self, history: [VersionId], next: VersionId) -> Int {
  @people.count(person => {
    person.order.first_items(history.size) == history
      and person.order.get(history.size) == next
      and (not person.row.has_left or @versions.all(version => person.order.has(version)))
  })
}

fn Model.surplus(self, person: Person, version: VersionId) -> Int {
  remaining = @versions.filter(other => not person.history.has(other))
  fewest = remaining.map(other => @followers(person.history, other)).min() else panic("one remains")
  @followers(person.history, version) - fewest
}

// The four preferences in order, or none if these two may never play this version.
fn Model.cost(self, a: Person, b: Person, version: VersionId) -> [Int; 4]? {
  apart = (a.history.size - b.history.size).abs()
  if a.id == b.id or a.history.is_empty() != b.history.is_empty() or apart > 1 { return none }
  if a.history.has(version) or b.history.has(version) { return none }

  meetings = a.played.count(session => session.first == b.id or session.second == b.id)
  at_position = [a.history.size, b.history.size].sum(position => {
    @people.count(person => person.order.get(position) == version)
  })

  [@surplus(a, version) + @surplus(b, version), meetings, apart, at_position]
}

pub data Choice { first: Text, second: Text, version: VersionId }

fn extra_starts(person: Person) -> Int {
  person.played.sum(session => if session.first == person.id { 1 } else { -1 })
}

fn Model.seat(self, lead: Person, partner: Person, version: VersionId) -> Choice {
  (for_lead, for_partner) = (extra_starts(lead), extra_starts(partner))
  earlier = @sessions.count(one => one.version == version and one.status is :booked | :played(_))
  if for_lead < for_partner or (for_lead == for_partner and earlier % 2 == 0) {
    Choice { first: lead.id, second: partner.id, version }
  } else {
    Choice { first: partner.id, second: lead.id, version }
  }
}

// Who should be booked now at a free table for this time, if anyone.
pub fn Model.choice(self, time: Span, now: Moment) -> Choice? {
  closes = time.starts - 1h * @terms.notice_hours
  if now >= closes { return none }

  free = @people.filter(person => @is_free(person, time))
  for lead in free {
    has_waited = lead.row.waiting_since + 1h * @terms.patience_hours <= time.starts
    var options = List<([Int; 4], Choice)>()
    for partner in free {
      for version in @versions {
        cost = @cost(lead, partner, version) else continue
        if (cost[0] == 0 and cost[1] == 0) or (has_waited and closes - now <= 24h) {
          options.push((cost, @seat(lead, partner, version)))
        }
      }
    }

    if options.min_by(option => option.0[..]) is some((_, best)) { return best }
  }

  none
}

// Whether this session keeps rules 1, 2, 4 and 6 in NOTES.md, given its players' earlier games.
pub fn Model.is_fair(self, session: Session) -> Bool {
  pasts = @people
    .filter(person => person.id == session.first or person.id == session.second)
    .map(person => {
      person.played.filter(game => game != session and game.time.starts <= session.time.starts)
    })

  (pasts[0].size - pasts[1].size).abs() <= 1 and pasts.all(past => {
    past.is_empty() == session.is_for_newcomers and past.all(game => {
      game.version != session.version
        and game.time.ends + 1h * @terms.gap_hours <= session.time.starts
    })
  })
}
