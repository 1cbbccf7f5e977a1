// Chooses who sits at a table, which version they play, and who moves first.
import ./balance { Supply }
import ./diary { Diary, VersionId }

// A volunteer who is free for the table.
pub data Candidate { id: Text, diary: Diary, supply: Map<VersionId, Supply>, may_compromise: Bool }

// `lead` and `partner` are places in the queue of candidates.
pub data Pair { lead: Size, partner: Size, version: VersionId }

// Lower is better. The fields are compared in this order.
data Cost { surplus: Int, meetings: Int, experience_apart: Int, at_position: Int }
Cost is Ordered

fn are_similar(a: Diary, b: Diary) -> Bool {
  a.is_newcomer() == b.is_newcomer() and (a.experience() - b.experience()).abs() <= 1
}

// Returns none if these two can't be booked for this version, or not yet.
fn cost_of(a: Candidate, b: Candidate, version: VersionId) -> Cost? {
  if not are_similar(a.diary, b.diary) or a.id == b.id { return none }
  (for_a, for_b) = (try a.supply.get(version), try b.supply.get(version))
  if a.diary.has_played(version) or b.diary.has_played(version) { return none }

  surplus = for_a.surplus + for_b.surplus
  meetings = a.diary.played.count(game => game.opponent == b.id)

  // A compromise has to wait. Opponents become free at the same moment, so they would otherwise be
  // booked together again nearly every time.
  if (surplus > 0 or meetings > 0) and not a.may_compromise { return none }

  experience_apart = (a.diary.experience() - b.diary.experience()).abs()
  Cost { surplus, meetings, experience_apart, at_position: for_a.at_position + for_b.at_position }
}

// A tie goes to the earlier partner, and then to the earlier version.
fn best_pair_for(lead: Size, queue: [Candidate], versions: [VersionId]) -> Pair? {
  require lead < queue.size

  var best: (Pair, Cost)? = none
  for partner in 0..queue.size {
    for version in versions {
      cost = cost_of(queue[lead], queue[partner], version) else continue
      if best is some((_, lowest)) and lowest <= cost { continue }
      best = (Pair { lead, partner, version }, cost)
    }
  }

  best?.0
}

// The table goes to the first in the queue who can be paired, so that nobody is passed over for
// being less useful to the study.
pub fn choose(queue: [Candidate], versions: [VersionId]) -> Pair? {
  for lead in 0..queue.size {
    if best_pair_for(lead, queue, versions) is some(pair) { return pair }
  }

  none
}

fn extra_starts(player: Diary) -> Int {
  player.played.count(game => game.side is :first)
    - player.played.count(game => game.side is :second)
}

// Whoever has had less than their share of first moves starts. Between equals it alternates over a
// version's sessions, so that moving first isn't tied to having waited longer.
pub fn lead_starts(lead: Diary, partner: Diary, sessions_of_version: Int) -> Bool {
  ahead = extra_starts(lead) - extra_starts(partner)
  if ahead == 0 { sessions_of_version % 2 == 0 } else { ahead < 0 }
}
