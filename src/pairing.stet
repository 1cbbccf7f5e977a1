// Chooses who sits at a table, which version they play, and who moves first.
import ./balance { Supply }
import ./diary { Diary, VersionId }

// A volunteer who is free for the table.
pub data Candidate { id: Text, diary: Diary, supply: Map<VersionId, Supply>, may_compromise: Bool }

// `lead` and `partner` are places in the queue of candidates.
pub data Pair { lead: Size, partner: Size, version: VersionId }

// Lower is better. The fields are compared in this order.
data Cost { surplus: Int, meetings: Int, experience_apart: Int, at_position: Int }
Cost is Ordered

// What has to be true of any two people at a table.
pub spec fn is_fair(a: Diary, b: Diary, version: VersionId) -> Bool {
  (a.played.size == 0) == (b.played.size == 0)
    and -1 <= a.played.size - b.played.size <= 1
    and every game in a.played { game.version != version }
    and every game in b.played { game.version != version }
}

pub spec fn surplus_of(a: Candidate, b: Candidate, version: VersionId) -> Int {
  (a.supply.get(version)?.surplus else 0) + (b.supply.get(version)?.surplus else 0)
}

pub spec fn is_bookable(a: Candidate, b: Candidate, version: VersionId) -> Bool {
  is_ideal = surplus_of(a, b, version) <= 0
    and every game in a.diary.played { game.opponent != b.id }
  a.id != b.id
    and is_fair(a.diary, b.diary, version)
    and a.supply.has(version)
    and b.supply.has(version)
    and (is_ideal or a.may_compromise)
}

fn are_similar(a: Diary, b: Diary) -> Bool {
  a.is_newcomer() == b.is_newcomer() and (a.experience() - b.experience()).abs() <= 1
}

// Returns none if these two can't be booked for this version, or not yet.
fn cost_of(a: Candidate, b: Candidate, version: VersionId) -> Cost? {
  claim (result is not none) == is_bookable(a, b, version)
  claim if result is some(cost) { cost.surplus == surplus_of(a, b, version) }

  if not are_similar(a.diary, b.diary) or a.id == b.id { return none }
  (for_a, for_b) = (try a.supply.get(version), try b.supply.get(version))
  if a.diary.has_played(version) or b.diary.has_played(version) { return none }

  surplus = for_a.surplus + for_b.surplus
  meetings = a.diary.played.count(game => game.opponent == b.id)

  // A compromise has to wait. Opponents become free at the same moment, so they would otherwise be
  // booked together again nearly every time.
  if (surplus > 0 or meetings > 0) and not a.may_compromise { return none }

  experience_apart = (a.diary.experience() - b.diary.experience()).abs()
  Cost { surplus, meetings, experience_apart, at_position: for_a.at_position + for_b.at_position }
}

pub spec fn can_be_paired(lead: Candidate, queue: [Candidate], versions: [VersionId]) -> Bool {
  any partner in queue {
    any version in versions { is_bookable(lead, partner, version) }
  }
}

// No other partner or version for this lead would fill orders that the study lacks more.
pub spec fn is_best(pair: Pair, queue: [Candidate], versions: [VersionId]) -> Bool {
  if pair.lead >= queue.size or pair.partner >= queue.size { return false }

  (lead, partner) = (queue[pair.lead], queue[pair.partner])
  versions.has(pair.version) and is_bookable(lead, partner, pair.version) and every other in queue {
    every version in versions {
      if is_bookable(lead, other, version) {
        surplus_of(lead, partner, pair.version) <= surplus_of(lead, other, version)
      }
    }
  }
}

// The search's best so far is a bookable pair, with its true surplus.
spec fn is_sound(
  best: (Pair, Cost)?,
  lead: Int,
  queue: [Candidate],
  versions: [VersionId],
) -> Bool {
  (pair, cost) = best else return true
  pair.lead == lead
    and pair.lead < queue.size
    and pair.partner < queue.size
    and versions.has(pair.version)
    and is_bookable(queue[pair.lead], queue[pair.partner], pair.version)
    and cost.surplus == surplus_of(queue[pair.lead], queue[pair.partner], pair.version)
}

spec fn is_unbeaten(best: (Pair, Cost)?, a: Candidate, b: Candidate, version: VersionId) -> Bool {
  not is_bookable(a, b, version)
    or (best is some((_, cost)) and cost.surplus <= surplus_of(a, b, version))
}

// A tie goes to the earlier partner, and then to the earlier version.
fn best_pair_for(lead: Size, queue: [Candidate], versions: [VersionId]) -> Pair? {
  require lead < queue.size
  claim if result is some(pair) { pair.lead == lead and is_best(pair, queue, versions) }
  claim if result is none { not can_be_paired(queue[lead], queue, versions) }

  var best: (Pair, Cost)? = none
  for partner in 0..queue.size {
    invariant every i in 0..partner {
      every v in versions { is_unbeaten(best, queue[lead], queue[i], v) }
    }

    for version in versions {
      invariant is_sound(best, lead, queue, versions)

      cost = cost_of(queue[lead], queue[partner], version) else continue
      if best is some((_, lowest)) and lowest <= cost { continue }
      best = (Pair { lead, partner, version }, cost)
    }
  }

  best?.0
}

// The table goes to the first in the queue who can be paired, so that nobody is passed over for
// being less useful to the study.
pub fn choose(queue: [Candidate], versions: [VersionId]) -> Pair? {
  claim if result is some(pair) { is_best(pair, queue, versions) }
  claim every earlier in 0..(result?.lead else queue.size) {
    not can_be_paired(queue[earlier], queue, versions)
  }

  for lead in 0..queue.size {
    if best_pair_for(lead, queue, versions) is some(pair) { return pair }
  }

  none
}

fn extra_starts(player: Diary) -> Int {
  player.played.count(game => game.side is :first)
    - player.played.count(game => game.side is :second)
}

// Whoever has had less than their share of first moves starts. Between equals it alternates over a
// version's sessions, so that moving first isn't tied to having waited longer.
pub fn lead_starts(lead: Diary, partner: Diary, sessions_of_version: Int) -> Bool {
  ahead = extra_starts(lead) - extra_starts(partner)
  if ahead == 0 { sessions_of_version % 2 == 0 } else { ahead < 0 }
}
