// What the proofs of the store's rules need to be told of the booking job.
part of booking

// `State.rules` requires all of these anyway. But `try_table` is too large for those proofs to look
// inside, so they go by its claims and by what it leaves alone. These are the rules that don't
// follow from that. Add a new rule only if `stet prove` can't prove it for the job.
spec fn keeps_store_rules(before: State, after: State, now: Moment) -> Bool {
  (if rules.newcomers_are_kept_apart(before, after) returns holds { holds })
    and (if rules.table_is_free(before, after) returns holds { holds })
    and (if rules.places_in_queue_are_kept(before, after, now) returns holds { holds })
    and if invariants.all_hold(before) {
      invariants.all_hold(after)
        and (if rules.booked_times_stay_offered(before, after, now) returns holds { holds })
        and (if rules.tables_stay_taken(before, after) returns holds { holds })
        and (if rules.corrections_are_fair(before, after) returns holds { holds })
        and (if rules.sessions_reach_diaries(before, after) returns holds { holds })
        and (if rules.only_play_is_experience(before, after) returns holds { holds })
        and (if rules.causes_are_true(before, after) returns holds { holds })
    }
}
