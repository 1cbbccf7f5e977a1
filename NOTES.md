# Notes

## Open questions
- **Does experience mean anything from outside the study?** Here it's the number of versions that a person has played in this study, under one account. Someone who learned a version elsewhere, or who signs up again, is taken for a newcomer, and can be given a version that they've played. That includes anyone who forgets their password, since there's no reset. The alternative is for the historian to admit each volunteer.
- **Should a report be correctable?** Here it's final, because the next bookings are made from it at once. A session that's wrongly reported as missed lets its players meet that version again.
- **Does a game that was begun and not finished count?** Here it counts as played, since both players have learned the version. So an assistant shouldn't teach the rules until both have arrived.
- **Should someone who leaves partway be replaced?** Here they are. Their games stay in the totals, but the order that they began counts as lacking again. If a version is added later, that also goes for those who had played all the others before they left.
- **Should a booking move up when an earlier table is offered?** Here it stays. So a pair who are booked for a table in June can't have one that's offered afterward for next week.
- **Should a late report of an absence clear times that were offered since?** Here it does, and the volunteer isn't told why. The alternative is to keep an offer that's made after the session began.
- **Should a free table that has begun be withdrawable?** Here it isn't, and it's no longer listed. So if its end is a year late by mistake, and nobody notices in time, its assistant can offer no table for that year.
- **Should dropping out cost a volunteer their place?** Here it doesn't, so one who keeps dropping out within the notice stays first in the queue, and empties a table each time, until the historian removes them.
- **May a volunteer infer anything about their opponent?** Here their version and side are chosen partly from the opponent's history. So they can tell a version that the opponent hasn't played, and sometimes how often they've moved first.
- **Are the quotas larger than the study needs?** Near them, one booking or one wide offer can keep the booking job busy for over a minute, and any volunteer can repeat an offer. Lower quotas would shorten that.

## Rules that must always hold
1. A session for newcomers never includes someone who has played any version.
2. Both players are booked for the same version, and neither has played it before.
3. A missed or canceled session counts toward neither the study's totals nor a player's experience.
4. Nobody learns another version until the study's gap has passed since their last game.
5. Nobody is double-booked, or booked for a time that they didn't offer, and no table has two sessions. A table stays taken unless its session is canceled, and a player's times cover their booking until it begins.
6. Opponents have similar experience: both are newcomers, or neither is and they're at most one game apart.
7. A pair is given the version that the study's orders of play most lack, of those that both can play. It exists, and isn't retired.
8. A table goes to the longest-waiting volunteer who can be paired at it, and until its notice begins, it isn't left free while someone can be. A wait runs from when they first offer a time, or from the report of their last game. A missed or canceled session doesn't restart it.
9. A volunteer sees their version's number, but never a version's name or rules, or who their opponent is.

## Other rules
- A session stays booked until it's reported, and its players get no other booking until then. It can be reported once it has begun, by its assistant or a historian.
- Only a table's own assistant, or a historian, can withdraw it, and not once it has begun or its session has been reported. An assistant supervises one table at a time.
- A table that starts within the notice is refused, and a seat that's given up within the notice isn't refilled.
- A free table is tried when it's offered, at the start of its last 24 hours of booking, when someone offers its time or becomes free for it, when a booking elsewhere is made, canceled or missed, when someone leaves, and when the versions or terms change. It waits while either of its players is free for an earlier table that's due to be tried, except in its last hour of booking.
- Offered times that touch or overlap are joined. New times that leave out an upcoming booking are refused.
- Dropping out of a session cuts its time out of that player's times, which can leave them more than an offer may have. Being reported absent clears all of them.
- Leaving, being removed or becoming an assistant takes effect at once, and cancels a person's upcoming booking. An assistant who leaves or is removed also loses their upcoming tables. A session that has begun waits for its report.
- Even the last historian may leave. It then takes a restart with a new `HISTORIAN_NAME` to have one.
- Someone who has left stays in past sessions by their id, without their name. An assistant's notes are kept as written.
- Staff never play, and an assistant can't go back to being a volunteer, since they can read every version's rules.
- Between players who have started equally often, the first move alternates over each version's sessions.
- The gap can't change once any session has been booked, and a version's rules never can. A retired version's bookings go ahead.
- Quotas: 10,000 accounts, 24 versions, 5,000 upcoming tables, 200 times in an offer, and no new offers after 1,000 drop-outs. A version's name or a place has up to 200 characters, rules 50,000 bytes and notes 10,000. Each term is at most a year, and the gap at least an hour.
