# Notes

## Open questions
None.

## Rules that must always hold
1. A session for newcomers never includes someone who has played any version.
2. Both players are booked for the same version, and neither has played it before, however often it's retired and restored.
3. A missed or canceled session counts toward neither the study's totals nor a player's experience.
4. Nobody learns another version until the study's gap has passed since their last game.
5. Nobody is double-booked, or booked for a time that they didn't offer, and no table has two sessions. A table stays taken unless its session is canceled, and a player's times cover their booking until it begins.
6. Opponents have similar experience: both are newcomers, or neither is and they're at most one game apart.
7. A pair is given the version that the study's orders of play most lack, of those that both can play. It exists, and isn't retired.
8. A table goes to the longest-waiting volunteer who can be paired at it, and until its notice begins, it isn't left free while someone can be. A wait runs from when they first offer a time, or from the report of their last game, or from when a missed session of theirs is corrected to played, whichever is latest. A missed or canceled session doesn't restart it.
9. A volunteer sees their version's number, but never a version's name or rules, or who their opponent is.
10. One volunteer's saving of times can't keep other people from being booked.
11. A report of absence never clears times that were saved once the session had begun.
12. A new password changes nothing about a person's part in the study, and only a historian can set one.
13. Nobody gives or changes a rating once a later session of theirs has begun, however it's reported. A canceled session closes nothing.
14. Only its player and historians can see a rating, or anything worked out from it.
15. The comparison and the export count each player of each played session once, and nothing from any other session.
16. Only a historian can change a report, and a played session never becomes missed.
17. However often it's corrected, a session counts once, with its latest outcome.
18. A historian can only be removed by one who was added later, or by leaving.
19. A player is only named as having canceled a session if they dropped out of it or left the study. Volunteers are never shown who canceled or was absent.

## Other rules
- Experience is the games that a person has played in this study, under one account.
- A game that was begun and not finished counts as played, so an assistant shouldn't teach the rules until both players have arrived.
- Someone who leaves partway is replaced: their games stay in the totals, and the order that they began counts as lacking again. Once a version is added or restored, that also goes for those who had played all the others before they left.
- A booking doesn't move up when an earlier table is offered.
- Dropping out doesn't cost a volunteer their place in the queue. The historian can remove someone who keeps doing it.
- A volunteer's version and side are chosen partly from their opponent's history, and what they can infer from that is acceptable.
- A session stays booked until it's reported, and its players get no other booking until then. It can be reported once it has begun, by its assistant or a historian.
- A correction is refused for bad values first, then with 404, `not_reported` or `clash`. Its `notes` may be left out, but not null.
- Correcting a missed session restarts its players' waits even if they've played since. A booking that it cancels costs nobody their times, and isn't a drop-out.
- Only a table's own assistant, or a historian, can withdraw it, and not once it has begun or its session has been reported. An assistant supervises one table at a time. A table with a session blocks them until its end, even once it's reported, but one that has begun without a session blocks no other.
- A table that starts within the notice is refused, and a seat that's given up within the notice isn't refilled.
- A new table that's longer than 12 hours gets 400 `too_long`, which is checked after `too_soon`.
- A free table is tried when it's offered, at the start of its last 24 hours of booking, when someone offers its time or becomes free for it, when a booking elsewhere is made, canceled or missed, when a missed session is corrected, when someone leaves, and when the versions or terms change. If either of its players is free for an earlier table that's due to be tried, the earlier ones that can be filled are filled first, except in its last hour of booking.
- Offered times that touch or overlap are joined, but count toward the limit as they were sent. Too many are refused first, as bad values are. New times that leave out an upcoming booking are refused.
- Dropping out of a session cuts its time out of that player's times, which can leave them more than 200. Being reported absent clears all of them, unless they've saved times, even the same ones, at or after the session's start. Times that were stored before saves were dated count as saved before it.
- Leaving, being removed or becoming an assistant takes effect at once, and cancels a person's upcoming booking. An assistant who leaves or is removed also loses their upcoming tables. A session that has begun waits for its report.
- A password that joining would refuse is refused in the same way when a historian sets it, before the id is looked at. A historian's id gets 403 `outranked`, and an unknown or removed one 404.
- Even the last historian may leave. It then takes a restart with a new `HISTORIAN_NAME` to have one.
- Someone who has left stays in past sessions by their id, without their name. An assistant's notes are kept as written.
- A rating is refused for bad values first, then for a caller who is staff, then for someone else's session, and then with `not_played`, `not_begun` or `rating_closed`. A `comment` may be left out, but not null.
- Rating is optional, and affects no booking, times or place in the queue. Games that were played before there were ratings follow the same rules.
- Reporting a session missed deletes its ratings. Leaving or being removed erases a person's comments in the same change, and their scores stay.
- A volunteer who becomes an assistant still sees their own ratings in `/me/sessions`, and `can_rate` is false. They keep their comments until they leave or are removed.
- `?versions=` takes numbers as `/versions` writes them, so an empty list, a space or `01` is malformed. A study with no versions has no shared positions.
- The export's lines end in LF.
- Staff never play, and an assistant can't go back to being a volunteer, since they can read every version's rules.
- Between players who have started equally often, the first move alternates over each version's sessions.
- The gap can't change once any session has been booked, and a version's rules never can. A retired version's bookings go ahead.
- Quotas: 10,000 accounts, 24 versions, 5,000 upcoming tables, 200 times in a save or as many as that person has then, and no new offers after 1,000 drop-outs. A version's name or a place has up to 200 characters, rules 50,000 bytes, notes 10,000 and a rating's comment 2,000. Each term is at most a year, and the gap at least an hour.
