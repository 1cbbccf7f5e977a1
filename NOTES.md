# Notes

## Open questions
None.

## Rules that must always hold
1. A session for newcomers never includes someone who has played any version.
2. Both players are booked for the same version, and neither has played it before, however often it's retired and restored.
3. A played session counts once in the totals, the comparison, the export and each player's experience. A missed, canceled or unreported one counts in none of them.
4. Nobody learns another version until the study's gap has passed since their last game.
5. Nobody is double-booked, or booked for a time that they didn't offer, and no table has two sessions. A table stays taken unless its session is canceled, and a player's times cover their booking until it begins.
6. Opponents have similar experience: both are newcomers, or neither is and they're at most one game apart.
7. A pair is given the version that the study's orders of play most lack, of those that both can play. It exists, and isn't retired.
8. A table goes to the longest-waiting volunteer who can be paired at it. Until its notice begins, it isn't left free while someone can be, however often anyone saves their times.
9. A wait runs from when a volunteer first offers a time, or from when they last gained a game, by a report or a correction. A missed or canceled session doesn't restart it.
10. A volunteer sees their version's number, but never a version's name or rules, who their opponent is, or who canceled or was absent.
11. Being reported absent clears all of a player's times, unless they've saved times, even the same ones, at or after the session's start. Then it clears none. Times that were stored before saves were dated count as saved before it.
12. A player is only named as having canceled a session if they dropped out of it or left the study.
13. Only a historian can change a report, and a played session never becomes missed. However often it's corrected, only its latest outcome counts.
14. Nobody gives or changes a rating once a later session of theirs has begun, however it's reported. A canceled session closes nothing.
15. Only its player and historians can see a rating, or anything worked out from it.
16. A new password changes nothing about a person's part in the study, and only a historian can set one.
17. A historian can only be removed by one who was added later, or by leaving.

## Other rules

### People
- Staff never play, and an assistant can't go back to being a volunteer, since they can read every version's rules.
- Leaving, being removed or becoming an assistant cancels a volunteer's upcoming booking at once, and staff who leave or are removed lose their upcoming tables. A session that has begun waits for its report. Someone who has gone stays in past sessions by their id, without their name, and an assistant's notes are kept as written.
- Even the last historian may leave. It then takes a restart with a new `HISTORIAN_NAME` to have one.
- A password that joining would refuse is refused in the same way when a historian sets it, before the id is looked at. An unknown or removed id gets 404.

### Times and tables
- Offered times that touch or overlap are joined, but count toward the quota as they were sent. Too many are refused first, as bad values are. New times that leave out an upcoming booking are refused.
- Dropping out of a session cuts its time out of that player's times.
- A new table that starts within the notice gets 400 `too_soon`. Otherwise, one that's over 12 hours gets 400 `too_long`.
- An assistant supervises one table at a time. A table with a session blocks them until its end, even once it's reported, but one that has begun without a session blocks no other.
- Only a table's own assistant, or a historian, can withdraw it, and not once its session has been reported.

### Booking
- A free table is tried when it's offered, at the start of its last 24 hours of booking, when someone offers its time or becomes free for it, when a booking elsewhere is made, canceled or missed, when a missed session is corrected, when someone leaves, and when the versions or terms change.
- If either of a table's players is free for an earlier table that's due to be tried, the earlier ones that can be filled are filled first, except in its last hour of booking.
- Someone who leaves partway is replaced: their games stay in the totals, and the order that they began counts as lacking again. Once a version is added or restored, that also goes for those who had played all the others before they left.
- Between players who have started equally often, the first move alternates over each version's sessions.
- The gap can't change once any session has been booked.
- A retired version's bookings go ahead, and its name stays taken.

### Corrections
- A correction is refused for bad values first, then with 404, `not_reported` or `clash`. Its `notes` may be left out, but not null. Counting a missed session restarts its players' waits even if they've played since, and a booking that it cancels costs nobody their times, and isn't a drop-out.

### Ratings and results
- Rating is optional, and affects no booking, times or place in the queue.
- A rating is refused for bad values first, then for a caller who is staff, then for someone else's session, and then with `not_played`, `not_begun` or `rating_closed`. A `comment` may be left out, but not null.
- A volunteer who becomes an assistant still sees their own ratings and comments in `/me/sessions`, and `can_rate` is false.
- `?versions=` takes numbers as `/versions` writes them, so an empty list, a space or `01` is malformed. A study with no versions has no shared positions.
- The export's lines end in LF.
