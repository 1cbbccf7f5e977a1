# Reviews

## 2027-01-08, at 56c9fcf

**No bug was found.**

### What was tried
All of it was on the built server. Where hours had to pass, its clock was moved on from outside.
- **Whole studies.** 15 random ones, with about 450 bookings, were compared with a separate model. It covered the queue, all four preferences, tables left free, drop-outs, leaving, ratings, the totals, the comparison and the export. Of 160 corrections of missed sessions, 46 were counted and 114 got `clash`, and 23 bookings were canceled, all as the model said. The server was killed 39 times along the way.
- **Odd input.** Years 0 to 20,000, times under a microsecond apart, leap seconds, odd text and names, text at its limit, repeated and unknown fields, and other lists' page cursors.
- **Callers.** Strangers, volunteers and assistants on routes that aren't theirs, and a correction repeated with an idempotency key. In 20 races, two reports, two corrections, a rating, a removal and a new table arrived at once.
- **The store.** A file that was cut short or had a bit changed either lost none of the results or stopped the server from starting. A second server on the same folder was refused, and a linked folder worked. An erased comment was gone from the files after a day and a restart.
- **Size.** slow/full_size.py passed, with its data on a memory disk. While one volunteer saved times over 200 connections, a pair was booked in 0.5 s among 301 tables, and in 2.4 s among 5,000.

### For the owner to decide
README.md or NOTES.md names each of these gaps. Each was seen, and could hurt someone. The worst is first.

1. **A wrong "missed" can become impossible to correct in about a day, and the results are then wrong with no sign of it.** On the default terms, the newcomers Ann and Bo play version 1, and at 12:00 it's reported missed by mistake, with nobody absent. They're at once booked as newcomers for version 1 again, at a table that starts 25 hours later. Once they've played there, correcting the first session gets 409 `clash` for good. The export leaves out the first game, and gives the replay as position 1 for both. The ticket says that a missed session "becomes played", and has no such refusal. Should the historian be able to record the true game, and have the spoiled one marked or left out?
2. **Two true corrections can block each other, though together they'd break no rule.** Ann and Di have played two games, and Bo and Cy one. Ann's game with Bo, and Cy's with Di, are both wrongly reported missed. Ann then plays Cy, and Bo plays Di. Either correction alone would leave opponents two games apart, so each gets `clash`. With both counted, they'd be one apart. Should several corrections be taken together?
3. **A correction can cancel someone else's session a minute before it starts, and doesn't say so.** After a wrong "missed", Ann is booked as a newcomer with Cy for 10:00. At 09:59 the historian corrects it, and gets a bare 204. Cy's session is canceled, with empty notes. Di is free then, but the table isn't refilled, since the 24 hours' notice has begun. README.md asks the historian to tell the players, but the reply doesn't say whether anything was canceled. Should it, or should a late cancellation need confirming?
4. **A rating that was changed after a later game can stay in the comparison.** Ann gives version 1 a 5. She plays version 2, which is wrongly reported missed, and she then changes the 5 to a 1. The session is corrected, and she gives version 2 a 4. `pairs` counts her as preferring version 2, where her rating in time would have preferred version 1. Rule 13 in NOTES.md forbids such a change, and its second open question lets it stay. Should the earlier rating come back?

The owner has already accepted that a person is known only by their account. That still lets a player who leaves and joins again be seated among newcomers, and lets a historian who sets a volunteer's password rate in their name.
