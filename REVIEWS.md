# Reviews

The owner has answered all ten questions below. Five were faults, and are fixed: removing a historian, telling who dropped out, restoring a version, saving over 200 times, and changing a rating late. The rest stay as they are, and README.md gives them under Limits.

## 2027-01-08, at 7273549

**No bug was found.** This review looked where the one below didn't, whose four questions are still open.

### What was tried
All of it was on the built server. Where time had to pass, its clock was moved from outside.
- **Upgrades.** 8 random studies were begun on older builds (6bc5c01, bc3e8d6 and 648bfc9), and carried to this one, directly or through each in turn. The lists, times and tokens stayed the same. After ratings and corrections, the export and totals agreed with the sessions. Going back to an older build either worked or was refused, and lost nothing.
- **A change during a request.** Half-sent requests were refused once their caller was removed, appointed or given a new password, and so was a rating once the next session began. No login that raced a new password kept a working token.
- **Pages.** Nothing was skipped or repeated, with tied starts, or while sessions were reported, tables began or people were removed between pages. A page of 200 sessions with the longest notes and comments took 0.05 s.
- **Long studies, on the default terms.** 500 volunteers each played all 24 versions, in 6,000 sessions, and nobody's first and second moves were more than two apart. The comparison and the export each took under 0.1 s. With 61 volunteers and 3 versions, each of the six orders got 10 people.
- **The machine.** A write that the disk refused got 507 and changed nothing, and the server then carried on. Booking and a correction still worked with the clock set back. With its data on a real disk, and one volunteer saving without a pause, a pair was booked in 0.6 s among 5,000 tables. The log had no comment, password or token.
- **Staff.** README.md's example, removing one of several assistants, the last historian leaving, and a `HISTORIAN_NAME` that a volunteer has, which gave them no role.

Restoring from a backup wasn't tried.

### For the owner to decide
Each was seen, and could hurt someone, but an owner could have wanted it. The worst is first.

1. **A historian's access can't be taken away.** Hilda leaves the project, or her password leaks, so the server is restarted with a second historian, Hugo. He gets 403 `outranked` for removing her, making her an assistant or setting her password. She can still log in, read the export and change any outcome, and no record is kept of what a correction replaced. Restarting with a new `HISTORIAN_PASSWORD` for her does nothing, and logs no warning. Only someone who can log in as her can close the account. Should whoever runs the server be able to?
2. **Anyone who can reach the server can take every table.** One stranger joins under nine names, and offers every time. Five tables are on offer. One seats a real volunteer with the stranger, the other four seat the stranger with themselves, and four real volunteers who offer later get nothing. The historian can remove the accounts, but can't stop new ones. The owner has accepted that a person is an account, but not this. Should joining need an invitation or approval?
3. **The historian can't tell who keeps dropping out.** Removing that person is the remedy in NOTES.md. Ann drops out of three sessions in a row, each an hour before it starts. She keeps her place, so she's booked with Bo each time. Bo loses three games, and Cy and Di, who are free, get none of the tables. The historian sees three canceled sessions of Ann and Bo, with nothing to say which of them dropped out, or whether the table was withdrawn. Nor does a missed session show who was absent. Should the staff's list say?
4. **Retiring the wrong version can't be undone, and the way around it repeats a game.** Ann and Bo play "Race", which is then retired by mistake. The historian adds the same rules as "Race again", since the old name is taken. Ann and Bo are later booked for it, and play the same rules twice. Mending a typo in a version's rules takes the same steps. Should a version be able to come back, or be marked as replacing another?
5. **A booked table with a mistyped end, from before the 12-hour limit, keeps its players out too.** On an older build, Ann and Bo offer a long stretch, and get a table that ends a year late. After the upgrade it's reported played. The gap runs from its scheduled end, so a table that they're both free for three days later stays empty. The owner has accepted that it blocks its assistant. Should the historian be able to shorten it?
6. **After a drop-out, a volunteer's own times can be refused.** Ann offers 200 times, and drops out of a session in the middle of one. `GET /me/times` now gives 201, and sending those back gets 400, so she has to give one up to save any change. Should the limit allow for that?

## 2027-01-08, at 56c9fcf

**No bug was found.**

### What was tried
All of it was on the built server. Where hours had to pass, its clock was moved on from outside.
- **Whole studies.** 15 random ones, with about 450 bookings, were compared with a separate model. It covered the queue, all four preferences, tables left free, drop-outs, leaving, ratings, the totals, the comparison and the export. Of 160 corrections of missed sessions, 46 were counted and 114 got `clash`, and 23 bookings were canceled, all as the model said. The server was killed 39 times along the way.
- **Odd input.** Years 0 to 20,000, times under a microsecond apart, leap seconds, odd text and names, text at its limit, repeated and unknown fields, and other lists' page cursors.
- **Callers.** Strangers, volunteers and assistants on routes that aren't theirs, and a correction repeated with an idempotency key. In 20 races, two reports, two corrections, a rating, a removal and a new table arrived at once.
- **The store.** A file that was cut short or had a bit changed either lost none of the results or stopped the server from starting. A second server on the same folder was refused, and a linked folder worked. An erased comment was gone from the files after a day and a restart.
- **Size.** slow/full_size.py passed, with its data on a memory disk. While one volunteer saved times over 200 connections, a pair was booked in 0.5 s among 301 tables, and in 2.4 s among 5,000.

### For the owner to decide
README.md or NOTES.md names each of these gaps. Each was seen, and could hurt someone. The worst is first.

1. **A wrong "missed" can become impossible to correct in about a day, and the results are then wrong with no sign of it.** On the default terms, the newcomers Ann and Bo play version 1, and at 12:00 it's reported missed by mistake, with nobody absent. They're at once booked as newcomers for version 1 again, at a table that starts 25 hours later. Once they've played there, correcting the first session gets 409 `clash` for good. The export leaves out the first game, and gives the replay as position 1 for both. The ticket says that a missed session "becomes played", and has no such refusal. Should the historian be able to record the true game, and have the spoiled one marked or left out?
2. **Two true corrections can block each other, though together they'd break no rule.** Ann and Di have played two games, and Bo and Cy one. Ann's game with Bo, and Cy's with Di, are both wrongly reported missed. Ann then plays Cy, and Bo plays Di. Either correction alone would leave opponents two games apart, so each gets `clash`. With both counted, they'd be one apart. Should several corrections be taken together?
3. **A correction can cancel someone else's session a minute before it starts, and doesn't say so.** After a wrong "missed", Ann is booked as a newcomer with Cy for 10:00. At 09:59 the historian corrects it, and gets a bare 204. Cy's session is canceled, with empty notes. Di is free then, but the table isn't refilled, since the 24 hours' notice has begun. README.md asks the historian to tell the players, but the reply doesn't say whether anything was canceled. Should it, or should a late cancellation need confirming?
4. **A rating that was changed after a later game can stay in the comparison.** Ann gives version 1 a 5. She plays version 2, which is wrongly reported missed, and she then changes the 5 to a 1. The session is corrected, and she gives version 2 a 4. `pairs` counts her as preferring version 2, where her rating in time would have preferred version 1. Rule 13 in NOTES.md forbids such a change, and its second open question lets it stay. Should the earlier rating come back?

The owner has already accepted that a person is known only by their account. That still lets a player who leaves and joins again be seated among newcomers, and lets a historian who sets a volunteer's password rate in their name.
