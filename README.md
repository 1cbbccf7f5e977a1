# Ancient Game Playtest Diary

This HTTP service helps a historian to compare rival reconstructions of an ancient board game fairly. Each reconstruction is called a **version**. What people think of one depends on which they learned before it, so the service decides who plays which version, in what order and against whom.

One server runs one study, in which people have three roles:
- A **historian** adds the versions, sets the study's terms, appoints assistants and reads the results.
- An **assistant** offers supervised **tables**, each a place and a time, and reports what happened at them. A historian can do that too.
- A **volunteer** offers the times when they're free, plays, and rates what they played. Everyone who joins starts as one.

A **session** is the booking of two volunteers at a table. The service pairs people of similar experience, chooses their version and who moves first, and leaves a gap before anyone learns another version. It steers new bookings toward the orders of play that the study still lacks.

## Running a study

Build the server, and start it with the first historian's name and password:

    stet build
    HISTORIAN_NAME=hilda HISTORIAN_PASSWORD='a long password' tmp/main

It listens on `HOST` and `PORT` (127.0.0.1:8080), and keeps its data in the folder `DATA` (data/). Starting it with a new `HISTORIAN_NAME` adds another historian.

The steps below take a new study through one session. Paste each one whole into another terminal. They need curl and GNU date.

**1. Set up the study.** Add every version and set the terms before the first table, since booking starts at once. The terms are the gap between a player's games, the notice that players get of a session, and the patience after which they may be given a less useful game. This study gives no notice, so that you needn't wait a day.

```sh
api=127.0.0.1:8080
field() { sed 's/.*"'$1'":"\([^"]*\)".*/\1/'; }
token() { curl -s $api/$1 --json '{"name":"'$2'","password":"a long password"}' | field token; }
send() { curl -s -w '\n' -H "Authorization: Bearer $1" -X $2 "$api$3" ${4:+--json} ${4:+"$4"}; }

hilda=$(token login hilda); asa=$(token join asa); ann=$(token join ann); bo=$(token join bo)
send $hilda POST /versions '{"name":"Race","rules":"Throw four sticks."}'
send $hilda POST /versions '{"name":"Siege","rules":"Surround the king."}'
send $hilda PUT /terms '{"gap_hours":48,"notice_hours":0,"patience_hours":120}'
send $hilda PUT /assistants/$(send $asa GET /me | field id)
```

**2. Offer times and a table.** Ann and Bo are free when Asa's table is, so the service books them. No mail is sent, so volunteers have to look at their sessions. Ann sees that she'll play version 1, but not its name, its rules or her opponent.

```sh
after() { date -u -d "$1" +%FT%TZ; }
time='{"starts":"'$(after '10 seconds')'","ends":"'$(after '2 hours')'"}'
send $ann PUT /me/times '{"times":['$time']}'
send $bo PUT /me/times '{"times":['$time']}'
send $asa POST /tables '{"place":"Library","time":'$time'}'
sleep 2
send $ann GET /me/sessions
```

**3. Report the session, and rate it.** Once it has begun, Asa reports how it went, and each player may give the version a score from 1 to 5.

```sh
sleep 10
session=$(send $ann GET /me/sessions | field id)
send $asa POST /sessions/$session/played '{"outcome":"first_won","notes":"A close game."}'
send $ann PUT /me/sessions/$session/rating '{"score":4,"comment":"Quick to learn."}'
send $bo PUT /me/sessions/$session/rating '{"score":3}'
```

**4. Read the results.** Race now has a `balanced_mean` of 3.5, which is the figure to compare versions by. Nobody has rated Siege yet, so this leaves it out of the comparison. The progress shows that the next newcomers should play it.

```sh
send $hilda GET '/comparison?versions=1'
send $hilda GET /progress
send $hilda GET /results.csv
```

In a real study, the assistants keep offering tables, and the volunteers come back for the other versions. [Ratings and the comparison](#ratings-and-the-comparison) explains the figures.

## Routes

| Who | Route | What it does |
|-|-|-|
| Anyone | `POST /join`, `POST /login` | Takes `name` and `password`, and returns a bearer `token` |
| | `GET /healthz` | Says whether the server is up |
| Signed in | `GET /me`, `GET /terms` | Shows your id, name and role, or the study's terms |
| | `POST /logout` | Ends the token that's sent with it |
| | `DELETE /me` | Leaves the study. It needs `password`, unless you've just logged in |
| Volunteer | `GET`, `PUT /me/times` | Shows or replaces your `times`, each with `starts` and `ends`. A save may have 200, or as many as you're shown, if that's more |
| | `GET /me/sessions` | Lists your sessions, latest booked first, each with `can_rate` and your `rating` |
| | `POST /me/sessions/:id/drop-out` | Cancels a session that hasn't begun |
| | `PUT /me/sessions/:id/rating` | Gives or replaces your rating, with a `score` from 1 to 5 and any `comment` |
| Assistant or historian | `GET`, `POST /tables` | Lists upcoming tables, or offers one for one session, with `place` and a `time` of up to 12 hours |
| | `DELETE /tables/:id` | Withdraws a table that hasn't begun, and cancels its session |
| | `GET /sessions` | Lists sessions by time. `?status=` is `booked`, `played`, `missed` or `canceled`. Each has `canceled_by` and `absent`, as below. A historian also gets `first_rating` and `second_rating` |
| | `POST /sessions/:id/played` | Takes `outcome` (`first_won`, `second_won`, `draw` or `unfinished`) and any `notes` |
| | `POST /sessions/:id/missed` | Takes `absent` (a list of `first` and `second`, which may be empty) and any `notes` |
| | `GET /versions` | Shows the versions and their rules |
| | `GET /progress` | Gives each version's totals, and for each order so far, its players and the versions it lacks next |
| Historian | `POST /versions`, `POST /versions/:id/retire` | Adds a version with `name` and `rules`, or stops booking one |
| | `POST /versions/:id/restore` | Lets a retired version be booked again at once. It keeps its number, games and ratings, and existing bookings stay |
| | `PUT /terms` | Sets all three of `gap_hours` (at first 48), `notice_hours` (24) and `patience_hours` (120) |
| | `GET /people`, `PUT /assistants/:id`, `DELETE /people/:id` | Lists people, makes one an assistant, or removes one, who may be a historian who was added before you |
| | `PUT /people/:id/password` | Gives a volunteer or an assistant a new `password`, and ends all their tokens |
| | `POST /sessions/:id/correction` | Corrects a played or missed session's report, with an `outcome` and any `notes` |
| | `GET /comparison` | Compares the ratings of every version, or just those in `?versions=1,3` |
| | `GET /results.csv` | Exports a row for each player of each played session |

Lists of people, tables and sessions take `?limit=` and `?from=`, and return `items` and the `next` value for `from`. A refusal has an `error` code and a `message`.

## Quotas

A request that would go over one of these is refused.

| What | At most |
|-|-|
| Accounts | 10,000 |
| Versions, retired or not | 24 |
| Upcoming tables | 5,000 |
| A table's length | 12 hours |
| Times in one save | 200, or as many as you have then, since a drop-out can split one in two |
| A volunteer's drop-outs | After 1,000, they can offer no more times |
| A version's name, or a place | 200 characters |
| A version's rules | 50,000 bytes |
| A report's notes | 10,000 bytes |
| A rating's comment | 2,000 bytes |
| Each term | 8,760 hours, which is a year. The gap is at least an hour |

## How a table is filled

A table goes to the longest-waiting volunteer who can be paired at it, until `notice_hours` before it starts. Both players must have offered its whole time, have no other booking, and have rested for `gap_hours`. The partner and version are chosen by these, in order:

1. The orders of play that the study most lacks. After each history, such as "nothing yet" or "Race, then Siege", that's the version that the fewest people have played or been booked for next.
2. An opponent whom they've met least.
3. Equal experience.
4. The version that's rarest at that position in anyone's order.

A rematch, or a version that isn't among the most lacking for both, is a compromise. It's only booked in the last 24 hours of a table's booking, for someone who will have waited `patience_hours` by its start. Whoever has had less of their share of first moves starts.

Tables are filled one at a time, so the balance is steered and not guaranteed. Of the tables on offer, a volunteer gets the earliest that can go to them. A booking is never moved, so **offer the nearest tables first.**

## Reporting a session

Once a session has begun, its assistant or a historian reports it as played or missed. Until then it stays booked, and its players get no other booking.

- **A played session** counts in the totals, and in both players' experience. So does a game that was begun and not finished, so an assistant shouldn't teach the rules until both players have arrived.
- **A missed session** counts in neither. A player who is reported absent has to offer their times again, unless they've saved them since the session began.

## Why a session fell through

Each session in the staff's list has two fields that volunteers aren't shown. Both are null for a session that was closed before they were added.

| Field | Value | What happened |
|-|-|-|
| `canceled_by`, which is null unless it's canceled | `first` or `second` | That player dropped out, left, was removed or became an assistant |
| | `table` | Its table was withdrawn, or lost with its assistant |
| | `correction` | A correction made it unfair |
| `absent`, which is null unless it's missed | A list, which may be empty | Those sides were reported absent. Each is listed once, with `first` before `second` |

Dropping out doesn't cost anyone their place in the queue, so look in `GET /sessions?status=canceled` for someone who keeps doing it, and remove them.

## Correcting a report

Only a historian can change a report, by `POST /sessions/:id/correction`. It takes what a report of play does. Notes that are sent replace the old ones, which otherwise stay. The lists, totals, comparison and export show it at once. A session can be corrected again, even after its players have left, and counts once, with its latest outcome. One that's booked or canceled gets 409 `not_reported`.

- **If it was reported played,** just its outcome and notes change.
- **If it was reported missed,** it becomes played, and **can never go back.** It takes its place in each player's order by when it started, and their waits restart. They can rate it under the usual rules. Times that the absence cleared and ratings that it deleted don't come back.

**Correct a missed session soon,** since its players are booked meanwhile as if they hadn't played it. Counting it may then make a session unfair, by putting an experienced player among newcomers, repeating a version, cutting the gap short or leaving opponents two games apart.

| The session that would be unfair | What happens |
|-|-|
| Hasn't begun | It's canceled, and its table and players can be booked again. Nobody is sent word, so look for `canceled_by` `correction`, and tell its players and assistant |
| Has begun, and isn't reported | The correction gets 409 `clash`. It can be sent again if that session is reported missed |
| Was played, or is the corrected one itself | The correction gets 409 `clash` |

A refused correction changes nothing, and a booking that's still fair stays.

## Ratings and the comparison

A player can rate a session from when it begins until their next one does, since a later version would color the verdict. That holds even if the later one is reported missed, since any report may be wrong. A canceled session closes nothing. Refusals are 409 `not_begun`, `not_played` and `rating_closed`. Only that player and historians see a rating. A session that's reported missed loses its ratings.

When someone leaves or is removed, their comments are erased and their scores stay. An erased comment can remain in the store's files for up to a day, and in any backup.

`GET /comparison` counts only sessions that were reported or corrected as played, including unfinished games and those of people who have left. A game's **position** is 1 for its player's first game, 2 for their second, and so on, whichever versions are covered.

| Field | What it says |
|-|-|
| `shared_positions` | The positions at which every covered version has a rating |
| `versions` | For each `version`, its `players`, how many of them gave `ratings`, and their `mean`. `positions` gives those three for each `position` at which it was played |
| `balanced_mean`, in each version | The plain average of its means at the shared positions |
| `pairs` | For each `earlier` and `later` version that somebody played in that order, not necessarily in a row, and rated both: how many `prefer_earlier` or `prefer_later`, and the `ties` |

Means are rounded to two decimals at the end, and are null when there's nothing to average.

**Compare versions by their balanced means.** If people enjoy a game more once they know its kind, the plain mean favors whichever version was mostly played late. The balanced mean gives each shared position the same weight. Say that a version got 2, 3 and 2 as a first game, and 5 as a second. Its mean is 3, and its balanced mean is the average of 2.33 and 5, which is 3.67. That one 5 is half of it, so look at each position's `ratings` too. A version that nobody has rated leaves no shared positions, and makes every balanced mean null, so leave it out with `?versions=`.

`pairs` compares each person with themselves, so it doesn't matter that some score generously. Read a pair's two orders together. If the later version wins in both, that points to the order and not to the rules.

`GET /results.csv` is sorted by start and then session id, with the first side first. It has no names or comments:

    session,starts,player,version,position,previous_version,side,result,score

`player` is an id, `previous_version` is that of their previous played game, and `result` is `won`, `lost`, `draw` or `unfinished`. A missing value is empty.

## Passwords, versions and access

**If someone forgets their password, the historian should set a new one,** and not let them join again. They keep their role, games, times, booking and place in the queue. A second account can't be recognized, so its owner would be taken for a newcomer, and could be given a version that they know. Whoever sets a password could log in with it, so hand it over privately.

**If a version was retired by mistake, restore it,** and don't add its rules again. They'd be taken for another version, and given to people who have played them.

**To take away a historian's access,** as when their password has leaked:
1. Restart the server with a `HISTORIAN_NAME` that has never been used, and a new `HISTORIAN_PASSWORD`.
2. Log in as that historian, and find the old one's id in `GET /people`.
3. Send `DELETE /people/:id`. It's as if they had left: their tokens and password stop working, and their upcoming tables are withdrawn. Restarting with their name doesn't bring them back.
4. Look in `GET /people` for assistants whom you don't know. Any appointment, password or correction that was made with the old account stays.

A historian can only remove one who was added before them, so the old one can't remove the new. Removing yourself or a later historian gets 403 `outranked`, and so does appointing any historian or setting their password.

## Limits

- **Anyone who can reach the server can join.** One stranger with several accounts could take every table. The historian can remove accounts, but can't stop new ones.
- **Corrections are taken one at a time.** Two that would be fair together are both refused if each alone gets `clash`.
- **A wrong "missed" can become impossible to correct,** as when its players have since played as newcomers. That game then stays out of the results.
- **A correction can cancel a booking up to the moment that it begins.** Its reply doesn't say so, and a seat that's freed within the notice isn't refilled. No record is kept of the report that it replaced.
- **A version's rules never change,** even to mend a typo. Rules that are added again are another version, which is given to people who have played the first.
- **A table of over 12 hours that's already stored keeps its end.** If it has a session, it blocks its assistant until then, and once that's played, its players' gap runs from then.
- **Stored ratings stay.** An earlier release let a rating be changed after a later session was reported missed, and such a rating still counts.
- **Historians whom an earlier release added** count as added before all others. Among themselves, they go by what the server's clock said when each was added.

## What's checked

The proofs share these limits:
- **"Played" means reported as played.** If a game is wrongly reported missed, its players can be seated among newcomers, given its version again, or booked within the gap.
- **A person is an account.** Someone who joins twice counts as two people.
- **Who may use each route is only tested,** unless a rule below says otherwise. That includes keeping volunteers out of the staff's lists, and everyone but historians out of the comparison and the export.
- They take the store's library on trust, and don't cover data that was saved before a rule was added.

**Proved for every route and job, and checked again at each change** (src/rules.stet):
- A session for newcomers never includes someone who has played any version.
- Both players are booked for the same version, and neither has played it before, however often it's retired and restored. The version exists, and isn't retired when the booking is made.
- Opponents are at most one game apart in experience.
- A new session starts at least the gap after the scheduled end of each game that its players have played.
- A booking is only made at a free table, for players who have no other booking, aren't marked as having left, and whose saved times cover it.
- The table then stays taken, at the same time, unless the session is canceled. The players' times go on covering the booking until it begins.
- No new table is longer than 12 hours.
- A played session is added to both players' experience, and a missed or canceled one never is.
- A volunteer's wait starts when they first offer a time. It restarts whenever they gain a game, by a report or a correction, and at no other time.
- Reporting a session missed never changes times that a player saved at or after its start. That an absent player's older times are cleared is only tested.
- Only a historian can change a report. A played session never becomes missed, and a canceled one never changes.
- A session that's canceled is saved with a cause, one that's missed with a list of absentees, and no other with either. A player is only named if they drop out in that change or have left, a table only if it's gone, and a correction only if a missed session is counted in that change. That the absentees are those who were reported, and that staff are shown both fields, are only tested.
- A new historian's number is the next one, and never changes. That each gets one is only tested.
- A missed session is only corrected to played if that leaves its players' games and bookings fair: no version is repeated, the gap is kept, newcomers are kept apart, and opponents are within one game.
- Only its own player gives or changes a rating, and only from when the session begins until a later one of theirs does, however that's reported. A missed or canceled session can't be rated, and a canceled one doesn't count as a later one. Until a session is reported, only the server's clock says whether it has begun.
- A session loses its ratings when it's reported missed, and at no other time. The only other change to a rating is that it loses its comment once its player has left.

**Proved for every route and job, and not checked as it runs** (src/invariants.stet, src/choice.stet, src/main.stet):
- Each played session is in both its players' experience just once, however often it's corrected.
- No two sessions share a table unless one was canceled, and nobody is in two booked sessions.
- Each booking includes the longest-waiting volunteer who could be paired at its table. No other free partner or open version for them would have filled orders that the study lacked more. Preferences 2 to 4, ties and the starting side are only tested.
- What the study lacks is worked out from true counts of the games that are played or booked, and never from a missed or canceled one. The counts leave out anyone who has left without playing every version that's now open.
- A session is only booked before its notice begins. A compromise is only booked in the 24 hours before that, and for someone who will have waited `patience_hours` by its start.
- Nobody is booked while they're free for an earlier table that's waiting to be tried and can be filled, unless the later one is in its last hour of booking.
- An account is never removed without erasing all its owner's comments. Erasing changes no score, and nobody else's rating.
- An account is never removed without running the code for leaving the study. That this code marks a volunteer as having left, cancels their booking and withdraws an assistant's tables is only tested.
- A rating is never given without checking the caller's role. That the check refuses staff is only tested.
- An account is only removed with its owner's own permission or a historian's. A historian is given that for another historian just if the other was added earlier, and no route sets a historian's role or gives that role to anyone. Telling which of two was added earlier is only tested.
- Only a historian can replace a password, and never a historian's. That old tokens end, and that the person's part in the study stays as it was, are only tested.

**Proved of single functions.** That each route gives these the real caller and request, and sends back their answer, is only tested.
- When the booking job tries a table that can be filled, it fills that table, or else fills an earlier one and keeps this one in line (src/booking.stet). A table that can't be filled leaves the line, and no offer of times sends a waiting table to the back. That a table joins the line whenever it might be filled, and that its turn then comes, are only tested.
- Each version's totals count every played session of it once, under its latest outcome, and no other session (src/routes/progress.stet). The list of orders beside them is only tested.
- A correction saves its outcome, and any notes that are sent, and otherwise keeps the old notes (src/corrections.stet). It changes no rating, and all that it can do to another session is to cancel it. One that's refused changes nothing.
- A played session can always be corrected, and nothing else changes with it. That a missed one is refused only where it has to be is only tested.
- A player's rating is saved whole whenever they may rate that session, and saving it changes nothing else in the study (src/ratings.stet).
- The comparison and the export are made from a list that has each player of each played session once, with the right version and score, and nothing from any other session (src/plays.stet). The comparison's `players` and `ratings` are true counts of it (src/comparison.stet). Who won, the positions, the means and the pairs are only tested.
- An assistant's list of sessions doesn't depend on any rating (src/privacy.stet).
- A volunteer's list has only their own sessions (src/privacy.stet). Each shows just its id, status, place, time and version number, their side, whether it's for newcomers, their own rating, and whether they can give one. The list doesn't depend on any version's name or rules.
- What a volunteer is told by `/terms`, `/me/times`, dropping out and rating, refusals included, depends only on the terms and their own part in the study. So it gives away no version's name or rules, no opponent, and nobody else's rating.

Those last two leave out how long a reply takes, and whether the list's order or pages depend on an opponent. A volunteer can also infer a little from their version and side, which are chosen partly from their opponent's history.

**Only tested:**
- Retries, all four preferences and the starting side, by comparing drawn studies of 18 volunteers and 56 tables with a plain model (src/model.tests). Each try has to book what the model would, no table may be left free that it would fill, and nobody may be booked later than it would book them, even when the job lags or runs out of order.
- That a table's turn comes while offers keep arriving. In drawn studies of 10 tables, with times saved before every step of the job, a table that the model would fill, or an earlier one, is filled by the time that each has had a turn. With 301 tables, the whole server books a pair within 10 seconds while someone else saves without a pause.
- That correcting a missed session is refused, or cancels a booking, only where it has to, that tables are then tried again, and that later games move down a position. Drawn studies of 8 volunteers are compared with the same model. That cleared times stay cleared is tested on an example.
- That the whole server sends a volunteer the same bytes when a version's name and rules differ, or their opponent does, and sends an assistant and an opponent the same bytes whether or not a player has rated.
- Each game's position and previous version, which positions are listed and shared, the means and the pairs, by comparing drawn studies with a plain model that works in exact fractions (src/comparison.tests). The export's text, order and results, and `?versions=`, are tested on examples.
- Who can take a historian's access away, on drawn orders of four historians, with the clock moved either way. That a restored version is booked at once, on drawn studies whose versions come and go. The limit on a save of times, on drawn drop-outs and saves.
- That a session can't be canceled once it has begun, or reported before then, and that a volunteer's list has all of their sessions.
- Who may use each route, and what staff are shown; merging and cutting offered times; that an assistant has one table at a time, and isn't blocked by one that began without a session; the quotas; and surviving races and crashes.

slow/full_size.py fills a server to its quotas. With 10,000 people waiting at once, a table took about 60 ms to fill. Trying 5,000 free tables again, as after a booking or a wide offer, took up to 80 s in the background, and a write was meanwhile answered within 50 ms. While one volunteer kept making all 5,000 due again, a pair waited for one pass over them, which took about two minutes, and the slowest write took 0.35 s. With 301 tables and a few people, that pair was booked within 0.1 s. Saves have no rate limit. With 5,000 played sessions, the comparison and the export each took about 0.1 s. With 5,000 tables on offer, correcting a missed session or restoring a version took under 0.1 s, and so did saving the 1,199 times that 999 drop-outs can leave.
