# Ancient Game Playtest Diary

This HTTP service helps a historian to compare rival reconstructions of an ancient board game fairly. Each reconstruction is called a **version**. What people think of one depends on which they learned before it, so the service decides who plays which version, in what order and against whom.

One server runs one study, in which people have three roles:
- A **historian** adds the versions, sets the study's terms, appoints assistants and reads the results.
- An **assistant** offers supervised **tables**, each a place and a time, and reports what happened at them. A historian can do that too.
- A **volunteer** offers the times when they're free, plays, and rates what they played. Everyone who joins starts as one.

A **session** is the booking of two volunteers at a table. The service pairs people of similar experience, chooses their version and who moves first, and leaves a gap before anyone learns another version. It steers new bookings toward the orders of play that the study still lacks.

## Running a study

Build the server, and start it with the first historian's name and password:

    stet build
    HISTORIAN_NAME=hilda HISTORIAN_PASSWORD='a long password' tmp/main

It listens on `HOST` and `PORT` (127.0.0.1:8080), and keeps its data in the folder `DATA` (data/). Starting it with a new `HISTORIAN_NAME` adds another historian.

The steps below take a new study through one session. Paste each one whole into another terminal. They need curl and GNU date.

**1. Set up the study.** Add every version and set the terms before the first table, since booking starts at once. The terms are the gap between a player's games, the notice that players get of a session, and the patience after which they may be given a less useful game. This study gives no notice, so that you needn't wait a day.

```sh
api=127.0.0.1:8080
field() { sed 's/.*"'$1'":"\([^"]*\)".*/\1/'; }
token() { curl -s $api/$1 --json '{"name":"'$2'","password":"a long password"}' | field token; }
send() { curl -s -w '\n' -H "Authorization: Bearer $1" -X $2 "$api$3" ${4:+--json} ${4:+"$4"}; }

hilda=$(token login hilda); asa=$(token join asa); ann=$(token join ann); bo=$(token join bo)
send $hilda POST /versions '{"name":"Race","rules":"Throw four sticks."}'
send $hilda POST /versions '{"name":"Siege","rules":"Surround the king."}'
send $hilda PUT /terms '{"gap_hours":48,"notice_hours":0,"patience_hours":120}'
send $hilda PUT /assistants/$(send $asa GET /me | field id)
```

**2. Offer times and a table.** Ann and Bo are free when Asa's table is, so the service books them. No mail is sent, so volunteers have to look at their sessions. Ann sees that she'll play version 1, but not its name, its rules or her opponent.

```sh
after() { date -u -d "$1" +%FT%TZ; }
time='{"starts":"'$(after '10 seconds')'","ends":"'$(after '2 hours')'"}'
send $ann PUT /me/times '{"times":['$time']}'
send $bo PUT /me/times '{"times":['$time']}'
send $asa POST /tables '{"place":"Library","time":'$time'}'
sleep 2
send $ann GET /me/sessions
```

**3. Report the session, and rate it.** Once it has begun, Asa reports how it went, and each player may give the version a score from 1 to 5.

```sh
sleep 10
session=$(send $ann GET /me/sessions | field id)
send $asa POST /sessions/$session/played '{"outcome":"first_won","notes":"A close game."}'
send $ann PUT /me/sessions/$session/rating '{"score":4,"comment":"Quick to learn."}'
send $bo PUT /me/sessions/$session/rating '{"score":3}'
```

**4. Read the results.** Race now has a `balanced_mean` of 3.5, which is the figure to compare versions by. Nobody has rated Siege yet, so this leaves it out of the comparison. The progress shows that the next newcomers should play it.

```sh
send $hilda GET '/comparison?versions=1'
send $hilda GET /progress
send $hilda GET /results.csv
```

In a real study, the assistants keep offering tables, and the volunteers come back for the other versions. [Ratings and the comparison](#ratings-and-the-comparison) explains the figures.

## Routes

| Who | Route | What it does |
|-|-|-|
| Anyone | `POST /join`, `POST /login` | Takes `name` and `password`, and returns a bearer `token` |
| | `GET /healthz` | Says whether the server is up |
| Signed in | `GET /me`, `GET /terms` | Shows your id, name and role, or the study's terms |
| | `POST /logout` | Ends the token that's sent with it |
| | `DELETE /me` | Leaves the study. It needs `password`, unless you've just logged in |
| Volunteer | `GET`, `PUT /me/times` | Shows or replaces your `times`, each with `starts` and `ends`. A save may have 200, or as many as you're shown, if that's more |
| | `GET /me/sessions` | Lists your sessions, latest booked first, each with `can_rate` and your `rating` |
| | `POST /me/sessions/:id/drop-out` | Cancels a session that hasn't begun |
| | `PUT /me/sessions/:id/rating` | Gives or replaces your rating, with a `score` from 1 to 5 and any `comment` |
| Assistant or historian | `GET`, `POST /tables` | Lists upcoming tables, or offers one for one session, with `place` and a `time` of up to 12 hours |
| | `DELETE /tables/:id` | Withdraws a table that hasn't begun, and cancels its session |
| | `GET /sessions` | Lists sessions by time. `?status=` is `booked`, `played`, `missed` or `canceled`. Each has `canceled_by` and `absent`, as below. A historian also gets `first_rating` and `second_rating` |
| | `POST /sessions/:id/played` | Takes `outcome` (`first_won`, `second_won`, `draw` or `unfinished`) and any `notes` |
| | `POST /sessions/:id/missed` | Takes `absent` (a list of `first` and `second`, which may be empty) and any `notes` |
| | `GET /versions` | Shows the versions and their rules |
| | `GET /progress` | Gives each version's totals, and for each order so far, its players and the versions it lacks next |
| Historian | `POST /versions`, `POST /versions/:id/retire` | Adds a version with `name` and `rules`, or stops booking one |
| | `POST /versions/:id/restore` | Lets a retired version be booked again at once. It keeps its number, games and ratings, and existing bookings stay |
| | `PUT /terms` | Sets all three of `gap_hours` (at first 48), `notice_hours` (24) and `patience_hours` (120) |
| | `GET /people`, `PUT /assistants/:id`, `DELETE /people/:id` | Lists people, makes one an assistant, or removes one, who may be a historian who was added before you |
| | `PUT /people/:id/password` | Gives a volunteer or an assistant a new `password`, and ends all their tokens |
| | `POST /sessions/:id/correction` | Corrects a played or missed session's report, with an `outcome` and any `notes` |
| | `GET /comparison` | Compares the ratings of every version, or just those in `?versions=1,3` |
| | `GET /results.csv` | Exports a row for each player of each played session |

Lists of people, tables and sessions take `?limit=` and `?from=`, and return `items` and the `next` value for `from`. A refusal has an `error` code and a `message`.

## Quotas

A request that would go over one of these is refused.

| What | At most |
|-|-|
| Accounts | 10,000 |
| Versions, retired or not | 24 |
| Upcoming tables | 5,000 |
| A table's length | 12 hours |
| Times in one save | 200, or as many as you have then, since a drop-out can split one in two |
| A volunteer's drop-outs | After 1,000, they can offer no more times |
| A version's name, or a place | 200 characters |
| A version's rules | 50,000 bytes |
| A report's notes | 10,000 bytes |
| A rating's comment | 2,000 bytes |
| Each term | 8,760 hours, which is a year. The gap is at least an hour |

## How a table is filled

A table goes to the longest-waiting volunteer who can be paired at it, until `notice_hours` before it starts. Both players must have offered its whole time, have no other booking, and have rested for `gap_hours`. The partner and version are chosen by these, in order:

1. The orders of play that the study most lacks. After each history, such as "nothing yet" or "Race, then Siege", that's the version that the fewest people have played or been booked for next.
2. An opponent whom they've met least.
3. Equal experience.
4. The version that's rarest at that position in anyone's order.

A rematch, or a version that isn't among the most lacking for both, is a compromise. It's only booked in the last 24 hours of a table's booking, for someone who will have waited `patience_hours` by its start. Whoever has had less of their share of first moves starts.

Tables are filled one at a time, so the balance is steered and not guaranteed. Of the tables on offer, a volunteer gets the earliest that can go to them. A booking is never moved, so **offer the nearest tables first.**

## Reporting a session

Once a session has begun, its assistant or a historian reports it as played or missed. Until then it stays booked, and its players get no other booking.

- **A played session** counts in the totals, and in both players' experience. So does a game that was begun and not finished, so an assistant shouldn't teach the rules until both players have arrived.
- **A missed session** counts in neither. A player who is reported absent has to offer their times again, unless they've saved them since the session began.

## Why a session fell through

Each session in the staff's list has two fields that volunteers aren't shown. Both are null for a session that was closed before they were added.

| Field | Value | What happened |
|-|-|-|
| `canceled_by`, which is null unless it's canceled | `first` or `second` | That player dropped out, left, was removed or became an assistant |
| | `table` | Its table was withdrawn, or lost with its assistant |
| | `correction` | A correction made it unfair |
| `absent`, which is null unless it's missed | A list, which may be empty | Those sides were reported absent. Each is listed once, with `first` before `second` |

Dropping out doesn't cost anyone their place in the queue, so look in `GET /sessions?status=canceled` for someone who keeps doing it, and remove them.

## Correcting a report

Only a historian can change a report, by `POST /sessions/:id/correction`. It takes what a report of play does. Notes that are sent replace the old ones, which otherwise stay. The lists, totals, comparison and export show it at once. A session can be corrected again, even after its players have left, and counts once, with its latest outcome. One that's booked or canceled gets 409 `not_reported`.

- **If it was reported played,** just its outcome and notes change.
- **If it was reported missed,** it becomes played, and **can never go back.** It takes its place in each player's order by when it started, and their waits restart. They can rate it under the usual rules. Times that the absence cleared and ratings that it deleted don't come back.

**Correct a missed session soon,** since its players are booked meanwhile as if they hadn't played it. Counting it may then make a session unfair, by putting an experienced player among newcomers, repeating a version, cutting the gap short or leaving opponents two games apart.

| The session that would be unfair | What happens |
|-|-|
| Hasn't begun | It's canceled, and its table and players can be booked again. Nobody is sent word, so look for `canceled_by` `correction`, and tell its players and assistant |
| Has begun, and isn't reported | The correction gets 409 `clash`. It can be sent again if that session is reported missed |
| Was played, or is the corrected one itself | The correction gets 409 `clash` |

A refused correction changes nothing, and a booking that's still fair stays.

## Ratings and the comparison

A player can rate a session from when it begins until their next one does, since a later version would color the verdict. That holds even if the later one is reported missed, since any report may be wrong. A canceled session closes nothing. Refusals are 409 `not_begun`, `not_played` and `rating_closed`. Only that player and historians see a rating. A session that's reported missed loses its ratings.

When someone leaves or is removed, their comments are erased and their scores stay. An erased comment can remain in the store's files for up to a day, and in any backup.

`GET /comparison` counts only sessions that were reported or corrected as played, including unfinished games and those of people who have left. A game's **position** is 1 for its player's first game, 2 for their second, and so on, whichever versions are covered.

| Field | What it says |
|-|-|
| `shared_positions` | The positions at which every covered version has a rating |
| `versions` | For each `version`, its `players`, how many of them gave `ratings`, and their `mean`. `positions` gives those three for each `position` at which it was played |
| `balanced_mean`, in each version | The plain average of its means at the shared positions |
| `pairs` | For each `earlier` and `later` version that somebody played in that order, not necessarily in a row, and rated both: how many `prefer_earlier` or `prefer_later`, and the `ties` |

Means are rounded to two decimals at the end, and are null when there's nothing to average.

**Compare versions by their balanced means.** If people enjoy a game more once they know its kind, the plain mean favors whichever version was mostly played late. The balanced mean gives each shared position the same weight. Say that a version got 2, 3 and 2 as a first game, and 5 as a second. Its mean is 3, and its balanced mean is the average of 2.33 and 5, which is 3.67. That one 5 is half of it, so look at each position's `ratings` too. A version that nobody has rated leaves no shared positions, and makes every balanced mean null, so leave it out with `?versions=`.

`pairs` compares each person with themselves, so it doesn't matter that some score generously. Read a pair's two orders together. If the later version wins in both, that points to the order and not to the rules.

`GET /results.csv` is sorted by start and then session id, with the first side first. It has no names or comments:

    session,starts,player,version,position,previous_version,side,result,score

`player` is an id, `previous_version` is that of their previous played game, and `result` is `won`, `lost`, `draw` or `unfinished`. A missing value is empty.

## Passwords, versions and access

**If someone forgets their password, the historian should set a new one,** and not let them join again. They keep their role, games, times, booking and place in the queue. A second account can't be recognized, so its owner would be taken for a newcomer, and could be given a version that they know. Whoever sets a password could log in with it, so hand it over privately.

**If a version was retired by mistake, restore it,** and don't add its rules again. They'd be taken for another version, and given to people who have played them.

**To take away a historian's access,** as when their password has leaked:
1. Restart the server with a `HISTORIAN_NAME` that has never been used, and a new `HISTORIAN_PASSWORD`.
2. Log in as that historian, and find the old one's id in `GET /people`.
3. Send `DELETE /people/:id`. It's as if they had left: their tokens and password stop working, and their upcoming tables are withdrawn. Restarting with their name doesn't bring them back.
4. Look in `GET /people` for assistants whom you don't know. Any appointment, password or correction that was made with the old account stays.

A historian can only remove one who was added before them, so the old one can't remove the new. Removing yourself or a later historian gets 403 `outranked`, and so does appointing any historian or setting their password.

## Limits

- **Anyone who can reach the server can join.** One stranger with several accounts could take every table. The historian can remove accounts, but can't stop new ones.
- **Corrections are taken one at a time.** Two that would be fair together are both refused if each alone gets `clash`.
- **A wrong "missed" can become impossible to correct,** as when its players have since played as newcomers. That game then stays out of the results.
- **A correction can cancel a booking up to the moment that it begins.** Its reply doesn't say so, and a seat that's freed within the notice isn't refilled. No record is kept of the report that it replaced.
- **A version's rules never change,** even to mend a typo. Rules that are added again are another version, which is given to people who have played the first.
- **A table of over 12 hours that's already stored keeps its end.** If it has a session, it blocks its assistant until then, and once that's played, its players' gap runs from then.
- **Stored ratings stay.** An earlier release let a rating be changed after a later session was reported missed, and such a rating still counts.
- **Historians whom an earlier release added** count as added before all others. Among themselves, they go by what the server's clock said when each was added.

## What's checked

**Proved** means that the compiler has shown it for every route and background job. The rules in src/rules.stet are also checked at each change. **Proved of one function** covers just the function that does the work. That its route gives it the real caller and request, and sends back its answer, is only tested.

The proofs share these limits:
- **"Played" means reported as played.** If a game is wrongly reported missed, its players can be seated among newcomers, given its version again, or booked within the gap.
- **A person is an account.** Someone who joins twice counts as two people.
- They take the store's library on trust, and don't cover data that was saved before a rule was added.

### Fair sessions
**Proved:** A session for newcomers never includes someone who has played, and opponents are at most one game apart. Both are booked for the same version, which isn't retired then, and which neither has played. Both have rested for the gap since the scheduled end of their last game, have no other booking, and aren't marked as having left. Their times cover the session until it begins. A session keeps its table to itself unless it's canceled, and no new table is longer than 12 hours.

**Only tested:** Offered times are joined and cut correctly, and an assistant has one table at a time.

### Who gets a table
**Proved:** Each booking includes the longest-waiting volunteer who could be paired there, and no other free partner or open version for them would have filled orders that the study lacked more. That's judged by true counts of played and booked games, leaving out anyone who left without playing every open version. A wait starts with the first offer of a time, and restarts just when a game is gained. Every booking respects the notice, and a compromise waits for the last 24 hours and for the study's patience. Until a table's last hour of booking, nobody is booked at it while they're free for an earlier one that's waiting to be tried and can be filled.

**Proved of one function:** When the booking job tries a table that can be filled, it fills it, or else fills an earlier one and keeps this one in line. Any other table leaves the line, and no offer of times sends a waiting table to the back.

**Only tested:** Preferences 2 to 4, ties and the starting side match a plain model, on drawn studies (src/model.tests). A table joins the line whenever it might be filled, as when a version is restored, and its turn comes even while someone saves times without a pause.

### Reports and cancellations
**Proved:** A played session is in each player's experience just once, and a missed or canceled one never is. A report of absence never changes times that were saved since the session began. Each missed session is saved with a list of absentees, and each canceled one with a cause. A player is only named as the cause if they dropped out or have left, a table only if it's gone, and a correction only if a missed session was counted.

**Only tested:** A session can't be reported before it begins, or canceled after. The absentees are those who were reported, and their older times are cleared.

### Corrections
**Proved:** Only a historian can change a report. A played session never becomes missed, and a canceled one never changes. A missed one is only counted if no version is then repeated, the gap is kept, newcomers are kept apart and opponents are within one game.

**Proved of one function:** A correction saves its outcome and any notes, changes no rating, and can do nothing to another session but cancel it. One that's refused changes nothing. A played session can always be corrected, and nothing else changes with it.

**Only tested:** Correcting a missed session is refused, or cancels a booking, only where it has to. Tables are then tried again, later games move down a position, and cleared times stay cleared.

### Ratings and results
**Proved:** Only its player gives or changes a rating, from when the session begins until a later one of theirs does, and never for a missed or canceled session. A rating is deleted just when its session is reported missed. Its only other change is to lose its comment once its player has left.

**Proved of one function:** A rating is saved whole whenever it's allowed, and nothing else changes. Each version's totals count each of its played sessions once, under the latest outcome. The comparison and the export are made from a list that has just each player of each played session, once, with the right version and score. The comparison's `players` and `ratings` are true counts of that list.

**Only tested:** The positions, means and pairs match a plain model that works in exact fractions (src/comparison.tests). The export's text, order and results, `?versions=` and the orders in `/progress` are right on examples.

### What people are shown
**Proved of one function:** A volunteer's list has only their own sessions, and shows nothing of a version but its number, and nothing of an opponent. Their replies from `/terms`, `/me/times`, dropping out and rating depend only on the terms and their own part in the study. An assistant's list doesn't depend on any rating. These proofs, in src/privacy.stet, leave out how long a reply takes, and whether a list's order or pages depend on an opponent. A volunteer can also infer a little from their version and side, which are chosen partly from their opponent's history.

**Only tested:** The whole server sends a volunteer the same bytes whatever a version's name and rules or their opponent, and sends assistants and opponents the same bytes whether or not a player has rated. A volunteer's list has all their sessions, and staff are shown the right fields.

### Accounts and access
**Proved:** An account is only removed with its owner's permission or a historian's, and never without erasing its comments and running the code for leaving the study. Erasing changes no score, and nobody else's rating. A historian can only remove another who is on record as added earlier. Only a historian can replace a password, and never a historian's. No route changes a historian's role, or gives that role to anyone. No rating is given without checking the caller's role.

**Only tested:** Each route refuses those who may not use it, which keeps volunteers out of the staff's lists, assistants out of the results, and staff from rating. The record of which historian was added earlier is right. Leaving marks a volunteer as having left, cancels their booking and withdraws an assistant's tables. A new password ends the old tokens, and changes nothing else. The other quotas hold, and the data survives races and crashes.

## Speed

`slow/full_size.py tmp/main` fills a server to its quotas, and times it. These figures are from one machine.

| When the study has | This | Took |
|-|-|-|
| 10,000 people waiting | Filling a table | About 60 ms |
| 5,000 free tables | Trying them all again in the background, as after a booking or a wide offer | Up to 80 s |
| | A write during that | Up to 50 ms |
| | Correcting a missed session, or restoring a version | Under 0.1 s |
| | Saving the 1,199 times that 999 drop-outs can leave | Under 0.1 s |
| 5,000 played sessions | The comparison, or the export | About 0.1 s |

Saves have no rate limit, so one volunteer can keep making every table due to be tried again. A pair then waits for one pass over the tables. With 301 tables and a few people, that took under 0.1 s. At the quotas it took about two minutes, and the slowest write took 0.35 s.
