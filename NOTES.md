# Notes

## Open questions
- **Does experience mean anything from outside the study?** Here it's the number of versions that a person has played in this study, under one account. Someone who learned a version elsewhere, or who leaves and signs up again, is taken for a newcomer.
- **Should a report be correctable?** Here it's final, because the next bookings are made from it at once. A session that's wrongly reported as missed lets its players meet that version again.
- **Does a game that was begun and not finished count?** Here it counts as played, since both players have learned the version. So an assistant shouldn't teach the rules until both have arrived.
- **Should someone who leaves partway be replaced?** Here they are. Their games stay in the totals, but the order that they began counts as lacking again.

## Rules that must always hold
1. A session for newcomers never includes someone who has played any version.
2. Both players are booked for the same version, and neither has played it before.
3. A missed or canceled session counts toward neither the study's totals nor a player's experience.
4. Nobody learns another version until the study's gap has passed since their last game.
5. Nobody is double-booked, or booked for a time that they didn't offer, and no table has two sessions.
6. Opponents have similar experience: both are newcomers, or neither is and they're at most one game apart.
7. A pair is given the version that the study's orders of play most lack, of those that both can play.
