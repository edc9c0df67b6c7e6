# Notes

## Open questions
- **When is a reply collected?** The spec doesn't say. Here the customer hands it over as soon as they get what it answers, so there's no second visit. If its addressee is at that landing too, it's delivered on that same turn, after it's collected.
- **Does the day end?** The spec gives it no length, so a plan may run as long as it likes.
- **Does the carrier have to go home?** Here the round ends with the last delivery, wherever that is.

## Rules that must always hold
1. I can board a boat only when it's at my landing on that turn, and walk only where there's a towpath.
2. Mail is handed over only when its boat and I share a landing on the same turn, and it always is then.
3. A reply is never delivered before I've collected it.
4. The target is the true minimum: some plan meets it, and no plan beats it.
5. Every boat keeps to its posted loop, whatever I do.
6. The round that plays out is the one that I planned.
7. I'm never stranded: whatever I've planned so far, the round can still be finished.
8. My plans and records stay with their own puzzle, and a round is called perfect just when nobody could beat it there.
9. What I'm told is true: whether I can still meet the target, when it slipped away, and what was delivered when.

## Other rules
- The round starts at landing A on turn 0, with every parcel in the bag.
- Handing over mail and changing boats take no time. Nothing changes hands between landings, even with the boat that you're riding.
- Boarding a boat that stays moored for the next turn is the same as waiting.
- No tile can be placed after the last delivery.
- With the time cursor past the plan's end, the carrier is shown where the plan stops and delivers nothing more. The next tile still goes at the end.
- The playback names each reply that goes into the bag. One that's delivered where it's collected is named once, as delivered.
- An unfinished plan can be played. It gets no time, but is told whether the target can still be met.
- Plans and best rounds last until the program quits. Nothing is saved, and watching the fastest round earns no record.
