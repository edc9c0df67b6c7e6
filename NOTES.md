# Notes

## Open questions
- **When is a reply collected?** The spec doesn't say. Here the customer hands it over as soon as they get what it answers, so there's no second visit. If its addressee is at that landing too, it's delivered on that same turn, after it's collected.
- **Does the day end?** The spec gives it no length, so a plan may run as long as it likes.
- **Does the carrier have to go home?** Here the round ends with the last delivery, wherever that is.

## Rules that must always hold
1. I can board a boat only when it's at my landing on that turn, and walk only where there's a towpath.
2. Mail is handed over only when its boat and I share a landing on the same turn, and it always is then.
3. A reply is never delivered before I've collected it.
4. The target is the true minimum: some plan meets it, and no plan beats it.
5. Every boat keeps to its posted loop, whatever I do.
6. The round that plays out is the one that I planned.
7. I'm never stranded: whatever I've planned so far, the round can still be finished.
