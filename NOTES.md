# Notes

## Rules that must always hold
1. I can board a boat only when it's at my landing on that turn, and walk only where there's a towpath.
2. Mail in my bag is handed over just when its boat and I share a landing on the same turn. A reply is never delivered before I've collected it.
3. Every boat keeps to its posted loop, whatever I do.
4. The target is the true minimum: the fastest round that I'm shown meets it, and no plan beats it. A round is called perfect just when nobody could beat it in that puzzle.
5. I'm never stranded: whatever I've planned so far, the round can still be finished.
6. My plan is never changed for me. The tiles that I placed, strolls and all, are the ones that are shown, played and judged.
7. Looking never changes my plan, and looking ahead tells the truth: the mail and the tiles that I'm shown, and the plan that I get by placing one, are just as if I'd typed each wait myself. A refusal there is true of the cursor's turn.
8. What I'm told is true: whether I can still meet the target, when it slipped away, and what was delivered when.
9. My plans and records stay with their own puzzle until I quit, however many I open, and never show up in another.
10. No plan, cursor, undo, playback, record or half-typed number changes while the terminal is too small, or while I'm being asked whether to quit. No key is saved up for later, so the game goes on from exactly where it was.
11. A grade and number always give the same puzzle, in any run, whatever I did before. It opens within a second, and is as its grade promises in README.md.
12. A paste adds its whole number or nothing. It never opens a puzzle, places a tile or quits.
13. Backspace works the same on every screen, whether my terminal sends 0x7f or 0x08 (Ctrl-H) for it.
14. With 16 colors, nothing on any screen is drawn in the color of its own background, even where a bright background is shown as its plain color.

## Other rules

### The round
- A reply is collected as its original is delivered, and can be delivered on that same turn.
- Handing over mail and changing boats take no time. Nothing changes hands between landings, even with the boat that I'm riding.
- Boarding a boat that stays moored for the next turn is the same as waiting.
- The day has no end, so a plan may be any length.
- The round ends with the last delivery, and no tile can be placed after it. I needn't go home.

### Planning
- The waits that a look ahead added are separate tiles, so Backspace takes them back one at a time.
- If waiting alone would finish the round by the cursor's turn, a wait adds just the waits that finish it, and walking and boarding are refused for that reason.
- A refusal to board a boat that isn't there, or to walk to where I already am, names the turn on which the tile would start, as in "You're already at the Abbey on turn 0."

### The playback and the outcome
- Whether a playback is called my round or the fastest goes by which I asked for, even if their tiles are the same.
- The playback names each reply that goes into the bag. One that's delivered where it's collected is named once, as delivered.
- An unfinished plan can be played. It gets no time, but is told whether the target can still be met.
- A round is recorded when its outcome is shown, so leaving the playback with Esc earns no record. Nor does watching the fastest round.
- After the ninth puzzle, or a grade's 9999, `n` shows the list.

### Strolls in the fastest round
- A stroll becomes one wait for each turn that it took. One that the mail depends on stays, even where some other round has none.
- Strolls are taken from the start of the round: the one that starts first, and of those the longest. One is passed over only if waiting would leave mail undelivered, whichever later strolls became waits too. Shorter strolls inside it, and those that overlap it, are then taken in the same way.

### Graded puzzles
- A grade's numbers take the four maps in turn. Past number 100, a puzzle may repeat an earlier one.
- A boat's speed is the squares of water between two calls, over the turns that it takes. The fastest in the nine puzzles does 8 a turn.
- A graded puzzle never has more than five tiles on offer at once, so that they all fit beside the map.
- Opening a graded puzzle, by any means, selects its grade's row.
- A number may begin with zeros, which count among its four digits.
- A number that's refused stays as typed. After that or a refused paste, I'm told the range until I change the number.
- A paste is refused if it has no digit, or has any blank but spaces, tabs, CRs and LFs, such as a no-break space. Only 0 to 9 count as digits.

### Quitting
- `q` works on every screen, and in a terminal that's too small, where keys do nothing but quit. If no puzzle has a tile in its plan, or a record, it quits at once, even if a cleared plan could be undone.
- The question says how many plans and records would be lost. `Y` quits as `y` does. Any other key but Ctrl-C, even `q` or Ctrl-Z, closes it and does nothing else.
