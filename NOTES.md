# Notes

## Open questions
None.

## Rules that must always hold
1. I can board a boat only when it's at my landing on that turn, and walk only where there's a towpath.
2. Mail is handed over only when its boat and I share a landing on the same turn, and it always is then.
3. A reply is never delivered before I've collected it.
4. The target is the true minimum: the fastest round that I'm shown meets it, and no plan beats it.
5. Every boat keeps to its posted loop, whatever I do.
6. The round that plays out is the one that I planned.
7. I'm never stranded: whatever I've planned so far, the round can still be finished.
8. My plans and records stay with their own puzzle, however many I open, and never show up in another. A round is called perfect just when nobody could beat it there.
9. What I'm told is true: whether I can still meet the target, when it slipped away, and what was delivered when.
10. Looking never changes my plan, and looking ahead tells the truth: the mail and the tiles that I'm shown, and the plan that I get by placing one, are just as if I'd typed each wait myself.
11. No plan, cursor, undo, playback or record changes while the terminal is too small, or while I'm being asked whether to quit.
12. A grade and number always give the same puzzle, in any run, whatever I did before.
13. Every graded puzzle opens within a second, and is as its grade promises in README.md.
14. My own plan is never changed for me. If I pace up and down, that's what is shown, played and judged.
15. Every puzzle keeps its map, boats, mail and story, however its fastest round is chosen.
16. Backspace works the same on every screen, whether my terminal sends 0x7f or 0x08 (Ctrl-H) for it.
17. With 16 colors, nothing on any screen is drawn in the color of its own background, even where a bright background is shown as its plain color.
18. A paste adds its whole number or nothing. It never opens a puzzle, places a tile or quits.

## Other rules
- The round starts at landing A on turn 0, with every parcel in the bag.
- A reply is collected as its original is delivered, and can be delivered on that same turn.
- The day has no end, so a plan may be any length.
- The round ends with the last delivery. The carrier needn't go home.
- Handing over mail and changing boats take no time. Nothing changes hands between landings, even with the boat that you're riding.
- Boarding a boat that stays moored for the next turn is the same as waiting.
- No tile can be placed after the last delivery.
- Past the end of an unfinished plan, a tile starts on the cursor's turn, after the waits that lead there. One undo removes them all, and Backspace one at a time. A refused tile adds nothing, and its reason is true of the cursor's turn.
- A refusal to board a boat that isn't there, or to walk to where I already am, names the turn on which the tile would start, as in "You're already at the Abbey on turn 0."
- If waiting alone would finish the round by the cursor's turn, a wait adds just the waits that finish it, and walking and boarding are refused.
- Only the tiles that were placed are played and judged.
- The playback names each reply that goes into the bag. One that's delivered where it's collected is named once, as delivered.
- An unfinished plan can be played. It gets no time, but is told whether the target can still be met.
- A round is recorded when its outcome is shown, so leaving the playback with Esc earns no record. Nor does watching the fastest round.
- A playback says throughout whether it's my round or the fastest. That goes by which I asked for, even if their tiles are the same.
- A stroll is leaving a landing on foot and walking back to it, with no boat boarded in between. The fastest round waits at that landing instead, once for each turn, and its other tiles stay on their turns.
- A stroll that the mail depends on stays in the fastest round, even where some other round has none.
- Strolls are taken from the start of the round: the one that starts first, and of those the longest. One is passed over only if waiting would leave mail undelivered, whichever later strolls became waits too. Shorter strolls inside it, and those that overlap it, are then taken in the same way.
- A grade's numbers take the four maps in turn. Past number 100, a puzzle may repeat an earlier one.
- A boat's speed is the squares of water between two calls, over the turns that it takes. The fastest in the nine puzzles does 8 a turn, and none in a graded puzzle does more.
- A graded puzzle never has more than five tiles on offer at once, so that they all fit beside the map.
- Opening a graded puzzle, by any means, selects its grade's row and sets the row's number.
- After the ninth puzzle, or a grade's 9999, `n` shows the list.
- A typed number may begin with zeros, which count among its four digits. One that's refused stays as typed, and I'm told the range until I change it.
- At "Which number?", a paste loses any spaces, tabs, CRs and LFs from both ends, but no other blank, such as a no-break space. If what's left is one or more of the digits 0 to 9 and nothing else, and makes at most four with those already there, they're added as if typed. Any other paste, even an empty one, adds nothing, and I'm told the range until I change the number.
- A paste does nothing anywhere else, or while the terminal is too small, or while I'm asked whether to quit.
- Below 80 by 24, keys do nothing, then or later, except to quit. With room again, the game goes on from exactly where it was.
- Plans and best rounds last until the program quits. Nothing is saved.
- If any puzzle has a tile in its plan, or a record, `q` asks first, and says how many plans and records would be lost. Otherwise it quits at once, even if a cleared plan could be undone. That holds on every screen, and in a terminal that's too small.
- At that question, `y` or `Y` quits. Any other key, even `q` or Ctrl-Z, closes it and does nothing else.
- A half-typed number survives a pause, and the question about quitting.
- Ctrl-C ends the program at once, without asking, except inside a paste, where it can't be told from pasted text. If a paste's end never arrives, no key works, and it takes a signal or closing the terminal to end the program.
