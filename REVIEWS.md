# Reviews

## 2027-01-08, at bcd5d9b
One small bug. None was found in the rules, the targets or the fastest round's waits.

### Bug: Backspace does nothing on a terminal that sends Ctrl-H for it
- **Input:** a terminal whose Backspace key sends byte 0x08, with `stty erase ^H`. Seen with TERM=vt100 and TERM=xterm. From the list, type `1` `b` `1` and Backspace. Or type `h` `2` `1` `3`, Backspace, `2` and Enter.
- **Right answer:** the ride is taken back, leaving `A »»» B`, and in the second case Hard 212 opens. README.md and the screen say that Backspace takes back a tile or removes a digit, and ask nothing of the terminal but its size.
- **What it did:** it ignored the key. The plan stayed `A »»» B 1─► C`, and Hard 2132 opened. Where Backspace sends 0x7f, as on most terminals, it works.

### For the owner to decide
- **Should strolls that carry mail stay?** This is the open question in NOTES.md, and its count is right: the ticket's own round leaves mail in 6,563 puzzles. In 948 of those, waiting out other strolls leaves none, so 5,615 still show one. Medium 3454 walks B, E, B, E, with a delivery at each of the last three. In 2,912 of the 5,615, a different round meets the target with no stroll, as `w` `b` `2` `2` `w` `c` does in Easy 214, but the ticket says to keep the other tiles. Round Robin has no such round.
- **Should work ever be lost with no question?** Ctrl-C ends the game at once, and nothing is saved. So does `q` once your only plan is cleared, though `u` could have restored it: `1` `b` `1` `x` `q`. Both are as NOTES.md says.
- **May two numbers give the same puzzle?** Only 1 to 100 are promised to differ, and they do. Past those, 26 puzzles repeat an earlier one in all but names and order. Easy 897 is Easy 481.

### What was tried
- All 30,006 puzzles, against a separate model: each target is the minimum, and the fastest round meets it. That round is exactly the ticket's wherever the ticket's delivers everything, and no set of the strolls that are left could become waits. Each graded puzzle needs a ride, and its story is true. slow/every_puzzle.stet passes, and the slowest puzzle opens in 17 ms.
- About 40,000 random keys in the built program, moving among the nine puzzles and some 80 graded ones: placing, replacing, looking ahead, clearing and undoing. After each key, the timetable, check marks, mailbag, tiles on offer and the map's labels agreed with the model. So did some 800 outcomes, the records, the counts on quitting and 22 whole playbacks of the fastest round.
- Terminals from 1 by 1 to 1100 by 1000, resizing during a playback and while suspended, and the question about quitting at each size.
- Pasted text, bytes that aren't UTF-8, function, control and keypad keys, and Esc followed at once by another key.
- A plan of 5,000 waits, a look 5,000 turns ahead, and all 9,999 Easy puzzles selected in one run. The next key still took about 5 ms at most.

## 2027-01-08, at 52203f2
A second review, of what the first didn't try. No new bug was found. The Backspace bug above is still there.

### For the owner to decide
- **Should Ctrl-C work inside a paste that never ends?** NOTES.md says that it always ends the program at once. After `1` `b`, send the start of a paste (`ESC [200~abc`) with no end marker. The game then ignores `1`, `q`, Esc and Ctrl-C, which was tried for 40 seconds. The end marker brings it back with the plan intact, and SIGTERM ends it. This isn't counted as a bug, since it took hand-made bytes: a terminal would have to lose the end of a paste.
- **Should a refusal in the middle of a tile name its turn?** Type `1` `b` ← `a`. The map shows me halfway along the towpath on turn 1, and I'm told "You're already at the Abbey." That's true of turn 0, where the tile would start, as the list of tiles says.
- **Should the colors suit a 16-color terminal?** With TERM=linux, xterm or screen, the trees are green on the same green, and a placed wait is black on bright black. A console without bright backgrounds would hide the `__`. This is from the color codes that the game sends, and wasn't seen on a real console.
- **Should a number be pasteable?** A friend's "212", pasted at "Which number?", is ignored without a word.

### What was tried
- Which strolls stay, a gap that README.md names. In all 30,006 puzzles, a separate model tried every set of strolls, and the fastest round is the one that NOTES.md's order picks.
- The map at every instant of the fastest round, in the nine puzzles and 1 to 500 of each grade. The carrier is always drawn, no boat is on land or off the map, and a moored boat is within three squares of its landing.
- The playback's words and the rows of tiles at every position that can be reached, up to turn 850 in the nine and turn 40 in those graded puzzles. All fit: the longest line has 78 characters.
- Every special key that terminfo lists for 14 kinds of terminal. None is taken for a tile. Beyond Backspace, only the Sun console's Home and End are ignored.
- NO_COLOR, LANG=C, a dumb or unnamed terminal, one that reports no size, piped or closed input, redirected output, and wrong arguments.
- Four signals on each of five screens, after which the terminal was always restored. Closing the terminal, starting in the background, Ctrl-Z with `bg`, `fg` or `kill`, and a terminal that stops reading during a playback.
- About 6,000 keys in 40 runs, sent all at once and one at a time, with the same screens both ways.
- A key at the instant of a resize. None of 200 got through to a paused game. One sent within a millisecond or so of enlarging can be dropped, but none was once the game had been redrawn.
- Late, perfect, late and empty rounds of one puzzle, which kept its best record. With 2,000 puzzles played, or 20,000 changes to undo, the next key took under 10 ms, and the game under 13 MB.
