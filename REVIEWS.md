# Reviews

## 2027-01-08, at bcd5d9b
One small bug. None was found in the rules, the targets or the fastest round's waits.

### Bug: Backspace does nothing on a terminal that sends Ctrl-H for it
- **Input:** a terminal whose Backspace key sends byte 0x08, with `stty erase ^H`. Seen with TERM=vt100 and TERM=xterm. From the list, type `1` `b` `1` and Backspace. Or type `h` `2` `1` `3`, Backspace, `2` and Enter.
- **Right answer:** the ride is taken back, leaving `A »»» B`, and in the second case Hard 212 opens. README.md and the screen say that Backspace takes back a tile or removes a digit, and ask nothing of the terminal but its size.
- **What it did:** it ignored the key. The plan stayed `A »»» B 1─► C`, and Hard 2132 opened. Where Backspace sends 0x7f, as on most terminals, it works.

### For the owner to decide
- **Should strolls that carry mail stay?** This is the open question in NOTES.md, and its count is right: the ticket's own round leaves mail in 6,563 puzzles. In 948 of those, waiting out other strolls leaves none, so 5,615 still show one. Medium 3454 walks B, E, B, E, with a delivery at each of the last three. In 2,912 of the 5,615, a different round meets the target with no stroll, as `w` `b` `2` `2` `w` `c` does in Easy 214, but the ticket says to keep the other tiles. Round Robin has no such round.
- **Should work ever be lost with no question?** Ctrl-C ends the game at once, and nothing is saved. So does `q` once your only plan is cleared, though `u` could have restored it: `1` `b` `1` `x` `q`. Both are as NOTES.md says.
- **May two numbers give the same puzzle?** Only 1 to 100 are promised to differ, and they do. Past those, 26 puzzles repeat an earlier one in all but names and order. Easy 897 is Easy 481.

### What was tried
- All 30,006 puzzles, against a separate model: each target is the minimum, and the fastest round meets it. That round is exactly the ticket's wherever the ticket's delivers everything, and no set of the strolls that are left could become waits. Each graded puzzle needs a ride, and its story is true. slow/every_puzzle.stet passes, and the slowest puzzle opens in 17 ms.
- About 40,000 random keys in the built program, moving among the nine puzzles and some 80 graded ones: placing, replacing, looking ahead, clearing and undoing. After each key, the timetable, check marks, mailbag, tiles on offer and the map's labels agreed with the model. So did some 800 outcomes, the records, the counts on quitting and 22 whole playbacks of the fastest round.
- Terminals from 1 by 1 to 1100 by 1000, resizing during a playback and while suspended, and the question about quitting at each size.
- Pasted text, bytes that aren't UTF-8, function, control and keypad keys, and Esc followed at once by another key.
- A plan of 5,000 waits, a look 5,000 turns ahead, and all 9,999 Easy puzzles selected in one run. The next key still took about 5 ms at most.
