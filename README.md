# Mail for Wandering Houseboats

A route-planning puzzle for the terminal. Every address is a houseboat on its own posted loop, and you can ride one customer's boat to catch another. Place walk, wait and board tiles on the day's plan, watch the round play out, and see how it compares with the earliest possible finish. There are nine handmade puzzles on four maps, and the game makes 9999 more in each of three grades.

```
Turn 5      0  1  2  3  4 [5] 6  7  8  9 10
1 Heron    │~  ~  B✓ ~  C  ~  ~  E  E │~  ~
2 Otter    │C  ~  D  D  ~ │C✓ ~  D  D  ~ │C
@ Plan      A »»» B 1─► C__C
```

## Playing

It needs a terminal of at least 80 by 24, and pauses in a smaller one.

    stet build
    tmp/main

Press Enter to open the first puzzle. Then `b`, `1` and `w` make the plan above, and Enter plays it.

| Key | What it does |
|-|-|
| a landing's letter | Walk there along a towpath |
| `w` or Space | Wait a turn |
| a boat's number | Board it, and ride to its next call |
| ← → Home End | Move the time cursor. A tile placed inside the plan replaces the rest of it, and one placed past its end adds the waits that lead there |
| Backspace, `x`, `u` | Take back the last tile, clear the plan, undo |
| Enter | Play the round. Afterward, `s` shows the fastest and `n` goes to the next puzzle |
| Esc, `?` | The list of puzzles, the rules |
| `q` | Quit. Nothing is saved, so it asks first if you have a plan or a record: `y` quits, and any other key goes back. Ctrl-C doesn't ask |

Ctrl-C doesn't work inside a paste, where the game can't tell it from pasted text. If your terminal starts a paste and never ends it, no key works, so close the terminal or use `kill`.

With the cursor past the end of an unfinished plan, the map, the mailbag and the tiles on offer show how things would be if you waited. Those waits are dotted in the plan's row, as in `A..A`. Until you place a tile, they earn no check marks, and Enter doesn't play them.

The timetable has the target turn in brackets. In the plan's row, letters are landings, `»»` is a walk, `__` a wait and `1►` a ride on boat 1. A playback's top row says whether it's your round or the fastest.

The fastest round waits at a landing instead of walking away and back, unless waiting would leave mail undelivered. Your own plan is played as you placed it, pacing and all.

## Graded puzzles

A grade and a number always give the same puzzle, so you can tell a friend to try Hard 212.

| Grade | Boats | Deliveries | Replies among them | Target turn |
|-|-|-|-|-|
| Easy | 2 | 3 | 1 or more | 6 to 10 |
| Medium | 3 | 4 | 1 or more | 11 to 15 |
| Hard | 4 | 6 | 2 or more | 16 to 22 |

- Each has its own loops and mail, on one of the four maps. Numbers 1 to 100 of a grade all differ in more than names.
- A loop takes 4 to 10 turns and calls at two landings or more. No boat is faster than the fastest in the nine.
- Every boat gets mail, no reply goes to the boat that wrote it, and nothing is delivered on turn 0.
- No name is repeated, and the line of story is true.
- Walking and waiting alone can't meet the target.

Each grade has a row on the list, with that puzzle's record and how many of the grade you've played perfectly.

| Key | What it does on the list |
|-|-|
| ↑ ↓, Enter | Choose a row, and open it |
| a digit | Open one of the nine |
| ← → | Change the number on a grade's row |
| `e`, `m`, `h` | Type an Easy, Medium or Hard number. Backspace removes a digit, Enter opens the puzzle and Esc goes back |

You can paste a number at "Which number?", with or without spaces, tabs and line breaks around it. If the paste has anything else, or would make more than four digits, it adds nothing and you're told the range. A paste does nothing anywhere else.

## What's checked

Proved, for every plan in any town:
- You can board a boat just when its posted loop has it at your landing on that turn, and walk just where the town has a towpath.
- Mail in your bag is delivered when you share a landing with its boat, and never otherwise.
- A reply isn't delivered until you've met its writer and given them what it answers.
- Looking past the end of a plan is the same as waiting there, until the cursor's turn or the last delivery, whichever is first.
- The target is the true minimum: one plan delivers everything by then, and none does so sooner.
- With its waits put in, the fastest round still delivers everything by the target. The mail is checked each time that the round is made, and pacing stays if waiting would leave some undelivered. Each walk or ride that's left starts where and when it did before.
- "You can still meet the target" is said of an unfinished plan just when more tiles could meet it. "The target slipped away on turn N" names where and when you played the tile that put it out of reach.
- Each item that's delivered changes hands at just one stop, with its boat there. Those deliveries, and no others, are picked for the timetable's check marks and the playback's words.

Proved, for every graded puzzle:
- It depends on nothing but its grade and number.
- Its target is in its grade's range, every plan that meets it boards a boat, and nothing is delivered on turn 0. These are checked each time that a puzzle is made, and a draft that fails is thrown away. The proof is that the checks let no bad draft through.

Proved, for each action that the game has:
- The open plan, and each one that's kept while you're in another puzzle, has its own puzzle's boats, mail and towpaths. Changing puzzles or screens loses none of them.
- The selected puzzle, if it's graded, has its number on its grade's row.
- A tile is placed just when the rules allow it and mail is left to deliver. It goes after the tiles that have ended by the cursor's turn, and after any waits that you've looked ahead through. If those waits would finish the round, you can place them and nothing more.
- One undo removes all that placing a tile added. A refused tile changes no plan, and nor does moving the cursor.
- Taking back removes just the last tile, clearing removes them all, and undo goes back through every change in order.
- A round is judged against its own puzzle's target, so it's perfect just when no plan finishes sooner.
- A record only improves, and only to the verdict on your own plan for that puzzle.
- Playing your round plays your own plan, and showing the fastest plays one that meets the target. After either, the outcome is about your own plan as it now stands.
- The playback skips no instant of the plan, never gets stuck at a delivery, and doesn't end by itself before the plan does.
- The reason for refusing a tile is dropped when you leave the plan.
- Pasting a number adds all of its digits, in order, just when it has one or more, they fit within four, and it has nothing else but spaces, tabs and line breaks at its ends. Otherwise it adds nothing. Either way, it opens no puzzle and changes no plan.

Proved, for every key and beat of the timer:
- No plan, cursor, undo, playback or record changes while the terminal is under 80 by 24, or while you're asked whether to quit.
- If any puzzle has a tile or a record, the game asks before it quits. But Ctrl-C outside a paste, a signal or closing the terminal ends it without asking.

The proofs stop short of the screen. They cover the game's plans, deliveries and verdicts, and it's only tested that the screen shows the right ones, with the right drawing and words. The proofs take a puzzle's loops and towpaths as they were read, and don't rule out a panic or a search that never ends.

Only tested:
- That you can't be stranded. The test tries every position that can be reached in each of the nine puzzles. The rules are proved to repeat with the boats' laps, so that covers plans of any length. It also tries a puzzle of each grade on each map.
- That every graded puzzle opens within a second, and has the boats, loops and mail that its grade promises, with no name repeated. Also that you can't be stranded in it, since every boat can be reached from any landing that you can get to. slow/every_puzzle.stet tries all 29,997, and has to be run by hand. The other tests try a sample, and don't time it.
- That the first hundred of a grade differ and use all four maps. On a sample, that the story is true, that the tiles fit the screen, and that an edit hasn't changed which puzzle a number gives.
- Which of the fastest round's walks become waits, that it keeps every ride, and that no pacing is left where waiting would do. A plain model checks those in random towns, the nine puzzles and a sample of the graded ones, and slow/every_puzzle.stet checks them all. Where the mail needs some pacing, the model doesn't check which is chosen to stay.
- Reading the posted loops, and the towpaths from a map's drawing. Every map's towpaths are compared with a count by hand.
- Which key does what, including typing a number and answering the question about quitting. Also the playback's timer, reading the terminal's size, and where the time cursor goes.
- That Backspace, the arrows, Home and End each do the same on every kind of screen, in each of the ways that common terminals send them. For Backspace, that's 0x7f and 0x08.
- That a paste reaches the number in one piece, that you're told the range if it's refused, and that it never quits or does anything on another screen.
- That with 16 colors, no mark has the color of its background, even where bright backgrounds are shown as plain ones. The tests read the color codes for every kind of screen, and for each turn of two rounds in each of the nine puzzles.
- That a refusal that puts you at a landing names a turn on which the map has you there.
- That a look ahead is drawn with the same map, mail and tiles as if you'd typed each wait.
- All that's drawn or worded, including the names in a delivery, the replies that it tells of, the place of each check mark, the target's brackets, the verdict's headline, the row that a record is listed on and the count of perfect rounds.

Checked as a puzzle is loaded, and tested for all nine: that it can be finished within 60 turns, that its mail is for boats that it has, and that each reply answers an earlier item.

The tests also compare the solver and the search on foot with a plain model in random towns, and play each of the nine puzzles to its target in the built program.

## The code

In src/, town, rules and plan hold the rules, solver finds the target, and strolls takes the pacing out of its round. The nine puzzles are in puzzles.stet, and their maps are drawn in charts/. generator makes the graded ones out of random drafts, and catalog names them all. view.stet has the keys, and screen/ the drawing.
