# Mail for Wandering Houseboats

This is a route-planning puzzle for the terminal. You carry the mail on canals where every address is a houseboat on its own posted loop. You plan the day by walking, waiting, and riding one customer's boat to catch another. The aim is to deliver everything by the target turn, which is the earliest possible finish.

You start at landing A on turn 0, with every parcel in your bag. Mail is handed over whenever you share a landing with its boat, and some of it earns a reply that you have to deliver too. There are nine handmade puzzles on four maps, and the game makes 9999 more in each of three grades.

## Your first puzzle

Build and start the game in a terminal of at least 80 by 24. It pauses in a smaller one.

    stet build
    tmp/main

1. Press Enter to open First Post. You are the `@` at the Abbey, with Seeds for the boat Heron and a Teapot for Otter.
2. Press `b` to walk to the Bakery. That takes two turns, and Heron arrives just as you do, so it gets the Seeds.
3. Press `1` to board Heron, which is boat 1, and ride to the Chapel.
4. Press `w` to wait a turn. Otter arrives and gets the Teapot, and the screen now looks like this.

```
First Post                                                        Target: turn 5
  ♣♣             ♣                                  Mailbag  2 of 2 delivered
         abbey              bakery        ♣♣        ✓ Seeds         1 Heron
          A ········2·········B           ♣         ✓ Teapot        2 Otter
      ~~~~~~~~~~~~~~~~~~~~~~~~~~~~~~~~~~~~~~
      ~~~~~~~~~~       ♣                  ~~        All delivered on turn 5
      ~~~~~~    ♣                chapel   ~~
~~~~~~~~                      ··········C@2C
      ~~     ♣ ♣     ♣♣       ··          ~~
      ~~            ··········3·    ♣♣    ~~~~~~~~
      ~~   dovecote D                     ~~
      ~~~~~~~~~~~~~~~~~~~~~~~~~~~~~~1◄~~~~~~
  ♣♣    E     ♣                              ♣♣
       elms   ♣ ♣                      ♣♣
   ♣               ♣           ♣          ♣♣
Turn 5      0  1  2  3  4 [5] 6  7  8  9 10 11 12 13 14 15 16 17 18 19 20 21 22
1 Heron    │~  ~  B✓ ~  C  ~  ~  E  E │~  ~  B  ~  C  ~  ~  E  E │~  ~  B  ~  C
2 Otter    │C  ~  D  D  ~ │C✓ ~  D  D  ~ │C  ~  D  D  ~ │C  ~  D  D  ~ │C  ~  D
@ Plan      A »»» B 1─► C__C


Everything is delivered. Press Enter to play the round.
letter walk   w wait   digit board   ←→ time cursor   Enter play the round
Backspace take back   u undo   x clear   Esc puzzles   ? help   q quit
```

The timetable under the map has a column for each turn, with the target in brackets. In a boat's row, a letter is a landing, `~` is open water, `│` starts a lap and `✓` is a delivery. The last row is your plan, which is made of tiles: `»»` is a walk, `1►` a ride on boat 1 and `__` a wait.

Press Enter to watch the round play out. It ends with "A perfect round", and `n` then opens the next puzzle.

## Planning a round

| Key | What it does |
|-|-|
| a landing's letter | Walk there along a towpath |
| `w` or Space | Wait a turn |
| a boat's number | Board it, and ride to its next call |
| ← → Home End | Move the time cursor, to see where everyone is on that turn |
| Backspace, `x`, `u` | Take back the last tile, clear the plan, undo |
| Enter | Play the round. Afterward, `s` shows the fastest and `n` goes to the next puzzle |
| Esc, `?`, `q` | Go to the list of puzzles, show the rules, quit |

A tile that's placed inside the plan replaces the rest of it. With the cursor past the end of an unfinished plan, you're looking ahead: the map, the mailbag and the tiles on offer show how things would be if you waited. Those waits are dotted, as in `A..A`. They earn no check marks, and Enter doesn't play them, until you place a tile. That adds them to the plan too, and one undo removes them all.

A playback's top row says whether it's your round or the fastest. The fastest round waits instead of taking a stroll, which is leaving a landing on foot and walking back with no boat boarded, unless waiting would leave mail undelivered.

Nothing is saved, so `q` asks first if you have a plan or a record. Then `y` quits, and any other key goes back. Ctrl-C quits without asking, except inside a paste, where the game can't tell it from pasted text. If your terminal starts a paste and never ends it, no key works, so close the terminal or use `kill`.

## Choosing a puzzle

The list has the nine puzzles and a row for each grade. Each row shows your record, which is your best round of that puzzle. A grade's row also counts how many of the grade you've played perfectly.

| Key | What it does on the list |
|-|-|
| ↑ ↓, Enter | Choose a row, and open it |
| a digit | Open one of the nine |
| ← → | Change the number on a grade's row |
| `e`, `m`, `h` | Type an Easy, Medium or Hard number. Backspace removes a digit, Enter opens the puzzle and Esc goes back |

A grade and a number always give the same puzzle, so you can tell a friend to try Hard 212. You can paste a number at "Which number?", with or without spaces, tabs and line breaks around it, and it's added as if typed. If the paste has anything else, or would make more than four digits, it adds nothing and you're told the range. A paste does nothing anywhere else.

| Grade | Boats | Deliveries | Replies among them | Target turn |
|-|-|-|-|-|
| Easy | 2 | 3 | 1 or more | 6 to 10 |
| Medium | 3 | 4 | 1 or more | 11 to 15 |
| Hard | 4 | 6 | 2 or more | 16 to 22 |

Every graded puzzle also keeps these promises:
- It has its own loops and mail, on one of the four maps. Numbers 1 to 100 of a grade all differ in more than names.
- A loop takes 4 to 10 turns and calls at two landings or more. No boat is faster than the fastest in the nine.
- Every boat gets mail, no reply goes to the boat that wrote it, and nothing is delivered on turn 0.
- No name is repeated, and the line of story is true.
- Walking and waiting alone can't meet the target.

## What's proved

The compiler proves these for every plan in any puzzle. The proofs take a puzzle's loops and towpaths as they were read, and stop short of the screen. They don't rule out a panic, or a search that never ends.

- **The rules are kept.** You can walk just where there's a towpath, and board a boat just when its loop has it at your landing. Mail in your bag is delivered, once, just when you share a landing with its boat. A reply is never delivered before you've collected it.
- **The target is the true minimum.** The fastest round meets it, and no plan finishes sooner. When its strolls are turned into waits, its mail is checked each time, and every walk or ride that's left starts where and when it did.
- **You're judged fairly.** The playback skips no instant of the round that you asked for, and picks out just its deliveries. The outcome is about your own plan, which is perfect just when none finishes sooner. It's right about whether you can still meet the target, and when that slipped away. A record only improves, and only by your own round of that puzzle.
- **Your plan changes only as you ask.** Placing, taking back, clearing and undoing change its tiles as described above, and looking ahead is the same as waiting. A refused tile or a move of the cursor changes no plan, and a refusal is dropped when you leave the plan.
- **Your work is kept.** Each puzzle keeps its own plan while you're in another. No plan, playback or record changes during a pause or the question about quitting. If you have a tile or a record, the game never quits without asking, though Ctrl-C, a signal or closing the terminal can still end it.
- **A number names one puzzle.** A graded puzzle depends only on its grade and number, and its number is on the grade's row whenever it's selected. A paste adds its whole number or nothing, by the rule above, and that opens no puzzle and changes no plan.
- **A graded puzzle is hard enough.** Its target is in the grade's range and needs a ride, and nothing is delivered on turn 0. Each draft is checked for those as it's made, and the proof is that the checks let no bad draft through.

## What's only tested

- **You can't be stranded.** The tests try every position in the nine puzzles, and in a puzzle of each grade on each map. In other graded puzzles, they check that every boat stays within reach.
- **The puzzles are as described.** Their loops and towpaths are read rightly, and the graded ones keep the rest of their promises and open within a second. Any puzzle is also checked as it's loaded, for mail that makes sense and a finish within 60 turns.
- **The right strolls become waits,** and every ride is kept. Where the mail needs some strolls, only a few examples check which ones stay.
- **The screen shows the right things.** That covers all that's drawn or worded, and that no mark is hidden on a terminal with 16 colors.
- **Each key does its job,** however common terminals send Backspace, the arrows, Home and End. The tests also cover where the time cursor moves, the playback's timer, reading the terminal's size, and a paste reaching the number and nothing else.

The usual tests try a sample of the graded puzzles. slow/every_puzzle.stet, which you run by hand, times all 29,997 and checks their boats, mail, targets and strolls.

## The code

The game is in src/. To check a change, run `stet prove --thorough` and then `stet test --thorough --scripts`.

| Where | What it does |
|-|-|
| town, rules, plan | They define the boats and mail, what each tile does, and a plan that keeps the rules. |
| solver, strolls, on_foot | They find the fastest round, take out its needless strolls, and tell whether it needs a ride. The searches' proofs are in src/proofs/. |
| puzzles, chart | They hold the nine puzzles, and read the maps that are drawn in charts/. |
| grades, drafts, generator, catalog | They make the graded puzzles out of random drafts, and name every puzzle. |
| level, verdict | A level is a puzzle with its town and fastest round, and a verdict compares a plan with that. |
| desk, playback, number_entry | They hold a plan that's being edited, a round that's playing, and a number that's being typed. |
| app | It holds the whole game's state, with each puzzle's desk and record. |
| main, view | They take over the terminal, and say what each key does. |
| screen/, scene, words | They draw everything, work out where everyone is on the map, and word the messages. |

A module's tests are beside it, as in desk.tests, and share the helpers in samples.tests. model.tests compares the searches with a plain model in random towns, and stranding.tests looks for dead ends. src/gameplay/ plays the game by its keys, with a file for each topic and the helpers in player.tests, keys.tests and reading.tests. In test/, run.stet plays the built program, and promises.stet and stroll_model.stet check the graded puzzles and the strolls with none of the code that makes them.
