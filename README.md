# Mail for Wandering Houseboats

A route-planning puzzle for the terminal. Every address is a houseboat on its own posted loop, and you can ride one customer's boat to catch another. Place walk, wait and board tiles on the day's plan, watch the round play out, and see how it compares with the earliest possible finish. There are nine puzzles, on four maps.

```
Turn 5      0  1  2  3  4  5  6  7  8  9 10
1 Heron    │~  ~  B✓ ~  C  ~  ~  E  E │~  ~
2 Otter    │C  ~  D  D  ~ │C✓ ~  D  D  ~ │C
@ Plan      Awalk»Bon 1►CzzC
```

## Playing

It needs a terminal of at least 80 by 24.

    stet build
    tmp/main

Press Enter to open the first puzzle. Then `b`, `1` and `w` make the plan above, and Enter plays it.

| Key | What it does |
|-|-|
| a landing's letter | Walk there along a towpath |
| `w` or Space | Wait a turn |
| a boat's number | Board it, and ride to its next call |
| ← → Home End | Move the time cursor. A tile placed inside the plan replaces the rest of it |
| Backspace, `x`, `u` | Take back the last tile, clear the plan, undo |
| Enter | Play the round. Afterward, `s` shows the fastest and `n` goes to the next puzzle |
| Esc, `?`, `q` | The list of puzzles, the rules, quit |

## What's checked

Proved, for every plan in any town:
- You can board a boat just when its posted loop has it at your landing on that turn, and walk just where the town has a towpath.
- Mail in your bag is delivered when you share a landing with its boat, and never otherwise.
- A reply isn't delivered until you've met its writer and given them what it answers.
- The target is the true minimum: one plan delivers everything by then, and none does so sooner.

Only tested:
- Reading the towpaths and their lengths from a map's drawing.
- That each puzzle can be finished, and that you can't be stranded in it.
- The keys, undo, the menu's records, and that a plan is compared with its own puzzle's target.
- All that's drawn, including the playback and the turn on which the target slipped away.

The tests also compare the solver with a plain model in random towns, and play every puzzle to its target in the built program.

## The code

In src/, town, rules and plan hold the rules, and solver finds the target. The puzzles are in puzzles.stet, and their maps are drawn in charts/. view.stet has the keys, and screen/ the drawing.
