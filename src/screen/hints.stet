// The rows that tell which keys work on each screen. view.stet reads those keys.
import ./look { Row, muted, run, strong }

pub const choosing: List<Row> = [
  hint("↑↓", "choose")
    + hint("Enter", "open")
    + hint("digit", "open by number")
    + hint("?", "how to play")
    + hint("q", "quit"),
  hint("←→", "change a grade's number") + hint("e m h", "type an Easy, Medium or Hard number"),
]

pub const numbering: Row = hint("Enter", "open")
  + hint("Backspace", "remove a digit")
  + hint("Esc", "back")
  + hint("q", "quit")

pub const planning: List<Row> = [
  hint("letter", "walk")
    + hint("w", "wait")
    + hint("digit", "board")
    + hint("←→", "time cursor")
    + hint("Enter", "play the round"),
  hint("Backspace", "take back")
    + hint("u", "undo")
    + hint("x", "clear")
    + hint("Esc", "puzzles")
    + hint("?", "help")
    + hint("q", "quit"),
]

pub const playing: List<Row> = [
  hint("Enter", "skip") + hint("Esc", "back to the plan") + hint("q", "quit"),
]

pub const outcome: Row =
  hint("Enter", "back to the plan") + hint("s", "show the fastest") + hint("n", "next puzzle")

pub const help: List<Row> = [hint("Esc", "back") + hint("q", "quit")]

pub const quitting: Row = hint("y", "quit") + hint("any other key", "keep playing")

fn hint(key: Str, meaning: Str) -> Row { [run(key, strong), run(" {meaning}   ", muted)] }
