// Draws the list of puzzles, and the page of rules.
import extra/tui { Frame, Style }
import /src/app { App }
import /src/catalog { PuzzleId }
import /src/grades { puzzle_title }
import /src/puzzles { puzzles }
import /src/words
import ./board { board_columns, board_rows }
import ./look { Row, carrier_style, muted, run, strong, success }

const houseboat = [
  `        o O`,
  `    ___||__________`,
  ` __| [] [] [] []  _|______`,
  ` \_______________________/`,
]

const help = [
  ("The job", "You are the carrier, @. Deliver all the mail by the target turn,"),
  ("", "which has brackets on the timetable, as in [5]."),
  ("Boats", "Each repeats its posted loop, which is its row of the timetable."),
  ("", "A letter is a landing, ~ is open water, and │ starts a new lap."),
  ("", "On the map, 1B is boat 1 moored at B, and 1► is under way."),
  ("Mail", "It's handed over whenever you share a landing with its boat."),
  ("", "You collect a reply (↳) by delivering the mail above it."),
  ("", "■ is in your bag, · isn't collected yet, and ✓ is delivered."),
  ("", ""),
  ("Walk »»", "Type a landing's letter. A towpath takes the turns marked on it."),
  ("Wait __", "Press w or Space to stay where you are for a turn."),
  ("Board 1►", "Type the number of a boat at your landing, to ride to its next"),
  ("", "call. Type it again to stay aboard."),
  ("Time", "← and → move the time cursor, and Home and End go to the ends of"),
  ("", "the plan. Inside the plan, a tile replaces those from there on."),
  ("", "Past its end, you see how things would be if you waited (..), and"),
  ("", "a tile adds those waits before it. One u undoes either."),
  ("Grades", "Easy, Medium and Hard each have puzzles numbered 1 to 9999."),
  ("", "On the list, ← and → change the number, and e, m or h asks for one."),
  ("Pause", "The game stands still while the terminal is under 80 by 24."),
  ("Quit", "Nothing is saved, so q asks first if you have a plan or a record."),
]

pub fn draw(app: App) -> Frame {
  var frame = Frame.new((board_columns, board_rows))
  for row, line in houseboat { frame.put(2, row + 1, line, Style { color: :yellow }) }
  frame.put(23, 3, "@", carrier_style)
  frame.put(0, 5, "~".repeat(board_columns), Style { color: :numbered(32) })
  frame.put(32, 2, "MAIL FOR WANDERING HOUSEBOATS", strong)
  frame.put(32, 3, "Every address is on its way somewhere else.", muted)
  rows = app.rows()
  for at, puzzle in rows { frame.put_row(4, at + 7, listing(app, puzzle)) }
  frame.put(4, rows.size + 8, app.level.story, Style {})
  frame
}

fn listing(app: App, puzzle: PuzzleId) -> Row {
  (title, detail) = match puzzle {
    :handmade(at) => (
      "{at + 1}  {puzzles[at].title}",
      "{puzzles[at].boats.size} boats, {puzzles[at].mail.size} deliveries",
    )
    :graded(grade, number) =>
      ("{grade.key}  {puzzle_title(grade, number)}", "{app.perfect_count(grade)} perfect so far")
  }

  verdict = app.record(puzzle)
  record = match verdict {
    :unfinished => run("")
    :on_target => run("★ {words.headline(verdict)}", success)
    :late(_) => run("✓ {words.headline(verdict)}")
  }

  is_selected = puzzle == app.puzzle
  [
    run("{if is_selected { '►' } else { ' ' }} {title}".pad_end(18), Style {
      reverse: is_selected,
    }),
    run("  {detail}".pad_end(27), muted),
    record,
  ]
}

pub fn draw_help() -> Frame {
  var frame = Frame.new((board_columns, board_rows))
  frame.put(0, 0, "How to play", strong)
  for at, (topic, line) in help {
    frame.put_row(2, at + 2, [run(topic.pad_end(10), strong), run(line)])
  }

  frame
}
