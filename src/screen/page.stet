// Fits the game's 80 by 24 to the terminal.
import extra/term_ui as ui
import extra/tui { Frame }
import /src/words
import ./board { board_columns, board_rows }
import ./look { Row }

// Shows a frame in the middle of the terminal, with its key hints on the last rows.
pub fn show(key_hints: [Row], draw: fn() -> Frame) {
  ui.canvas((edit screen) => {
    var frame = draw()
    for at, row in key_hints { frame.put_row(0, board_rows - key_hints.size + at, row) }

    // Just after the terminal grows, there's one unseen pass in which the canvas is still small.
    left_margin = max(screen.columns - board_columns, 0) / 2
    top_margin = max(screen.rows - board_rows, 0) / 2
    screen.put_frame(left_margin, top_margin, frame)
  })
}

pub fn ask_for_room() {
  ui.text(words.needs_room(board_columns, board_rows))
  ui.text(words.paused)
}
