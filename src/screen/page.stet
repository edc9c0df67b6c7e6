// Draws the screen that the game is on, apart from any dialog in front of it.
import extra/term_ui as ui
import extra/tui { Frame }
import /src/app { App }
import /src/words
import ./board { board_columns, board_rows }
import ./hints
import ./look { Row }
import ./menu

pub fn draw(app: App) {
  match app.screen {
    _ if app.shows_help => center(hints.help, menu.draw_help)
    :menu => center(hints.choosing, () => menu.draw(app))
    :numbering(_) => center([], () => menu.draw(app))
    :planning => center(hints.planning, () => board.draw_desk(app.level, app.desk, app.notice))
    :playing(playback) => center(hints.playing, () => board.draw_playback(app.level, playback))
    :outcome(_) => center([], () => board.draw_plan_end(app.level, app.desk.plan))
  }
}

// Shows a frame in the middle of the terminal, with its key hints on the last rows.
fn center(key_hints: [Row], draw: fn() -> Frame) {
  ui.canvas((edit screen) => {
    var frame = draw()
    for at, row in key_hints { frame.put_row(0, board_rows - key_hints.size + at, row) }

    // Just after the terminal grows, there's one unseen pass in which the canvas is still small.
    left_margin = max(screen.columns - board_columns, 0) / 2
    top_margin = max(screen.rows - board_rows, 0) / 2
    screen.put_frame(left_margin, top_margin, frame)
  })
}

pub fn ask_for_room() {
  ui.text(words.needs_room(board_columns, board_rows))
  ui.text(words.paused)
}
