// What each key does, on each screen. The drawing is in screen/.
import extra/term_ui as ui
import ./app { App, is_same_game }
import ./grades { Grade }
import ./playback { beat }
import ./puzzles { puzzles }
import ./screen/board { board_columns, board_rows }
import ./screen/dialogs
import ./screen/page
import ./words

// A screen that isn't shown gets no keys or beats, which is what pauses the game. The caller gives
// the terminal's size because `ui.with_size` lags behind a resize, and would let one beat through.
pub fn show(edit app: App, columns: Int, rows: Int) {
  claim if columns < 80 or rows < 24 or old app.asks_to_quit { is_same_game(app, old app) }

  // No work is lost without the player being asked.
  claim if ui.quit called { old app.asks_to_quit or not app.has_work_to_lose() }

  has_room = columns >= board_columns and rows >= board_rows
  if app.asks_to_quit { return quitting(edit app, has_room) }

  // term_ui runs the view again after each key, so drawing first leaves nothing stale.
  if has_room { page.draw(app) } else { page.ask_for_room() }
  dialog = if has_room { dialogs.open_in(app) } else { none }
  dialogs.draw(dialog, () => {
    if has_room { read_keys(edit app) }
    if is_typed('q') { quit_or_ask(edit app) }
  })
}

fn quit_or_ask(edit app: App) {
  if app.has_work_to_lose() { app.ask_to_quit() } else { ui.quit() }
}

fn quitting(edit app: App, has_room: Bool) {
  dialogs.draw_quit_question(words.loss(app.plan_count(), app.record_count()), has_room)
  ui.intercept_keys(event => {
    match event {
      :key(:char('c'), :ctrl) => return false  // term_ui ends the program.
      :key(:char('y' | 'Y'), :plain) => ui.quit()
      :key(_, _) => app.keep_playing()
      else => return false
    }

    true
  })
}

fn read_keys(edit app: App) {
  match app.screen {
    _ if app.shows_help => help(edit app)
    :menu => choosing(edit app)
    :numbering(_) => numbering(edit app)
    :planning => planning(edit app)
    :playing(_) => playing(edit app)
    :outcome(_) => outcome(edit app)
  }
}

fn help(edit app: App) {
  if ui.is_pressed(:escape) or ui.is_pressed(:enter) or ui.is_pressed(:char('?')) {
    app.close_help()
  }
}

fn choosing(edit app: App) {
  proved require app.screen is :menu

  if ui.is_pressed(:up) { app.change_row(-1) }
  if ui.is_pressed(:down) { app.change_row(1) }
  if ui.is_pressed(:left) { app.change_number(-1) }
  if ui.is_pressed(:right) { app.change_number(1) }
  if ui.is_pressed(:enter) { app.open(app.puzzle) }
  if ui.is_pressed(:char('?')) { app.open_help() }
  for puzzle in 0..puzzles.size {
    if is_number_typed(puzzle + 1) { app.open(:handmade(puzzle)) }
  }

  for grade in Grade.all {
    if is_typed(grade.key) { app.ask_for_number(grade) }
  }
}

fn numbering(edit app: App) {
  for digit in 0..=9 {
    if is_number_typed(digit) { app.add_digit(digit) }
  }

  ui.on_event(event => {
    :paste(text) = event else return false
    app.paste_number(text)
    true
  })

  if is_backspace_pressed() { app.remove_digit() }
  if ui.is_pressed(:enter) { app.open_typed_number() }
  if ui.is_pressed(:escape) { app.show_menu() }
}

fn planning(edit app: App) {
  proved require app.screen is :planning and not app.shows_help

  for landing in app.level.chart.landings.keys() {
    if is_typed(landing) { app.place(:walk(landing)) }
  }

  for boat in 0..app.level.town.boats.size {
    if is_number_typed(boat + 1) { app.place(:board(boat)) }
  }

  if ui.is_pressed(:char(' ')) or is_typed('w') { app.place(:wait) }
  if ui.is_pressed(:left) { app.edit_desk(:earlier) }
  if ui.is_pressed(:right) { app.edit_desk(:later) }
  if ui.is_pressed(:home) { app.edit_desk(:to_start) }
  if ui.is_pressed(:end) { app.edit_desk(:to_end) }
  if is_backspace_pressed() { app.edit_desk(:take_back) }
  if is_typed('u') { app.edit_desk(:undo) }
  if is_typed('x') { app.edit_desk(:clear) }
  if ui.is_pressed(:enter) { app.play_round() }
  if ui.is_pressed(:escape) { app.show_menu() }
  if ui.is_pressed(:char('?')) { app.open_help() }
}

fn playing(edit app: App) {
  if ui.every("playback", beat) { app.advance_playback() }
  if ui.is_pressed(:enter) { app.show_outcome() }
  if ui.is_pressed(:escape) { app.show_plan() }
}

fn outcome(edit app: App) {
  if ui.is_pressed(:enter) or ui.is_pressed(:escape) { app.show_plan() }
  if is_typed('s') { app.play_fastest() }
  if is_typed('n') { app.move_on() }
}

// Landings are shown in capitals, so a letter works in either case.
fn is_typed(letter: Char) -> Bool {
  ui.is_pressed(:char(letter.lower_ascii())) or ui.is_pressed(:char(letter.upper_ascii()))
}

fn is_number_typed(number: Size) -> Bool { ui.is_pressed(:char(Char("0123456789"[number]))) }

// Some terminals send Ctrl-H for Backspace.
fn is_backspace_pressed() -> Bool {
  ui.is_pressed(:backspace) or ui.is_pressed(:char('h'), mods: :ctrl)
}
