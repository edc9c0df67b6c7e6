// Which screen is shown, and what each key does there. The drawing is in screen/.
import extra/term_ui as ui
import ./app { App, is_same_game }
import ./grades { Grade }
import ./number_entry { NumberEntry }
import ./playback { Playback, beat }
import ./puzzles { puzzles }
import ./screen/board { board_columns, board_rows }
import ./screen/dialogs
import ./screen/hints
import ./screen/menu
import ./screen/page
import ./verdict { judge }
import ./words

// A screen that isn't shown gets no keys or beats, which is what pauses the game. The caller gives
// the terminal's size because `ui.with_size` lags behind a resize, and would let one beat through.
pub fn show(edit app: App, columns: Int, rows: Int) {
  claim if columns < 80 or rows < 24 or old app.asks_to_quit { is_same_game(app, old app) }

  // No work is lost without the player being asked.
  claim if ui.quit called { old app.asks_to_quit or not app.has_work_to_lose() }

  has_room = columns >= board_columns and rows >= board_rows
  if app.asks_to_quit { return quitting(edit app, has_room) }
  match app.screen {
    _ if not has_room => page.ask_for_room()
    _ if app.shows_help => help(edit app)
    :menu => choosing(edit app)
    :numbering(entry) => numbering(edit app, entry)
    :planning => planning(edit app)
    :playing(playback) => playing(edit app, playback)
    :outcome(review) => outcome(edit app, review)
  }

  if is_typed('q') { quit_or_ask(edit app) }
}

fn quit_or_ask(edit app: App) {
  if app.has_work_to_lose() { app.ask_to_quit() } else { ui.quit() }
}

fn quitting(edit app: App, has_room: Bool) {
  dialogs.quit(words.loss(app.plan_count(), app.record_count()), has_room)
  ui.intercept_keys(event => {
    match event {
      :key(:char('c'), :ctrl) => return false
      :key(:char('y' | 'Y'), :plain) => ui.quit()
      :key(_, _) => app.keep_playing()
      else => return false
    }

    true
  })
}

// Landings are shown in capitals, so a letter works in either case.
fn is_typed(letter: Char) -> Bool {
  ui.is_pressed(:char(letter.lower_ascii())) or ui.is_pressed(:char(letter.upper_ascii()))
}

fn is_number_typed(number: Size) -> Bool { ui.is_pressed(:char(Char("0123456789"[number]))) }

// Some terminals send Ctrl-H for Backspace.
fn is_backspace_pressed() -> Bool {
  ui.is_pressed(:backspace) or ui.is_pressed(:char('h'), mods: :ctrl)
}

fn help(edit app: App) {
  page.show(hints.help, menu.draw_help)
  if ui.is_pressed(:escape) or ui.is_pressed(:enter) or ui.is_pressed(:char('?')) {
    app.close_help()
  }
}

fn choosing(edit app: App) {
  proved require app.screen is :menu

  page.show(hints.choosing, () => menu.draw(app))
  if ui.is_pressed(:up) { app.change_row(-1) }
  if ui.is_pressed(:down) { app.change_row(1) }
  if ui.is_pressed(:left) { app.change_number(-1) }
  if ui.is_pressed(:right) { app.change_number(1) }
  if ui.is_pressed(:enter) { app.open(app.puzzle) }
  if ui.is_pressed(:char('?')) { app.open_help() }
  for puzzle in 0..puzzles.size {
    if is_number_typed(puzzle + 1) { app.open(:handmade(puzzle)) }
  }

  for grade in Grade.all {
    if is_typed(grade.key) { app.ask_for_number(grade) }
  }
}

fn numbering(edit app: App, entry: NumberEntry) {
  page.show([], () => menu.draw(app))
  dialogs.number(entry, () => {
    for digit in 0..=9 {
      if is_number_typed(digit) { app.add_digit(digit) }
    }

    ui.on_event(event => {
      :paste(text) = event else return false
      app.paste_number(text)
      true
    })

    if is_backspace_pressed() { app.remove_digit() }
    if ui.is_pressed(:enter) { app.open_typed_number() }
    if ui.is_pressed(:escape) { app.show_menu() }
    if is_typed('q') { quit_or_ask(edit app) }
  })
}

fn planning(edit app: App) {
  proved require app.screen is :planning and not app.shows_help

  for landing in app.level.chart.landings.keys() {
    if is_typed(landing) { app.place(:walk(landing)) }
  }

  for boat in 0..app.level.town.boats.size {
    if is_number_typed(boat + 1) { app.place(:board(boat)) }
  }

  if ui.is_pressed(:char(' ')) or is_typed('w') { app.place(:wait) }
  if ui.is_pressed(:left) { app.edit_desk(:earlier) }
  if ui.is_pressed(:right) { app.edit_desk(:later) }
  if ui.is_pressed(:home) { app.edit_desk(:to_start) }
  if ui.is_pressed(:end) { app.edit_desk(:to_end) }
  if is_backspace_pressed() { app.edit_desk(:take_back) }
  if is_typed('u') { app.edit_desk(:undo) }
  if is_typed('x') { app.edit_desk(:clear) }
  if ui.is_pressed(:enter) { app.play_round() }
  if ui.is_pressed(:escape) { app.show_menu() }
  if ui.is_pressed(:char('?')) { app.open_help() }

  page.show(hints.planning, () => board.draw_desk(app.level, app.desk, app.notice))
}

fn playing(edit app: App, playback: Playback) {
  page.show(hints.playing, () => board.draw_playback(app.level, playback))

  if ui.every("playback", beat) { app.advance_playback() }
  if ui.is_pressed(:enter) { app.show_outcome() }
  if ui.is_pressed(:escape) { app.show_plan() }
}

fn outcome(edit app: App, review: Str) {
  page.show([], () => board.draw_plan_end(app.level, app.desk.plan))
  verdict = judge(app.level, app.desk.plan)
  (finish, target) = (app.desk.plan.end().turn, app.level.target())
  dialogs.outcome(verdict, finish, target, review, () => {
    if ui.is_pressed(:enter) or ui.is_pressed(:escape) { app.show_plan() }
    if is_typed('s') { app.play_fastest() }
    if is_typed('n') { app.move_on() }
    if is_typed('q') { quit_or_ask(edit app) }
  })
}
