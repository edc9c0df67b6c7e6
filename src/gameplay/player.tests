// Plays the game with no terminal. Every test in this folder starts at the list of a new game, so
// its first key is often the number of a puzzle.
import extra/term_ui as ui
import extra/tui { Frame }
import /src/app { App }
import /src/catalog { Position }
import /src/playback { beat }
import /src/samples { wander }
import /src/view { show }
import ./keys { enter, esc, keys_for, right }

pub data Player {
  app: App = App.new(),
  size: (Int, Int) = (80, 24),
  session: ui.Session = ui.Session.new((80, 24)),
}

pub fn Player.frame_after(edit self, keys: Str) -> Frame {
  @session.resize(@size)
  @session.send_keys(keys, uses_alt: false)
  (columns, rows) = @size
  edit app = @app
  @session.render((edit provider) => with ui.View = edit provider { show(edit app, columns, rows) })
}

// Returns the text on the screen after these keys are typed.
pub fn Player.press(edit self, keys: Str) -> Text { @frame_after(keys).text() }

pub fn Player.watch(edit self, beats: Int) -> Text {
  for _ in 0..beats {
    @session.advance(beat)
    _ = @press("")
  }

  @press("")
}

pub fn Player.resize(edit self, columns: Int, rows: Int) -> Text {
  @size = (columns, rows)
  @press("")
}

pub fn screen_after(keys: Str) -> Text {
  var player = Player {}
  player.press(keys)
}

pub fn player_in(puzzle: Position) -> Player {
  var player = Player {}
  _ = player.press("{puzzle + 1}")
  player
}

pub fn player_with_plan(puzzle: Position, picks: [u8]) -> Player {
  var player = player_in(puzzle)
  _ = player.press(keys_for(wander(player.app.level.blank_plan(), picks)))
  player
}

// Every kind of screen, and keys that get there with a plan to lose.
pub table Showing | keys: Str {
  list            | "1b1{esc}"
  number          | "1b1{esc}h4"
  no_number       | "1b1{esc}h0{enter}"
  help            | "1b1?"
  plan            | "1b1{right}"
  refusal         | "1b2"
  playback        | "1b1w{enter}"
  outcome         | "1b1w{enter}{enter}"
  fastest         | "1w{enter}{enter}s"
}

// What may be in front of a screen: the question about quitting, or the pause in a small terminal.
pub type Cover = nothing | question | pause | question_in_pause

pub fn player_at(showing: Showing, cover: Cover) -> Player {
  var player = Player {}
  _ = player.press(showing.keys)
  if cover is :pause | :question_in_pause { _ = player.resize(79, 24) }
  if cover is :question | :question_in_pause { _ = player.press("q") }
  player
}
