// The state of the game. This module knows nothing about the screen.
import ./desk { Desk }
import ./level { Level }
import ./playback { Playback }
import ./puzzles { puzzles }
import ./rules { Tile }
import ./words

pub type Screen = planning | playing(Playback) | outcome(review: Text)

pub data App {
  screen: Screen = :planning,
  level: Level,
  desk: Desk,
  // Why the last key did nothing.
  notice: Text? = none,
}

pub fn App.new() -> App {
  level = Level(puzzles[0])
  App { desk: Desk(level.blank_plan()), level }
}

pub fn App.place(edit self, tile: Tile) {
  @notice = none
  @desk.place(tile) catch why { @notice = words.refusal(@level, @desk.here(), tile, why) }
}

pub fn App.edit_desk(edit self, change: fn(edit Desk)) {
  @notice = none
  change(edit @desk)
}

pub fn App.play_round(edit self) {
  @notice = none
  @screen = :playing(Playback(@desk.plan))
}

pub fn App.advance_playback(edit self) {
  if edit @screen is :playing(playback) and not playback.advance() { @show_outcome() }
}

pub fn App.play_fastest(edit self) { @screen = :playing(Playback(@level.best)) }

// This is always about the player's own plan, even after they've watched the fastest.
pub fn App.show_outcome(edit self) { @screen = :outcome(words.review(@level, @desk.plan)) }
