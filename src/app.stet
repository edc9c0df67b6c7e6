// The state of the game. This module knows nothing about the screen.
import ./desk { Desk }
import ./level { Level }
import ./playback { Playback }
import ./puzzles { puzzles }
import ./rules { Tile }
import ./verdict { Verdict, better, judge }
import ./words

pub type Screen = menu | planning | playing(Playback) | outcome(review: Text)

pub data App {
  screen: Screen = :menu,
  shows_help: Bool = false,
  // The position of the puzzle that's selected, to which `level` and `desk` belong.
  puzzle: Size = 0,
  level: Level,
  desk: Desk,
  // The player's work on other puzzles.
  shelved: Map<Size, Desk> = Map(),
  // The best round that's been played of each puzzle.
  records: List<Verdict>,
  // Why the last key did nothing.
  notice: Text? = none,
}

pub fn App.new() -> App {
  level = Level(puzzles[0])
  App { desk: Desk(level.blank_plan()), level, records: puzzles.map(_ => Verdict.unfinished) }
}

pub fn App.select(edit self, puzzle: Size) {
  if puzzle == @puzzle { return }
  @level = Level(puzzles[puzzle])
  desk = @shelved.swap_remove(puzzle) else Desk(@level.blank_plan())
  @shelved[@puzzle] = replace(edit @desk, desk)
  @puzzle = puzzle
  @notice = none
}

// Goes on to the next puzzle, or to the menu after the last.
pub fn App.move_on(edit self) {
  if @puzzle + 1 == puzzles.size { @screen = :menu } else { @open(@puzzle + 1) }
}

pub fn App.open(edit self, puzzle: Size) {
  @select(puzzle)
  @screen = :planning
}

pub fn App.place(edit self, tile: Tile) {
  @notice = none
  @desk.place(tile) catch why { @notice = words.refusal(@level, @desk.here(), tile, why) }
}

pub fn App.edit_desk(edit self, change: fn(edit Desk)) {
  @notice = none
  change(edit @desk)
}

pub fn App.play_round(edit self) {
  @notice = none
  @screen = :playing(Playback(@desk.plan))
}

pub fn App.advance_playback(edit self) {
  if edit @screen is :playing(playback) and not playback.advance() { @show_outcome() }
}

pub fn App.play_fastest(edit self) { @screen = :playing(Playback(@level.best)) }

// This is always about the player's own plan, even after they've watched the fastest.
pub fn App.show_outcome(edit self) {
  @records[@puzzle] = better(@records[@puzzle], judge(@level, @desk.plan))
  @screen = :outcome(words.review(@level, @desk.plan))
}
