// The state of the game. This module knows nothing about the screen.
import ./desk { Desk }
import ./level { Level }
import ./puzzles { puzzles }

pub data App { level: Level, desk: Desk }

pub fn App.new() -> App {
  level = Level(puzzles[0])
  App { desk: Desk(level.blank_plan()), level }
}
