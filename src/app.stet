// The state of the game. This module knows nothing about the screen.
import ./town { Boat, Turn }

pub data App { boat: Boat, cursor: Turn = 0 }

pub fn App.new() -> App { App { boat: Boat("Heron", "AA~B~") } }
