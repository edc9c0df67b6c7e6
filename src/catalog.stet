// Names every puzzle that there is to play.
import ./generator { generate }
import ./grades { Grade, Number }
import ./puzzles { Puzzle, puzzles }

pub type Position = Int where 0 <= it < puzzles.size

pub type PuzzleId = handmade(Position) | graded(Grade, Number)

pub fn look_up(puzzle: PuzzleId) -> Puzzle {
  match puzzle {
    :handmade(at) => puzzles[at]
    :graded(grade, number) => generate(grade, number)
  }
}

// It's none after the last that's handmade, and after the last of a grade.
pub fn PuzzleId.next(self) -> PuzzleId? {
  match self {
    :handmade(at) => :handmade(try Position.of(at + 1))
    :graded(grade, number) => :graded(grade, try Number.of(number + 1))
  }
}
