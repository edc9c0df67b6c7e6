// The grades of the puzzles that the game makes.

pub table Grade | title: Str | key: Char | boats: Size | deliveries: Size | fewest_replies: Size {
  easy          | "Easy"     | 'e'       | 2           | 3                | 1
  medium        | "Medium"   | 'm'       | 3           | 4                | 1
  hard          | "Hard"     | 'h'       | 4           | 6                | 2
}

// The earliest and latest turns that a target may be.
pub table target_range(grade: Grade) -> (Int, Int) {
  :easy   => (6, 10)
  :medium => (11, 15)
  :hard   => (16, 22)
}

pub const last_number = 9999

pub type Number = Int where 1 <= it <= last_number

pub fn puzzle_title(grade: Grade, number: Number) -> Text { "{grade.title} {number}" }
