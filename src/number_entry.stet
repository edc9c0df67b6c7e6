// A puzzle's number, as it's being typed.
import ./grades { Grade, Number }

const most_digits = 4

pub type NumberEntry {
  pub readonly grade: Grade,
  pub readonly digits: Text = "",
  pub readonly was_refused: Bool = false,
}

pub fn NumberEntry.new(grade: Grade) -> NumberEntry { NumberEntry { grade } }

pub type Digit = Int where 0 <= it <= 9

pub fn NumberEntry.add_digit(edit self, digit: Digit) {
  if @digits.size == most_digits { return }
  @digits.add_int(digit)
  @was_refused = false
}

pub fn NumberEntry.remove_digit(edit self) {
  if @digits.pop() is not none { @was_refused = false }
}

// It's none if what's typed is empty or zero.
pub fn NumberEntry.number(self) -> Number? { Number.of(try @digits.to_int()) }

pub fn NumberEntry.refuse(edit self) { @was_refused = true }
