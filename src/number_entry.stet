// A puzzle's number, as it's being typed or pasted.
import ./grades { Grade, Number }

const most_digits = 4
const blanks = ascii_set(" \t\r\n")

pub type NumberEntry {
  pub readonly grade: Grade,
  pub readonly digits: Text = "",
  pub readonly was_refused: Bool = false,
}
  claim @digits.size <= 4 and @digits.bytes.all(byte => byte is '0'..='9')

pub fn NumberEntry.new(grade: Grade) -> NumberEntry { NumberEntry { grade } }

pub type Digit = Int where 0 <= it <= 9

pub fn NumberEntry.add_digit(edit self, digit: Digit) {
  if @digits.size == most_digits { return }
  @digits.add_int(digit)
  @was_refused = false
}

pub fn NumberEntry.paste(edit self, text: Str) {
  claim @was_refused == not is_short_number(text, 4 - old @digits.size)

  // It adds every digit that was pasted, or else nothing.
  claim if @was_refused {
    @digits == old @digits
  } else {
    @digits.bytes == (old @digits).bytes + text.bytes.filter(byte => byte is '0'..='9')
  }

  pasted = text.trim_chars(blanks)
  fits = 1 <= pasted.size <= most_digits - @digits.size
  if not fits or not pasted.bytes.all(byte => byte.is_digit()) { return @refuse() }

  // No digit was trimmed away.
  prove text.bytes.filter(byte => byte is '0'..='9') == pasted.bytes
  @digits.add(pasted)
  @was_refused = false
}

spec fn is_short_number(text: Str, room: Int) -> Bool {
  number = text.trim_chars(ascii_set(" \t\r\n"))
  1 <= number.size <= room and every byte in number.bytes { byte is '0'..='9' }
}

pub fn NumberEntry.remove_digit(edit self) {
  if @digits.pop() is not none { @was_refused = false }
}

// It's none if what's typed is empty or zero.
pub fn NumberEntry.number(self) -> Number? { Number.of(try @digits.to_int()) }

pub fn NumberEntry.refuse(edit self) { @was_refused = true }
