// Choosing a puzzle on the list, or by typing its number.
import /src/catalog { look_up }
import /src/grades { Grade, Number }
import ./keys { backspace, down, enter, esc, left, right, up }
import ./player { Player, screen_after }
import ./reading { open_title, selected_row, top_row }

test "the arrows wrap round twelve rows, and change only a grade's number" {
  var player = Player {}
  expect player.press(each(left, right)) == screen_after("")
  expect selected_row(player.press(down.repeat(9))) == "Easy 1 0 perfect so far"
  expect selected_row(player.press("{right}{down}")) == "Medium 1 0 perfect so far"
  expect selected_row(player.press(down.repeat(11))) == "Easy 2 0 perfect so far"
  expect player.press("").lines()[20].trim() == look_up(:graded(:easy, 2)).story
}

test "Hard 3 can be opened with the arrows" {
  var player = Player {}
  list = player.press(up)
  expect selected_row(list) == "Hard 1 0 perfect so far" and player.press(left) == list
  screen = player.press("{right}{right}{enter}")
  expect open_title(screen) == "Hard 3" and screen.lines()[19].starts_with("4 ")
  expect screen.contains("0 of 6 delivered") and screen.count("↳") >= 2
  expect top_row(screen).last_bytes(2).to_int() is some(target) and 16 <= target <= 22
  expect selected_row(player.press(esc)) == "Hard 3 0 perfect so far"
  expect selected_row(player.press(down)).starts_with("First Post")
}

test "Hard 212 is the same, whatever was opened before" {
  var first = Player {}, second = Player {}
  screen = first.press("h212{enter}")
  expect open_title(screen) == "Hard 212"
  expect second.press("e5{enter}{esc}h211{enter}{esc}3{esc}H0212{enter}") == screen
}

test "any number of any grade can be typed, and is then on its row" (
  grade: Grade,
  number: Number,
  is_formal: Bool,
) {
  var player = Player {}
  keys = if is_formal {
    "{grade.title[..1]}{number.zero_pad(4)}"
  } else {
    "{grade.name[..1]}{number}"
  }

  expect open_title(player.press("{keys}{enter}")) == "{grade.title} {number}"
  expect selected_row(player.press("{esc}{down}{up}")) == "{grade.title} {number} 0 perfect so far"
}

test "a number has up to four digits, and isn't empty or zero" {
  var player = Player {}
  range = "The number is from 1 to 9999."
  expect not player.press("m").contains(range)
  expect player.press(enter).contains(range)
  expect not player.press("0").contains(range)
  expect player.press(enter).contains(range)
  expect not player.press(backspace).contains(range)
  expect player.press("12x345").contains("Medium 1234_")
  expect open_title(player.press("{backspace}{enter}")) == "Medium 123"
  list = player.press(esc)
  expect selected_row(list) == "Medium 123 0 perfect so far"
  expect player.press("{each("m", "e")}7{esc}") == list
  expect open_title(player.press("7")) == "Regatta"
}

test "other keys do nothing while a number is asked for" {
  var player = Player {}
  screen = player.press(each("e", "e{enter}", "e12"))
  app = copy player.app
  for key in [up, down, left, right, "e", "M", "h", "?", " ", "\t", "-", "n", "y"] {
    expect player.press(key) == screen and player.app == app
  }

  _ = player.press("q")
  expect player.session.has_quit()
}

test "a key that doesn't change a refused number leaves the range showing" {
  range = "The number is from 1 to 9999."
  expect screen_after("e{enter}{backspace}").contains(range)

  var player = Player {}
  screen = player.press("m00007{enter}")
  expect screen.contains("Medium 0000_") and screen.contains(range)
  expect player.press("7") == screen
  expect open_title(player.press("{backspace}7{enter}")) == "Medium 7"
}
