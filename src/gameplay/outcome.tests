// The verdict on a round, and going on from it.
import /src/grades { Grade, Number }
import ./keys { enter, keys_for_fastest, left, right, up }
import ./player { Player, screen_after }
import ./reading { open_title, selected_row }

test "a slow round is compared with the earliest finish" {
  screen = screen_after("1b1d{enter}{enter}")
  expect screen.contains("2 turns over the target")
  expect screen.contains("Your round         {"━".repeat(30)} turn 7")
  expect screen.contains("Earliest possible  {"━".repeat(22)} turn 5")
  expect screen.contains("slipped away on turn 4, at the Chapel.")
}

test "an unfinished round gets no finishing time" {
  screen = screen_after(each("1{enter}{enter}", "1b{enter}{enter}"))
  expect screen.contains("Mail still to deliver") and not screen.contains("Your round")
}

test "the player's own plan stays in view behind the outcome" {
  expect screen_after("9ww{enter}{enter}")
    .lines()
    .any(row => row.trim_end() == "@ Plan      A__A__A")
}

test "the fastest round of any graded puzzle can be drawn at each turn, typed, and is perfect" (
  grade: Grade,
  number: Number,
) {
  var player = Player {}
  _ = player.press("{grade.key}{number}{enter}")
  _ = player.press("{keys_for_fastest(player.app)}{left.repeat(player.app.level.target())}")
  expect player.press("{enter}{enter}").contains("A perfect round")
}

test "n opens the next puzzle, or the menu after the last" {
  expect screen_after("1b1w{enter}{enter}n") == screen_after("2")
  expect screen_after("9{enter}{enter}n") == screen_after(up.repeat(4))
}

test "nothing comes after 9999" {
  var player = Player {}
  expect open_title(player.press("e9999{enter}")) == "Easy 9999"
  list = player.press("{enter}{enter}n")
  expect selected_row(list) == "Easy 9999 0 perfect so far" and player.press(right) == list
  _ = player.press("q")
  expect player.session.has_quit()
}
