// The page of rules.
import ./keys { end, enter, esc, right }
import ./player { Player, screen_after }

test "help goes back to where it was opened" {
  expect screen_after("1b?").contains("How to play")
  expect screen_after("1b?1{esc}") == screen_after("1b")
  expect screen_after("??") == screen_after("")
}

test "the help tells of the target, looking ahead, grades, pausing and quitting, above its keys" {
  rows = screen_after("1?").lines()
  expect rows[3].ends_with("brackets on the timetable, as in [5].")
  expect rows[17].ends_with("you see how things would be if you waited (..), and")
  expect rows[19].ends_with("puzzles numbered 1 to 9999.")
  expect rows[20].ends_with("e, m or h asks for one.")
  expect rows[21].ends_with("while the terminal is under 80 by 24.")
  expect rows[22].ends_with("q asks first if you have a plan or a record.")
  expect rows[23].starts_with("Esc back")
}

test "Enter closes the help without playing the round" {
  var player = Player {}
  plan = player.press("1b1{right}{right}{end}")
  expect player.press("?").contains("How to play")
  expect player.press(enter) == plan
}
