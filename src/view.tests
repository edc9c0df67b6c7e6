// A Session runs the view with no terminal.

// Returns the text on the screen after these keys are typed.
fn screen_after(keys: Str) -> Text {
  var app = App.new(), session = ui.Session.new((80, 24))
  session.send_keys(keys)
  frame = session.render((edit provider) => with ui.View = edit provider { show(edit app) })
  frame.text()
}

test "the map shows where everyone will be at the time cursor" {
  expect screen_after("\x1b[D").contains("A@········2·········B")
  expect not screen_after("\x1b[C").contains("1B")
  expect screen_after("\x1b[C\x1b[C").contains("~1B~")
}

test "letters walk, digits board and space waits" {
  expect screen_after(each("b1 ", "B1w")).contains("Awalk»Bon 1►CzzC")
}

test "a tile that's refused says why, until the next key" {
  expect screen_after("c").contains("No towpath runs straight from the Abbey to the Chapel.")
  expect screen_after("a").contains("You're already at the Abbey.")
  expect screen_after("b2").contains("Otter isn't at the Bakery with you on turn 2.")
  expect screen_after("b1  ").contains("Everything is delivered.")
  expect screen_after("c\x1b[D") == screen_after("")
}

test "tiles can be taken back, cleared and restored" {
  expect screen_after("b1\x7f") == screen_after("b")
  expect screen_after("b1x") == screen_after("")
  expect screen_after("b1xu") == screen_after("b1")
}

test "Home and End go to the ends of the plan" {
  expect screen_after("b1\x1b[H ") == screen_after(" ")
  expect screen_after("b1\x1b[H\x1b[F") == screen_after("b1")
}
