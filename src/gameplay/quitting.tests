// When q asks first, and how the question is answered.
import ./keys { enter, esc, paste, right }
import ./player { Cover, Player, Showing, player_at }

// Returns what q says would be lost after these keys, or none if it quits at once.
fn loss_after(keys: Str) -> Text? {
  var player = Player {}
  screen = player.press("{keys}q")
  if player.session.has_quit() { return none }
  (_, some(loss)) = screen.cut_text("You'd lose ") else panic("q neither quit nor asked")
  loss.cut(',').0
}

test loss_after {
  ""                                 => none
  "1?"                               => none
  "2{esc}3{right}"                   => none
  "1bx"                              => none
  "1{enter}{enter}"                  => none
  "1{enter}{enter}s"                 => none
  "1b"                               => "1 plan"
  "1b{esc}2"                         => "1 plan"
  "1b{esc}2w{esc}3{esc}1"            => "2 plans"
  "1b1w{enter}"                      => "1 plan"
  "1b1w{enter}{enter}"               => "1 plan and 1 record"
  "1b1d{enter}{enter}{enter}x{esc}2" => "1 record"
  "1b1d{enter}{enter}nb1w2{enter}{enter}{enter}x" => "1 plan and 2 records"
}

test "only y quits from the question" {
  var player = Player {}
  list = player.press("1b{esc}")
  expect player.press(each("q", "Q")).contains("Quit?")
  expect player.press("2") == list
  expect player.press("qq") == list
  expect player.press("y") == list and not player.session.has_quit()
  _ = player.press(each("qy", "qY"))
  expect player.session.has_quit()
}

test "a control key closes the question, and a paste doesn't answer it" {
  var player = Player {}
  plan = player.press("1b")
  expect player.press("q{paste("y")}").contains("Quit?")
  expect player.press(each("\x19", "\x1a", "\x1bOP")) == plan and not player.session.has_quit()
}

test "the question is asked and answered in a small terminal" {
  var player = Player {}
  plan = player.press("1b")
  small = player.resize(60, each(20, 2))
  expect player.press("q").lines()[..2].map(row => row.trim_end())
    == ["Quit? You'd lose 1 plan, since nothing is saved.", "y quit   any other key keep playing"]
  expect player.press("x") == small
  expect player.resize(80, 24) == plan
  _ = player.resize(60, 20)
  _ = player.press("qy")
  expect player.session.has_quit()
}

test "q asks in either case on every screen, even in a dialog, and Ctrl-Q doesn't" {
  var player = player_at(each(Showing.all), each(Cover.nothing, Cover.pause))
  expect not player.press("\x11").contains("Quit?")
  expect player.press(each("q", "Q")).contains("Quit?") and not player.session.has_quit()
}
