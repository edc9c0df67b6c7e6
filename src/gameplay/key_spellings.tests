// A key does the same, whichever bytes a terminal sends for it.
import ./keys { backspace, ctrl_h, down, end, enter, home, left, right, up }
import ./player { Cover, Player, Showing, player_at }
import ./reading { open_title, plan_row }

// The game's keys that terminals send in more than one way.
table Spelling | usual: Str | other: Str {
  backspace    | backspace  | ctrl_h
  up           | up         | "\x1bOA"
  down         | down       | "\x1bOB"
  right        | right      | "\x1bOC"
  left         | left       | "\x1bOD"
  xterm_home   | home       | "\x1bOH"
  xterm_end    | end        | "\x1bOF"
  linux_home   | home       | "\x1b[1~"
  linux_end    | end        | "\x1b[4~"
  rxvt_home    | home       | "\x1b[7~"
  rxvt_end     | end        | "\x1b[8~"
}

test "Ctrl-H takes back a tile, but not from the question or a small terminal" {
  var player = Player {}
  expect plan_row(player.press("1b1{ctrl_h}")) == "A »»» B"
  with_ride = player.press("u")
  expect plan_row(with_ride) == "A »»» B 1─► C"
  expect player.press("q").contains("Quit?") and player.press(ctrl_h) == with_ride
  _ = player.resize(79, 24)
  _ = player.press(ctrl_h)
  expect player.resize(80, 24) == with_ride
}

test "Ctrl-H removes a digit, and isn't an h on the list" {
  var player = Player {}
  list = player.press("")
  expect player.press(ctrl_h) == list
  expect open_title(player.press("h213{ctrl_h}2{enter}")) == "Hard 212"
}

test "a key does the same on every screen, whichever bytes are sent for it" {
  (showing, cover) = (each(Showing.all), each(Cover.all))
  var one = player_at(showing, cover), another = player_at(showing, cover)
  for key in Spelling.all {
    expect one.press(key.usual) == another.press(key.other) and one.app == another.app
  }
}
