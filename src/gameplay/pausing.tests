// The game stands still in a terminal that's too small, and during the question about quitting.
import /src/playback { beat }
import ./keys { enter, esc, game_key, left }
import ./player { Player, Showing }
import ./reading { open_title }

data SmallSize { columns: u8, rows: u8 } where columns < 80 or rows < 24

test "a small terminal asks for more room" (columns: u8, rows: u8) {
  var player = Player { size: (Int(columns), Int(rows)) }
  player.app.open(:handmade(0))
  screen = player.press("")
  expect screen.contains("Mailbag") == (columns >= 80 and rows >= 24)
  if columns >= 40 and rows >= 2 {
    expect screen.contains("Mailbag") or screen.contains("Please make")
  }

  _ = player.press("b1w{enter}{enter}")
}

test "keys do nothing in a small terminal, then or later" {
  var player = Player {}
  before = player.press("1b1")
  _ = player.resize(60, 20)
  _ = player.press("x{left}{esc}3")
  expect player.resize(80, 24) == before
  expect player.app.desk.plan.tiles.size == 2 and player.app.desk.cursor == 4
}

test "the playback stands still in a small terminal, and then goes on" {
  var player = Player {}
  before = player.press("1b1w{enter}")
  _ = player.resize(60, 20)
  _ = player.watch(20s.ms() / beat.ms())
  expect player.resize(80, 24) == before
  expect player.watch(16).contains("Seeds delivered to Heron.")
}

test "nothing changes on any screen while the terminal is too small" (
  showing: Showing,
  size: SmallSize,
  picks: [u8; 12],
) {
  var player = Player {}
  screen = player.press(showing.keys)
  app = copy player.app

  // The first key and beat arrive along with the new size, before anything is redrawn.
  player.size = (Int(size.columns), Int(size.rows))
  for pick in picks {
    player.session.advance(beat)
    small = player.press(game_key(pick))
    expect player.app == app and not small.contains("Enter")
  }

  player.session.advance(20s)
  expect player.resize(80, 24) == screen and player.app == app
}

test "the playback goes on from where it was after the question" {
  var asked = Player {}, undisturbed = Player {}
  _ = (asked.press("1b1w{enter}"), undisturbed.press("1b1w{enter}"))
  _ = asked.watch(5)
  _ = asked.press("q")
  _ = asked.watch(100)
  _ = asked.press(enter)
  expect asked.watch(5) == undisturbed.watch(10) and asked.app == undisturbed.app
}

test "on any screen, nothing changes during the question or by the key that closes it" (
  showing: Showing,
  size: SmallSize?,
  pick: u8,
) {
  var player = Player {}
  screen = player.press(showing.keys)
  app = copy player.app
  if size is some(small) { _ = player.resize(small.columns, small.rows) }
  question = player.press("q")
  expect player.app.asks_to_quit and player.watch(3) == question

  _ = player.press(game_key(pick))
  expect player.session.has_quit() == (game_key(pick) == "y")
  expect player.session.has_quit() or (player.app == app and player.resize(80, 24) == screen)
}

test "a half-typed number survives the question about quitting, and a pause" {
  var player = Player {}
  screen = player.press("{enter}b{esc}h4")
  expect screen.contains("Hard 4_") and player.press("q").contains("Quit?")
  expect player.press("2") == screen
  _ = player.resize(60, 20)
  _ = player.press("7{enter}")
  expect player.resize(80, 24) == screen
  expect open_title(player.press(enter)) == "Hard 4"
}
