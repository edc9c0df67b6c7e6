// The fastest round waits instead of strolling where it can, and my own round is left alone.
import /src/scene { ticks_per_turn }
import ./keys { enter, esc, keys_for }
import ./player { Player }

fn watching_fastest(keys_to_open: Str) -> Player {
  var player = Player {}
  _ = player.press("{keys_to_open}{enter}{enter}s")
  player
}

fn fastest_shown(keys_to_open: Str) -> Text {
  :playing(playback) = watching_fastest(keys_to_open).app.screen else panic("it isn't playing")
  "{keys_for(playback.plan)} by turn {playback.plan.end().turn}"
}

test "the fastest round waits instead of strolling" {
  expect fastest_shown("e2{enter}") == "wwww1www by turn 9"
  expect fastest_shown("e1{enter}") == "wwwwwb1 by turn 10"
  expect fastest_shown("m3{enter}") == "wwww1wwwwwww by turn 14"
  expect fastest_shown("h13{enter}") == "www2{"w".repeat(14)} by turn 20"
  expect fastest_shown("h4{enter}") == "4e4{"w".repeat(12)}3ww by turn 21"
  expect fastest_shown("9") == "ww1ww4wwwwww44g43 by turn 21"
}

test "the fastest round keeps its walks if it doesn't come back, or comes back by boat" {
  expect fastest_shown("1") == "b1w by turn 5"
  expect fastest_shown("h1{enter}") == "w33wwwwc4b by turn 16"
  expect fastest_shown("7") == "g11w3wwc2a by turn 15"
}

test "the fastest round keeps just the strolls that its mail depends on" {
  expect fastest_shown("5") == "be22cwf by turn 12"
  expect fastest_shown("e424{enter}") == "wwww2wfe by turn 10"
  expect fastest_shown("m1{enter}") == "wbwwww3wwww by turn 13"

  // Its first stroll can go only because its second does.
  expect fastest_shown("m7809{enter}") == "wwwww3wwwwww by turn 13"
}

test "the plan's row, the map and the words show a wait where Easy 1 had a stroll" {
  var player = watching_fastest("e1{enter}")
  screen = player.watch(3 * ticks_per_turn)
  expect screen.contains("Turn 3 ") and screen.contains("You wait at the Abbey.")
  expect screen.contains("A@····") and screen.contains("A__A__A__A__A__A »»» B 1────► D")
}

test "in Hard 13, Kettle's mail is delivered where the carrier now waits" {
  set_time_limit(120s)
  var player = watching_fastest("h13{enter}")
  var screen = player.press("")
  row = screen.lines()[16..20].first_where(line => line.contains("Kettle")) else panic("no Kettle")
  expect row.count("✓") == 1 and row.char_list()[12 + 12 * 3..][..2] == ['C', '✓']
  while not screen.contains("Turn 12 ") {
    expect player.app.screen is :playing(_) and not screen.contains("3 of 6 delivered")
    screen = player.watch(1)
  }

  expect screen.contains("3 of 6 delivered") and screen.contains("delivered to Kettle")
}

test "my own stroll is shown, played and judged, and outlasts watching the fastest" {
  var player = Player {}
  expect player.press("e1{enter}wbab1{enter}").contains("A__A »»» B »»» A »»» B 1────► D")
  expect player.watch(ticks_per_turn).contains("You take the towpath to the Bakery.")
  expect player.watch(2 * ticks_per_turn).contains("You take the towpath to the Abbey.")
  expect player.watch(2 * ticks_per_turn).contains("You take the towpath to the Bakery.")
  expect player.press(enter).contains("A perfect round")
  _ = player.press("s{esc}")
  expect keys_for(player.app.desk.plan) == "wbab1"
  _ = player.press("u")
  expect keys_for(player.app.desk.plan) == "wbab"
}
