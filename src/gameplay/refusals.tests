// What I'm told when a tile can't be placed.
import /src/catalog { Position }
import ./keys { enter, esc, home, key_for, left, right }
import ./player { Player, player_with_plan, screen_after }
import ./reading { map_and_sidebar, message }

test "a tile that's refused says why, until the next key" {
  expect screen_after("1c").contains("No towpath runs straight from the Abbey to the Chapel.")
  expect screen_after("1a").contains("You're already at the Abbey on turn 0.")
  expect screen_after("1b2").contains("Otter isn't at the Bakery with you on turn 2.")
  expect screen_after("1b1  ").contains("Everything is delivered.")
  expect screen_after("1c{left}") == screen_after("1")
}

test "a refusal doesn't hide the warning about replacing tiles after the menu or the help" {
  inside_the_plan = "1b1{home}"
  away_and_back = each("{esc}{enter}", "??")
  expect message(screen_after("{inside_the_plan}c{away_and_back}"))
    == "A tile placed now replaces the plan from turn 0 on."
}

test "a tile that's refused after a look ahead adds no waits" {
  var player = Player {}
  screen = player.press("3{right}{right}1")
  expect screen.contains("Heron isn't at the Abbey with you on turn 2.")
  expect player.app.desk.plan.tiles.is_empty() and player.app.desk.cursor == 2
  expect player.press("w") == screen_after("3www")
}

test "a walk to where I already am is refused with the turn on which it would start" {
  (keys, walk, refusal) = each(
    ("1b{left}", "a", "You're already at the Abbey on turn 0."),
    ("1b1{left}", "b", "You're already at the Bakery on turn 2."),
    ("1b{right}{right}", "b", "You're already at the Bakery on turn 4."),
  )
  var player = Player {}
  _ = player.press(keys)
  desk = copy player.app.desk
  expect message(player.press(walk)) == refusal and player.app.desk == desk
}

test "a refusal that puts me at a landing names the tile's turn, and the map has me there then" (
  puzzle: Position,
  picks: [u8; 3],
) {
  set_time_limit(120s)
  var player = player_with_plan(puzzle, picks)
  plan = copy player.app.desk.plan
  keys = player.app.level.chart.landings.keys().map(to => key_for(:walk(to)))
    + List.filled_by(plan.town.boats.size, boat => key_for(:board(boat)))
  var start = 0, map_at_start = ""
  for cursor in 0..=plan.end().turn + 1 {
    screen = player.press(if cursor == 0 { home } else { right })
    if cursor > plan.end().turn or plan.stops.any(stop => stop.turn == cursor) {
      (start, map_at_start) = (cursor, map_and_sidebar(screen))
    }

    app = copy player.app
    for key in keys {
      _ = player.press(key)
      notice = replace(edit player.app, app).notice else continue
      (_, some(place)) = notice.cut_text(" at the ") else continue
      expect notice.ends_with(" on turn {start}.") and map_at_start.contains("{place[..1]}@")
    }
  }
}

test "keys that name no landing or boat leave a refusal and the plan as they are" {
  var player = Player {}
  refused = player.press("1c")
  expect message(refused) == "No towpath runs straight from the Abbey to the Chapel."
  for key in ["z", "3", "0", "f"] { expect player.press(key) == refused }
  expect player.app.desk.plan.tiles.is_empty()
}
