// The time cursor past the end of an unfinished plan.
import /src/catalog { Position }
import /src/rules { Tile }
import /src/samples { FewPicks }
import ./keys { backspace, end, enter, key_for, left, right }
import ./player { Player, player_with_plan, screen_after }
import ./reading { map_and_sidebar, message, plan_row, top_row }

type TurnsAhead = Int where 1 <= it <= 20

test "looking ahead to Heron delivers the Flour, and offers a ride" {
  var player = Player {}
  screen = player.press("3{right}")
  for shown in [
    "1 of 4 delivered",
    "✓ Flour",
    "From the Abbey, turn 1",
    "w  wait                +1",
    "b  walk to Bakery      +2",
    "1  board for Bakery    +2",
  ] {
    expect screen.contains(shown)
  }

  expect player.press(left).contains("0 of 4 delivered") and player.app.desk.plan.tiles.is_empty()
}

test "a boat that I've looked ahead to can be boarded, and one undo removes the waits too" {
  boarded = "9{right}{right}1"
  expect screen_after(boarded).contains("From the Gaol, turn 4")
  expect screen_after(boarded) == screen_after("9ww1")
  expect screen_after("{boarded}u") == screen_after("9")
  expect screen_after("{boarded}u{right}{right}1{backspace}") == screen_after("9ww")
}

test "if waiting would finish the round, just those waits can be placed" {
  var player = Player {}
  turns = each(1, 3)
  expect message(player.press("1b1{right.repeat(turns)}{each("d", "2")}"))
    == "No need to walk or board: waiting would finish the round on turn 5."
  expect player.app.desk.plan.end().turn == 4 and player.app.desk.cursor == 4 + turns
  expect player.press(each("w", " ")) == screen_after("1b1w") and player.app.desk.cursor == 5
  expect player.press("{enter}{enter}").contains("A perfect round")
}

test "a look ahead says that it's only if I wait, even beside a refusal" {
  expect screen_after("3{right}{each("", "2")}").contains("Only if you wait until turn 1")
  expect message(screen_after("3{right}"))
    == "A tile placed now starts on turn 1, and adds the waits (..) before it."
}

test "a look ahead says on which turn waiting would finish the round" {
  screen = screen_after("1b1{right}{right}{right}")
  expect screen.contains("Turn 7") and screen.contains("Only if you wait until turn 5")
  expect screen.lines()[18] == "@ Plan      A »»» B 1─► C..C"
  expect message(screen) == "Waiting would finish the round on turn 5. Press w to wait until then."
}

test "no waits are supposed inside a plan, after a finished one or once it's played" {
  screen = screen_after(
    each("1b1", "1b1{left}", "1b1w{right}", "1b1{right}{enter}", "1b1{right}{enter}{enter}")
  )
  expect not screen.contains("if you wait") and not screen.contains("..")
}

test "only the tiles that were placed are played and judged" {
  var player = Player {}
  _ = player.press("1b1{right}{enter}")
  screen = player.watch(49)
  expect screen.contains("Mail still to deliver") and screen.contains("Turn 4")
  expect player.app.record(:handmade(0)) is :unfinished
}

test "looking ahead shows and places just what typing each wait would" (
  puzzle: Position,
  picks: FewPicks,
  turns: TurnsAhead,
  choice: u8,
) {
  var looker = player_with_plan(puzzle, picks), typist = player_with_plan(puzzle, picks)
  placed = copy looker.app.desk.plan
  cursor = placed.end().turn + turns

  // Waits are refused after the last delivery, so the typist's cursor may have to catch up.
  _ = typist.press("w".repeat(turns))
  typed = typist.press(right.repeat(cursor - typist.app.desk.cursor))
  looked = looker.press(right.repeat(turns))
  expect map_and_sidebar(looked) == map_and_sidebar(typed)
  expect looked.contains("Only if you wait") == not placed.is_finished()
  expect looker.app.desk.plan.tiles == placed.tiles

  waited = copy typist.app.desk.plan
  tiles = looker.app.level.chart.landings.keys().map(to => Tile.walk(to))
    + List.filled_by(placed.town.boats.size, boat => Tile.board(boat))
    + [Tile.wait]
  tile = tiles[choice % tiles.size]
  (looked_at, typed_at) = (looker.press(key_for(tile)), typist.press(key_for(tile)))
  if typist.app.desk.plan.tiles != waited.tiles or (tile is :wait and not placed.is_finished()) {
    expect looker.app.desk.plan.tiles == typist.app.desk.plan.tiles
    expect looker.app.desk.cursor == typist.app.desk.plan.end().turn
    _ = looker.press("u")
  } else {
    expect looker.app.desk.cursor == cursor
    expect waited.is_finished() or message(looked_at) == message(typed_at)
  }

  expect looker.app.desk.plan.tiles == placed.tiles
}

test "with no tiles placed, clearing, taking back and undoing leave a look ahead alone" {
  var player = Player {}
  screen = player.press("1{right}{right}x{backspace}u")
  expect plan_row(screen) == "A..A..A" and player.app.desk.cursor == 2
  expect top_row(screen) == "First Post Only if you wait until turn 2 Target: turn 5"
}

test "End comes back from a look ahead" {
  var player = Player {}
  screen = player.press("1b1{right}{right}{end}")
  expect plan_row(screen) == "A »»» B 1─► C" and player.app.desk.cursor == 4
  expect top_row(screen) == "First Post Target: turn 5"
}
