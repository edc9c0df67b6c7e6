// Placing tiles and moving the time cursor.
import /src/catalog { Position, look_up }
import /src/samples { wander }
import ./keys { backspace, end, enter, home, keys_for, left, right }
import ./player { Player, player_in, screen_after }
import ./reading { plan_row }

const readme: Str = embed "../../README.md"

test "letters walk, digits board and space waits" {
  expect screen_after(each("1b1 ", "1B1w")).contains("A »»» B 1─► C__C")
}

// A tile with no key, or with a command's key, could strand a player whom the rules wouldn't.
test "any plan that the rules allow can be typed" (puzzle: Position, picks: [u8; 20]) {
  var player = player_in(puzzle)
  plan = wander(player.app.level.blank_plan(), picks)
  _ = player.press(keys_for(plan))
  expect player.app.desk.plan.tiles == plan.tiles
}

test "tiles are offered only while planning, with a warning if they'd replace others" {
  expect screen_after("1b1{left}").contains("replaces the plan from turn 2 on")
  expect screen_after("1b1{left}").contains("board for Chapel")
  expect not screen_after("1b1{enter}").contains("From the")
}

test "tiles can be taken back, cleared and restored" {
  expect screen_after("1b1{backspace}") == screen_after("1b")
  expect screen_after("1b1x") == screen_after("1")
  expect screen_after("1b1xu") == screen_after("1b1")
}

test "Home and End go to the ends of the plan" {
  expect screen_after("1b1{home} ") == screen_after("1 ")
  expect screen_after("1b1{home}{end}") == screen_after("1b1")
}

test "the map shows where everyone will be at the time cursor" {
  expect screen_after("1{left}").contains("A@········2·········B")
  expect not screen_after("1{right}").contains("1B")
  expect screen_after("1{right}{right}").contains("~1B~")
}

test "halfway to the Bakery, the carrier doesn't seem to be aboard boat 2" {
  expect screen_after("1b{left}").lines()[3].contains("A ·········@········B")
}

test "the timetable marks the target, wherever the cursor is, until it's out of view" {
  expect screen_after("1{right.repeat(each(0, 5))}").lines()[15].contains(" 3  4 [5] 6  7")
  far_ahead = screen_after("1{right.repeat(30)}")
  expect far_ahead.contains("Turn 30") and not far_ahead.contains("[")
}

test "no keys finish a round ahead of its target" (puzzle: Position, picks: [u8; 30]) {
  var player = player_in(puzzle)
  for pick in picks {
    events = player.session.active_events().filter(event => event is not :key(:char('q' | 'Q'), _))
    player.session.send_event(events[pick % events.size])
    _ = player.press("")
    plan = player.app.desk.plan
    expect plan.town.boats == look_up(player.app.puzzle).boats
    expect not plan.is_finished() or plan.end().turn >= player.app.level.target()
  }
}

test "clearing an empty plan, or taking back from one, adds nothing to undo" {
  var player = Player {}
  expect plan_row(player.press("1bxx{backspace}u")) == "A »»» B" and player.app.desk.cursor == 2
}

test "a larger terminal has the same text, in its middle" {
  var player = Player { size: (101, 31) }
  indented =
    screen_after("1b1").lines().map(row => if row == "" { "" } else { " ".repeat(10) + row })
  expect player.press("1b1").trim_end() == "\n\n\n{indented.join("\n")}"
}

test "the screen in README.md is the one that its keys give" {
  expect readme.contains("```\n{screen_after("{enter}b1w")}\n```")
}
